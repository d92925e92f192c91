import test_tabs { BrowserTab, css, open_tab }
import ../criteria { Criterion, no }
import ../examples
import ../helpers { apartment_criteria, enter, open_link, weights }

with test_tabs

test "each weight is shown with the ends of its scale" {
  tab = open_tab("/")
  expect weights(tab) == [30, 25, 25, 20, 0]
  expect tab.texts(css(".span")) == [
    "$2,450 → $1,450",
    "50 min → 10 min",
    "500 sq ft → 1,000 sq ft",
    "1 star → 5 stars",
    "no → yes",
  ]
}

test "the others make room for a slider, and come back when it does" {
  tab = open_tab("/")
  tab.type("Rent slider", "72")
  expect weights(tab) == [72, 10, 10, 8, 0]
  tab.type("Rent slider", "100")
  tab.type("Rent slider", "30")
  expect weights(tab) == [30, 25, 25, 20, 0]
}

test "a locked weight stays, and a slider stops at what's left" {
  tab = open_tab("/")
  tab.click("Lock Commute")
  expect tab.is_disabled("Commute slider") and tab.is_disabled("Commute weight")
  tab.type("Rent slider", "90")
  tab.type("Rent slider", "95")
  expect weights(tab) == [75, 25, 0, 0, 0]
  expect tab.value("Rent slider") == "75"
}

test "the last unlocked weight can't move, and the page says why" {
  tab = open_tab("/")
  for name in ["Commute", "Space", "Daylight", "Cats allowed"] { tab.click("Lock {name}") }
  expect tab.is_disabled("Rent slider")
  expect tab.is_visible("The weights total 100, so one can only move if another is free to.")
}

test "a typed weight is kept to a whole number from 0 to 100" {
  tab = open_tab("/")
  enter(tab, "Space weight", "250")
  expect weights(tab) == [0, 0, 100, 0, 0]
  enter(tab, "Space weight", each("lots", "12.5", ""))
  tab.focus("Rent weight")
  expect weights(tab) == [0, 0, 100, 0, 0]
}

test "must-haves are shown beside their weights" {
  expect open_tab("/").texts(css(".weight .badge")) == ["Must be at most $2,600", "Must be yes"]
}

// The form can't make this, but an edited link can.
test "a must-have that either answer meets doesn't say that it must be no" {
  var decision = examples.apartments()
  decision.replace_criterion(4, Criterion { name: "Cats", measure: :yes_or_no, must_have: no })
  tab = open_link(decision)
  expect tab.count(css(".ranked")) == 5
  expect tab.texts(css(".weight .badge"))[1] == "Must be answered"
}

test "the weights shown total 100 when a finger drags a slider just after one was typed" {
  tab = open_tab("/")
  tab.type("Rent weight", "40")
  width = tab.bounding_box("Space slider").width
  tab.finger_down("Space slider", width * 0.22, 10.0)
  tab.finger_move("Space slider", width * 0.9, 10.0)
  tab.finger_up()
  expect weights(tab)[2] > 80
  expect weights(tab).sum() == 100
}

test "a field that's being typed in follows its weight, whatever moves it" {
  set_time_limit(120s)
  (tab, other) = (open_tab("/"), open_tab("/"))
  typed = each("40", "040", "250", "", "lots")
  tab.type("Rent weight", typed)
  expect tab.value("Rent weight") == typed
  other.type(each("Space slider", "Rent slider"), "90")
  expect weights(tab) == weights(other)
}

fn remarked_on(tab: BrowserTab) -> List<Text> { tab.texts(css(".weight:has(.remark) h3")) }

test "a slider on which all in the running are equal says so, and keeps its mark" {
  tab = open_tab("/")
  expect remarked_on(tab) == ["Cats allowed"]
  remark = tab.attribute("Cats allowed slider", "aria-describedby") else panic("it has no remark")
  expect tab.texts(css("#{remark}"))
    == ["All in the running are equal here, so this only shifts the other weights."]
  expect tab.texts(css(".weight:last-of-type .tip-mark")).join("").ends_with(" wins at 98")
  tab.click("Edit Cats allowed")
  tab.click("It's a must-have")
  tab.click("Save")
  expect remarked_on(tab) == []
}

test "no slide or lock makes that remark come or go" {
  tab = open_tab("/")
  for name in apartment_criteria {
    for position in ["100", "0"] {
      tab.type("{name} slider", position)
      expect remarked_on(tab) == ["Cats allowed"]
    }
  }

  tab.click("Lock Cats allowed")
  expect remarked_on(tab) == ["Cats allowed"]
}

test "blanks don't count as equal, and nor does an option that's alone" {
  tab = open_tab("/")
  tab.click("New decision")
  expect remarked_on(tab) == []
  enter(tab, "Cost for Option A", "5")
  expect remarked_on(tab) == []
  enter(tab, "Cost for Option B", "5.00")
  expect remarked_on(tab) == ["Cost"]
  tab.click("Remove Option B")
  expect remarked_on(tab) == []
}
