import test_tabs { BrowserTab, css, open_tab }
import ../helpers {
  apartment_criteria, box_names_on, choose, enter, open_without_toast, saved_text, share,
  type_all_weights, verdict_on, weights,
}
import ../samples

with test_tabs

const open = "Set all weights"
const job_criteria: List<Text> = ["Salary", "Room to grow", "Work week", "The team", "Remote"]

fn boxes_on(tab: BrowserTab) -> List<Text> { box_names_on(tab).map(name => tab.value(name)) }

fn complaint_on(tab: BrowserTab) -> Text { tab.texts(css("dialog .danger")).join("") }

fn is_open(tab: BrowserTab) -> Bool { tab.is_visible("Apply") }

fn apply(tab: BrowserTab, numbers: [Int]) {
  type_all_weights(tab, numbers)
  tab.click("Apply")
  expect not is_open(tab)
}

test "nothing changes before Apply, which is one step for Undo, and is saved" {
  set_time_limit(120s)
  tab = open_tab("/")
  tab.click(open)
  expect box_names_on(tab) == apartment_criteria and boxes_on(tab) == ["30", "25", "25", "20", "0"]
  for at, number in [40, 30, 20, 10, 0] { tab.type(apartment_criteria[at], "{number}") }
  expect weights(tab) == [30, 25, 25, 20, 0] and saved_text(tab) is none
  tab.click("Apply")
  expect weights(tab) == [40, 30, 20, 10, 0]
    and verdict_on(tab) == [
      "Maple Street wins by 1.2 points",
      "Raise the weight of Rent from 40 to 42, and Corner Studio wins.",
    ]

  tab.click("Undo")
  expect weights(tab) == [30, 25, 25, 20, 0] and tab.is_disabled("Undo")
  tab.click("Redo")
  expect weights(tab) == [40, 30, 20, 10, 0]
  tab.reload()
  expect weights(tab) == [40, 30, 20, 10, 0]
}

test "Enter applies numbers on any scale, and the form opens again on the weights" {
  set_time_limit(120s)
  tab = open_tab("/")
  type_all_weights(tab, [8, 6, 4, 2, 0])
  tab.press("enter")
  expect weights(tab) == [40, 30, 20, 10, 0] and not is_open(tab)
  tab.click(open)
  expect boxes_on(tab) == ["40", "30", "20", "10", "0"]
  for name in apartment_criteria { tab.type(name, "999") }
  tab.click("Apply")
  expect weights(tab) == [20, 20, 20, 20, 20]
  expect verdict_on(tab)[1] == "Lower the weight of Rent from 20 to 18, and Harbor Loft wins."
}

test "the form is for the decision that's open" {
  tab = open_tab("/")
  choose(tab, "Example: job offers")
  apply(tab, [5, 2, 1, 1, 1])
  expect weights(tab, names: job_criteria) == [50, 20, 10, 10, 10]
  expect verdict_on(tab)[0] == "Northwind Bank wins by 2.7 points"
}

test "a lone number gets all of the weight" {
  tab = open_tab("/")
  apply(tab, [0, 7, 0, 0, 0])
  expect weights(tab) == [0, 100, 0, 0, 0]
  expect verdict_on(tab)[0] == "Harbor Loft wins by 40.0 points"
}

test "a mistake keeps the form open, and neither leaving nor the same weights is a step" {
  set_time_limit(120s)
  tab = open_tab("/")
  tab.click(open)
  for text in ["1000", "-1", "2.5", "lots", ""] {
    tab.type("Rent", text)
    expect complaint_on(tab) == ""
    tab.click("Apply")
    expect complaint_on(tab) == "Type a whole number from 0 to 999 for Rent."
    expect boxes_on(tab) == [text, "25", "25", "20", "0"] and tab.is_focused("Rent")
    expect weights(tab) == [30, 25, 25, 20, 0]
  }

  for name in apartment_criteria { tab.type(name, "0") }
  tab.click("Apply")
  expect complaint_on(tab) == "At least one number must be above 0."
  expect boxes_on(tab) == ["0", "0", "0", "0", "0"] and weights(tab) == [30, 25, 25, 20, 0]
  tab.press("escape")
  tab.click(open)
  expect boxes_on(tab) == ["30", "25", "25", "20", "0"] and complaint_on(tab) == ""
  tab.type("Rent", "90")
  tab.click("Cancel")
  apply(tab, [6, 5, 5, 4, 0])
  expect weights(tab) == [30, 25, 25, 20, 0] and tab.is_disabled("Undo")
}

test "after a slide, Apply is a step of its own, or none if no weight changes" {
  set_time_limit(120s)
  tab = open_tab("/")
  tab.type("Rent slider", "72")
  apply(tab, [36, 5, 5, 4, 0])
  apply(tab, [1, 1, 1, 0, 0])
  expect weights(tab) == [34, 33, 33, 0, 0]
  tab.click("Undo")
  expect weights(tab) == [72, 10, 10, 8, 0]
  tab.click("Undo")
  expect weights(tab) == [30, 25, 25, 20, 0]
}

test "a trial goes on through Apply, and only the weights are shared" {
  set_time_limit(120s)
  tab = open_tab("/")
  tab.click("Wins if yes")
  apply(tab, [4, 3, 2, 1, 0])
  expect tab.is_visible("Put back") and verdict_on(tab)[0] == "Sky Tower wins by 9.8 points"
  link = share(tab)
  others = [open_tab("/"), open_tab(link, browser: "a friend's")]
  tab.click("Put back")
  for any_tab in [tab, others[0], others[1]] {
    expect weights(any_tab) == [40, 30, 20, 10, 0]
    expect verdict_on(any_tab)[0] == "Maple Street wins by 1.2 points"
  }
}

test "a locked weight is shown and stays, and the others share the rest" {
  set_time_limit(120s)
  tab = open_tab("/")
  tab.click("Lock Rent")
  tab.click(open)
  expect tab.is_disabled("Rent") and tab.value("Rent") == "30" and tab.is_focused("Commute")
  expect tab.has_text(css("dialog"), "Locked weights stay, and leave 70 for the others to share.")
  for name in apartment_criteria[1..] { tab.type(name, "0") }
  tab.click("Apply")
  expect complaint_on(tab) == "At least one unlocked number must be above 0."
  for at in 1..5 { tab.type(apartment_criteria[at], "{5 - at}") }
  tab.click("Apply")
  expect weights(tab) == [30, 28, 21, 14, 7] and tab.is_disabled("Rent slider")
}

test "with every weight locked, Apply just closes the form" {
  set_time_limit(120s)
  tab = open_tab("/")
  for name in apartment_criteria { tab.click("Lock {name}") }
  tab.click(open)
  tab.click("Apply")
  expect not is_open(tab) and weights(tab) == [30, 25, 25, 20, 0]
}

test "the keyboard alone opens the form, replaces each number, and gets back to the button" {
  tab = open_tab("/")
  tab.press_in(open, "enter")
  for key in ["4", "tab", "3", "tab", "2", "tab", "1", "enter"] { tab.press(key) }
  expect weights(tab) == [40, 30, 20, 10, 0] and tab.is_focused(open)
}

test "sixteen criteria fit a phone, with the box in use, a complaint and the buttons in view" {
  set_time_limit(4m)
  var decision = samples.decision(16, 8, 0)
  for at in 0..16 { decision.set_lock(at, false) }
  tab = open_without_toast(decision)
  (width, height) = each((320, 568), (390, 800))
  tab.resize(width, height)
  tab.click(open)
  for key in List.filled(15, ["1", "tab"]).flat_map(keys => keys) + ["x", "enter"] {
    tab.press(key)
    (box, list) = (tab.bounding_box(css(":focus")), tab.bounding_box(css(".boxes")))
    expect list.y <= box.y and box.y + box.height <= list.y + list.height
  }

  expect complaint_on(tab) == "Type a whole number from 0 to 999 for Criterion 15."
  for part in [css(".boxes"), css("dialog .danger"), "Cancel", "Apply"] {
    box = tab.bounding_box(part)
    expect 0.0 < box.x and box.x + box.width < F64(width)
    expect 0.0 < box.y and box.y + box.height < F64(height)
  }

  tab.type("Criterion 15", "1")
  tab.click("Apply")
  expect weights(tab, names: decision.criteria.map(it => it.name))
    == List.filled(4, 7) + List.filled(12, 6)
}

fn is_warned(tab: BrowserTab) -> Bool { tab.has_text(css("dialog"), "Another tab has changed") }

// Returns the tab with the form open, and another.
fn two_tabs() -> (BrowserTab, BrowserTab) {
  (tab, other) = (open_tab("/"), open_tab("/"))
  type_all_weights(tab, [4, 9, 3, 2, 1])
  (tab, other)
}

test "another tab's weights and entries leave the form alone, and its entries outlast Apply" {
  set_time_limit(120s)
  (tab, other) = two_tabs()
  other.type("Rent slider", "80")
  enter(other, "Rent for Maple Street", "2000")
  expect boxes_on(tab) == ["4", "9", "3", "2", "1"] and not is_warned(tab)
  tab.click("Apply")
  expect weights(other) == [21, 47, 16, 11, 5] and other.value("Rent for Maple Street") == "$2,000"
}

test "each number stays with its criterion when another tab removes one" {
  set_time_limit(120s)
  (tab, other) = two_tabs()
  enter(other, "Rent for Maple Street", "2000")
  for control in ["Edit Commute", "Remove"] { other.click(control) }
  expect boxes_on(tab) == ["4", "3", "2", "1"] and is_warned(tab) and tab.is_focused("Cats allowed")
  tab.click("Apply")
  expect weights(other, names: ["Rent", "Space", "Daylight", "Cats allowed"]) == [40, 30, 20, 10]
}

test "a criterion that takes over another's name in another tab doesn't get its number" {
  set_time_limit(120s)
  (tab, other) = two_tabs()
  for control in ["Edit Cats allowed", "Remove"] { other.click(control) }
  is_new = each(true, false)
  other.click(
    if is_new { css(".weights button", text: "Add a criterion") } else { "Edit Daylight" }
  )
  enter(other, "Name", "Cats allowed")
  before = weights(other, names: box_names_on(tab))
  tab.click("Apply")
  expect boxes_on(tab) == if is_new { ["4", "9", "3", "2", ""] } else { ["4", "9", "3", ""] }
  expect complaint_on(tab) == "Type a whole number from 0 to 999 for Cats allowed."
  expect weights(other, names: box_names_on(tab)) == before
}

test "a weight that another tab locks meanwhile stays, and the form shows that" {
  set_time_limit(120s)
  (tab, other) = two_tabs()
  other.click("Lock Commute")
  expect tab.is_disabled("Commute") and tab.value("Commute") == "25" and is_warned(tab)
  tab.click("Apply")
  expect weights(other) == [30, 25, 23, 15, 7] and other.is_disabled("Commute slider")
}

test "the form is never carried over to another decision" {
  set_time_limit(120s)
  (tab, other) = two_tabs()
  choose(other, "Example: job offers")
  expect is_open(tab)
  choose(other, "Which apartment should we take?")
  choose(other, "Delete this decision")
  other.click("Delete")
  expect not is_open(tab) and weights(tab, names: job_criteria) == [35, 25, 20, 15, 5]
}
