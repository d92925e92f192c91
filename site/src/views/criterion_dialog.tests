import test_tabs { css, open_tab }
import ../samples
import ../helpers {
  apartment_criteria, choose, enter, open_link, ranking_on, share, verdict_on, weights,
}

with test_tabs

const add_criterion = css(".weights button", text: "Add a criterion")

test "a new criterion gets a share of the weight, and a column of blanks" {
  tab = open_tab("/")
  tab.click("Lock Rent")
  tab.click(add_criterion)
  tab.type("Name", "Quiet")
  tab.press("enter")
  expect weights(tab, names: apartment_criteria + ["Quiet"]) == [30, 20, 20, 16, 0, 14]
  tab.click("Quiet for Maple Street: 2 stars")
  expect tab.is_visible("4 entries are blank, and score nothing.")
}

test "a half-filled form says what it lacks, and is forgotten if it's canceled" {
  tab = open_tab("/")
  tab.click(add_criterion)
  tab.click("Save")
  expect tab.is_visible("Give it a name.")
  tab.type("Name", "rent")
  tab.click("Save")
  expect tab.is_visible("You already have one with that name.")
  tab.type("Name", "Deposit")
  tab.click("Less is better")
  tab.click("It's a must-have")
  tab.click("Save")
  expect tab.is_visible("Type the must-have's limit as a number.")
  tab.click("Cancel")
  expect tab.count(css(".weight")) == 5
  tab.click(add_criterion)
  expect tab.value("Name") == ""
}

test "must-haves can be tightened, added and dropped" {
  tab = open_tab("/")
  tab.click("Edit Rent")
  tab.type("At most", "$2,100")
  tab.click("Save")
  tab.click("Edit Daylight")
  tab.click("It's a must-have")
  tab.click("At least: 4 stars")
  tab.click("Save")
  tab.click("Edit Cats allowed")
  tab.click("It's a must-have")
  tab.click("Save")
  expect tab.texts(css(".ruled-out .name"))
    == ["Harbor Loft is ruled out", "Corner Studio is ruled out"]
}

test "a wider scale narrows the gaps" {
  tab = open_tab("/")
  tab.click("Edit Space")
  tab.type("Scale from", "0")
  tab.type("Scale to", "2000")
  tab.click("Save")
  expect tab.is_visible("0 sq ft → 2,000 sq ft")
  expect ranking_on(tab)
    == ["1 Maple Street 56.3", "2 Harbor Loft 53.8", "2 Corner Studio 53.8", "4 Garden House 39.5"]
}

test "a change of measure warns before it clears a column" {
  tab = open_tab("/")
  tab.click("Edit Space")
  tab.click("A rating")
  expect tab.is_visible("This will clear what you've entered for Space.")
  tab.click("Save")
  expect tab.is_visible("5 entries are blank, and score nothing.")
}

test "a criterion can be removed unless it's locked" {
  tab = open_tab("/")
  tab.click("Lock Commute")
  tab.click("Edit Rent")
  tab.click("Remove")
  expect weights(tab, names: apartment_criteria[1..]) == [25, 42, 33, 0]
  expect tab.value("Commute for Maple Street") == "26 min"
  tab.click("Edit Cats allowed")
  tab.click("Remove")
  tab.click("Edit Commute")
  expect not tab.is_visible("Remove")
  expect tab.is_visible("To remove it, its weight and one other must be unlocked.")
}

test "criteria can be added and changed from the table too" {
  tab = open_tab("/")
  tab.click("New decision")
  tab.click("Edit the column Cost")
  tab.type("Name", "Price")
  tab.click("Save")
  tab.click(css(".options button", text: "Add a criterion"))
  tab.type("Name", "Looks")
  tab.click("Save")
  expect tab.texts(css(".column-name")) == ["Price", "Gut feeling", "Looks"]
}

test "a form stays with its criterion when another tab removes an earlier one" {
  (first, second) = (open_tab("/"), open_tab("/"))
  first.click("Edit Space")
  first.type("Name", "Room")
  second.click("Edit Rent")
  second.click("Remove")
  first.click("Save")
  expect first.texts(css(".weight h3")) == ["Commute", "Room", "Daylight", "Cats allowed"]
}

test "a form keeps what was typed when another tab renames its criterion" {
  (tab, other) = (open_tab("/"), open_tab("/"))
  tab.click("Edit Rent")
  tab.type("At most", "2000")
  other.click("Edit Rent")
  other.type("Name", "Price")
  other.click("Save")
  expect tab.is_visible("Save") and tab.value("At most") == "2000"
}

type Meanwhile = moves_a_weight | changes_it | renames_it | removes_it

test "a form says what another tab has done to its criterion, and Save does as it says" {
  meanwhile = each(Meanwhile.all)
  (tab, other) = (open_tab("/"), open_tab("/"))
  tab.click("Edit Rent")
  tab.type("At most", "2000")

  other.click(if meanwhile == :moves_a_weight { "Try it" } else { "Edit Rent" })
  match meanwhile {
    :moves_a_weight => {}
    :changes_it => enter(other, "Scale to", "5000")
    :renames_it => enter(other, "Name", "Price")
    :removes_it => other.click("Remove")
  }

  gone = "Another tab has renamed or removed Rent. Saving will add this as a new criterion."
  (warning, count) = match meanwhile {
    :moves_a_weight => ("", 5)
    :changes_it => ("Another tab has changed Rent. Saving will replace that change.", 5)
    :renames_it => (gone, 6)
    :removes_it => (gone, 5)
  }

  expect tab.texts(css("dialog .warning")).join(" ") == warning
  tab.click("Save")
  expect tab.is_visible("Must be at most $2,000") and tab.count(css(".weight")) == count
}

test "a form stays open if another tab has taken the last place" {
  set_time_limit(120s)
  (tab, other) = (open_link(samples.decision(15, 0, 0)), open_tab("/"))
  tab.click(add_criterion)
  other.click(add_criterion)
  enter(other, "Name", "View")
  enter(tab, "Name", "Quiet")
  expect tab.is_visible("There's no room for another criterion.") and tab.value("Name") == "Quiet"
}

test "a form is never carried over to another decision" {
  (tab, other) = (open_tab("/"), open_tab("/"))
  tab.click(add_criterion)
  expect tab.is_visible("Save")
  choose(other, "Delete this decision")
  other.click("Delete")
  expect not tab.is_visible("Save")
}

test "a lone Scale to stays there, after a reload and through a link" {
  tab = open_tab("/")
  tab.click("Edit Space")
  enter(tab, "Scale to", "1200")
  tab.reload()
  for either in [tab, open_tab(share(tab), browser: "friend")] {
    expect verdict_on(either)[0] == "Maple Street wins by 4.4 points"
    either.click("Edit Space")
    expect either.value("Scale from") == "" and either.value("Scale to") == "1,200"
  }
}

test "the last criterion has all the weight, and can't be removed" {
  tab = open_tab("/")
  tab.click("New decision")
  tab.click("Edit Cost")
  tab.click("Remove")
  expect tab.value("Gut feeling weight") == "100"
  tab.click("Edit Gut feeling")
  expect tab.is_visible("The last one can't be removed.") and not tab.is_visible("Remove")
}

test "with sixteen criteria and eight options, the page says that there's no room for more" {
  set_time_limit(120s)
  tab = open_tab("/")
  for _ in 0..3 { tab.click("Add an option") }
  for number in 1..=11 {
    tab.click(add_criterion)
    enter(tab, "Name", "{number}")
  }

  expect tab.is_disabled(add_criterion)
  expect tab.is_disabled(css(".options button", text: "Add a criterion"))
  expect tab.is_visible("A hundred points won't stretch to more than 16 criteria.")
  expect tab.is_visible("Eight options is as many as the colors can tell apart.")
}
