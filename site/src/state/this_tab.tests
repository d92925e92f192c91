import test_tabs { open_tab, role }
import ../helpers { choose, enter, question_on, ranking_on, verdict_on, weights }

with test_tabs

test "a decision can be made from scratch, and is there after a reload" {
  tab = open_tab("/")
  tab.click("New decision")
  expect tab.is_focused("Your question") and verdict_on(tab)[0] == "Nothing to compare yet"
  tab.type("Your question", "Which bike?")
  tab.type("Name of option 1", "Racer")
  enter(tab, "Cost for Racer", "900")
  enter(tab, "Cost for Option B", "400")
  tab.click("Gut feeling for Racer: 5 stars")
  tab.click("Gut feeling for Option B: 3 stars")
  tab.reload()
  expect question_on(tab) == "Which bike?"
  expect verdict_on(tab)
    == ["Option B wins by 25.0 points", "Lower the weight of Cost from 50 to 33, and Racer wins."]
}

test "each decision keeps its own weights, and an untouched one isn't added twice" {
  tab = open_tab("/")
  tab.type("Rent slider", "72")
  for _ in 0..2 { choose(tab, "Example: job offers") }
  expect ranking_on(tab) == ["1 Tiny Rocket 62.5", "2 Northwind Bank 60.3", "3 City Archive 42.5"]
  tab.click("My decisions")
  expect tab.count(role(:menuitemradio)) == 2
  tab.click(role(:menuitemradio, "Which apartment should we take?"))
  expect weights(tab) == [72, 10, 10, 8, 0]
}

test "deleting asks first, and the last decision gives way to a blank one" {
  tab = open_tab("/")
  choose(tab, "Delete this decision")
  tab.click("Cancel")
  expect question_on(tab) == "Which apartment should we take?"
  choose(tab, "Delete this decision")
  tab.click("Delete")
  tab.click("My decisions")
  expect tab.texts(role(:menuitemradio)) == ["Untitled decision"]
}

test "Undo never reaches into another decision, or over another tab's work" {
  (first, second) = (open_tab("/"), open_tab("/"))
  first.click("Try it")
  expect first.is_enabled("Undo")
  second.click("Lock Space")
  expect first.is_disabled("Undo")
  choose(second, "Example: job offers")
  expect second.is_disabled("Undo")
  second.click("Try it")
  choose(second, "Delete this decision")
  second.click("Delete")
  expect second.is_disabled("Undo")
}

test "a removed option can be brought back after another tab has opened another decision" {
  (tab, other) = (open_tab("/"), open_tab("/"))
  tab.click("Remove Maple Street")
  choose(other, "Example: job offers")
  expect tab.is_enabled("Undo")
  tab.click("Undo")
  expect ranking_on(tab)[0] == "1 Maple Street 60.5"
}

test "nothing that another tab does to other decisions disturbs this one" {
  set_time_limit(120s)
  (tab, other) = (open_tab("/"), open_tab("/"))

  // This tab may have chosen its decision, or been left with it.
  if each(true, false) {
    choose(other, "Delete this decision")
    other.click("Delete")
  }

  tab.type("Your question", "Mine")
  for control in [
    "My decisions", "Example: job offers", "Try it", "Undo", "New decision", "Add an option",
    "My decisions", "Delete this decision", "Delete",
  ] {
    other.click(control)
    expect question_on(tab) == "Mine" and tab.is_enabled("Undo")
  }
}
