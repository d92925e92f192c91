import test_tabs { css, open_tab }
import ../criteria { Criterion }
import ../examples
import ../helpers { closest_call_on, open_link, ranking_on, verdict_on, weights }

with test_tabs

test "the summary's change does overturn the result, and one short of it doesn't" {
  tab = open_tab("/")
  expect verdict_on(tab) == [
    "Maple Street wins by 5.5 points",
    "Lower the weight of Rent from 30 to 22, and Harbor Loft wins.",
  ]

  tab.click("Try it")
  expect weights(tab) == [22, 28, 28, 22, 0]
  expect verdict_on(tab) == [
    "Harbor Loft wins by 0.1 points",
    "Raise the weight of Rent from 22 to 23, and Maple Street wins.",
  ]

  expect tab.count(css(".verdict.option-orange")) == 1
  tab.click("Try it")
  expect verdict_on(tab)[0].starts_with("Maple Street wins")
}

// Lowering Rent by 8 would overturn it, as its faint track shows.
test "a change that's only the smallest because of the locks says so" {
  tab = open_tab("/")
  expect tab.is_visible("No smaller change to one weight overturns the result.")
  for name in ["Rent", "Commute"] { tab.click("Lock {name}") }
  expect tab.texts(css(".verdict small"))
    == ["With these locks, no smaller change to one weight overturns the result."]
}

test "two options with one name are told apart by color, for as long as they share it" {
  tab = open_tab("/")
  tab.type("Name of option 2", "maple street ")
  expect verdict_on(tab) == [
    "Maple Street (blue) wins by 5.5 points",
    "Lower the weight of Rent from 30 to 22, and maple street (orange) wins.",
  ]

  expect tab.value("Name of option 2") == "maple street "
  expect ranking_on(tab)[2] == "3 Garden House 52.0"
  tab.press("2")
  expect ranking_on(tab)[..2] == ["1 Maple Street 60.5", "2 maple street 2 55.0"]
}

test "an option that would read like one of two twins gets its color too" {
  tab = open_tab("/")
  tab.type("Name of option 2", "Maple Street")
  tab.type("Name of option 3", "Maple Street (blue)")
  expect ranking_on(tab) == [
    "1 Maple Street (blue) 60.5",
    "2 Maple Street (orange) 55.0",
    "3 Maple Street (blue) (green) 52.0",
    "4 Corner Studio 47.5",
  ]
}

test "the closest call may leave a tie, or no winner, or there may be none" {
  area = Criterion { name: "Area", measure: :more_is_better, must_have: 4 }
  decision = examples.from_table("", [(100, area)], [("A", [9]), ("B", [8]), ("B", [8])])
  tab = open_link(decision)
  expect closest_call_on(tab) == "If Area for A were 7, B (orange) and B (green) would tie."
  for name in ["B (green)", "B"] { tab.click("Remove {name}") }
  expect closest_call_on(tab) == "If Area for A were 3, nothing would win."
  tab.click("Edit Area")
  tab.click("It's a must-have")
  tab.click("Save")
  expect tab.texts(css(".closest"))
    == ["No one entry of its own, within reach, would make it lose."]
}
