import test_tabs { css, open_tab }
import ../helpers { verdict_on, weights }

with test_tabs

test "the summary's change does overturn the result, and one short of it doesn't" {
  tab = open_tab("/")
  expect verdict_on(tab) == [
    "Maple Street wins by 5.5 points",
    "Lower the weight of Rent from 30 to 22, and Harbor Loft wins.",
  ]

  tab.click("Try it")
  expect weights(tab) == [22, 28, 28, 22, 0]
  expect verdict_on(tab) == [
    "Harbor Loft wins by 0.1 points",
    "Raise the weight of Rent from 22 to 23, and Maple Street wins.",
  ]

  expect tab.count(css(".verdict.option-orange")) == 1
  tab.click("Try it")
  expect verdict_on(tab)[0].starts_with("Maple Street wins")
}

// Lowering Rent by 8 would overturn it, as its faint track shows.
test "a change that's only the smallest because of the locks says so" {
  tab = open_tab("/")
  expect tab.is_visible("No smaller change to one weight overturns the result.")
  for name in ["Rent", "Commute"] { tab.click("Lock {name}") }
  expect tab.texts(css(".verdict small"))
    == ["With these locks, no smaller change to one weight overturns the result."]
}
