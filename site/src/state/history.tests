import test_tabs { open_tab }
import ../helpers { ranking_on, weights }

with test_tabs

test "a whole slide is one step to undo, and so is a whole name" {
  tab = open_tab("/")
  for position in [40, 60, 72] { tab.type("Rent slider", "{position}") }
  for name in ["E", "El", "Elm"] { tab.type("Name of option 1", name) }
  tab.click("Undo")
  expect tab.value("Name of option 1") == "Maple Street" and weights(tab) == [72, 10, 10, 8, 0]
  tab.press_in("Rent slider", "ctrl+z")
  expect weights(tab) == [30, 25, 25, 20, 0] and tab.is_disabled("Undo")
  tab.press("ctrl+shift+z")
  expect weights(tab) == [72, 10, 10, 8, 0]
}

test "a removed option comes back with its entries" {
  tab = open_tab("/")
  tab.click("Remove Maple Street")
  tab.click("Undo")
  expect ranking_on(tab)[0] == "1 Maple Street 60.5"
}
