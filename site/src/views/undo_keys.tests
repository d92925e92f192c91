import test_tabs { BrowserTab, css, open_tab }
import ../helpers { enter, weights }

with test_tabs

const maple = "Rent for Maple Street"
const harbor = "Rent for Harbor Loft"

test "Ctrl+Z in a new option's name takes back the option, and then the weight before it" {
  set_time_limit(120s)
  tab = open_tab("/")
  tab.type("Rent weight", "45")
  tab.click("Add an option")
  tab.press("ctrl+z")
  expect tab.count(css(".name-cell")) == 5 and weights(tab) == [45, 19, 20, 16, 0]
  tab.press("ctrl+z")
  expect weights(tab) == [30, 25, 25, 20, 0]
  tab.press("ctrl+shift+z")
  expect weights(tab) == [45, 19, 20, 16, 0]

  tab.click("Set all weights")
  for _ in 0..2 { tab.press("ctrl+z") }
  tab.click("Cancel")
  expect weights(tab) == [45, 19, 20, 16, 0]
}

test "Ctrl+Z undoes an entry from its own box, but only drops text that can't be read" {
  set_time_limit(120s)
  tab = open_tab("/")
  enter(tab, maple, "2500")
  tab.press("ctrl+z")
  expect tab.value(maple) == "$1,900"
  tab.press("ctrl+shift+z")
  expect tab.value(maple) == "$2,500"
  tab.type(harbor, "lots")
  tab.press("ctrl+z")
  expect tab.value(harbor) == "$2,450" and tab.value(maple) == "$2,500"
}
