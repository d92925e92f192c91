import test_tabs { css, open_tab }
import ../helpers { weights }

with test_tabs

const entry = "Rent for Maple Street"
const weight = "Rent weight"

test "once it's finished, an entry keeps text that can't be read, and a weight drops it" {
  set_time_limit(120s)
  tab = open_tab("/")
  finish = each("enter", "tab", "ctrl+shift+z")
  for (box, shown) in [(weight, "30"), (entry, "lots")] {
    tab.type(box, "lots")
    expect tab.value(box) == "lots" and tab.count(css("small.danger")) == 0
    tab.press(finish)
    expect tab.value(box) == shown
  }

  expect tab.texts(css("small.danger")) == ["Not a number. Still $1,900."]
}

test "Escape takes back an entry's typing, but not a weight's" {
  tab = open_tab("/")
  for (box, shown) in [(entry, "$1,900"), (weight, "72")] {
    tab.type(box, "72")
    tab.press("escape")
    expect tab.value(box) == shown
  }

  expect weights(tab) == [72, 10, 10, 8, 0]
}
