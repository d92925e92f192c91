import test_tabs { open_tab }

with test_tabs

test "the page opens on an example" {
  tab = open_tab("/")
  expect tab.title() == "Which apartment should we take? · Tipping Point"
}
