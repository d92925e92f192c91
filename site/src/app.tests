import test_tabs { css, open_tab }

with test_tabs

test "the page opens on an example" {
  tab = open_tab("/")
  expect tab.texts(css("h1")) == ["Which apartment should we take?"]
}
