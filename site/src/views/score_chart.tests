import test_tabs { BrowserTab, css, open_tab }
import ../helpers { verdict_on }

with test_tabs

fn orange_line(tab: BrowserTab) -> Text {
  tab.attribute(css("polyline.option-orange"), "points") else ""
}

// Harbor Loft scores 78.6 with no weight on rent, 55 at 30, and 0 when rent is all that counts.
// The plot is 380 by 124, and its y runs down.
test "there's a line for each eligible option, through its present score" {
  tab = open_tab("/")
  expect tab.count(css("figure polyline")) == 4
  line = orange_line(tab)
  expect line.starts_with("0,26.8 ") and line.contains(" 114,55.8 ") and line.ends_with(" 380,124")
  dot = css("circle.option-orange")
  expect tab.attribute(dot, "cx") == "114" and tab.attribute(dot, "cy") == "55.8"
}

test "the chart follows the slider that moves, or a choice" {
  tab = open_tab("/")
  tab.type("Commute slider", "40")
  expect orange_line(tab).ends_with(" 380,0")
  tab.type("Criterion to chart", "Space")
  expect orange_line(tab).ends_with(" 380,74.4")
}

test "a locked weight is still charted" {
  tab = open_tab("/")
  unlocked = orange_line(tab)
  tab.click("Lock Rent")
  expect orange_line(tab) == unlocked
}

test "the chart goes back to the first criterion when the last, which it showed, is removed" {
  tab = open_tab("/")
  tab.type("Criterion to chart", "Cats allowed")
  expect tab.name_of(css("figure svg")).contains("the weight of Cats allowed goes")
  tab.click("Edit Cats allowed")
  tab.click("Remove")
  expect tab.name_of(css("figure svg")).contains("the weight of Rent goes")
  expect tab.value("Criterion to chart") == "0"
  expect verdict_on(tab)[0] == "Sky Tower wins by 13.8 points"
}
