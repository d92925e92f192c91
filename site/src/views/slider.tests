import test_tabs { css, open_tab }

with test_tabs

// On rent, Harbor Loft has 0, Maple Street 55 and Corner Studio 100. On the rest they average 78.6,
// 62.9 and 25, so the lines cross at weights of 22.2 and 45.7.
test "a track is painted with its winners, and marked where it tips" {
  tab = open_tab("/")
  expect tab.texts(css(".weight:first-of-type .band"))
    == ["Harbor Loft", "Maple Street", "Corner Studio"]
  expect tab.texts(css(".weight:first-of-type .option-orange")) == ["Harbor Loft"]
  expect tab.texts(css(".weight:first-of-type .tip-mark"))
    == ["Harbor Loft wins at 22", "Corner Studio wins at 46"]
  expect tab.texts(css(".tip-mark.smallest")) == ["Harbor Loft wins at 22"]
}

test "a press just inside either end of a color makes that option win" {
  tab = open_tab("/")
  band = css(".weight:first-of-type .band:nth-child(2)")
  for (inset, expected) in [(2.0, "23"), (tab.bounding_box(band).width - 2.0, "45")] {
    x = tab.bounding_box(band).x + inset - tab.bounding_box("Rent slider").x
    tab.point_at("Rent slider", x, 10.0)
    tab.pointer_down()
    tab.pointer_up()
    expect tab.attribute("Rent slider", "aria-valuetext") == "{expected}: Maple Street wins"
  }
}
