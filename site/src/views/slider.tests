import test_tabs { css, open_tab }

with test_tabs

// On rent, Harbor Loft has 0, Maple Street 55 and Corner Studio 100. On the rest they average 78.6,
// 62.9 and 25, so the lines cross at weights of 22.2 and 45.7.
test "a track is painted with its winners, and marked where it tips" {
  tab = open_tab("/")
  expect tab.texts(css(".weight:first-of-type .band"))
    == ["Harbor Loft", "Maple Street", "Corner Studio"]
  expect tab.texts(css(".weight:first-of-type .option-orange")) == ["Harbor Loft"]
  expect tab.texts(css(".weight:first-of-type .tip-mark"))
    == ["Harbor Loft wins at 22", "Corner Studio wins at 46"]
  expect tab.texts(css(".tip-mark.smallest")) == ["Harbor Loft wins at 22"]
}

test "a press just inside either end of a color makes that option win" {
  tab = open_tab("/")
  band = css(".weight:first-of-type .band:nth-child(2)")
  for (inset, expected) in [(2.0, "23"), (tab.bounding_box(band).width - 2.0, "45")] {
    x = tab.bounding_box(band).x + inset - tab.bounding_box("Rent slider").x
    tab.point_at("Rent slider", x, 10.0)
    tab.pointer_down()
    tab.pointer_up()
    expect tab.attribute("Rent slider", "aria-valuetext") == "{expected}: Maple Street wins"
  }
}

// Every apartment in the running allows cats, so they all tie when nothing else counts.
test "a tie has a stripe for each option" {
  tab = open_tab("/")
  expect tab.count(css(".weight:last-of-type .band:last-child .stripe")) == 4
}

test "a lock ends the other tracks early, and its own has colors but no tipping point" {
  tab = open_tab("/")
  tab.click("Lock Rent")
  expect tab.count(css(".weight:first-of-type .band")) == 3
  expect tab.count(css(".weight:first-of-type .tip-mark")) == 0

  track = tab.bounding_box(css(".weight:nth-of-type(2) .track"))
  last = tab.bounding_box(css(".weight:nth-of-type(2) .band:last-child"))
  positions_painted = (last.x + last.width - track.x) / track.width * 101.0
  expect positions_painted.round() == 71.0
}

test "each drag is one step to undo" {
  tab = open_tab("/")
  width = tab.bounding_box("Rent slider").width
  for end in [width - 1.0, 1.0] {
    tab.point_at("Rent slider", width / 2.0, 10.0)
    tab.pointer_down()
    tab.point_at("Rent slider", end, 10.0)
    tab.pointer_up()
  }

  expect tab.value("Rent weight") == "0"
  tab.click("Undo")
  expect tab.value("Rent weight") == "100"
}

test "the needle is over its weight, and the marks are at the edges of its color" {
  tab = open_tab("/")
  [track, needle, lower, upper] = [
    ".track", ".needle", ".tip-mark.below", ".tip-mark:not(.below)",
  ].map(part => tab.bounding_box(css(".weight:first-of-type {part}"))) else panic("there are four")

  step = track.width / 101.0
  expect ((needle.x + needle.width / 2.0 - track.x) / step).floor() == 30.0
  expect ((lower.x + lower.width - track.x) / step).round() == 23.0
  expect ((upper.x - track.x) / step).round() == 46.0
}
