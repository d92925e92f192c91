import random
import test_tabs { BrowserTab, css, open_tab }
import ../helpers { apartment_criteria, open_phone, saved_text, verdict_on, weights }

with test_tabs

// On rent, Harbor Loft has 0, Maple Street 55 and Corner Studio 100. On the rest they average 78.6,
// 62.9 and 25, so the lines cross at weights of 22.2 and 45.7.
test "a track is painted with its winners, and marked where it tips" {
  tab = open_tab("/")
  expect tab.texts(css(".weight:first-of-type .band"))
    == ["Harbor Loft", "Maple Street", "Corner Studio"]
  expect tab.texts(css(".weight:first-of-type .option-orange")) == ["Harbor Loft"]
  expect tab.texts(css(".weight:first-of-type .tip-mark"))
    == ["Harbor Loft wins at 22", "Corner Studio wins at 46"]
  expect tab.texts(css(".tip-mark.smallest")) == ["Harbor Loft wins at 22"]
}

test "a press just inside either end of a color makes that option win" {
  tab = open_tab("/")
  band = css(".weight:first-of-type .band:nth-child(2)")
  for (inset, expected) in [(2.0, "23"), (tab.bounding_box(band).width - 2.0, "45")] {
    x = tab.bounding_box(band).x + inset - tab.bounding_box("Rent slider").x
    tab.point_at("Rent slider", x, 10.0)
    tab.pointer_down()
    tab.pointer_up()
    expect tab.attribute("Rent slider", "aria-valuetext") == "{expected}: Maple Street wins"
  }
}

// Every apartment in the running allows cats, so they all tie when nothing else counts.
test "a tie has a stripe for each option" {
  tab = open_tab("/")
  expect tab.count(css(".weight:last-of-type .band:last-child .stripe")) == 4
}

test "a lock ends the other tracks early, and its own has colors but no tipping point" {
  tab = open_tab("/")
  tab.click("Lock Rent")
  expect tab.count(css(".weight:first-of-type .band")) == 3
  expect tab.count(css(".weight:first-of-type .tip-mark")) == 0

  track = tab.bounding_box(css(".weight:nth-of-type(2) .track"))
  last = tab.bounding_box(css(".weight:nth-of-type(2) .band:last-child"))
  positions_painted = (last.x + last.width - track.x) / track.width * 101.0
  expect positions_painted.round() == 71.0
}

test "each drag is one step to undo" {
  tab = open_tab("/")
  width = tab.bounding_box("Rent slider").width
  for end in [width - 1.0, 1.0] {
    tab.point_at("Rent slider", width / 2.0, 10.0)
    tab.pointer_down()
    tab.point_at("Rent slider", end, 10.0)
    tab.pointer_up()
  }

  expect tab.value("Rent weight") == "0"
  tab.click("Undo")
  expect tab.value("Rent weight") == "100"
}

test "the needle is over its weight, and the marks are at the edges of its color" {
  tab = open_tab("/")
  [track, needle, lower, upper] = [
    ".track", ".needle", ".tip-mark.below", ".tip-mark:not(.below)",
  ].map(part => tab.bounding_box(css(".weight:first-of-type {part}"))) else panic("there are four")

  step = track.width / 101.0
  expect ((needle.x + needle.width / 2.0 - track.x) / step).floor() == 30.0
  expect ((lower.x + lower.width - track.x) / step).round() == 23.0
  expect ((upper.x - track.x) / step).round() == 46.0
}

// Puts a finger this far along a control, takes it through these offsets from there, and lifts it.
// Returns whether the page scrolled.
fn touch(tab: BrowserTab, control: Str, share: F64, path: [(F64, F64)] = []) -> Bool {
  size = tab.bounding_box(control)
  (x, y) = (size.width * share, size.height / 2.0)
  tab.finger_down(control, x, y)
  top = tab.bounding_box(control).y
  for (right, down) in path {
    tab.finger_move(control, x + right, y + down + top - tab.bounding_box(control).y)
  }

  tab.finger_up()
  (tab.bounding_box(control).y - top).abs() > 1.0
}

test "a swipe up from a track only scrolls, and a tap or a sideways drag sets the weight" {
  set_time_limit(120s)
  tab = open_phone()
  (needle, spot, up) = (0.315, 0.75, [(0.0, -200.0)])
  for share in [spot, needle] {
    expect touch(tab, "Rent slider", share, up)
    expect weights(tab) == [30, 25, 25, 20, 0] and tab.is_disabled("Undo")
  }

  expect not touch(tab, "Rent slider", spot)
  expect weights(tab) == [77, 8, 8, 7, 0] and verdict_on(tab)[0].starts_with("Corner Studio wins")
  tab.click("Undo")
  expect touch(tab, "Rent slider", spot, up)
  expect weights(tab) == [30, 25, 25, 20, 0] and tab.value("Rent slider") == "30"
  tab.click("Redo")
  expect weights(tab) == [77, 8, 8, 7, 0]

  tab.click("Undo")
  across = tab.bounding_box("Rent slider").width * (spot - needle)
  expect not touch(tab, "Rent slider", needle, [(across, 0.0)])
  expect weights(tab) == [77, 8, 8, 7, 0]
  tab.click("Undo")
  expect weights(tab) == [30, 25, 25, 20, 0] and tab.is_disabled("Undo")
}

// Each is the path of a finger that the browser scrolls for.
const swipes: List<List<(F64, F64)>> = [
  [(0.0, -120.0)],
  [(0.0, 120.0)],
  [(-80.0, -84.0)],
  [(10.0, 0.0), (10.0, -120.0)],
  [(0.0, -40.0), (-120.0, -45.0)],
  [(0.0, -80.0), (0.0, 0.0), (0.0, 40.0)],
]

test "no swipe that scrolls changes what's saved, Undo or Redo, wherever it starts" {
  set_time_limit(5m)
  var dice = random.new(1)
  tab = open_phone()
  for control in ["Try it", "Lock Commute", "Undo"] { tab.click(control) }
  saved = saved_text(tab)
  others: List<Text> = [
    "Lock Space", "Space weight", "Remove Harbor Loft", "Rent for Maple Street",
    "Daylight for Harbor Loft: 2 stars", "Cats allowed for Harbor Loft: No",
  ]

  for at, control in apartment_criteria.map(name => "{name} slider") + others {
    for path in if at == 0 { swipes } else { [swipes[at % swipes.size]] } {
      tab.hover(control)
      tab.scroll_by(control, 0.0, tab.bounding_box(control).y - 420.0)
      expect touch(tab, control, 0.4 + dice.float() / 2.0, path)
      expect saved_text(tab) == saved
    }
  }

  tab.click("Redo")
  expect tab.is_disabled("Commute slider") and tab.is_disabled("Redo")
  for _ in 0..2 { tab.click("Undo") }
  expect weights(tab) == [30, 25, 25, 20, 0] and tab.is_disabled("Undo")
}

test "a swipe doesn't split a step for Undo, and each tap or drag is a step of its own" {
  set_time_limit(120s)
  tab = open_phone()
  tab.type("Rent weight", "4")
  expect touch(tab, "Rent slider", 0.75, swipes[0])
  tab.press("5")
  expect not touch(tab, "Rent slider", 0.75)
  expect not touch(tab, "Rent slider", 0.5, [(-60.0, 0.0), (-105.0, -250.0)])
  for percent in [18, 77, 45] {
    expect weights(tab)[0] == percent
    tab.click("Undo")
  }

  expect weights(tab)[0] == 30 and tab.is_disabled("Undo")
}

test "a touch that's interrupted, or joined by a second finger, isn't a tap" {
  set_time_limit(120s)
  tab = open_phone()
  tab.finger_down("Rent slider", 250.0, 17.0)
  tab.cancel_touch()
  tab.finger_down("Rent slider", 250.0, 17.0)
  tab.finger_down("Commute slider", 250.0, 17.0, finger: 2)
  for finger in [1, 2] { tab.finger_up(finger: finger) }
  expect weights(tab) == [30, 25, 25, 20, 0] and tab.is_disabled("Undo")
  tab.press_in("Rent slider", "right")
  expect weights(tab)[0] == 31
}
