import random
import test_tabs { BrowserTab }
import ../helpers { apartment_criteria, open_phone, saved_text, verdict_on, weights }

with test_tabs

// Puts a finger this far along a control, takes it through these offsets from there, and lifts it.
// Returns whether the page scrolled.
fn touch(tab: BrowserTab, control: Str, share: F64, path: [(F64, F64)] = []) -> Bool {
  size = tab.bounding_box(control)
  (x, y) = (size.width * share, size.height / 2.0)
  tab.finger_down(control, x, y)
  top = tab.bounding_box(control).y
  for (right, down) in path {
    tab.finger_move(control, x + right, y + down + top - tab.bounding_box(control).y)
  }

  tab.finger_up()
  (tab.bounding_box(control).y - top).abs() > 1.0
}

test "a swipe up from a track only scrolls, and a tap or a sideways drag sets the weight" {
  set_time_limit(120s)
  tab = open_phone()
  (needle, spot, up) = (0.315, 0.75, [(0.0, -200.0)])
  for share in [spot, needle] {
    expect touch(tab, "Rent slider", share, up)
    expect weights(tab) == [30, 25, 25, 20, 0] and tab.is_disabled("Undo")
  }

  expect not touch(tab, "Rent slider", spot)
  expect weights(tab) == [77, 8, 8, 7, 0] and verdict_on(tab)[0].starts_with("Corner Studio wins")
  tab.click("Undo")
  expect touch(tab, "Rent slider", spot, up)
  expect weights(tab) == [30, 25, 25, 20, 0] and tab.value("Rent slider") == "30"
  tab.click("Redo")
  expect weights(tab) == [77, 8, 8, 7, 0]

  tab.click("Undo")
  across = tab.bounding_box("Rent slider").width * (spot - needle)
  expect not touch(tab, "Rent slider", needle, [(across, 0.0)])
  expect weights(tab) == [77, 8, 8, 7, 0]
  tab.click("Undo")
  expect weights(tab) == [30, 25, 25, 20, 0] and tab.is_disabled("Undo")
}

// Each is the path of a finger that the browser scrolls for.
const swipes: List<List<(F64, F64)>> = [
  [(0.0, -120.0)],
  [(0.0, 120.0)],
  [(-80.0, -84.0)],
  [(10.0, 0.0), (10.0, -120.0)],
  [(0.0, -40.0), (-120.0, -45.0)],
  [(0.0, -80.0), (0.0, 0.0), (0.0, 40.0)],
]

test "no swipe that scrolls changes what's saved, Undo or Redo, wherever it starts" {
  set_time_limit(5m)
  var dice = random.new(1)
  tab = open_phone()
  for control in ["Try it", "Lock Commute", "Undo"] { tab.click(control) }
  saved = saved_text(tab)
  others: List<Text> = [
    "Lock Space", "Space weight", "Remove Harbor Loft", "Rent for Maple Street",
    "Daylight for Harbor Loft: 2 stars", "Cats allowed for Harbor Loft: No",
  ]

  for at, control in apartment_criteria.map(name => "{name} slider") + others {
    for path in if at == 0 { swipes } else { [swipes[at % swipes.size]] } {
      tab.hover(control)
      tab.scroll_by(control, 0.0, tab.bounding_box(control).y - 420.0)
      expect touch(tab, control, 0.4 + dice.float() / 2.0, path)
      expect saved_text(tab) == saved
    }
  }

  tab.click("Redo")
  expect tab.is_disabled("Commute slider") and tab.is_disabled("Redo")
  for _ in 0..2 { tab.click("Undo") }
  expect weights(tab) == [30, 25, 25, 20, 0] and tab.is_disabled("Undo")
}

test "a swipe doesn't split a step for Undo, and each tap or drag is a step of its own" {
  set_time_limit(120s)
  tab = open_phone()
  tab.type("Rent weight", "4")
  expect touch(tab, "Rent slider", 0.75, swipes[0])
  tab.press("5")
  expect not touch(tab, "Rent slider", 0.75)
  expect not touch(tab, "Rent slider", 0.5, [(-60.0, 0.0), (-105.0, -250.0)])
  for percent in [18, 77, 45] {
    expect weights(tab)[0] == percent
    tab.click("Undo")
  }

  expect weights(tab)[0] == 30 and tab.is_disabled("Undo")
}

test "a touch that's interrupted, or joined by a second finger, isn't a tap" {
  set_time_limit(120s)
  tab = open_phone()
  tab.finger_down("Rent slider", 250.0, 17.0)
  tab.cancel_touch()
  tab.finger_down("Rent slider", 250.0, 17.0)
  tab.finger_down("Commute slider", 250.0, 17.0, finger: 2)
  for finger in [1, 2] { tab.finger_up(finger: finger) }
  expect weights(tab) == [30, 25, 25, 20, 0] and tab.is_disabled("Undo")
  tab.press_in("Rent slider", "right")
  expect weights(tab)[0] == 31
}
