import test_tabs { BrowserTab, css, open_tab }
import ../examples
import ../helpers { enter, open_without_toast }

with test_tabs

// Its sentences take anything from one line to several.
fn open_wordy() -> BrowserTab {
  var decision = examples.apartments()
  decision.rename_option(0, "Elm")
  decision.rename_option(1, "The converted lighthouse on the far cape")
  decision.rename_option(2, "The house behind the botanical gardens")
  open_without_toast(decision)
}

fn expect_at(tab: BrowserTab, control: Str, y: F64) {
  expect (tab.bounding_box(control).y - y).abs() < 0.1
}

test "a slider stays under the finger, however the summary above it grows and shrinks" {
  set_time_limit(4m)
  tab = open_wordy()
  tab.resize(each(320, 390), 900)
  slider = each("Rent slider", "Cats allowed slider")
  tab.hover(slider)
  box = tab.bounding_box(slider)
  tab.finger_down(slider, box.width * 0.3, 10.0)
  var heights = List<F64>()
  for share in [0.1, 0.23, 0.4, 0.99, 0.5, 0.0, 0.99] {
    tab.finger_move(slider, box.width * share, 10.0)
    expect_at(tab, slider, box.y)
    heights.push(tab.bounding_box(css(".verdict")).height)
  }

  expect heights.min() != heights.max()
  tab.finger_up()
  tab.finger_down(slider, box.width * 0.1, 10.0)
  tab.finger_up()
  expect_at(tab, slider, box.y)
  expect tab.value(slider) is "6" | "7"  // The grip takes more of a narrower track.
}

test "an entry stays put while it changes the notes and the ranking, in a window of any size" {
  set_time_limit(4m)
  tab = open_wordy()
  (width, height) = each((390, 800), (1280, 800), (1280, 2400))
  tab.resize(width, height)
  tab.hover("Rent for Elm")
  field = tab.bounding_box("Rent for Elm")
  for text in ["2", "22", "2200", "22000", "", "1234.567", "1900"] {
    tab.type("Rent for Elm", text)
    expect_at(tab, "Rent for Elm", field.y)
    expect tab.bounding_box("Rent for Elm").width == field.width
  }

  tab.hover("Name of option 1")
  name = tab.bounding_box("Name of option 1")
  for text in ["The Elm Street house with the big porch", "Elm"] {
    tab.type("Name of option 1", text)
    expect_at(tab, "Name of option 1", name.y)
  }

  for control in ["Cats allowed for Elm: No", "Daylight for Elm: 4 stars"] {
    tab.hover(control)
    y = tab.bounding_box(control).y
    tab.click(control)
    expect_at(tab, control, y)
    for key in ["ctrl+z", "ctrl+shift+z", "delete"] {
      tab.press(key)
      expect_at(tab, control, y)
    }
  }
}

test "the sliders of a new decision stay put under its table" {
  set_time_limit(4m)
  tab = open_tab("/")
  tab.resize(each(390, 1280), 800)
  tab.click("New decision")
  tab.type("Cost for Option A", "2000")
  tab.type("Cost for Option B", "2005")
  tab.click("Gut feeling for Option B: 5 stars")
  tab.hover("Cost weight")
  y = tab.bounding_box("Cost weight").y
  for text in ["0", "100", "50", "80"] {
    tab.type("Cost weight", text)
    expect_at(tab, "Cost weight", y)
  }
}

test "an entry stays put when its note is pressed, if it's clear of the trial's bar" {
  set_time_limit(4m)
  tab = open_wordy()
  tab.resize(each(390, 1280), 800)
  tab.hover("Ruled out if no")
  tab.scroll_by("Ruled out if no", 0.0, tab.bounding_box("Ruled out if no").y - 600.0)
  y = tab.bounding_box("Cats allowed for Elm: Yes").y
  tab.click("Ruled out if no")
  expect_at(tab, "Cats allowed for Elm: Yes", y)
}

test "the sliders stay put when all the weights are set" {
  set_time_limit(4m)
  tab = open_wordy()
  tab.resize(320, 900)
  tab.click("Set all weights")
  (y, summary) = (tab.bounding_box("Rent slider").y, tab.bounding_box(css(".verdict")))
  enter(tab, "Commute", "100")
  expect_at(tab, "Rent slider", y)
  expect tab.bounding_box(css(".verdict")).height != summary.height
}
