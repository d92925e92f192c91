import test_tabs { BrowserTab, css, open_tab, wait }
import ../examples
import ../helpers {
  apartment_criteria, open_link, open_phone, saved_text, type_all_weights, verdict_on,
  visit_without_toast, weights,
}

with test_tabs

type Pointer = mouse | finger

// Presses whatever is at this spot of the window.
fn press_at(tab: BrowserTab, pointer: Pointer, x: F64, y: F64) {
  layer = css(if tab.count(css("dialog[open]")) > 0 { "dialog[open]" } else { "html" })
  box = tab.bounding_box(layer)
  if pointer == :finger {
    tab.finger_down(layer, x - box.x, y - box.y)
    tab.finger_up()
  } else {
    tab.point_at(layer, x - box.x, y - box.y)
    tab.pointer_down()
    tab.pointer_up()
  }
}

fn middle_of(tab: BrowserTab, control: Str) -> (F64, F64) {
  box = tab.bounding_box(control)
  (box.x + box.width / 2.0, box.y + box.height / 2.0)
}

test "a double click on Close, Cancel or Remove moves no slider behind the form" {
  set_time_limit(120s)
  tab = open_tab("/")
  for (width, height, opener, closer) in [
    (1280, 800, "Share", "Close"),
    (1536, 864, "Set all weights", "Cancel"),
  ] {
    tab.resize(width, height)
    tab.click(opener)
    tab.double_click(closer)
    expect weights(tab) == [30, 25, 25, 20, 0] and tab.is_disabled("Undo")
  }

  tab.resize(1280, 800)
  tab.click("Edit Commute")
  (x, y) = middle_of(tab, "Remove")
  tab.double_click("Remove")
  rest = apartment_criteria.filter(name => name != "Commute")
  expect weights(tab, rest) == [40, 33, 27, 0]
  wait(1s)
  press_at(tab, :mouse, x, y)
  expect weights(tab, rest) == [14, 12, 10, 64]
}

test "pressing Apply twice sets the weights once, by mouse or finger" {
  set_time_limit(4m)
  (pointer, numbers, expected) = each(
    (Pointer.mouse, [4, 0, 2, 1, 0], [57, 0, 29, 14, 0]),
    (Pointer.finger, [4, 3, 2, 1, 0], [40, 30, 20, 10, 0]),
  )

  tab = if pointer == :finger { open_phone() } else { open_tab("/") }
  if pointer == :mouse { tab.resize(800, 900) }
  for gap in [50ms, 150ms, 300ms] {
    type_all_weights(tab, numbers)
    (x, y) = middle_of(tab, "Apply")
    press_at(tab, pointer, x, y)
    wait(gap)
    press_at(tab, pointer, x, y)
    expect weights(tab) == expected
    tab.click("Undo")
    expect weights(tab) == [30, 25, 25, 20, 0] and tab.is_disabled("Undo")
  }
}

// Everything that lies over the page and goes at a press: the ways to it, and what closes it.
const closings: List<(List<Text>, Text)> = [
  (["Share"], "Close"),
  (["Share"], "Copy the link"),
  (["Set all weights"], "Cancel"),
  (["Set all weights"], "Apply"),
  (["Edit Commute"], "Cancel"),
  (["Edit Commute"], "Save"),
  (["Edit Commute"], "Remove"),
  (["My decisions", "Delete this decision"], "Cancel"),
  (["My decisions", "Delete this decision"], "Delete"),
  (["My decisions"], "Example: job offers"),
  (["Wins at $2,160"], "Put back"),
  (["Wins at $2,160"], "Keep"),
]

// Scrolls a slider to this height.
fn bring_track_to(tab: BrowserTab, y: F64, weight: Str) {
  track = tab.bounding_box(css(".weight:{weight} .track"))
  whole = tab.bounding_box(css("html"))
  tab.point_at(css("html"), 4.0, 200.0 - whole.y)
  tab.scroll_by(css("html"), 0.0, track.y + track.height / 2.0 - y)
}

test "whatever a press closes, a second one at that spot changes nothing, and a later one works" {
  set_time_limit(10m)
  pointer = each(Pointer.all)
  tab = open_phone()
  for (way, closer) in closings {
    visit_without_toast(tab, examples.apartments())
    for control in way { tab.click(control) }
    wait(1s)
    (x, y) = middle_of(tab, closer)
    press_at(tab, pointer, x, y)
    bring_track_to(tab, y, "last-of-type")  // Its needle is far to the left, so a press moves it.
    saved = saved_text(tab)

    wait(300ms)
    slip = if pointer == :finger { 25.0 } else { 3.0 }
    press_at(tab, pointer, x - slip, y)
    expect saved_text(tab) == saved
    wait(700ms)
    press_at(tab, pointer, x - slip, y)
    expect saved_text(tab) != saved
  }
}

test "a double click outside a form closes it and no more, and a quick press elsewhere counts" {
  set_time_limit(120s)
  tab = open_tab("/")
  track = tab.bounding_box("Rent slider")
  (x, y) = (track.x + 30.0, track.y + 17.0)
  tab.click("Share")
  wait(1s)
  for _ in 0..2 { press_at(tab, :mouse, x, y) }
  expect not tab.is_visible("Close") and weights(tab) == [30, 25, 25, 20, 0]
  press_at(tab, :mouse, x + 40.0, y)
  expect weights(tab)[0] < 20
}

test "a second press may start in time and end late, and the keys work meanwhile" {
  set_time_limit(120s)
  tab = open_tab("/")
  tab.click("Share")
  (x, y) = middle_of(tab, "Close")
  tab.click("Close")
  wait(700ms)
  tab.point_at(css("html"), x, y)
  tab.pointer_down()
  wait(1s)
  tab.pointer_up()
  expect weights(tab) == [30, 25, 25, 20, 0] and tab.is_focused("Share")
  tab.press("enter")
  expect tab.is_visible("Close")
}

test "a double click on a note doesn't press the Keep that appears under it" {
  set_time_limit(120s)
  tab = open_tab("/")
  note = "Wins at 811 sq ft"
  tab.hover(note)
  tab.scroll_by(note, 0.0, tab.bounding_box(note).y - 746.0)
  box = tab.bounding_box(note)
  expect (box.y - 746.0).abs() < 1.0
  (right, down) = (box.width - 4.0, 7.0)
  tab.point_at(note, right, down)
  tab.double_click(note)
  expect tab.is_visible("Keep") and saved_text(tab) is none

  wait(1s)
  press_at(tab, :mouse, box.x + right, box.y + down)
  expect not tab.is_visible("Keep") and tab.value("Space for Harbor Loft") == "811 sq ft"
  expect verdict_on(tab)[0] == "Harbor Loft wins by 0.1 points"
}

test "a double click on a toast's Dismiss moves no slider behind it" {
  set_time_limit(120s)
  tab = open_link(examples.apartments())
  tab.resize(390, 844)
  (x, y) = middle_of(tab, "Dismiss")
  bring_track_to(tab, y, "nth-of-type(4)")
  tab.double_click("Dismiss")
  expect not tab.is_visible("Dismiss")
  expect weights(tab) == [30, 25, 25, 20, 0] and tab.is_disabled("Undo")
  wait(1s)
  press_at(tab, :mouse, x, y)
  expect weights(tab)[3] == 98
}
