import test_tabs { BrowserTab, css, open_tab, wait }
import ../helpers { apartment_criteria, open_phone, weights }

with test_tabs

type Pointer = mouse | finger

// Presses whatever is at this spot of the window.
fn press_at(tab: BrowserTab, pointer: Pointer, x: F64, y: F64) {
  layer = css(if tab.count(css("dialog[open]")) > 0 { "dialog[open]" } else { "html" })
  box = tab.bounding_box(layer)
  if pointer == :finger {
    tab.finger_down(layer, x - box.x, y - box.y)
    tab.finger_up()
  } else {
    tab.point_at(layer, x - box.x, y - box.y)
    tab.pointer_down()
    tab.pointer_up()
  }
}

fn middle_of(tab: BrowserTab, control: Str) -> (F64, F64) {
  box = tab.bounding_box(control)
  (box.x + box.width / 2.0, box.y + box.height / 2.0)
}

test "a double click on Close, Cancel or Remove moves no slider behind the form" {
  set_time_limit(120s)
  tab = open_tab("/")
  for (width, height, opener, closer) in [
    (1280, 800, "Share", "Close"),
    (1536, 864, "Set all weights", "Cancel"),
  ] {
    tab.resize(width, height)
    tab.click(opener)
    tab.double_click(closer)
    expect weights(tab) == [30, 25, 25, 20, 0] and tab.is_disabled("Undo")
  }

  tab.resize(1280, 800)
  tab.click("Edit Commute")
  (x, y) = middle_of(tab, "Remove")
  tab.double_click("Remove")
  rest = apartment_criteria.filter(name => name != "Commute")
  expect weights(tab, rest) == [40, 33, 27, 0]
  wait(1s)
  press_at(tab, :mouse, x, y)
  expect weights(tab, rest) == [14, 12, 10, 64]
}

test "pressing Apply twice sets the weights once, by mouse or finger" {
  set_time_limit(4m)
  (pointer, numbers, expected) = each(
    (Pointer.mouse, [4, 0, 2, 1, 0], [57, 0, 29, 14, 0]),
    (Pointer.finger, [4, 3, 2, 1, 0], [40, 30, 20, 10, 0]),
  )

  tab = if pointer == :finger { open_phone() } else { open_tab("/") }
  if pointer == :mouse { tab.resize(800, 900) }
  for gap in [50ms, 150ms, 300ms] {
    tab.click("Set all weights")
    for at, name in apartment_criteria { tab.type(name, "{numbers[at]}") }
    (x, y) = middle_of(tab, "Apply")
    press_at(tab, pointer, x, y)
    wait(gap)
    press_at(tab, pointer, x, y)
    expect weights(tab) == expected
    tab.click("Undo")
    expect weights(tab) == [30, 25, 25, 20, 0] and tab.is_disabled("Undo")
  }
}
