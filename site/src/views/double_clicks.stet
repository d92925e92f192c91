// Keeps the second half of a double click off whatever the first half has put under the pointer.
// That can happen in two ways:
//
// - The first half closes an overlay, and uncovers the page. `guard` drops such a second half for
//   every control. A slider also hears of a finger before any click, so it asks `is_stray` itself.
// - The first half presses a note, and the trial's bar appears over it. Only Keep would do harm, so
//   that asks `is_second_half`.
import browser

// Forms, questions, menus, toasts and a trial's bar all lie over the page, and can go at a press.
const overlays = "dialog, [popover], .trial-bar"

const longest_gap = 750ms

data Click { overlay: Element, x: F64, y: F64 }

// The latest click, if it was in an overlay and is still recent.
var last_click: Click? = none

// The click that the latest press was the second half of.
var first_half: Click? = none

fn Click.is_repeated_by(self, press: browser.PointerEvent) -> Bool {
  slip = if press.pointer_type == "mouse" { 16.0 } else { 48.0 }
  (press.client_x - @x).abs() <= slip and (press.client_y - @y).abs() <= slip
}

// Whether this event is part of a second half that has missed the first half's overlay.
pub fn is_stray(event: Event) -> Bool {
  @first_half is some(first) and not first.overlay.contains(event.target_element)
}

// This goes by the browser's own count, since a first half outside an overlay isn't remembered.
pub fn is_second_half(click_count: Int) -> Bool { click_count >= 2 }

// A click that's made by a key has no count.
fn drop_if_stray(event: MouseEvent) -> Bool {
  if event.detail == 0 or not is_stray(event) { return false }
  event.prevent_default()
  event.stop_propagation()
  true
}

fn hear_press(press: browser.PointerEvent) {
  is_second = @last_click is some(click) and click.is_repeated_by(press)
  @first_half = if is_second { @last_click } else { none }
}

fn hear_click(click: browser.PointerEvent) {
  if drop_if_stray(click) { return }
  overlay = click.target_element?.closest(overlays)
  @last_click = overlay.map(it => Click { overlay: it, x: click.client_x, y: click.client_y })
  forget_soon()
}

action forget_soon() {
  restart if running

  await sleep(longest_gap)
  @last_click = none
}

// These listeners hear each event before any control does.
pub fn guard() {
  document.on_pointerdown(press => hear_press(press), capture: true)
  document.on_mousedown(press => _ = drop_if_stray(press), capture: true)
  document.on_click(click => hear_click(click), capture: true)
}
