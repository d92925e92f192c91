// The browser's own slider, with what it takes to tell a finger that slides from one that scrolls.
import browser
import ../weights { Percent }
import ./double_clicks

type Finger =
  | away                     // None is on this slider, so a move is the mouse's or a key's.
  | resting(x: F64, y: F64)  // It's where it came down, and has yet to show what it's for.
  | sliding                  // It set off sideways, so its moves count.
  | ignored                  // It's scrolling, or isn't meant for this slider.

// The browser's slider jumps to a finger as soon as that comes down, even if it goes on to scroll
// the page. This one waits until the finger has gone sideways, or has lifted without moving.
pub view Handle(percent: Percent, on.grab, on.slide: Percent, ...input) {
  var finger = Finger.away

  // Where the browser has put its slider, for a finger whose moves don't count yet.
  var held_back: Percent? = none

  // A touch that can't be canceled came down on a page that was still gliding, to stop it.
  fn hear_touch(touch: TouchEvent) {
    @held_back = none
    @finger = match touch.touches {
      [only] if touch.cancelable and not double_clicks.is_stray(touch) =>
        :resting(only.client_x, only.client_y)
      else => :ignored
    }
  }

  // The browser sends the first of these just when it decides whether to scroll.
  fn hear_move(touch: TouchEvent) {
    (:resting(x, y), [now, ..]) = (@finger, touch.touches) else return
    is_sideways = (now.client_x - x).abs() > (now.client_y - y).abs()
    @finger = if is_sideways { :sliding } else { :ignored }
    if is_sideways { slide_to_finger() }
  }

  fn hear_lift(touch: TouchEvent) {
    is_tap = @finger is :resting(_, _) and touch.touches.is_empty()
    @finger = :away
    if is_tap { slide_to_finger() }
  }

  fn slide_to_finger() {
    on.grab()
    if @held_back is some(position) { on.slide(position) }
  }

  fn listen(element: HTMLElement) {
    element.on_touchstart(touch => hear_touch(touch), passive: false)
    element.on_touchmove(touch => hear_move(touch), passive: true)
    element.on_touchend(touch => hear_lift(touch))
    element.on_touchcancel(_ => @finger = :away)
  }

  <input
    type="range"
    min="0"
    max="100"
    value={percent}
    on.mount={listen(element)}
    on.mousedown={on.grab()}
    on.pointercancel={if @finger != :away { @finger = :ignored }}
    on.input={if @finger is :away | :sliding { on.slide(value) } else { @held_back = value }}
    ...
  />
}
