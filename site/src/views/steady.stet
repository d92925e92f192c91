// Keeps the panel that's in use where it is on the screen, while the sentences around it change
// length. The page scrolls to make up the difference, and gains a margin if it can't go that far.
import page
import ../state/this_tab

pub var top_margin = 0.0
pub var bottom_margin = 0.0

task start_flush {
  restart on this_tab.open_id

  (@top_margin, @bottom_margin) = (0.0, 0.0)
}

// Call this in the handler that makes the change.
pub action hold(panel: Text) {
  overlap if running

  if await drift_of(panel) is some(drift) { make_up_for(drift) }
}

// Waits for the next draw, and returns how far down that moved the panel, if it was in view.
pub fn drift_of(panel: Str) -> F64? {
  before = try page.rect(panel)
  if before.y > window_height() or before.y + before.height < 0.0 { return none }
  await next_draw()
  (try page.rect(panel)).y - before.y
}

// Moves all that's on the screen up by this much.
pub fn make_up_for(drift: F64) {
  if drift == 0.0 { return }
  whole = page.rect(".page") else panic("the page is drawn")
  needed = drift - whole.y
  scroll = max(needed.ceil(), 0.0)
  @top_margin = scroll - needed
  @bottom_margin = max(window_height() - (whole.y + whole.height - drift), 0.0).ceil()
  Window.scroll("html", 0, scroll.to_int() else panic("a box is finite"))
}

fn window_height() -> F64 { F64(Window.size().1) }
