// Keeps the panel that's in use where it is on the screen, while the sentences around it change
// length. The page scrolls to make up the difference, and gains a margin if it can't go that far.
import page { Rect }
import ../state/this_tab

pub var top_margin = 0.0
pub var bottom_margin = 0.0

task start_flush {
  restart on this_tab.open_id

  (@top_margin, @bottom_margin) = (0.0, 0.0)
}

// A tried entry's outline and mark stand out this far from it, with a little to spare.
const tried_margin = 12.0

// How far the page must scroll, beyond `drift`, for a trial's bar to leave the tried entry in view.
fn clearance(drift: F64) -> F64 {
  (some(entry), some(bar)) = (page.rect(".tried"), page.rect(".trial-bar")) else return 0.0
  marked = Rect { ..entry, y: entry.y - drift, height: entry.height + tried_margin }
  if marked.overlaps(bar) { marked.y + marked.height - bar.y } else { 0.0 }
}

// Call this in the handler that makes the change.
pub action hold(panel: Text, starts_trial: Bool = false) {
  overlap if running

  window_height = F64(Window.size().1)
  before = page.rect(panel) else return
  if before.y > window_height or before.y + before.height < 0.0 { return }
  await next_draw()
  var drift = (page.rect(panel) else return).y - before.y
  if starts_trial { drift += clearance(drift) }
  if drift == 0.0 { return }

  whole = page.rect(".page") else panic("the page is drawn")
  needed = drift - whole.y
  scroll = max(needed.ceil(), 0.0)
  @top_margin = scroll - needed
  @bottom_margin = max(window_height - (whole.y + whole.height - drift), 0.0).ceil()
  Window.scroll("html", 0, scroll.to_int() else panic("a box is finite"))
}
