// Keeps the panel that's in use where it is on the screen, while the sentences around it change
// length. The page scrolls to make up the difference, and gains a margin if it can't go that far.
import page
import ../session

pub var top_margin = 0.0
pub var bottom_margin = 0.0

task start_flush {
  restart on session.open_id

  (@top_margin, @bottom_margin) = (0.0, 0.0)
}

// Call this in the handler that makes the change.
pub action hold(panel: Text) {
  overlap if running

  window_height = F64(Window.size().1)
  before = page.rect(panel) else return
  if before.y > window_height or before.y + before.height < 0.0 { return }
  await next_draw()
  drift = (page.rect(panel) else return).y - before.y
  if drift == 0.0 { return }

  whole = page.rect(".page") else panic("the page is drawn")
  needed = drift - whole.y
  scroll = max(needed.ceil(), 0.0)
  @top_margin = scroll - needed
  @bottom_margin = max(window_height - (whole.y + whole.height - drift), 0.0).ceil()
  Window.scroll("html", 0, scroll.to_int() else panic("a box is finite"))
}
