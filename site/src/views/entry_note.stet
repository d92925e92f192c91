// The note under an entry, which gives its tipping point and starts a trial of it.
import page { Rect }
import ../criteria { Criterion }
import ../notes { Note }
import ../state/session
import ../state/trials { Trial }
import ../wording
import ./steady

pub fn note_id(option: Size, at: Size) -> HtmlName { "note-{option}-{at}" }

// A tried entry's outline and mark stand out this far from it, with a little to spare.
const tried_margin = 12.0

// How far the page must scroll, beyond `drift`, for a trial's bar to leave the tried entry in view.
fn clearance(drift: F64) -> F64 {
  (some(entry), some(bar)) = (page.rect(".tried"), page.rect(".trial-bar")) else return 0.0
  marked = Rect { ..entry, y: entry.y - drift, height: entry.height + tried_margin }
  if marked.overlaps(bar) { marked.y + marked.height - bar.y } else { 0.0 }
}

// Holds the table steady, as an edit does, unless the bar would then cover the tried entry.
action hold_clear_of_bar() {
  overlap if running

  drift = await steady.drift_of(".options") else return
  steady.make_up_for(drift + clearance(drift))
}

fn try_out(note: Note) {
  hold_clear_of_bar()
  session.try_out(Trial { option: note.option, at: note.at, amount: note.amount })
}

pub view EntryNote(id: HtmlName, criterion: Criterion, note: Note?, label: Str) {
  // The browser would leave a note that's partly under the options' names.
  fn show_to_keyboard() {
    if page.exists(".entry-note :focus-visible") { Window.scroll_into_view(id) }
  }

  <div class="entry-note">
    if note is some(found) {
      <button
        id={id}
        class="plain"
        aria-description="Try this as {label}"
        disabled={trials.current is not none}
        on.focus={show_to_keyboard()}
        on.click={try_out(found)}
      >
        <span>{wording.note(criterion, found)}</span>
      </button>
    } else {
      // The focus can come back here from a trial that leaves no note.
      <div id={id} tabindex="-1"></div>
    }
  </div>
}
