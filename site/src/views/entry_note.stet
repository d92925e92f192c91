// The note under an entry, which gives its tipping point and starts a trial of it.
import page
import ../criteria { Criterion }
import ../notes { Note }
import ../state/session
import ../state/trials { Trial }
import ../wording
import ./steady

pub fn note_id(option: Size, criterion: Size) -> HtmlName { "note-{option}-{criterion}" }

fn try_out(note: Note) {
  steady.hold(".options", starts_trial: true)
  session.try_out(Trial { option: note.option, criterion: note.criterion, amount: note.amount })
}

pub view EntryNote(id: HtmlName, criterion: Criterion, note: Note?, label: Str) {
  // The browser would leave a note that's partly under the options' names.
  fn show_to_keyboard() {
    if page.exists(".entry-note :focus-visible") { Window.scroll_into_view(id) }
  }

  <div class="entry-note">
    if note is some(found) {
      <button
        id={id}
        class="plain"
        aria-description="Try this as {label}"
        disabled={trials.current is not none}
        on.focus={show_to_keyboard()}
        on.click={try_out(found)}
      >
        <span>{wording.note(criterion, found)}</span>
      </button>
    } else {
      // The focus can come back here from a trial that leaves no note.
      <div id={id} tabindex="-1"></div>
    }
  </div>
}
