// The note under an entry, which gives its tipping point.
import ../criteria { Criterion }
import ../notes { Note }
import ../wording

pub view EntryNote(criterion: Criterion, note: Note?) {
  <div class="entry-note">
    if note is some(found) { <span>{wording.note(criterion, found)}</span> }
  </div>
}
