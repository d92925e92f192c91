// Which of several notes needs the smallest change, for the size of its entry.
import ./notes { Note }

// Whether the note's change is the smaller share of its size. An entry of size zero can only be a
// blank, which has no change.
fn is_closer_than(note: Note, other: Note) -> Bool {
  note.change * max(other.size, 1) < other.change * max(note.size, 1)
}

// Of two that are as close, it's the first.
pub fn closest(notes: [Note]) -> Note? {
  claim match result {
    none => notes.is_empty()
    some(found) => any i, note in notes { note == found and is_first_closest(notes, i) }
  }

  if notes.is_empty() { return none }
  var best: Size = 0
  for i, note in notes {
    invariant best < notes.size
      and (i == 0 and best == 0 or best < i and is_first_closest(notes[..i], best))

    if is_closer_than(note, notes[best]) { best = i }
  }

  notes[best]
}

spec fn is_first_closest(notes: [Note], best: Size) -> Bool {
  require best < notes.size

  every i, note in notes {
    if i < best { is_closer_than(notes[best], note) } else { not is_closer_than(note, notes[best]) }
  }
}
