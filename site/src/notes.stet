// The tipping points of the entries: what each would have to be, to change its own option's fate.
import ./amounts { Amount }
import ./decisions { Decision }
import ./races { Fate, Race }
import ./ranking
import ./reaches { Reach }
import ./scorecards { Scorecard, are_true_cards }

// With this amount for that entry, the option would lose if it's the sole winner, and otherwise
// would win alone. The change to the entry and its size are in thousandths.
pub data Note {
  option: Size,
  criterion: Size,
  amount: Amount,
  fate: Fate,
  change: i128,
  size: i128,
}

// They're in the table's order, row by row.
pub fn work_out(decision: Decision) -> List<Note> {
  var found = List<Note>()
  if not decision.has_entries() { return found }
  cards = scorecards.fill_in(decision)
  winners = ranking.winners(cards, decision.weights.all)
  for option in 0..decision.options.size {
    fate: Fate = if winners == [option] { :loses } else { :wins_alone }
    for at in 0..decision.criteria.size {
      if note_for(decision, cards, option, at, fate) is some(note) { found.push(note) }
    }
  }

  found
}

fn note_for(decision: Decision, cards: [Scorecard], option: Size, at: Size, fate: Fate) -> Note? {
  require option < decision.options.size and at < decision.criteria.size
  proved require are_true_cards(cards, decision)

  entry = decision.options[option].entries[at]
  if fate == :loses and entry is none { return none }
  race = try races.of_entry(decision, cards, option, at)
  reach = try reaches.of_entry(decision, option, at)
  goes_down = (decision.criteria[at].measure == :less_is_better) != (fate == :loses)
  (start, end) = if goes_down { (reach.high, reach.low) } else { (reach.low, reach.high) }
  amount = try nearest(race, reach, entry else start, end, fate)
  change = if entry is some(own) { (i128(amount.units) - own.units).abs() } else { 0 }
  Note { option, criterion: at, amount, fate, change, size: reach.size }
}

// A better amount never makes an option fare worse, so the search can go by halves.
fn nearest(race: Race, reach: Reach, start: Amount, end: Amount, fate: Fate) -> Amount? {
  var near = start, far = end
  if race.fate(far) != fate { return none }
  if race.fate(near) == fate { return near }
  while reach.between(near, far) is some(middle) {
    if race.fate(middle) == fate { far = middle } else { near = middle }
  }

  far
}

// Whether its change is the smaller share of its size. No change is no share, even of a size of
// zero.
fn Note.is_closer_than(self, other: Note) -> Bool {
  other.change > 0 and (@change == 0 or @change * other.size < other.change * @size)
}

// Of two that are as close, it's the first.
pub fn closest(notes: [Note]) -> Note? {
  var found = try notes.first()
  for note in notes {
    if note.is_closer_than(found) { found = note }
  }

  found
}
