// The tipping points of the entries: what each would have to be, to change its own option's fate.
import ./amounts { Amount }
import ./criteria { Measure }
import ./decisions { Decision }
import ./races { Fate, Race, fate_among, winners_if }
import ./ranking
import ./reaches { Reach }
import ./scorecards { Scorecard, are_true_cards, fill_in, meets_must_haves }
import ./search { is_as_far }

part ruled_out

// No amount is further from zero, so a change times a size always fits an i128.
const largest_size = -i128(Int.min_value())

// With this amount for that entry, the option would lose if it's the sole winner, and otherwise
// would win alone. The change to the entry and its size are in thousandths.
pub data Note { option: Size, at: Size, amount: Amount, fate: Fate, change: i128, size: i128 }
  where 0 <= change < 2 * largest_size and 0 <= size <= largest_size

// They're in the table's order, row by row.
pub fn work_out(decision: Decision) -> List<Note> {
  spec won = ranking.winners(fill_in(decision), decision.weights.all)
  claim decision.has_entries() or result.is_empty()
  claim every note in result {
    note.fate == goal(won, note.option) and is_true_note(note, decision)
  }

  claim every i in 1..result.size { result[i - 1].is_before(result[i].option, result[i].at) }

  // No note holds out a win to an option that would still be ruled out.
  claim every note in result { note.fate == :loses or is_let_in(note, decision) }

  // An entry goes without a note only if it has no tipping point.
  claim if decision.has_entries() {
    every option in 0..decision.options.size {
      every at in 0..decision.criteria.size {
        is_settled(result, decision, option, at, goal(won, option))
      }
    }
  }

  var found = List<Note>()
  if not decision.has_entries() { return found }
  cards = fill_in(decision)
  winners = ranking.winners(cards, decision.weights.all)
  for option in 0..decision.options.size {
    fate = fate_to_look_for(winners, option)
    for at in 0..decision.criteria.size {
      if note_for(decision, cards, option, at, fate) is some(note) { found.push(note) }
    }
  }

  found
}

// The sole winner's notes look for a loss, and any other option's for a win.
pub fn fate_to_look_for(winners: [Size], option: Size) -> Fate {
  claim result == goal(winners, option)

  if winners == [option] { :loses } else { :wins_alone }
}

// The claims go by this and not by the code above, so that one slip can't change both.
pub spec fn goal(won: [Size], option: Size) -> Fate {
  if won == [option] { :loses } else { :wins_alone }
}

spec fn is_let_in(note: Note, decision: Decision) -> Bool {
  note.option < decision.options.size and every at, criterion in decision.criteria {
    entry = decision.options[note.option].entries[at]
    criterion.accepts(if at == note.at { note.amount } else { entry })
  }
}

spec fn Note.is_before(self, option: Int, at: Int) -> Bool {
  @option < option or (@option == option and @at < at)
}

spec fn is_settled(notes: [Note], decision: Decision, option: Size, at: Size, fate: Fate) -> Bool {
  require option < decision.options.size and at < decision.criteria.size

  (any note in notes { note.option == option and note.at == at })
    or has_no_tipping_point(decision, option, at, fate)
}

// Typing its amount gives the fate that it names, and no nearer amount within reach does.
pub spec fn is_true_note(note: Note, decision: Decision) -> Bool {
  opaque

  (option, at, fate) = (note.option, note.at, note.fate)
  if option >= decision.options.size or at >= decision.criteria.size { return false }
  (measure, entry) = (decision.criteria[at].measure, decision.options[option].entries[at])
  reach = reaches.of_entry(decision, option, at) else return false
  is_tried(measure, reach, entry, fate, note.amount)
    and (if winners_if(decision, option, at, note.amount) returns won {
      fate_among(won, option) == fate
    })
    and (every amount: Amount {
      if is_tried(measure, reach, entry, fate, amount)
          and not is_as_far(measure, fate, amount, note.amount) {
        falls_short(decision, option, at, amount, fate)
      }
    })
    and note.size == reach.size
    and note.change == if entry is some(own) { (note.amount.units - own.units).abs() } else { 0 }
}

pub spec fn has_no_tipping_point(decision: Decision, option: Size, at: Size, fate: Fate) -> Bool {
  opaque

  require option < decision.options.size and at < decision.criteria.size

  (measure, entry) = (decision.criteria[at].measure, decision.options[option].entries[at])
  reach = reaches.of_entry(decision, option, at) else return true
  every amount: Amount {
    if is_tried(measure, reach, entry, fate, amount) {
      falls_short(decision, option, at, amount, fate)
    }
  }
}

pub spec fn falls_short(
  decision: Decision,
  option: Size,
  at: Size,
  amount: Amount,
  fate: Fate,
) -> Bool {
  require option < decision.options.size and at < decision.criteria.size
  require decision.criteria[at].measure.allows(amount)

  if winners_if(decision, option, at, amount) returns won { fate_among(won, option) != fate }
}

// Losing is looked for among the worse amounts, of which a blank has none, and winning among the
// better ones.
spec fn is_tried(
  measure: Measure,
  reach: Reach,
  entry: Amount?,
  fate: Fate,
  amount: Amount,
) -> Bool {
  reach.has(amount) and measure.allows(amount) and is_as_far(measure, fate, amount, entry)
}

fn note_for(decision: Decision, cards: [Scorecard], option: Size, at: Size, fate: Fate) -> Note? {
  require option < decision.options.size and at < decision.criteria.size
  proved require are_true_cards(cards, decision) and fate != :ties
  proved require fate == :wins_alone or cards[option].is_eligible
  claim match result {
    some(note) =>
      note.option == option and note.at == at and note.fate == fate and is_true_note(note, decision)
    none => has_no_tipping_point(decision, option, at, fate)
  }

  claim if result is some(note) { fate == :loses or is_let_in(note, decision) }

  entry = decision.options[option].entries[at]
  if fate == :loses and entry is none { return none }
  race = try races.of_entry(decision, cards, option, at)
  reach = try reaches.of_entry(decision, option, at)
  goes_down = (decision.criteria[at].measure == :less_is_better) != (fate == :loses)
  (start, end) = if goes_down { (reach.high, reach.low) } else { (reach.low, reach.high) }
  amount = try search.nearest(race, reach, entry else start, end, fate)
  change = if entry is some(own) { (i128(amount.units) - own.units).abs() } else { 0 }
  Note { option, at, amount, fate, change, size: reach.size }
}
