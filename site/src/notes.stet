// The tipping points of the entries: what each would have to be, to change its own option's fate.
import ./amounts { Amount }
import ./criteria { Measure }
import ./decisions { Decision }
import ./races { Fate, Race, fate_among, winners_if }
import ./ranking
import ./reaches { Reach }
import ./scorecards { Scorecard, are_true_cards, fill_in, meets_must_haves }

// No amount is further from zero, so a change times a size always fits an i128.
const largest_size = -i128(Int.min_value())

// With this amount for that entry, the option would lose if it's the sole winner, and otherwise
// would win alone. The change to the entry and its size are in thousandths.
pub data Note {
  option: Size,
  criterion: Size,
  amount: Amount,
  fate: Fate,
  change: i128,
  size: i128,
} where 0 <= change < 2 * largest_size and 0 <= size <= largest_size

// They're in the table's order, row by row.
pub fn work_out(decision: Decision) -> List<Note> {
  spec won = ranking.winners(fill_in(decision), decision.weights.all)
  claim decision.has_entries() or result.is_empty()
  claim every note in result {
    note.fate == goal(won, note.option) and is_true_note(note, decision)
  }

  claim every i in 1..result.size {
    result[i - 1].is_before(result[i].option, result[i].criterion)
  }

  // No note holds out a win to an option that would still be ruled out.
  claim every note in result { note.fate == :loses or is_let_in(note, decision) }

  // An entry goes without a note only if it has no tipping point.
  claim if decision.has_entries() {
    every option in 0..decision.options.size {
      every at in 0..decision.criteria.size {
        is_settled(result, decision, option, at, goal(won, option))
      }
    }
  }

  var found = List<Note>()
  if not decision.has_entries() { return found }
  cards = fill_in(decision)
  winners = ranking.winners(cards, decision.weights.all)
  for option in 0..decision.options.size {
    fate: Fate = if winners == [option] { :loses } else { :wins_alone }
    for at in 0..decision.criteria.size {
      if note_for(decision, cards, option, at, fate) is some(note) { found.push(note) }
    }
  }

  found
}

spec fn goal(won: [Size], option: Size) -> Fate {
  if won == [option] { :loses } else { :wins_alone }
}

spec fn is_let_in(note: Note, decision: Decision) -> Bool {
  note.option < decision.options.size and every at, criterion in decision.criteria {
    entry = decision.options[note.option].entries[at]
    criterion.accepts(if at == note.criterion { note.amount } else { entry })
  }
}

spec fn Note.is_before(self, option: Int, at: Int) -> Bool {
  @option < option or (@option == option and @criterion < at)
}

spec fn is_settled(notes: [Note], decision: Decision, option: Size, at: Size, fate: Fate) -> Bool {
  require option < decision.options.size and at < decision.criteria.size

  (any note in notes { note.option == option and note.criterion == at })
    or has_no_tipping_point(decision, option, at, fate)
}

// Typing its amount gives the fate that it names, and no nearer amount within reach does.
pub spec fn is_true_note(note: Note, decision: Decision) -> Bool {
  opaque

  (option, at, fate) = (note.option, note.criterion, note.fate)
  if option >= decision.options.size or at >= decision.criteria.size { return false }
  (measure, entry) = (decision.criteria[at].measure, decision.options[option].entries[at])
  reach = reaches.of_entry(decision, option, at) else return false
  is_tried(measure, reach, entry, fate, note.amount)
    and (if winners_if(decision, option, at, note.amount) returns won {
      fate_among(won, option) == fate
    })
    and (every amount: Amount {
      if is_tried(measure, reach, entry, fate, amount)
          and not is_as_far(measure, fate, amount, note.amount) {
        falls_short(decision, option, at, amount, fate)
      }
    })
    and note.size == reach.size
    and note.change == if entry is some(own) { (note.amount.units - own.units).abs() } else { 0 }
}

spec fn has_no_tipping_point(decision: Decision, option: Size, at: Size, fate: Fate) -> Bool {
  opaque

  require option < decision.options.size and at < decision.criteria.size

  (measure, entry) = (decision.criteria[at].measure, decision.options[option].entries[at])
  reach = reaches.of_entry(decision, option, at) else return true
  every amount: Amount {
    if is_tried(measure, reach, entry, fate, amount) {
      falls_short(decision, option, at, amount, fate)
    }
  }
}

spec fn falls_short(
  decision: Decision,
  option: Size,
  at: Size,
  amount: Amount,
  fate: Fate,
) -> Bool {
  require option < decision.options.size and at < decision.criteria.size
  require decision.criteria[at].measure.allows(amount)

  if winners_if(decision, option, at, amount) returns won { fate_among(won, option) != fate }
}

// Losing is looked for among the worse amounts, of which a blank has none, and winning among the
// better ones.
spec fn is_tried(
  measure: Measure,
  reach: Reach,
  entry: Amount?,
  fate: Fate,
  amount: Amount,
) -> Bool {
  reach.has(amount) and measure.allows(amount) and is_as_far(measure, fate, amount, entry)
}

spec fn is_as_far(measure: Measure, fate: Fate, amount: Amount?, other: Amount?) -> Bool {
  if fate == :loses {
    measure.is_no_worse(other, amount)
  } else {
    measure.is_no_worse(amount, other)
  }
}

fn note_for(decision: Decision, cards: [Scorecard], option: Size, at: Size, fate: Fate) -> Note? {
  require option < decision.options.size and at < decision.criteria.size
  proved require are_true_cards(cards, decision) and fate != :ties
  proved require fate == :wins_alone or cards[option].is_eligible
  claim match result {
    some(note) => note.option == option
      and note.criterion == at
      and note.fate == fate
      and is_true_note(note, decision)
    none => has_no_tipping_point(decision, option, at, fate)
  }

  claim if result is some(note) { fate == :loses or is_let_in(note, decision) }

  entry = decision.options[option].entries[at]
  if fate == :loses and entry is none { return none }
  race = try races.of_entry(decision, cards, option, at)
  reach = try reaches.of_entry(decision, option, at)
  goes_down = (decision.criteria[at].measure == :less_is_better) != (fate == :loses)
  (start, end) = if goes_down { (reach.high, reach.low) } else { (reach.low, reach.high) }
  amount = try nearest(race, reach, entry else start, end, fate)
  change = if entry is some(own) { (i128(amount.units) - own.units).abs() } else { 0 }
  Note { option, criterion: at, amount, fate, change, size: reach.size }
}

// A better amount never makes an option fare worse, so the search can go by halves.
fn nearest(race: Race, reach: Reach, start: Amount, end: Amount, fate: Fate) -> Amount? {
  spec measure = race.criterion.measure
  proved require reach.has(start) and reach.has(end)
  proved require fate != :ties and is_as_far(measure, fate, end, start)
  claim if result is some(found) {
    reach.has(found) and is_as_far(measure, fate, found, start) and race.fate(found) == fate
  }

  claim every amount: Amount {
    if reach.has(amount)
        and min(start, end) <= amount <= max(start, end)
        and race.fate(amount) == fate {
      result is some(found) and is_as_far(measure, fate, amount, found)
    }
  }

  claim terminates

  proof fate_lasts(race, fate)
  var near = start, far = end
  if race.fate(far) != fate { return none }
  if race.fate(near) == fate { return near }
  while reach.between(near, far) is some(middle) {
    invariant reach.has(near) and race.fate(near) != fate and is_as_far(measure, fate, near, start)
    invariant reach.has(far) and race.fate(far) == fate and is_as_far(measure, fate, far, near)
    decreases (far.units - near.units).abs()

    if race.fate(middle) == fate { far = middle } else { near = middle }
  }

  far
}

proof fn fate_lasts(race: Race, fate: Fate) {
  require fate != :ties
  claim every near: Amount {
    every far: Amount {
      if is_as_far(race.criterion.measure, fate, far, near) and race.fate(near) == fate {
        race.fate(far) == fate
      }
    }
  } by {
    if fate == :loses {
      races.better_never_fares_worse(race, near, far)
    } else {
      // For a win, the farther amount is the better one.
      races.better_never_fares_worse(race, far, near)
    }
  }
}

// Whether the option has a blank that gets no note, though filling it in might bring this fate.
// A winner's number can stretch its scale, and another's blank may have no amounts to try.
pub fn has_untried_blank(decision: Decision, option: Size, fate: Fate) -> Bool {
  require option < decision.options.size

  own = decision.options[option]
  any at in 0..decision.criteria.size {
    own.entries[at] is none
      and if fate == :loses {
        decision.criteria[at].measure.is_number()
      } else {
        meets_must_haves(decision.criteria, own) and reaches.of_entry(decision, option, at) is none
      }
  }
}

// Whether its change is the smaller share of its size. An entry of size zero can only be a blank,
// which has no change.
fn Note.is_closer_than(self, other: Note) -> Bool {
  @change * max(other.size, 1) < other.change * max(@size, 1)
}

// Of two that are as close, it's the first.
pub fn closest(notes: [Note]) -> Note? {
  claim match result {
    none => notes.is_empty()
    some(found) => any at, note in notes { note == found and is_first_closest(notes, at) }
  }

  if notes.is_empty() { return none }
  var best: Size = 0
  for at, note in notes {
    invariant best < notes.size
      and (at == 0 and best == 0 or best < at and is_first_closest(notes[..at], best))

    if note.is_closer_than(notes[best]) { best = at }
  }

  notes[best]
}

spec fn is_first_closest(notes: [Note], best: Size) -> Bool {
  require best < notes.size

  every at, note in notes {
    if at < best { notes[best].is_closer_than(note) } else { not note.is_closer_than(notes[best]) }
  }
}

// A note goes by nothing but its entry, its reach, who wins now, and who would win if it were
// retyped. The entries of another option that's ruled out have no say in any of those.
pub proof fn ruled_out_entries_have_no_say(
  one: Decision,
  other: Decision,
  out: Size,
  option: Size,
  at: Size,
) {
  require differ_only_in_ruled_out(one, other, out)
  require option != out and option < one.options.size and at < one.criteria.size
  claim if reaches.of_entry(one, option, at) returns before
      and reaches.of_entry(other, option, at) returns after {
    before == after
  } by {
    reaches.same_known_same_reach(one, other, option, at)
  }

  claim if winners_of(one) returns before and winners_of(other) returns after {
    before == after
  } by {
    same_winners(one, other, out, fill_in(one), fill_in(other), winners_of(one), winners_of(other))
  }

  claim every amount: Amount {
    if one.criteria[at].measure.allows(amount)
        and winners_if(one, option, at, amount) returns before
        and winners_if(other, option, at, amount) returns after {
      before == after
    }
  } by {
    (a, b) = (one.with_entry(option, at, amount), other.with_entry(option, at, amount))
    prove differ_only_in_ruled_out(a, b, out)
    same_winners(
      a,
      b,
      out,
      fill_in(a),
      fill_in(b),
      winners_if(one, option, at, amount),
      winners_if(other, option, at, amount),
    )
  }
}

fn winners_of(decision: Decision) -> List<Size> {
  ranking.winners(fill_in(decision), decision.weights.all)
}

spec fn differ_only_in_ruled_out(one: Decision, other: Decision, out: Size) -> Bool {
  one.criteria == other.criteria
    and one.weights.all == other.weights.all
    and out < one.options.size
    and one.options.size == other.options.size
    and not meets_must_haves(one.criteria, one.options[out])
    and not meets_must_haves(other.criteria, other.options[out])
    and every row in 0..one.options.size {
      every at in 0..one.criteria.size {
        row == out or one.options[row].entries[at] == other.options[row].entries[at]
      }
    }
}

proof fn same_winners(
  one: Decision,
  other: Decision,
  out: Size,
  before: [Scorecard],
  after: [Scorecard],
  won: [Size],
  wins: [Size],
) {
  require differ_only_in_ruled_out(one, other, out)
  require are_true_cards(before, one) and are_true_cards(after, other)
  require ranking.are_winners(won, before, one.weights.all)
    and ranking.are_winners(wins, after, one.weights.all)
  claim won == wins

  prove every row in 0..one.options.size { before[row].is_eligible == after[row].is_eligible }
  prove every at in 0..one.criteria.size {
    scorecards.scales(one)[at] == scorecards.scales(other)[at]
  } by {
    scorecards.scale_follows_its_column(one, other, at)
  }

  prove every row in 0..one.options.size { row == out or before[row] == after[row] }
  prove every row in 0..one.options.size { won.has(row) == wins.has(row) }

  prove (every winner in won { wins.has(winner) }) and every winner in wins { won.has(winner) }

  rising_lists_agree(won, wins)
}

proof fn rising_lists_agree(one: [Size], other: [Size]) {
  require every i in 1..one.size { one[i - 1] < one[i] }
  require every i in 1..other.size { other[i - 1] < other[i] }
  require (every item in one { other.has(item) }) and every item in other { one.has(item) }
  claim one == other

  same_members_sorted(one, other, (a, b) => a < b)
}

// This is what the ranking means by "No one entry of its own". It holds for better and worse
// amounts alike, and for any amount at all in a blank that has no reach.
pub proof fn no_note_means_no_tipping_point(
  decision: Decision,
  option: Size,
  at: Size,
  amount: Amount,
) {
  require option < decision.options.size and at < decision.criteria.size and decision.has_entries()
  require decision.criteria[at].measure.allows(amount)
  require if reaches.of_entry(decision, option, at) is some(reach) { reach.has(amount) }
  require every note in work_out(decision) { note.option != option }
  require not has_untried_blank(decision, option, goal(winners_of(decision), option))

  spec present = present_amount(decision, option, at)
  claim if fill_in(decision) returns cards
      and races.of_entry(decision, cards, option, at) returns _
      and winners_if(decision, option, at, present) returns _ {
    falls_short(decision, option, at, amount, goal(winners_of(decision), option))
  } by {
    fate = goal(winners_of(decision), option)
    prove has_no_tipping_point(decision, option, at, fate)
    if decision.options[option].entries[at] is not none or fate == :loses {
      // The search has covered one side of the entry, and the other side leads the other way.
      retyping_as_it_is(decision, option, at)
      better_never_fares_worse(decision, fill_in(decision), option, at, present, amount)
      better_never_fares_worse(decision, fill_in(decision), option, at, amount, present)
      prove fate_among(winners_if(decision, option, at, present), option) != fate
      prove falls_short(decision, option, at, amount, fate)
    } else if reaches.of_entry(decision, option, at) is none {
      // It's ruled out by another entry, since a must-have would have given this one a reach.
      prove decision.criteria[at].must_have is none
      retyped = decision.with_entry(option, at, amount)
      prove not meets_must_haves(decision.criteria, retyped.options[option])
      prove falls_short(decision, option, at, amount, fate)
    }
  }
}

// A blank gets the same points as one star or a no.
fn present_amount(decision: Decision, option: Size, at: Size) -> Amount {
  require option < decision.options.size and at < decision.criteria.size

  least = if decision.criteria[at].measure == :rating { criteria.stars(1) } else { criteria.no }
  decision.options[option].entries[at] else least
}

proof fn better_never_fares_worse(
  decision: Decision,
  cards: [Scorecard],
  option: Size,
  at: Size,
  better: Amount,
  worse: Amount,
) {
  require option < decision.options.size and at < decision.criteria.size
  require are_true_cards(cards, decision)

  spec measure = decision.criteria[at].measure

  require measure.allows(better) and measure.allows(worse)

  claim if measure.is_no_worse(better, worse)
      and races.of_entry(decision, cards, option, at) returns _
      and winners_if(decision, option, at, worse) returns before
      and winners_if(decision, option, at, better) returns after {
    Int(fate_among(before, option)) <= Int(fate_among(after, option))
  } by {
    if races.of_entry(decision, cards, option, at) is some(race) {
      races.better_never_fares_worse(race, better, worse)
    }
  }
}

proof fn retyping_as_it_is(decision: Decision, option: Size, at: Size) {
  require option < decision.options.size and at < decision.criteria.size
  require decision.options[option].entries[at] is not none
    or (not decision.criteria[at].measure.is_number() and decision.criteria[at].must_have is none)

  spec amount = present_amount(decision, option, at)
  claim winners_if(decision, option, at, amount) == winners_of(decision)

  retyped = decision.with_entry(option, at, amount)
  (before, after) = (fill_in(decision), fill_in(retyped))
  prove every row in 0..before.size { before[row].is_eligible == after[row].is_eligible }
  prove every column in 0..decision.criteria.size {
    scorecards.scales(decision)[column] == scorecards.scales(retyped)[column]
  } by {
    if decision.criteria[column].measure.is_number() {
      scorecards.scale_follows_its_column(decision, retyped, column)
    }
  }

  prove every row in 0..before.size { before[row] == after[row] }
  prove before == after
}
