// The tipping points of the entries: what each would have to be, to change its own option's fate.
import ./amounts { Amount }
import ./decisions { Decision }
import ./races { Fate }
import ./ranking
import ./reaches
import ./scorecards { Scorecard }

// With this amount for that entry, the option would lose if it's the sole winner, and otherwise
// would win alone.
pub data Note { option: Size, criterion: Size, amount: Amount, fate: Fate }

pub fn winners_of(decision: Decision) -> List<Size> {
  ranking.winners(scorecards.fill_in(decision), decision.weights.all)
}

// They're in the table's order, row by row.
pub fn work_out(decision: Decision) -> List<Note> {
  var found = List<Note>()
  if not decision.has_entries() { return found }
  cards = scorecards.fill_in(decision)
  winners = ranking.winners(cards, decision.weights.all)
  for option in 0..decision.options.size {
    fate: Fate = if winners == [option] { :loses } else { :wins_alone }
    for criterion in 0..decision.criteria.size {
      amount = nearest(decision, cards, option, criterion, fate) else continue
      found.push(Note { option, criterion, amount, fate })
    }
  }

  found
}

fn nearest(decision: Decision, cards: [Scorecard], option: Size, at: Size, fate: Fate) -> Amount? {
  entry = decision.options[option].entries[at]
  if fate == :loses and entry is none { return none }
  race = try races.of_entry(decision, cards, option, at)
  reach = try reaches.of_entry(decision, option, at)
  goes_down = (decision.criteria[at].measure == :less_is_better) != (fate == :loses)
  (start, end) = if goes_down { (reach.high, reach.low) } else { (reach.low, reach.high) }

  // A better amount never makes an option fare worse, so the search can go by halves.
  var near = entry else start, far = end
  if race.fate(far) != fate { return none }
  if race.fate(near) == fate { return near }
  while reach.between(near, far) is some(middle) {
    if race.fate(middle) == fate { far = middle } else { near = middle }
  }

  far
}
