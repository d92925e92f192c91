// The README's rules for notes, worked out by retyping every amount within reach, one at a time.
// This shares nothing with the search, but the page's own ranking says who wins.
import ./amounts { Amount }
import ./decisions { Decision }
import ./ranking
import ./scorecards

pub fn winners(decision: Decision) -> List<Size> {
  ranking.winners(scorecards.fill_in(decision), decision.weights.all)
}

fn known_units(decision: Decision, option: Size, at: Size) -> List<Int> {
  cards = scorecards.fill_in(decision)
  criterion = decision.criteria[at]
  var known: List<Amount?> = [decision.options[option].entries[at], criterion.must_have]
  for end in criterion.stretch_to { known.push(end) }
  for other, card in cards {
    if card.is_eligible { known.push(decision.options[other].entries[at]) }
  }

  known.filter_map(amount => amount?.units)
}

// In thousandths.
pub fn size(decision: Decision, option: Size, at: Size) -> Int? {
  match decision.criteria[at].measure {
    :rating => 5000
    :yes_or_no => 1000
    else => known_units(decision, option, at).map(units => units.abs()).max()
  }
}

// In thousandths too.
pub fn step(decision: Decision, option: Size, at: Size) -> Int {
  decimals = known_units(decision, option, at).map(units => {
    Amount.units(units).text().without_trailing_zeros().cut('.').1?.size else 0
  })

  10.pow(3 - (decimals.max() else 0))
}

pub fn worst_to_best(decision: Decision, option: Size, at: Size) -> List<Amount> {
  measure = decision.criteria[at].measure
  if measure == :rating { return [1, 2, 3, 4, 5] }
  if measure == :yes_or_no { return [0, 1] }
  top = 2 * (size(decision, option, at) else return [])
  bottom = if known_units(decision, option, at).any(units => units < 0) { -top } else { 0 }
  apart = step(decision, option, at)
  rising = List.filled_by((top - bottom) / apart + 1, i => Amount.units(bottom + i * apart))
  if measure == :less_is_better { rising.reversed() } else { rising }
}

pub fn tips(decision: Decision, option: Size, at: Size, amount: Amount) -> Bool {
  var retyped = copy decision
  retyped.set_entry(option, at, amount)
  after = winners(retyped)
  if winners(decision) == [option] { not after.has(option) } else { after == [option] }
}

pub fn note(decision: Decision, option: Size, at: Size) -> Amount? {
  if not decision.has_entries() { return none }
  all = worst_to_best(decision, option, at)
  own = decision.options[option].entries[at].map(it => all.find(it) else panic("it's in reach"))
  tried: List<Amount> = match (winners(decision) == [option], own) {
    (true, none) => []
    (true, some(place)) => all[..place].reversed()
    (false, none) => all
    (false, some(place)) => all[place + 1..]
  }

  tried.first_where(amount => tips(decision, option, at, amount))
}
