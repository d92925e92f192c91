// The README's rules, worked out plainly and with no rounding. This shares no helper with the real
// calculation, but it moves weights as the page does, which weights.tests checks.
import ./amounts { Amount }
import ./criteria { Criterion }
import ./decisions { Decision, Option }
import ./weights { Weight }

// The top of the common scale. Every number up to 8 divides it.
pub const whole = 840

// Turns an amount so that more is better.
fn merit(criterion: Criterion, amount: Amount) -> i128 {
  if criterion.measure == :less_is_better { -i128(amount.units) } else { i128(amount.units) }
}

fn is_ruled_out(decision: Decision, option: Option) -> Bool {
  for at, criterion in decision.criteria {
    limit = criterion.must_have else continue
    amount = option.entries[at] else return true
    if merit(criterion, amount) < merit(criterion, limit) { return true }
  }

  false
}

fn share(decision: Decision, at: Size, entry: Amount?) -> Int {
  amount = entry else return 0
  criterion = decision.criteria[at]
  if criterion.measure == :rating { return whole * (amount.units - 1000) / 4000 }
  if criterion.measure == :yes_or_no {
    return if amount == 1 { whole } else { 0 }
  }

  var merits = criterion.stretch_to.map(end => merit(criterion, end))
  for option in decision.options {
    if option.entries[at] is some(other) and not is_ruled_out(decision, option) {
      merits.push(merit(criterion, other))
    }
  }

  merits.sort()
  (gained, span) = (merit(criterion, amount) - merits[0], merits[merits.size - 1] - merits[0])
  if span == 0 { return whole }
  if gained * whole % span != 0 { panic("the model would have to round") }
  Int(gained * whole / span)
}

// Each option's share of each criterion's scale, or none if it's ruled out.
pub fn shares(decision: Decision) -> List<List<Int>?> {
  decision.options.map(option => {
    if is_ruled_out(decision, option) { return none }
    some(List.filled_by(option.entries.size, at => share(decision, at, option.entries[at])))
  })
}

pub fn score(own: [Int], weights: [Weight]) -> Int {
  List.filled_by(own.size, at => own[at] * weights[at].percent).sum()
}

pub fn places(all_shares: [List<Int>?], weights: [Weight]) -> List<Int?> {
  scores = all_shares.map(row => row.map(own => score(own, weights)))
  scores.map(row => row.map(own => 1 + scores.count(rival => rival is some(it) and it > own)))
}

pub fn winners(all_shares: [List<Int>?], weights: [Weight]) -> List<Size> {
  var first = List<Size>()
  for option, place in places(all_shares, weights) {
    if place == some(1) { first.push(option) }
  }

  first
}

// The winners at each weight that the locks leave within this criterion's reach.
pub fn track(decision: Decision, at: Size) -> List<List<Size>> {
  unlocked = decision.weights.all.filter(weight => not weight.is_locked)
  if decision.weights.all[at].is_locked or unlocked.size < 2 { return [] }
  all_shares = shares(decision)
  List.filled_by(unlocked.sum(weight => Int(weight.percent)) + 1, position => {
    var moved = copy decision
    moved.move_weight(at, position)
    winners(all_shares, moved.weights.all)
  })
}

// Every move that overturns the result, as its distance, its criterion and where that goes.
pub fn upsets(decision: Decision) -> List<(Int, Int, Int)> {
  now = winners(shares(decision), decision.weights.all)
  var found = List<(Int, Int, Int)>()
  for at, weight in decision.weights.all {
    for position, there in track(decision, at) {
      if now.any(winner => not there.has(winner)) {
        found.push(((position - weight.percent).abs(), at, position))
      }
    }
  }

  found
}
