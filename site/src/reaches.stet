// The amounts that are tried for an entry, in looking for its tipping point.
import ./amounts { Amount }
import ./criteria { no, stars, yes }
import ./decisions { Decision }
import ./scorecards { meets_must_haves }

// In thousandths, so 1000 goes in whole numbers.
pub type Step = Int where it is 1 | 10 | 100 | 1000

// It has every multiple of `step` from `low` to `high`. A change is measured against `size`, which
// is in thousandths too.
pub data Reach { low: Amount, high: Amount, step: Step, size: i128 }
  where low <= high and low.units % step == 0 and high.units % step == 0

pub fn Reach.has(self, amount: Amount) -> Bool {
  @low <= amount <= @high and amount.units % @step == 0
}

// The step that's halfway between two others. Returns none if they have none between them.
pub fn Reach.between(self, one: Amount, other: Amount) -> Amount? {
  require @has(one) and @has(other)

  (low, high) = (min(one, other).units / @step, max(one, other).units / @step)
  middle = Int((i128(low) + high) / 2)
  if low < middle < high { Amount.units(middle * @step) } else { none }
}

// Returns none if nothing is known to go by.
pub fn of_entry(decision: Decision, option: Size, at: Size) -> Reach? {
  require option < decision.options.size and at < decision.criteria.size

  match decision.criteria[at].measure {
    :rating => Reach { low: stars(1), high: stars(5), step: 1000, size: stars(5).units }
    :yes_or_no => Reach { low: no, high: yes, step: 1000, size: yes.units }
    else => around(known_amounts(decision, option, at))
  }
}

// Another option that's ruled out has no say here, just as it has none in the scales.
fn known_amounts(decision: Decision, option: Size, at: Size) -> List<Amount> {
  criterion = decision.criteria[at]
  var known = copy criterion.stretch_to
  if criterion.must_have is some(limit) { known.push(limit) }
  for row, other in decision.options {
    amount = other.entries[at] else continue
    if row == option or meets_must_haves(decision.criteria, other) { known.push(amount) }
  }

  known
}

fn around(known: [Amount]) -> Reach? {
  (least, most) = (try known.min(), try known.max())
  size = max(i128(least.units).abs(), i128(most.units).abs())
  step = coarsest_step(known)

  // Twice the size may be more than can be typed.
  high = Int(min(2 * size, Int.max_value()))
  low = if least < 0 { Int(max(-2 * size, Int.min_value())) } else { 0 }
  Reach { low: Amount.units(low - low % step), high: Amount.units(high - high % step), step, size }
}

fn coarsest_step(known: [Amount]) -> Step {
  if known.all(amount => amount.units % 1000 == 0) { return 1000 }
  if known.all(amount => amount.units % 100 == 0) { return 100 }
  if known.all(amount => amount.units % 10 == 0) { 10 } else { 1 }
}
