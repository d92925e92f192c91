// The amounts that are tried for an entry, in looking for its tipping point.
import ./amounts { Amount }
import ./criteria { no, stars, yes }
import ./decisions { Decision }
import ./scorecards { counted, eligible_options, meets_must_haves }

// In thousandths, so 1000 goes in whole numbers.
pub type Step = Int where it is 1 | 10 | 100 | 1000

// It has every multiple of `step` from `low` to `high`. A change is measured against `size`, which
// is in thousandths too.
pub data Reach { low: Amount, high: Amount, step: Step, size: i128 }
  where low <= high and low.units % step == 0 and high.units % step == 0

pub fn Reach.has(self, amount: Amount) -> Bool {
  @low <= amount <= @high and amount.units % @step == 0
}

// The step that's halfway between two others. Returns none if they have none between them.
pub fn Reach.between(self, one: Amount, other: Amount) -> Amount? {
  require @has(one) and @has(other)
  claim match result {
    some(middle) => @has(middle) and min(one, other) < middle < max(one, other)
    none => (one.units - other.units).abs() <= @step
  }

  (low, high) = (min(one, other).units / @step, max(one, other).units / @step)
  middle = Int((i128(low) + high) / 2)
  if low < middle < high { Amount.units(middle * @step) } else { none }
}

// Returns none if nothing is known to go by.
pub fn of_entry(decision: Decision, option: Size, at: Size) -> Reach? {
  require option < decision.options.size and at < decision.criteria.size
  claim is_true_reach(result, decision, option, at)

  match decision.criteria[at].measure {
    :rating => Reach { low: stars(1), high: stars(5), step: 1000, size: stars(5).units }
    :yes_or_no => Reach { low: no, high: yes, step: 1000, size: yes.units }
    else => around(known_amounts(decision, option, at))
  }
}

pub spec fn is_true_reach(found: Reach?, decision: Decision, option: Size, at: Size) -> Bool {
  require option < decision.options.size and at < decision.criteria.size

  match decision.criteria[at].measure {
    :rating => found == some(Reach { low: 1, high: 5, step: 1000, size: 5000 })
    :yes_or_no => found == some(Reach { low: 0, high: 1, step: 1000, size: 1000 })
    else => is_around(found, known_amounts(decision, option, at))
  }
}

// The size is the largest known amount, ignoring signs, and the step is the coarsest that they're
// all on. It goes from zero to twice the size, and as far below zero if one of them is negative.
spec fn is_around(found: Reach?, known: [Amount]) -> Bool {
  reach = found else return known.is_empty()
  bottom = if any amount in known { amount < 0 } { -2 * reach.size } else { 0 }
  (every amount in known { amount.units.abs() <= reach.size and reach.has(amount) })
    and (any amount in known { amount.units.abs() == reach.size })
    and (reach.step == 1000 or any amount in known { amount.units % (10 * reach.step) != 0 })
    and every amount: Amount {
      reach.has(amount)
        == (bottom <= amount.units <= 2 * reach.size and amount.units % reach.step == 0)
    }
}

// Another option that's ruled out has no say here, just as it has none in the scales.
fn known_amounts(decision: Decision, option: Size, at: Size) -> List<Amount> {
  require option < decision.options.size and at < decision.criteria.size
  claim every amount: Amount { result.has(amount) == is_known(decision, option, at, amount) }

  criterion = decision.criteria[at]
  var known =
    criterion.stretch_to + eligible_options(decision).filter_map(other => other.entries[at])
  if criterion.must_have is some(limit) { known.push(limit) }
  if decision.options[option].entries[at] is some(own) { known.push(own) }
  known
}

spec fn is_known(decision: Decision, option: Size, at: Size, amount: Amount) -> Bool {
  require option < decision.options.size and at < decision.criteria.size

  decision.options[option].entries[at] == amount
    or decision.criteria[at].must_have == amount
    or decision.criteria[at].stretch_to.has(amount)
    or any other in decision.options {
      meets_must_haves(decision.criteria, other) and other.entries[at] == amount
    }
}

fn around(known: [Amount]) -> Reach? {
  claim is_around(result, known)

  (least, most) = (try known.min(), try known.max())
  size = max(i128(least.units).abs(), i128(most.units).abs())
  step = coarsest_step(known)

  // Twice the size may be more than can be typed.
  high = Int(min(2 * size, Int.max_value()))
  low = if least < 0 { Int(max(-2 * size, Int.min_value())) } else { 0 }
  Reach { low: Amount.units(low - low % step), high: Amount.units(high - high % step), step, size }
}

fn coarsest_step(known: [Amount]) -> Step {
  if known.all(amount => amount.units % 1000 == 0) { return 1000 }
  if known.all(amount => amount.units % 100 == 0) { return 100 }
  if known.all(amount => amount.units % 10 == 0) { 10 } else { 1 }
}

pub proof fn same_known_same_reach(one: Decision, other: Decision, option: Size, at: Size) {
  require one.criteria == other.criteria and one.options.size == other.options.size
  require option < one.options.size and at < one.criteria.size
  require one.options[option].entries[at] == other.options[option].entries[at]
  require every i in 0..one.options.size { counted(one, i, at) == counted(other, i, at) }
  claim if of_entry(one, option, at) returns before and of_entry(other, option, at) returns after {
    before == after
  } by {
    prove every amount: Amount {
      is_known(one, option, at, amount) == is_known(other, option, at, amount)
    }

    if one.criteria[at].measure.is_number() {
      (known, same) = (known_amounts(one, option, at), known_amounts(other, option, at))
      one_reach_is_around(of_entry(one, option, at), of_entry(other, option, at), known, same)
    }
  }
}

proof fn one_reach_is_around(before: Reach?, after: Reach?, known: [Amount], same: [Amount]) {
  require is_around(before, known) and is_around(after, same)
  require (every amount in known { same.has(amount) })
    and every amount in same { known.has(amount) }
  claim before == after

  if before is some(one) and after is some(other) {
    prove one.size == other.size
    prove one.step == other.step
    prove (any amount in known { amount < 0 }) == any amount in same { amount < 0 }
    prove one.has(other.low) and one.has(other.high) and other.has(one.low) and other.has(one.high)
  }
}
