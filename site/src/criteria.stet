// The things that matter, and how each turns its own unit into points on the common scale.
import ./amounts { Amount }

// The top of the common scale, which the page shows as 100.
pub const full_points = 1_000_000_000

pub type Points = Int where 0 <= it <= full_points

pub type Measure = more_is_better | less_is_better | rating | yes_or_no

// Answers and ratings are amounts too, so that one scale and one kind of must-have serve them all.
pub const yes: Amount = 1
pub const no: Amount = 0
const one_star: Amount = 1

pub fn stars(count: Int) -> Amount { one_star * count }

pub data Criterion {
  name: Text,
  measure: Measure,
  unit: Text = "",
  must_have: Amount? = none,        // The worst amount that's acceptable.
  stretch_to: List<Amount> = [],    // Amounts that the scale covers even if no option has them.
  has_only_scale_to: Bool = false,  // Whether a lone one of those was typed under "Scale to".
} where measure.allows(must_have)

pub fn is_same_name(name: Str, other: Str) -> Bool {
  name.trim().equals_no_case_ascii(other.trim())
}

pub fn Measure.is_number(self) -> Bool { self is :more_is_better | :less_is_better }

pub fn Measure.shares_entries_with(self, other: Measure) -> Bool {
  self == other or (@is_number() and other.is_number())
}

pub fn Measure.allows(self, entry: Amount?) -> Bool {
  amount = entry else return true
  match self {
    :more_is_better | :less_is_better => true
    :rating => 1 <= amount <= 5 and amount.units % one_star.units == 0
    :yes_or_no => amount == yes or amount == no
  }
}

// A blank is worse than any amount.
pub fn Measure.is_no_worse(self, entry: Amount?, other: Amount?) -> Bool {
  rival = other else return true
  amount = entry else return false
  if self == :less_is_better { amount <= rival } else { amount >= rival }
}

// Whether an entry meets the must-have, if there is one.
pub fn Criterion.accepts(self, entry: Amount?) -> Bool {
  claim result == match (@must_have, entry) {
    (none, _) => true
    (some(_), none) => false
    (some(limit), some(amount)) if @measure == :less_is_better => amount <= limit
    (some(limit), some(amount)) => amount >= limit
  }

  @measure.is_no_worse(entry, @must_have)
}

// The amounts at the two ends of the common scale.
pub data Scale { measure: Measure, low: Amount, high: Amount } where low <= high

// A number's scale just covers `amounts`. Returns none if there's nothing to cover.
pub fn Criterion.scale(self, amounts: [Amount]) -> Scale? {
  claim @has_scale(result, amounts)

  covered: List<Amount> = match @measure {
    :rating => [1, 5]
    :yes_or_no => [0, 1]
    else => @stretch_to + amounts
  }

  Scale { measure: @measure, low: try covered.min(), high: try covered.max() }
}

pub spec fn Criterion.has_scale(self, found: Scale?, amounts: [Amount]) -> Bool {
  match found {
    none => @measure.is_number() and @stretch_to.is_empty() and amounts.is_empty()
    some(scale) => scale.measure == @measure and match @measure {
      :rating => scale.low == 1 and scale.high == 5
      :yes_or_no => scale.low == no and scale.high == yes
      else => scale.just_covers(@stretch_to + amounts)
    }
  }
}

spec fn Scale.just_covers(self, amounts: [Amount]) -> Bool {
  amounts.has(@low) and amounts.has(@high) and every amount in amounts { @low <= amount <= @high }
}

pub fn Scale.best(self) -> Amount {
  if @measure == :less_is_better { @low } else { @high }
}

pub fn Scale.worst(self) -> Amount {
  if @measure == :less_is_better { @high } else { @low }
}

// Points rise in a straight line from the worst end to the best, and are rounded down. If the ends
// meet, an amount that's there gets them all.
pub spec fn Scale.points_due(self, entry: Amount?) -> Int {
  amount = entry else return 0
  span = @high.units - @low.units
  gained = if @measure == :less_is_better {
    @high.units - amount.units
  } else {
    amount.units - @low.units
  }

  if gained >= span { full_points } else if gained <= 0 { 0 } else { gained * full_points / span }
}

pub fn Scale.points(self, entry: Amount?) -> Points {
  claim result == @points_due(entry)
  claim never panics

  amount = entry else return 0
  if @measure.is_no_worse(amount, @best()) { return full_points }
  if @measure.is_no_worse(@worst(), amount) { return 0 }
  Int(distance(amount, @worst()) * full_points / distance(@low, @high))
}

fn distance(a: Amount, b: Amount) -> i128 { (i128(a.units) - i128(b.units)).abs() }

pub proof fn worse_never_scores_more(scale: Scale, better: Amount?, worse: Amount?) {
  require scale.measure.is_no_worse(better, worse)
  claim scale.points_due(worse) <= scale.points_due(better)
}

// An entry that's on both scales gets no more points from the one whose ends are better.
pub proof fn higher_ends_give_no_more(before: Scale, after: Scale, entry: Amount?) {
  require before.measure == after.measure
  require before.measure.is_no_worse(after.low, before.low)
  require before.measure.is_no_worse(after.high, before.high)
  require if entry is some(amount) {
    before.low <= amount <= before.high and after.low <= amount <= after.high
  }

  claim after.points_due(entry) <= before.points_due(entry)
}
