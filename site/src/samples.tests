// Decisions of every shape, for the tests that take any decision. They come from a seed, since
// values that are generated field by field have so many must-haves that no option is left.
import random
import ./amounts { Amount }
import ./criteria { Criterion, Measure, no, stars, yes }
import ./decisions { Decision }
import ./examples
import ./shelves { Shelf }
import ./weights { Percent }

pub type CriterionCount = Int where 1 <= it <= 16
pub type OptionCount = Int where 0 <= it <= 8

// It has some weights locked, and may be partway through a slide. If it `is_coarse`, each number
// has so few steps within reach that a test can try them all.
pub fn decision(
  criteria: CriterionCount,
  options: OptionCount,
  seed: u32,
  is_coarse: Bool = false,
) -> Decision {
  var dice = random.new(seed)
  var columns = List<(Percent, Criterion)>()
  var rows = List.filled_by(options, row => ("Option {row}", List<Amount?>()))
  for at, percent in shares_of_100(criteria, edit dice) {
    measure = Measure.all[dice.below(4)]
    choices = amounts_for(measure, is_coarse, edit dice)
    var criterion = Criterion { name: "Criterion {at}", measure }
    if dice.below(criteria + 1) == 0 { criterion.must_have = pick(choices, edit dice) }
    if measure.is_number() {
      for _ in 0..dice.below(3) { criterion.stretch_to.push(pick(choices, edit dice)) }
    }

    columns.push((percent, criterion))
    for edit row in rows {
      row.1.push(if dice.below(8) == 0 { none } else { some(pick(choices, edit dice)) })
    }
  }

  var made = examples.from_table("", columns, rows)
  for at in 0..criteria { made.set_lock(at, dice.below(5) == 0) }
  for _ in 0..dice.below(3) { made.move_weight(dice.below(criteria), dice.below(101)) }
  made
}

// Round weights make ties more common.
fn shares_of_100(count: CriterionCount, edit dice: random.Rng) -> List<Percent> {
  step = if dice.below(2) == 0 { 1 } else { 10 }
  var edges: List<Int> = [0, 100]
  for _ in 1..count { edges.push(dice.below(100 / step + 1) * step) }
  edges.sort()
  List.filled_by(count, at => edges[at + 1] - edges[at])
}

// A number has up to nine evenly spaced amounts, so any fraction of its scale is a whole number of
// 840ths. They may be a thousandth apart, or trillions.
fn amounts_for(measure: Measure, is_coarse: Bool, edit dice: random.Rng) -> List<Amount> {
  if measure == :rating { return List.filled_by(5, below => stars(below + 1)) }
  if measure == :yes_or_no { return [no, yes] }
  if is_coarse {
    (unit, least) = (10.pow(dice.below(4)), dice.below(8) - 3)
    return List.filled_by(dice.below(9) + 1, notch => Amount.units((least + notch) * unit))
  }

  reach = 10.pow(dice.below(18))
  (lowest, step) = (dice.below(8 * reach) - 4 * reach, dice.below(reach) + 1)
  List.filled_by(dice.below(9) + 1, notch => Amount.units(lowest + notch * step))
}

fn pick(choices: [Amount], edit dice: random.Rng) -> Amount { choices[dice.below(choices.size)] }

// Its decisions are numbered from the oldest, and each one's number is its id.
pub fn numbered_shelf(count: Int) -> Shelf {
  numbered = List.filled_by(count, id => {
    var one = examples.blank()
    one.set_question("Number {id}")
    one
  })

  var made = Shelf(numbered[0])
  for one in numbered[1..] { _ = made.add(one) }
  made
}
