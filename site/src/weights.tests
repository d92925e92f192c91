import ./samples { CriterionCount }

fn weights_of(percents: [Percent]) -> Weights {
  Weights.from_list(percents.map(percent => Weight { percent })) else panic("they don't total 100")
}

fn percents(weights: Weights) -> List<Int> { weights.all.map(weight => Int(weight.percent)) }

expect Weights.from_list([]) is none
expect Weights.from_list([Weight { percent: 60 }, Weight { percent: 41 }]) is none

test "the others give and take in proportion" {
  expect percents(weights_of([40, 40, 20]).moved(0, 70)) == [70, 20, 10]
  expect percents(weights_of([40, 40, 20]).moved(0, 10)) == [10, 60, 30]
}

test "a weight of zero stays there, unless all the others are zero too" {
  expect percents(weights_of([99, 0, 1]).moved(0, 0)) == [0, 0, 100]
  expect percents(weights_of([100, 0, 0]).moved(0, 49)) == [49, 26, 25]
}

test "a lock holds its weight, and limits the others" {
  weights = weights_of([40, 35, 25]).with_lock(1, true)
  expect percents(weights.moved(0, 100)) == [65, 35, 0]
  expect percents(weights.moved(1, 0)) == [40, 35, 25]
  expect percents(weights.with_lock(2, true).moved(0, 10)) == [40, 35, 25]
}

test "sliding to the end and back restores the others" {
  expect percents(weights_of([10, 63, 27]).moved(0, 100).moved(0, 10)) == [10, 63, 27]
}

test "a new weight gets an even share of what's unlocked" {
  expect percents(weights_of([40, 40, 20]).with_lock(0, true).with_another()) == [40, 27, 13, 20]
  expect percents(weights_of([100]).with_lock(0, true).with_another()) == [100, 0]
}

test "a weight can only go if another can take its points" {
  weights = weights_of([40, 40, 20])
  expect weights.without(0).map(percents) == some([67, 33])
  expect weights.with_lock(0, true).without(0) is none
  expect weights.with_lock(1, true).with_lock(2, true).without(0) is none
  expect weights_of([100]).without(0) is none
}

test "as one weight rises, the others only fall, and stay near their exact shares" (
  cuts: [Percent; 3],
) {
  edges = cuts.sorted()
  start = weights_of([edges[0], edges[1] - edges[0], edges[2] - edges[1], 100 - edges[2]])
  rest = 100 - edges[0]
  for target in 1..=100 {
    (before, after) = (start.moved(0, target - 1).all, start.moved(0, target).all)
    for i in 1..4 {
      expect after[i].percent <= before[i].percent
      expect (after[i].percent * rest - start.all[i].percent * (100 - target)).abs() <= rest
    }
  }
}

// If it's off by no more than half a point between any two, no whole numbers could do better.
test "with any number of weights and locks, every two others share a change in proportion" (
  count: CriterionCount,
  seed: u32,
  chosen: u8,
  target: Percent,
) {
  before = samples.decision(count, 0, seed).weights.all
  at = Int(chosen) % count
  after = Weights { all: before }.moved(at, target).all
  for a, one in before {
    for b, other in before {
      if a == at or b == at or one.is_locked or other.is_locked { continue }
      (had, has) = (one.percent + other.percent, after[a].percent + after[b].percent)
      expect 2 * (after[a].percent * had - one.percent * has).abs() <= had
    }
  }
}

test "numbers for all the weights share just what the locks leave" {
  weights = weights_of([30, 25, 25, 20, 0]).with_lock(0, true)
  expect percents(weights.in_proportion_to([each(0, 999), 4, 3, 2, 1])) == [30, 28, 21, 14, 7]
  expect not weights.can_follow([5, 0, 0, 0, 0]) and not weights.can_follow([1, 1])
}

test "if the locks leave nothing, any numbers change nothing" {
  weights = weights_of([100, 0, 0]).with_lock(0, true)
  expect weights.in_proportion_to([0, each(0, 9), 0]) == weights
}

test "the last slide is forgotten only if the numbers change a weight" {
  slid = weights_of([40, 40, 20]).moved(0, 70)
  expect slid.in_proportion_to([7, 2, 1]) == slid
  expect slid.in_proportion_to([7, 1, 2]) == weights_of([70, 10, 20])
}

test "typing the present weights changes none of them" (count: CriterionCount, seed: u32) {
  weights = samples.decision(count, 0, seed).weights
  expect weights.in_proportion_to(weights.all.map(it => Importance(it.percent))) == weights
}
