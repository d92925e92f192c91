// These compare the whole outcome with a plain model, which rounds nothing.
import ./amounts { Amount }
import ./criteria { Criterion }
import ./examples
import ./weights { Percent }

// With so few values, ties are common, and every span divides 12.
type Small = Int where 1 <= it <= 5
data Row { size: Small, price: Small, stars: Small }

fn decision_of(rows: [Row], cuts: [Percent; 2]) -> Decision {
  edges = cuts.sorted()
  examples.from_table(
    "",
    [
      (edges[0], Criterion { name: "Size", measure: :more_is_better }),
      (edges[1] - edges[0], Criterion { name: "Price", measure: :less_is_better, must_have: 4 }),
      (100 - edges[1], Criterion { name: "Stars", measure: :rating }),
    ],
    rows.map(row => ("", [row.size, row.price, row.stars].map(n => some(Amount.units(n * 1000))))),
  )
}

fn twelfths(value: Int, values: [Int]) -> Int {
  (low, high) = (values.min() else value, values.max() else value)
  if low == high { 12 } else { 12 * (value - low) / (high - low) }
}

fn model_winners(rows: [Row], decision: Decision) -> List<Size> {
  kept = rows.filter(row => row.price <= 4)
  weights = decision.weights.all
  scores = rows.map(row => {
    if row.price > 4 { return -1 }
    weights[0].percent * twelfths(row.size, kept.map(it => Int(it.size)))
      + weights[1].percent * twelfths(-row.price, kept.map(it => -it.price))
      + weights[2].percent * (row.stars - 1) * 3
  })

  var winners = List<Size>()
  for i, score in scores {
    if score >= 0 and score == scores.max() { winners.push(i) }
  }

  winners
}

test "the winners, the tracks and the tip match the model" (
  rows: [Row; 4],
  cuts: [Percent; 2],
  locks: [Bool; 3],
  earlier_move: Percent,
) {
  var decision = decision_of(rows, cuts)
  for at, is_locked in locks { decision.set_lock(at, is_locked) }
  decision.move_weight(0, earlier_move)
  outcome = work_out(decision)
  expect outcome.winners == model_winners(rows, decision)

  var distances = List<Int>()
  for at, track in outcome.tracks {
    for position, painted in track {
      var moved = copy decision
      moved.move_weight(at, position)
      expect painted == model_winners(rows, moved)
      if outcome.winners.any(winner => not painted.has(winner)) {
        distances.push((position - decision.weights.all[at].percent).abs())
      }
    }
  }

  expect outcome.tip?.distance() == distances.min()
}
