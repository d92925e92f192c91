import ./criteria { Criterion }
import ./decisions { Decision }
import ./examples

fn yes_or_no(name: Str) -> Criterion { Criterion { name, measure: :yes_or_no } }

// Each option is the best at one thing, so its score is just that thing's weight.
fn three_way() -> Decision {
  examples.from_table(
    "",
    [(10, yes_or_no("X")), (60, yes_or_no("Y")), (30, yes_or_no("Z"))],
    [("A", [1, 0, 0]), ("B", [0, 1, 0]), ("C", [0, 0, 1])],
  )
}

fn bands_of(decision: Decision, at: Size) -> List<Band> {
  bands(paint(scorecards.fill_in(decision), decision.weights, at))
}

test "a track changes hands where the weights cross, at 40, 40 and 20" {
  expect bands_of(three_way(), 0) == [
    Band { from: 0, to: 39, winners: [1] },
    Band { from: 40, to: 40, winners: [0, 1] },
    Band { from: 41, to: 100, winners: [0] },
  ]
}

test "a lock shortens the other tracks, and moves their crossings" {
  var decision = three_way()
  decision.set_lock(2, true)
  expect bands_of(decision, 0).map(band => band.to) == [34, 35, 70]
  expect bands_of(decision, 2) == []
}

test "the bands spell out the track" (track: List<List<Size>>) {
  expect bands(track).flat_map(band => List.filled(band.to - band.from + 1, band.winners)) == track
}
