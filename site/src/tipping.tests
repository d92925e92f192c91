const track: Track = [[1], [0], [0], [0, 2], [0, 2], [2]]

fn tip_from(from: Percent) -> Int? { nearest_tip(track, 0, from, track[from])?.to }

expect tip_from(1) == some(0)
expect tips_on_each_side(track, 2, [0]) == [0, 5]
expect tips_on_each_side(track, 5, [2]) == [2]
expect tips_on_each_side([], 5, [2]) == []

test "being caught up doesn't overturn a win" {
  expect tip_from(2) == some(0)
  expect nearest_tip([[0], [0, 1]], 0, 0, [0]) is none
}

test "breaking a tie overturns it" {
  expect tip_from(3) == some(2)
  expect tip_from(4) == some(5)
}

test "the smallest tip may be on any track that can move" {
  weights = [Weight { percent: 2 }, Weight { percent: 98, is_locked: true }, Weight { percent: 0 }]
  expect smallest_tip([[[1], [0], [0]], [], [[0], [2], [2]]], weights, [0])
    == Tip { at: 2, from: 0, to: 1, winners: [2] }
}

test "of two tips as small, it's the first criterion's, and then the lower" {
  weights = [Weight { percent: 1 }, Weight { percent: 1 }, Weight { percent: 98 }]
  upward: Track = [[0], [0], [1]]
  both_ways: Track = [[2], [0], [3]]
  expect smallest_tip([upward, both_ways, []], weights, [0])
    == Tip { at: 0, from: 1, to: 2, winners: [1] }
  expect smallest_tip([both_ways, upward, []], weights, [0])
    == Tip { at: 0, from: 1, to: 0, winners: [2] }
}
