expect share_out(100, [4, 3, 2, 1, 0]) == [40, 30, 20, 10, 0]
expect share_out(100, [999, 999, 999, 999, 999]) == [20, 20, 20, 20, 20]
expect share_out(100, [0, 7, 0]) == [0, 100, 0]
expect share_out(0, [0, 0]) == [0, 0]

test "the points left over go to the largest remainders, and then to the first" {
  expect share_out(100, [4, 2, 1]) == [57, 29, 14]
  expect share_out(100, [0, 1, 1, 1]) == [0, 34, 33, 33]
  expect share_out(100, [1, 999]) == [0, 100]
  expect share_out(1, [998, 999]) == [0, 1]
}

// Rounding each to the nearest, and taking the excess from the largest, would give it only 85.
test "many small numbers don't eat into a large one's share" {
  expect share_out(100, [910] + List.filled(15, Importance(6)))
    == [91, 1, 1, 1, 1, 1, 1, 1, 1, 1, 0, 0, 0, 0, 0, 0]
}

// This follows the README's words.
fn by_largest_remainders(points: Int, numbers: [Importance]) -> List<Int> {
  total = numbers.sum()
  var shares = numbers.map(number => number * points / total)
  order = List.filled_by(numbers.size, at => at).sorted_by(at => -(numbers[at] * points % total))
  for at in order[..points - shares.sum()] { shares[at] += 1 }
  shares
}

test "it agrees with a plain model, on numbers that often tie and on ones that seldom do" (
  points: Percent,
  drawn: List<Importance>,
  is_coarse: Bool,
) {
  numbers = drawn.map(number => Importance(if is_coarse { number % 4 } else { number }))
  if numbers.sum() == 0 { return }
  expect share_out(points, numbers).map(share => Int(share))
    == by_largest_remainders(points, numbers)
}
