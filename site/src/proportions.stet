// Sharing out whole points in proportion to some numbers.
import ./weights { Percent }

// How much something matters, on whatever scale its owner likes.
pub type Importance = Int where 0 <= it <= 999

// Each point goes to whichever is furthest below its exact share. That comes to the same as
// rounding them all down, and giving what's left to the largest remainders.
pub fn share_out(points: Percent, numbers: [Importance]) -> List<Percent> {
  require points == 0 or numbers.sum() > 0
  claim result.size == numbers.size and result.sum() == points
  claim every i, number in numbers { number > 0 or result[i] == 0 }
  claim every i, number in numbers {
    every j, other in numbers { number <= other or result[i] >= result[j] }
  }

  // Each is within a point of its exact share, and no point would be better placed with another.
  spec whole = numbers.sum()
  claim every i, number in numbers {
    points == 0 or (number * points - result[i] * whole).abs() < whole
  }

  claim every i, number in numbers {
    every j, other in numbers {
      (other * points - result[j] * whole) - (number * points - result[i] * whole) <= whole
    }
  }

  total = numbers.sum()
  var shares: List<Percent> = List.filled(numbers.size, 0)

  // These are multiplied by `total`, to keep them whole.
  var owed = numbers.map(number => Int(number) * points)
  for given in 0..points {
    invariant shares.size == numbers.size and owed.size == numbers.size
    invariant shares.sum() == given and owed.sum() == (points - given) * total
    invariant every i, number in numbers { owed[i] == number * points - shares[i] * total }
    invariant every i, share in shares {
      share == 0 or (owed[i] > -total and every other in owed { other <= owed[i] + total })
    }

    next = neediest(owed)
    shares[next] += 1
    owed[next] -= total
  }

  shares
}

// Of equals, it's the first.
fn neediest(owed: [Int]) -> Size {
  require owed.size > 0
  claim result < owed.size and every other in owed { other <= owed[result] }

  var found: Size = 0
  for at in 1..owed.size {
    if owed[at] > owed[found] { found = at }
  }

  found
}
