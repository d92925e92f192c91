// Sharing out whole points in proportion to some numbers.
import ./weights { Percent }

// How much something matters, on whatever scale its owner likes.
pub type Importance = Int where 0 <= it <= 999

// Each point goes to whichever is furthest below its exact share. That comes to the same as
// rounding them all down, and giving what's left to the largest remainders.
pub fn share_out(points: Percent, numbers: [Importance]) -> List<Percent> {
  require points == 0 or numbers.sum() > 0

  total = numbers.sum()
  var shares: List<Percent> = List.filled(numbers.size, 0)

  // These are multiplied by `total`, to keep them whole.
  var owed = numbers.map(number => Int(number) * points)
  for _ in 0..points {
    next = neediest(owed)
    shares[next] += 1
    owed[next] -= total
  }

  shares
}

// Of equals, it's the first.
fn neediest(owed: [Int]) -> Size {
  require owed.size > 0

  var found: Size = 0
  for at in 1..owed.size {
    if owed[at] > owed[found] { found = at }
  }

  found
}
