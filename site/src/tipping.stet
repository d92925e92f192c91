// The smallest changes that would overturn the result.
import ./tracks { Track }
import ./weights { Percent, Weight }

// Moving the weight `at` this position `from` where it is `to` there makes these options win.
pub data Tip { at: Size, from: Percent, to: Percent, winners: List<Size> }

pub fn Tip.distance(self) -> Int { (@to - @from).abs() }

// Whether this tip is no worse a choice than moving that criterion's weight `from` there `to`
// there. The smaller change goes first, then the earlier criterion, and then the lower position.
spec fn Tip.goes_before(self, at: Int, from: Int, to: Int) -> Bool {
  (own, other) = ((@to - @from).abs(), (to - from).abs())
  if own != other { return own < other }
  if @at != at { return @at < at }
  @to <= to
}

// A result is overturned once an option that won doesn't. So being caught up isn't enough, but
// breaking a tie is.
pub fn overturns(winners: [Size], others: [Size]) -> Bool {
  claim result == any winner in winners { not others.has(winner) }

  not winners.all(winner => others.has(winner))
}

// The nearest tipping point on one track. Of two that are as near, it's the lower.
pub fn nearest_tip(track: Track, at: Size, from: Percent, winners: [Size]) -> Tip? {
  claim if result is some(tip) {
    tip.at == at
      and tip.from == from
      and tip.to < track.size
      and tip.winners == track[tip.to]
      and overturns(winners, track[tip.to])
  }

  claim every to, others in track {
    if overturns(winners, others) { result is some(tip) and tip.goes_before(at, from, to) }
  }

  var nearest: Size? = none
  for to, others in track {
    if nearest is some(found) and (found - from).abs() <= (to - from).abs() { continue }
    if overturns(winners, others) { nearest = to }
  }

  to = try nearest
  Tip { at, from, to, winners: track[to] }
}

// The positions at which the result first tips, going down from `from` and going up from it.
pub fn tips_on_each_side(track: Track, from: Percent, winners: [Size]) -> List<Int> {
  claim every to in result { from < track.size and 0 <= to < track.size }
  claim every to, others in track {
    if from < track.size {
      result.has(to)
        == (overturns(winners, others) and every passed in 0..track.size {
          if to < passed < from or from <= passed < to { not overturns(winners, track[passed]) }
        })
    }
  }

  if from >= track.size { return [] }
  below = track[..from].find_last_where(others => overturns(winners, others))
  above = track[from..].find_where(others => overturns(winners, others))

  var positions = List<Int>()
  if below is some(position) { positions.push(position) }
  if above is some(steps) { positions.push(from + steps) }
  positions
}

// The nearest tipping point on any track. Of two that are as near, it's the first.
pub fn smallest_tip(all_tracks: [Track], weights: [Weight], winners: [Size]) -> Tip? {
  require all_tracks.size == weights.size
  claim is_smallest_tip(result, all_tracks, weights, winners)

  var smallest: Tip? = none
  for at, track in all_tracks {
    tip = nearest_tip(track, at, weights[at].percent, winners) else continue
    if smallest is some(found) and found.distance() <= tip.distance() { continue }
    smallest = tip
  }

  smallest
}

// The tip does overturn the result, and goes before any other move that does. With no tip, none
// does.
pub spec fn is_smallest_tip(
  found: Tip?,
  all_tracks: [Track],
  weights: [Weight],
  winners: [Size],
) -> Bool {
  is_real = if found is some(tip) {
    tip.at < all_tracks.size
      and tip.from == weights[tip.at].percent
      and all_tracks[tip.at].get(tip.to) is some(others)
      and tip.winners == others
      and overturns(winners, others)
  } else {
    true
  }

  is_real and every at, track in all_tracks {
    every to, others in track {
      if overturns(winners, others) {
        found is some(tip) and tip.goes_before(at, weights[at].percent, to)
      }
    }
  }
}
