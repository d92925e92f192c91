// Who would win at each position of a slider.
import ./ranking { is_fair_result, winners }
import ./scorecards { Scorecard }
import ./weights { Weights }

// The winners at 0, at 1 and so on, as far as the locks let the slider go.
pub type Track = List<List<Size>> where it.size <= 101

// Each position is tried with the same move that the slider makes, so nothing is estimated.
pub fn paint(cards: [Scorecard], weights: Weights, at: Size) -> Track {
  require at < weights.all.size and every card in cards { card.points.size == weights.all.size }
  claim is_true_track(result, cards, weights, at)
  claim every won in result { is_fair_result(cards, won) }

  var track: Track = []
  if not weights.can_move(at) { return track }
  for position in 0..weights.unlocked_total() + 1 {
    track.push(winners(cards, weights.moved(at, position).all))
  }

  track
}

pub spec fn is_true_track(
  track: [List<Size>],
  cards: [Scorecard],
  weights: Weights,
  at: Size,
) -> Bool {
  track.size == (if weights.can_move(at) { weights.unlocked_total() + 1 } else { 0 })
    and every position in 0..track.size {
      track[position] == winners(cards, weights.moved(at, position).all)
    }
}

// A part of a track that has the same winners throughout. It includes both ends.
pub data Band { key from: Size, to: Size, winners: List<Size> }

pub fn bands(track: [List<Size>]) -> List<Band> {
  // They lie end to end along the whole track, and each has the winners of all its positions.
  claim every i, band in result {
    band.from == if i == 0 { 0 } else { result[i - 1].to + 1 }
  }

  claim track.size == if result.last() is some(last) { last.to + 1 } else { 0 }
  claim every band in result {
    band.from <= band.to < track.size
      and every position in band.from..=band.to { track[position] == band.winners }
  }

  var found = List<Band>()
  for position, won in track {
    if edit found.last() is some(band) and band.winners == won {
      band.to = position
    } else {
      found.push(Band { from: position, to: position, winners: won })
    }
  }

  found
}

// One eligible option's score at each position that a slider can reach.
pub data ScoreLine { key option: Size, scores: List<Size> }

pub fn score_lines(cards: [Scorecard], weights: Weights, at: Size) -> List<ScoreLine> {
  if not weights.can_move(at) { return [] }
  sweep = List.filled_by(weights.unlocked_total() + 1, position => weights.moved(at, position))
  var lines = List<ScoreLine>()
  for option, card in cards {
    if not card.is_eligible { continue }
    lines.push(ScoreLine { option, scores: sweep.map(moved => ranking.score(card, moved.all)) })
  }

  lines
}
