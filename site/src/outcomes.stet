// All that the page works out from a decision. The claims here state the brief's rules in terms of
// what was entered.
import ./decisions { Decision }
import ./ranking { Standing }
import ./scorecards { Scorecard, covers, meets_must_haves }
import ./tipping { Tip }
import ./tracks { Track }

pub type Outcome {
  pub readonly cards: List<Scorecard>,
  pub readonly standings: List<Standing>,
  pub readonly winners: List<Size>,
  pub readonly tracks: List<Track>,
  pub readonly tip: Tip?,
}

pub fn work_out(decision: Decision) -> Outcome {
  spec criteria = decision.criteria
  spec options = decision.options

  // Each option's points come from what was entered for it.
  claim result.cards.size == options.size
  claim every i, option in options { scorecards.is_true_card(result.cards[i], decision, option) }

  // An option that fails a must-have never wins, now or anywhere on a slider.
  claim every winner in result.winners { meets_must_haves(criteria, options[winner]) }
  claim every track in result.tracks {
    every won in track {
      every winner in won { meets_must_haves(criteria, options[winner]) }
    }
  }

  // It isn't even ranked, and every other option is.
  claim every i, option in options {
    meets_must_haves(criteria, option) == any standing in result.standings { standing.option == i }
  }

  // The ranking goes by the decision's own weights, and its first place is just the winners.
  claim every standing in result.standings {
    standing.score == ranking.weighted_sum(result.cards[standing.option], decision.weights.all)
  }

  claim ranking.is_in_order(result.standings)
  claim every i in 0..options.size {
    result.winners.has(i)
      == any standing in result.standings { standing.option == i and standing.place == 1 }
  }

  // An option that's no better than another on anything never outranks it.
  claim every a in result.standings {
    every b in result.standings {
      if covers(criteria, options[a.option], options[b.option]) { a.place <= b.place }
    }
  }

  // Nor is it left in when the other is ruled out, or the winner anywhere that the other isn't.
  claim every a, better in options {
    every b, worse in options {
      if covers(criteria, better, worse) and meets_must_haves(criteria, worse) {
        meets_must_haves(criteria, better) and every track in result.tracks {
          every won in track { won.has(a) or not won.has(b) }
        }
      }
    }
  }

  // Each track says who would win if its slider were moved there.
  claim result.tracks.size == criteria.size
  claim every at, track in result.tracks {
    tracks.is_true_track(track, result.cards, decision.weights, at)
  }

  // The color under each needle is the present winners'.
  claim every at, weight in decision.weights.all {
    if decision.weights.can_move(at) {
      result.tracks[at].get(weight.percent) == some(result.winners)
    }
  }

  claim result.winners == ranking.winners(result.cards, decision.weights.all)
  claim tipping.is_smallest_tip(result.tip, result.tracks, decision.weights.all, result.winners)

  claim never panics
  claim terminates

  cards = scorecards.fill_in(decision)
  weights = decision.weights
  winners = ranking.winners(cards, weights.all)
  painted = List.filled_by(weights.all.size, at => tracks.paint(cards, weights, at))
  tip = tipping.smallest_tip(painted, weights.all, winners)
  standings = ranking.rank(cards, weights.all)
  Outcome { cards, standings, winners, tracks: painted, tip }
}
