// All that the page works out from a decision. The claims here state the brief's rules in terms of
// what was entered.
import ./decisions { Decision }
import ./ranking { Standing, is_unbeaten }
import ./scorecards { Scorecard, covers, in_the_running, meets_must_haves }
import ./tipping { Tip }
import ./tracks { Track }

pub type Outcome {
  pub readonly cards: List<Scorecard>,
  pub readonly standings: List<Standing>,
  pub readonly winners: List<Size>,
  pub readonly tracks: List<Track>,
  pub readonly tip: Tip?,
}

pub fn work_out(decision: Decision) -> Outcome {
  spec criteria = decision.criteria
  spec options = decision.options

  // Each option's points come from what was entered for it.
  claim scorecards.are_true_cards(result.cards, decision)

  // An option that fails a must-have never wins, now or anywhere on a slider.
  claim every winner in result.winners { meets_must_haves(criteria, options[winner]) }
  claim every track in result.tracks {
    every won in track {
      every winner in won { meets_must_haves(criteria, options[winner]) }
    }
  }

  // It isn't even ranked, and every other option is.
  claim every standing in result.standings { standing.option < options.size }
  claim every i, option in options {
    meets_must_haves(criteria, option) == any standing in result.standings { standing.option == i }
  }

  // The ranking goes by the decision's own weights, and its first place is just the winners.
  claim every standing in result.standings {
    standing.score == ranking.weighted_sum(result.cards[standing.option], decision.weights.all)
  }

  claim ranking.is_in_order(result.standings)
  claim every i in 0..options.size {
    result.winners.has(i)
      == any standing in result.standings { standing.option == i and standing.place == 1 }
  }

  // An option that's no better than another on anything never outranks it.
  claim every a in result.standings {
    every b in result.standings {
      if covers(criteria, options[a.option], options[b.option]) { a.place <= b.place }
    }
  }

  // Nor is it left in when the other is ruled out, or the winner anywhere that the other isn't.
  claim every a, better in options {
    every b, worse in options {
      if covers(criteria, better, worse) and meets_must_haves(criteria, worse) {
        meets_must_haves(criteria, better) and every track in result.tracks {
          every won in track { won.has(a) or not won.has(b) }
        }
      }
    }
  }

  // Each track says who would win if its slider were moved there.
  claim result.tracks.size == criteria.size
  claim every at, track in result.tracks {
    tracks.is_true_track(track, result.cards, decision.weights, at)
  }

  // The color under each needle is the present winners'.
  claim every at, weight in decision.weights.all {
    if decision.weights.can_move(at) {
      result.tracks[at].get(weight.percent) == some(result.winners)
    }
  }

  claim result.winners == ranking.winners(result.cards, decision.weights.all)
  claim tipping.is_smallest_tip(result.tip, result.tracks, decision.weights.all, result.winners)

  // The summary never names a change that changes nothing, or one that the locks forbid.
  claim if result.tip is some(tip) {
    tip.to != tip.from
      and decision.weights.can_move(tip.at)
      and tip.to <= decision.weights.unlocked_total()
  }

  claim never panics
  claim terminates

  cards = scorecards.fill_in(decision)
  weights = decision.weights
  winners = ranking.winners(cards, weights.all)
  painted = List.filled_by(weights.all.size, at => tracks.paint(cards, weights, at))
  tip = tipping.smallest_tip(painted, weights.all, winners)
  standings = ranking.rank(cards, weights.all)
  Outcome { cards, standings, winners, tracks: painted, tip }
}

// Options that are ruled out can be added, changed or removed. Each of the others keeps its points
// and its score, and wins just if it did before.
pub proof fn ruled_out_options_have_no_effect(one: Decision, other: Decision) {
  require one.criteria == other.criteria and one.weights.all == other.weights.all
  require in_the_running(one) == in_the_running(other)

  spec before = work_out(one)
  spec after = work_out(other)
  claim every i in 0..one.options.size {
    every j in 0..other.options.size {
      if one.options[i] == other.options[j] {
        before.cards[i] == after.cards[j] and before.winners.has(i) == after.winners.has(j)
      }
    }
  }

  claim every a in before.standings {
    every b in after.standings {
      if one.options[a.option] == other.options[b.option] { a.score == b.score }
    }
  }

  prove every i in 0..one.options.size {
    every j in 0..other.options.size {
      if one.options[i] == other.options[j] { before.cards[i] == after.cards[j] }
    }
  } by {
    scorecards.cards_ignore_the_ruled_out(
      one,
      other,
      one.options[i],
      before.cards[i],
      after.cards[j],
    )
  }

  has_no_new_rival(one, other, before.cards, after.cards)
  has_no_new_rival(other, one, after.cards, before.cards)
  prove every i, card in before.cards {
    before.winners.has(i) == (card.is_eligible and is_unbeaten(card, before.cards, one.weights.all))
  }

  prove every j, card in after.cards {
    after.winners.has(j) == (card.is_eligible and is_unbeaten(card, after.cards, one.weights.all))
  }

  prove every card in before.cards {
    is_unbeaten(card, before.cards, one.weights.all)
      == is_unbeaten(card, after.cards, one.weights.all)
  }
}

proof fn has_no_new_rival(one: Decision, other: Decision, before: [Scorecard], after: [Scorecard]) {
  require one.criteria == other.criteria and in_the_running(one) == in_the_running(other)
  require before.size == one.options.size and after.size == other.options.size
  require every j, option in other.options {
    after[j].is_eligible == meets_must_haves(other.criteria, option) and every i in 0..before.size {
      if one.options[i] == option { before[i] == after[j] }
    }
  }

  claim every rival in after {
    if rival.is_eligible { before.has(rival) }
  }

  prove every j in 0..after.size {
    if after[j].is_eligible { before.has(after[j]) }
  } by {
    prove one.options.has(other.options[j])
  }
}
