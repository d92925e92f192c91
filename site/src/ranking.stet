// Scores and places, for any one set of weights. An option is known by its position.
import ./criteria { full_points }
import ./scorecards { Scorecard }
import ./weights { Weight }

// Rounding takes less than one unit from each criterion's points, and so less than this from a
// score. Scores that are closer count as a tie, so that a third and two thirds equal a whole.
pub const rounding_error = 100

// Options that tie share a place.
pub data Standing { key option: Size, place: Int, score: Size }

data Scored { option: Size, score: Size }

pub fn score(card: Scorecard, weights: [Weight]) -> Size {
  require card.points.size == weights.size
  claim result == weighted_sum(card, weights)

  var total = 0
  for i, weight in weights { total += weight.percent * card.points[i] }

  total
}

pub spec fn weighted_sum(card: Scorecard, weights: [Weight]) -> Int {
  range_list(0, weights.size).sum(i => weights[i].percent * card.points[i])
}

// The eligible options, best first. The rest get no place at all.
pub fn rank(cards: [Scorecard], weights: [Weight]) -> List<Standing> {
  require every card in cards { card.points.size == weights.size }
  claim every standing in result {
    standing.option < cards.size
      and cards[standing.option].is_eligible
      and standing.score == weighted_sum(cards[standing.option], weights)
  }

  claim every option in 0..cards.size {
    if cards[option].is_eligible {
      any standing in result { standing.option == option }
    }
  }

  // An option never outranks one that's at least as good on everything.
  claim every a in result {
    every b in result {
      if cards[a.option].covers(cards[b.option]) { a.place <= b.place }
    }
  }

  // Places follow the scores, and only those that nothing beats come first.
  claim every a in result {
    every b in result {
      if beats(a.score, b.score) { a.place < b.place }
    }
  }

  claim every a in result {
    (a.place == 1) == every b in result { not beats(b.score, a.score) }
  }

  claim every i in 1..result.size { result[i - 1].place <= result[i].place }
  claim result.is_empty() or result[0].place == 1
  claim is_in_order(result)

  var scored = score_eligible(cards, weights)
  scored.sort_with((a, b) => a.score > b.score)
  prove every a in scored {
    every b in scored {
      if cards[a.option].covers(cards[b.option]) { place_of(a, scored) <= place_of(b, scored) }
    }
  } by {
    cover_scores_no_less(cards[a.option], cards[b.option], weights)
  }

  scored.map(it => Standing { option: it.option, place: place_of(it, scored), score: it.score })
}

// Each option is listed once, the highest score comes first, and a place is one more than the
// number of options that beat it.
pub spec fn is_in_order(standings: [Standing]) -> Bool {
  standings.all_distinct(standing => standing.option)
    and (every i in 1..standings.size { standings[i - 1].score >= standings[i].score })
    and every own in standings {
      own.place == 1 + standings.count(rival => beats(rival.score, own.score))
    }
}

// It takes a lead of a ten-millionth of a point, on the page's scale of 0 to 100.
pub spec fn beats(own: Int, other: Int) -> Bool { (own - other) * 10_000_000 >= full_points }

fn score_eligible(cards: [Scorecard], weights: [Weight]) -> List<Scored> {
  proved require every card in cards { card.points.size == weights.size }
  claim every it in result {
    it.option < cards.size
      and cards[it.option].is_eligible
      and it.score == weighted_sum(cards[it.option], weights)
  }

  claim every option in 0..cards.size {
    if cards[option].is_eligible {
      any it in result { it.option == option }
    }
  }

  claim result.all_distinct(it => it.option)

  var scored = List<Scored>()
  for option, card in cards {
    if card.is_eligible { scored.push(Scored { option, score: score(card, weights) }) }
  }

  scored
}

fn place_of(own: Scored, scored: [Scored]) -> Int {
  1 + scored.count(rival => rival.score - own.score >= rounding_error)
}

proof fn cover_scores_no_less(better: Scorecard, worse: Scorecard, weights: [Weight]) {
  require better.covers(worse) and better.points.size == weights.size
  claim weighted_sum(better, weights) >= weighted_sum(worse, weights)
}

// The options in first place, in the order that they were listed.
pub fn winners(cards: [Scorecard], weights: [Weight]) -> List<Size> {
  require every card in cards { card.points.size == weights.size }
  claim are_winners(result, cards, weights)
  claim is_fair_result(cards, result)

  standings = rank(cards, weights)
  first = standings.filter(standing => standing.place == 1)
  won = first.map(standing => standing.option).sorted()

  // No option is ranked twice, so none is repeated here.
  prove won.all_distinct(option => option) by {
    prove first.all_distinct(standing => standing.option)
    prove first.map(standing => standing.option).all_distinct(option => option)
  }

  prove every standing in standings {
    if standing.place == 1 { won.has(standing.option) }
  }

  prove every winner in won {
    any standing in standings { standing.option == winner and standing.place == 1 }
  }

  won
}

pub spec fn is_unbeaten(card: Scorecard, cards: [Scorecard], weights: [Weight]) -> Bool {
  every rival in cards {
    if rival.is_eligible {
      not beats(weighted_sum(rival, weights), weighted_sum(card, weights))
    }
  }
}

// Only eligible options win, none wins without one that covers it, and someone wins if anyone can.
pub spec fn is_fair_result(cards: [Scorecard], won: [Size]) -> Bool {
  (every winner in won {
    winner < cards.size and cards[winner].is_eligible and every other in 0..cards.size {
      if cards[other].covers(cards[winner]) { won.has(other) }
    }
  }) and (won.size > 0 or every card in cards { not card.is_eligible })
}

// They're the options in the running that nothing beats, in the order that they were listed.
pub spec fn are_winners(won: [Size], cards: [Scorecard], weights: [Weight]) -> Bool {
  (every card in cards { card.points.size == weights.size })
    and (every winner in won { winner < cards.size })
    and (every i in 1..won.size { won[i - 1] < won[i] })
    and every option, card in cards {
      won.has(option) == (card.is_eligible and is_unbeaten(card, cards, weights))
    }
}

// A sole winner is just one that beats each of the others in the running.
pub proof fn sole_winner_beats_all(
  won: [Size],
  cards: [Scorecard],
  weights: [Weight],
  option: Size,
) {
  require are_winners(won, cards, weights) and option < cards.size and cards[option].is_eligible

  spec own = weighted_sum(cards[option], weights)
  claim (won == [option]) == every i, card in cards {
    i == option or not card.is_eligible or beats(own, weighted_sum(card, weights))
  }

  prove every winner in won {
    cards[winner].is_eligible and is_unbeaten(cards[winner], cards, weights)
  }
}
