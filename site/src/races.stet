// How an option would fare if one of its entries were retyped. That changes only one column's
// scale, so the rest of each score is added up just once.
import ./amounts { Amount }
import ./criteria { Criterion, Scale }
import ./decisions { Decision }
import ./ranking { rounding_error, weighted_sum }
import ./scorecards { Scorecard, are_true_cards, counted, fill_in }
import ./weights { Percent, Weight }

// From worst to best. An option that's ruled out loses.
pub type Fate = loses | ties | wins_alone

// Who would win if that entry were retyped, with everything worked out afresh.
pub fn winners_if(decision: Decision, option: Size, at: Size, amount: Amount) -> List<Size> {
  require option < decision.options.size and at < decision.criteria.size
  require decision.criteria[at].measure.allows(amount)

  ranking.winners(fill_in(decision.with_entry(option, at, amount)), decision.weights.all)
}

pub spec fn fate_among(won: [Size], option: Size) -> Fate {
  if won == [option] { :wins_alone } else if won.has(option) { :ties } else { :loses }
}

// Another option in the running. `rest` is its score from all the other criteria.
data Rival { entry: Amount?, rest: Size }

pub type Race {
  pub readonly criterion: Criterion,
  percent: Percent,
  rest: Size,
  rivals: List<Rival?>,  // One for each option, which is none for this one and the ruled out.
  rivals_scale: Scale?,  // The scale as it would be without this option.
}
  claim @criterion.has_scale(@rivals_scale, @rivals.filter_map(rival => rival?.entry))
  claim every rival in @rivals { @criterion.measure.allows(rival?.entry) }

// Returns none if another of the option's entries rules it out.
pub fn of_entry(decision: Decision, cards: [Scorecard], option: Size, at: Size) -> Race? {
  require option < decision.options.size and at < decision.criteria.size
  proved require are_true_cards(cards, decision)
  claim if result is some(race) {
    race.criterion == decision.criteria[at]
  } else {
    not cards[option].is_eligible
  }

  claim result is none or every other, entry in decision.options[option].entries {
    other == at or decision.criteria[other].accepts(entry)
  }

  // The shortcut gives just what retyping the entry would.
  claim every amount: Amount {
    if decision.criteria[at].measure.allows(amount)
        and winners_if(decision, option, at, amount) returns won {
      fate_among(won, option) == fate_by(result, amount)
    }
  }

  if cards[option].is_eligible {
    race = line_up(decision, cards, option, at)
    proof every_retyping_agrees(race, decision, cards, decision, option, at)
    return race
  }

  for other, entry in decision.options[option].entries {
    if other != at and not decision.criteria[other].accepts(entry) { return none }
  }

  // Once it's in the running, its other entries have a say in their scales.
  admitted = decision.with_entry(option, at, decision.criteria[at].must_have)
  admitted_cards = fill_in(admitted)
  race = line_up(admitted, admitted_cards, option, at)
  proof every_retyping_agrees(race, admitted, admitted_cards, decision, option, at)
  race
}

pub spec fn fate_by(found: Race?, amount: Amount) -> Fate {
  if found is some(race) { race.fate(amount) } else { :loses }
}

fn line_up(decision: Decision, cards: [Scorecard], option: Size, at: Size) -> Race {
  require option < decision.options.size and at < decision.criteria.size
  proved require are_true_cards(cards, decision)
  claim result.stands_for(decision, cards, option, at)

  (criterion, weights) = (decision.criteria[at], decision.weights.all)
  rivals: List<Rival?> = List.filled_by(cards.size, other => {
    if other == option or not cards[other].is_eligible { return none }
    entry = decision.options[other].entries[at]
    some(Rival { entry, rest: score_apart_from(at, cards[other], weights) })
  })

  Race {
    criterion,
    percent: weights[at].percent,
    rest: score_apart_from(at, cards[option], weights),
    rivals_scale: criterion.scale(rivals.filter_map(rival => rival?.entry)),
    rivals,
  }
}

fn score_apart_from(at: Size, card: Scorecard, weights: [Weight]) -> Size {
  require at < weights.size and card.points.size == weights.size
  claim result == rest_of(at, card, weights)

  ranking.score(card, weights) - weights[at].percent * card.points[at]
}

fn Race.scale_with(self, amount: Amount) -> Scale {
  scale = @rivals_scale else Scale { measure: @criterion.measure, low: amount, high: amount }
  Scale { ..scale, low: min(scale.low, amount), high: max(scale.high, amount) }
}

pub fn Race.fate(self, amount: Amount) -> Fate {
  claim (result == :loses)
    == (not @criterion.accepts(amount) or any found in @rivals {
      found is some(rival) and @lead(amount, rival) <= -rounding_error
    })

  claim (result == :wins_alone)
    == (@criterion.accepts(amount) and every found in @rivals {
      if found is some(rival) { @lead(amount, rival) >= rounding_error }
    })

  claim never panics

  if not @criterion.accepts(amount) { return :loses }
  scale = @scale_with(amount)
  own = @rest + @percent * scale.points(amount)
  var fate = Fate.wins_alone
  for found in @rivals {
    rival = found else continue
    lead = own - (rival.rest + @percent * scale.points(rival.entry))
    if lead <= -rounding_error { return :loses }
    if lead < rounding_error { fate = :ties }
  }

  fate
}

spec fn Race.lead(self, amount: Amount, rival: Rival) -> Int {
  scale = @scale_with(amount)
  @rest
    + @percent * scale.points_due(amount)
    - (rival.rest + @percent * scale.points_due(rival.entry))
}

// A better amount never makes an option fare worse, though it moves the scale under the others.
pub proof fn better_never_fares_worse(race: Race, better: Amount, worse: Amount) {
  require race.criterion.measure.is_no_worse(better, worse)
  claim Int(race.fate(worse)) <= Int(race.fate(better))

  prove every found in race.rivals {
    if found is some(rival) { race.lead(worse, rival) <= race.lead(better, rival) }
  } by {
    if found is some(rival) {
      (after, before) = (race.scale_with(better), race.scale_with(worse))
      prove before.points_due(worse) <= after.points_due(better)

      criteria.higher_ends_give_no_more(before, after, rival.entry)
    }
  }
}

spec fn rest_of(at: Size, card: Scorecard, weights: [Weight]) -> Int {
  require at < weights.size and card.points.size == weights.size

  weighted_sum(card, weights) - weights[at].percent * card.points[at]
}

spec fn Race.stands_for(
  self,
  decision: Decision,
  cards: [Scorecard],
  option: Size,
  at: Size,
) -> Bool {
  require option < decision.options.size and at < decision.criteria.size
  require are_true_cards(cards, decision)

  weights = decision.weights.all
  @criterion == decision.criteria[at]
    and @percent == weights[at].percent
    and @rest == rest_of(at, cards[option], weights)
    and @rivals.size == cards.size
    and every i, found in @rivals {
      match found {
        none => i == option or not cards[i].is_eligible
        some(rival) => i != option
          and cards[i].is_eligible
          and rival.entry == decision.options[i].entries[at]
          and rival.rest == rest_of(at, cards[i], weights)
      }
    }
}

// They differ in that one entry, if at all.
spec fn are_retypings(one: Decision, other: Decision, option: Size, at: Size) -> Bool {
  one.criteria == other.criteria
    and one.weights.all == other.weights.all
    and one.options.size == other.options.size
    and every i in 0..one.options.size {
      every j in 0..one.criteria.size {
        (i == option and j == at) or one.options[i].entries[j] == other.options[i].entries[j]
      }
    }
}

proof fn retyping_keeps_the_race(
  race: Race,
  one: Decision,
  before: [Scorecard],
  other: Decision,
  after: [Scorecard],
  option: Size,
  at: Size,
) {
  require option < one.options.size and at < one.criteria.size
  require are_true_cards(before, one) and are_true_cards(after, other)
  require are_retypings(one, other, option, at) and race.stands_for(one, before, option, at)
  require before[option].is_eligible and after[option].is_eligible
  claim race.stands_for(other, after, option, at)

  weights = one.weights.all
  prove every i in 0..one.options.size { before[i].is_eligible == after[i].is_eligible }
  prove every j in 0..one.criteria.size {
    if j != at { scorecards.scales(one)[j] == scorecards.scales(other)[j] }
  } by {
    scorecards.scale_follows_its_column(one, other, j)
  }

  prove every i in 0..one.options.size {
    rest_of(at, before[i], weights) == rest_of(at, after[i], weights)
  } by {
    same_rest(at, before[i], after[i], weights)
  }
}

proof fn same_rest(at: Size, one: Scorecard, other: Scorecard, weights: [Weight]) {
  require at < weights.size
    and one.points.size == weights.size
    and other.points.size == weights.size
  require every i in 0..weights.size { i == at or one.points[i] == other.points[i] }
  claim rest_of(at, one, weights) == rest_of(at, other, weights)
}

proof fn scale_agrees(race: Race, decision: Decision, option: Size, at: Size, amount: Amount) {
  require option < decision.options.size and at < decision.criteria.size
  require race.criterion == decision.criteria[at] and race.rivals.size == decision.options.size
  require race.rivals[option] is none and counted(decision, option, at) == amount
  require every i, rival in race.rivals { i == option or rival?.entry == counted(decision, i, at) }

  claim scorecards.scales(decision)[at] == race.scale_with(amount)

  scorecards.one_scale_is_true(decision, at, race.scale_with(amount))
}

proof fn fate_agrees(
  race: Race,
  decision: Decision,
  cards: [Scorecard],
  won: [Size],
  option: Size,
  at: Size,
  amount: Amount,
) {
  require option < decision.options.size and at < decision.criteria.size
  require are_true_cards(cards, decision) and ranking.are_winners(won, cards, decision.weights.all)
  require race.stands_for(decision, cards, option, at) and counted(decision, option, at) == amount
  claim race.fate(amount) == fate_among(won, option)

  weights = decision.weights.all
  scale_agrees(race, decision, option, at, amount)
  prove every i, card in cards {
    if i != option and card.is_eligible {
      race.rivals[i] is some(rival)
        and race.lead(amount, rival)
          == weighted_sum(cards[option], weights) - weighted_sum(card, weights)
    }
  }

  ranking.sole_winner_beats_all(won, cards, weights, option)
}

proof fn every_retyping_agrees(
  race: Race,
  base: Decision,
  cards: [Scorecard],
  decision: Decision,
  option: Size,
  at: Size,
) {
  require option < base.options.size and at < base.criteria.size
  require are_true_cards(cards, base) and cards[option].is_eligible
  require are_retypings(base, decision, option, at) and race.stands_for(base, cards, option, at)
  claim every amount: Amount {
    if decision.criteria[at].measure.allows(amount)
        and winners_if(decision, option, at, amount) returns won {
      race.fate(amount) == fate_among(won, option)
    }
  } by {
    retyped = decision.with_entry(option, at, amount)
    after = fill_in(retyped)
    prove are_true_cards(after, retyped)
    prove are_retypings(base, retyped, option, at)
    prove after[option].is_eligible == base.criteria[at].accepts(amount)
    if after[option].is_eligible {
      retyping_keeps_the_race(race, base, cards, retyped, after, option, at)
      won = winners_if(decision, option, at, amount)
      fate_agrees(race, retyped, after, won, option, at, amount)
    }
  }
}
