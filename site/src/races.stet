// How an option would fare if one of its entries were retyped. That changes only one column's
// scale, so the rest of each score is added up just once.
import ./amounts { Amount }
import ./criteria { Criterion, Scale }
import ./decisions { Decision }
import ./ranking { rounding_error }
import ./scorecards { Scorecard }
import ./weights { Percent, Weight }

// An option that's ruled out loses.
pub type Fate = loses | ties | wins_alone

// Another option in the running. `rest` is its score from all the other criteria.
data Rival { entry: Amount?, rest: Int }

pub type Race {
  criterion: Criterion,
  percent: Percent,
  rest: Int,
  rivals: List<Rival>,
  rivals_scale: Scale?,  // The scale as it would be without this option.
}

// `cards` are the decision's own. Returns none if another of the option's entries rules it out.
pub fn of_entry(decision: Decision, cards: [Scorecard], option: Size, at: Size) -> Race? {
  require option < decision.options.size and at < decision.criteria.size

  if cards[option].is_eligible { return line_up(decision, cards, option, at) }
  for column, entry in decision.options[option].entries {
    if column != at and not decision.criteria[column].accepts(entry) { return none }
  }

  // Once it's in the running, its other entries have a say in their scales.
  admitted = decision.with_entry(option, at, decision.criteria[at].must_have)
  line_up(admitted, scorecards.fill_in(admitted), option, at)
}

fn line_up(decision: Decision, cards: [Scorecard], option: Size, at: Size) -> Race {
  weights = decision.weights.all
  var rivals = List<Rival>()
  for row, card in cards {
    if row == option or not card.is_eligible { continue }
    entry = decision.options[row].entries[at]
    rivals.push(Rival { entry, rest: score_apart_from(at, card, weights) })
  }

  criterion = decision.criteria[at]
  Race {
    criterion,
    percent: weights[at].percent,
    rest: score_apart_from(at, cards[option], weights),
    rivals_scale: criterion.scale(rivals.filter_map(rival => rival.entry)),
    rivals,
  }
}

fn score_apart_from(at: Size, card: Scorecard, weights: [Weight]) -> Int {
  ranking.score(card, weights) - weights[at].percent * card.points[at]
}

fn Race.scale_with(self, amount: Amount) -> Scale {
  scale = @rivals_scale else Scale { measure: @criterion.measure, low: amount, high: amount }
  Scale { ..scale, low: min(scale.low, amount), high: max(scale.high, amount) }
}

pub fn Race.fate(self, amount: Amount) -> Fate {
  if not @criterion.accepts(amount) { return :loses }
  scale = @scale_with(amount)
  own = @rest + @percent * scale.points(amount)
  var fate = Fate.wins_alone
  for rival in @rivals {
    lead = own - (rival.rest + @percent * scale.points(rival.entry))
    if lead <= -rounding_error { return :loses }
    if lead < rounding_error { fate = :ties }
  }

  fate
}
