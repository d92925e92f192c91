// How each option does on each criterion. Nothing here depends on the weights.
import ./amounts { Amount }
import ./criteria { Criterion, Points, Scale, worse_never_scores_more }
import ./decisions { Decision, Option }

pub data Scorecard { is_eligible: Bool, points: List<Points> }

pub fn meets_must_haves(criteria: [Criterion], option: Option) -> Bool {
  require option.entries.size == criteria.size

  every i in 0..criteria.size { criteria[i].accepts(option.entries[i]) }
}

// Whether `option` is at least as good as `other` on everything, going by what was entered.
pub fn covers(criteria: [Criterion], option: Option, other: Option) -> Bool {
  require option.entries.size == criteria.size and other.entries.size == criteria.size

  every i in 0..criteria.size {
    criteria[i].measure.is_no_worse(option.entries[i], other.entries[i])
  }
}

pub spec fn Scorecard.covers(self, other: Scorecard) -> Bool {
  (@is_eligible or not other.is_eligible)
    and @points.size == other.points.size
    and every i in 0..@points.size { @points[i] >= other.points[i] }
}

// An option that's ruled out has no say in the scales, or it could decide which of the rest wins.
pub fn scales(decision: Decision) -> List<Scale?> {
  claim result.size == decision.criteria.size
  claim every i, criterion in decision.criteria {
    criterion.has_scale(result[i], in_the_running(decision).filter_map(option => option.entries[i]))
  }

  claim never panics

  eligible = eligible_options(decision)
  List.filled_by(decision.criteria.size, i => {
    decision.criteria[i].scale(eligible.filter_map(option => option.entries[i]))
  })
}

// The options that are in the running.
pub fn eligible_options(decision: Decision) -> List<Option> {
  claim result == in_the_running(decision)

  decision.options.filter(option => meets_must_haves(decision.criteria, option))
}

// The claims go by this and not by the code above, so that one slip can't change both.
pub spec fn in_the_running(decision: Decision) -> [Option] {
  decision.options.filter(option => meets_must_haves(decision.criteria, option))
}

// Whether two or more options are in the running, and all have the same amount for this criterion.
pub fn are_all_equal(decision: Decision, at: Size) -> Bool {
  require at < decision.criteria.size

  // No weight comes into this, so no slider can change it.
  spec running = in_the_running(decision)
  claim result
    == (running.size >= 2 and every one in running {
      one.entries[at] is not none
        and every other in running { other.entries[at] == one.entries[at] }
    })

  eligible = eligible_options(decision)
  [first, _, ..] = eligible else return false
  amount = first.entries[at] else return false
  eligible.all(option => option.entries[at] == amount)
}

// The card says whether this option is in the running, and has the points that its entries are due.
pub spec fn is_true_card(card: Scorecard, decision: Decision, option: Option) -> Bool {
  require option.entries.size == decision.criteria.size

  all_scales = scales(decision)
  card.is_eligible == meets_must_haves(decision.criteria, option)
    and card.points.size == option.entries.size
    and card.points.size == all_scales.size
    and every i, entry in option.entries {
      card.points[i] == if all_scales[i] is some(scale) { scale.points_due(entry) } else { 0 }
    }
}

pub spec fn are_true_cards(cards: [Scorecard], decision: Decision) -> Bool {
  cards.size == decision.options.size
    and every i, option in decision.options { is_true_card(cards[i], decision, option) }
}

pub fn fill_in(decision: Decision) -> List<Scorecard> {
  spec options = decision.options
  claim are_true_cards(result, decision)
  claim every a in 0..options.size {
    every b in 0..options.size {
      if covers(decision.criteria, options[a], options[b]) { result[a].covers(result[b]) }
    }
  }

  all_scales = scales(decision)
  cards = decision.options.map(option => scorecard(decision.criteria, all_scales, option))
  prove are_true_cards(cards, decision)
  prove every a in 0..options.size {
    every b in 0..options.size {
      every i in 0..decision.criteria.size {
        if covers(decision.criteria, options[a], options[b]) {
          cards[a].points[i] >= cards[b].points[i]
        }
      }
    }
  } by {
    if all_scales[i] is some(scale) {
      worse_never_scores_more(scale, options[a].entries[i], options[b].entries[i])
    }
  }

  cards
}

fn scorecard(criteria: [Criterion], all_scales: [Scale?], option: Option) -> Scorecard {
  proved require option.entries.size == criteria.size and all_scales.size == criteria.size

  Scorecard {
    is_eligible: meets_must_haves(criteria, option),
    points: List.filled_by(criteria.size, i => all_scales[i]?.points(option.entries[i]) else 0),
  }
}

pub proof fn cards_ignore_the_ruled_out(
  one: Decision,
  other: Decision,
  option: Option,
  before: Scorecard,
  after: Scorecard,
) {
  require one.criteria == other.criteria and in_the_running(one) == in_the_running(other)
  require option.entries.size == one.criteria.size
  require is_true_card(before, one, option) and is_true_card(after, other, option)
  claim before == after

  // The scales are the only way in which one option bears on another's card.
  prove scales(one) == scales(other)
}

// An entry as far as the scales are concerned, to which it's blank if its option is ruled out.
pub spec fn counted(decision: Decision, option: Size, at: Size) -> Amount? {
  require option < decision.options.size and at < decision.criteria.size

  own = decision.options[option]
  if meets_must_haves(decision.criteria, own) { own.entries[at] } else { none }
}

// A scale just covers its given ends, and the entries that count in its column.
pub spec fn is_true_scale(found: Scale?, decision: Decision, at: Size) -> Bool {
  require at < decision.criteria.size

  criterion = decision.criteria[at]
  if not criterion.measure.is_number() { return criterion.has_scale(found, []) }
  (every end in criterion.stretch_to { spans(found, end) })
    and (every option in 0..decision.options.size { spans(found, counted(decision, option, at)) })
    and if found is some(scale) {
      scale.measure == criterion.measure
        and is_given(decision, at, scale.low)
        and is_given(decision, at, scale.high)
    } else {
      true
    }
}

spec fn spans(found: Scale?, entry: Amount?) -> Bool {
  amount = entry else return true
  found is some(scale) and scale.low <= amount <= scale.high
}

spec fn is_given(decision: Decision, at: Size, amount: Amount) -> Bool {
  require at < decision.criteria.size

  decision.criteria[at].stretch_to.has(amount)
    or any option in 0..decision.options.size { counted(decision, option, at) == amount }
}

proof fn scale_is_true(decision: Decision, at: Size) {
  require at < decision.criteria.size
  claim is_true_scale(scales(decision)[at], decision, at)

  // The entries that the scale is made from are just those that count.
  entered = in_the_running(decision).filter_map(option => option.entries[at])
  prove every option in 0..decision.options.size {
    if counted(decision, option, at) is some(amount) { entered.has(amount) }
  }

  prove every amount in entered {
    any option in 0..decision.options.size { counted(decision, option, at) == amount }
  }
}

pub proof fn one_scale_is_true(decision: Decision, at: Size, found: Scale?) {
  require at < decision.criteria.size and is_true_scale(found, decision, at)
  claim found == scales(decision)[at]

  scale_is_true(decision, at)
}

pub proof fn scale_follows_its_column(one: Decision, other: Decision, at: Size) {
  require one.criteria == other.criteria and at < one.criteria.size
  require one.options.size == other.options.size
  require every option in 0..one.options.size {
    counted(one, option, at) == counted(other, option, at)
  }

  claim scales(one)[at] == scales(other)[at]

  scale_is_true(one, at)
  one_scale_is_true(other, at, scales(one)[at])
}
