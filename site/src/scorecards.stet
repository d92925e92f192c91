// How each option does on each criterion. Nothing here depends on the weights.
import ./criteria { Criterion, Points, Scale, worse_never_scores_more }
import ./decisions { Decision, Option }

pub data Scorecard { is_eligible: Bool, points: List<Points> }

pub fn meets_must_haves(criteria: [Criterion], option: Option) -> Bool {
  require option.entries.size == criteria.size

  every i in 0..criteria.size { criteria[i].accepts(option.entries[i]) }
}

// Whether `option` is at least as good as `other` on everything, going by what was entered.
pub fn covers(criteria: [Criterion], option: Option, other: Option) -> Bool {
  require option.entries.size == criteria.size and other.entries.size == criteria.size

  every i in 0..criteria.size {
    criteria[i].measure.is_no_worse(option.entries[i], other.entries[i])
  }
}

pub spec fn Scorecard.covers(self, other: Scorecard) -> Bool {
  (@is_eligible or not other.is_eligible)
    and @points.size == other.points.size
    and every i in 0..@points.size { @points[i] >= other.points[i] }
}

// An option that's ruled out has no say in the scales, or it could decide which of the rest wins.
pub fn scales(decision: Decision) -> List<Scale?> {
  claim result.size == decision.criteria.size
  claim every i in 0..result.size {
    if result[i] is some(scale) { scale.measure == decision.criteria[i].measure }
  }

  eligible = decision.options.filter(option => meets_must_haves(decision.criteria, option))
  List.filled_by(decision.criteria.size, i => {
    decision.criteria[i].scale(eligible.filter_map(option => option.entries[i]))
  })
}

pub fn fill_in(decision: Decision) -> List<Scorecard> {
  spec options = decision.options
  claim result.size == options.size
  claim every i in 0..options.size {
    result[i].points.size == decision.criteria.size
      and result[i].is_eligible == meets_must_haves(decision.criteria, options[i])
  }

  claim every a in 0..options.size {
    every b in 0..options.size {
      if covers(decision.criteria, options[a], options[b]) { result[a].covers(result[b]) }
    }
  }

  all_scales = scales(decision)
  decision.options.map(option => scorecard(decision.criteria, all_scales, option))
}

fn scorecard(criteria: [Criterion], all_scales: [Scale?], option: Option) -> Scorecard {
  proved require option.entries.size == criteria.size and all_scales.size == criteria.size

  Scorecard {
    is_eligible: meets_must_haves(criteria, option),
    points: List.filled_by(criteria.size, i => all_scales[i]?.points(option.entries[i]) else 0),
  }
}
