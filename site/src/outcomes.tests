// These compare the whole outcome with a plain model, which rounds nothing.
import random
import ./amounts { Amount }
import ./criteria { Criterion, full_points }
import ./exact_model
import ./examples
import ./samples { CriterionCount, OptionCount }
import ./weights { Percent }
import ./wording

fn expect_as_in_the_model(decision: Decision) {
  outcome = work_out(decision)
  weights = decision.weights.all
  shares = exact_model.shares(decision)
  places = exact_model.places(shares, weights)
  for option, row in shares {
    standing = outcome.standings.first_where(it => it.option == option)
    expect standing?.place == places[option]
    expect outcome.cards[option].is_eligible == (row is not none)
    own = row else continue
    points = own.map(share => share * full_points / exact_model.whole)
    expect outcome.cards[option].points.map(it => Int(it)) == points
    expect standing.map(it => Int(it.score)) == exact_model.score(points, weights)

    tenths = (exact_model.score(own, weights) * 10 + exact_model.whole / 2) / exact_model.whole
    expect standing.map(it => wording.points(it.score)) == "{tenths / 10}.{tenths % 10}"
  }

  expect outcome.winners == exact_model.winners(shares, weights)
  for at in 0..weights.size { expect outcome.tracks[at] == exact_model.track(decision, at) }
  expect outcome.tip.map(tip => (tip.distance(), Int(tip.at), Int(tip.to)))
    == exact_model.upsets(decision).min()
}

test "a decision of any shape matches the model" (
  criteria: CriterionCount,
  options: OptionCount,
  seed: u32,
) {
  expect_as_in_the_model(samples.decision(criteria, options, seed))
}

type Feature =
  | blank
  | yes_or_no
  | widened_scale
  | negative
  | fraction
  | sixteen_criteria
  | ruled_out
  | lock
  | slide
  | tie
  | tip
  | no_tip

// An entry only counts if it has a say: its option is in the running, and its criterion has weight.
fn has_feature(decision: Decision, feature: Feature) -> Bool {
  outcome = work_out(decision)
  if outcome.standings.size < 2 { return false }
  for at, criterion in decision.criteria {
    if decision.weights.all[at].percent == 0 { continue }
    entered = outcome.standings.filter_map(it => decision.options[it.option].entries[at])
    is_found = match feature {
      :blank => entered.size < outcome.standings.size
      :yes_or_no => criterion.measure == :yes_or_no and entered.min() != entered.max()
      :widened_scale => entered.max() is some(most) and criterion.stretch_to.any(end => end > most)
      :negative => entered.any(amount => amount < 0) and entered.any(amount => amount > 0)
      :fraction => entered.any(amount => 0 < amount < 1)
      :sixteen_criteria => at == 15
      :ruled_out => outcome.standings.size < decision.options.size
      :lock => decision.weights.all[at].is_locked
      :slide => decision.weights.last_moved() is not none
      :tie => outcome.winners.size > 1
      :tip => outcome.tip is not none
      :no_tip => outcome.tip is none
    }

    if is_found { return true }
  }

  false
}

// This would notice if the samples stopped having some feature.
test "the model meets every feature of a decision, five times each" {
  feature = each(Feature.all)
  var met = 0
  for seed in 0..1000 {
    decision = samples.decision(seed % 16 + 1, seed % 7 + 2, u32(seed))
    if not has_feature(decision, feature) { continue }
    expect_as_in_the_model(decision)
    met += 1
    if met == 5 { break }
  }

  expect met == 5
}

// With so few values, ties are common.
type Small = Int where 1 <= it <= 5
data Row { size: Small, price: Small, stars: Small }

fn decision_of(rows: [Row], cuts: [Percent; 2]) -> Decision {
  edges = cuts.sorted()
  examples.from_table(
    "",
    [
      (edges[0], Criterion { name: "Size", measure: :more_is_better }),
      (edges[1] - edges[0], Criterion { name: "Price", measure: :less_is_better, must_have: 4 }),
      (100 - edges[1], Criterion { name: "Stars", measure: :rating }),
    ],
    rows.map(row => ("", [row.size, row.price, row.stars].map(n => some(Amount.units(n * 1000))))),
  )
}

test "a close race matches the model" (
  rows: [Row; 4],
  cuts: [Percent; 2],
  locks: [Bool; 3],
  earlier_move: Percent,
) {
  var decision = decision_of(rows, cuts)
  for at, is_locked in locks { decision.set_lock(at, is_locked) }
  decision.move_weight(0, earlier_move)
  expect_as_in_the_model(decision)
}

// The model needs evenly spaced amounts. Here each option gains about as much on one scale as it
// loses on the other, so the scores are within a few ties' margins of each other.
test "with uneven amounts, the best option always wins, and only a near tie joins it" (
  seed: u32,
  nudges: [u8; 4],
) {
  var dice = random.new(seed)
  spans = List.filled_by(2, _ => 10_000_000_000 + dice.below(10_000_000_000))
  percents = [30, 70]
  columns = List.filled_by(2, at => {
    stretch_to: List<Amount> = [0, Amount.units(spans[at])]
    (Percent(percents[at]), Criterion { name: "{at}", measure: :more_is_better, stretch_to })
  })

  rows = nudges.map(nudge => {
    traded = dice.below(1000)
    [spans[0] * traded / 1000 + nudge, spans[1] - spans[1] * traded * 3 / 7000]
  })

  decision =
    examples.from_table("", columns, rows.map(row => ("", row.map(n => some(Amount.units(n))))))
  won = work_out(decision).winners

  one_point = i128(spans[0]) * spans[1]
  exact = rows.map(row => i128(row[0]) * 30 * spans[1] + i128(row[1]) * 70 * spans[0])
  best = exact.max() else panic("there are four")
  for option, score in exact {
    if score == best { expect won.has(option) }
    if won.has(option) { expect (best - score) * 5_000_000 < one_point }
  }
}
