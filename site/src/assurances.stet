// What the ranking can promise of an option that has no note, and the proof that it's so.
import ./amounts { Amount }
import ./criteria
import ./decisions { Decision }
import ./notes { falls_short, goal, has_no_tipping_point }
import ./races { Fate, fate_among, winners_if }
import ./ranking
import ./reaches
import ./scorecards { Scorecard, are_true_cards, fill_in, meets_must_haves }

// Whether the option has a blank that gets no note, though filling it in might bring this fate.
// A winner's number can stretch its scale, and another's blank may have no amounts to try.
pub fn has_untried_blank(decision: Decision, option: Size, fate: Fate) -> Bool {
  require option < decision.options.size

  own = decision.options[option]
  any at in 0..decision.criteria.size {
    own.entries[at] is none
      and if fate == :loses {
        decision.criteria[at].measure.is_number()
      } else {
        meets_must_haves(decision.criteria, own) and reaches.of_entry(decision, option, at) is none
      }
  }
}

// This is what the ranking means by "No one entry of its own". It holds for better and worse
// amounts alike, and for any amount at all in a blank that has no reach.
pub proof fn no_note_means_no_tipping_point(
  decision: Decision,
  option: Size,
  at: Size,
  amount: Amount,
) {
  require option < decision.options.size and at < decision.criteria.size and decision.has_entries()
  require decision.criteria[at].measure.allows(amount)
  require if reaches.of_entry(decision, option, at) is some(reach) { reach.has(amount) }
  require every note in notes.work_out(decision) { note.option != option }

  spec fate = goal(ranking.winners(fill_in(decision), decision.weights.all), option)

  require not has_untried_blank(decision, option, fate)

  spec present = present_amount(decision, option, at)
  claim if fill_in(decision) returns cards
      and races.of_entry(decision, cards, option, at) returns _
      and winners_if(decision, option, at, present) returns _ {
    falls_short(decision, option, at, amount, fate)
  } by {
    prove has_no_tipping_point(decision, option, at, fate)
    if decision.options[option].entries[at] is not none or fate == :loses {
      // The search has covered one side of the entry, and the other side leads the other way.
      retyping_as_it_is_changes_no_card(decision, option, at)
      better_retyping_never_fares_worse(decision, fill_in(decision), option, at, present, amount)
      better_retyping_never_fares_worse(decision, fill_in(decision), option, at, amount, present)
      prove fate_among(winners_if(decision, option, at, present), option) != fate
      prove falls_short(decision, option, at, amount, fate)
    } else if reaches.of_entry(decision, option, at) is none {
      // It's ruled out by another entry, since a must-have would have given this one a reach.
      prove decision.criteria[at].must_have is none
      retyped = decision.with_entry(option, at, amount)
      prove not meets_must_haves(decision.criteria, retyped.options[option])
      prove falls_short(decision, option, at, amount, fate)
    }
  }
}

// A blank gets the same points as one star or a no.
spec fn present_amount(decision: Decision, option: Size, at: Size) -> Amount {
  require option < decision.options.size and at < decision.criteria.size

  least = if decision.criteria[at].measure == :rating { criteria.stars(1) } else { criteria.no }
  decision.options[option].entries[at] else least
}

// This says of whole decisions what `races.better_never_fares_worse` says of one race.
proof fn better_retyping_never_fares_worse(
  decision: Decision,
  cards: [Scorecard],
  option: Size,
  at: Size,
  better: Amount,
  worse: Amount,
) {
  require option < decision.options.size and at < decision.criteria.size
  require are_true_cards(cards, decision)

  spec measure = decision.criteria[at].measure

  require measure.allows(better) and measure.allows(worse)

  claim if measure.is_no_worse(better, worse)
      and races.of_entry(decision, cards, option, at) returns _
      and winners_if(decision, option, at, worse) returns before
      and winners_if(decision, option, at, better) returns after {
    Int(fate_among(before, option)) <= Int(fate_among(after, option))
  } by {
    if races.of_entry(decision, cards, option, at) is some(race) {
      races.better_never_fares_worse(race, better, worse)
    }
  }
}

proof fn retyping_as_it_is_changes_no_card(decision: Decision, option: Size, at: Size) {
  require option < decision.options.size and at < decision.criteria.size
  require decision.options[option].entries[at] is not none
    or (not decision.criteria[at].measure.is_number() and decision.criteria[at].must_have is none)

  spec retyped = decision.with_entry(option, at, present_amount(decision, option, at))
  claim fill_in(retyped) == fill_in(decision)

  (before, after) = (fill_in(decision), fill_in(retyped))
  prove every i in 0..before.size { before[i].is_eligible == after[i].is_eligible }
  prove every j in 0..decision.criteria.size {
    scorecards.scales(decision)[j] == scorecards.scales(retyped)[j]
  } by {
    if decision.criteria[j].measure.is_number() {
      scorecards.scale_follows_its_column(decision, retyped, j)
    }
  }

  prove every i in 0..before.size { before[i] == after[i] }
}
