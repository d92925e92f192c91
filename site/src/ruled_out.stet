// The proof that a ruled-out option's entries have no say in another option's notes. Nothing here
// runs.
part of notes

// A note goes by nothing but its entry, its reach, who wins now, and who would win if it were
// retyped. The entries of another option that's ruled out have no say in any of those.
pub proof fn ruled_out_entries_have_no_say(
  one: Decision,
  other: Decision,
  out: Size,
  option: Size,
  at: Size,
) {
  require differ_only_in_ruled_out(one, other, out)
  require option != out and option < one.options.size and at < one.criteria.size
  claim if reaches.of_entry(one, option, at) returns before
      and reaches.of_entry(other, option, at) returns after {
    before == after
  } by {
    reaches.same_known_same_reach(one, other, option, at)
  }

  claim if ranking.winners(fill_in(one), one.weights.all) returns before
      and ranking.winners(fill_in(other), other.weights.all) returns after {
    before == after
  } by {
    (a, b) = (fill_in(one), fill_in(other))
    same_winners(
      one,
      other,
      out,
      a,
      b,
      ranking.winners(a, one.weights.all),
      ranking.winners(b, other.weights.all),
    )
  }

  claim every amount: Amount {
    if one.criteria[at].measure.allows(amount)
        and winners_if(one, option, at, amount) returns before
        and winners_if(other, option, at, amount) returns after {
      before == after
    }
  } by {
    (a, b) = (one.with_entry(option, at, amount), other.with_entry(option, at, amount))
    prove differ_only_in_ruled_out(a, b, out)
    same_winners(
      a,
      b,
      out,
      fill_in(a),
      fill_in(b),
      winners_if(one, option, at, amount),
      winners_if(other, option, at, amount),
    )
  }
}

spec fn differ_only_in_ruled_out(one: Decision, other: Decision, out: Size) -> Bool {
  one.criteria == other.criteria
    and one.weights.all == other.weights.all
    and out < one.options.size
    and one.options.size == other.options.size
    and not meets_must_haves(one.criteria, one.options[out])
    and not meets_must_haves(other.criteria, other.options[out])
    and every option in 0..one.options.size {
      every at in 0..one.criteria.size {
        option == out or one.options[option].entries[at] == other.options[option].entries[at]
      }
    }
}

proof fn same_winners(
  one: Decision,
  other: Decision,
  out: Size,
  before: [Scorecard],
  after: [Scorecard],
  won: [Size],
  wins: [Size],
) {
  require differ_only_in_ruled_out(one, other, out)
  require are_true_cards(before, one) and are_true_cards(after, other)
  require ranking.are_winners(won, before, one.weights.all)
    and ranking.are_winners(wins, after, one.weights.all)
  claim won == wins

  prove every option in 0..one.options.size {
    before[option].is_eligible == after[option].is_eligible
  }

  prove every at in 0..one.criteria.size {
    scorecards.scales(one)[at] == scorecards.scales(other)[at]
  } by {
    scorecards.scale_follows_its_column(one, other, at)
  }

  prove every option in 0..one.options.size { option == out or before[option] == after[option] }
  prove every option in 0..one.options.size { won.has(option) == wins.has(option) }

  prove (every winner in won { wins.has(winner) }) and every winner in wins { won.has(winner) }

  rising_lists_agree(won, wins)
}

proof fn rising_lists_agree(one: [Size], other: [Size]) {
  require every i in 1..one.size { one[i - 1] < one[i] }
  require every i in 1..other.size { other[i - 1] < other[i] }
  require (every item in one { other.has(item) }) and every item in other { one.has(item) }
  claim one == other

  same_members_sorted(one, other, (a, b) => a < b)
}
