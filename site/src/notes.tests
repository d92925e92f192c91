import ./closest_calls { closest }
import ./criteria { Criterion }
import ./examples
import ./notes_model
import ./samples { CriterionCount, OptionCount }

fn amount_for(found: [Note], option: Size, at: Size) -> Amount? {
  found.first_where(note => note.option == option and note.at == at)?.amount
}

fn expect_as_in_the_model(decision: Decision) {
  var expected = List<Note>()
  for option in 0..decision.options.size {
    fate: Fate = if notes_model.winners(decision) == [option] { :loses } else { :wins_alone }
    for at in 0..decision.criteria.size {
      amount = notes_model.note(decision, option, at) else continue
      own = decision.options[option].entries[at] else amount
      size = notes_model.size(decision, option, at) else panic("an amount is known")
      expected.push(Note { option, at, amount, fate, change: (amount - own).units.abs(), size })
    }
  }

  expect work_out(decision) == expected

  // These sizes are so small that trillionths tell any two shares apart.
  by_share = expected.sorted_by(it => Int(it.change * 1_000_000_000_000 / max(it.size, 1)))
  expect closest(expected) == by_share.first()
}

type FewCriteria = Int where 1 <= it <= 5

test "the notes are those that trying every amount finds" (
  criteria: FewCriteria,
  options: OptionCount,
  seed: u32,
) {
  expect_as_in_the_model(samples.decision(criteria, options, seed, is_coarse: true))
}

test "on amounts of any size, a note tips the result and the step before it doesn't" (
  criteria: CriterionCount,
  options: OptionCount,
  seed: u32,
) {
  decision = samples.decision(criteria, options, seed)
  for note in work_out(decision) {
    (option, at) = (note.option, note.at)
    expect notes_model.tips(decision, option, at, note.amount)
    own = decision.options[option].entries[at] else continue
    step = Amount.units(notes_model.step(decision, option, at))
    nearer = if note.amount > own { note.amount - step } else { note.amount + step }
    expect not notes_model.tips(decision, option, at, nearer)
  }
}

test "a ruled-out option's entries have no effect on another's notes" (
  criteria: FewCriteria,
  options: OptionCount,
  seed: u32,
) {
  decision = samples.decision(criteria, options, seed)
  for out, card in scorecards.fill_in(decision) {
    if card.is_eligible { continue }
    var emptied = copy decision
    for at in 0..criteria { emptied.set_entry(out, at, none) }
    if not emptied.has_entries() { continue }
    expect work_out(emptied).filter(note => note.option != out)
      == work_out(decision).filter(note => note.option != out)
  }
}

fn one_column(criterion: Criterion, entries: [Amount?]) -> Decision {
  examples.from_table("", [(100, criterion)], entries.map(entry => ("", [entry])))
}

const area = Criterion { name: "Area", measure: :more_is_better }

test "being caught up isn't losing, and catching up isn't winning" {
  found = work_out(one_column(area, [10, 7]))
  expect found.map(note => note.amount) == [6, 11]
}

test "a winner's blank has no note, and another's has the worst amount that would do" {
  var decision = examples.apartments()
  decision.set_entry(0, 1, none)
  decision.move_weight(1, 0)
  decision.set_entry(2, 2, none)
  expect notes_model.winners(decision) == [0] and amount_for(work_out(decision), 0, 1) is none
  expect amount_for(work_out(one_column(area, [10, none])), 1, 0) == some(11)
}

test "an option that's alone loses only by failing a must-have" {
  expect work_out(one_column(area, [10])) == []
  expect work_out(one_column(Criterion { ..area, must_have: 4 }, [10])).map(it => it.amount) == [3]
}

test "the search spans every number that can be typed" {
  (least, most) = (Amount.units(Int.min_value()), Amount.units(Int.max_value()))
  expect work_out(one_column(area, [least, most])) == []
  found = work_out(one_column(area, [least, 0, most]))
  expect found.map(note => note.option) == [2] and found[0].amount < 0
}
