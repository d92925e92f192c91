import ./amounts { Amount }
import ./criteria { Criterion }
import ./examples
import ./notes_model
import ./samples

fn decision_of(rows: [(Text, List<Amount?>)]) -> Decision {
  size = Criterion { name: "Size", measure: :more_is_better, stretch_to: [0, 100] }
  looks = Criterion { name: "Looks", measure: :rating, must_have: 2 }
  examples.from_table("", [(50, size), (50, looks)], rows)
}

fn said(decision: Decision) -> Text {
  summary = summarize(decision, outcomes.work_out(decision))
  "{summary.headline}. {summary.detail}"
}

expect said(decision_of([])).starts_with("Nothing to compare yet.")
expect said(decision_of([("A", []), ("B", [])])).starts_with("Nothing to compare yet.")
expect said(decision_of([("A", [9, 1])])).starts_with("Nothing wins. Every option fails")

expect said(decision_of([("A", [9, 1]), ("B", [0, 2])]))
  == "B wins. It's the only option in the running."

test "a lead comes with its tipping point" {
  expect said(decision_of([("A", [90, 3]), ("B", [10, 5])]))
    == "A wins by 15.0 points. Lower the weight of Size from 50 to 38, and B wins."
  expect said(decision_of([("A", [59.99, 3]), ("B", [10, 5])]))
    == "B wins by a hair. Raise the weight of Size from 50 to 51, and A wins."
}

test "a tie comes with what would break it, if anything would" {
  expect said(decision_of([("A", [60, 3]), ("B", [10, 5])]))
    == "A and B tie. Lower the weight of Size from 50 to 49, and B wins."
  expect said(decision_of([("A", [1, 3]), ("B", [1, 3]), ("C", [1, 3])]))
    == "A, B and C tie. No change to one weight would break the tie."
}

test "a win that's only safe because of a lock says so" {
  var decision = decision_of([("A", [90, 3]), ("B", [10, 5])])
  decision.set_lock(0, true)
  expect said(decision).ends_with("With these locks, no change to one weight would overturn that.")
}

test "an option is outclassed by a better one, and not by its twin" {
  decision =
    decision_of([("A", [5, 3]), ("Twin", [5, 3]), ("Smaller", [4, 3]), ("Prettier", [1, 4])])
  expect decision.options.map(option => outclassed_by(decision, option)) == [none, none, 0, none]
}

test "blanks are counted, and objected to where there's a must-have" {
  decision = decision_of([("A", [5, 3]), ("B", [])])
  expect caveat(decision) == "2 entries are blank, and score nothing."
  expect objections(decision, decision.options[1])
    == ["Looks: blank, but it must be at least 2 stars."]
}

type Few = Int where 1 <= it <= 4

// `blanks` clears a criterion's entries from the first few options, which may be all of them.
fn with_blanks(criteria: Few, options: Few, blanks: Few, seed: u32) -> Decision {
  var decision = samples.decision(criteria, options, seed, is_coarse: true)
  for option in 0..min(blanks - 1, options) { decision.set_entry(option, 0, none) }
  decision
}

fn call_for(decision: Decision, option: Size) -> Text? {
  own_closest_call(decision, outcomes.work_out(decision), notes.work_out(decision), option)
}

test "when the ranking says that no one entry would do it, none would, blanks included" (
  criteria: Few,
  options: Few,
  blanks: Few,
  seed: u32,
) {
  decision = with_blanks(criteria, options, blanks, seed)
  for option in 0..options {
    call = call_for(decision, option) else continue
    if not call.starts_with("No one entry") { continue }
    for at in 0..criteria {
      // Better and worse amounts are both tried, and a blank with no reach could be anything.
      within_reach = notes_model.worst_to_best(decision, option, at)
      for amount in if within_reach.is_empty() { [-7, 0, 7] } else { within_reach } {
        after = notes_model.winners(decision.with_entry(option, at, amount))
        expect if call.ends_with("lose.") { after.has(option) } else { after != [option] }
      }
    }
  }
}

test "an option that has no note gets the sentence that the README gives it" (
  criteria: Few,
  options: Few,
  blanks: Few,
  seed: u32,
) {
  decision = with_blanks(criteria, options, blanks, seed)
  if not decision.has_entries() { return }
  for option, card in scorecards.fill_in(decision) {
    if any at in 0..criteria { notes_model.note(decision, option, at) is not none } { continue }
    blank_numbers = List.filled_by(criteria, at => at).filter(at => {
      decision.options[option].entries[at] is none and decision.criteria[at].measure.is_number()
    })

    has_no_reach = blank_numbers.any(at => notes_model.size(decision, option, at) is none)
    expect call_for(decision, option)
      == if notes_model.winners(decision) == [option] {
        if blank_numbers.is_empty() {
          "No one entry of its own, within reach, would make it lose."
        } else {
          "It has a blank, and filling that in might make it lose."
        }
      } else if card.is_eligible and has_no_reach {
        "It has a blank, and filling that in might make it win."
      } else {
        "No one entry of its own, within reach, would make it win."
      }
  }
}
