import ./amounts { Amount }
import ./criteria { Criterion }
import ./examples

fn decision_of(rows: [(Text, List<Amount?>)]) -> Decision {
  size = Criterion { name: "Size", measure: :more_is_better, stretch_to: [0, 100] }
  looks = Criterion { name: "Looks", measure: :rating, must_have: 2 }
  examples.from_table("", [(50, size), (50, looks)], rows)
}

fn said(decision: Decision) -> Text {
  summary = summarize(decision, outcomes.work_out(decision))
  "{summary.headline}. {summary.detail}"
}

expect said(decision_of([])).starts_with("Nothing to compare yet.")
expect said(decision_of([("A", []), ("B", [])])).starts_with("Nothing to compare yet.")
expect said(decision_of([("A", [9, 1])])).starts_with("Nothing wins. Every option fails")

expect said(decision_of([("A", [9, 1]), ("B", [0, 2])]))
  == "B wins. It's the only option in the running."

test "a lead comes with its tipping point" {
  expect said(decision_of([("A", [90, 3]), ("B", [10, 5])]))
    == "A wins by 15.0 points. Lower the weight of Size from 50 to 38, and B wins."
  expect said(decision_of([("A", [59.99, 3]), ("B", [10, 5])]))
    == "B wins by a hair. Raise the weight of Size from 50 to 51, and A wins."
}

test "a tie comes with what would break it, if anything would" {
  expect said(decision_of([("A", [60, 3]), ("B", [10, 5])]))
    == "A and B tie. Lower the weight of Size from 50 to 49, and B wins."
  expect said(decision_of([("A", [1, 3]), ("B", [1, 3]), ("C", [1, 3])]))
    == "A, B and C tie. No change to one weight would break the tie."
}

test "a win that's only safe because of a lock says so" {
  var decision = decision_of([("A", [90, 3]), ("B", [10, 5])])
  decision.set_lock(0, true)
  expect said(decision).ends_with("With these locks, no change to one weight would overturn that.")
}

test "an option is outclassed by a better one, and not by its twin" {
  decision =
    decision_of([("A", [5, 3]), ("Twin", [5, 3]), ("Smaller", [4, 3]), ("Prettier", [1, 4])])
  expect decision.options.map(option => outclassed_by(decision, option)) == [none, none, 0, none]
}

test "blanks are counted, and objected to where there's a must-have" {
  decision = decision_of([("A", [5, 3]), ("B", [])])
  expect caveat(decision) == "2 entries are blank, and score nothing."
  expect objections(decision, decision.options[1])
    == ["Looks: blank, but it must be at least 2 stars."]
}
