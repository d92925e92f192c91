import ./amounts { Amount }
import ./criteria { Criterion }
import ./decisions { Decision }
import ./examples

// Each ranked option's name, after its place.
fn places(decision: Decision) -> List<Text> {
  rank(scorecards.fill_in(decision), decision.weights.all)
    .map(standing => "{standing.place} {decision.options[standing.option].name}")
}

const size = Criterion { name: "Size", measure: :more_is_better }
const price = Criterion { name: "Price", measure: :less_is_better, must_have: 100 }

fn by_size_and_price(rows: [(Text, List<Amount?>)]) -> Decision {
  examples.from_table("", [(50, size), (50, price)], rows)
}

test "Sky Tower would win, but it fails a must-have" {
  var decision = examples.apartments()
  expect places(decision)
    == ["1 Maple Street", "2 Harbor Loft", "3 Garden House", "4 Corner Studio"]
  decision.set_entry(4, 4, 1)
  expect places(decision)[0] == "1 Sky Tower"
}

test "a tie survives rounding, and shares a place" {
  decision =
    by_size_and_price([("Last", [0, 3]), ("Whole", [3, 3]), ("Thirds", [1, 1]), ("Free", [0, 0])])
  expect places(decision) == ["1 Whole", "1 Free", "1 Thirds", "4 Last"]
  expect winners(scorecards.fill_in(decision), decision.weights.all) == [1, 2, 3]
}

test "an option that's ruled out doesn't bend the scale for the rest" {
  decision = by_size_and_price([("Big", [2, 20]), ("Cheap", [1, 10]), ("Palace", [2, 9999])])
  expect places(decision) == ["1 Big", "1 Cheap"]
}

test "a blank scores nothing, and fails a must-have" {
  decision =
    by_size_and_price([("No size", [none, 10]), ("Both", [1, 10]), ("No price", [9, none])])
  expect places(decision) == ["1 Both", "2 No size"]
}

expect places(by_size_and_price([])) == []
expect places(by_size_and_price([("Dear", [1, 101])])) == []
