import ./criteria { Criterion }
import ./examples

fn described(found: Reach?) -> Text {
  reach = found else return "nothing"
  [low, high, step] = [reach.low, reach.high, Amount.units(reach.step)].map(it => amounts.write(it))
    else panic("there are three")
  "{low} to {high} by {step}"
}

expect described(around([])) == "nothing"
expect described(around([0])) == "0 to 0 by 1"
expect described(around([26, 50, 10])) == "0 to 100 by 1"
expect described(around([26.5, 50])) == "0 to 100 by 0.1"
expect described(around([0.25, 0.5])) == "0 to 1 by 0.01"
expect described(around([1, 0.125])) == "0 to 2 by 0.001"
expect described(around([-1, 30])) == "-60 to 60 by 1"
expect described(around([-40, 30])) == "-80 to 80 by 1"

test "the reach ends with the numbers that can be typed" {
  expect described(around([-9_000_000_000_000_000]))
    == "-9,223,372,036,854,775 to 9,223,372,036,854,775 by 1"
  widest = around([Amount.units(Int.min_value())]) else panic("an amount is known")
  for end in [widest.low, widest.high] { expect amounts.parse(amounts.write(end)) == end }
}

test "stars and answers have reaches and sizes of their own" {
  decision = examples.apartments()
  (daylight, cats) = (of_entry(decision, 0, 3), of_entry(decision, 0, 4))
  expect described(daylight) == "1 to 5 by 1" and daylight?.size == some(5000)
  expect described(cats) == "0 to 1 by 1" and cats?.size == some(1000)
}

test "the must-have's limit and the scale's ends are known, and a blank column has no reach" {
  var decision = examples.blank()
  expect of_entry(decision, 0, 0) is none
  cost = Criterion { name: "Cost", measure: :less_is_better }
  decision.replace_criterion(0, Criterion { ..cost, must_have: 7.5 })
  expect described(of_entry(decision, 0, 0)) == "0 to 15 by 0.1"
  decision.replace_criterion(0, Criterion { ..cost, stretch_to: [-2, 9] })
  expect described(of_entry(decision, 0, 0)) == "-18 to 18 by 1"
}

test "a ruled-out option's entry counts for its own reach, and no other" {
  var decision = examples.apartments()
  decision.set_entry(4, 1, 90.25)
  expect described(of_entry(decision, 4, 1)) == "0 to 180.5 by 0.01"
  expect described(of_entry(decision, 0, 1)) == "0 to 100 by 1"
}
