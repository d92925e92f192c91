import ./examples

test "a new option takes the first free color, until there are none" {
  var decision = examples.apartments()
  decision.remove_option(1)
  decision.add_option("Houseboat")
  expect decision.options.map(option => option.color) == [:blue, :green, :pink, :yellow, :orange]
  expect decision.options[4].entries == [none, none, none, none, none]
  for _ in 0..9 { decision.add_option("") }
  expect decision.options.size == 8
}

test "a criterion that's removed takes its own entries with it" {
  var decision = examples.apartments()
  decision.remove_criterion(1)
  expect decision.criteria.map(it => it.name) == ["Rent", "Space", "Daylight", "Cats allowed"]
  expect decision.options[0].entries == [1900, 780, 4, 1]
}

test "a locked criterion can't be removed" {
  var decision = examples.apartments()
  decision.set_lock(1, true)
  decision.remove_criterion(1)
  expect decision.criteria.size == 5
}

test "criteria can be added up to the limit" {
  var decision = examples.blank()
  for n in 0..20 {
    decision.add_criterion(Criterion { name: "More {n}", measure: :rating })
  }

  expect decision.criteria.size == 16
}

test "numbers outlast a change of direction, but ratings don't become numbers" {
  var decision = examples.apartments()
  decision.replace_criterion(1, Criterion { name: "Reading time", measure: :more_is_better })
  decision.replace_criterion(3, Criterion { name: "Windows", measure: :more_is_better })
  expect decision.options[0].entries == [1900, 26, 780, none, 1]
}

test "no edit gives a criterion another's name, though it may respell its own" {
  var decision = examples.blank()
  twin = Criterion { name: each("Cost", "cOST "), measure: :rating }
  decision.add_criterion(twin)
  decision.replace_criterion(1, twin)
  expect decision == examples.blank()
  decision.replace_criterion(0, twin)
  expect decision.criteria[0] == twin
}

test "a lock stays on while others come and go" {
  var decision = examples.apartments()
  for at in 0..3 { decision.set_lock(at, true) }
  decision.set_lock(1, false)
  decision.move_weight(1, 100)
  expect decision.weights.all.map(it => it.is_locked) == [true, false, true, false, false]
  expect decision.weights.all.map(it => Int(it.percent)) == [30, 45, 25, 0, 0]
}
