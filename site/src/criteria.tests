const rent = Criterion { name: "Rent", measure: :less_is_better }
const size = Criterion { name: "Size", measure: :more_is_better }
const light = Criterion { name: "Light", measure: :rating }
const pets = Criterion { name: "Pets", measure: :yes_or_no }

// What each amount scores out of 100, on a scale that's made for them all.
fn out_of_100(criterion: Criterion, amounts: [Amount]) -> List<Int> {
  scale = criterion.scale(amounts) else return []
  amounts.map(amount => scale.points(amount) * 100 / full_points)
}

expect out_of_100(size, [600, 900, 500]) == [25, 100, 0]
expect out_of_100(rent, [600, 900, 500]) == [75, 0, 100]
expect out_of_100(size, [-3, 1, 0]) == [0, 100, 75]
expect out_of_100(rent, [700, 700]) == [100, 100]
expect out_of_100(light, [2, 4]) == [25, 75]
expect out_of_100(pets, [0, 0]) == [0, 0]
expect out_of_100(size, [-9_000_000_000_000_000, 0, 9_000_000_000_000_000]) == [0, 50, 100]
expect rent.scale([]) is none
expect rent.scale([5, 9]).map(scale => scale.points(none)) == some(0)

test "a stretched scale keeps a small gap small, and still covers every option" {
  stretched = Criterion { ..rent, stretch_to: [1000, 2000] }
  expect out_of_100(stretched, [1500, 1510]) == [50, 49]
  expect out_of_100(stretched, [1500, 3000]) == [75, 0]
}

test "a must-have takes its limit, but nothing worse, and not a blank" {
  capped = Criterion { ..rent, must_have: 2000 }
  expect capped.accepts(2000) and not capped.accepts(2000.001) and not capped.accepts(none)
  expect rent.accepts(none)
}

expect Measure.rating.allows(5) and not Measure.rating.allows(2.5) and not Measure.rating.allows(0)
