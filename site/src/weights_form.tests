import random
import ./criteria { Criterion }
import ./examples

fn filled_in(decision: Decision, texts: [Text]) -> Form {
  var form = Form(decision)
  for at, text in texts { form.enter(decision.criteria[at].name, text) }
  form
}

fn one_to_five() -> Form { filled_in(examples.apartments(), ["1", "2", "3", "4", "5"]) }

expect Form(examples.apartments()).numbers() == [30, 25, 25, 20, 0]

test "a number may have spaces around it, or zeros before it" {
  expect filled_in(examples.apartments(), [" 999 ", "0007"]).numbers() == [999, 7, 25, 20, 0]
}

test "the first box that has anything but a whole number from 0 to 999 is blamed" {
  bad = each("1000", "-1", "2.5", "lots", "", " ", "1e2", "1 0", "4%", "99999999999999999999")
  form = filled_in(examples.apartments(), ["1", bad, "1", "x"])
  expect form.numbers() fails Problem.bad_number(1)
}

test "an unlocked number must be above 0, unless the locks leave nothing to share" {
  var decision = examples.blank()
  expect filled_in(decision, ["0", "0"]).numbers() fails Problem.all_zero
  decision.set_lock(0, true)
  expect filled_in(decision, ["5", "0"]).numbers() fails Problem.all_zero
  decision.set_lock(0, false)
  decision.move_weight(0, 100)
  decision.set_lock(0, true)
  expect Form(decision).numbers() == [0, 0]
}

test "a change to a weight, an entry or a must-have disturbs nothing" {
  var now = examples.apartments()
  now.move_weight(0, 80)
  now.set_entry(0, 1, 5)
  now.remove_option(2)
  now.replace_criterion(0, Criterion { ..now.criteria[0], must_have: none })
  form = one_to_five().following(now)
  expect form.texts == ["1", "2", "3", "4", "5"] and not form.is_disturbed
}

test "a number stays with its criterion while others are removed, renamed and added" {
  var now = examples.apartments()
  now.remove_criterion(0)
  now.replace_criterion(1, Criterion { ..now.criteria[1], name: "Room" })
  now.add_criterion(Criterion { name: "Quiet", measure: :rating })
  form = one_to_five().following(now)
  expect form.texts == ["2", "", "4", "5", ""] and form.following(now).is_disturbed
}

test "a name that has passed to another criterion unseen doesn't take its number along" {
  var now = examples.job_offers()
  form = filled_in(now, ["1", "2", "3", "4", "5"])
  for (at, name) in [(1, "x"), (3, "Room to grow"), (1, "The team")] {
    now.replace_criterion(at, Criterion { name, measure: :rating })
  }

  expect form.following(now).texts == ["1", "", "3", "", "5"]
}

test "a lock sets a number aside until it's undone, and a weight that comes unlocked needs one" {
  var locked = examples.apartments()
  locked.set_lock(1, true)
  form = one_to_five().following(locked)
  expect form.numbers() == [1, 0, 3, 4, 5] and form.is_disturbed
  expect form.following(examples.apartments()).numbers() == [1, 2, 3, 4, 5]
  expect Form(locked).following(examples.apartments()).numbers() fails Problem.bad_number(1)
}

// Names are drawn from a few, so that they often pass from one criterion to another.
test "through any edits, a box holds what was typed for that very criterion, or nothing" (
  seed: u32,
) {
  var dice = random.new(seed)
  var now = examples.apartments(), form = one_to_five()
  var own: List<Text> = ["1", "2", "3", "4", "5"]
  for _ in 0..20 {
    (at, count) = (dice.below(now.criteria.size), now.criteria.size)
    name = ["Rent", "Commute", "Space", "Daylight", "Cats allowed", "Quiet"][dice.below(6)]
    match dice.below(3) {
      0 => now.remove_criterion(at)
      1 => now.add_criterion(Criterion { name, measure: :rating })
      else => now.replace_criterion(at, Criterion { ..now.criteria[at], name })
    }

    if now.criteria.size < count { _ = own.remove(at) }
    if now.criteria.size > count { own.push("") }
    form = form.following(now)
    for i, text in form.texts { expect text == own[i] or text == "" }
  }
}
