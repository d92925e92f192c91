// What's typed into the form for all the weights, and the checks that turn it into numbers.
import ./decisions { Decision }
import ./proportions { Importance }

// It has a text for each criterion of the decision as that was last seen.
pub type Form {
  pub readonly decision: Decision,
  pub readonly texts: List<Text>,
  pub readonly is_disturbed: Bool = false,  // Whether the names or locks have changed under it.
}
  claim @texts.size == @decision.criteria.size

pub type Problem = bad_number(at: Size) | all_zero

// A locked weight has no text, since it wouldn't be on the person's scale if it came unlocked.
pub fn Form.new(decision: Decision) -> Form {
  claim result.decision == decision
  claim every at, weight in decision.weights.all {
    weight.is_locked or result.texts[at] == "{weight.percent}"
  }

  texts = decision.weights.all.map(weight => if weight.is_locked { "" } else { "{weight.percent}" })
  Form { decision, texts }
}

pub fn Form.enter(edit self, name: Str, text: Str) {
  claim @decision == old @decision
  claim every at, criterion in @decision.criteria {
    @texts[at] == if criterion.name == name { text } else { old @texts[at] }
  }

  if @decision.find_criterion(name) is some(at) { @texts[at] = text }
}

// The form for the decision as it is now. A criterion that it doesn't know gets an empty box.
pub fn Form.following(self, now: Decision) -> Form {
  claim result.decision == now

  // A box is empty, or has what was typed under that very name.
  claim every at, criterion in now.criteria {
    result.texts[at] == "" or any from, was in @decision.criteria {
      was.name == criterion.name and result.texts[at] == @texts[from]
    }
  }

  // Nothing that was typed is lost while the criteria stay as they are.
  claim if now.criteria == @decision.criteria { result.texts == @texts }

  texts = List.filled_by(now.criteria.size, at => match origin(@decision, now, at) {
    some(from) => copy @texts[from]
    none => ""
  })

  is_disturbed =
    @is_disturbed or not has_same_names(@decision, now) or not has_same_locks(@decision, now)
  Form { decision: now, texts, is_disturbed }
}

// Where a criterion was before. A tab that has been asleep hears of many changes as one, and a name
// may have passed to another criterion meanwhile. So if any name has changed, a name isn't enough.
fn origin(before: Decision, now: Decision, at: Size) -> Size? {
  require at < now.criteria.size

  from = try before.find_criterion(now.criteria[at].name)
  if has_same_names(before, now) or has_same_column(before, from, now, at) { from } else { none }
}

fn has_same_names(before: Decision, now: Decision) -> Bool {
  before.criteria.size == now.criteria.size
    and every at, criterion in now.criteria { criterion.name == before.criteria[at].name }
}

fn has_same_locks(before: Decision, now: Decision) -> Bool {
  before.weights.all.map(it => it.is_locked) == now.weights.all.map(it => it.is_locked)
}

fn has_same_column(before: Decision, from: Size, now: Decision, at: Size) -> Bool {
  require from < before.criteria.size and at < now.criteria.size

  before.criteria[from] == now.criteria[at]
    and before.options.size == now.options.size
    and every i, option in now.options { option.entries[at] == before.options[i].entries[from] }
}

fn read_number(text: Str) -> Importance? { Importance.of(try text.trim().bytes.parse_digits(10)) }

// A locked weight's box isn't read, and counts as 0.
pub fn Form.numbers(self) -> List<Importance> {
  spec weights = @decision.weights
  claim if succeeds { weights.can_follow(result) }
  claim if succeeds {
    every at, weight in weights.all { weight.is_locked or read_number(@texts[at]) == result[at] }
  }

  // It's refused only for a box that can't be read, or if every unlocked one has 0.
  claim if fails {
    (any at, weight in weights.all { not weight.is_locked and read_number(@texts[at]) is none })
      or every at, weight in weights.all { weight.is_locked or read_number(@texts[at]) == some(0) }
  }

  var numbers = List<Importance>()
  for at, weight in @decision.weights.all {
    number = if weight.is_locked { some(Importance(0)) } else { read_number(@texts[at]) }
    numbers.push(number else fail Problem.bad_number(at))
  }

  if not @decision.weights.can_follow(numbers) { fail Problem.all_zero }
  numbers
}

pub fn Form.problem(self) -> Problem? {
  _ = @numbers() catch problem { return problem }
  none
}

pub fn Form.complaint(self, problem: Problem) -> Text {
  match problem {
    :bad_number(at) => "Type a whole number from 0 to 999 for {@decision.criteria[at].name}."
    :all_zero if @decision.weights.all.any(weight => weight.is_locked) =>
      "At least one unlocked number must be above 0."
    :all_zero => "At least one number must be above 0."
  }
}
