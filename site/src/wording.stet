// The phrases that describe a decision and its outcome.
import ./amounts { Amount }
import ./criteria { Criterion, Scale, full_points }
import ./decisions { Decision }
import ./naming
import ./notes { Note }
import ./ranking { rounding_error }

// Gives "A", "A and B" or "A, B and C".
pub fn listed(items: [Text]) -> Text {
  if items.size < 2 { return items.join("") }
  "{items[..items.size - 1].join(", ")} and {items[items.size - 1]}"
}

pub fn names(decision: Decision, options: [Size]) -> Text {
  labels = naming.labels(decision)
  listed(options.map(option => labels[option]))
}

pub fn who_wins(decision: Decision, winners: [Size]) -> Text {
  match winners.size {
    0 => "Nothing wins"
    1 => "{names(decision, winners)} wins"
    else => "{names(decision, winners)} tie"
  }
}

pub fn who_would_win(decision: Decision, winners: [Size]) -> Text {
  match winners.size {
    0 => "nothing would win"
    1 => "{names(decision, winners)} would win"
    else => "{names(decision, winners)} would tie"
  }
}

pub fn entry(criterion: Criterion, entered: Amount?) -> Text {
  amount = entered else return "blank"
  match criterion.measure {
    :rating => amount.to_int(:down).with_noun("star", "stars")
    :yes_or_no => if amount == criteria.no { "no" } else { "yes" }
    else => amounts.write(amount, unit: criterion.unit)
  }
}

pub fn note(criterion: Criterion, found: Note) -> Text {
  effect = if found.fate == :wins_alone {
    "Wins"
  } else if criterion.accepts(found.amount) {
    "Loses"
  } else {
    "Ruled out"
  }

  link = if criterion.measure == :yes_or_no { "if" } else { "at" }
  "{effect} {link} {entry(criterion, found.amount)}"
}

// Says what's being tried in place of one of the decision's entries.
pub fn trial(decision: Decision, option: Size, at: Size, amount: Amount) -> Text {
  criterion = decision.criteria[at]
  real = decision.options[option].entries[at].map(it => entry(criterion, it)) else "a blank"
  subject = "{criterion.name} for {names(decision, [option])}"
  "Trying {entry(criterion, amount)} as {subject}, instead of {real}."
}

// A weight is the worth of going from one end of its scale to the other, so it's shown with them.
pub fn span(criterion: Criterion, scale: Scale?) -> Text {
  ends = scale else return ""
  if ends.low == ends.high { return entry(criterion, ends.low) }
  "{entry(criterion, ends.worst())} → {entry(criterion, ends.best())}"
}

// Writes a score, or a part of one, on the scale of 0 to 100. What rounding may have taken is put
// back first, so that an exact 23.75 is always 23.8.
pub fn points(score: Int) -> Text {
  tenths = ((score + rounding_error) * 10 + full_points / 2) / full_points
  "{tenths / 10}.{tenths % 10}"
}

// Finishes a sentence such as "Rent must be…". Returns none if it's not a must-have.
pub fn requirement(criterion: Criterion) -> Text? {
  limit = entry(criterion, try criterion.must_have)
  match criterion.measure {
    :yes_or_no => if criterion.accepts(criteria.no) { "answered" } else { limit }
    :less_is_better => "at most {limit}"
    else => "at least {limit}"
  }
}
