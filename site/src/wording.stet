// The phrases that describe a decision and its outcome.
import ./amounts { Amount }
import ./criteria { Criterion, Scale }
import ./decisions { Decision }

// Gives "A", "A and B" or "A, B and C".
pub fn listed(items: [Text]) -> Text {
  if items.size < 2 { return items.join("") }
  "{items[..items.size - 1].join(", ")} and {items[items.size - 1]}"
}

pub fn names(decision: Decision, options: [Size]) -> Text {
  listed(options.map(option => decision.options[option].label()))
}

pub fn who_wins(decision: Decision, winners: [Size]) -> Text {
  match winners.size {
    0 => "Nothing wins"
    1 => "{names(decision, winners)} wins"
    else => "{names(decision, winners)} tie"
  }
}

pub fn entry(criterion: Criterion, entered: Amount?) -> Text {
  amount = entered else return "blank"
  match criterion.measure {
    :rating => amount.to_int(:down).with_noun("star", "stars")
    :yes_or_no => if amount == 0 { "no" } else { "yes" }
    else => amounts.write(amount, unit: criterion.unit)
  }
}

// A weight is the worth of going from one end of its scale to the other, so it's shown with them.
pub fn span(criterion: Criterion, scale: Scale?) -> Text {
  ends = scale else return ""
  if ends.low == ends.high { return entry(criterion, ends.low) }
  "{entry(criterion, ends.worst())} → {entry(criterion, ends.best())}"
}
