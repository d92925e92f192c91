// The outcome in a few sentences.
import ./assurances
import ./closest_calls
import ./decisions { Decision, Option }
import ./notes { Note }
import ./outcomes { Outcome }
import ./races
import ./scorecards { covers }
import ./tipping { Tip }
import ./wording

pub data Summary { headline: Text, detail: Text }

pub fn summarize(decision: Decision, outcome: Outcome) -> Summary {
  if not decision.has_entries() {
    return Summary {
      headline: "Nothing to compare yet",
      detail: "List your options in the table, and fill in what you know about each.",
    }
  }

  Summary { headline: headline(decision, outcome), detail: detail(decision, outcome) }
}

fn headline(decision: Decision, outcome: Outcome) -> Text {
  who_wins = wording.who_wins(decision, outcome.winners)
  [first, second, ..] = outcome.standings else return who_wins
  if second.place == 1 { return who_wins }
  lead = wording.points(first.score - second.score)
  if lead == "0.0" { "{who_wins} by a hair" } else { "{who_wins} by {lead} points" }
}

fn detail(decision: Decision, outcome: Outcome) -> Text {
  if outcome.standings.is_empty() {
    return "Every option fails a must-have. Relax one, or add another option."
  }

  if outcome.standings.size == 1 { return "It's the only option in the running." }
  if outcome.tip is some(tip) { return describe_tip(decision, tip) }
  effect = if outcome.winners.size > 1 { "break the tie" } else { "overturn that" }
  deny(decision, "change to one weight would {effect}")
}

// Says that there's no such change. Only the moves that the locks allow have been tried.
pub fn deny(decision: Decision, change: Str) -> Text {
  has_locks = decision.weights.all.any(weight => weight.is_locked)
  if has_locks { "With these locks, no {change}." } else { "No {change}." }
}

fn describe_tip(decision: Decision, tip: Tip) -> Text {
  verb = if tip.to > tip.from { "Raise" } else { "Lower" }
  move = "the weight of {decision.criteria[tip.at].name} from {tip.from} to {tip.to}"
  "{verb} {move}, and {wording.who_wins(decision, tip.winners)}."
}

// Names the entry that's closest of all to its tipping point.
pub fn closest_call(decision: Decision, all_notes: [Note]) -> Text? {
  note = try closest_calls.closest(all_notes)
  criterion = decision.criteria[note.at]
  winners = races.winners_if(decision, note.option, note.at, note.amount)
  subject = "{criterion.name} for {wording.names(decision, [note.option])}"
  amount = wording.entry(criterion, note.amount)
  "If {subject} were {amount}, {wording.who_would_win(decision, winners)}."
}

// Names the closest of one option's entries, or says that it has none.
pub fn own_closest_call(
  decision: Decision,
  outcome: Outcome,
  all_notes: [Note],
  option: Size,
) -> Text? {
  if not decision.has_entries() { return none }
  fate = notes.fate_to_look_for(outcome.winners, option)
  verb = if fate == :loses { "lose" } else { "win" }
  note = closest_calls.closest(all_notes.filter(it => it.option == option)) else {
    if assurances.has_untried_blank(decision, option, fate) {
      return "It has a blank, and filling that in might make it {verb}."
    }

    return "No one entry of its own, within reach, would make it {verb}."
  }

  criterion = decision.criteria[note.at]
  "Would {verb} if {criterion.name} were {wording.entry(criterion, note.amount)}."
}

// A result that rests on blanks may not last, so the summary says so.
pub fn caveat(decision: Decision) -> Text? {
  if not decision.has_entries() { return none }
  match decision.options.sum(option => option.entries.count(entry => entry is none)) {
    0 => none
    1 => "1 entry is blank, and scores nothing."
    blanks => "{blanks} entries are blank, and score nothing."
  }
}

// Gives a sentence for each must-have that an option fails.
pub fn objections(decision: Decision, option: Option) -> List<Text> {
  var found = List<Text>()
  for at, criterion in decision.criteria {
    if criterion.accepts(option.entries[at]) { continue }
    needed = wording.requirement(criterion) else continue
    found.push(
      "{criterion.name}: {wording.entry(criterion, option.entries[at])}, but it must be {needed}."
    )
  }

  found
}

// Finds an option that's no worse than this one on anything, and is better on something.
pub fn outclassed_by(decision: Decision, option: Option) -> Size? {
  decision.options.find_where(rival => {
    covers(decision.criteria, rival, option) and not covers(decision.criteria, option, rival)
  })
}
