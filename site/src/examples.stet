// The decisions that someone can start from.
import ./amounts { Amount }
import ./criteria { Criterion, no, yes }
import ./decisions { Decision }
import ./weights { Percent, Weight, Weights }

pub fn apartments() -> Decision {
  from_table(
    "Which apartment should we take?",
    [
      (30, Criterion { name: "Rent", measure: :less_is_better, unit: "$", must_have: 2600 }),
      (25, Criterion { name: "Commute", measure: :less_is_better, unit: "min" }),
      (25, Criterion { name: "Space", measure: :more_is_better, unit: "sq ft" }),
      (20, Criterion { name: "Daylight", measure: :rating }),
      (0, Criterion { name: "Cats allowed", measure: :yes_or_no, must_have: yes }),
    ],
    [
      ("Maple Street", [1900, 26, 780, 4, yes]),
      ("Harbor Loft", [2450, 10, 700, 5, yes]),
      ("Garden House", [2050, 50, 1000, 4, yes]),
      ("Corner Studio", [1450, 30, 500, 2, yes]),
      ("Sky Tower", [2100, 12, 900, 5, no]),
    ],
  )
}

pub fn job_offers() -> Decision {
  from_table(
    "Which job offer should I accept?",
    [
      (35, Criterion { name: "Salary", measure: :more_is_better, unit: "$", must_have: 90_000 }),
      (25, Criterion { name: "Room to grow", measure: :rating }),
      (20, Criterion { name: "Work week", measure: :less_is_better, unit: "hours" }),
      (15, Criterion { name: "The team", measure: :rating }),
      (5, Criterion { name: "Remote", measure: :yes_or_no }),
    ],
    [
      ("Northwind Bank", [152_000, 3, 46, 3, no]),
      ("Tiny Rocket", [124_000, 5, 50, 5, yes]),
      ("City Archive", [96_000, 2, 35, 4, yes]),
      ("Paper Studio", [82_000, 4, 40, 5, yes]),
    ],
  )
}

pub fn blank() -> Decision {
  from_table(
    "",
    [
      (50, Criterion { name: "Cost", measure: :less_is_better, unit: "$" }),
      (50, Criterion { name: "Gut feeling", measure: :rating }),
    ],
    [("Option A", []), ("Option B", [])],
  )
}

// Each column is a criterion with its weight, and each row is an option's name with its entries.
pub fn from_table(
  question: Str,
  columns: [(Percent, Criterion)],
  rows: [(Text, List<Amount?>)],
) -> Decision {
  weights = Weights.from_list(columns.map(column => Weight { percent: column.0 }))
    else panic("the weights don't total 100")

  var decision = Decision(question, columns.map(column => column.1), weights)
  for option, (name, entries) in rows {
    decision.add_option(name)
    for at, entry in entries { decision.set_entry(option, at, entry) }
  }

  decision
}
