import test_tabs { BrowserTab, css, open_tab }
import ../helpers { closest_call_on, enter, notes_on }

with test_tabs

const colors: List<Text> = ["blue", "orange", "green", "pink", "yellow"]

const example_notes: List<List<Text>> = [
  [
    "Loses at $2,084", "Loses at 35 min", "Loses at 669 sq ft", "Loses at 2 stars",
    "Ruled out if no",
  ],
  ["Wins at $2,160", "", "Wins at 811 sq ft", "", ""],
  ["Wins at $1,766", "Wins at 27 min", "Wins at 1,773 sq ft", "", ""],
  ["", "Wins at 8 min", "Wins at 769 sq ft", "Wins at 5 stars", ""],
  ["", "", "", "", "Wins if yes"],
]

fn all_notes(tab: BrowserTab) -> List<List<Text>> { colors.map(color => notes_on(tab, color)) }

// They're in the ranking's order, with the ruled-out options last.
fn calls_in_ranking(tab: BrowserTab) -> List<Text> { tab.texts(css("li .closest")) }

test "each entry that has a tipping point gets a note" {
  tab = open_tab("/")
  expect all_notes(tab) == example_notes
  expect closest_call_on(tab) == "If Rent for Maple Street were $2,084, Harbor Loft would win."
  expect calls_in_ranking(tab) == [
    "Would lose if Rent were $2,084.",
    "Would win if Space were 811 sq ft.",
    "Would win if Rent were $1,766.",
    "Would win if Space were 769 sq ft.",
    "Would win if Cats allowed were yes.",
  ]
}

test "an option that fails two must-haves has no notes, and no say in the others'" {
  tab = open_tab("/")
  for (name, text) in [("Commute", "12.25"), ("Space", "9000"), ("Rent", "2650")] {
    enter(tab, "{name} for Sky Tower", text)
  }

  expect all_notes(tab) == example_notes[..4] + [["", "", "", "", ""]]
  expect calls_in_ranking(tab)[4] == "No one entry of its own, within reach, would make it win."
  tab.click("Cats allowed for Sky Tower: Yes")
  expect closest_call_on(tab) == "If Rent for Sky Tower were $2,600, Sky Tower would win."
  expect notes_on(tab, "yellow") == ["Wins at $2,600", "", "", "", ""]
}

test "a column's notes have as many decimals as its entries" {
  tab = open_tab("/")
  enter(tab, "Commute for Maple Street", "26.5")
  expect all_notes(tab).map(row => row[1])
    == ["Loses at 34.9 min", "", "Wins at 27.5 min", "Wins at 9.4 min", ""]
  expect notes_on(tab, "blue")[0] == "Loses at $2,073"
}

test "a blank's note has the least that would do, and a must-have can be what ends a win" {
  tab = open_tab("/")
  tab.click("Daylight for Maple Street: 4 stars")
  expect notes_on(tab, "blue")[3] == "Wins at 3 stars"
  expect notes_on(tab, "orange")[0] == "Ruled out at $2,601"
  expect closest_call_on(tab)
    == "If Daylight for Maple Street were 3 stars, Maple Street would win."
  expect calls_in_ranking(tab)[0] == "Would lose if Rent were $2,601."
}

test "a new decision has no notes until it's filled in, and a tie has them on both sides" {
  tab = open_tab("/")
  tab.click("New decision")
  expect notes_on(tab, "blue") == ["", ""] and notes_on(tab, "orange") == ["", ""]
  expect tab.count(css(".closest")) == 0
  enter(tab, "Cost for Option A", "2000")
  tab.click("Gut feeling for Option A: 2 stars")
  enter(tab, "Cost for Option B", "2005")
  tab.click("Gut feeling for Option B: 5 stars")
  expect notes_on(tab, "blue") == ["Loses at $2,005", ""]
  expect notes_on(tab, "orange") == ["Wins at $2,000", ""]
  expect closest_call_on(tab) == "If Cost for Option A were $2,005, Option B would win."

  enter(tab, "Cost for Option B", "2000")
  for name in ["A", "B"] { tab.click("Gut feeling for Option {name}: 3 stars") }
  for color in colors[..2] {
    expect notes_on(tab, color) == ["Wins at $1,999", "Wins at 4 stars"]
  }

  expect closest_call_on(tab) == "If Cost for Option A were $1,999, Option A would win."
}

// At a weight of 22, Harbor Loft leads by 0.1 points, and each minute is worth 0.7.
test "the notes follow the weights" {
  tab = open_tab("/")
  tab.type("Rent slider", "22")
  expect notes_on(tab, "blue")[1] == "Wins at 25 min"
}
