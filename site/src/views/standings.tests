import test_tabs { BrowserTab, css, open_tab, role, wait }
import ../amounts { Amount }
import ../criteria { Criterion, no, yes }
import ../examples
import ../helpers { enter, open_link, ranking_on, verdict_on }
import ../weights { Percent }

with test_tabs

// Maple Street has 55, 60, 56 and 75 out of 100, which weigh 16.5, 15, 14 and 15.
test "the ranking has each score, and the pieces that it's made of" {
  tab = open_tab("/")
  expect ranking_on(tab)
    == ["1 Maple Street 60.5", "2 Harbor Loft 55.0", "3 Garden House 52.0", "4 Corner Studio 47.5"]

  piece = css(".ranked:first-child .bar div:first-child")
  expect tab.attribute(piece, "data-tip") == "Rent: 16.5 of 30"
  expect (tab.attribute(piece, "style") else "").contains("width: 16.5")
}

test "an option that's ruled out is listed with the reason" {
  tab = open_tab("/")
  expect tab.texts(css(".ruled-out .name")) == ["Sky Tower is ruled out"]
  expect tab.texts(css(".ruled-out small")) == ["Cats allowed: no, but it must be yes."]
}

// A has a third of 30 and a quarter of 55, and B has all of 10 and the same quarter.
test "options that tie show the same score" {
  decision = examples.from_table(
    "",
    [
      (30, Criterion { name: "Rooms", measure: :more_is_better, stretch_to: [0, 3] }),
      (55, Criterion { name: "Light", measure: :rating }),
      (10, Criterion { name: "Garden", measure: :yes_or_no }),
      (5, Criterion { name: "Garage", measure: :yes_or_no }),
    ],
    [("A", [1, 2, no, no]), ("B", [0, 2, yes, no])],
  )

  expect ranking_on(open_link(decision)).sorted() == ["1 A 23.8", "1 B 23.8"]
}

test "the keyboard can find out what each criterion adds to a score" {
  tab = open_tab("/")
  tab.focus("Try it")
  tab.press("tab")
  wait(1s)
  expect tab.texts(role(:tooltip)) == [
    "Rent: 16.5 of 30, Commute: 15.0 of 25, Space: 14.0 of 25, Daylight: 15.0 of 20, "
      + "Cats allowed: 0.0 of 0",
  ]
}

fn under(tab: BrowserTab, color: Str) -> Text {
  tab.texts(css(".ranked.option-{color} .closest")).join("")
}

fn open_table(columns: [(Percent, Criterion)], rows: [(Text, List<Amount?>)]) -> BrowserTab {
  open_link(examples.from_table("", columns, rows))
}

fn rating(name: Str) -> Criterion { Criterion { name, measure: :rating } }

test "the ranking only speaks for an option's own entries, and not for a blank with no reach" {
  set_time_limit(120s)
  tab = open_tab("/")
  tab.click("New decision")
  tab.click("Gut feeling for Option A: 5 stars")
  tab.click("Gut feeling for Option B: 3 stars")
  expect under(tab, "orange") == "It has a blank, and filling that in might make it win."
  tab.click("Gut feeling for Option A: 3 stars")
  enter(tab, "Cost for Option A", "100")
  expect under(tab, "blue") == "No one entry of its own, within reach, would make it lose."
  expect under(tab, "orange") == "Would win if Cost were $99."

  other =
    open_table([(50, rating("Looks")), (50, rating("Comfort"))], [("A", [5, 5]), ("B", [4, 5])])
  expect under(other, "blue") == "Would lose if Looks were 3 stars."
  expect under(other, "orange") == "No one entry of its own, within reach, would make it win."
}

test "the ranking warns that filling in the winner's blank salary might make it lose" {
  set_time_limit(120s)
  salary = Criterion { name: "Salary", measure: :more_is_better, unit: "$" }
  tab = open_table(
    [(40, salary), (20, rating("Team")), (20, rating("Growth")), (20, rating("Hours"))],
    [("A", [none, 5, 5, 5]), ("B", [100_000, 3, 3, 3]), ("C", [110_000, 1, 1, 1])],
  )

  expect verdict_on(tab)[0] == "A wins by 20.0 points"
  expect under(tab, "blue") == "It has a blank, and filling that in might make it lose."
  expect under(tab, "orange") == "Would win if Salary were $110,000."
  enter(tab, "Salary for A", "60000")
  expect verdict_on(tab)[0] == "B wins by 2.0 points"
  expect under(tab, "blue") == "Would win if Salary were $70,001."
}
