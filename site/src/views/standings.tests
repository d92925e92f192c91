import test_tabs { css, open_tab, role, wait }
import ../criteria { Criterion, no, yes }
import ../examples
import ../helpers { ranking_on }
import ../links

with test_tabs

// Maple Street has 55, 60, 56 and 75 out of 100, which weigh 16.5, 15, 14 and 15.
test "the ranking has each score, and the pieces that it's made of" {
  tab = open_tab("/")
  expect ranking_on(tab)
    == ["1 Maple Street 60.5", "2 Harbor Loft 55.0", "3 Garden House 52.0", "4 Corner Studio 47.5"]

  piece = css(".ranked:first-child .bar div:first-child")
  expect tab.attribute(piece, "data-tip") == "Rent: 16.5 of 30"
  expect (tab.attribute(piece, "style") else "").contains("width: 16.5")
}

test "an option that's ruled out is listed with the reason" {
  tab = open_tab("/")
  expect tab.texts(css(".ruled-out .name")) == ["Sky Tower is ruled out"]
  expect tab.texts(css(".ruled-out small")) == ["Cats allowed: no, but it must be yes."]
}

// A has a third of 30 and a quarter of 55, and B has all of 10 and the same quarter.
test "options that tie show the same score" {
  decision = examples.from_table(
    "",
    [
      (30, Criterion { name: "Rooms", measure: :more_is_better, stretch_to: [0, 3] }),
      (55, Criterion { name: "Light", measure: :rating }),
      (10, Criterion { name: "Garden", measure: :yes_or_no }),
      (5, Criterion { name: "Garage", measure: :yes_or_no }),
    ],
    [("A", [1, 2, no, no]), ("B", [0, 2, yes, no])],
  )

  expect ranking_on(open_tab("/#{links.write(decision)}")).sorted() == ["1 A 23.8", "1 B 23.8"]
}

test "the keyboard can find out what each criterion adds to a score" {
  tab = open_tab("/")
  tab.focus("Try it")
  tab.press("tab")
  wait(1s)
  expect tab.texts(role(:tooltip)) == [
    "Rent: 16.5 of 30, Commute: 15.0 of 25, Space: 14.0 of 25, Daylight: 15.0 of 20, "
      + "Cats allowed: 0.0 of 0",
  ]
}
