import test_tabs { css, open_tab }
import ../helpers { ranking_on }

with test_tabs

// Maple Street has 55, 60, 56 and 75 out of 100, which weigh 16.5, 15, 14 and 15.
test "the ranking has each score, and the pieces that it's made of" {
  tab = open_tab("/")
  expect ranking_on(tab)
    == ["1 Maple Street 60.5", "2 Harbor Loft 55.0", "3 Garden House 52.0", "4 Corner Studio 47.5"]

  piece = css(".ranked:first-child .bar div:first-child")
  expect tab.attribute(piece, "data-tip") == "Rent: 16.5 of 30"
  expect (tab.attribute(piece, "style") else "").contains("width: 16.5")
}

test "an option that's ruled out is listed with the reason" {
  tab = open_tab("/")
  expect tab.texts(css(".ruled-out .name")) == ["Sky Tower is ruled out"]
  expect tab.texts(css(".ruled-out small")) == ["Cats allowed: no, but it must be yes."]
}
