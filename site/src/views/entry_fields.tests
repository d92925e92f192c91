import test_tabs { BrowserTab, css, open_tab }
import ../helpers { lit_stars, ranking_on, verdict_on }

with test_tabs

const maple = "blue"
const fourth_star = "Daylight for Maple Street: 4 stars"
const ways_to_clear: List<Text> = ["click", "tap", "delete", "backspace"]

fn clear(tab: BrowserTab, chosen: Str, way: Str) {
  match way {
    "click" => tab.click(chosen)
    "tap" => tab.tap(chosen)
    key => tab.press_in(chosen, key)
  }
}

test "stars can be cleared, and Undo brings them back" {
  tab = open_tab("/")
  clear(tab, fourth_star, each(ways_to_clear))
  expect lit_stars(tab, maple) == 0 and not tab.is_checked(fourth_star)
  expect ranking_on(tab)[3] == "4 Maple Street 45.5"
  expect verdict_on(tab)[0] == "Harbor Loft wins by 3.0 points"
  expect tab.is_visible("1 entry is blank, and scores nothing.")
  tab.click("Undo")
  expect lit_stars(tab, maple) == 4 and tab.is_checked(fourth_star)
  expect ranking_on(tab)[0] == "1 Maple Street 60.5"
}

test "an answer can be cleared, and then fails its must-have" {
  tab = open_tab("/")
  clear(tab, "Cats allowed for Maple Street: Yes", each(ways_to_clear))
  expect tab.count(css(".option-blue [aria-pressed='false']")) == 2
  expect tab.is_visible("Maple Street is ruled out")
  expect ranking_on(tab) == ["1 Harbor Loft 55.0", "2 Garden House 52.0", "3 Corner Studio 47.5"]
}

test "Undo brings back what was cleared, whatever was chosen just before or after" {
  set_time_limit(120s)
  tab = open_tab("/")
  guess = each("Daylight for Maple Street: 2 stars", "Cats allowed for Sky Tower: Yes")
  tab.click(guess)
  guessed = ranking_on(tab)
  clear(tab, guess, each("click", "delete"))
  tab.click(guess)
  expect ranking_on(tab) == guessed
  tab.press("ctrl+z")
  expect tab.is_visible("1 entry is blank, and scores nothing.")
  tab.press("ctrl+z")
  expect ranking_on(tab) == guessed
}

test "the arrow keys and Space still choose stars" {
  tab = open_tab("/")
  tab.press_in(fourth_star, "left")
  expect lit_stars(tab, maple) == 3
  tab.press("delete")
  expect lit_stars(tab, maple) == 0
  tab.press("space")
  expect lit_stars(tab, maple) == 3
}

test "the stars that a must-have asks for can't be cleared" {
  tab = open_tab("/")
  tab.click("Edit Daylight")
  tab.click("It's a must-have")
  clear(tab, "At least: 3 stars", each(ways_to_clear))
  expect tab.is_checked("At least: 3 stars") and tab.count(css("dialog .lit")) == 3
  tab.click("Save")
  expect tab.is_visible("Must be at least 3 stars")
}
