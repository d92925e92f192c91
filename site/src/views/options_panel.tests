import test_tabs { BrowserTab, css, open_tab }
import ../helpers { enter, ranking_on, verdict_on }

with test_tabs

test "the table shows each entry with its place on the scale" {
  tab = open_tab("/")
  expect tab.value("Space for Garden House") == "1,000 sq ft"
  expect tab.texts(css(".option-blue .points")) == ["55", "60", "56", "75", "100"]
  expect tab.texts(css(".option-pink .points")) == ["100", "50", "0", "25", "100"]
  expect tab.texts(css(".option-yellow .danger")) == ["Fails the must-have"]
  bar = css("td:nth-child(2) .option-blue .meter span")
  expect (tab.attribute(bar, "style") else "").contains("width: 55%")
}

test "a number, a rating and a yes each change the ranking" {
  tab = open_tab("/")
  enter(tab, "Rent for Maple Street", "2.2k")
  expect tab.value("Rent for Maple Street") == "$2,200"
  expect ranking_on(tab)[..3]
    == ["1 Harbor Loft 55.0", "2 Garden House 52.0", "3 Maple Street 51.5"]
  tab.click("Daylight for Garden House: 5 stars")
  expect ranking_on(tab)[0] == "1 Garden House 57.0"
  tab.click("Cats allowed for Sky Tower: Yes")
  expect ranking_on(tab)[0] == "1 Sky Tower 74.3"
}

test "a winner that goes a cent over a must-have leaves the ranking and every track" {
  tab = open_tab("/")
  expect tab.count(css(".track .option-blue")) > 0
  enter(tab, "Rent for Maple Street", "2600.01")
  expect tab.is_visible("Rent: $2,600.01, but it must be at most $2,600.")
  expect ranking_on(tab).size == 3 and tab.count(css(".track .option-blue")) == 0
}

test "a typing mistake changes nothing, and can be corrected or left" {
  tab = open_tab("/")
  tab.type("Commute for Maple Street", "2")
  enter(tab, "Commute for Maple Street", "2,5")
  expect tab.is_visible("Not a number. Still 26 min.")
  tab.type("Rent slider", "31")
  expect tab.value("Commute for Maple Street") == "2,5"
  tab.press_in("Commute for Maple Street", "escape")
  expect tab.value("Commute for Maple Street") == "26 min"
  expect tab.count(css(".entry-cell small")) == 0
}

test "an entry can be cleared, and the summary warns of it" {
  tab = open_tab("/")
  enter(tab, "Commute for Maple Street", "")
  expect ranking_on(tab)[3] == "4 Maple Street 45.5"
  expect tab.is_visible("1 entry is blank, and scores nothing.")
}

test "an option that's worse on everything is pointed out" {
  tab = open_tab("/")
  enter(tab, "Rent for Corner Studio", "2000")
  expect tab.texts(css(".ranked.option-pink small"))
    == ["Maple Street matches or beats it on everything."]
}

test "a new option is ready to be named, and there can be eight" {
  tab = open_tab("/")
  tab.click("Add an option")
  expect tab.is_focused("Name of option 6") and tab.is_visible("The violet one is ruled out")
  tab.type("Name of option 6", "Houseboat")
  expect tab.is_visible("Houseboat is ruled out")
  for _ in 0..2 { tab.click("Add an option") }
  expect tab.is_disabled("Add an option")
}

test "the options can all be removed" {
  tab = open_tab("/")
  for name in ["Maple Street", "Garden House", "Corner Studio"] { tab.click("Remove {name}") }
  expect verdict_on(tab) == ["Harbor Loft wins", "It's the only option in the running."]
  tab.click("Remove Harbor Loft")
  expect verdict_on(tab)[0] == "Nothing wins"
  tab.click("Remove Sky Tower")
  expect tab.is_visible("There are no options yet.")
}

test "a number that's typed key by key isn't disturbed, and is one step to undo" {
  tab = open_tab("/")
  tab.type("Rent for Maple Street", "")
  for key in ["2", ",", "2", "0", "0"] { tab.press(key) }
  expect tab.value("Rent for Maple Street") == "2,200"
    and ranking_on(tab)[2] == "3 Maple Street 51.5"
  tab.click("Undo")
  expect tab.value("Rent for Maple Street") == "$1,900" and tab.is_disabled("Undo")
}

test "nothing moves under a click that follows typing" {
  tab = open_tab("/")
  tab.click("New decision")
  tab.type("Cost for Option A", each("900", "lots"))
  star = "Gut feeling for Option B: 5 stars"
  tab.hover(star)
  aimed_at = tab.bounding_box(star).y
  tab.click(star)
  expect tab.is_checked(star) and tab.bounding_box(star).y == aimed_at
}

test "the largest and smallest numbers share a scale" {
  tab = open_tab("/")
  enter(tab, "Space for Maple Street", "9,000,000,000,000,000")
  enter(tab, "Space for Harbor Loft", "-9,000,000,000,000,000")
  expect tab.texts(css("td:nth-child(4) .points")) == ["100", "0", "50", "50"]
}

test "money that isn't whole shows its cents, and other units don't" {
  tab = open_tab("/")
  for (typed, shown) in [("1850.5", "$1,850.50"), ("0.125", "$0.125"), ("1900.00", "$1,900")] {
    enter(tab, "Rent for Maple Street", typed)
    expect tab.value("Rent for Maple Street") == shown
  }

  enter(tab, "Commute for Maple Street", "26.5")
  expect tab.value("Commute for Maple Street") == "26.5 min"
}

test "a number with four decimals is refused for that reason" {
  tab = open_tab("/")
  enter(tab, "Rent for Maple Street", "1.2345")
  expect tab.texts(css(".entry-cell small")) == ["At most three decimals. Still $1,900."]
  enter(tab, "Rent for Maple Street", "abc")
  expect tab.texts(css(".entry-cell small")) == ["Not a number. Still $1,900."]
}

fn add_shed(tab: BrowserTab) {
  tab.click("Add an option")
  tab.type("Name of option 6", "Shed")
  for (name, text) in [("Rent", "$2,600"), ("Commute", "120 min"), ("Space", "500 sq ft")] {
    enter(tab, "{name} for Shed", text)
  }

  tab.click("Daylight for Shed: 1 star")
  tab.click("Cats allowed for Shed: Yes")
}

test "a hopeless option reorders the others, unless the scales were already wide enough for it" {
  set_time_limit(120s)
  four: List<Text> = [
    "1 Garden House 70.3",
    "2 Maple Street 68.6",
    "3 Harbor Loft 58.9",
    "4 Corner Studio 55.5",
  ]

  tab = open_tab("/")
  add_shed(tab)
  expect ranking_on(tab) == four + ["5 Shed 0.0"]

  widened = open_tab("/", browser: "fresh")
  for (name, end) in [("Rent", "2600"), ("Commute", "120")] {
    widened.click("Edit {name}")
    enter(widened, "Scale to", end)
  }

  expect ranking_on(widened) == four
  add_shed(widened)
  expect ranking_on(widened) == four + ["5 Shed 0.0"]
}
