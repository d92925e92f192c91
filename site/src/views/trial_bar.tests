import random
import test_tabs { BrowserTab, css, open_tab }
import ../examples
import ../shelves
import ../helpers {
  choose, enter, lit_stars, notes_on, open_without_toast, ranking_on, saved_text, share, verdict_on,
  weights,
}

with test_tabs

const trying_rent = "Trying $2,160 as Rent for Harbor Loft, instead of $2,450."
const rent = "Rent for Harbor Loft"
const studio = "pink"

fn bar_on(tab: BrowserTab) -> Text { tab.texts(css(".trial-bar p")).join("") }

fn with_rent_tried() -> BrowserTab {
  tab = open_tab("/")
  tab.click("Wins at $2,160")
  tab
}

test "a trial shows everywhere on the page, and a weight that's set meanwhile is real" {
  set_time_limit(120s)
  tab = with_rent_tried()
  expect bar_on(tab) == trying_rent and verdict_on(tab)[0] == "Harbor Loft wins by a hair"
  expect tab.texts(css(".span"))[0] == "$2,160 → $1,450"
  expect tab.value(css(".tried input")) == "$2,160"
    and notes_on(tab, "orange")[0] == "Loses at $2,161"
  expect tab.count(css(".entry-note button:enabled")) == 0

  enter(tab, "Rent weight", "22")
  link = share(tab)
  for other in [open_tab("/"), open_tab(link, browser: "a friend's"), open_tab(link)] {
    expect other.value("Rent weight") == "22" and other.value(rent) == "$2,450"
    expect bar_on(other) == "" and bar_on(tab) == trying_rent
  }

  tab.click("Put back")
  expect tab.value(rent) == "$2,450" and weights(tab) == [22, 28, 28, 22, 0]
  expect verdict_on(tab)[0] == "Harbor Loft wins by 0.1 points" and tab.count(css(".tried")) == 0
  tab.click("Undo")
  expect weights(tab) == [30, 25, 25, 20, 0] and tab.value(rent) == "$2,450"
  expect tab.is_disabled("Undo")
}

test "Undo and a reload end a trial, and Keep makes it an edit" {
  tab = open_tab("/")
  tab.click("Wins at 5 stars")
  expect verdict_on(tab)[0] == "Corner Studio wins by 2.0 points" and lit_stars(tab, studio) == 5
  tab.press("ctrl+z")
  expect lit_stars(tab, studio) == 2 and bar_on(tab) == ""
  expect tab.is_disabled("Undo") and tab.is_disabled("Redo")
  tab.click("Wins at 5 stars")
  tab.reload()
  expect lit_stars(tab, studio) == 2 and bar_on(tab) == ""
  tab.click("Wins at 5 stars")
  tab.click("Keep")
  expect lit_stars(tab, studio) == 5 and bar_on(tab) == ""
  tab.click("Undo")
  expect lit_stars(tab, studio) == 2
  tab.click("Redo")
  expect lit_stars(tab, studio) == 5
  tab.reload()
  expect lit_stars(tab, studio) == 5
}

test "typing another entry puts the trial back first" {
  tab = open_tab("/")
  tab.click("Wins if yes")
  expect verdict_on(tab)[0] == "Sky Tower wins by 13.8 points"
  expect bar_on(tab) == "Trying yes as Cats allowed for Sky Tower, instead of no."
  enter(tab, "Commute for Maple Street", "26.5")
  expect bar_on(tab) == "" and tab.is_visible("Sky Tower is ruled out")
  expect tab.value("Commute for Maple Street") == "26.5 min"
  expect verdict_on(tab)[0] == "Maple Street wins by 5.2 points"
}

test "a blank can be tried, and keeping it is a step apart from clearing it" {
  tab = open_tab("/")
  enter(tab, rent, "")
  tab.click(css("td:nth-child(2) .option-orange .entry-note button"))
  expect bar_on(tab) == "Trying $2,160 as Rent for Harbor Loft, instead of a blank."
  tab.click("Keep")
  tab.click("Undo")
  expect tab.value(rent) == ""
}

test "a trial outlasts each way of changing a weight or a lock" {
  tab = with_rent_tried()
  tab.type("Space slider", "40")
  tab.click("Try it")
  tab.click("Lock Commute")
  expect bar_on(tab) == trying_rent
  changed = weights(tab)
  tab.click("Undo")
  expect bar_on(tab) == "" and weights(tab) == changed and tab.is_disabled("Commute slider")
  tab.reload()
  expect weights(tab) == changed and tab.value(rent) == "$2,450"
}

test "a trial that's put back leaves Redo as it was, and Redo puts one back" {
  tab = open_tab("/")
  tab.click("Lock Rent")
  tab.click("Undo")
  tab.click("Wins at $2,160")
  tab.click("Put back")
  tab.click("Wins at $2,160")
  tab.click("Redo")
  expect bar_on(tab) == "" and tab.is_disabled("Rent slider") and tab.value(rent) == "$2,450"
}

test "any other edit puts a trial back, even one that changes nothing" {
  set_time_limit(120s)
  tab = with_rent_tried()
  for control in each<List<Text>>(
    ["Add an option"],
    ["Remove Maple Street"],
    ["Edit Space", "Save"],
    ["Edit Space", "Remove"],
    ["Daylight for Harbor Loft: 1 star"],
    ["New decision", "My decisions", "Which apartment should we take?"],
    ["My decisions", "Delete this decision", "Delete", "My decisions", "Example: apartments"],
  ) {
    tab.click(control)
  }

  expect bar_on(tab) == "" and tab.value(rent) == "$2,450"
}

test "another tab ends a trial by changing this decision, and in no other way" {
  set_time_limit(120s)
  (tab, other) = (open_tab("/"), open_tab("/"))
  tab.click("Wins if yes")
  for control in ["My decisions", "Example: job offers", "Try it"] { other.click(control) }
  choose(other, "Which apartment should we take?")
  expect bar_on(tab) != "" and other.is_visible("Sky Tower is ruled out")
  for control in each<List<Text>>(
    ["Lock Rent"],
    ["Remove Sky Tower"],
    ["Edit Cats allowed", "Remove"],
    ["My decisions", "Delete this decision", "Delete"],
  ) {
    other.click(control)
  }

  expect bar_on(tab) == "" and ranking_on(tab) == ranking_on(other)
}

test "a mistake or Escape in the tried field goes back to the real entry" {
  tab = with_rent_tried()
  if each(true, false) {
    enter(tab, rent, "lots")
    expect tab.is_visible("Not a number. Still $2,450.")
  } else {
    tab.type(rent, "2000")
    tab.press("escape")
  }

  expect bar_on(tab) == ""
  tab.reload()
  expect tab.value(rent) == "$2,450"
}

test "a click on the tried stars sets that many, and never clears the real ones" {
  tab = open_tab("/")
  tab.click("Wins at 5 stars")
  star = "Daylight for Corner Studio: {each(2, 3, 5)} stars"
  tab.click(star)
  expect bar_on(tab) == "" and tab.is_checked(star)
}

test "the keyboard goes from a note to the bar, and then back to that entry" {
  set_time_limit(120s)
  tab = open_tab("/")
  tab.press_in(rent, "tab")
  tab.press(each("enter", "space"))
  expect bar_on(tab) == trying_rent
  (keys, note) = each<(List<Text>, Text)>(
    (["tab", "enter"], "Loses at $2,161"),
    (["tab", "tab", "enter"], "Wins at $2,160"),
    (["ctrl+z"], "Wins at $2,160"),
  )

  for key in keys { tab.press(key) }
  expect bar_on(tab) == "" and tab.is_focused(note)
}

test "the bar stays in view, and putting back by pointer doesn't scroll the page" {
  set_time_limit(120s)
  tab = open_tab("/")
  width = each(320, 1280)
  tab.resize(width, 700)
  tab.click("Wins at $2,160")
  tab.click("Lock Rent")
  (bar, lock) = (tab.bounding_box(css(".trial-bar")), tab.bounding_box("Lock Rent"))
  expect 0.0 < bar.x and bar.x + bar.width < F64(width)
  expect 500.0 < bar.y and bar.y + bar.height < 700.0
  tab.click("Put back")
  expect (tab.bounding_box("Lock Rent").y - lock.y).abs() < 1.0
}

// Leaves the note's lower edge this far above the foot of the window.
fn scroll_to_foot(tab: BrowserTab, note: Str, window_height: Int, gap: F64 = 0.0) {
  tab.hover(note)
  box = tab.bounding_box(note)
  tab.scroll_by(note, 0.0, box.y + box.height + gap - F64(window_height))
  expect (tab.bounding_box(note).y + box.height + gap - F64(window_height)).abs() < 1.0
}

fn expect_entry_and_bar_in_view(tab: BrowserTab, width: Int, height: Int) {
  bar = tab.bounding_box(css(".trial-bar"))
  for part in [".tried", ".tried > strong", ".trial-bar"] {
    box = tab.bounding_box(css(part))
    expect 0.0 <= box.x and box.x + box.width <= F64(width)
    expect 0.0 <= box.y and box.y + box.height <= F64(height)
    expect part == ".trial-bar" or not box.overlaps(bar)
  }
}

test "a note at the foot of the window leaves its entry and the whole bar in view" {
  set_time_limit(4m)
  tab = open_tab("/")
  width = each(1280, 390)
  tab.resize(width, 800)
  scroll_to_foot(tab, "Wins at $2,160", 800, gap: each(0.0, 45.0))
  if each(true, false) {
    tab.click("Wins at $2,160")
  } else {
    tab.press_in(rent, "tab")
    tab.press("enter")
  }

  expect bar_on(tab) == trying_rent
  expect_entry_and_bar_in_view(tab, width, 800)
}

test "so does one in the last row, whose long name makes the bar tall" {
  set_time_limit(120s)
  var decision = examples.apartments()
  decision.rename_option(4, "The converted lighthouse on the far cape")
  tab = open_without_toast(decision)
  tab.resize(320, 568)
  scroll_to_foot(tab, "Wins if yes", 568)
  tab.click("Wins if yes")
  expect_entry_and_bar_in_view(tab, 320, 568)
}

test "an entry that's beside the bar stays where it is" {
  set_time_limit(120s)
  tab = open_tab("/")
  tab.resize(1280, 800)
  scroll_to_foot(tab, "Wins if yes", 800)
  before = tab.bounding_box("Cats allowed for Sky Tower: Yes")
  tab.click("Wins if yes")
  expect (tab.bounding_box("Cats allowed for Sky Tower: Yes").y - before.y).abs() < 0.1
  expect not tab.bounding_box(css(".tried")).overlaps(tab.bounding_box(css(".trial-bar")))
}

test "a double click on a note doesn't press the stars that are scrolled under the pointer" {
  set_time_limit(120s)
  tab = open_tab("/")
  tab.resize(1280, 800)
  scroll_to_foot(tab, "Wins at 5 stars", 800, gap: 25.0)
  tab.point_at("Wins at 5 stars", 75.0, 7.0)
  tab.double_click("Wins at 5 stars")
  expect lit_stars(tab, studio) == 5 and tab.is_checked("Daylight for Sky Tower: 5 stars")
  expect_entry_and_bar_in_view(tab, 1280, 800)
}

test "whatever is pressed in two tabs, no tried amount is saved or shown in the other" {
  set_time_limit(5m)
  var dice = random.new(u32(each(0..2)))
  tabs = [open_tab("/"), open_tab("/")]
  tabs[0].click("Lock Cats allowed")
  var trials = 0
  for _ in 0..30 {
    turn = dice.below(2)
    (tab, other) = (tabs[turn], tabs[1 - turn])
    if bar_on(tab) == "" {
      (option, at) = (dice.below(5), dice.below(5))
      note = css("tr:nth-child({option + 1}) td:nth-child({at + 2}) .entry-note button")
      if tab.count(note) == 0 { continue }
      tab.click(note)
      trials += 1
    }

    match dice.below(6) {
      0 => tab.type("Rent slider", "{dice.below(101)}")
      1 => tab.click("Lock Space")
      2 => tab.press("ctrl+z")
      3 => tab.press("ctrl+shift+z")
      4 => tab.type("Your question", "Number {dice.below(100)}")
      else => {}
    }

    shelf = shelves.read(saved_text(tab) else "") else panic("nothing was saved")
    expect shelf.saved[0].decision.options == examples.apartments().options
    expect other.count(css(".tried")) == if bar_on(other) == "" { 0 } else { 1 }
  }

  expect trials > 5
}
