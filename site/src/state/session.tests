import json
import random
import test_tabs { BrowserTab, TabStorageArea, css, open_tab, role }
import ../examples
import ../helpers {
  choose, enter, link_to, ranking_on, saved_text, share, type_all_weights, verdict_on, weights,
}
import ../shelves { Shelf }

with test_tabs

test "a decision can be made from scratch, and is there after a reload" {
  tab = open_tab("/")
  tab.click("New decision")
  expect tab.is_focused("Your question") and verdict_on(tab)[0] == "Nothing to compare yet"
  tab.type("Your question", "Which bike?")
  tab.type("Name of option 1", "Racer")
  enter(tab, "Cost for Racer", "900")
  enter(tab, "Cost for Option B", "400")
  tab.click("Gut feeling for Racer: 5 stars")
  tab.click("Gut feeling for Option B: 3 stars")
  tab.reload()
  expect tab.value("Your question") == "Which bike?"
  expect verdict_on(tab)
    == ["Option B wins by 25.0 points", "Lower the weight of Cost from 50 to 33, and Racer wins."]
}

test "each decision keeps its own weights, and an untouched one isn't added twice" {
  tab = open_tab("/")
  tab.type("Rent slider", "72")
  for _ in 0..2 { choose(tab, "Example: job offers") }
  expect ranking_on(tab) == ["1 Tiny Rocket 62.5", "2 Northwind Bank 60.3", "3 City Archive 42.5"]
  tab.click("My decisions")
  expect tab.count(role(:menuitemradio)) == 2
  tab.click(role(:menuitemradio, "Which apartment should we take?"))
  expect weights(tab) == [72, 10, 10, 8, 0]
}

test "deleting asks first, and the last decision gives way to a blank one" {
  tab = open_tab("/")
  choose(tab, "Delete this decision")
  tab.click("Cancel")
  expect tab.value("Your question") == "Which apartment should we take?"
  choose(tab, "Delete this decision")
  tab.click("Delete")
  tab.click("My decisions")
  expect tab.texts(role(:menuitemradio)) == ["Untitled decision"]
}

test "two tabs share their changes, but not which decision is open" {
  (first, second) = (open_tab("/"), open_tab("/"))
  second.type("Rent slider", "72")
  choose(second, "Example: job offers")
  expect weights(first) == [72, 10, 10, 8, 0]
}

test "a form stays with its criterion when another tab removes an earlier one" {
  (first, second) = (open_tab("/"), open_tab("/"))
  first.click("Edit Space")
  first.type("Name", "Room")
  second.click("Edit Rent")
  second.click("Remove")
  first.click("Save")
  expect first.texts(css(".weight h3")) == ["Commute", "Room", "Daylight", "Cats allowed"]
}

test "saved weights that don't total 100 aren't used" {
  tab = open_tab("/")
  tab.click("Lock Rent")
  rewrite_save(tab, `"percent":30`, `"percent":31`)
  tab.reload()
  expect weights(tab) == [30, 25, 25, 20, 0]
  expect tab.has_text(css("main > .alert"), "couldn't be read")
}

test "criteria that an earlier release saved under one name can each be edited" {
  tab = open_tab("/")
  tab.click("Lock Rent")
  rewrite_save(tab, `"stet_version":2,`, "")
  rewrite_save(tab, "Space", "Rent")
  tab.reload()
  tab.click("Edit Rent again")
  expect tab.value("Unit") == "sq ft"
}

test "a whole slide is one step to undo, and so is a whole name" {
  tab = open_tab("/")
  for position in [40, 60, 72] { tab.type("Rent slider", "{position}") }
  for name in ["E", "El", "Elm"] { tab.type("Name of option 1", name) }
  tab.click("Undo")
  expect tab.value("Name of option 1") == "Maple Street" and weights(tab) == [72, 10, 10, 8, 0]
  tab.press_in("Rent slider", "ctrl+z")
  expect weights(tab) == [30, 25, 25, 20, 0] and tab.is_disabled("Undo")
  tab.press("ctrl+shift+z")
  expect weights(tab) == [72, 10, 10, 8, 0]
}

test "a removed option comes back with its entries" {
  tab = open_tab("/")
  tab.click("Remove Maple Street")
  tab.click("Undo")
  expect ranking_on(tab)[0] == "1 Maple Street 60.5"
}

test "Undo never reaches into another decision, or over another tab's work" {
  (first, second) = (open_tab("/"), open_tab("/"))
  first.click("Try it")
  expect first.is_enabled("Undo")
  second.click("Lock Space")
  expect first.is_disabled("Undo")
  choose(second, "Example: job offers")
  expect second.is_disabled("Undo")
  second.click("Try it")
  choose(second, "Delete this decision")
  second.click("Delete")
  expect second.is_disabled("Undo")
}

test "a removed option can be brought back after another tab has opened another decision" {
  (tab, other) = (open_tab("/"), open_tab("/"))
  tab.click("Remove Maple Street")
  choose(other, "Example: job offers")
  expect tab.is_enabled("Undo")
  tab.click("Undo")
  expect ranking_on(tab)[0] == "1 Maple Street 60.5"
}

test "nothing that another tab does to other decisions disturbs this one" {
  set_time_limit(120s)
  (tab, other) = (open_tab("/"), open_tab("/"))

  // This tab may have chosen its decision, or been left with it.
  if each(true, false) {
    choose(other, "Delete this decision")
    other.click("Delete")
  }

  tab.type("Your question", "Mine")
  for control in [
    "My decisions", "Example: job offers", "Try it", "Undo", "New decision", "Add an option",
    "My decisions", "Delete this decision", "Delete",
  ] {
    other.click(control)
    expect tab.value("Your question") == "Mine" and tab.is_enabled("Undo")
  }
}

test "the warning about unreadable decisions outlasts the first save" {
  tab = open_tab("/")
  tab.store(each(test_tabs.TabStorageArea.local, :unsent), "decisions", "damaged")
  tab.close()
  later = open_tab(each(link_to(examples.job_offers()), "/"))
  later.click("Try it")
  expect later.texts(css("main > .alert")).any(text => text.contains("couldn't be read"))
}

// A test can't kill its browser, so this asks for the one area that Stet keeps through a crash.
test "an edit is saved where a crash can't take it" {
  tab = open_tab("/")
  tab.type("Your question", "Which bike?")
  expect (saved_text(tab) else "").contains("Which bike?")
}

test "decisions that an earlier release saved are all carried over, and only once" {
  var bikes = examples.blank()
  bikes.set_question("Which bike?")
  var kept = Shelf(bikes)
  kept.last_opened = kept.add(examples.job_offers())
  tab = open_with(json.encode(kept), area: :local)
  tab.type("Salary slider", "5")
  tab.reload()
  expect tab.value("Salary weight") == "5"
  choose(tab, "Delete this decision")
  tab.click("Delete")
  tab.reload()
  tab.click("My decisions")
  expect tab.texts(role(:menuitemradio)) == ["Which bike?"]
}

fn listed_on(tab: BrowserTab) -> List<Text> {
  tab.click("My decisions")
  titles = tab.texts(role(:menuitemradio))
  tab.press("escape")
  titles
}

fn warning_on(tab: BrowserTab) -> Text { tab.texts(css("main > .alert")).join(" ") }

// Replaces some of the saved text, as damage or an earlier release would.
fn rewrite_save(tab: BrowserTab, was: Str, now: Str) {
  text = saved_text(tab) else panic("nothing was saved")
  tab.store(:unsent, "decisions", text.replace(was, now))
}

// The slot's ".replaced" doesn't count, since a later save may overwrite it.
fn is_in_the_browser(tab: BrowserTab, text: Str) -> Bool {
  [TabStorageArea.local, :unsent].any(area => {
    keys = tab.stored_keys(area).filter(key => not key.ends_with(".replaced"))
    keys.any(key => (tab.stored(area, key) else "").contains(text))
  })
}

test "damaged apartments don't take the bikes with them" {
  tab = open_tab("/")
  tab.click("Lock Rent")
  tab.click("New decision")
  tab.type("Your question", "Which bike?")
  choose(tab, "Which apartment should we take?")
  rewrite_save(tab, `"percent":30`, `"percent":31`)
  tab.reload()
  expect tab.value("Your question") == "Which bike?" and listed_on(tab) == ["Which bike?"]
  expect warning_on(tab) == "1 saved decision couldn't be read, so it isn't listed."
  tab.type("Your question", "Which tandem?")
  tab.reload()
  expect tab.value("Your question") == "Which tandem?" and is_in_the_browser(tab, `"percent":31`)
}

// A text to find in a saved decision, and what to put in its place.
const damages: List<(Text, Text)> = [
  (`"percent":50`, `"percent":51`),
  (`"percent":50`, `"percent":"fifty"`),
  (`"orange"`, `"blue"`),
  (`"Gut feeling"`, `"cost"`),
  (`[null,null]`, `[null]`),
  (`"rating"`, `"mood"`),
  (`"question":`, `"question":"","question":`),
  (`"Option A"`, `["Option A"]`),
  (`"options":`, `"lost":`),
]

// They're numbered from the oldest, and each one's number is its id.
fn numbered_shelf(count: Int) -> Shelf {
  numbered = List.filled_by(count, id => {
    var one = examples.blank()
    one.set_question("Number {id}")
    one
  })

  var made = Shelf(numbered[0])
  for one in numbered[1..] { _ = made.add(one) }
  made
}

test "whichever decisions are damaged, and however, the rest work and no text is lost" {
  set_time_limit(120s)
  seed = each(0..18)
  var dice = random.new(u32(seed))
  var kept = numbered_shelf(dice.below(4) + 2)
  kept.last_opened = dice.below(kept.saved.size)
  var shuffled = copy kept.saved
  dice.shuffle(edit shuffled)
  hit = shuffled[..dice.below(shuffled.size - 1) + 1]
  spared = kept.saved.filter(it => not hit.has(it))

  var text = json.encode(kept), damaged = List<Text>()
  for at, one in hit {
    (was, now) = damages[(seed + at) % damages.size]
    alone = json.encode(one.decision)
    sound = alone[1..]  // On a shelf, its version comes after the brace.
    damaged.push(sound.replace(was, now))
    text = text.replace(sound, damaged[at])
  }

  tab = open_with(text, area: if seed % 2 == 0 { :unsent } else { :local })
  opened = spared.first_where(it => it.id == kept.last_opened) else spared[0]
  expect tab.value("Your question") == opened.decision.question
  expect listed_on(tab) == spared.map(it => it.decision.question)

  tab.type("Your question", "Mine")
  choose(tab, "Example: job offers")
  expect warning_on(tab) == match hit.size {
    1 => "1 saved decision couldn't be read, so it isn't listed."
    count => "{count} saved decisions couldn't be read, so they aren't listed."
  }

  tab.reload()
  titles: List<Text> = spared.map(it => if it == opened { "Mine" } else { "Number {it.id}" })
  expect listed_on(tab) == ["Which job offer should I accept?"] + titles
  for lost in damaged { expect is_in_the_browser(tab, lost) }
}

test "damage to the ids hides no decision, and leaves each to be edited alone" {
  set_time_limit(120s)
  (was, now) = each(
    (`"id":2`, `"id":1`),
    (`"id":1`, `"id":3`),
    (`"id":1`, `"id":9223372036854775807`),
    (`"id":1`, `"id":"one"`),
    (`"next_id":3`, `"next_id":0`),
    (`"next_id"`, `"lost"`),
    (`"last_opened":0`, `"last_opened":"none"`),
  )

  text = json.encode(numbered_shelf(3))
  expect text.contains(was)
  tab = open_tab("/")
  tab.store(:unsent, "decisions", text.replace(was, now))
  tab.reload()
  expect listed_on(tab) == ["Number 2", "Number 1", "Number 0"] and warning_on(tab) == ""
  tab.click("New decision")
  choose(tab, "Number 1")
  tab.type("Your question", "Mine")
  expect listed_on(tab) == ["Untitled decision", "Number 2", "Mine", "Number 0"]
}

test "two tabs both warn of a damaged decision, and each stays with the one that it opened" {
  tab = open_tab("/")
  tab.store(:unsent, "decisions", json.encode(numbered_shelf(3)).replace(`"Number 0"`, "404"))
  other = open_tab("/")
  choose(tab, "Example: job offers")
  expect other.value("Your question") == "Number 2"
  other.type("Your question", "Mine")
  for either in [tab, other] {
    expect listed_on(either) == ["Which job offer should I accept?", "Mine", "Number 1"]
    expect warning_on(either) == "1 saved decision couldn't be read, so it isn't listed."
  }

  tab.reload()
  expect warning_on(tab) == "" and is_in_the_browser(tab, `"question":404`)
}

test "a reload keeps this tab's decision, after its link has been checked in another" {
  set_time_limit(120s)
  tab = open_tab("/")
  open_tab(share(tab)).close()
  type_all_weights(tab, [4, 3, 2, 1, 0])
  tab.click("Apply")
  tab.reload()
  expect weights(tab) == [40, 30, 20, 10, 0]

  other = open_tab("/")
  choose(other, "Example: job offers")
  for _ in 0..2 {
    for either in [tab, other] { either.reload() }
    expect weights(tab) == [40, 30, 20, 10, 0]
    expect other.value("Your question") == "Which job offer should I accept?"
  }
}

// Opens a new tab, in a browser that has already saved this text.
fn open_with(text: Str, area: TabStorageArea = :unsent) -> BrowserTab {
  first = open_tab("/")
  first.store(area, "decisions", text)
  first.close()
  open_tab("/")
}

fn question_on(tab: BrowserTab) -> Text { tab.value("Your question") }

test "whatever three tabs open or delete, a reload changes none, and a new tab has the latest" {
  set_time_limit(10m)
  var dice = random.new(u32(each(0..2)))
  var tabs = [open_with(json.encode(numbered_shelf(9))), open_tab("/"), open_tab("/")]
  var latest = question_on(tabs[0])
  for turn in 0..12 {
    at = dice.below(3)
    tab = tabs[at]
    move = dice.below(4)
    match move {
      0 => {
        listed = listed_on(tab)
        choose(tab, listed[dice.below(listed.size)])
      }
      1 => {
        var shared = examples.blank()
        shared.set_question("Link {turn}")
        tab.visit(link_to(shared))
      }
      2 => {
        choose(tab, "Delete this decision")
        tab.click("Delete")
      }
      else => {
        tab.close()
        tabs[at] = open_tab("/")
      }
    }

    if move < 3 { latest = question_on(tab) }
    expect question_on(tabs[at]) == latest
    reloaded = tabs[dice.below(3)]
    before = question_on(reloaded)
    reloaded.reload()
    expect question_on(reloaded) == before
  }
}

test "a hidden tab keeps the decision that took the place of its deleted one" {
  set_time_limit(120s)
  (tab, other) = (open_with(json.encode(numbered_shelf(3))), open_tab("/"))
  tab.hide()
  choose(other, "Delete this decision")
  other.click("Delete")
  choose(other, "Number 1")
  tab.reload()
  expect question_on(tab) == "Number 2"
}

test "a reload opens the latest decision if the tab's own was deleted while it slept" {
  var kept = numbered_shelf(3)
  tab = open_with(json.encode(kept))
  kept.delete(0)
  kept.last_opened = 1
  tab.store(:unsent, "decisions", json.encode(kept), is_heard: false)
  tab.reload()
  expect question_on(tab) == "Number 1"
}
