import json
import random
import test_tabs { BrowserTab, TabStorageArea, css, open_tab, role }
import ../helpers { choose, link_to, listed_on, open_with, question_on, saved_text, weights }
import ../samples { numbered_shelf }

with test_tabs

fn warning_on(tab: BrowserTab) -> Text { tab.texts(css("main > .alert")).join(" ") }

// Replaces some of the saved text, as damage or an earlier release would.
fn rewrite_save(tab: BrowserTab, was: Str, now: Str) {
  text = saved_text(tab) else panic("nothing was saved")
  tab.store(:unsent, "decisions", text.replace(was, now))
}

// The slot's ".replaced" doesn't count, since a later save may overwrite it.
fn is_in_the_browser(tab: BrowserTab, text: Str) -> Bool {
  [TabStorageArea.local, :unsent].any(area => {
    keys = tab.stored_keys(area).filter(key => not key.ends_with(".replaced"))
    keys.any(key => (tab.stored(area, key) else "").contains(text))
  })
}

// A text to find in a saved decision, and what to put in its place.
const damages: List<(Text, Text)> = [
  (`"percent":50`, `"percent":51`),
  (`"percent":50`, `"percent":"fifty"`),
  (`"orange"`, `"blue"`),
  (`"Gut feeling"`, `"cost"`),
  (`[null,null]`, `[null]`),
  (`"rating"`, `"mood"`),
  (`"question":`, `"question":"","question":`),
  (`"Option A"`, `["Option A"]`),
  (`"options":`, `"lost":`),
]

// A test can't kill its browser, so this asks for the one area that Stet keeps through a crash.
test "an edit is saved where a crash can't take it" {
  tab = open_tab("/")
  tab.type("Your question", "Which bike?")
  expect (saved_text(tab) else "").contains("Which bike?")
}

test "decisions that an earlier release saved are all carried over, and only once" {
  var bikes = examples.blank()
  bikes.set_question("Which bike?")
  var kept = Shelf(bikes)
  kept.last_opened = kept.add(examples.job_offers())
  tab = open_with(json.encode(kept), area: :local)
  tab.type("Salary slider", "5")
  tab.reload()
  expect tab.value("Salary weight") == "5"
  choose(tab, "Delete this decision")
  tab.click("Delete")
  tab.reload()
  tab.click("My decisions")
  expect tab.texts(role(:menuitemradio)) == ["Which bike?"]
}

test "criteria that an earlier release saved under one name can each be edited" {
  tab = open_tab("/")
  tab.click("Lock Rent")
  rewrite_save(tab, `"stet_version":2,`, "")
  rewrite_save(tab, "Space", "Rent")
  tab.reload()
  tab.click("Edit Rent again")
  expect tab.value("Unit") == "sq ft"
}

test "saved weights that don't total 100 aren't used" {
  tab = open_tab("/")
  tab.click("Lock Rent")
  rewrite_save(tab, `"percent":30`, `"percent":31`)
  tab.reload()
  expect weights(tab) == [30, 25, 25, 20, 0]
  expect tab.has_text(css("main > .alert"), "couldn't be read")
}

test "the warning about unreadable decisions outlasts the first save" {
  tab = open_tab("/")
  tab.store(each(test_tabs.TabStorageArea.local, :unsent), "decisions", "damaged")
  tab.close()
  later = open_tab(each(link_to(examples.job_offers()), "/"))
  later.click("Try it")
  expect later.texts(css("main > .alert")).any(text => text.contains("couldn't be read"))
}

test "damaged apartments don't take the bikes with them" {
  tab = open_tab("/")
  tab.click("Lock Rent")
  tab.click("New decision")
  tab.type("Your question", "Which bike?")
  choose(tab, "Which apartment should we take?")
  rewrite_save(tab, `"percent":30`, `"percent":31`)
  tab.reload()
  expect question_on(tab) == "Which bike?" and listed_on(tab) == ["Which bike?"]
  expect warning_on(tab) == "1 saved decision couldn't be read, so it isn't listed."
  tab.type("Your question", "Which tandem?")
  tab.reload()
  expect question_on(tab) == "Which tandem?" and is_in_the_browser(tab, `"percent":31`)
}

test "whichever decisions are damaged, and however, the rest work and no text is lost" {
  set_time_limit(120s)
  seed = each(0..18)
  var dice = random.new(u32(seed))
  var kept = numbered_shelf(dice.below(4) + 2)
  kept.last_opened = dice.below(kept.saved.size)
  var shuffled = copy kept.saved
  dice.shuffle(edit shuffled)
  hit = shuffled[..dice.below(shuffled.size - 1) + 1]
  spared = kept.saved.filter(it => not hit.has(it))

  var text = json.encode(kept), damaged = List<Text>()
  for at, one in hit {
    (was, now) = damages[(seed + at) % damages.size]
    alone = json.encode(one.decision)
    sound = alone[1..]  // On a shelf, its version comes after the brace.
    damaged.push(sound.replace(was, now))
    text = text.replace(sound, damaged[at])
  }

  tab = open_with(text, area: if seed % 2 == 0 { :unsent } else { :local })
  opened = spared.first_where(it => it.id == kept.last_opened) else spared[0]
  expect question_on(tab) == opened.decision.question
  expect listed_on(tab) == spared.map(it => it.decision.question)

  tab.type("Your question", "Mine")
  choose(tab, "Example: job offers")
  expect warning_on(tab) == match hit.size {
    1 => "1 saved decision couldn't be read, so it isn't listed."
    count => "{count} saved decisions couldn't be read, so they aren't listed."
  }

  tab.reload()
  titles: List<Text> = spared.map(it => if it == opened { "Mine" } else { "Number {it.id}" })
  expect listed_on(tab) == ["Which job offer should I accept?"] + titles
  for lost in damaged { expect is_in_the_browser(tab, lost) }
}

test "damage to the ids hides no decision, and leaves each to be edited alone" {
  set_time_limit(120s)
  (was, now) = each(
    (`"id":2`, `"id":1`),
    (`"id":1`, `"id":3`),
    (`"id":1`, `"id":9223372036854775807`),
    (`"id":1`, `"id":"one"`),
    (`"next_id":3`, `"next_id":0`),
    (`"next_id"`, `"lost"`),
    (`"last_opened":0`, `"last_opened":"none"`),
  )

  text = json.encode(numbered_shelf(3))
  expect text.contains(was)
  tab = open_tab("/")
  tab.store(:unsent, "decisions", text.replace(was, now))
  tab.reload()
  expect listed_on(tab) == ["Number 2", "Number 1", "Number 0"] and warning_on(tab) == ""
  tab.click("New decision")
  choose(tab, "Number 1")
  tab.type("Your question", "Mine")
  expect listed_on(tab) == ["Untitled decision", "Number 2", "Mine", "Number 0"]
}

test "two tabs both warn of a damaged decision, and each stays with the one that it opened" {
  tab = open_tab("/")
  tab.store(:unsent, "decisions", json.encode(numbered_shelf(3)).replace(`"Number 0"`, "404"))
  other = open_tab("/")
  choose(tab, "Example: job offers")
  expect question_on(other) == "Number 2"
  other.type("Your question", "Mine")
  for either in [tab, other] {
    expect listed_on(either) == ["Which job offer should I accept?", "Mine", "Number 1"]
    expect warning_on(either) == "1 saved decision couldn't be read, so it isn't listed."
  }

  tab.reload()
  expect warning_on(tab) == "" and is_in_the_browser(tab, `"question":404`)
}
