import json
import random
import test_tabs { open_tab }
import ../helpers {
  choose, link_to, listed_on, open_with, question_on, share, type_all_weights, weights,
}
import ../samples { numbered_shelf }

with test_tabs

test "two tabs share their changes, but not which decision is open" {
  (first, second) = (open_tab("/"), open_tab("/"))
  second.type("Rent slider", "72")
  choose(second, "Example: job offers")
  expect weights(first) == [72, 10, 10, 8, 0]
}

test "a reload keeps this tab's decision, after its link has been checked in another" {
  set_time_limit(120s)
  tab = open_tab("/")
  open_tab(share(tab)).close()
  type_all_weights(tab, [4, 3, 2, 1, 0])
  tab.click("Apply")
  tab.reload()
  expect weights(tab) == [40, 30, 20, 10, 0]

  other = open_tab("/")
  choose(other, "Example: job offers")
  for _ in 0..2 {
    for either in [tab, other] { either.reload() }
    expect weights(tab) == [40, 30, 20, 10, 0]
    expect question_on(other) == "Which job offer should I accept?"
  }
}

test "whatever three tabs open or delete, a reload changes none, and a new tab has the latest" {
  set_time_limit(10m)
  var dice = random.new(u32(each(0..2)))
  var tabs = [open_with(json.encode(numbered_shelf(9))), open_tab("/"), open_tab("/")]
  var latest = question_on(tabs[0])
  for turn in 0..12 {
    at = dice.below(3)
    tab = tabs[at]
    move = dice.below(4)
    match move {
      0 => {
        listed = listed_on(tab)
        choose(tab, listed[dice.below(listed.size)])
      }
      1 => {
        var shared = examples.blank()
        shared.set_question("Link {turn}")
        tab.visit(link_to(shared))
      }
      2 => {
        choose(tab, "Delete this decision")
        tab.click("Delete")
      }
      else => {
        tab.close()
        tabs[at] = open_tab("/")
      }
    }

    if move < 3 { latest = question_on(tab) }
    expect question_on(tabs[at]) == latest
    reloaded = tabs[dice.below(3)]
    before = question_on(reloaded)
    reloaded.reload()
    expect question_on(reloaded) == before
  }
}

test "a hidden tab keeps the decision that took the place of its deleted one" {
  set_time_limit(120s)
  (tab, other) = (open_with(json.encode(numbered_shelf(3))), open_tab("/"))
  tab.hide()
  choose(other, "Delete this decision")
  other.click("Delete")
  choose(other, "Number 1")
  tab.reload()
  expect question_on(tab) == "Number 2"
}

test "a reload opens the latest decision if the tab's own was deleted while it slept" {
  var kept = numbered_shelf(3)
  tab = open_with(json.encode(kept))
  kept.delete(0)
  kept.last_opened = 1
  tab.store(:unsent, "decisions", json.encode(kept), is_heard: false)
  tab.reload()
  expect question_on(tab) == "Number 1"
}
