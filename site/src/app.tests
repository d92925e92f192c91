import test_tabs { css, open_tab }
import ./amounts { Amount }
import ./criteria { Criterion }
import ./decisions { Decision }
import ./examples
import ./helpers { choose, closest_call_on, enter, notes_on, open_link, ranking_on, verdict_on }

with test_tabs

test "the page opens on an example" {
  tab = open_tab("/")
  expect tab.title() == "Which apartment should we take? · Tipping Point"
}

// README.md walks through this decision.
test "three bikes are ranked, with the weight and the entries that would tip them" {
  set_time_limit(120s)
  tab = open_tab("/")
  tab.click("New decision")
  tab.click("Add an option")
  for option, (name, cost, stars) in [
    ("Racer", "900", "5 stars"),
    ("Tourer", "600", "4 stars"),
    ("Folder", "400", "1 star"),
  ] {
    tab.type("Name of option {option + 1}", name)
    enter(tab, "Cost for {name}", cost)
    tab.click("Gut feeling for {name}: {stars}")
  }

  expect ranking_on(tab) == ["1 Tourer 67.5", "2 Racer 50.0", "2 Folder 50.0"]
  expect verdict_on(tab)
    == ["Tourer wins by 17.5 points", "Raise the weight of Cost from 50 to 66, and Folder wins."]
  expect closest_call_on(tab) == "If Cost for Tourer were $776, Racer and Folder would tie."
  expect tab.texts(css(".ranked.option-blue .closest")) == ["Would win if Cost were $599."]
  tab.click("Try it")
  expect verdict_on(tab)[0] == "Folder wins by 0.9 points" and tab.value("Cost weight") == "66"
  tab.click("Undo")
  tab.click("Wins at $599")
  expect verdict_on(tab)[0] == "Racer wins by 0.3 points"
  tab.click("Put back")
  expect verdict_on(tab)[0] == "Tourer wins by 17.5 points"
}

// It has as many options and criteria as there can be, with long names.
fn largest_decision() -> Decision {
  var decision = examples.apartments()
  decision.set_question(
    "Where should the whole family live for the next ten years, all things considered?"
  )
  for n in 1..=3 {
    decision.add_option("The converted lighthouse on the cape, {n}")
  }

  for n in 1..=11 {
    name = "Distance to the grandparents, route {n}"
    decision.add_criterion(Criterion { name, measure: :less_is_better, unit: "kilometers" })
  }

  for option in 0..8 {
    for at in (if option < 5 { 5 } else { 0 })..16 {
      entry = if at < 5 {
        decision.options[(option + at) % 4].entries[at]
      } else {
        some(Amount.units((option * 37 + at * 11) * (option + at) % 97 * 1500))
      }

      decision.set_entry(option, at, entry)
    }
  }

  decision
}

test "the largest decision fits a phone, a tablet and a laptop" {
  set_time_limit(120s)
  tab = open_link(largest_decision())
  expect ranking_on(tab).size == 7
  for width in [320, 700, 1024] {
    tab.resize(width, 800)
    expect not tab.overflows_horizontally(css("html"))
  }
}

test "the largest decision takes a tap, Ctrl+Z in a box, a double click and a reload" {
  set_time_limit(120s)
  tab = open_link(largest_decision())
  before = ranking_on(tab)
  tab.tap("Rent slider")
  expect tab.value("Rent weight") == "50"
  tab.press_in("Rent for Maple Street", "ctrl+z")
  tab.click("Share")
  tab.double_click("Close")
  choose(open_tab("/"), "Example: job offers")
  tab.reload()
  expect ranking_on(tab) == before
}

test "random clicking and typing never breaks the page" {
  set_time_limit(5m)
  open_tab("/").run_random_steps(300)
}

test "every tooltip is on something that the keyboard can reach, or is a part of one that is" {
  tab = open_tab("/")
  reachable = "button[data-tip], [tabindex='0'][data-tip], [tabindex='0'][data-tip] > [data-tip]"
  expect tab.count(css(reachable)) == tab.count(css("[data-tip]"))
}

test "going back along a wide table never leaves the focus under the options' names" {
  set_time_limit(120s)
  tab = open_link(largest_decision())
  tab.resize(each(900, 1280), 800)
  tab.focus("Distance to the grandparents, route 11 for Maple Street")

  // Each note is a stop too, but the last column's comes after its field.
  for _ in 0..16 + notes_on(tab, "blue")[..15].count(note => note != "") {
    tab.press("shift+tab")
    names = tab.bounding_box(css("td:has(.name-cell.option-blue)"))
    expect tab.bounding_box(css(":focus")).x >= names.x + names.width
  }

  expect tab.is_focused("Rent for Maple Street")
}
