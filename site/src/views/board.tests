import random
import test_tabs { css, open_tab }
import ../exact_model
import ../examples
import ../helpers { enter, open_link, verdict_on }
import ../notes
import ../samples
import ../wording

with test_tabs

// This runs the page's own JavaScript, which no proof reads, on amounts too large for a float.
test "the summary, the ranking and the sliders all agree with the exact model" {
  set_time_limit(120s)
  seed = each(0..16)
  decision = samples.decision(seed + 1, 8 - seed % 4, u32(seed))
  tab = open_link(decision)
  weights = decision.weights.all
  shares = exact_model.shares(decision)
  [headline, detail] = verdict_on(tab) else panic("the summary has two parts")

  for i, place in exact_model.places(shares, weights) {
    option = decision.options[i]
    shown = tab.texts(css(".ranked.option-{option.color.name} .place"))
    expect shown.join("") == (place.map(number => "{number}") else "")
    expect headline.contains(option.name) == (place == some(1))
  }

  for at in 0..weights.size {
    // A locked slider shows what it would do if it were unlocked.
    var unlocked = copy decision
    unlocked.set_lock(at, false)
    track = exact_model.track(unlocked, at)
    var bands = 0
    for position, won in track {
      if position > 0 and track[position - 1] == won { continue }
      bands += 1
      stripe = ".weight:nth-of-type({at + 1}) .band:nth-child({bands}) .stripe"
      expect tab.count(css(stripe)) == won.size
      for winner in won {
        expect tab.count(css("{stripe}.option-{decision.options[winner].color.name}")) == 1
      }
    }

    expect tab.count(css(".weight:nth-of-type({at + 1}) .band")) == bands
  }

  upset = exact_model.upsets(decision).min()
  expect tab.is_visible("Try it") == (upset is not none)
  (_, at, to) = upset else return
  expect detail.contains("{decision.criteria[at].name} from {weights[at].percent} to {to},")
  tab.click("Try it")
  won = exact_model.track(decision, at)[to]
  for i, option in decision.options {
    expect detail.contains(option.name) == won.has(i)
    expect verdict_on(tab)[0].contains(option.name) == won.has(i)
  }
}

fn note_on_a_number(decision: Decision) -> Size? {
  notes.work_out(decision).find_last_where(note => decision.criteria[note.at].measure.is_number())
}

// The notes are compared with those of the native build, whose search is proved.
test "the page's notes are right for amounts of any size, and typing one does what it says" {
  set_time_limit(120s)
  shape = each(0..6)
  candidates = List.filled_by(20, seed => samples.decision(2 * shape + 2, 8 - shape, u32(seed)))
  decision = candidates.first_where(it => note_on_a_number(it) is not none)
    else panic("none of these has a note on a number")
  tab = open_link(decision)
  all_notes = notes.work_out(decision)
  shown = tab.texts(css(".entry-note button"))
  expect shown == all_notes.map(note => wording.note(decision.criteria[note.at], note))

  i = note_on_a_number(decision) else panic("it was chosen for that")
  name = decision.options[all_notes[i].option].name
  (effect, amount) = shown[i].cut_text(" at ")
  enter(tab, "Criterion {all_notes[i].at} for {name}", amount else panic("it has one"))
  headline = verdict_on(tab)[0]
  expect if effect == "Wins" {
    headline.starts_with("{name} wins")
  } else {
    not headline.contains(name)
  }
}

// Any of these may read like another, with or without a color after it.
const clashing_names: List<Text> = [
  "Elm", " elm ", "Elm (blue)", "ELM (orange)", "Elm (blue) (green)", "", "the pink one",
]

test "whatever the options are named, each is called one thing everywhere, and no other is" {
  set_time_limit(120s)
  var dice = random.new(u32(each(0..10)))
  var decision = examples.apartments()
  decision.set_entry(3, 0, 2000)  // Now the first option beats the fourth on everything.
  for i in 0..5 {
    decision.rename_option(i, clashing_names[dice.below(clashing_names.size)])
  }

  tab = open_link(decision)

  var called = List<Text>()
  for i, option in decision.options {
    own = ".option-{option.color.name}"
    name = tab.name_of(css(".name-cell{own} button")).replace("Remove ", "")
    expect not called.any(other => other.lower_ascii() == name.lower_ascii())
    expect tab.value("Name of option {i + 1}") == option.name
    expect tab.attribute("Name of option {i + 1}", "placeholder") == name
    expect tab.name_of(css("td:nth-child(2) {own} input")) == "Rent for {name}"
    expect tab.texts(css(".ranked{own} .name, .stripe{own} span")).all(text => text == name)
    called.push(name)
  }

  expect verdict_on(tab)[0].starts_with("{called[0]} wins by")
  expect tab.attribute("Rent slider", "aria-valuetext") == "30: {called[0]} wins"
  expect tab.texts(css(".weight:first-of-type .tip-mark"))[0].starts_with("{called[1]} wins at")
  expect tab.texts(css(".ranked small")) == ["{called[0]} matches or beats it on everything."]
  expect tab.texts(css(".ruled-out .name")) == ["{called[4]} is ruled out"]
}
