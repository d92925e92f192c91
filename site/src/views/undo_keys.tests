import random
import test_tabs { BrowserTab, css, open_tab }
import ../helpers { enter, ranking_on, saved_text, weights }

with test_tabs

const maple = "Rent for Maple Street"
const harbor = "Rent for Harbor Loft"

test "Ctrl+Z in a new option's name takes back the option, and then the weight before it" {
  set_time_limit(120s)
  tab = open_tab("/")
  tab.type("Rent weight", "45")
  tab.click("Add an option")
  tab.press("ctrl+z")
  expect tab.count(css(".name-cell")) == 5 and weights(tab) == [45, 19, 20, 16, 0]
  tab.press("ctrl+z")
  expect weights(tab) == [30, 25, 25, 20, 0]
  tab.press("ctrl+shift+z")
  expect weights(tab) == [45, 19, 20, 16, 0]

  tab.click("Set all weights")
  for _ in 0..2 { tab.press("ctrl+z") }
  tab.click("Cancel")
  expect weights(tab) == [45, 19, 20, 16, 0]
}

test "Ctrl+Z undoes an entry from its own box, but only drops text that can't be read" {
  set_time_limit(120s)
  tab = open_tab("/")
  enter(tab, maple, "2500")
  tab.press("ctrl+z")
  expect tab.value(maple) == "$1,900"
  tab.press("ctrl+shift+z")
  expect tab.value(maple) == "$2,500"
  tab.type(harbor, "lots")
  tab.press("ctrl+z")
  expect tab.value(harbor) == "$2,450" and tab.value(maple) == "$2,500"
}

// Each box, with some texts that it can read.
const boxes: List<(Text, List<Text>)> = [
  ("Your question", ["Which flat?", ""]),
  ("Rent weight", ["45", "030", "250"]),
  ("Name of option 3", ["Elm Road", "Oak"]),
  (maple, ["2500", "1900", ""]),
]

const buttons: List<Text> = ["Add an option", "Lock Space", "Daylight for Maple Street: 2 stars"]

fn shown_on(tab: BrowserTab) -> List<Text> {
  history = ["Undo", "Redo"].map(button => "{button} {tab.is_enabled(button)}")
  boxes.map(box => tab.value(box.0)) + ranking_on(tab) + tab.texts(css(".trial-bar p")) + history
}

test "wherever the cursor is, the keys do just what the buttons do in another browser" {
  set_time_limit(10m)
  var dice = random.new(u32(each(0..2)))
  (by_key, by_button) = (open_tab("/"), open_tab("/", browser: "other"))
  for _ in 0..20 {
    (box, texts) = boxes[dice.below(boxes.size)]
    (text, button) = (texts[dice.below(texts.size)], buttons[dice.below(buttons.size)])
    move = dice.below(6)
    for tab in [by_key, by_button] {
      match move {
        0 | 1 => tab.type(box, text)
        2 => enter(tab, box, text)
        3 => if tab.is_enabled(button) { tab.click(button) }
        else => tab.focus(box)
      }
    }

    (keys, step) = if dice.below(3) == 0 { ("ctrl+shift+z", "Redo") } else { ("ctrl+z", "Undo") }
    by_key.press(keys)
    if by_button.is_enabled(step) { by_button.click(step) } else { by_button.focus("Share") }
    expect shown_on(by_key) == shown_on(by_button)
    expect saved_text(by_key) == saved_text(by_button)
  }
}

test "with nothing to redo, Ctrl+Shift+Z leaves a trial alone, as the button would" {
  tab = open_tab("/")
  tab.click("Wins at $2,160")
  tab.press("ctrl+shift+z")
  expect tab.is_disabled("Redo") and tab.is_visible("Keep")
  tab.press_in(harbor, "ctrl+z")
  expect not tab.is_visible("Keep") and tab.value(harbor) == "$2,450"
}

test "in any box, Ctrl+Z drops text that can't be read, and only the next one undoes" {
  set_time_limit(4m)
  tab = open_tab("/")
  for (box, text) in [
    (harbor, "lots"),
    (harbor, "2,5"),
    ("Rent weight", "lots"),
    ("Rent weight", ""),
  ] {
    tab.click("Daylight for Maple Street: 2 stars")
    before = shown_on(tab)
    tab.type(box, text)
    if text == "2,5" { tab.press("enter") }
    saved = saved_text(tab)
    tab.press("ctrl+z")
    expect shown_on(tab) == before and tab.value(harbor) == "$2,450"
    expect saved_text(tab) == saved and tab.count(css("small.danger")) == 0
    tab.press("ctrl+z")
    expect tab.is_enabled("Redo")
    while tab.is_enabled("Undo") { tab.click("Undo") }
  }
}

// The way to each form, and a box in it that can be typed in.
const forms: List<(List<Text>, Text?)> = [
  (["Set all weights"], "Rent"),
  (["Edit Space"], "Unit"),
  (["Share"], none),
  (["My decisions", "Delete this decision"], none),
]

test "in any form, the keys leave the decision alone, and can still take back the form's typing" {
  set_time_limit(4m)
  tab = open_tab("/")
  for (way, box) in forms {
    // The browser's own undo would go to the box that was typed in last, which now shows a trial.
    enter(tab, harbor, "2,450")
    tab.click("Wins at $2,160")
    saved = saved_text(tab)
    for control in way { tab.click(control) }
    if box is some(name) {
      was = tab.value(name)
      tab.press_in(name, "7")
      tab.press("ctrl+z")
      expect tab.value(name) == was
    }

    for keys in ["ctrl+z", "ctrl+z", "ctrl+shift+z", "tab", "ctrl+z"] {
      tab.press(keys)
      expect saved_text(tab) == saved
    }

    tab.press("escape")
    expect tab.value(harbor) == "$2,160"
    tab.click("Put back")
  }
}

test "the keys work when the focused button has gone, and when nothing has the focus" {
  set_time_limit(120s)
  tab = open_tab("/")
  tab.click("Remove Maple Street")
  tab.press("ctrl+z")
  expect ranking_on(tab)[0] == "1 Maple Street 60.5"

  tab.click("Try it")
  tab.point_at(css("html"), 4.0, 400.0 - tab.bounding_box(css("html")).y)
  tab.pointer_down()
  tab.pointer_up()
  expect tab.count(css(":focus")) == 0
  tab.press("ctrl+z")
  expect weights(tab) == [30, 25, 25, 20, 0]
  tab.press("ctrl+shift+z")
  expect weights(tab) == [22, 28, 28, 22, 0]
}

test "during a trial, Ctrl+Z drops a weight that can't be read, and only the next one ends it" {
  set_time_limit(120s)
  tab = open_tab("/")
  tab.click("Wins at $2,160")
  tab.type("Rent weight", "lots")
  tab.press("ctrl+z")
  expect tab.value("Rent weight") == "30" and tab.is_visible("Keep")
  tab.press("ctrl+z")
  expect not tab.is_visible("Keep") and tab.value(harbor) == "$2,450"
}
