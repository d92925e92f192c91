import ./criterion_form { Form }
import ./outcomes
import ./samples { CriterionCount, OptionCount }
import ./summary

// The first release would take this from an edited link, and save it. Defaults are left out.
const with_false_slide = `{"saved":[{"id":0,"decision":{"question":"","criteria":[`
  + `{"name":"X","measure":"rating"},`
  + `{"name":"Y","measure":"rating"},`
  + `{"name":"Z","measure":"rating"}],`
  + `"weights":{"all":[{"percent":20},{"percent":70},{"percent":10}],`
  + `"slide":{"at":0,"from":[{"percent":20},{"percent":10},{"percent":70}]}},`
  + `"options":[{"name":"A","color":"blue","entries":[3.000,5.000,1.000]},`
  + `{"name":"B","color":"orange","entries":[3.000,1.000,5.000]}]}}],"last_opened":0,"next_id":1}`

// B wins once Z outweighs Y, and they're level at 44.
test "a decision that was saved with a false slide still opens, and has no false tipping point" {
  shelf = read(with_false_slide) else panic("it was refused")
  decision = shelf.saved[0].decision
  expect decision.weights.all.map(weight => Int(weight.percent)) == [20, 70, 10]
  expect summary.summarize(decision, outcomes.work_out(decision)).detail
    == "Raise the weight of Z from 10 to 45, and B wins."
}

test "a decision that was saved with repeated names still opens, with the later ones renamed" {
  text = with_false_slide.replace(`"Y"`, `"X"`).replace(`"Z"`, `"x"`)
  shelf = read(text) else panic("it was refused")
  decision = shelf.saved[0].decision
  expect decision.criteria.map(it => it.name) == ["X", "X again", "x again again"]
  expect decision.options[0].entries == [3, 5, 1]
  expect read(json.encode(shelf)) == shelf
}

test "a sound shelf reads back as it was, and never reuses a deleted one's id" (
  shapes: [(CriterionCount, OptionCount, u32); 3],
  deleted: u8,
  opened: u8,
) {
  var shelf = Shelf(examples.apartments())
  for (criteria, options, seed) in shapes {
    _ = shelf.add(samples.decision(criteria, options, seed))
  }

  shelf.delete(deleted % 4)
  shelf.last_opened = opened % 4
  expect read(json.encode(shelf)) == shelf
}

test "what's set aside outlasts a second damage, and is only counted once" {
  var text: Text = with_false_slide
  for junk in ["null", `{"id":7,"decision":1.50}`] {
    shelf = read(text.replace(`"saved":[`, "\"saved\":[{junk},")) else panic("it was refused")
    expect shelf.saved.size == 1 and shelf.just_refused == 1
    text = json.encode(shelf)
  }

  expect text.contains(`[null,{"id":7,"decision":1.50}]`)
  expect read(text)?.just_refused == some(0)
}

expect read(with_false_slide.replace(`"orange"`, `"blue"`)) is none
expect read(with_false_slide[..200]) is none

test "a lone end of a scale that the first release saved is under Scale from" {
  lone = `"X","measure":"more_is_better","stretch_to":[1200.000]`
  shelf =
    read(with_false_slide.replace(`"X","measure":"rating"`, lone)) else panic("it was refused")
  expect Form(shelf.saved[0].decision.criteria[0])
    == Form { name: "X", measure: :more_is_better, scale_from: "1,200" }
}
