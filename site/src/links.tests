import ./criteria { Criterion }
import ./criterion_form { Form }
import ./examples
import ./samples { CriterionCount, OptionCount }

test "a decision reads back from its link" (question: Text) {
  var decision = examples.job_offers()
  decision.set_question(question)
  decision.set_lock(1, true)
  decision.move_weight(0, 7)
  decision.add_option("")
  expect read(write(decision)) == decision
}

test "a decision of any shape reads back, with its slide" (
  criteria: CriterionCount,
  options: OptionCount,
  seed: u32,
) {
  decision = samples.decision(criteria, options, seed)
  expect read(write(decision)) == decision
}

test "a link that has been edited to break a rule is refused" {
  (was, edited) = each(
    (`"percent":35`, `"percent":36`),
    (`"orange"`, `"blue"`),
    (`152000.000,3.000`, `152000.000,7.000`),
    (`152000.000,`, ""),
    (`"Remote"`, `"Salary"`),
    (`"Remote"`, `" SALARY"`),
  )

  text = json.encode(examples.job_offers())
  expect text.contains(was)
  expect read("decision={codec.base64_url(text.replace(was, edited))}") is none
}

// The page once took this link, and said "Lower the weight of X from 20 to 20, and B wins."
test "a link's slide is dropped unless it leads to the link's weights" {
  [x, y, z] =
    ["X", "Y", "Z"].map(name => Criterion { name, measure: :rating }) else panic("there are three")
  var decision =
    examples.from_table("", [(20, x), (70, y), (10, z)], [("A", [3, 5, 1]), ("B", [3, 1, 5])])
  unmoved = copy decision
  decision.move_weight(0, 20)
  expect read(write(decision)) == decision

  text = json.encode(decision)
  honest = slide_json(0, [20, 70, 10])
  (at, from) = each((0, [20, 10, 70]), (0, [20, 70, 11]), (3, [20, 70, 10]))
  edited = slide_json(at, from)
  expect text.contains(honest)
  expect read("decision={codec.base64_url(text.replace(honest, edited))}") == unmoved
}

fn slide_json(at: Int, from: [Int]) -> Text {
  listed = from.map(percent => "\{\"percent\":{percent},\"is_locked\":false}").join(",")
  "\"at\":{at},\"from\":[{listed}]"
}

test "a link that the first release made still opens" {
  text = `{"question":"","criteria":[`
    + `{"name":"Cost","measure":"less_is_better","unit":"$","stretch_to":[]},`
    + `{"name":"Gut feeling","measure":"rating","unit":"","stretch_to":[]}],`
    + `"weights":{"all":[{"percent":7,"is_locked":false},{"percent":93,"is_locked":false}],`
    + `"slide":{"at":0,"from":[{"percent":50,"is_locked":false},{"percent":50,"is_locked":false}]}},`
    + `"options":[{"name":"Option A","color":"blue","entries":[null,null]},`
    + `{"name":"Option B","color":"orange","entries":[null,null]}]}`

  var decision = examples.blank()
  decision.move_weight(0, 7)
  expect read("decision={codec.base64_url(text)}") == decision
}

test "a lone end of a scale in an older link is under Scale from" {
  text = `{"question":"","weights":{"all":[{"percent":100,"is_locked":false}]},"options":[],`
    + `"criteria":[{"name":"Space","measure":"more_is_better","unit":"","stretch_to":[1200.000]}]}`

  decision = read("decision={codec.base64_url(text)}") else panic("it was refused")
  expect Form(decision.criteria[0])
    == Form { name: "Space", measure: :more_is_better, scale_from: "1,200" }
}
