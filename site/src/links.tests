import ./examples

test "a decision reads back from its link" (question: Text) {
  var decision = examples.job_offers()
  decision.question = question
  decision.set_lock(1, true)
  decision.move_weight(0, 7)
  decision.add_option("")
  expect read(write(decision)) == decision
}

test "a link that has been edited to break a rule is refused" {
  (was, edited) = each(
    (`"percent":35`, `"percent":36`),
    (`"orange"`, `"blue"`),
    (`152000.000,3.000`, `152000.000,7.000`),
    (`152000.000,`, ""),
  )

  text = json.encode(examples.job_offers())
  expect text.contains(was)
  expect read("decision={codec.base64_url(text.replace(was, edited))}") is none
}
