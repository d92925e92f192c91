import ./examples
import ./links

test "a form that isn't touched gives back its criterion" {
  noise = Criterion { name: "Noise", measure: :less_is_better, unit: "dB", stretch_to: [30, 70.5] }
  view = Criterion { name: "View", measure: :rating, must_have: 2 }
  for criterion in examples.apartments().criteria + [noise, view] {
    expect Form(criterion).criterion([]) == criterion
  }
}

const price = Form { name: "Price", measure: :less_is_better }

expect Form { name: " " }.criterion([]) fails Problem.no_name
expect price.criterion(["price"]) fails Problem.name_taken
expect Form { ..price, is_must_have: true }.criterion([]) fails Problem.bad_limit
expect Form { ..price, scale_to: "lots" }.criterion([]) fails Problem.bad_scale

test "fields that are out of sight are ignored" {
  form = Form { name: "Pets", measure: :yes_or_no, unit: "$", limit: "?", scale_to: "?" }
  expect form.criterion([]) == Criterion { name: "Pets", measure: :yes_or_no }
}

test "each number comes back in the field where it was typed" (
  limit: Amount?,
  from: Amount?,
  to: Amount?,
) {
  typed = [limit, from, to].map(entry => entry.map(amount => amounts.write(amount)) else "")
  form = Form {
    ..price,
    is_must_have: limit is not none,
    limit: typed[0],
    scale_from: typed[1],
    scale_to: typed[2],
  }

  var decision = examples.blank()
  decision.replace_criterion(0, form.criterion([]))
  expect links.read(links.write(decision)).map(shared => Form(shared.criteria[0])) == form
}

test "a form shows cents wherever its unit is money" {
  (unit, zero) = each(("$", "0"), ("min", ""))
  form = Form(Criterion {
    name: "Price",
    measure: :less_is_better,
    unit,
    must_have: 2600.5,
    stretch_to: [-0.5, 3000],
  })

  expect [form.limit, form.scale_from, form.scale_to] == ["2,600.5{zero}", "-0.5{zero}", "3,000"]
}

fn complaint(form: Form) -> Text {
  _ = form.criterion([]) catch problem { return problem.message }
  ""
}

test "decimals are blamed just when they're all that's wrong, however a number is spelled" (
  count: i32,
  extra: u16,
) {
  exact = Amount.units(count).text()
  too_fine = "{exact}{extra}1"
  typed = each(too_fine, too_fine.with_commas(), " ${too_fine}", "{too_fine}00", "{too_fine}01k")
  flaw = each("", "x", ".5", " €")
  dollars = Form { ..price, unit: "$" }
  for form in [
    Form { ..dollars, is_must_have: true, limit: typed + flaw },
    Form { ..dollars, scale_from: typed + flaw },
    Form { ..dollars, scale_to: typed + flaw },
  ] {
    expect complaint(form).contains(if flaw == "" { "at most three decimals" } else { "number" })
  }
}

test "a number that's too large isn't blamed on its decimals" {
  typed = each("99999999999999999999", "9223372036854775.808", "1.2345e30")
  expect Form { ..price, scale_to: typed }.criterion([]) fails Problem.bad_scale
}
