// What's typed into the form for a criterion, and the checks that turn it into one.
import ./amounts { Amount }
import ./criteria { Criterion, Measure, is_same_name, yes }

// Each measure has fields of its own, so trying another and coming back loses nothing.
pub data Form {
  name: Text = "",
  measure: Measure = :rating,
  unit: Text = "",
  is_must_have: Bool = false,
  limit: Text = "",
  least_stars: Amount = 3,
  scale_from: Text = "",
  scale_to: Text = "",
}

pub table Problem | message: Str {
  no_name         | "Give it a name."
  name_taken      | "You already have one with that name."
  bad_limit       | "Type the must-have's limit as a number."
  bad_scale       | "Type the ends of the scale as numbers, or leave them blank."
  limit_too_fine  | "The must-have's limit can have at most three decimals."
  scale_too_fine  | "The ends of the scale can have at most three decimals."
  no_room         | "There's no room for another criterion."
}

pub fn Form.new(criterion: Criterion) -> Form {
  var form = Form { name: criterion.name, measure: criterion.measure, unit: criterion.unit }
  if criterion.must_have is some(limit) {
    form.is_must_have = true
    if criterion.measure == :rating { form.least_stars = limit }
    if criterion.measure.is_number() { form.limit = amounts.write_number(limit, criterion.unit) }
  }

  match criterion.stretch_to.map(end => amounts.write_number(end, criterion.unit)) {
    [] => {}
    [to] if criterion.has_only_scale_to => form.scale_to = to
    [from] => form.scale_from = from
    [from, to, ..] => (form.scale_from, form.scale_to) = (from, to)
  }

  form
}

// `taken` has the names of the decision's other criteria.
pub fn Form.criterion(self, taken: [Text]) -> Criterion {
  name = @name.trim()
  if name.is_empty() { fail Problem.no_name }
  if taken.any(other => is_same_name(other, name)) { fail Problem.name_taken }

  must_have = if @is_must_have { some(@read_limit()) } else { none }
  if not @measure.is_number() { return Criterion { name, measure: @measure, must_have } }
  Criterion {
    name,
    measure: @measure,
    must_have,
    unit: @unit.trim(),
    stretch_to: @read_scale(),
    has_only_scale_to: @scale_from.is_blank() and not @scale_to.is_blank(),
  }
}

fn Form.read_limit(self) -> Amount {
  match @measure {
    :rating => @least_stars
    :yes_or_no => yes
    else => @read_number(@limit, :limit_too_fine) else fail Problem.bad_limit
  }
}

fn Form.read_scale(self) -> List<Amount> {
  [@scale_from, @scale_to]
    .filter(typed => not typed.is_blank())
    .map(typed => @read_number(typed, :scale_too_fine) else fail Problem.bad_scale)
}

fn Form.read_number(self, typed: Str, too_fine: Problem) -> Amount? {
  if amounts.has_too_many_decimals(typed, @unit.trim()) { fail too_fine }
  amounts.parse(typed, unit: @unit.trim())
}
