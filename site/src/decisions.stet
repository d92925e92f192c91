// A decision as its owner wrote it down, and the ways in which it can be edited.
//
// Throughout the program, an entry's place is `option, at`: the position of its option, and then
// that of its criterion. A claim that also goes over the other places calls those `i, j`.
import json { Json }
import ./amounts { Amount }
import ./criteria { Criterion, is_same_name }
import ./proportions { Importance }
import ./weights { Percent, Weights, keeps_locks }

// Each option has a color to itself, so there can only be as many options as there are colors.
pub type Color = blue | orange | green | pink | yellow | violet | cyan | brown

// With more than this, most weights are too small for whole numbers to tell them apart.
pub const max_criteria = 16

// `entries` has one for each criterion, which is none while it's blank.
pub data Option { name: Text, key color: Color, entries: List<Amount?> }

pub type Decision {
  pub readonly question: Text,
  pub readonly criteria: List<Criterion>,
  pub readonly weights: Weights,
  pub readonly options: List<Option>,
}
  claim @criteria.size == @weights.all.size and @criteria.size <= max_criteria
  claim every option in @options { fits(option.entries, @criteria) }
  claim names_differ(@criteria)
  claim every method except [set_question] { @question == old @question }
  // Each of the methods that are let off says for itself what becomes of a locked weight.
  claim every method except [move_weight, set_weights, set_lock, add_criterion, remove_criterion] {
    @weights == old @weights
  }
  // allow(slow-guard): However long the list is, a color repeats by the ninth option.
  claim every later in 0..@options.size {
    every earlier in 0..later { @options[earlier].color != @options[later].color }
  }

pub Decision is Json {
  version = 2

  // To refuse a repeated name here would make all of that person's decisions unreadable.
  fn upgrade(take old: DecisionV1) -> Decision {
    DecisionV1 { question, criteria, weights, options } = take old
    Decision { question, criteria: with_names_apart(criteria), weights, options }
  }
}

// The first version could take two criteria of the same name from a link, and save them.
type DecisionV1 {
  question: Text,
  criteria: List<Criterion>,
  weights: Weights,
  options: List<Option>,
}
  claim @criteria.size == @weights.all.size and @criteria.size <= max_criteria
  claim every option in @options { fits(option.entries, @criteria) }
  // allow(slow-guard): However long the list is, a color repeats by the ninth option.
  claim every later in 0..@options.size {
    every earlier in 0..later { @options[earlier].color != @options[later].color }
  }

pub DecisionV1 is Json

fn with_names_apart(criteria: [Criterion]) -> List<Criterion> {
  claim result.size == criteria.size and names_differ(result)
  claim every i, criterion in criteria {
    result[i] == Criterion { ..criterion, name: result[i].name }
  }

  claim if names_differ(criteria) { result == criteria }

  var renamed = List<Criterion>()
  for criterion in criteria {
    var name = copy criterion.name
    while renamed.any(earlier => is_same_name(earlier.name, name)) { name.add(" again") }
    renamed.push(Criterion { ..criterion, name })
  }

  renamed
}

fn names_differ(criteria: [Criterion]) -> Bool {
  every later in 0..criteria.size {
    every earlier in 0..later {
      not is_same_name(criteria[earlier].name, criteria[later].name)
    }
  }
}

fn fits(entries: [Amount?], criteria: [Criterion]) -> Bool {
  entries.size == criteria.size
    and every i in 0..criteria.size { criteria[i].measure.allows(entries[i]) }
}

pub fn Decision.new(question: Str, criteria: [Criterion], weights: Weights) -> Decision {
  require criteria.size == weights.all.size and criteria.size <= max_criteria
  require names_differ(criteria)

  Decision { question, criteria, weights, options: [] }
}

pub fn Decision.title(self) -> Text {
  if @question.is_blank() { "Untitled decision" } else { @question.trim() }
}

pub fn Decision.set_question(edit self, question: Str) {
  claim @question == question and @criteria == old @criteria and @options == old @options

  @question = question
}

pub fn Decision.has_entries(self) -> Bool {
  @options.any(option => option.entries.any(entry => entry is not none))
}

// A criterion's name finds that criterion, and never another.
pub fn Decision.find_criterion(self, name: Str) -> Size? {
  claim every at, criterion in @criteria { (criterion.name == name) == (result == some(at)) }
  claim if result is some(at) { at < @criteria.size }

  @criteria.find_where(criterion => criterion.name == name)
}

pub fn Decision.free_color(self) -> Color? {
  claim (result is none) == every color: Color {
    any option in @options { option.color == color }
  }

  Color.all.first_where(color => @options.all(option => option.color != color))
}

// The same options are there in the same order, whatever has become of their entries.
spec fn keeps_options(before: [Option], after: [Option]) -> Bool {
  before.size == after.size and every i in 0..before.size {
    before[i].name == after[i].name and before[i].color == after[i].color
  }
}

// Adds an option with blank entries, if there's room.
pub fn Decision.add_option(edit self, name: Str) {
  claim @criteria == old @criteria
  claim match old @free_color() {
    none => @options == old @options
    some(color) => @options.last() is some(added)
      and @options == old @options + [added]
      and (added.name == name and added.color == color)
      and every entry in added.entries { entry is none }
  }

  color = @free_color() else return
  @options.push(Option { name, color, entries: List.filled(@criteria.size, none) })
}

pub fn Decision.rename_option(edit self, option: Size, name: Str) {
  require option < @options.size
  claim @criteria == old @criteria and @options.size == old @options.size
  claim every i, was in old @options {
    @options[i] == if i == option { Option { ..was, name } } else { was }
  }

  @options[option].name = name
}

pub fn Decision.remove_option(edit self, option: Size) {
  require option < @options.size
  claim @criteria == old @criteria and @options == (old @options).without(option)

  _ = @options.remove(option)
}

pub fn Decision.set_entry(edit self, option: Size, at: Size, entry: Amount?) {
  require option < @options.size and at < @criteria.size
  require @criteria[at].measure.allows(entry)
  claim @criteria == old @criteria and keeps_options(old @options, @options)
  claim every i, was in old @options {
    every j, entered in was.entries {
      @options[i].entries[j] == if i == option and j == at { entry } else { entered }
    }
  }

  @options[option].entries[at] = entry
}

// The decision as it would be if that entry were retyped.
pub fn Decision.with_entry(self, option: Size, at: Size, entry: Amount?) -> Decision {
  require option < @options.size and at < @criteria.size
  require @criteria[at].measure.allows(entry)
  claim result.criteria == @criteria and result.weights == @weights
  claim result.options.size == @options.size
  claim every i, was in @options {
    every j, entered in was.entries {
      result.options[i].entries[j] == if i == option and j == at { entry } else { entered }
    }
  }

  claim never panics

  var retyped = copy self
  retyped.set_entry(option, at, entry)
  retyped
}

pub fn Decision.move_weight(edit self, at: Size, target: Percent) {
  require at < @criteria.size
  claim keeps_locks(old @weights.all, @weights.all)
  claim if old @weights.can_move(at) {
    @weights.all[at].percent == min(target, old @weights.unlocked_total())
  }

  // It's the very move that the tracks are painted with.
  claim @weights == (old @weights).moved(at, target)
  claim @criteria == old @criteria and @options == old @options

  @weights = @weights.moved(at, target)
}

pub fn Decision.set_weights(edit self, numbers: [Importance]) {
  require @weights.can_follow(numbers)
  claim keeps_locks(old @weights.all, @weights.all)
  claim @weights == (old @weights).in_proportion_to(numbers)
  claim @criteria == old @criteria and @options == old @options

  @weights = @weights.in_proportion_to(numbers)
}

pub fn Decision.set_lock(edit self, at: Size, is_locked: Bool) {
  require at < @criteria.size
  claim @criteria == old @criteria and @options == old @options
  claim every i, weight in old @weights.all { @weights.all[i].percent == weight.percent }
  claim every i, weight in old @weights.all {
    @weights.all[i].is_locked == if i == at { is_locked } else { weight.is_locked }
  }

  @weights = @weights.with_lock(at, is_locked)
}

// Whether a criterion has this name, leaving out the one at `apart_from`.
fn Decision.is_name_taken(self, name: Str, apart_from: Size? = none) -> Bool {
  any at, criterion in @criteria {
    apart_from != some(at) and is_same_name(criterion.name, name)
  }
}

// Adds a criterion with blank entries, if there's room and its name is free.
pub fn Decision.add_criterion(edit self, criterion: Criterion) {
  claim keeps_locks(old @weights.all, @weights.all[..old @criteria.size])
  spec is_added = old @criteria.size < max_criteria and not old @is_name_taken(criterion.name)
  claim if is_added { @criteria == old @criteria + [criterion] } else { self == old self }
  claim if is_added { @weights == (old @weights).with_another() }
  claim keeps_options(old @options, @options)
  claim if is_added {
    every i, was in old @options { @options[i].entries == was.entries + [none] }
  }

  if @criteria.size == max_criteria or @is_name_taken(criterion.name) { return }
  @weights = @weights.with_another()
  @criteria.push(criterion)
  for edit option in @options { option.entries.push(none) }
}

// Entries are kept only if they still mean the same, so 3 bedrooms don't turn into 3 stars.
// Does nothing if another criterion has the name.
pub fn Decision.replace_criterion(edit self, at: Size, criterion: Criterion) {
  require at < @criteria.size
  spec is_replaced = not old @is_name_taken(criterion.name, apart_from: at)
  spec is_cleared =
    is_replaced and not criterion.measure.shares_entries_with(old @criteria[at].measure)
  claim @criteria.size == old @criteria.size and keeps_options(old @options, @options)
  claim every j, was in old @criteria {
    @criteria[j] == if is_replaced and j == at { criterion } else { was }
  }

  claim every i, was in old @options {
    every j, entered in was.entries {
      @options[i].entries[j] == if is_cleared and j == at { none } else { entered }
    }
  }

  if @is_name_taken(criterion.name, apart_from: at) { return }
  if not criterion.measure.shares_entries_with(@criteria[at].measure) {
    for edit option in @options { option.entries[at] = none }
  }

  @criteria[at] = criterion
}

// Does nothing if the locks leave its weight nowhere to go.
pub fn Decision.remove_criterion(edit self, at: Size) {
  require at < @criteria.size
  spec is_removed = old @weights.all[at].percent == 0 or old @weights.can_move(at)
  claim if is_removed { @criteria == (old @criteria).without(at) } else { self == old self }
  claim keeps_options(old @options, @options)
  claim if is_removed {
    keeps_locks((old @weights.all).without(at), @weights.all)
      and every i, was in old @options { @options[i].entries == was.entries.without(at) }
  }

  @weights = @weights.without(at) else return
  _ = @criteria.remove(at)
  for edit option in @options { _ = option.entries.remove(at) }
}
