// What the page calls each option.
import ./criteria { is_same_name }
import ./decisions { Decision, Option }

// An option whose name has been left blank goes by its color.
fn plain(option: Option) -> Text {
  if option.name.is_blank() { "The {option.color.name} one" } else { option.name.trim() }
}

fn with_color(option: Option) -> Text { "{plain(option)} ({option.color.name})" }

pub fn labels(decision: Decision) -> List<Text> {
  claim result.size == decision.options.size

  // No two options are ever called the same thing.
  claim every a, one in result {
    every b, other in result { a == b or not is_same_name(one, other) }
  }

  // An option gets its color just if another has its name, or is called by it.
  claim every i, option in decision.options {
    result[i]
      == if needs_color(decision.options, result, i) { with_color(option) } else { plain(option) }
  }

  options = decision.options
  var called = options.map(plain)

  // Each color that's added makes a new label, which may be yet another option's name.
  while next_to_color(options, called) is some(next) {
    invariant called.size == options.size and every i, option in options {
      called[i] == plain(option)
        or (called[i] == with_color(option) and needs_color(options, called, i))
    }

    called[next] = with_color(options[next])
  }

  prove every a, one in options {
    every b, other in options { a == b or not is_same_name(called[a], called[b]) }
  } by {
    if called[a] != plain(one) and called[b] != plain(other) { colors_tell_apart(one, other) }
  }

  called
}

fn next_to_color(options: [Option], called: [Text]) -> Size? {
  for i, option in options {
    if needs_color(options, called, i) and called[i] != with_color(option) { return i }
  }

  none
}

fn needs_color(options: [Option], called: [Text], i: Size) -> Bool {
  require i < options.size and called.size == options.size

  own = plain(options[i])
  any other in 0..options.size {
    other != i and (is_same_name(own, plain(options[other])) or is_same_name(own, called[other]))
  }
}

proof fn colors_tell_apart(one: Option, other: Option) {
  claim one.color == other.color or not is_same_name(with_color(one), with_color(other))
}
