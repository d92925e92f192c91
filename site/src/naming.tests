import ./criteria { Criterion }
import ./examples

// Their colors are blue, orange, green, pink, yellow and so on.
fn labels_for(names: [Text]) -> List<Text> {
  looks = Criterion { name: "Looks", measure: :rating }
  labels(examples.from_table("", [(100, looks)], names.map(name => (name, []))))
}

expect labels_for([]) == []
expect labels_for([" A ", "", " "]) == ["A", "The orange one", "The green one"]
expect labels_for(["A", "B", " a", "A"]) == ["A (blue)", "B", "a (green)", "A (pink)"]
expect labels_for(["", "the BLUE one"]) == ["The blue one (blue)", "the BLUE one (orange)"]

test "a name that ends in a color is left alone unless another option is called that" {
  expect labels_for(["A", "A (blue)"]) == ["A", "A (blue)"]
  expect labels_for(["A", "A", "A (green)"]) == ["A (blue)", "A (orange)", "A (green)"]
}

test "one color can lead to the next, in whatever order the options are listed" {
  expect labels_for(["a (pink) (green) (orange)", "A (PINK) (green)", "A (pink)", "A", "A"]) == [
    "a (pink) (green) (orange) (blue)",
    "A (PINK) (green) (orange)",
    "A (pink) (green)",
    "A (pink)",
    "A (yellow)",
  ]
}
