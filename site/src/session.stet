// The decision that's open, and the one way to change it.
import ./decisions { Decision }
import ./examples
import ./weights { Percent }

pub var decision = examples.apartments()

pub fn change(make_change: fn(edit Decision)) { make_change(edit @decision) }

pub fn move_weight(criterion: Size, target: Percent) {
  change(it => it.move_weight(criterion, target))
}
