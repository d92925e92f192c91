// Working on the decision that this tab has open: editing it, trying an amount, and Undo and Redo.
// No other file saves a change to it.
import page { Storage }
import ../decisions { Decision }
import ../proportions { Importance }
import ../weights { Percent }
import ./history { Gesture, Step }
import ./this_tab
import ./trials { Trial }

// This is only for drawing. Edits, saves and links all go by `this_tab.decision`.
pub live shown = match trials.current {
  some(tried) => this_tab.decision.with_entry(tried.option, tried.at, tried.amount)
  none => this_tab.decision
}

// Every edit ends here, by way of `change` or of one of the three edits of the weights.
fn commit(make_change: fn(edit Decision), gesture: Gesture? = none) {
  var changed = copy this_tab.decision
  make_change(edit changed)
  if changed == this_tab.decision { return }
  history.record(this_tab.decision, gesture)
  this_tab.save(changed)
}

// Makes an edit that ends any trial, even if it changes nothing.
pub fn change(make_change: fn(edit Decision), gesture: Gesture? = none) {
  trials.put_back()
  commit(make_change, gesture: gesture)
}

// A trial goes on through these three, which change only the weights or their locks.
pub fn move_weight(at: Size, target: Percent, gesture: Gesture? = none) {
  commit(it => it.move_weight(at, target), gesture: gesture)
}

pub fn set_weights(numbers: [Importance]) { commit(it => it.set_weights(numbers)) }

pub fn toggle_lock(at: Size) {
  commit(it => it.set_lock(at, not it.weights.all[at].is_locked))
}

pub fn try_out(tried: Trial) {
  claim never uses Storage

  this_tab.rely_on(this_tab.decision)
  trials.start(tried)
}

pub fn keep() {
  tried = trials.current else return
  change(it => it.set_entry(tried.option, tried.at, tried.amount))
}

// During a trial, Undo ends it and does no more.
fn only_ends_trial(step: Step) -> Bool { step == :undo and trials.current is not none }

// The buttons and the keys both go by these two.
pub fn can_take(step: Step) -> Bool { only_ends_trial(step) or history.has(step) }

pub fn take_step(step: Step) {
  history.end_gesture()
  if only_ends_trial(step) { return trials.put_back() }
  trials.put_back()
  var restored = copy this_tab.decision
  if history.go(step, edit restored) { this_tab.save(restored) }
}
