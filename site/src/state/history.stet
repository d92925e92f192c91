// The steps that Undo and Redo go through. They're this tab's own, and are never saved.
import extra/undo
import ../decisions { Decision }

pub type Step = undo | redo

// Something that makes many small changes, which Undo takes back as one.
pub type Gesture =
  | weighing(at: Size)  // With its slider, or by typing in its box.
  | naming(option: Size)
  | entering(option: Size, at: Size)
  | asking

var steps = undo.History<Decision>.new()
var last_gesture: Gesture? = none

// A change starts a new step, unless it goes on with the last one's gesture.
internal fn record(before: Decision, gesture: Gesture?) {
  if gesture is none or gesture != @last_gesture { @steps.record(before) }
  @last_gesture = gesture
}

pub fn end_gesture() { @last_gesture = none }

internal fn has(step: Step) -> Bool {
  if step == :undo { @steps.can_undo() } else { @steps.can_redo() }
}

// Returns false, and leaves the decision alone, if there's no such step.
internal fn go(step: Step, edit decision: Decision) -> Bool {
  if step == :undo { @steps.undo(edit decision) } else { @steps.redo(edit decision) }
}

internal fn clear() {
  @steps.clear()
  end_gesture()
}
