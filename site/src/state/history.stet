// The steps that Undo and Redo go through. They're this tab's own, and are never saved.
import extra/undo
import ../decisions { Decision }

// Something that makes many small changes, which Undo takes back as one.
pub type Gesture =
  | sliding(criterion: Size)
  | naming(option: Size)
  | entering(option: Size, criterion: Size)
  | asking

var steps = undo.History<Decision>.new()
var last_gesture: Gesture? = none

internal live can_undo = @steps.can_undo()
internal live can_redo = @steps.can_redo()

// A change starts a new step, unless it goes on with the last one's gesture.
internal fn record(before: Decision, gesture: Gesture?) {
  if gesture is none or gesture != @last_gesture { @steps.record(before) }
  @last_gesture = gesture
}

pub fn end_gesture() { @last_gesture = none }

// These return false, and leave the decision alone, if there's no such step.
internal fn go_back(edit decision: Decision) -> Bool { @steps.undo(edit decision) }

internal fn go_forward(edit decision: Decision) -> Bool { @steps.redo(edit decision) }

internal fn clear() {
  @steps.clear()
  end_gesture()
}
