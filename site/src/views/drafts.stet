// The box in which an entry's number or a weight is typed. Each key takes effect at once. If that
// waited for the focus to leave, the results would change size in the middle of the next click, and
// make it miss. While the text can't be read, the value is what it was before the typing began.
//
// `NumberField` and `WeightField` differ in just these ways:
//
//                                       An entry                     A weight
//   What can be read                    An amount, or nothing        A whole number
//   What that sets                      Just what's typed            The nearest that's allowed
//   Finishing text that can't be read   It stays, with a complaint   It's dropped
//   Escape                              Goes back to `before`        Does nothing
import ./undo_keys

// The text that's being typed. `before` is the value from when the typing began, and `after` is the
// value that this text led to.
pub data Draft<T> { text: Text, is_readable: Bool, before: T, after: T }

// It shows the draft if there is one, and otherwise `written`, which is how `current` reads. The
// typing is finished by Enter, by leaving the box, or by the keys for Undo and Redo.
pub view DraftBox<T: Copy + Equal + Owned>(
  edit draft: Draft<T>?,
  current: T,
  written: Str,
  on.type: Text,
  on.finish,
  ...input,
) {
  // Undo, a trial, a finger on a slider or another tab can change the value under a draft.
  task give_way_to_other_changes {
    restart on current

    if @draft is some(draft) and draft.after != current { @draft = none }
  }

  // If the text can't be read, Ctrl+Z drops it and does no more.
  fn finish_before_undo(key: KeyEvent) {
    step = undo_keys.step_for(key) else return
    if step == :undo and @draft is some(draft) and not draft.is_readable {
      @draft = none
      key.prevent_default()
      key.stop_propagation()
    }

    on.finish()
  }

  <input
    autocomplete="off"
    value={@draft?.text else written}
    on.input={on.type(value)}
    on.blur={on.finish()}
    on.keydown={finish_before_undo(event)}
    on.keydown.enter={on.finish()}
    ...
  />
}
