// The decision that's open, and the one way to change it.
import page { Storage }
import storage
import extra/undo
import ./amounts { Amount }
import ./decisions { Decision }
import ./examples
import ./proportions { Importance }
import ./shelves { Saved, Shelf }
import ./weights { Percent }

// Something that makes many small changes, which Undo takes back as one.
pub type Gesture =
  | sliding(criterion: Size)
  | naming(option: Size)
  | entering(option: Size, criterion: Size)
  | asking

// An amount that's being tried for one entry. It's no part of the decision until it's kept.
pub data Trial { option: Size, criterion: Size, amount: Amount }

pub var trial: Trial? = none
var history = undo.History<Decision>.new()
var last_gesture: Gesture? = none

// Where the history leads. Undo and a trial are only safe while that's still what's saved.
var last_saved: Saved? = none

// Earlier releases saved here. It stands in until the first save, and is never written.
live earlier = storage.slot("decisions", Shelf(examples.apartments()), from_text: shelves.read)

// This is the one area that outlasts a browser's crash.
live shelf = storage.slot(
  "decisions",
  @earlier.value,
  from_text: shelves.read,
  area: :unsent,
  on.outside_change: hear_other_tab(),
)

const open_id_key = "open-decision"

// Each tab has its own, so two decisions can be open side by side.
var chosen_id = @shelf.value.first_to_show(Storage.get(:tab, open_id_key)?.to_int())

// If the browser won't store this, a reload starts as a new tab does.
task remember_for_reload {
  restart on @open_id

  _ = Storage.set(:tab, open_id_key, "{@open_id}")
}

// A save sets the unreadable text aside, and opening a link saves before anyone can read a warning.
var was_unreadable = @shelf.is_unreadable or (@shelf.found is none and @earlier.is_unreadable)
pub var refused_count = @shelf.value.just_refused

pub live saved = @shelf.value.saved
pub live is_unreadable = @was_unreadable or @shelf.is_unreadable
pub live open_id = @shelf.value.find(@chosen_id).id
pub live decision = @shelf.value.find(@chosen_id).decision
pub live can_undo = @trial is not none or @history.can_undo()
pub live can_redo = @history.can_redo()

// This is only for drawing. Edits, saves and links all go by `decision`.
pub live shown = match @trial {
  some(tried) => @decision.with_entry(tried.option, tried.criterion, tried.amount)
  none => @decision
}

pub fn change(make_change: fn(edit Decision), gesture: Gesture? = none) {
  put_back()
  commit(make_change, gesture)
}

// A trial goes on through any change of the weights or their locks.
pub fn move_weight(at: Size, target: Percent, gesture: Gesture? = none) {
  commit(it => it.move_weight(at, target), gesture)
}

pub fn set_weights(numbers: [Importance]) { commit(it => it.set_weights(numbers), none) }

pub fn toggle_lock(at: Size) {
  commit(it => it.set_lock(at, not it.weights.all[at].is_locked), none)
}

fn commit(make_change: fn(edit Decision), gesture: Gesture?) {
  var changed = copy @decision
  make_change(edit changed)
  if changed == @decision { return }
  if gesture is none or gesture != @last_gesture { @history.record(@decision) }
  @last_gesture = gesture
  save(changed)
}

pub fn end_gesture() { @last_gesture = none }

pub fn try_out(tried: Trial) {
  claim never uses Storage

  @last_saved = Saved { id: @open_id, decision: @decision }
  @trial = tried
}

pub fn put_back() { @trial = none }

pub fn keep() {
  tried = @trial else return
  change(it => it.set_entry(tried.option, tried.criterion, tried.amount))
}

pub fn step_back() {
  end_gesture()
  if @trial is not none { return put_back() }
  var restored = copy @decision
  if @history.undo(edit restored) { save(restored) }
}

pub fn step_forward() {
  put_back()
  var restored = copy @decision
  if @history.redo(edit restored) { save(restored) }
  end_gesture()
}

fn start_afresh() {
  put_back()
  @history.clear()
  end_gesture()
}

fn hear_other_tab() {
  found = @shelf.value.find(@chosen_id)
  if @last_saved != found { start_afresh() }

  // If this tab's decision was deleted, it stays with the one that took its place.
  @chosen_id = found.id
  if @shelf.value.just_refused > 0 { @refused_count = @shelf.value.just_refused }
}

fn save(changed: Decision) {
  id = @open_id
  @last_saved = Saved { id, decision: changed }
  @shelf.change(it => it.update(id, changed))
}

pub fn open(id: Int) {
  if id != @chosen_id { start_afresh() }
  @chosen_id = id
  @shelf.change(it => it.last_opened = id)
}

pub fn start(fresh: Decision) { open(@shelf.change(it => it.add(fresh))) }

// One that's still untouched is used again, so that they don't pile up.
pub fn open_example(example: Decision) {
  match @saved.first_where(it => it.decision == example)?.id {
    some(id) => open(id)
    none => start(example)
  }
}

pub fn delete(id: Int) {
  @shelf.change(it => it.delete(id))
  open(@open_id)
}
