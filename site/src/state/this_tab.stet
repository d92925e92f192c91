// Opening, saving and deleting decisions in this tab. The history and any trial belong to the open
// decision, so they end when another takes its place, or another tab changes it.
import page { Storage }
import storage
import ../decisions { Decision }
import ../examples
import ../shelves { Saved, Shelf }
import ./history
import ./trials

// The choice starts from what's saved, so it has to come second.
part saves, choice

// The decision that the history leads to, or that a trial began on. They're only safe while that's
// still what's saved.
var relied_on: Saved? = none

pub fn open(id: Int) {
  if id != @chosen_id { start_afresh() }
  @chosen_id = id
  @shelf.change(it => it.last_opened = id)
}

pub fn open_new(fresh: Decision) { open(@shelf.change(it => it.add(fresh))) }

// Opens an example or a blank decision. One that's still untouched is used again, so that they
// don't pile up.
pub fn open_untouched(fresh: Decision) {
  match @saved.first_where(it => it.decision == fresh)?.id {
    some(id) => open(id)
    none => open_new(fresh)
  }
}

pub fn delete(id: Int) {
  @shelf.change(it => it.delete(id))
  open(@open_id)
}

internal fn rely_on(known: Decision) { @relied_on = Saved { id: @open_id, decision: known } }

internal fn save(changed: Decision) {
  rely_on(changed)
  id = @open_id
  @shelf.change(it => it.update(id, changed))
}

fn follow_other_tab() {
  found = @shelf.value.find(@chosen_id)
  if @relied_on != found { start_afresh() }

  // If this tab's decision was deleted, it stays with the one that took its place.
  @chosen_id = found.id
}

fn start_afresh() {
  trials.put_back()
  history.clear()
}
