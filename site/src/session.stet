// The decision that's open, and the one way to change it.
import storage
import ./decisions { Decision }
import ./examples
import ./shelves { Shelf }
import ./weights { Percent }

live shelf = storage.slot("decisions", Shelf(examples.apartments()))

// Each tab has its own, so two decisions can be open side by side.
var chosen_id = @shelf.value.last_opened

pub live saved = @shelf.value.saved
pub live is_unreadable = @shelf.is_unreadable
pub live open_id = @shelf.value.find(@chosen_id).id
pub live decision = @shelf.value.find(@chosen_id).decision

pub fn change(make_change: fn(edit Decision)) {
  var changed = copy @decision
  make_change(edit changed)
  save(changed)
}

pub fn move_weight(criterion: Size, target: Percent) {
  change(it => it.move_weight(criterion, target))
}

fn save(changed: Decision) {
  id = @open_id
  @shelf.change(it => it.update(id, changed))
}

pub fn open(id: Int) {
  @chosen_id = id
  @shelf.change(it => it.last_opened = id)
}

pub fn start(fresh: Decision) { open(@shelf.change(it => it.add(fresh))) }

pub fn delete(id: Int) {
  @shelf.change(it => it.delete(id))
  open(@open_id)
}
