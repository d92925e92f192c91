// Which of the saved decisions this tab has open. Each tab has its own, so two can be open side by
// side.
part of this_tab

const open_id_key = "open-decision"

// It's the same as `open_id`, unless its decision has just been deleted.
var chosen_id = @shelf.value.first_to_show(Storage.get(:tab, open_id_key)?.to_int())

pub live open_id = @shelf.value.find(@chosen_id).id
pub live decision = @shelf.value.find(@chosen_id).decision

// If the browser won't store this, a reload starts as a new tab does.
task remember_for_reload {
  restart on @open_id

  _ = Storage.set(:tab, open_id_key, "{@open_id}")
}
