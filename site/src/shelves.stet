// All of a person's decisions, as they're saved in the browser.
import json { Json }
import ./decisions { Decision }
import ./examples

pub data Saved { key id: Int, decision: Decision }

pub type Shelf { pub readonly saved: List<Saved>, pub last_opened: Int, next_id: Int }
  // There's always something to show.
  claim @saved.size > 0
  claim every it in @saved { it.id < @next_id }

pub Shelf is Json { is_saved = true }

pub fn Shelf.new(first: Decision) -> Shelf {
  Shelf { saved: [Saved { id: 0, decision: first }], last_opened: 0, next_id: 1 }
}

// Gives the newest one instead if this one has been deleted, as another tab may have done.
pub fn Shelf.find(self, id: Int) -> Saved { @saved.first_where(it => it.id == id) else @saved[0] }

// Returns its id.
pub fn Shelf.add(edit self, decision: Decision) -> Int {
  claim @saved == [Saved { id: result, decision }] + old @saved

  // No edit of it can reach a decision that was already here.
  claim every earlier in old @saved { earlier.id != result }

  @saved.insert(0, Saved { id: @next_id, decision })
  @next_id += 1
  @saved[0].id
}

pub fn Shelf.update(edit self, id: Int, decision: Decision) {
  claim @saved.size == old @saved.size
  claim every at, other in old @saved { other.id == id or @saved[at] == other }
  claim if old @find(id).id == id { @find(id).decision == decision }

  if edit @saved.first_where(it => it.id == id) is some(found) { found.decision = decision }
}

pub fn Shelf.delete(edit self, id: Int) {
  claim every other in old @saved { @saved.has(other) == (other.id != id) }

  @saved.retain(it => it.id != id)
  if @saved.is_empty() {
    @saved.push(Saved { id: @next_id, decision: examples.blank() })
    @next_id += 1
  }
}
