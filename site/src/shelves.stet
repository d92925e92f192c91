// All of a person's decisions, as they're saved in the browser.
import json { Json, RawJson }
import ./decisions { Decision }
import ./examples

pub data Saved { key id: Int, decision: Decision }

pub type Shelf {
  pub readonly saved: List<Saved>,
  pub last_opened: Int,
  next_id: Int,
  set_aside: List<RawJson> = [],        // The text of each decision that couldn't be read.
  pub readonly just_refused: Size = 0,  // How many of those were found as this shelf was read.
}
  // There's always something to show.
  claim @saved.size > 0
  claim every it in @saved { it.id < @next_id }
  claim every method { identical(@set_aside, old @set_aside) }

pub Shelf is Json {
  is_saved = true
  skip just_refused
}

// A shelf's text, told apart but not yet read, so that damage to one part costs none of the others.
data Parts {
  saved: List<RawJson>,
  last_opened: RawJson?,
  next_id: RawJson?,
  set_aside: List<RawJson> = [],
}

data Readable { id: RawJson?, decision: Decision }

Parts is Json { is_saved = true }
Readable is Json { is_saved = true }

// Returns none if the text can't be told apart into decisions, or none of them can be read.
pub fn read(text: Str) -> Shelf? {
  if json.try_decode<Shelf>(text) is some(whole) and ids_differ(whole.saved) { return whole }
  salvage(try json.try_decode<Parts>(text))
}

fn ids_differ(saved: [Saved]) -> Bool { Set.of(saved.map(it => it.id)).size == saved.size }

fn read_decision(part: RawJson) -> Readable? { json.try_decode<Readable>(part.text()) }

fn read_id(part: RawJson?) -> Size? { json.try_decode<Size>((try part).text()) }

fn salvage(parts: Parts) -> Shelf? {
  // Every decision that can be read is listed, in its order, and every other is set aside.
  spec sound = parts.saved.filter_map(read_decision)
  spec damaged = parts.saved.filter(part => read_decision(part) is none)
  claim (result is none) == sound.is_empty()
  claim if result is some(shelf) {
    shelf.saved.size == sound.size
      and (every at, it in shelf.saved { it.decision == sound[at].decision })
      and identical(shelf.set_aside, parts.set_aside + damaged)
      and shelf.just_refused == damaged.size
  }

  // None is hidden behind another that has the same id.
  claim if result is some(shelf) { shelf.saved.all_distinct(it => it.id) }

  readable = parts.saved.filter_map(read_decision)
  refused = parts.saved.filter(part => read_decision(part) is none)
  if readable.is_empty() { return none }

  // One whose id is damaged or repeated gets a new one.
  highest = readable.filter_map(it => read_id(it.id)).max() else 0
  var saved = List<Saved>(), next_id = max(read_id(parts.next_id) else 0, highest + 1)
  for at, found in readable {
    invariant saved.size == at and every i in 0..at { saved[i].decision == readable[i].decision }

    if read_id(found.id) is some(id) and saved.all(it => it.id != id) {
      saved.push(Saved { id, decision: found.decision })
    } else {
      saved.push(Saved { id: next_id, decision: found.decision })
      next_id += 1
    }
  }

  Shelf {
    saved,
    last_opened: read_id(parts.last_opened) else saved[0].id,
    next_id,
    set_aside: parts.set_aside + refused,
    just_refused: refused.size,
  }
}

pub fn Shelf.new(first: Decision) -> Shelf {
  Shelf { saved: [Saved { id: 0, decision: first }], last_opened: 0, next_id: 1 }
}

// Gives the newest one instead if this one couldn't be read, or another tab has deleted it.
pub fn Shelf.find(self, id: Int) -> Saved { @saved.first_where(it => it.id == id) else @saved[0] }

// The id of the decision that a tab starts with. `own` is the one that it had before a reload.
pub fn Shelf.first_to_show(self, own: Int?) -> Int {
  claim any it in @saved { it.id == result }

  // A tab's decision is never swapped for another while it's still saved.
  claim every it in @saved {
    if own == some(it.id) { result == it.id }
  }

  claim every it in @saved {
    if it.id == @last_opened and every other in @saved { own != some(other.id) } { result == it.id }
  }

  (@saved.first_where(it => own == some(it.id)) else @find(@last_opened)).id
}

// Returns its id.
pub fn Shelf.add(edit self, decision: Decision) -> Int {
  claim @saved == [Saved { id: result, decision }] + old @saved

  // No edit of it can reach a decision that was already here.
  claim every earlier in old @saved { earlier.id != result }

  @saved.insert(0, Saved { id: @next_id, decision })
  @next_id += 1
  @saved[0].id
}

pub fn Shelf.update(edit self, id: Int, decision: Decision) {
  claim @saved.size == old @saved.size
  claim every at, other in old @saved { other.id == id or @saved[at] == other }
  claim if old @find(id).id == id { @find(id).decision == decision }

  if edit @saved.first_where(it => it.id == id) is some(found) { found.decision = decision }
}

pub fn Shelf.delete(edit self, id: Int) {
  claim every other in old @saved { @saved.has(other) == (other.id != id) }

  @saved.retain(it => it.id != id)
  if @saved.is_empty() {
    @saved.push(Saved { id: @next_id, decision: examples.blank() })
    @next_id += 1
  }
}
