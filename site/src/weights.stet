// The weights, and how the others make room when one of them moves.
import json { Json }
import ./proportions { Importance }

pub type Percent = Int where 0 <= it <= 100
pub data Weight { percent: Percent, is_locked: Bool = false }

// The weight that was moved last, and all the weights as they were before it began to move. Further
// moves of that weight start from there again. Otherwise rounding would pile up along a drag, and
// the slider would arrive at a different result from the one that its track was painted with.
data Slide { at: Size, from: List<Weight> }

pub type Weights { pub readonly all: List<Weight>, slide: Slide? = none }
  claim @all.sum(weight => weight.percent) == 100
  claim if @slide is some(slide) { slide.leads_to(@all) }

// Weights as they're written in a link or in storage, where anyone may have edited them.
pub type Written { all: List<Weight>, slide: Slide? = none }

pub Written is Json
pub Weights is Json

pub Weights is StandIn {
  fn stand_in(self) -> Written { Written { all: @all, slide: @slide } }

  // A false slide is only dropped. Earlier releases saved those that came in links, and to refuse
  // one would make all of that person's decisions unreadable.
  fn from_stand_in(take written: Written) -> Weights? {
    claim (result is none) == (old written.all.sum(weight => weight.percent) != 100)
    claim if result is some(weights) { weights.all == old written.all }
    claim never panics

    var weights = try Weights.from_list(written.all)
    if written.slide is some(slide) and slide.leads_to(weights.all) { weights.slide = slide }
    weights
  }
}

// Whether making this slide really gives these weights.
fn Slide.leads_to(self, all: [Weight]) -> Bool {
  @from.sum(weight => weight.percent) == 100
    and keeps_locks(@from, all)
    and @at < all.size
    and is_free(@from, @at)
    and shifted(@from, @at, all[@at].percent) == all
}

// Whether the same weights are locked in both lists, and none of those has moved.
pub fn keeps_locks(before: [Weight], after: [Weight]) -> Bool {
  before.size == after.size and every i in 0..before.size {
    before[i].is_locked == after[i].is_locked
      and (not before[i].is_locked or before[i].percent == after[i].percent)
  }
}

// Every claim about locks rests on `keeps_locks`, so this stops it from being weakened.
pub proof fn a_kept_lock_has_not_moved(before: [Weight], after: [Weight], at: Size) {
  require keeps_locks(before, after) and at < before.size and before[at].is_locked
  claim after[at] == before[at]
}

// Returns none unless they total 100.
pub fn Weights.from_list(take all: List<Weight>) -> Weights? {
  claim (result is none) == (all.sum(weight => weight.percent) != 100)
  claim if result is some(weights) { weights.all == all }

  if all.sum(weight => weight.percent) != 100 { return none }
  Weights { all }
}

pub fn Weights.last_moved(self) -> Size? { @slide?.at }

// How much of the hundred the unlocked weights have between them.
pub fn Weights.unlocked_total(self) -> Int { @all.sum(unlocked_part) }

fn unlocked_part(weight: Weight) -> Int {
  if weight.is_locked { 0 } else { weight.percent }
}

pub fn Weights.can_move(self, at: Size) -> Bool {
  require at < @all.size

  is_free(@all, at)
}

// A weight can only move if another is free to make up the difference.
fn is_free(all: [Weight], at: Size) -> Bool {
  require at < all.size

  not all[at].is_locked and any other in 0..all.size { other != at and not all[other].is_locked }
}

// Moves one weight as near to `target` as the locks allow. The other unlocked weights make up the
// difference, in proportion to their sizes.
pub fn Weights.moved(self, at: Size, target: Percent) -> Weights {
  require at < @all.size
  claim keeps_locks(@all, result.all)
  claim if @can_move(at) { result.all[at].percent == min(target, @unlocked_total()) }
  claim if not @can_move(at) { result == self }

  // Moving a weight to where it already is changes none of them.
  claim if target == @all[at].percent { result.all == @all }
  claim result.unlocked_total() == @unlocked_total()
  claim never panics
  claim terminates

  if not @can_move(at) { return self }
  from = if @slide is some(slide) and slide.at == at { slide.from } else { @all }
  proof same_locks_leave_the_same(from, @all)
  all = shifted(from, at, min(target, @unlocked_total()))
  Weights { all, slide: Slide { at, from: copy from } }
}

proof fn same_locks_leave_the_same(before: [Weight], after: [Weight]) {
  require keeps_locks(before, after)
  claim before.sum(weight => weight.percent) - before.sum(unlocked_part)
    == after.sum(weight => weight.percent) - after.sum(unlocked_part)

  if before.size > 0 {
    same_locks_leave_the_same(before[..before.size - 1], after[..after.size - 1])
  }
}

// Points are passed one at a time, so none is lost to rounding, and no weight ever steps backward
// while another is dragged one way.
fn shifted(from: [Weight], at: Size, target: Percent) -> List<Weight> {
  proved require at < from.size and is_free(from, at)
  proved require from.sum(weight => weight.percent) == 100
  claim result.sum(weight => weight.percent) == 100 and keeps_locks(from, result)
  claim result[at].percent == min(target, from.sum(unlocked_part))
  claim if target == from[at].percent { result == from }
  claim never panics
  claim terminates

  var now: List<Weight> = from
  step = if target > from[at].percent { 1 } else { -1 }
  while now[at].percent != target {
    // Each point passes between two unlocked weights, so both rules hold at every step.
    invariant now.sum(weight => weight.percent) == 100 and keeps_locks(from, now)
    invariant now.sum(unlocked_part) == from.sum(unlocked_part)
    invariant if step == 1 { now[at].percent <= target } else { now[at].percent >= target }
    decreases (target - now[at].percent).abs()

    partner = next_partner(from, now, at, must_give: step == 1) else break
    now[partner].percent -= step
    now[at].percent += step
  }

  now
}

// Chooses the weight that gives the next point to the one `at`, or takes the next from it.
fn next_partner(from: [Weight], now: [Weight], at: Size, must_give: Bool) -> Size? {
  proved require from.size == now.size
  claim match result {
    some(other) => other < now.size and other != at and can_trade(now[other], must_give)
    none => every other in 0..now.size { other == at or not can_trade(now[other], must_give) }
  }

  var partner: Size? = none, highest = Int.min_value()
  for other, weight in now {
    if other == at or not can_trade(weight, must_give) { continue }
    turn = priority(from[other].percent, weight.percent)
    if partner is none or turn > highest { (partner, highest) = (other, turn) }
  }

  partner
}

fn can_trade(weight: Weight, must_give: Bool) -> Bool {
  not weight.is_locked and (weight.percent > 0 or not must_give)
}

// This is Sainte-Laguë's way of sharing out seats. Its last term makes weights of zero take turns.
fn priority(start: Percent, now: Percent) -> Int {
  traded = (now - start).abs()
  start * 10_000_000 / (2 * traded + 1) - traded
}

// Whether there's a number for each weight, and somewhere for the unlocked points to go.
pub fn Weights.can_follow(self, numbers: [Importance]) -> Bool {
  numbers.size == @all.size
    and (@unlocked_total() == 0
      or any i, weight in @all { not weight.is_locked and numbers[i] > 0 })
}

// Shares what isn't locked in proportion to the numbers. That of a locked weight has no say.
pub fn Weights.in_proportion_to(self, numbers: [Importance]) -> Weights {
  require @can_follow(numbers)
  claim keeps_locks(@all, result.all)
  claim if result.all == @all { result == self }

  // A 0 gets no weight, and the larger of two numbers never gets the smaller.
  claim every i, weight in result.all { weight.is_locked or numbers[i] > 0 or weight.percent == 0 }
  claim every i, one in result.all {
    every j, other in result.all {
      one.is_locked or other.is_locked or numbers[i] <= numbers[j] or one.percent >= other.percent
    }
  }

  // Each is less than a point from its exact share.
  spec whole = @unlocked_numbers(numbers).sum()
  claim every i, weight in result.all {
    weight.is_locked
      or @unlocked_total() == 0
      or (numbers[i] * @unlocked_total() - weight.percent * whole).abs() < whole
  }

  shares = proportions.share_out(@unlocked_total(), @unlocked_numbers(numbers))
  var all = copy @all
  for i, share in shares {
    invariant all.size == @all.size and every j, was in @all {
      all[j] == if j < i and not was.is_locked { Weight { percent: shares[j] } } else { was }
    }

    invariant all.sum(weight => weight.percent)
      == 100 - @all[..i].sum(unlocked_part) + shares[..i].sum()

    if not all[i].is_locked { all[i].percent = share }
  }

  // Forgetting the last slide would repaint its track, and leave Undo a step with nothing to show.
  if all == @all { return self }
  Weights { all }
}

fn Weights.unlocked_numbers(self, numbers: [Importance]) -> List<Importance> {
  require numbers.size == @all.size
  claim result.size == @all.size
  claim every i, weight in @all {
    result[i] == if weight.is_locked { 0 } else { numbers[i] }
  }

  List.filled_by(@all.size, i => if @all[i].is_locked { 0 } else { numbers[i] })
}

pub fn Weights.with_lock(self, at: Size, is_locked: Bool) -> Weights {
  require at < @all.size
  claim result.all.size == @all.size
  claim result.all[at] == Weight { percent: @all[at].percent, is_locked }
  claim every i in 0..@all.size { i == at or result.all[i] == @all[i] }

  if @all[at].is_locked == is_locked { return self }
  var all = copy @all
  all[at].is_locked = is_locked
  Weights { all }
}

// Adds a weight at the end, with an even share of whatever isn't locked.
pub fn Weights.with_another(self) -> Weights {
  claim result.all.size == @all.size + 1 and keeps_locks(@all, result.all[..@all.size])
  claim not result.all[@all.size].is_locked

  even_share = @unlocked_total() / (@all.count(weight => not weight.is_locked) + 1)
  Weights { all: copy @all + [Weight { percent: 0 }] }.moved(@all.size, even_share)
}

// Hands a weight's points to the others, and drops it. Returns none if the locks prevent that.
pub fn Weights.without(self, at: Size) -> Weights? {
  require at < @all.size
  claim (result is none) == (@all[at].percent > 0 and not @can_move(at))
  claim if result is some(rest) { keeps_locks(@all.without(at), rest.all) }

  var all = @moved(at, 0).all
  if all.remove(at).percent > 0 { return none }
  Weights { all }
}

// Where a slider ends up decides all the weights, and the way that it got there doesn't.
pub proof fn path_is_ignored(weights: Weights, at: Size, detour: Percent, target: Percent) {
  require at < weights.all.size
  claim if weights.moved(at, target) returns direct and weights.moved(at, detour) returns halfway {
    halfway.moved(at, target) == direct
  }
}
