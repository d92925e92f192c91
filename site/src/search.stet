// The search for the nearest amount at which one entry brings its option a given fate.
import ./amounts { Amount }
import ./criteria { Measure }
import ./races { Fate, Race }
import ./reaches { Reach }

// A better amount never makes an option fare worse, so the search can go by halves.
pub fn nearest(race: Race, reach: Reach, start: Amount, end: Amount, fate: Fate) -> Amount? {
  spec measure = race.criterion.measure
  proved require reach.has(start) and reach.has(end)
  proved require fate != :ties and is_as_far(measure, fate, end, start)
  claim if result is some(found) {
    reach.has(found) and is_as_far(measure, fate, found, start) and race.fate(found) == fate
  }

  claim every amount: Amount {
    if reach.has(amount)
        and min(start, end) <= amount <= max(start, end)
        and race.fate(amount) == fate {
      result is some(found) and is_as_far(measure, fate, amount, found)
    }
  }

  claim terminates

  proof fate_lasts(race, fate)
  var near = start, far = end
  if race.fate(far) != fate { return none }
  if race.fate(near) == fate { return near }
  while reach.between(near, far) is some(middle) {
    invariant reach.has(near) and race.fate(near) != fate and is_as_far(measure, fate, near, start)
    invariant reach.has(far) and race.fate(far) == fate and is_as_far(measure, fate, far, near)
    decreases (far.units - near.units).abs()

    if race.fate(middle) == fate { far = middle } else { near = middle }
  }

  far
}

// Whether `amount` has gone at least as far as `other`, in the direction that leads to this fate.
pub spec fn is_as_far(measure: Measure, fate: Fate, amount: Amount?, other: Amount?) -> Bool {
  if fate == :loses {
    measure.is_no_worse(other, amount)
  } else {
    measure.is_no_worse(amount, other)
  }
}

proof fn fate_lasts(race: Race, fate: Fate) {
  require fate != :ties
  claim every near: Amount {
    every far: Amount {
      if is_as_far(race.criterion.measure, fate, far, near) and race.fate(near) == fate {
        race.fate(far) == fate
      }
    }
  } by {
    if fate == :loses {
      races.better_never_fares_worse(race, near, far)
    } else {
      // For a win, the farther amount is the better one.
      races.better_never_fares_worse(race, far, near)
    }
  }
}
