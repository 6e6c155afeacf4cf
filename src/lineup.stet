// Lines up a run of the character's joints with the chain that drives it. Joints go by their
// positions here, counted from the root's end.

// `driver` is a position in the driver's chain, or none if the joint is left over.
pub data Place { driver: Size?, is_uncertain: Bool = false }

// If there are two positions, the first is nearer the root.
spec fn precedes(first: Size?, second: Size?) -> Bool {
  if first is some(a) and second is some(b) { a < b }
}

spec fn is_rising(pins: [Size?]) -> Bool {
  every b in 0..pins.size, a in 0..b { precedes(pins[a], pins[b]) }
}

spec fn are_below(pins: [Size?], limit: Int) -> Bool {
  every pin in pins {
    if pin is some(at) { at < limit }
  }
}

// The places rise through the driver's joints `from..to`, and so use none of them twice.
spec fn rises_through(places: [Place], from: Int, to: Int) -> Bool {
  every place in places {
    if place.driver is some(at) { from <= at < to }
  } and every b in 0..places.size, a in 0..b { precedes(places[a].driver, places[b].driver) }
}

// `pins` has an item for each joint of the run, with the position that it's fixed to, if any.
pub fn line_up(pins: [Size?], driver_size: Size, is_spine: Bool) -> List<Place> {
  require pins.size > 0 and driver_size > 0
  require every pin in pins {
    if pin is some(at) { at < driver_size }
  }

  claim result.size == pins.size
  claim every at, pin in pins { pin is none or result[at].driver == pin }

  // Only two pins can be out of order, or share a joint.
  claim every b in 0..pins.size, a in 0..b {
    if pins[a] is none or pins[b] is none { precedes(result[a].driver, result[b].driver) }
  }

  if not is_in_order(pins) {
    return pins.map(pin => Place { driver: pin, is_uncertain: pin is none })
  }

  fill_gaps(if is_spine { with_ends(pins, driver_size) } else { pins }, driver_size)
}

// Whether the pins follow the driver's order, and name no joint twice.
pub fn is_in_order(pins: [Size?]) -> Bool {
  claim result == is_rising(pins)

  var next: Int = 0
  for pin in pins {
    at = pin else continue
    if at < next { return false }
    next = at + 1
  }

  true
}

// Fixes the two first joints together, and then the two last, where both are still free.
fn with_ends(pins: [Size?], driver_size: Size) -> List<Size?> {
  proved require pins.size > 0
    and driver_size > 0
    and is_rising(pins)
    and are_below(pins, driver_size)
  claim result.size == pins.size and is_rising(result) and are_below(result, driver_size)
  claim every at, pin in pins { pin is none or result[at] == pin }

  var fixed = copy pins
  if fixed[0] is none and not fixed.has(0) { fixed[0] = 0 }

  (ours, theirs) = (fixed.size - 1, Size(driver_size - 1))
  if fixed[ours] is none and not fixed.has(theirs) { fixed[ours] = theirs }
  fixed
}

// How joints are counted off in a gap.
type Count = from_first | from_last | evenly

fn fill_gaps(pins: [Size?], driver_size: Size) -> List<Place> {
  proved require is_rising(pins) and are_below(pins, driver_size)
  claim result.size == pins.size and rises_through(result, 0, driver_size)
  claim every at, pin in pins { pin is none or result[at].driver == pin }

  var places = List<Place>(), next: Size = 0
  for at, pin in pins {
    invariant places.size <= at and next <= driver_size and rises_through(places, 0, next)
    invariant every done in 0..at {
      pins[done] is none or done < places.size and places[done].driver == pins[done]
    }

    fixed = pin else continue
    count: Count = if places.is_empty() { :from_last } else { :evenly }
    places.append(gap(at - places.size, next, fixed, count))
    places.push(Place { driver: fixed })
    next = fixed + 1
  }

  places.append(gap(pins.size - places.size, next, driver_size, :from_first))
  places
}

// The places for a gap that has `ours` joints of the run, and the driver's joints `from..to`.
fn gap(ours: Size, from: Size, to: Size, count: Count) -> List<Place> {
  require from <= to
  claim result.size == ours and rises_through(result, from, to)

  theirs = to - from
  is_uncertain = theirs > 0 and theirs != ours
  if ours <= theirs {
    return partners(ours, theirs, count).map(at => Place { driver: from + at, is_uncertain })
  }

  var places = List.filled(ours, Place { driver: none, is_uncertain })
  driven = partners(theirs, ours, count)
  for number, at in driven {
    invariant places.size == ours and every done, place in places {
      if place.driver is some(used) { from <= used < from + number and driven[used - from] == done }
    }

    places[at].driver = from + number
  }

  places
}

// For each of the `fewer` joints on one side of a gap, which of the `more` on the other it goes
// with.
fn partners(fewer: Size, more: Size, count: Count) -> List<Size> {
  require fewer <= more
  claim result.size == fewer and every partner in result { partner < more }
  claim every b in 0..fewer, a in 0..b { result[a] < result[b] }

  List.filled_by(fewer, number => match count {
    :from_first => Size(number)
    :from_last => Size(number + more - fewer)
    // Counting from 1, this is k(n+1)/(s+1), rounded to the nearest with halves down.
    :evenly => Size((2 * (number + 1) * (more + 1) + fewer) / (2 * (fewer + 1)) - 1)
  })
}
