// Lines up a run of the character's joints with the chain that drives it. Joints go by their
// positions here, counted from the root's end.

// `driver` is a position in the driver's chain, or none if the joint is left over.
pub data Place { driver: Size?, is_uncertain: Bool = false }

// `pins` has an item for each joint of the run, with the position that it's fixed to, if any.
pub fn line_up(pins: [Size?], driver_size: Size, is_spine: Bool) -> List<Place> {
  require pins.size > 0 and driver_size > 0
  require every pin in pins {
    if pin is some(at) { at < driver_size }
  }

  if not is_in_order(pins) {
    return pins.map(pin => Place { driver: pin, is_uncertain: pin is none })
  }

  fill_gaps(if is_spine { with_ends(pins, driver_size) } else { pins }, driver_size)
}

// Whether the pins follow the driver's order, and name no joint twice.
pub fn is_in_order(pins: [Size?]) -> Bool {
  var next: Int = 0
  for pin in pins {
    at = pin else continue
    if at < next { return false }
    next = at + 1
  }

  true
}

// Fixes the two first joints together, and then the two last, where both are still free.
fn with_ends(pins: [Size?], driver_size: Size) -> List<Size?> {
  var fixed = copy pins
  if fixed[0] is none and not fixed.has(0) { fixed[0] = 0 }

  last = fixed.size - 1
  if fixed[last] is none and not fixed.has(driver_size - 1) { fixed[last] = driver_size - 1 }
  fixed
}

// How joints are counted off in a gap.
type Count = from_first | from_last | evenly

fn fill_gaps(pins: [Size?], driver_size: Size) -> List<Place> {
  var places = List<Place>(), next: Size = 0
  for at, pin in pins {
    fixed = pin else continue
    count: Count = if places.is_empty() { :from_last } else { :evenly }
    places.append(gap(at - places.size, next, fixed, count))
    places.push(Place { driver: fixed })
    next = fixed + 1
  }

  places.append(gap(pins.size - places.size, next, driver_size, :from_first))
  places
}

// The places for a gap that has `ours` joints of the run, and the driver's joints `from..to`.
fn gap(ours: Size, from: Size, to: Size, count: Count) -> List<Place> {
  require from <= to

  theirs = to - from
  is_uncertain = theirs > 0 and theirs != ours
  var places = List.filled(ours, Place { driver: none, is_uncertain })
  for number in 0..min(ours, theirs) {
    if ours <= theirs {
      places[number].driver = from + partner(number, ours, theirs, count)
    } else {
      places[partner(number, theirs, ours, count)].driver = from + number
    }
  }

  places
}

// Which of the `more` joints on one side of a gap goes with one of the `fewer` on the other.
fn partner(number: Size, fewer: Size, more: Size, count: Count) -> Size {
  require number < fewer <= more

  match count {
    :from_first => number
    :from_last => number + more - fewer
    // Counting from 1, this is k(n+1)/(s+1), rounded to the nearest with halves down.
    :evenly => (2 * (number + 1) * (more + 1) + fewer) / (2 * (fewer + 1)) - 1
  }
}
