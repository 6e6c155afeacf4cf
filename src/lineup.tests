// Pins and places are written as the driver's positions, with "-" for none and "?" for uncertain.
fn lined_up(pins: Str, driver_size: Size, is_spine: Bool = false) -> Text {
  given: List<Size?> = pins.words().map(word => Size(try word.to_int()))
  line_up(given, driver_size, is_spine)
    .map(place => {
      "{place.driver.map(at => "{at}") else "-"}{if place.is_uncertain { "?" } else { "" }}"
    })
    .join(" ")
}

test "with nothing fixed, joints are counted from the first" {
  expect lined_up("- - -", 3) == "0 1 2"
  expect lined_up("- - -", 2) == "0? 1? -?"
  expect lined_up("- -", 3) == "0? 1?"
}

test "beyond the fixed joints, they're counted outward" {
  expect lined_up("- - - 2 -", 3) == "-? 0? 1? 2 -"
  expect lined_up("- 3 - -", 6) == "2? 3 4 5"
}

test "between two fixed joints, they're spread evenly, with halves down" {
  expect lined_up("0 - - 2", 3) == "0 1? -? 2"
  expect lined_up("0 - 3", 4) == "0 1? 3"
  expect lined_up("0 - - - - 3", 4) == "0 -? 1? 2? -? 3"
  expect lined_up("0 - - 1", 2) == "0 - - 1"
}

test "a spine's ends are fixed where both are free, the first before the last" {
  expect lined_up("- - -", 5, is_spine: true) == "0 2? 4"
  expect lined_up("-", 3, is_spine: true) == "0"
  expect lined_up("- -", 1, is_spine: true) == "0 -"
  expect lined_up("- 0 - -", 2, is_spine: true) == "- 0 - 1"
  expect lined_up("1 - 2", 5, is_spine: true) == "1 - 2"
}

test "pins that are out of order, or name a joint twice, are kept with nothing guessed" {
  expect lined_up("- 2 - 1 -", 4, each(false, true)) == "-? 2 -? 1 -?"
  expect lined_up("1 1 -", 4, each(false, true)) == "1 1 -?"
}

// A slow model, from the ticket's words. A fixed pair is a position in the run and one in the
// driver.
fn modeled(pins: [Size?], driver_size: Size, is_spine: Bool) -> List<Place> {
  var fixed = List<(Int, Int)>()
  for at, pin in pins {
    if pin is some(driver) { fixed.push((at, driver)) }
  }

  var places = pins.map(pin => Place { driver: pin })
  if fixed.any(a => fixed.any(b => a.0 < b.0 and a.1 >= b.1)) {
    for edit place in places { place.is_uncertain = place.driver is none }
    return places
  }

  if is_spine {
    if fixed.all(pair => 0 < pair.0 and 0 < pair.1) { fixed.insert(0, (0, 0)) }
    last = (pins.size - 1, driver_size - 1)
    if fixed.all(pair => pair.0 < last.0 and pair.1 < last.1) { fixed.push(last) }
  }

  for (at, driver) in fixed { places[at].driver = Size(driver) }
  for number in 0..=fixed.size {
    before = fixed.get(number - 1) else (-1, -1)
    after = fixed.get(number) else (pins.size, driver_size)
    var ours = numbers_between(before.0, after.0), theirs = numbers_between(before.1, after.1)
    for at in ours {
      places[at].is_uncertain = theirs.size > 0 and ours.size != theirs.size
    }

    if 0 < number < fixed.size {
      if ours.size < theirs.size {
        theirs = spaced(theirs, ours.size)
      } else {
        ours = spaced(ours, theirs.size)
      }
    } else if number < fixed.size {
      ours.reverse()
      theirs.reverse()
    }

    for step in 0..min(ours.size, theirs.size) { places[ours[step]].driver = Size(theirs[step]) }
  }

  places
}

fn numbers_between(low: Int, high: Int) -> List<Int> {
  List.filled_by(high - low - 1, at => low + 1 + at)
}

// For each k up to s, the joint whose number is nearest to k(n+1)/(s+1). A tie goes to the first.
fn spaced(joints: [Int], s: Int) -> List<Int> {
  n = joints.size
  numbers_between(0, s + 1).map(k => {
    nearest = numbers_between(0, n + 1).min_by(number => (number * (s + 1) - k * (n + 1)).abs())
    joints[(nearest else panic("there are at least s joints")) - 1]
  })
}

test "every way to pin a short run agrees with the model" {
  for driver_size in 1..=5 {
    for size in 1..=5 {
      choices = driver_size + 1
      for code in 0..choices.pow(size) {
        pins = List.filled_by(size, at => Size.of(code / choices.pow(at) % choices - 1))
        for is_spine in [false, true] {
          expect line_up(pins, driver_size, is_spine) == modeled(pins, driver_size, is_spine)
        }
      }
    }
  }
}

test "every spread of up to 30 joints agrees with the model" {
  for driver_size in 1..=30 {
    for size in 1..=30 {
      pins = List<Size?>.filled(size, none)
      expect line_up(pins, driver_size, true) == modeled(pins, driver_size, true)
    }
  }
}
