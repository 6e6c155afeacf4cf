// The map, which says which of the performer's joints drives each of the character's.
import ./anatomy { ChainId, Stretch }
import ./comparison { Comparison }
import ./lineup
import ./skeleton { Joint }

table Verdict | words: Str {
  paired      | "your pairing"
  uncertain   | "uncertain"
  undriven    | "undriven"
  spare       | "spare"
  best        | "best guess"
}

// One line of the map. `driver` is a joint of the performer's.
data Entry { driver: Joint?, verdict: Verdict }

pub fn csv(both: Comparison) -> Text {
  var text = "character,performer,match\n"
  for joint, entry in entries(both) {
    driver = entry.driver.map(theirs => cell(both.performer.skeleton.names[theirs])) else "-"
    text.add("{cell(both.character.skeleton.names[joint])},{driver},{entry.verdict.words}\n")
  }

  text
}

// No name has a comma or a line break. The csv library would also quote a byte-order mark.
fn cell(name: Str) -> Text {
  if name.has('"') { "\"{name.replace("\"", "\"\"")}\"" } else { name }
}

// A joint's line agrees with its pairing, and with what the table says of it.
spec fn is_faithful(both: Comparison, joint: Joint, entry: Entry) -> Bool {
  both.matching.links.get(joint) is some(link)
    and if entry.driver is some(theirs) {
      link.driver is some(id) and both.performer.chain_of.get(theirs) == id
    }
    and match both.pairings[joint] {
      some(:driven_by(named)) => entry.verdict is :paired and entry.driver == named
      some(:undriven) => entry.verdict is :paired and entry.driver is none
      none => entry.verdict is not :paired
        and if link.basis.is_uncertain { entry.verdict is :uncertain }
        and if entry.verdict is :best { entry.driver is not none }
    }
}

// Whether the table gives one driver to all of `joints[first..=last]`.
spec fn is_in_one_run(both: Comparison, joints: [Joint], first: Int, last: Int) -> Bool {
  every at in first..last {
    both.matching.links[joints[at]].driver == both.matching.links[joints[at + 1]].driver
  }
}

// Along a run, no guess goes against the driver's order, or uses one of its joints twice. `found`
// has an item for each of `joints`, which are consecutive in a chain.
spec fn keeps_order(both: Comparison, joints: [Joint], found: [Entry]) -> Bool {
  found.size == joints.size and every b in 0..found.size, a in 0..b {
    has_guess = found[a].verdict is not :paired or found[b].verdict is not :paired
    if has_guess
        and is_in_one_run(both, joints, a, b)
        and found[a].driver is some(earlier)
        and found[b].driver is some(later) {
      both.performer.position_of[earlier] < both.performer.position_of[later]
    }
  }
}

// Returns an item for each of the character's joints.
fn entries(both: Comparison) -> List<Entry> {
  claim result.size == both.character.skeleton.size()
  claim every joint, entry in result { is_faithful(both, joint, entry) }
  claim every chain in both.character.chains {
    keeps_order(both, chain.joints, chain.joints.map(joint => result[joint]))
  }

  body = both.character
  by_chain = List.filled_by(body.chains.size, id => chain_entries(both, id))
  List.filled_by(
    body.chain_of.size,
    joint => by_chain[body.chain_of[joint]][body.position_of[joint]],
  )
}

fn chain_entries(both: Comparison, id: ChainId) -> List<Entry> {
  require id < both.character.chains.size
  spec joints = both.character.chains[id].joints
  claim keeps_order(both, joints, result)
  claim every at, entry in result { is_faithful(both, joints[at], entry) }

  drivers = both.character.chains[id].joints.map(joint => both.matching.links[joint].driver)
  var found = List<Entry>()
  for at, driver in drivers {
    invariant found.size <= at and (at < drivers.size or found.size == at)
    invariant every open in found.size..min(at + 1, drivers.size) {
      drivers[open] == drivers[found.size]
    }

    invariant if 0 < found.size < drivers.size { drivers[found.size - 1] != drivers[found.size] }
    invariant keeps_order(both, joints[..found.size], found)
    invariant every done, entry in found { is_faithful(both, joints[done], entry) }

    if at + 1 < drivers.size and drivers[at + 1] == driver { continue }
    found.append(run_entries(both, Stretch { chain: id, from: found.size, to: at + 1 }, driver))
  }

  found
}

// The stretch has some joints, and the table gives them all this driver.
spec fn is_driven_by(both: Comparison, run: Stretch, driver: ChainId?) -> Bool {
  both.character.chains.get(run.chain) is some(chain)
    and run.from < run.to <= chain.joints.size
    and every at in run.from..run.to { both.matching.links[chain.joints[at]].driver == driver }
}

fn run_entries(both: Comparison, run: Stretch, driven_by: ChainId?) -> List<Entry> {
  proved require is_driven_by(both, run, driven_by)
  claim keeps_order(both, both.character.joints_in(run), result)
  claim every at, entry in result { is_faithful(both, both.character.joints_in(run)[at], entry) }

  joints = both.character.joints_in(run)
  is_shaky = has_uncertain(both, joints)
  id = driven_by else return joints.map(joint => {
    Entry { driver: none, verdict: verdict(both.pairings[joint] is not none, is_shaky, :undriven) }
  })

  driver = both.performer.chains[id]
  fixed = fixed_places(both, run, id)
  places = lineup.line_up(fixed.pins, driver.joints.size, driver.role is :spine)
  List.filled_by(joints.size, at => {
    place = places[at]
    Entry {
      driver: place.driver.map(position => driver.joints[position]),
      verdict: verdict(
        both.pairings[joints[at]] is not none,
        is_shaky or fixed.is_uncertain or place.is_uncertain,
        if place.driver is none { :spare } else { :best },
      ),
    }
  })
}

fn verdict(is_paired: Bool, is_uncertain: Bool, otherwise: Verdict) -> Verdict {
  if is_paired { :paired } else if is_uncertain { :uncertain } else { otherwise }
}

// Whether the table calls any of these joints uncertain.
fn has_uncertain(both: Comparison, joints: [Joint]) -> Bool {
  joints.any(joint => both.matching.links[joint].basis.is_uncertain)
}

// `pins` has an item for each joint of a run. `is_uncertain` is about what the run borrows.
data Fixed { pins: List<Size?>, is_uncertain: Bool = false }

// A run is fixed by its own pairings. An arm or a leg that has none borrows its mirror image's.
fn fixed_places(both: Comparison, run: Stretch, driver: ChainId) -> Fixed {
  proved require is_driven_by(both, run, driver)
  claim every at, joint in both.character.joints_in(run) {
    if both.pairings[joint] is some(pairing) {
      pairing is :driven_by(named)
        and result.pins.get(at) is some(some(pin))
        and both.performer.chains[driver].joints.get(pin) == named
    }
  }

  joints = both.character.joints_in(run)
  basis = both.matching.links[joints[0]].basis
  own = Fixed { pins: pins(both, joints, driver) }
  if basis.is_given or both.character.chains[run.chain].role is not :arm | :leg { return own }

  lender = both.character.mirror_image(run.chain) else return own
  lenders_driver = both.performer.mirror_image(driver) else return own

  // The search is slow among many matching limbs, and most of those are uncertain already.
  is_open = basis.is_uncertain or could_borrow_otherwise(both, run.chain, driver)
  borrowed = loan(both, lender, lenders_driver) else return Fixed { ..own, is_uncertain: is_open }
  Fixed {
    pins: borrowed,
    is_uncertain: is_open or has_uncertain(both, both.character.chains[lender].joints),
  }
}

// Whether the order of the lines could change what a limb borrows. It can't if all the mirror
// images that the limb and its driver could have would lend it the same, or if none would lend
// anything.
fn could_borrow_otherwise(both: Comparison, limb: ChainId, driver: ChainId) -> Bool {
  lenders = both.character.possible_mirror_images(limb)
  drivers = Set.of(both.performer.possible_mirror_images(driver))
  loans = lenders.flat_map(lender => {
    used =
      both.character.chains[lender].joints.filter_map(joint => both.matching.links[joint].driver)
    Set.of(used.filter(id => drivers.has(id))).filter_map(id => loan(both, lender, id))
  })

  first = loans.first() else return false
  loans.size < lenders.size * drivers.size or loans.any(other => other != first)
}

// The pairings that join two chains, if there are some and they're in order.
fn loan(both: Comparison, lender: ChainId, driver: ChainId) -> List<Size?>? {
  lent = pins(both, both.character.chains[lender].joints, driver)
  if lent.any(pin => pin is not none) and lineup.is_in_order(lent) { lent } else { none }
}

// For each of these joints, the position in `driver` that its pairing names, if it names one.
fn pins(both: Comparison, joints: [Joint], driver: ChainId) -> List<Size?> {
  joints.map(joint => match both.pairings[joint] {
    some(:driven_by(named)) if both.performer.chain_of[named] == driver =>
      both.performer.position_of[named]
    else => none
  })
}
