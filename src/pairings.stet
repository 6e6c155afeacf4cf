// The user's own pairings of the character's joints with the performer's.
import ./lines { BadLine, Line }
import ./prefixes { Finder, finds }
import ./skeleton { Joint, Skeleton }

pub type Pairing = driven_by(Joint) | undriven

// Each line has a joint of the character's, and then one of the performer's or `-`. Returns an item
// for each of the character's joints.
pub fn parse(text: Str, character: Skeleton, performer: Skeleton) -> List<Pairing?> {
  from_lines(lines.read(text), character, performer)
}

fn from_lines(given: [Line], character: Skeleton, performer: Skeleton) -> List<Pairing?> {
  // Each line pairs the joints that its names find, and nothing else is paired.
  claim if succeeds {
    result.size == character.size() and are_given(given, character.names, performer.names, result)
  }

  (ours, theirs) = (Finder(character), Finder(performer))
  var pairings = unpaired(character), line_of = Map<Joint, Size>()
  for line in given {
    // Every paired joint has its line recorded, so no later line can replace its pairing.
    invariant every joint, pairing in pairings { pairing is none or line_of.has(joint) }

    number = line.number
    joint = joint_named(line.first, ours, "character", number)
    if line_of.get(joint) is some(earlier) {
      fail BadLine { number, message: "{line.first} is already paired on line {earlier}" }
    }

    line_of[joint] = number
    pairings[joint] = if line.second is some(name) {
      :driven_by(joint_named(name, theirs, "performer", number))
    } else {
      :undriven
    }
  }

  pairings
}

spec fn says(line: Line, ours: [Text], theirs: [Text], joint: Joint, pairing: Pairing?) -> Bool {
  finds(ours, line.first, :one(joint)) and match pairing {
    some(:driven_by(driver)) => line.second is some(name) and finds(theirs, name, :one(driver))
    some(:undriven) => line.second is none
    none => false
  }
}

spec fn are_given(given: [Line], ours: [Text], theirs: [Text], pairings: [Pairing?]) -> Bool {
  (every line in given {
    any joint, pairing in pairings { says(line, ours, theirs, joint, pairing) }
  })
    and every joint, pairing in pairings {
      pairing is none or any line in given { says(line, ours, theirs, joint, pairing) }
    }
}

fn joint_named(name: Str, finder: Finder, owner: Str, number: Size) -> Joint {
  claim if succeeds {
    finds(finder.skeleton.names, name, :one(result))
  } else {
    every joint in 0..finder.skeleton.size() { not finds(finder.skeleton.names, name, :one(joint)) }
  }

  match finder.find(name) {
    :one(joint) => joint
    :missing => fail BadLine { number, message: "the {owner} has no joint {name}" }
    :several(a, b) => {
      names = finder.skeleton.names[..]
      fail BadLine {
        number,
        message: "{name} could be the {owner}'s {names[a]} or {names[b]}, so name it in full",
      }
    }
  }
}

pub fn unpaired(character: Skeleton) -> List<Pairing?> { List.filled(character.size(), none) }
