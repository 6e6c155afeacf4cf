// The user's own pairings of the character's joints with the performer's.
import ./lines { BadLine }
import ./prefixes { Finder }
import ./skeleton { Joint, Skeleton }

pub type Pairing = driven_by(Joint) | undriven

// Each line has a joint of the character's, and then one of the performer's or `-`. Returns an item
// for each of the character's joints.
pub fn parse(text: Str, character: Skeleton, performer: Skeleton) -> List<Pairing?> {
  (ours, theirs) = (Finder(character), Finder(performer))
  var pairings = unpaired(character), line_of = Map<Joint, Size>()
  for line in lines.read(text) {
    number = line.number
    joint = joint_named(line.first, ours, "character", number)
    if line_of.get(joint) is some(earlier) {
      fail BadLine { number, message: "{line.first} is already paired on line {earlier}" }
    }

    line_of[joint] = number
    pairings[joint] = if line.second is some(name) {
      :driven_by(joint_named(name, theirs, "performer", number))
    } else {
      :undriven
    }
  }

  pairings
}

fn joint_named(name: Str, finder: Finder, owner: Str, number: Size) -> Joint {
  match finder.find(name) {
    :one(joint) => joint
    :missing => fail BadLine { number, message: "the {owner} has no joint {name}" }
    :several(a, b) => {
      names = finder.skeleton.names[..]
      fail BadLine {
        number,
        message: "{name} could be the {owner}'s {names[a]} or {names[b]}, so name it in full",
      }
    }
  }
}

pub fn unpaired(character: Skeleton) -> List<Pairing?> { List.filled(character.size(), none) }
