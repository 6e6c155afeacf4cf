// The user's own pairings of the character's joints with the performer's.
import ./lines { BadLine }
import ./skeleton { Joint, Skeleton }

pub type Pairing = driven_by(Joint) | undriven

// Each line has a joint of the character's, and then one of the performer's or `-`. Returns an item
// for each of the character's joints.
pub fn parse(text: Str, character: Skeleton, performer: Skeleton) -> List<Pairing?> {
  var pairings = unpaired(character), line_of = Map<Joint, Size>()
  for line in lines.read(text) {
    number = line.number
    joint = character.find(line.first)
      else fail BadLine { number, message: "the character has no joint {line.first}" }

    if line_of.get(joint) is some(earlier) {
      fail BadLine { number, message: "{line.first} is already paired on line {earlier}" }
    }

    line_of[joint] = number
    pairings[joint] = if line.second is some(name) {
      :driven_by(performer.find(name)
        else fail BadLine { number, message: "the performer has no joint {name}" })
    } else {
      :undriven
    }
  }

  pairings
}

pub fn unpaired(character: Skeleton) -> List<Pairing?> { List.filled(character.size(), none) }
