import ./bodies { person }
import ./models { supports }
import ./readings { drivers_in, guessed }
import ./rigs { Growths, grown, rig, wished }

// What drives each of these joints, when the performer is a plain person. Unlike `compared`, this
// gives the pairings to the matcher alone, so they don't change how the body is read.
fn matched(runs: Str, names: Str, pairs: Str = "") -> Text {
  character = Anatomy(rig(runs))
  performer = Anatomy(rig(person()))
  given = pairings.parse(pairs, character.skeleton, performer.skeleton)
  found = match_up(character, performer, given)
  drivers_in(found, character, performer, names)
}

test "a person matches a person, but the sides and the fingers are uncertain" {
  expect matched(person(), "spine2 neck1 lLeg2 rLeg2 lArm1 rArm4 lThumb1 rPinky3")
    == "hips1 neck1 lLeg1? rLeg1? lArm1? rArm1? lThumb1? rPinky1?"
}

test "a tail and wings are left undriven" {
  angel = "{person()}, tail 6 hips1, lWing 7 spine3, rWing 7 spine3"
  expect matched(angel, "tail1 lWing1 rWing1 lArm1") == "- - - lArm1?"
}

test "a centaur's hind legs are driven, as they're where the performer's are" {
  centaur = "{person()}, lFore 4 spine1, rFore 4 spine1"
  expect matched(centaur, "lLeg1 rLeg1 lFore1 rFore1") == "lLeg1? rLeg1? - -"
}

test "arms drive a spider's spare legs, and any leg could have been chosen" {
  legs = ["a", "b", "c", "d", "e", "f"].map(name => "{name} 4 body1").join(", ")
  expect matched("body 1, head 2 body1, {legs}", "a1 d1 b1 e1 c1 f1")
    == "lLeg1? rLeg1? lArm1? rArm1? -? -?"
}

test "a match that rests on a doubt is uncertain" {
  expect matched("{person()}, cape 5 spine3", "neck1 cape1 hips1") == "neck1? -? hips1"
}

test "no chain of the performer's is guessed twice" (ours: Growths, theirs: Growths) {
  character = Anatomy(grown(ours))
  found = guessed(character, Anatomy(grown(theirs)))
  used = character.chains.filter_map(chain => found.links[chain.first()].driver)
  expect Set.of(used).size == used.size
}

test "pairing one limb settles the other, even against the order of the lines" {
  expect matched(person(), "lLeg1 rLeg1 lArm1 rArm1 lThumb1", "lLeg3 rLeg2\nrArm1 lArm1")
    == "rLeg1 lLeg1 rArm1 lArm1 rThumb1?"
  centaur = "{person()}, lFore 4 spine1, rFore 4 spine1"
  expect matched(centaur, "lLeg1 rLeg1 lFore1 rFore1", "lFore1 lLeg1") == "- - lLeg1 rLeg1"
}

test "pairing a finger settles its arm" {
  expect matched(person(), "lThumb1 lArm1 rArm1", "lThumb2 rPinky1") == "rPinky1 rArm1 lArm1"
}

test "a pairing may join any two parts, share a driver, or leave a part undriven" {
  body = "{person()}, tail 6 hips1"
  expect matched(body, "tail1 neck1", "tail4 neck2") == "neck1 -"
  expect matched(body, "lArm1 rArm1 lThumb1 rThumb1", "lArm1 lArm1\nrArm1 lArm1")
    == "lArm1 lArm1 lThumb1? lThumb1?"
  expect matched(body, "lArm1 lThumb1 rArm1", "lArm2 -") == "- - rArm1?"
}

test "two pairings in one chain divide it" {
  expect matched("worm 6", "worm1 worm3 worm4 worm5 worm6", "worm2 hips1\nworm4 neck1\nworm6 -")
    == "hips1 hips1 neck1 neck1 -"
}

test "every pairing is followed, and only what it hangs from is guessed to share its driver" (
  ours: Growths,
  theirs: Growths,
  wishes: List<(u8, u8?)>,
) {
  character = Anatomy(grown(ours))
  performer = Anatomy(grown(theirs))
  given = wished(character.skeleton, performer.skeleton, wishes)
  links = match_up(character, performer, given).links
  for joint, pairing in given {
    if pairing is some(:undriven) { expect links[joint] == Link { driver: none, basis: :given } }
    some(:driven_by(named)) = pairing else continue
    driver = links[joint].driver else panic("a paired joint has a driver")
    expect performer.chains[driver].joints.has(named)
    sharers = Set.of(character.chains.flat_map(chain => {
      is_paired =
        chain.joints.any(other => links[other].basis.is_given and links[other].driver == driver)
      if is_paired {
        supports(character, character.chain_of[chain.first()]).keys()
      } else {
        []
      }
    }))

    for other, link in links {
      if link.driver == driver and not link.basis.is_given {
        id = character.chain_of[other]
        expect sharers.has(id)
        expect fit.kinship(character.chains[id].role, performer.chains[driver].role) > 0
      }
    }
  }
}
