// Rule 16: a part never loses its driver because a strand on it is paired with that driver.
import ./bodies { arm_paths, leg_paths, mannequin, mannequin_on_pelvis, torso_path }
import ./matching { match_up }
import ./models { is_strand, supports }
import ./people { Build, Outfit }
import ./readings { compared, drivers, in_suit, report, role_of }
import ./rigs { Growths, from_paths, grown, rig, shuffled, wished }

test "the spine stays driven when both arms are paired with the chest" {
  expect report(in_suit(mannequin(), "LLeg1 lleg1, LArm1 chest, RArm1 chest")) == """
    19 joints: 19 driven, 0 undriven. 0 uncertain.

    Part   Character     Driven by  Performer     Match         Notes
    spine  Hips..Chest   spine      hips..chest   best guess
    leg    LLeg1..LLeg3  leg        lleg1..lleg3  your pairing
    leg    RLeg1..RLeg3  leg        rleg1..rleg3  best guess
    arm    LArm1..LArm4  spine      hips..chest   your pairing
    arm    RArm1..RArm4  spine      hips..chest   your pairing
    head   Neck..Head    head       neck..head    best guess
    -      -             arm        larm1..larm4  unused
    -      -             arm        rarm1..rarm4  unused\n
    """
}

test "a part keeps its driver though the strand that's paired with it was one of a pair" {
  hair = "Head LEar1 LEar2 LEar3, Head REar1 REar2 REar3"
  (body, pairs, part, driver) = each(
    // The wings are all that shows where a bird's chest is.
    (mannequin(), "LArm1 chest, RArm1 chest", "Chest", "hips"),
    // Once one is paired, the pigtails would make the skull look like a chest.
    ("{mannequin()}, {hair}, Head A1 A2 A3 A4, Head B1 B2 B3 B4", "A1 head", "Neck", "neck"),
    // Without its ears, the neck is no likelier a head than the forked cape.
    ("{mannequin()}, {hair}, Chest Cape Fold1 Fold2, Cape Hem", "LEar1 head", "Neck", "neck"),
  )

  expect drivers(in_suit(body), part) == driver
  expect drivers(in_suit(body, pairs), part) == driver
  seated = from_paths(mannequin_on_pelvis())
  expect drivers(compared(seated, seated, "LLeg1 Pelvis"), "Pelvis") == "Pelvis"
}

test "pairing the eyes doesn't run the head on into a ponytail that's left undriven" {
  body = "{mannequin()}, Head LEye, Head REye, Head Pony1 Pony2 Pony3"
  expect drivers(in_suit(body, "Pony1 -, LEye head, REye head"), "Neck Head Pony3") == "neck neck -"
}

test "pairing a strand doesn't run the spine back into a base that's left undriven" {
  expect drivers(in_suit("- Root Hips A1 A2, Hips B1 B2", "Root -, A1 hips"), "Hips") == "hips"
}

test "a pairing with the spine still says which of three lookalikes is in the middle" {
  body = "- {torso_path}, Hips Tail1 Tail2 Tail3, {leg_paths}, {arm_paths}, Chest Pack"
  both = in_suit(body, "Tail1 hips, Pack chest, LLeg1 lleg1")
  expect role_of(both, "Tail1") == :tail and drivers(both, "Hips RLeg1 Neck") == "hips rleg1 neck"
}

// Pairs each strand in turn with the driver of the part that it hangs from.
fn expect_parts_keep_drivers(ours: Skeleton, theirs: Skeleton, choice: u8) {
  before = compared(ours, theirs)
  for strand in before.character.chains {
    part = before.character.chains[strand.parent else continue]
    driver = before.matching.links[part.first()].driver else continue
    if not is_strand(ours, strand.first()) { continue }

    joints = before.performer.chains[driver].joints[..]
    name = ours.names[strand.joints[Int(choice) % strand.joints.size]]
    after = compared(ours, theirs, "{name} {theirs.names[joints[Int(choice) % joints.size]]}")
    expect part.joints.all(joint => after.matching.links[joint].driver == driver)
  }
}

test "no part of a person loses its driver because a strand on it is paired with that driver" (
  build: Build,
  outfit: Outfit,
  choice: u8,
) {
  runs = build.runs(outfit, "hips1 spine3 neck1 head1 lArm2 rLeg1")
  expect_parts_keep_drivers(shuffled(rig(runs), choice), rig(build.runs([], "")), choice)
}

test "no part of any body loses its driver because a strand on it is paired with that driver" (
  steps: Growths,
  choice: u8,
) {
  expect_parts_keep_drivers(shuffled(grown(steps), choice), grown(steps), choice)
}

// This gives the pairings to the matcher alone, so the body is read in the same way each time.
test "a part keeps its driver when anything that hangs from it is paired with that driver" (
  ours: Growths,
  theirs: Growths?,
  wishes: List<(u8, u8?)>,
  choice: u8,
) {
  character = Anatomy(grown(ours))
  performer = Anatomy(grown(theirs else ours))
  given = wished(character.skeleton, performer.skeleton, wishes.first_items(3))
  before = match_up(character, performer, given).links
  small = Int(choice) % character.chains.size
  if before[character.chains[small].first()].basis.is_given { return }

  for part in supports(character, small) {
    first = character.chains[part].first()
    driver = before[first].driver else continue
    var more = copy given
    more[character.chains[small].last()] = :driven_by(performer.chains[driver].last())
    expect match_up(character, performer, more).links[first].driver == driver
  }
}
