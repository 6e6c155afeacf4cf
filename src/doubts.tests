// Rule 4, for the guesses about how a body is read. picks.tests has the ties between scores.
import ./bodies { monkey, person, with_hands }
import ./branches { likeness }
import ./hints { Hint, Hints }
import ./matching { Link, match_up }
import ./models { outline }
import ./pairings
import ./readings { compared, link_of, report, side_and_role }
import ./rigs { Growths, grown, joint_named, numbered, rig }
import ./stakes

fn explained(runs: Str) -> List<Text> {
  body = Anatomy(rig(runs))
  body.doubts.map(doubt => explain(body, doubt))
}

fn doubted(runs: Str) -> Text {
  body = Anatomy(rig(runs))
  is_doubted = stakes.doubted_chains(body)
  chains = body.reading_order().filter(id => is_doubted[id])
  chains.map(id => body.skeleton.names[body.chains[id].first()]).join(" ")
}

test "a plain body raises no doubts" {
  expect explained(person()) == [] and doubted(person()) == ""
}

test "each kind of doubt is explained" {
  expect explained("{person()}, tail 4 hips1, cape 5 spine3, sword 1 rArm4, pack 1 spine3") == [
    "neck1 and cape1 could each lead to the head.",
    "lLeg1, rLeg1 and tail1 have the same structure, so any of them could be the one in the middle.",
    "lArm1 and rArm1 look like a pair, but their structures differ, so they aren't mirrored.",
  ]
}

test "a doubt reaches the limbs beyond it, but not their fingers" {
  expect doubted("{person()}, sword 1 rArm4") == "lArm1 rArm1"
  halves = "middle 1, front 2 middle1, a 4 front2, b 4 front2, back 1 middle1, c 5 back1, d 5 back1"
  expect doubted(halves) == "middle1 back1 c1 d1 a1 b1"
}

type SpurredLength = u8 where 3 <= it <= 6
data SpurredLimb { length: SpurredLength, spur_at: u8? }
type SpurredLimbs = List<SpurredLimb> where it.size <= 6

test "a branch with no partner is in doubt, if it suits one side of a pair as well as the other does" (
  limbs: SpurredLimbs,
) {
  var runs = with_hands("hips 1, spine 3 hips1, neck 3 spine3")
  for number, limb in limbs {
    runs += ", limb{number}_ {limb.length} hips1"
    if limb.spur_at is some(at) {
      runs += ", spur{number}_ 1 limb{number}_{1 + at % limb.length}"
    }
  }

  body = Anatomy(rig(runs))
  all = body.branches[..]
  is_doubted = stakes.doubted_chains(body)
  ids = List.filled_by(limbs.size, at => body.chain_of[joint_named(body.skeleton, "limb{at}_1")])
  for pair in ids.filter_map(id => body.chains[id].pair) {
    for id in ids.filter(id => body.chains[id].pair is none) {
      first = body.chains[id].first()
      as_rival = max(likeness(all, first, all, pair.left), likeness(all, first, all, pair.right))
      if as_rival >= likeness(all, pair.left, all, pair.right) { expect is_doubted[id] }
    }
  }
}

test "a leg with a holster isn't certainly the tail, if the tail suits the other leg no better" {
  cowboy = rig("{person()}, holster 1 lLeg1, tail 5 hips1")
  both = compared(cowboy, monkey())
  expect link_of(both, "lLeg1").basis is :uncertain
  expect report(both).contains("lLeg1, rLeg1 and tail1 could pair up in more than one")

  settled = compared(cowboy, monkey(), each("lLeg1 lLeg1\nrLeg1 rLeg1", "tail1 tail1"))
  expect side_and_role(settled, "tail1") == "middle tail"
  expect not report(settled).contains("could pair up")
}

test "a doubt keeps its note while a guess rests on it, though its own chains are all paired" {
  made = compared(numbered("0 0 0"), monkey(), "j1 neck1\nj3 neck1").sheet("", "")
  expect made.rows[3].cells[4..] == ["undriven, uncertain", "x1 (rests on a guess in the notes)"]
  expect made.notes[0].text == "In the character, j1 and j3 could each lead to the head."
}

test "once nothing rests on a doubt, its note goes" {
  caped = rig("{person()}, cape 3 spine3")
  expect not report(compared(caped, monkey(), "neck1 neck1\ncape1 -")).contains("In the")
}

test "a head isn't certainly undriven if the performer may be upside down" {
  upper = "hips 1, spine 3 hips1, neck 3 spine3, lArm 4 spine3, rArm 4 spine3"
  performer = rig("{upper}, pelvis 1 hips1, lLeg 7 pelvis1, rLeg 7 pelvis1")
  both = compared(monkey(), performer)
  expect report(both).contains("spine1 and pelvis1 could each lead to the head")
  expect link_of(both, "neck1") == Link { driver: none, basis: :uncertain }
}

test "a close call for the head leaves the parts that it can't reach certain" {
  caped = rig("{person()}, cape 5 spine3, pack 1 spine3, tail 7 hips1")
  both = compared(caped, rig("{person()}, cape 6 spine3"))
  expect link_of(both, each("pack1", "tail1")) == Link { driver: none, basis: :best }
}

// The body as it would be read if each rival in a close call for its head had won. If the rivals
// match, the order of the lines chooses, and the tests of order cover that.
fn other_readings(body: Anatomy) -> List<Anatomy> {
  tree = body.skeleton
  calls = body.doubts.filter(doubt => {
    doubt.kind is :way_to_head and Set.of(doubt.joints.map(joint => outline(tree, joint))).size > 1
  })

  calls.flat_map(doubt => doubt.joints).map(rival => {
    var given = List<Hint?>.filled(tree.size(), none)

    // A hint of the head on a branch with limbs could end the spine too, and not just choose its
    // way.
    given[rival] = if body.pulls[rival] > 0 { :spine } else { :head }
    Anatomy.with_hints(tree, Hints(tree, given))
  })
}

test "what's certainly undriven has no driver, whichever way a close call for a head goes" (
  ours: Growths?,
  theirs: Growths?,
) {
  both = compared(
    ours.map(steps => grown(steps)) else monkey(),
    theirs.map(steps => grown(steps)) else monkey(),
  )

  unpaired = pairings.unpaired(both.character.skeleton)
  others = other_readings(both.character).map(body => match_up(body, both.performer, unpaired))
    + other_readings(both.performer).map(body => match_up(both.character, body, unpaired))
  for other in others {
    for joint, link in both.matching.links {
      if link == (Link { driver: none, basis: :best }) { expect other.links[joint].driver is none }
    }
  }
}
