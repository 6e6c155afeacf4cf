// Rule 12: a prop on one arm doesn't part the arms.
import ./anatomy { Anatomy }
import ./bodies { doll }
import ./people { Doll, Strand, StrandLength }
import ./readings { chain_named, doll_frame, frame }
import ./rigs { rig, shuffled }

test "an arm that holds a sword of several joints isn't the head" {
  body = "{doll()}, top 1 head1"
  expect frame(Anatomy(rig("{body}, lE 2 lArm3, rE 2 rArm3, sword 2 rArm3"))) == doll_frame

  // A sword twice as long as the fingers looks just like a forearm that comes out of a sleeve.
  expect frame(Anatomy(rig("{body}, sword 4 rArm3"))) == doll_frame.replace("rArm3", "sword4")
}

test "whatever strand hangs from one arm, the arms are a pair and the spine ends at the chest" (
  drawn: Doll,
  prop: Strand,
  cape: StrandLength?,
  seed: u8,
) {
  unarmed = Doll { ..drawn, accessories: drawn.accessories.filter(item => item is not :sword) }
  mounts = ["rArm1", "rArm2", "rArm3", "rA1", "rA2"]
  var runs = "{unarmed.runs()}, prop {prop.length} {mounts[prop.at % 5]}"
  if cape is some(length) { runs += ", cape {length} chest1" }

  body = Anatomy(shuffled(rig(runs), seed))
  left = chain_named(body, "lArm1")
  right = chain_named(body, "rArm1")
  expect left.role is :arm and left.pair is not none and left.pair == right.pair
  expect body.span(body.spine().joints) == "hips1..chest1"
}
