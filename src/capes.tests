// Whether a character keeps its head beside a cape that's as long as its neck.
import ./anatomy { Anatomy }
import ./bodies { doll, doll_suit }
import ./people { Doll, StrandLength }
import ./readings { compared, doll_frame, frame, in_doll_suit, report }
import ./rigs { joint_named, rig, shuffled }

fn caped() -> Text { "{doll()}, top 1 head1, cape 3 chest1" }

test "a cape as long as the neck is an extra, and both are uncertain" {
  expect report(in_doll_suit(caped())) == """
    37 joints: 18 driven, 19 undriven. 34 uncertain.

    Part      Character      Driven by  Performer      Match                Notes
    spine     hips1..chest1  spine      hips1..chest1  best guess
    leg       lLeg1..lLeg3   leg        lLeg1..lLeg3   uncertain            ?1
    leg       rLeg1..rLeg3   leg        rLeg1..rLeg3   uncertain            ?1
    arm       lArm1..lArm3   arm        lArm1..lArm5   uncertain            ?2
      finger  lA1..lA2       -          -              undriven, uncertain  x2 (as its arm is)
      finger  lB1..lB2       -          -              undriven, uncertain  x2 (as its arm is)
      finger  lC1..lC2       -          -              undriven, uncertain  x2 (as its arm is)
      finger  lD1..lD2       -          -              undriven, uncertain  x2 (as its arm is)
    arm       rArm1..rArm3   arm        rArm1..rArm5   uncertain            ?2
      finger  rA1..rA2       -          -              undriven, uncertain  x2 (as its arm is)
      finger  rB1..rB2       -          -              undriven, uncertain  x2 (as its arm is)
      finger  rC1..rC2       -          -              undriven, uncertain  x2 (as its arm is)
      finger  rD1..rD2       -          -              undriven, uncertain  x2 (as its arm is)
    head      neck1..top1    head       neck1..head1   uncertain            ?3
    extra     cape1..cape3   -          -              undriven, uncertain  ?3 x1

    ?1  Too close to call: lLeg1 and rLeg1 could go with lLeg1 and rLeg1 in more than one way.
    ?2  Too close to call: lArm1 and rArm1 could go with lArm1 and rArm1 in more than one way.
    ?3  In the character, neck1 and cape1 could each lead to the head.
    x1  Undriven extra: cape1.
    x2  Undriven finger: lA1, lB1, lC1, lD1, rA1, rB1, rC1 and rD1.\n
    """
}

type Lengths = List<StrandLength> where it.size <= 3

test "the shortest strands at the chest could each be the head, until a pairing says which" (
  drawn: Doll,
  others: Lengths,
  seed: u8,
) {
  faceless = Doll {
    ..drawn,
    accessories: drawn.accessories.filter(item => item is not :eyes | :jaw | :backpack),
  }

  var runs = "{faceless.runs()}, cape {drawn.neck} chest1"
  var strands: List<(Text, u8)> = [("neck1", drawn.neck), ("cape1", drawn.neck)]
  for number, length in others {
    for name in ["l{number}_", "r{number}_"] {
      runs += ", {name} {length} chest1"
      if length >= 2 { strands.push(("{name}1", length)) }
    }
  }

  ours = shuffled(rig(runs), seed)
  shortest = strands.map(strand => strand.1).min()
  rivals = strands
    .filter(strand => strand.1 == shortest)
    .map(strand => joint_named(ours, strand.0))
    .sorted()
  body = Anatomy(ours)
  expect body.chains.filter(chain => chain.role is :head).map(chain => chain.first()) == [rivals[0]]
  expect rivals.count(rival => body.chain_at(rival).role is :extra) >= 1
  expect body.doubts.any(doubt => doubt.kind is :way_to_head and doubt.joints.sorted() == rivals)

  theirs = rig(doll_suit())
  links = compared(ours, theirs).matching.links
  expect rivals.all(rival => links[rival].basis is :uncertain)

  settled = compared(ours, theirs, "neck2 head1").character
  expect frame(settled).ends_with("/ neck1")
  expect settled.doubts.all(doubt => doubt.kind is not :way_to_head)
}

test "an arm with a sword pairs with the other arm, and not the neck with the cape" {
  body = Anatomy(rig("{caped()}, sword 1 rArm3"))
  expect frame(body) == doll_frame
  expect body.chains.all(chain => chain.role is not :arm or chain.pair is not none)
}

test "two hands pair up beside a neck and a cape, however unlike their arms are" {
  longer = caped().replace("rArm 3 chest1", "upper 4 chest1, rArm 3 upper4")
  body = Anatomy(rig(longer))
  expect frame(body) == doll_frame.replace("rArm1", "upper1")
  expect body.chains.all(chain => chain.role is not :arm or chain.pair is not none)
}

test "a performer's cape doesn't cost it its head either" {
  expect frame(compared(rig(doll()), rig(caped())).performer) == doll_frame
}

test "two strands that are paired with the performer's arms stay a pair" {
  body = in_doll_suit(caped(), "neck1 lArm1\ncape1 rArm1").character
  expect frame(body) == "hips1..chest1 / cape1..cape3 lArm1..lArm3 neck1..top1 rArm1..rArm3 / "
}

test "which sides the performer's limbs are on doesn't decide whether there's a head" {
  ours = "{caped()}, a 3 chest1, b 3 chest1"
  limbs = each("lArm1 lLeg1", "lArm1 rLeg1").words().list()
  body = in_doll_suit(ours, "a1 {limbs[0]}\nb1 {limbs[1]}").character
  expect body.chains.all(chain => chain.role is not :head)
}
