// Rule 8: hair doesn't change the spine, the arms or the neck.
import ./anatomy { Anatomy }
import ./bodies { doll, doll_arms, doll_legs, doll_torso, pigtails_and_bun }
import ./branches
import ./forks
import ./people { Doll, Hair }
import ./portrait
import ./readings { doll_frame, frame, in_doll_suit, report }
import ./rigs { joint_named, rig, shuffled }

fn portrait_text(runs: Str) -> Text { portrait.of("", Anatomy(rig(runs))).text() }

test "pigtails and a bun are features of the head" {
  expect portrait_text("{doll()}, {pigtails_and_bun}") == """
    46 joints in 17 chains.

    Part       Chain          Joints  Hangs from  Pairs with  Notes
    spine      hips1..chest1  3
    leg        lLeg1..lLeg3   3       hips1       rLeg1
    leg        rLeg1..rLeg3   3       hips1       lLeg1
    arm        lArm1..lArm3   3       chest1      rArm1
      finger   lA1..lA2       2       lArm3
      finger   lB1..lB2       2       lArm3
      finger   lC1..lC2       2       lArm3
      finger   lD1..lD2       2       lArm3
    arm        rArm1..rArm3   3       chest1      lArm1
      finger   rA1..rA2       2       rArm3
      finger   rB1..rB2       2       rArm3
      finger   rC1..rC2       2       rArm3
      finger   rD1..rD2       2       rArm3
    head       neck1..head1   2       chest1
      feature  pig1..pig5     5       head1       tig1
      feature  tig1..tig5     5       head1       pig1
      feature  bun1..bun3     3       head1\n
    """
}

test "the performer's arms drive the arms, and not the pigtails" {
  expect report(in_doll_suit("{doll()}, {pigtails_and_bun}")) == """
    46 joints: 17 driven, 29 undriven. 28 uncertain.

    Part       Character      Driven by  Performer      Match                Notes
    spine      hips1..chest1  spine      hips1..chest1  best guess
    leg        lLeg1..lLeg3   leg        lLeg1..lLeg3   uncertain            ?1
    leg        rLeg1..rLeg3   leg        rLeg1..rLeg3   uncertain            ?1
    arm        lArm1..lArm3   arm        lArm1..lArm5   uncertain            ?2
      finger   lA1..lA2       -          -              undriven, uncertain  x1 (as its arm is)
      finger   lB1..lB2       -          -              undriven, uncertain  x1 (as its arm is)
      finger   lC1..lC2       -          -              undriven, uncertain  x1 (as its arm is)
      finger   lD1..lD2       -          -              undriven, uncertain  x1 (as its arm is)
    arm        rArm1..rArm3   arm        rArm1..rArm5   uncertain            ?2
      finger   rA1..rA2       -          -              undriven, uncertain  x1 (as its arm is)
      finger   rB1..rB2       -          -              undriven, uncertain  x1 (as its arm is)
      finger   rC1..rC2       -          -              undriven, uncertain  x1 (as its arm is)
      finger   rD1..rD2       -          -              undriven, uncertain  x1 (as its arm is)
    head       neck1..head1   head       neck1..head1   best guess
      feature  pig1..pig5     -          -              undriven             x2
      feature  tig1..tig5     -          -              undriven             x2
      feature  bun1..bun3     -          -              undriven             x2

    ?1  Too close to call: lLeg1 and rLeg1 could go with lLeg1 and rLeg1 in more than one way.
    ?2  Too close to call: lArm1 and rArm1 could go with lArm1 and rArm1 in more than one way.
    x1  Undriven finger: lA1, lB1, lC1, lD1, rA1, rB1, rC1 and rD1.
    x2  Undriven feature: pig1, tig1 and bun1.\n
    """
}

test "a centaur with no hands keeps its upper body" {
  back = "hips 1, back 1 hips1, withers 1 back1, waist 1 withers1, chest 1 waist1"
  limbs = "lHind 4 hips1, rHind 4 hips1, lFore 4 withers1, rFore 4 withers1"
  centaur = "{back}, neck 1 chest1, head 1 neck1, {limbs}, lArm 3 chest1, rArm 3 chest1"
  expect report(in_doll_suit(centaur)) == """
    29 joints: 21 driven, 8 undriven. 14 uncertain.

    Part   Character       Driven by  Performer      Match       Notes
    spine  hips1..chest1   spine      hips1..chest1  best guess
    leg    lHind1..lHind4  leg        lLeg1..lLeg3   uncertain   ?1
    leg    rHind1..rHind4  leg        rLeg1..rLeg3   uncertain   ?1
    leg    lFore1..lFore4  -          -              undriven    x1
    leg    rFore1..rFore4  -          -              undriven    x1
    arm    lArm1..lArm3    arm        lArm1..lArm5   uncertain   ?2
    arm    rArm1..rArm3    arm        rArm1..rArm5   uncertain   ?2
    head   neck1..head1    head       neck1..head1   best guess

    ?1  Too close to call: lHind1 and rHind1 could go with lLeg1 and rLeg1 in more than one way.
    ?2  Too close to call: lArm1 and rArm1 could go with lArm1 and rArm1 in more than one way.
    x1  Undriven leg: lFore1 and rFore1.\n
    """
}

test "forked wings beyond the hands are arms" {
  back = "hips 1, spine 2 hips1, chest 1 spine2, back 2 chest1, neck 1 back2, head 1 neck1"
  wings = ["l", "r"].map(side => {
    "{side}Wing 3 back2, {side}Rib 3 {side}Wing3, {side}Tip 3 {side}Wing3"
  })

  expect portrait_text("{back}, {doll_legs}, {doll_arms("chest1")}, {wings.join(", ")}") == """
    54 joints in 20 chains.

    Part      Chain           Joints  Hangs from  Pairs with  Notes
    spine     hips1..back2    6
    leg       lLeg1..lLeg3    3       hips1       rLeg1
    leg       rLeg1..rLeg3    3       hips1       lLeg1
    arm       lArm1..lArm3    3       chest1      rArm1
      finger  lA1..lA2        2       lArm3
      finger  lB1..lB2        2       lArm3
      finger  lC1..lC2        2       lArm3
      finger  lD1..lD2        2       lArm3
    arm       rArm1..rArm3    3       chest1      lArm1
      finger  rA1..rA2        2       rArm3
      finger  rB1..rB2        2       rArm3
      finger  rC1..rC2        2       rArm3
      finger  rD1..rD2        2       rArm3
    arm       lWing1..lWing3  3       back2       rWing1
      finger  lRib1..lRib3    3       lWing3
      finger  lTip1..lTip3    3       lWing3
    arm       rWing1..rWing3  3       back2       lWing1
      finger  rRib1..rRib3    3       rWing3
      finger  rTip1..rTip3    3       rWing3
    head      neck1..head1    2       back2\n
    """
}

test "a person with hands keeps the spine, the arms and the neck under any hair" (
  drawn: Doll,
  hair: Hair,
  seed: u8,
) {
  expect frame(Anatomy(rig(drawn.runs()))) == doll_frame
  hairy = rig("{drawn.runs()}{drawn.hair(hair)}")
  all = branches.measure(hairy)
  looks_like_hand =
    ["neck1", "neck2"].any(name => forks.ends_in_hand(all, joint_named(hairy, name)))
  if not looks_like_hand { expect frame(Anatomy(shuffled(hairy, seed))) == doll_frame }
}

test "a strand that pairs up with a forked jaw is still hair" {
  face = "jaw 1 head1, tongue 2 jaw1, teeth 1 jaw1, ponytail 4 head1"
  expect frame(Anatomy(rig("{doll()}, {face}"))) == doll_frame
}

test "the head doesn't run on down its longest strand" {
  body = Anatomy(rig("{doll()}, braid 20 head1, crown 1 head1, pig 3 crown1, tig 3 crown1"))
  expect body.chains.filter(chain => chain.role is :head).map(chain => body.span(chain.joints))
    == ["neck1..head1"]
}

test "two bunches of hair aren't a close call for the spine" {
  bunches = "front 1 head1, a 4 front1, b 4 front1, back 2 head1, c 3 back2, d 3 back2, bun 2 head1"
  body = Anatomy(rig("{doll()}, {bunches}, lEar 3 head1, rEar 3 head1"))
  expect frame(body) == doll_frame and body.doubts.all(doubt => doubt.kind is not :way_to_head)
}

test "hands count when their arms hang from a girdle" {
  hair = "pig 15 head1, tig 15 head1, bun 3 head1"
  expect frame(
    Anatomy(rig("{doll_torso}, {doll_legs}, yoke 1 chest1, {doll_arms("yoke1")}, {hair}"))
  ) == doll_frame
}

test "strands one joint beyond the hands, or beyond feet with toes, are limbs" {
  winged = Anatomy(rig("{doll()}, lWing 5 neck1, rWing 5 neck1, top 1 head1"))
  expect frame(winged)
    == "hips1..neck1 / lArm1..lArm3 lWing1..lWing5 rArm1..rArm3 rWing1..rWing5 / head1"
  bird = Anatomy(rig("{doll_torso}, {doll_arms("hips1")}, lWing 5 chest1, rWing 5 chest1"))
  expect frame(bird) == "hips1..chest1 / lWing1..lWing5 rWing1..rWing5 / neck1"
}
