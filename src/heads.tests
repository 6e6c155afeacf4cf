// Whether a character keeps its head, whatever hair or clothes it has.
import ./anatomy { Anatomy }
import ./bodies { doll, doll_arms, doll_legs, doll_suit, doll_torso, pigtails_and_bun }
import ./branches
import ./forks
import ./people { Doll, Hair, Strand, StrandLength }
import ./portrait
import ./readings { chain_named, compared, doll_frame, frame, in_doll_suit, report }
import ./rigs { joint_named, rig, shuffled }

fn portrait_text(runs: Str) -> Text { portrait.of("", Anatomy(rig(runs))).text() }

test "pigtails and a bun are features of the head" {
  expect portrait_text("{doll()}, {pigtails_and_bun}") == """
    46 joints in 17 chains.

    Part       Chain          Joints  Hangs from  Pairs with  Notes
    spine      hips1..chest1  3
    leg        lLeg1..lLeg3   3       hips1       rLeg1
    leg        rLeg1..rLeg3   3       hips1       lLeg1
    arm        lArm1..lArm3   3       chest1      rArm1
      finger   lA1..lA2       2       lArm3
      finger   lB1..lB2       2       lArm3
      finger   lC1..lC2       2       lArm3
      finger   lD1..lD2       2       lArm3
    arm        rArm1..rArm3   3       chest1      lArm1
      finger   rA1..rA2       2       rArm3
      finger   rB1..rB2       2       rArm3
      finger   rC1..rC2       2       rArm3
      finger   rD1..rD2       2       rArm3
    head       neck1..head1   2       chest1
      feature  pig1..pig5     5       head1       tig1
      feature  tig1..tig5     5       head1       pig1
      feature  bun1..bun3     3       head1\n
    """
}

test "the performer's arms drive the arms, and not the pigtails" {
  expect report(in_doll_suit("{doll()}, {pigtails_and_bun}")) == """
    46 joints: 17 driven, 29 undriven. 28 uncertain.

    Part       Character      Driven by  Performer      Match                Notes
    spine      hips1..chest1  spine      hips1..chest1  best guess
    leg        lLeg1..lLeg3   leg        lLeg1..lLeg3   uncertain            ?1
    leg        rLeg1..rLeg3   leg        rLeg1..rLeg3   uncertain            ?1
    arm        lArm1..lArm3   arm        lArm1..lArm5   uncertain            ?2
      finger   lA1..lA2       -          -              undriven, uncertain  x1 (as its arm is)
      finger   lB1..lB2       -          -              undriven, uncertain  x1 (as its arm is)
      finger   lC1..lC2       -          -              undriven, uncertain  x1 (as its arm is)
      finger   lD1..lD2       -          -              undriven, uncertain  x1 (as its arm is)
    arm        rArm1..rArm3   arm        rArm1..rArm5   uncertain            ?2
      finger   rA1..rA2       -          -              undriven, uncertain  x1 (as its arm is)
      finger   rB1..rB2       -          -              undriven, uncertain  x1 (as its arm is)
      finger   rC1..rC2       -          -              undriven, uncertain  x1 (as its arm is)
      finger   rD1..rD2       -          -              undriven, uncertain  x1 (as its arm is)
    head       neck1..head1   head       neck1..head1   best guess
      feature  pig1..pig5     -          -              undriven             x2
      feature  tig1..tig5     -          -              undriven             x2
      feature  bun1..bun3     -          -              undriven             x2

    ?1  Too close to call: lLeg1 and rLeg1 could go with lLeg1 and rLeg1 in more than one way.
    ?2  Too close to call: lArm1 and rArm1 could go with lArm1 and rArm1 in more than one way.
    x1  Undriven finger: lA1, lB1, lC1, lD1, rA1, rB1, rC1 and rD1.
    x2  Undriven feature: pig1, tig1 and bun1.\n
    """
}

test "a centaur with no hands keeps its upper body" {
  back = "hips 1, back 1 hips1, withers 1 back1, waist 1 withers1, chest 1 waist1"
  limbs = "lHind 4 hips1, rHind 4 hips1, lFore 4 withers1, rFore 4 withers1"
  centaur = "{back}, neck 1 chest1, head 1 neck1, {limbs}, lArm 3 chest1, rArm 3 chest1"
  expect report(in_doll_suit(centaur)) == """
    29 joints: 21 driven, 8 undriven. 14 uncertain.

    Part   Character       Driven by  Performer      Match       Notes
    spine  hips1..chest1   spine      hips1..chest1  best guess
    leg    lHind1..lHind4  leg        lLeg1..lLeg3   uncertain   ?1
    leg    rHind1..rHind4  leg        rLeg1..rLeg3   uncertain   ?1
    leg    lFore1..lFore4  -          -              undriven    x1
    leg    rFore1..rFore4  -          -              undriven    x1
    arm    lArm1..lArm3    arm        lArm1..lArm5   uncertain   ?2
    arm    rArm1..rArm3    arm        rArm1..rArm5   uncertain   ?2
    head   neck1..head1    head       neck1..head1   best guess

    ?1  Too close to call: lHind1 and rHind1 could go with lLeg1 and rLeg1 in more than one way.
    ?2  Too close to call: lArm1 and rArm1 could go with lArm1 and rArm1 in more than one way.
    x1  Undriven leg: lFore1 and rFore1.\n
    """
}

test "forked wings beyond the hands are arms" {
  back = "hips 1, spine 2 hips1, chest 1 spine2, back 2 chest1, neck 1 back2, head 1 neck1"
  wings = ["l", "r"].map(side => {
    "{side}Wing 3 back2, {side}Rib 3 {side}Wing3, {side}Tip 3 {side}Wing3"
  })

  expect portrait_text("{back}, {doll_legs}, {doll_arms("chest1")}, {wings.join(", ")}") == """
    54 joints in 20 chains.

    Part      Chain           Joints  Hangs from  Pairs with  Notes
    spine     hips1..back2    6
    leg       lLeg1..lLeg3    3       hips1       rLeg1
    leg       rLeg1..rLeg3    3       hips1       lLeg1
    arm       lArm1..lArm3    3       chest1      rArm1
      finger  lA1..lA2        2       lArm3
      finger  lB1..lB2        2       lArm3
      finger  lC1..lC2        2       lArm3
      finger  lD1..lD2        2       lArm3
    arm       rArm1..rArm3    3       chest1      lArm1
      finger  rA1..rA2        2       rArm3
      finger  rB1..rB2        2       rArm3
      finger  rC1..rC2        2       rArm3
      finger  rD1..rD2        2       rArm3
    arm       lWing1..lWing3  3       back2       rWing1
      finger  lRib1..lRib3    3       lWing3
      finger  lTip1..lTip3    3       lWing3
    arm       rWing1..rWing3  3       back2       lWing1
      finger  rRib1..rRib3    3       rWing3
      finger  rTip1..rTip3    3       rWing3
    head      neck1..head1    2       back2\n
    """
}

test "a person with hands keeps the spine, the arms and the neck under any hair" (
  drawn: Doll,
  hair: Hair,
  seed: u8,
) {
  expect frame(Anatomy(rig(drawn.runs()))) == doll_frame
  hairy = rig("{drawn.runs()}{drawn.hair(hair)}")
  all = branches.measure(hairy)
  looks_like_hand =
    ["neck1", "neck2"].any(name => forks.ends_in_hand(all, joint_named(hairy, name)))
  if not looks_like_hand { expect frame(Anatomy(shuffled(hairy, seed))) == doll_frame }
}

test "a strand that pairs up with a forked jaw is still hair" {
  face = "jaw 1 head1, tongue 2 jaw1, teeth 1 jaw1, ponytail 4 head1"
  expect frame(Anatomy(rig("{doll()}, {face}"))) == doll_frame
}

test "the head doesn't run on down its longest strand" {
  body = Anatomy(rig("{doll()}, braid 20 head1, crown 1 head1, pig 3 crown1, tig 3 crown1"))
  expect body.chains.filter(chain => chain.role is :head).map(chain => body.span(chain.joints))
    == ["neck1..head1"]
}

test "two bunches of hair aren't a close call for the spine" {
  bunches = "front 1 head1, a 4 front1, b 4 front1, back 2 head1, c 3 back2, d 3 back2, bun 2 head1"
  body = Anatomy(rig("{doll()}, {bunches}, lEar 3 head1, rEar 3 head1"))
  expect frame(body) == doll_frame and body.doubts.all(doubt => doubt.kind is not :way_to_head)
}

test "hands count when their arms hang from a girdle" {
  hair = "pig 15 head1, tig 15 head1, bun 3 head1"
  expect frame(
    Anatomy(rig("{doll_torso}, {doll_legs}, yoke 1 chest1, {doll_arms("yoke1")}, {hair}"))
  ) == doll_frame
}

test "strands one joint beyond the hands, or beyond feet with toes, are limbs" {
  winged = Anatomy(rig("{doll()}, lWing 5 neck1, rWing 5 neck1, top 1 head1"))
  expect frame(winged)
    == "hips1..neck1 / lArm1..lArm3 lWing1..lWing5 rArm1..rArm3 rWing1..rWing5 / head1"
  bird = Anatomy(rig("{doll_torso}, {doll_arms("hips1")}, lWing 5 chest1, rWing 5 chest1"))
  expect frame(bird) == "hips1..chest1 / lWing1..lWing5 rWing1..rWing5 / neck1"
}

fn caped() -> Text { "{doll()}, top 1 head1, cape 3 chest1" }

test "a cape as long as the neck is an extra, and both are uncertain" {
  expect report(in_doll_suit(caped())) == """
    37 joints: 18 driven, 19 undriven. 34 uncertain.

    Part      Character      Driven by  Performer      Match                Notes
    spine     hips1..chest1  spine      hips1..chest1  best guess
    leg       lLeg1..lLeg3   leg        lLeg1..lLeg3   uncertain            ?1
    leg       rLeg1..rLeg3   leg        rLeg1..rLeg3   uncertain            ?1
    arm       lArm1..lArm3   arm        lArm1..lArm5   uncertain            ?2
      finger  lA1..lA2       -          -              undriven, uncertain  x2 (as its arm is)
      finger  lB1..lB2       -          -              undriven, uncertain  x2 (as its arm is)
      finger  lC1..lC2       -          -              undriven, uncertain  x2 (as its arm is)
      finger  lD1..lD2       -          -              undriven, uncertain  x2 (as its arm is)
    arm       rArm1..rArm3   arm        rArm1..rArm5   uncertain            ?2
      finger  rA1..rA2       -          -              undriven, uncertain  x2 (as its arm is)
      finger  rB1..rB2       -          -              undriven, uncertain  x2 (as its arm is)
      finger  rC1..rC2       -          -              undriven, uncertain  x2 (as its arm is)
      finger  rD1..rD2       -          -              undriven, uncertain  x2 (as its arm is)
    head      neck1..top1    head       neck1..head1   uncertain            ?3
    extra     cape1..cape3   -          -              undriven, uncertain  ?3 x1

    ?1  Too close to call: lLeg1 and rLeg1 could go with lLeg1 and rLeg1 in more than one way.
    ?2  Too close to call: lArm1 and rArm1 could go with lArm1 and rArm1 in more than one way.
    ?3  In the character, neck1 and cape1 could each lead to the head.
    x1  Undriven extra: cape1.
    x2  Undriven finger: lA1, lB1, lC1, lD1, rA1, rB1, rC1 and rD1.\n
    """
}

type Lengths = List<StrandLength> where it.size <= 3

test "the shortest strands at the chest could each be the head, until a pairing says which" (
  drawn: Doll,
  others: Lengths,
  seed: u8,
) {
  faceless = Doll {
    ..drawn,
    accessories: drawn.accessories.filter(item => item is not :eyes | :jaw | :backpack),
  }

  var runs = "{faceless.runs()}, cape {drawn.neck} chest1"
  var strands: List<(Text, u8)> = [("neck1", drawn.neck), ("cape1", drawn.neck)]
  for number, length in others {
    for name in ["l{number}_", "r{number}_"] {
      runs += ", {name} {length} chest1"
      if length >= 2 { strands.push(("{name}1", length)) }
    }
  }

  ours = shuffled(rig(runs), seed)
  shortest = strands.map(strand => strand.1).min()
  rivals = strands
    .filter(strand => strand.1 == shortest)
    .map(strand => joint_named(ours, strand.0))
    .sorted()
  body = Anatomy(ours)
  expect body.chains.filter(chain => chain.role is :head).map(chain => chain.first()) == [rivals[0]]
  expect rivals.count(rival => body.chain_at(rival).role is :extra) >= 1
  expect body.doubts.any(doubt => doubt.kind is :way_to_head and doubt.joints.sorted() == rivals)

  theirs = rig(doll_suit())
  links = compared(ours, theirs).matching.links
  expect rivals.all(rival => links[rival].basis is :uncertain)

  settled = compared(ours, theirs, "neck2 head1").character
  expect frame(settled).ends_with("/ neck1")
  expect settled.doubts.all(doubt => doubt.kind is not :way_to_head)
}

test "an arm with a sword pairs with the other arm, and not the neck with the cape" {
  body = Anatomy(rig("{caped()}, sword 1 rArm3"))
  expect frame(body) == doll_frame
  expect body.chains.all(chain => chain.role is not :arm or chain.pair is not none)
}

test "two hands pair up beside a neck and a cape, however unlike their arms are" {
  longer = caped().replace("rArm 3 chest1", "upper 4 chest1, rArm 3 upper4")
  body = Anatomy(rig(longer))
  expect frame(body) == doll_frame.replace("rArm1", "upper1")
  expect body.chains.all(chain => chain.role is not :arm or chain.pair is not none)
}

test "a performer's cape doesn't cost it its head either" {
  expect frame(compared(rig(doll()), rig(caped())).performer) == doll_frame
}

test "two strands that are paired with the performer's arms stay a pair" {
  body = in_doll_suit(caped(), "neck1 lArm1\ncape1 rArm1").character
  expect frame(body) == "hips1..chest1 / cape1..cape3 lArm1..lArm3 neck1..top1 rArm1..rArm3 / "
}

test "which sides the performer's limbs are on doesn't decide whether there's a head" {
  ours = "{caped()}, a 3 chest1, b 3 chest1"
  drivers = each("lArm1 lLeg1", "lArm1 rLeg1").words().list()
  body = in_doll_suit(ours, "a1 {drivers[0]}\nb1 {drivers[1]}").character
  expect body.chains.all(chain => chain.role is not :head)
}

test "an arm that holds a sword of several joints isn't the head" {
  body = "{doll()}, top 1 head1"
  expect frame(Anatomy(rig("{body}, lE 2 lArm3, rE 2 rArm3, sword 2 rArm3"))) == doll_frame

  // A sword twice as long as the fingers looks just like a forearm that comes out of a sleeve.
  expect frame(Anatomy(rig("{body}, sword 4 rArm3"))) == doll_frame.replace("rArm3", "sword4")
}

test "whatever strand hangs from one arm, the arms are a pair and the spine ends at the chest" (
  drawn: Doll,
  prop: Strand,
  cape: StrandLength?,
  seed: u8,
) {
  unarmed = Doll { ..drawn, accessories: drawn.accessories.filter(item => item is not :sword) }
  mounts = ["rArm1", "rArm2", "rArm3", "rA1", "rA2"]
  var runs = "{unarmed.runs()}, prop {prop.length} {mounts[prop.at % 5]}"
  if cape is some(length) { runs += ", cape {length} chest1" }

  body = Anatomy(shuffled(rig(runs), seed))
  left = chain_named(body, "lArm1")
  right = chain_named(body, "rArm1")
  expect left.role is :arm and left.pair is not none and left.pair == right.pair
  expect body.span(body.spine().joints) == "hips1..chest1"
}
