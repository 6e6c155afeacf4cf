import ./bodies { fingerless_person, mannequin, trunk }
import ./drawings { read_back }
import ./rigs { Growths, from_paths, grown, rig }
import ./skeleton

test "the picture has every joint once, with a bone to its parent" (steps: Growths) {
  tree = grown(steps)
  read_back(of("tree", Anatomy(tree)).svg())[0].expect_whole(tree)
}

test "a name can't break the picture" {
  svg = of("a&b", Anatomy(skeleton.parse("<script>\n\"x\" <script>"))).svg()
  expect not svg.contains("<script>") and svg.contains("&lt;script&gt;") and svg.contains("a&amp;b")
}

test "the table lists each chain under the one that it belongs to" {
  body = "{fingerless_person()}, lToe 1 lLeg4, lHeel 1 lLeg4"
  expect of("", Anatomy(rig(body))).text() == """
    25 joints in 8 chains.

    Part   Chain          Joints  Hangs from  Pairs with            Notes
    spine  hips1..spine3  4
    leg    lLeg1..lLeg4   4       hips1       rLeg1 (not mirrored)  ?1
      toe  lToe1          1       lLeg4
      toe  lHeel1         1       lLeg4
    leg    rLeg1..rLeg4   4       hips1       lLeg1 (not mirrored)  ?1
    arm    lArm1..lArm4   4       spine3      rArm1
    arm    rArm1..rArm4   4       spine3      lArm1
    head   neck1..neck3   3       spine3

    ?1  lLeg1 and rLeg1 look like a pair, but their structures differ, so they aren't mirrored.\n
    """
}

test "the large parts are labeled" {
  svg = of("", Anatomy(rig(fingerless_person()))).svg()
  expect svg.contains(
    ">{each("spine hips1..spine3", "head neck1..neck3", "leg lLeg1..lLeg4", "arm rArm1..rArm4")}<"
  )
}

test "a doubt has a badge on each of its chains, and one beside its note" {
  expect of("", Anatomy(rig("{trunk}, tail 4 hips1"))).svg().count(">?1<") == 4
}

test "a tail as long as the legs puts a note on all three" {
  body = Anatomy(from_paths("{mannequin()}, Hips Tail1 Tail2 Tail3"))
  expect of("", body).text() == """
    22 joints in 7 chains.

    Part   Chain         Joints  Hangs from  Pairs with  Notes
    spine  Hips..Chest   3
    leg    LLeg1..LLeg3  3       Hips        RLeg1       ?1
    leg    RLeg1..RLeg3  3       Hips        LLeg1       ?1
    tail   Tail1..Tail3  3       Hips                    ?1
    arm    LArm1..LArm4  4       Chest       RArm1
    arm    RArm1..RArm4  4       Chest       LArm1
    head   Neck..Head    2       Chest

    ?1  LLeg1, RLeg1 and Tail1 have the same structure, so any of them could be the one in the middle.\n
    """
}
