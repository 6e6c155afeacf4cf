import ./pairings
import ./skeleton { Skeleton }

fn compared(ours: Skeleton, theirs: Skeleton, pairs: Str = "") -> Comparison {
  Comparison(ours, theirs, pairings.parse(pairs, ours, theirs))
}

// In each path, a name is the parent of the next.
fn tree(paths: [Text]) -> Skeleton {
  var text = ""
  for path in paths {
    names = path.words().list()
    for at in 1..names.size { text.add("{names[at]} {names[at - 1]}\n") }
  }

  skeleton.parse(text)
}

fn performer() -> Skeleton {
  tree([
    "- hips spine1 spine2 chest neck head",
    "hips lthigh lshin lfoot",
    "hips rthigh rshin rfoot",
    "chest lcollar larm lforearm lhand",
    "chest rcollar rarm rforearm rhand",
  ])
}

test "a first map spreads the spine, and counts the other chains from their first joints" {
  character = tree([
    "- Root Hips S1 S2 S3 S4 Chest Neck Head Top",
    "Hips LThigh LShin LFoot",
    "Hips RThigh RShin RFoot",
    "Chest LCollar LArm LForearm LHand",
    "Chest RCollar RArm RForearm RHand",
  ])

  expect csv(compared(character, performer())) == """
    character,performer,match
    Root,-,undriven
    Hips,hips,best guess
    S1,-,uncertain
    S2,spine1,uncertain
    S3,spine2,uncertain
    S4,-,uncertain
    Chest,chest,best guess
    Neck,neck,uncertain
    Head,head,uncertain
    Top,-,uncertain
    LThigh,lthigh,uncertain
    LShin,lshin,uncertain
    LFoot,lfoot,uncertain
    RThigh,rthigh,uncertain
    RShin,rshin,uncertain
    RFoot,rfoot,uncertain
    LCollar,lcollar,uncertain
    LArm,larm,uncertain
    LForearm,lforearm,uncertain
    LHand,lhand,uncertain
    RCollar,rcollar,uncertain
    RArm,rarm,uncertain
    RForearm,rforearm,uncertain
    RHand,rhand,uncertain\n
    """
}

test "a pairing in the spine divides the spread" {
  character = tree([
    "- Hips S1 S2 S3 Chest Neck Head",
    "Hips LThigh LShin LFoot",
    "Hips RThigh RShin RFoot",
    "Chest LCollar LArm LForearm LHand",
    "Chest RCollar RArm RForearm RHand",
  ])

  tall = tree([
    "- hips spine1 spine2 spine3 spine4 spine5 chest neck head",
    "hips lthigh lshin lfoot",
    "hips rthigh rshin rfoot",
    "chest lcollar larm lforearm lhand",
    "chest rcollar rarm rforearm rhand",
  ])

  pairs = "S2 spine2\nRThigh lthigh"
  expect csv(compared(character, tall, pairs)) == """
    character,performer,match
    Hips,hips,best guess
    S1,spine1,best guess
    S2,spine2,your pairing
    S3,spine4,uncertain
    Chest,chest,best guess
    Neck,neck,best guess
    Head,head,best guess
    LThigh,rthigh,best guess
    LShin,rshin,best guess
    LFoot,rfoot,best guess
    RThigh,lthigh,your pairing
    RShin,lshin,best guess
    RFoot,lfoot,best guess
    LCollar,lcollar,uncertain
    LArm,larm,uncertain
    LForearm,lforearm,uncertain
    LHand,lhand,uncertain
    RCollar,rcollar,uncertain
    RArm,rarm,uncertain
    RForearm,rforearm,uncertain
    RHand,rhand,uncertain\n
    """
}

test "pairings that are out of order, or name a joint twice, are kept and not borrowed" {
  character = tree([
    "- Hips S1 S2 Chest Neck Head",
    "Hips LThigh LShin LFoot",
    "Hips RThigh RShin RFoot",
    "Chest LCollar LArm LForearm LHand",
    "Chest RCollar RArm RForearm RHand",
  ])

  pairs = "LArm lhand\nLHand larm\nLThigh lthigh\nLShin lthigh"
  expect csv(compared(character, performer(), pairs)) == """
    character,performer,match
    Hips,hips,best guess
    S1,spine1,best guess
    S2,spine2,best guess
    Chest,chest,best guess
    Neck,neck,best guess
    Head,head,best guess
    LThigh,lthigh,your pairing
    LShin,lthigh,your pairing
    LFoot,-,uncertain
    RThigh,rthigh,best guess
    RShin,rshin,best guess
    RFoot,rfoot,best guess
    LCollar,-,uncertain
    LArm,lhand,your pairing
    LForearm,-,uncertain
    LHand,larm,your pairing
    RCollar,rcollar,best guess
    RArm,rarm,best guess
    RForearm,rforearm,best guess
    RHand,rhand,best guess\n
    """
}

test "the lines are in the list's order, and only a name with a quote is quoted" {
  character = skeleton.parse("Mid Tail, 6\" Base\nTip, Mid Tail\n6\" Base, -\n")
  expect csv(compared(character, skeleton.parse("low back, -\n\"top\", low back\n")))
    == "character,performer,match\nMid Tail,-,spare\nTip,\"\"\"top\"\"\",best guess\n\"6\"\" Base\",low back,best guess\n"
}
