# Reviews

## 2027-01-09, at 323fde6
I tried 13 common rigs against each other, and 89,000 random bodies with pairings, each in five orders of the lines. I tried bodies with hair, clothes and props against rules 8 to 12, and skeletons paired with themselves. I also tried odd names and encodings, prefixes, `--out` through links, and lists of up to 50,000 joints. Nothing panicked or was slow, no two joints were drawn on one spot, and the order of the lines never decided a certain line of the map.

The inputs below use these, after `stet build`. `strand NAME PARENT N` prints a strand of N joints.

    P=examples/performer.txt
    strand() { p=$2; for i in $(seq $3); do echo "$1$i $p"; p=$1$i; done; }

### Bugs
**1. Pairing the head makes it drive the hips, on a person with pigtails and a skirt on one thigh.**

    { cat $P; strand PigL Head 4; strand PigR Head 4
      strand SkirtA RightUpLeg 2; strand SkirtB RightUpLeg 2; } > tmp/c.txt
    echo 'Head Head' > tmp/pairs.txt
    tmp/main tmp/c.txt $P --pairs tmp/pairs.txt --text

- Right: the performer's spine drives `Hips..Spine2`, and the head begins at `Neck`. `Head` is beyond the legs and arms, and rule 9 has no exceptions. README.md tells everyone to pair the head.
- Seen: `Hips..Head` is driven by `Neck..HeadTop` as "your pairing", with no doubt or note, and the performer's spine is unused. The map gives `Hips` to `Spine2` no driver. Pairing a foot and a hand too doesn't help, though pairing both thighs does.
- With no pairings, this body also breaks rule 8. Without the pigtails, its spine, arms and neck are right. With them, the spine is `Hips..Head` as a "best guess", the arms are legs, and the pigtails get the performer's arms.
- One strand of six joints on a leg breaks rule 9 in the same way. So does a strand of four at the end of one arm, if the body has no fingers. README.md says that pairing the neck doesn't help after "only one pair of limbs", but these bodies have two.

**2. A wand in one hand makes that arm the head, and the neck an arm.**

    { cat $P; echo 'Crown HeadTop'; strand A Crown 2; strand B Crown 2; strand C Crown 2
      strand D Crown 3; strand E Crown 4; strand Wand LeftRing2 6; } > tmp/c.txt
    tmp/main tmp/c.txt $P --text

- Right: the two arms stay a pair, by rule 12, as they do without the wand. The wand has 6 joints, and the arm 19.
- Seen: `Neck..Crown` is an arm that pairs with `RightShoulder`. `LeftShoulder..LeftHand` is the head, and the performer's head drives it as a "best guess".
- It's rare with hands like these. With four fingers of two joints, a prop of three joints can be enough.

**3. With `--pairs` given twice, the first file is ignored, and `--out` can overwrite it.**

    cp examples/dragon-pairs.txt tmp/body.txt; echo 'bone11 Head' > tmp/head.txt
    tmp/main examples/dragon.txt $P --pairs tmp/body.txt --pairs tmp/head.txt --map --out tmp/body.txt

- Right: a refusal with exit code 2, since input files are never overwritten (rule 7). With another `--out`, either a refusal or both files' pairings (rule 3).
- Seen: exit code 0 and no message. The map has only the pairing from head.txt, and it replaces body.txt.

**4. With unlike sleeves, a sleeve gets a performer's arm while an arm with a hand gets none.**

    { cat $P; strand A LeftArm 3; strand B LeftArm 3
      strand C RightShoulder 6; strand D RightShoulder 6; } > tmp/c.txt
    tmp/main tmp/c.txt $P --text

- Right: no strand gets an arm while the left arm has none. Rule 10 says that it covers an arm with sleeves.
- Seen: `D1..D6` gets the performer's right arm. `LeftShoulder..LeftHand` is an undriven girdle, whose fingers are arms. Every row does say "uncertain".

### Gaps for the owner to decide
README.md or NOTES.md names each of these. I tried them, and they could hurt a user.
- **Helper bones at the knee cost a leg its foot.** With `strand L LeftLeg 2; strand R RightLeg 2`, both feet are undriven toes. A rig with corrective bones, built like Unreal's mannequin, goes the same way. Pairing `LeftFoot LeftFoot`, as README.md advises, then takes the driver from the left thigh and shin too.
- **A face can look like a hand.** With four strands of two joints on `HeadTop`, such as eyes and a jaw with end bones, the neck is an undriven arm and there's no head. No doubt is shown. A jaw and three strands of hair do it too.
- **A skirt on one thigh makes both legs tails.** That's bug 1's body without the pigtails. They're called out as undriven, but no doubt is shown.
- **Some rigs are read upside down.** One that's rooted at the chest is, with its spine as a "best guess". So is one with a pelvis, toes and a skirt on its thighs, which is marked uncertain. Pairing a joint above its hips with the spine settles that one, but pairing the hips doesn't, nor a foot, a hand and the head.
- **Pairing a root-motion bone with `Hips` leaves the whole spine undriven,** with no doubt shown.
- **A line of pairings with one name means "undriven".** So a line that's left half written is accepted, and shown as "undriven, as you asked".
