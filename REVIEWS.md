# Reviews

## 2027-01-09, at 323fde6
I tried 13 common rigs against each other, and 89,000 random bodies with pairings, each in five orders of the lines. I tried bodies with hair, clothes and props against rules 8 to 12, and skeletons paired with themselves. I also tried odd names and encodings, prefixes, `--out` through links, and lists of up to 50,000 joints. Nothing panicked or was slow, no two joints were drawn on one spot, and the order of the lines never decided a certain line of the map.

The inputs below use these, after `stet build`. `strand NAME PARENT N` prints a strand of N joints.

    P=examples/performer.txt
    strand() { p=$2; for i in $(seq $3); do echo "$1$i $p"; p=$1$i; done; }

### Bugs
**1. Pairing the head makes it drive the hips, on a person with pigtails and a skirt on one thigh.**

    { cat $P; strand PigL Head 4; strand PigR Head 4
      strand SkirtA RightUpLeg 2; strand SkirtB RightUpLeg 2; } > tmp/c.txt
    echo 'Head Head' > tmp/pairs.txt
    tmp/main tmp/c.txt $P --pairs tmp/pairs.txt --text

- Right: the performer's spine drives `Hips..Spine2`, and the head begins at `Neck`. `Head` is beyond the legs and arms, and rule 9 has no exceptions. README.md tells everyone to pair the head.
- Seen: `Hips..Head` is driven by `Neck..HeadTop` as "your pairing", with no doubt or note, and the performer's spine is unused. The map gives `Hips` to `Spine2` no driver. Pairing a foot and a hand too doesn't help, though pairing both thighs does.
- With no pairings, this body also breaks rule 8. Without the pigtails, its spine, arms and neck are right. With them, the spine is `Hips..Head` as a "best guess", the arms are legs, and the pigtails get the performer's arms.
- One strand of six joints on a leg breaks rule 9 in the same way. So does a strand of four at the end of one arm, if the body has no fingers. README.md says that pairing the neck doesn't help after "only one pair of limbs", but these bodies have two.

**2. A wand in one hand makes that arm the head, and the neck an arm.**

    { cat $P; echo 'Crown HeadTop'; strand A Crown 2; strand B Crown 2; strand C Crown 2
      strand D Crown 3; strand E Crown 4; strand Wand LeftRing2 6; } > tmp/c.txt
    tmp/main tmp/c.txt $P --text

- Right: the two arms stay a pair, by rule 12, as they do without the wand. The wand has 6 joints, and the arm 19.
- Seen: `Neck..Crown` is an arm that pairs with `RightShoulder`. `LeftShoulder..LeftHand` is the head, and the performer's head drives it as a "best guess".
- It's rare with hands like these. With four fingers of two joints, a prop of three joints can be enough.

**3. With `--pairs` given twice, the first file is ignored, and `--out` can overwrite it.**

    cp examples/dragon-pairs.txt tmp/body.txt; echo 'bone11 Head' > tmp/head.txt
    tmp/main examples/dragon.txt $P --pairs tmp/body.txt --pairs tmp/head.txt --map --out tmp/body.txt

- Right: a refusal with exit code 2, since input files are never overwritten (rule 7). With another `--out`, either a refusal or both files' pairings (rule 3).
- Seen: exit code 0 and no message. The map has only the pairing from head.txt, and it replaces body.txt.

**4. With unlike sleeves, a sleeve gets a performer's arm while an arm with a hand gets none.**

    { cat $P; strand A LeftArm 3; strand B LeftArm 3
      strand C RightShoulder 6; strand D RightShoulder 6; } > tmp/c.txt
    tmp/main tmp/c.txt $P --text

- Right: no strand gets an arm while the left arm has none. Rule 10 says that it covers an arm with sleeves.
- Seen: `D1..D6` gets the performer's right arm. `LeftShoulder..LeftHand` is an undriven girdle, whose fingers are arms. Every row does say "uncertain".

### Gaps for the owner to decide
README.md or NOTES.md names each of these. I tried them, and they could hurt a user.
- **Helper bones at the knee cost a leg its foot.** With `strand L LeftLeg 2; strand R RightLeg 2`, both feet are undriven toes. A rig with corrective bones, built like Unreal's mannequin, goes the same way. Pairing `LeftFoot LeftFoot`, as README.md advises, then takes the driver from the left thigh and shin too.
- **A face can look like a hand.** With four strands of two joints on `HeadTop`, such as eyes and a jaw with end bones, the neck is an undriven arm and there's no head. No doubt is shown. A jaw and three strands of hair do it too.
- **A skirt on one thigh makes both legs tails.** That's bug 1's body without the pigtails. They're called out as undriven, but no doubt is shown.
- **Some rigs are read upside down.** One that's rooted at the chest is, with its spine as a "best guess". So is one with a pelvis, toes and a skirt on its thighs, which is marked uncertain. Pairing a joint above its hips with the spine settles that one, but pairing the hips doesn't, nor a foot, a hand and the head.
- **Pairing a root-motion bone with `Hips` leaves the whole spine undriven,** with no doubt shown.
- **A line of pairings with one name means "undriven".** So a line that's left half written is accepted, and shown as "undriven, as you asked".

## 2027-01-09, a second look, at 365424b
I looked where the first review didn't: animals and other bodies with no fingers, pairings for the parts that are called out as undriven, rule 11, and the picture. I tried 26 rigs of people and animals, 20,000 dressed people with the pairings that README.md advises, and 14,000 skirts.

In 30,000 random pictures, each joint had its driver's color, every note had a badge that no other hid, and no unlike siblings faced each other. Shuffling their lists never changed a certain driver in the table. Pipes, a full disk and odd file names did no harm, the map is refused as an input, and nothing panicked.

The inputs below use `P` and `strand` from above, and these. The numbers go on from the first review's.

    no_fingers() { grep -vE 'Thumb|Index|Middle|Ring|Pinky' $P; }
    with_pelvis() { sed 's/UpLeg Hips/UpLeg Pelvis/'; echo 'Pelvis Hips'; }

### Bugs
**5. Pairing a pelvis with the performer's hips turns the character upside down.**

    with_pelvis < $P > tmp/c.txt
    echo 'Pelvis Hips' > tmp/pairs.txt
    tmp/main tmp/c.txt $P --pairs tmp/pairs.txt --text

- Right: the arms, legs and head keep the drivers that they have with no pairings. The body is then read correctly, and its only callout is "Undriven pelvis: Pelvis", so this line is the natural answer to it.
- Seen: the performer's legs drive the arms, and the arms drive the legs. The neck is an undriven tail, and `Spine..Spine2` an undriven pelvis. The only doubts shown are the usual ties between left and right.
- Rigs built like Daz's and Character Creator's go the same way. Pairing a foot, a hand and the head too leaves `Spine` to `Spine2` undriven in the map. Adding `Hips Hips` doesn't help, but `Spine Spine` does.

**6. With no fingers, wings or a cape can make the whole upper body one arm, and the tail the head.**

    { no_fingers; strand WingL Spine2 4; strand WingR Spine2 4; strand Tail Hips 6; } > tmp/c.txt
    tmp/main tmp/c.txt $P --text

- Right: a spine of `Hips..Spine2`, with two pairs of arms, a head and a tail, as with a tail of five joints. It's a plain winged horse, and NOTES.md says that wings and forelegs are arms.
- Seen: the spine is `Hips` alone, and the performer's head drives the tail, both as a "best guess". `Spine..Spine2` is an arm, whose fingers are the neck, the forelegs and the wings.
- A cape of four joints in place of the wings, with a tail of three, does it too.
- Pairings don't mend the reading. With `LeftFoot`, `LeftHand` and `Head` paired, the performer's right arm drives the back as a "best guess". Adding `Spine Spine` leaves the hips and the right foreleg undriven, with nothing uncertain.

**7. Pairing a backpack with the performer's chest makes it the head, and the real head loses its driver.**

    { cat $P; echo 'Pack Spine2'; } > tmp/c.txt
    printf 'Hips Hips\nPack Spine2\n' > tmp/pairs.txt
    tmp/main tmp/c.txt $P --pairs tmp/pairs.txt --text

- Right: the performer's head drives `Neck..HeadTop`, as it does with no pairings. Neither line names a head, and the spine has its own pairing.
- Seen: `Pack` is the head, `Neck..HeadTop` is an undriven extra, and the performer's head is unused. None of that is uncertain. A cape does it too. Pairing the head as well settles it.

**8. Two helper bones on the neck leave the head undriven.**

    { cat $P; echo 'CollarL Neck'; echo 'CollarR Neck'; } > tmp/c.txt
    tmp/main tmp/c.txt $P --text

- Right: the head is `Neck..HeadTop`. Two lone joints are no reason to end it at the neck's first joint, and README.md names no such limit.
- Seen: the head is `Neck` alone, as a "best guess". `Head..HeadTop` is an undriven feature, with no doubt, and the map gives `Head` no driver. Pairing `Head Head`, as README.md advises, then takes the driver from `Neck`.

**9. With a knife on one leg, a matching skirt cuts the other leg short.**

    { no_fingers | with_pelvis; echo 'Knife RightLeg'
      for s in A B C; do strand L$s LeftUpLeg 2; strand R$s RightUpLeg 2; done; } > tmp/c.txt
    tmp/main tmp/c.txt $P --text

- Right: both legs run from the thigh to the toe, by rule 11. They hang from a pelvis of one joint, they're legs without the skirt, and its strands are the same on both thighs and shorter than the shin.
- Seen: the left leg ends at `LeftUpLeg`. Both legs are arms, and the figure is upside down, with its spine as a "best guess".
- It happens with no pelvis too, given a lone joint on one thigh, and seven strands of four joints on each. That one is marked uncertain.

### Gaps for the owner to decide
README.md or NOTES.md names the first two, and comes near the others.
- **Pairing a small part takes the driver from the part that it hangs on.** A sword that's paired with `RightHand` leaves the right arm undriven, and a twist bone does the same to its leg. A jaw that's paired with `Head` leaves the head undriven, with no doubt shown. A tail that's paired with `Hips` does that to the spine.
- **A dog's ears get the performer's arms.** Add two ears of three joints and a jaw of two to `Head` in `no_fingers`. The forelegs are then undriven legs, and the jaw is the head, with no doubt about either. Pairing the head settles it.
- **A peg leg makes both legs tails.** Take `RightFoot` and `RightToe` from the performer's list. Both legs are undriven, with no doubt shown, and pairing the left foot doesn't bring the other.
- **Time grows with the cube of the siblings that are paired with the head.** With 12,000 lone joints on `Head`, each paired with `Head`, the map takes 80 seconds, against 0.02 with no pairings. With 2,000 it's under a second, so I don't count it as a bug.
