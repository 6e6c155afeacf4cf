# Skeletons

Give it a character's joints and their parents, with names as bare as `bone47`. It finds the spine, limbs, fingers and tails, draws the creature as SVG, and pairs its chains with a performer's. It can also say which joint follows which.

`stet build` builds it as tmp/main.

    tmp/main examples/spider.txt --out tmp/spider.svg
    tmp/main examples/dragon.txt examples/performer.txt --out tmp/guessed.svg
    tmp/main examples/dragon.txt examples/performer.txt --pairs examples/dragon-pairs.txt --out tmp/paired.svg
    tmp/main examples/pirate.txt examples/performer.txt --text
    tmp/main examples/dragon.txt examples/performer.txt --map --out tmp/dragon.csv

Without `--out` it prints. `--text` gives just the table and the notes. `--map` gives just the map, so it needs a performer and doesn't go with `--text`. `--pairs` can only be given once. The command exits with 1 for a mistake in a list, and with 2 for a bad option or a file that it can't use.

## The files
A **joint list** has a joint and its parent on each line, in any order. The one root has `-` or nothing for its parent. If names have spaces, put a comma between them. A line that begins with `#` is a comment, so no name can begin with one.

    bone1 -
    bone2 bone1
    Left Thigh, bone1

A **pairings file** has the same form, with a joint of the character's and then the performer's joint that should drive it, or `-` for none. In the picture and the table, each joint stands for its whole chain, and pairings with different drivers divide a chain. In the map, a pairing also joins exactly those two joints. A line with one name means `-` too, so one that's left half written is accepted, and shown as "undriven, as you asked".

### Pairing a small part
Pair a sword with `RightHand`, and the right arm stays driven too. The chain that a pairing names is the *first choice* of each unpaired part that the paired part hangs from, directly or not, if a guess could join those two kinds. For this, the base counts as hanging from the spine, so a root-motion bone can share the hips. No other guess gets that chain.
- This settles a limb's side, as pairing a finger does, and its mirror image follows.
- The match is still a guess, so ties are uncertain, and so are arms whose structures differ.
- In the map, the pairing fixes no joint outside its own run.
- A strand's pairing can take it out of a pair, as it does a tail that's as long as the legs. If that would shorten the spine or move the hips, or change the head or the pelvis that it hangs from, the body is read as it would be without that pairing.

That last safeguard can fail if your other pairings already join a limb with the performer's spine, or the spine with some other part, or are in each of three matching branches. Pair the part itself as well.

### One pairings file for every performer
Pairings ignore prefixes, in both columns and in both lists. A name's *prefix* is everything up to and including its last colon, so `take3:Ben:Hips` has `take3:Ben:`. A name with no colon, or that ends in one, has none. So `LeftHand` and `Anna:LeftHand` both find `Ben:LeftHand`, and both find a plain `LeftHand`. Here the dragon's pairings serve Ben as they are:

    sed -E '/^#/d; s/[A-Za-z][A-Za-z0-9]*/Ben:&/g' examples/performer.txt > tmp/ben.txt
    tmp/main examples/dragon.txt tmp/ben.txt --map --pairs examples/dragon-map-pairs.txt

The picture, the table and the map name joints as their own lists do, so the line `bone11 Head` gives `bone11,Ben:Head,your pairing`.
- **Only a colon makes a prefix.** `Anna_LeftHand` has none, so `LeftHand` doesn't find it.
- The rest of the name must match exactly, capitals included. Only a `-` by itself means no driver, and `Anna:-` is a name.
- If joints differ only in their prefixes, as `Ben:Root` and `prop:Root` do, write the one that you mean just as its list does. Any other spelling is refused, so that line has to be edited when its joint's prefix changes.
- A joint list still names each parent in full.

## The picture
Each part has the color of the performer's chain that drives it. Hover over a joint to see its name.

| Mark | Meaning |
|-|-|
| Dashed bones, and badges such as `?1` | Uncertain. The note with that number says why. |
| Hollow gray joints, and badges such as `x1` | Undriven, or on the performer, unused. |
| A pair with one side raised | They look like a pair, but their structures differ. |

Parents alone can't tell left from right, so limbs start out uncertain. Pair one arm and one leg, and the others follow.

**"Best guess" only means that nothing scored as well.** Where one of the rules below stops, a wrong guess usually has no warning, so look over the figure.

**A pairing can be uncertain too.** If three branches match, the order of the lines says which goes in the middle, and that one may be cut into other chains. Your pairing is still followed, but where it could then stand for other joints, its row says "your pairing, uncertain" and has a note.
- In the character, the joint that you name stays certain. To settle the rest of its chain, pair each joint, or pair that branch with a limb and leave one of the three free for the middle.
- In the performer, no pairing settles it, since that figure is read from its own structure. Check that the row names the joints that you meant.

## The map
`--map` writes CSV, with a line for each of the character's joints, in its list's order. Only a name with a `"` is quoted. A joint with `-` has no driver, and rides along with its parent.

    character,performer,match
    bone1,-,undriven
    bone2,Hips,best guess
    bone3,Spine,uncertain

| Match, the first that applies | Meaning |
|-|-|
| `your pairing` | Your pairings name this joint. |
| `uncertain` | It needs a pairing, here or nearby. The steps below say where. |
| `undriven` | The table gives it no driver. |
| `spare` | Its chain is driven, but it's left over. |
| `best guess` | Anything else. |

A *run* is the consecutive joints of one chain that the table gives one driver. It's lined up against that whole driver:
1. Your pairings fix their joints. If they go against the driver's order, or name one joint twice, they're kept, and the run's other joints get `-` and are uncertain.
2. An arm or a leg with no pairing borrows those that join its mirror image to its driver's mirror image, unless they're out of order in that way. It doesn't borrow a `-`.
3. If the driver is the performer's spine, the two first joints are fixed together, and then the two last, where both are still free.
4. Beyond the fixed joints, the rest go one for one, counting outward. With nothing fixed, they're counted from the first joints.
5. Between two fixed joints, they're spread evenly. If one side has s joints there and the other has more, n, the k-th of the s goes with number k(n+1)/(s+1), rounded to the nearest with halves down.

**Parents can't tell a knee from a hip.** So chains of equal length can be off by a joint, as a "best guess", until one of their joints is paired. A leg of hip, thigh, shin and foot is as long as one of thigh, shin, foot and toe. Pair a joint that you know in each limb, such as the foot or the hand. Pair the head too, since a neck is often off by a joint.

### From a first map to one with nothing uncertain
Start with no pairings, and keep the picture beside you to see which joint is which. The dragon's first map has 52 uncertain lines.

    tmp/main examples/dragon.txt examples/performer.txt --map

Then add to a pairings file in this order, and run it again with `--pairs` after each step.
1. **Settle the sides.** Pair a joint of one leg and one arm, as in `bone35 LeftUpLeg` and `bone55 LeftShoulder`. Their mirror images follow, and borrow those places. If a pair's structures differ, pair both sides. That leaves 24.
2. **Settle the rest of the table.** Run it with `--text` in place of `--map`, and pair a joint in each row that's still uncertain, or pair it with `-` if nothing should drive it. Its note says what's in doubt. For the dragon that's the claws, as in `bone59 LeftThumb1`. Fingers don't borrow, so do both hands. That leaves 10.
3. **Close the gaps.** Joints are uncertain where the run and its driver both have some to line up, but not equally many. Pair the ones that should be driven, until each gap is even or one side of it is empty. The spine has three joints for the performer's two, so `bone3 Spine` and `bone5 Spine1` leave bone4 spare. The neck and the short claws go the same way, and that leaves none.

examples/dragon-map-pairs.txt has all three steps:

    tmp/main examples/dragon.txt examples/performer.txt --map --pairs examples/dragon-map-pairs.txt

Don't pair a spare joint with `-`. That leaves its chain undriven from there to the next pairing, and back to the chain's start if no pairing comes before it. If a line is still uncertain:
- Its run's pairings may be out of order, or name one joint twice. Mend them, or pair the run's other joints too.
- It may be in a limb that borrows from an uncertain one. Or four or more limbs may match, in either skeleton, so that the order of the lines says which is its mirror image. Give the limb pairings of its own.
- Its row in the table may say "your pairing, uncertain". Pair each joint of that row, using `-` for those with no driver.

## Hair, capes and necks
Parents alone can't always tell hair from arms, so the rules are simple ones. A *strand* is a branch with no fork, and a *hand* is a fan of four or five fingers. A pair counts as limbs if it's three or more joints long, or two in a body with no longer pair.

**Hair.** In either skeleton, the spine ends at the last pair of limbs with hands, if every pair of limbs beyond it is strands that hang two or more joints further on. The head begins at the next joint, and its strands are features. The rule stops at:
- a body with no hands or no legs, or whose hands are on its hindmost limbs, since feet with toes look the same. So a dog's long ears can get the performer's arms. Pair the head
- legs or arms that aren't read as a pair, as with a skirt on one thigh. Pair the head
- hands that aren't found, because each has a prop that forks or lengthens a finger, or a strand of three or more joints above the wrist. Pair the head
- limbs just one joint beyond the hands, as wings on a mount are, or forked ones further on, such as wings or antlers. They're read as arms, and hair on that body may be too
- hair or a face that looks like a hand, which is four or five strands of about one length, three or more joints from the chest. The neck is then an undriven arm. Pair the head, and it's driven, though it's still called an arm
- a neck with hair that looks like the partner of another long branch at the chest or on the neck, such as a hook
- a lone strand at the tip of the head, which looks like a longer neck, and so can tip a close call with a cape

It can also go too far, and read unforked wings two joints beyond the hands as features. Pair them with the performer's arms, and they're driven all the same.

**Pairing the neck** helps where that rule stops. Pair a joint that would be on the spine with the performer's head, and if limbs leave at two or more joints before it, the spine ends at the last of those. The head begins at the next joint, and the rest is guessed from there. Of several such joints, the one nearest the root counts. Any joint of the neck or the head will do, but the neck's first is surest, since it also keeps the neck from being read as a limb.

Where fewer than two pairs are found before that joint, a joint with no pair counts as having one if two side branches of three or more joints leave it, however unlike. So does one that they hang from by a pelvis. If that's still too few, any two side branches of two or more joints count, so a peg leg does. The rule stops at:
- saying where the spine ends. Unlike legs are still read as tails, and on a body with no hands, the hips may be in the base. Pair both thighs
- a body with only legs or only arms before the neck, where a stump of one joint is no limb, or a performer whose own head wasn't found. Pair the hips and the chest with the performer's spine as well, which divides the chain

**A cape as long as the neck.** If either skeleton's spine ends at arms with hands, and nothing is left there for a head, the shortest pair of strands there, of two joints or more, is no pair. The one listed first is the head, and the other is an extra. They're uncertain, as is any other strand there of that length, until you pair the neck with the performer's. The rule stops at a body with no hands, a neck and a cape that fork alike, and a chest with anything else that could be a head, even a lone joint. Pairing the neck settles those too, unless the performer's own neck looks like another of its branches. Then it only says what drives the neck.

**A backpack.** If a branch carries no limbs, pairing it with the performer's spine is no reason to take it for the head. It's no reason against, either, so a cape that's a close call for the head stays one until you pair the neck.

**Helper bones on the neck.** The head's chain ends at the first joint that has a pair, even two lone joints. What's beyond is an undriven feature, with no doubt shown. Pair the head, and the neck stays driven too.

**An upper body that looks like a hand.** With no fingers, the arms, the neck and two wings or a cape can pass for a hand, as on a winged horse. The back is then an arm, and the tail may be the head. No pairing mends that reading, but you can get the right drivers: pair the back's first joint with the spine, then the head and both hands, and the tail with `-`.

## Scarves and skirts
Parents alone can't always tell clothes from limbs either.

**A scarf.** If any of the character's arms has a hand, a pair of its arms that are both strands comes after every other arm when the performer's arms are guessed. They're still called arms, and they still take a driver that's left over. A hook that's paired with a hand isn't such a pair. The rule stops at:
- a character with no hands. An arm has one if it's three or more joints long, and ends in four or five strands of about one length, each of two joints or more
- sleeves that end both arms before their hands, or that differ so much that the arms aren't a pair. A sleeve can then get an arm's driver. Pair both shoulders, and the hands too if the arms end short of them
- forked wings, which can still take the arms. So can a scarf whose ends fork, or two that hang from mounts that look like a pair
- hands on limbs that are read as legs, as they are if they're the hindmost, or if strands far up the neck leave them on the lower half of the spine

Pair one real arm with the performer's, and the other follows. To have the arms drive the strands, pair one of those.

**A skirt on the thighs.** In either skeleton, a leg that would end at its first joint goes on into the longest branch there that's two or more joints long and matches no other. The strands that it passes by are extras, or toes if the leg ends at its next joint. The rule stops at:
- strands that match the shin, or two branches that tie for the longest. The leg ends at its thigh, so pair the thigh and the shin, on both sides
- a skirt or helper bones on a later joint of the leg, which can end the leg there, so that the foot is an undriven toe. Pair both feet
- a strand that matches no other and is longer than the shin, which can be taken for the shin. On both sides, pair the thigh and the shin, and then that strand with `-`
- skirts that differ so much that the legs don't look like a pair, as with a skirt on one thigh. Both legs are then undriven tails, with no doubt shown, and a peg leg does the same. Pair both thighs
- legs that differ, as with a knife on one, where even matching skirts can part them or turn the figure over. Pair both thighs, and if they hang from a pelvis, the spine
- a skirt that hangs from the hips, which can still take the performer's legs. Pair one real leg, and the other follows

Legs on a pelvis beside the spine can be taken for arms if they're larger than the arms, and the figure is then upside down. A skirt that would end them at the thighs doesn't count toward that if the pelvis is one joint long, but it can make the spine uncertain. Toes, short skirts and any skirt on a longer pelvis do count. Pair a joint above the hips with a later joint of the performer's spine than its first, as in `Spine Spine`, to settle it.

**Pairing a pelvis** with the first joint of the performer's spine is no reason to lead the spine into it, if it carries just one pair of limbs. If it carries more, as it does with a skirt of long strands beside the legs, that pairing turns the figure over until you pair the spine too.

**A rig that's rooted at the chest** is read upside down, with no doubt shown, and no pairing rights it. Pair a hand, a foot and the head to give them their drivers, and each joint of the spine, which runs the wrong way.

## Props
An arm with a hand pairs with any branch at its joint that's much like it, so a sword or a ring on the other arm doesn't part them. The rule stops at:
- a prop with about as many joints as the arm. That arm can be taken for the head, so pair both arms
- a neck with a large face or much hair, which can be more like one arm than the other arm is with its prop. That other arm is then the head. Pair the head, or both arms
- a strand in the hand that's twice as long as the fingers. The arm runs on into it, and the fingers are extras, so pair each one
- a hook, which is like neither arm nor neck. The hand takes whichever is nearer its own shape, and the other is the head. If that's wrong, pair the neck

## What's proved, and what's tested
The numbers are those of the rules in NOTES.md. Each proof is about a run that finishes.

The proofs cover the work between reading and printing. For every rule, these are only tested:
- reading the command line, splitting your files into names, and passing each file on to the proved code
- that a good file is accepted, and which line a refusal names and what it says
- printing the results as text, SVG or CSV, which includes the colors, the counts in the first line, and the wording of the notes and of a span such as `a1..a3`
- the table and the notes for a skeleton by itself

| Rule | Proved | Only tested |
|-|-|-|
| 1. Joints | Each line of a list becomes one joint with the parent that it names, and no name stands for two. A figure has a dot for each joint, whose bone starts at its parent's dot. Each joint has a row in the table, and one line in the map. | That no joint has two rows. |
| 2. Mirrors | Two joints that are chosen as mirror images get bones that reflect each other. No other bone is copied from the other side. | That matching branches are chosen as mirror images, that unlike ones never face each other by chance, and scaling the figure to the page. |
| 3. Pairings | Each line pairs the joints that its names find, and nothing else is paired. A pairing holds from its joint to the next pairing in its chain, and the first also holds back to the chain's start. Those joints get the chain that has the performer's joint, or none for `-`. No guess is shown as a pairing. A joint's row names its driver and says whether it's your pairing. | Where the chains begin and end, and so which joints a pairing reaches. |
| 4. Ties | Guesses are made by scoring the chains that compete for the same drivers. A guess is uncertain if another match for its chain or its driver scores as well, unless that rival is certain of a better one. So is an undriven chain that scored as well as a winner. Both get a `?` note, whose code is in their rows. A row says "uncertain", and a joint of the character's is dashed, exactly when its match is uncertain. | The scores, which chains compete, that the best scores win, and that a clear winner is certain. Also the doubts about how a body is read, and their notes. |
| 5. Names and order | Nothing. | All of it, in the table and the map, including which pairings are uncertain. |
| 6. Undriven parts | Every undriven joint has an `x` note, or is in a finger or the like that hangs from an undriven joint that's called out. No driven joint has one. A note's badges point at a joint in each part that it covers. | Which rows have the note's code, and that its badges are drawn. |
| 7. Lists and files | A list that's accepted is one tree. No file but `--out` is written, and only once it's been found to be none of the input files. | That a second `--pairs` is refused. |
| 8 to 12. Hair, clothes and props | Nothing. | All of it, as with every guess about spines and limbs. |
| 13. Order in the map | Along a run, any two joints that have drivers follow the driver's order and have different joints of it, unless you paired them both. | Which joint a guess gets, which are spare, what's borrowed, and which gaps and borrowed places are uncertain. |
| 14. Drivers in the map | Each joint's driver is none, or is in the chain that the table gives it. A joint that you paired gets exactly what you named, and only those say "your pairing". Any other joint that the table calls uncertain is uncertain in the map, and a "best guess" has a driver. | |
| 15. Prefixes | A name finds the joint that has exactly that name, or else the only one that's the same without prefixes. Otherwise it finds none. If all of a list's names have one prefix, a name finds the same joint whatever that prefix is. Each joint's dot has the name that its list gives it. | That the guesses about the other joints stay the same too. Also the names in the labels, the notes, the table and the map. |
| 16. Pairing a strand | Nothing. | All of it, and which parts get a first choice. |

Two things are checked as the program runs, and it stops if one fails. The checks are proved right, but that every skeleton passes them is only tested.
- **On every run:** each joint is in just one chain, where it follows its parent. The proofs of rules 3, 4, 6, 13 and 14 rest on this.
- **When a picture is drawn,** so not with `--text` or `--map`: mirror images match joint for joint, and just one of each two is on the right. The proof of rule 2 rests on this.

Two random skeletons of 10,000 joints take under a second, and of 50,000 about ten seconds. Time and memory grow with the square of the number of chains that compete. Time grows with the cube of the number of siblings that are paired with the spine or the head: 4,000 take three seconds, and 12,000 over a minute.
