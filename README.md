# Skeletons

Skeletons helps a motion capture technician to put a performer's movement on a digital character whose joints have names as bare as `bone47`. You give it each joint's parent and nothing more. It finds the spine, the limbs, the fingers and the tail, draws the character beside the performer, and guesses which of the performer's parts should move, or *drive*, each of the character's. You correct the guesses with a few pairings, and it writes a map of which joint follows which.

Start with [the main job](#from-two-lists-to-a-map). After it come [what's proved](#whats-proved-and-whats-only-tested), what to do [when something looks wrong](#when-something-looks-wrong), and [the finer rules](#the-finer-rules).

## From two lists to a map
This example puts a person's movement on a dragon. Run `stet build` first, which builds the program as tmp/main, and run each command from this folder. In the output below, `...` stands for lines that are left out.

### 1. List the joints
You need a *joint list* for the character and one for the performer. Each line has a joint and then its parent, in any order. The one root has `-` for its parent.

```sh
head -n 4 examples/dragon.txt
```
```text
# A dragon with wings, claws, horns and a long tail.
bone1 -
bone2 bone1
bone3 bone2
```

### 2. Look at the picture
```sh
tmp/main examples/dragon.txt examples/performer.txt --out tmp/dragon.svg
```
Open tmp/dragon.svg in a browser. The dragon stands on the left and the performer on the right, and each of the dragon's parts has the color of the part that drives it. Hover over a joint to see its name.

| Mark | Meaning |
|-|-|
| Dashed bones, and badges such as `?1` | The match is uncertain. The note with that number says why. |
| Hollow gray joints, and badges such as `x1` | Nothing drives these joints. On the performer, they're unused. |
| A pair with one side raised | The two look like a pair, but their structures differ. |

Under the figures are the notes and a table, which `--text` prints by themselves.

```sh
tmp/main examples/dragon.txt examples/performer.txt --text
```
```text
120 joints: 42 driven, 78 undriven. 44 uncertain.

Part       Character         Driven by  Performer                   Match                Notes
base       bone1             -          -                           undriven             x1
spine      bone2..bone6      spine      Hips..Spine2                best guess
leg        bone35..bone38    leg        LeftUpLeg..LeftToe          uncertain            ?1
...
arm        bone55..bone58    arm        LeftShoulder..LeftHand      uncertain            ?2
  finger   bone61..bone63    finger     LeftThumb1..LeftThumb3      uncertain            ?3
...
?1  Too close to call: bone35 and bone45 could go with LeftUpLeg and RightUpLeg in more than one way.
...
x2  Undriven tail: bone22, with what hangs from there.
...
```
Each row is a *chain*, which is a line of joints that each hang from the one before, such as the leg from bone35 to bone38. The *base* is whatever comes before the hips, such as a bone for root motion. The hindmost limbs are called legs and the foremost arms, so wings and a dog's forelegs are arms. What hangs from the head is a *feature*, and a chain that's no known part, such as a twist bone, is an *extra*.

"Best guess" only means that nothing else scored as well. A wrong guess may have no warning, so look over the figure.

### 3. Pair some joints
Parents alone can't tell left from right, so the limbs start out uncertain. A *pairings file* settles that. Each line has a joint of the character's and then the performer's joint that should drive it, or `-` for none. Your pairings always win, and each one stands for its joint's whole chain. Pair one leg and one arm, and the others follow.

```sh
printf 'bone35 LeftUpLeg\nbone55 LeftShoulder\n' > tmp/pairs.txt
tmp/main examples/dragon.txt examples/performer.txt --pairs tmp/pairs.txt --text
```
```text
120 joints: 42 driven, 78 undriven. 16 uncertain.
...
leg        bone35..bone38    leg        LeftUpLeg..LeftToe          your pairing
...
leg        bone45..bone48    leg        RightUpLeg..RightToe        best guess
...
```
Pairings can also overrule a guess. Those in examples/dragon-pairs.txt have the performer's arms flap the wings, in place of moving the forelegs.

### 4. Make the map
The table matches whole chains, and the *map* matches single joints. `--map` writes it as CSV, with a line for each of the character's joints.

```sh
tmp/main examples/dragon.txt examples/performer.txt --pairs tmp/pairs.txt --map
```
```text
character,performer,match
bone1,-,undriven
bone2,Hips,best guess
bone3,Spine,uncertain
...
```
A joint with `-` has no driver, and rides along with its parent.

| Match, the first that applies | Meaning |
|-|-|
| `your pairing` | Your pairings name this joint. |
| `uncertain` | It needs a pairing, here or nearby. The next step says where. |
| `undriven` | The table gives it no driver. |
| `spare` | Its chain is driven, but this joint is left over. |
| `best guess` | None of the others applies. |

### 5. Pair until nothing is uncertain
With no pairings, the dragon's map has 52 uncertain lines. Keep the picture beside you to see which joint is which, add to your pairings in this order, and make the map again after each step.
1. **Settle the sides,** as you did above. If a pair's structures differ, pair both sides. That leaves 24 lines.
2. **Settle the rest of the table.** Pair a joint in each row that's still uncertain, or pair it with `-` if nothing should drive it. Its note says what's in doubt. For the dragon that's the claws, as in `bone59 LeftThumb1`. One hand doesn't settle the other, so do both. That leaves 10.
3. **Close the gaps.** Joints are uncertain where a chain and its driver both have some to line up, but not equally many. Pair the ones that should be driven, until each gap is even or one side of it is empty. The spine has three joints for the performer's two, so `bone3 Spine` and `bone5 Spine1` leave bone4 spare. The neck and the short claws go the same way, and that leaves none. Don't pair a spare joint with `-`, which would leave more of its chain undriven.

examples/dragon-map-pairs.txt has all three steps, so this saves the finished map.

```sh
tmp/main examples/dragon.txt examples/performer.txt --pairs examples/dragon-map-pairs.txt --map --out tmp/dragon.csv
head -n 7 tmp/dragon.csv
```
```text
character,performer,match
bone1,-,undriven
bone2,Hips,best guess
bone3,Spine,your pairing
bone4,-,spare
bone5,Spine1,your pairing
bone6,Spine2,best guess
```

## What's proved, and what's only tested
Some of what the program does is proved for every input on which it finishes:
- Each line of a list becomes one joint with the parent that you gave it, and a list that's accepted is one tree.
- Your pairings are followed, in the table and in the map.
- A guess is marked uncertain if a rival scores as well, unless that rival is certain of a better match.
- Every undriven joint has a note, or hangs from an undriven part that has one.
- Where consecutive joints of one chain share a driver, no guess in the map goes against that driver's order.
- No file but `--out` is written, and only once it's been found to be none of your input files.

The proofs about the table and the map rely on each joint being in just one chain, which is checked on every run.

Every guess about spines, limbs, hair and clothes is only tested, and so are the scores. So is the rule that names and the order of the lines decide nothing certain. Reading your files and printing the results are only tested too. [The last section](#the-proofs-and-the-tests-rule-by-rule) goes through each rule.

## When something looks wrong
Parents alone can't always tell hair or clothes from limbs, so some bodies are misread, usually with no warning. Look here for what you see. To "pair the head" is to pair any joint of the character's neck or head with the performer's head, and likewise for other parts.

These words are used from here on. A *branch* is a joint with all that hangs from it, and two branches *match* if they have the same structure. A *strand* is a branch with no fork, and a *hand* is a fan of four or five fingers. A *pelvis* is a chain beside the spine that the legs hang from.

### The figure is upside down
- **The legs are on a pelvis, and are larger than the arms.** They can then be taken for arms. Toes, short skirts and any skirt on a pelvis of two or more joints count toward their size. Pair a joint above the hips with a later joint of the performer's spine than its first, as in `Spine Spine`.
- **It turned over when you paired the pelvis with the hips.** That happens if the pelvis carries more than one pair, as it does with a skirt of long strands beside the legs. Pair the spine too.
- **The legs differ, as with a knife on one.** Even matching skirts can then part them or turn the figure over. Pair both thighs, and if they hang from a pelvis, pair the spine.
- **The rig is rooted at the chest.** The root is taken to be at or before the hips, so no doubt is shown, and no pairing rights it. Pair a hand, a foot and the head to give them their drivers, and pair each joint of the spine, which runs the wrong way.

### The spine is wrong
- **It runs on into the head, and hair or long ears get the arms.** Pair the head. This happens to:
  - a body with no hands or no legs, such as a dog, or one whose hands are on its hindmost limbs, since feet with toes look the same
  - a body whose legs or arms aren't read as a pair, as with a skirt on one thigh
  - a body whose hands aren't found, because each has a prop that forks or lengthens a finger, or a strand of three or more joints above the wrist.
- **It runs on to wings or antlers.** Limbs just one joint beyond the hands, as wings on a mount are, and forked ones further on are read as arms. Hair on that body may be too. Pair the neck's first joint to end the spine before it.
- **Pairing the head didn't end it.** That fails on a body with only legs or only arms before the neck, where a stump of one joint is no limb. It also fails if the performer's own head wasn't found. Pair the hips and the chest with the performer's spine as well, which divides the chain.
- **You paired the head, and the hips are in the base.** That pairing only says where the spine ends, so this can happen to a body with unlike legs and no hands. Pair both thighs.
- **The back is an arm, and the tail may be the head.** With no fingers, the arms, the neck and two wings or a cape can pass for a hand, as on a winged horse. No pairing mends that reading, but you can get the right drivers. Pair the back's first joint with the spine, then the head and both hands, and the tail with `-`.

### The head is wrong
- **The neck is an undriven arm.** Hair or a face looks like a hand if it's four or five strands of about one length, three or more joints from the chest. Pair the head, and it's driven, though it's still called an arm.
- **The neck is one side of a pair.** With hair, it can look like the partner of another long branch at the chest or on the neck, such as a hook. Pair the neck's first joint.
- **There's no head, or a cape is the head.** A neck and a cape of one length aren't told apart on a body with no hands, if they fork alike, or if the chest has anything else that could be a head, even a lone joint. Pair the neck. If the performer's own neck looks like another of its branches, that only says what drives the neck.
- **The neck and a cape are a close call.** A lone strand at the tip of the head looks like a longer neck, and so can tip the call. Pairing the cape with the spine doesn't settle it. Pair the neck.
- **Most of the head is an undriven feature.** The head's chain ends at the first joint that has a pair, even two lone helper bones, and no doubt is shown. Pair the head, and the neck stays driven too.
- **An arm with a prop is the head.** That can happen if the prop has about as many joints as the arm, so pair both arms. It can also happen if a neck with a large face or much hair is more like the other arm than this one is. Then pair the head, or both arms.
- **A hook is the head.** A hook is like neither an arm nor a neck, so the arm with the hand takes whichever is nearer its own shape, and the other is the head. Pair the neck.

### The arms are wrong
- **A scarf or wings get the performer's arms.** Pair one real arm, and the other follows. This happens to:
  - a character with no hands. Here an arm has one if it's three or more joints long, and ends in four or five strands of about one length, each of two joints or more
  - a character with forked wings, a scarf whose ends fork, or two scarves that hang from mounts that look like a pair
  - a character whose hands are on limbs that are read as legs, as they are if they're the hindmost, or if strands far up the neck leave them on the lower half of the spine.
- **You want the arms to drive a scarf.** Pair one of its ends with an arm.
- **A sleeve gets an arm's driver.** Sleeves can end both arms before their hands, or differ so much that the arms aren't a pair. Pair both shoulders, and the hands too if the arms end short of them.
- **Wings are features of the head.** Unforked wings two joints beyond the hands are read as hair. Pair them with the performer's arms, and they're driven all the same.
- **The fingers are extras.** An arm runs on into a strand in its hand that's twice as long as the fingers. Pair each finger.

### The legs are wrong
- **Both legs are undriven tails.** They don't look like a pair if one is a peg leg, or if their skirts differ a lot, as with a skirt on one thigh. No doubt is shown, and pairing the head doesn't change it. Pair both thighs.
- **A leg ends at its thigh.** Its skirt has strands that match the shin, or two branches tie for the longest. Pair the thigh and the shin, on both sides.
- **A foot is an undriven toe.** A skirt or helper bones on a later joint of the leg can end the leg there. Pair both feet.
- **A strand is taken for the shin.** That can happen if it matches no other and is longer than the shin. On both sides, pair the thigh and the shin, and then pair that strand with `-`.
- **A skirt on the hips gets the performer's legs.** Pair one real leg, and the other follows.

### A pairing didn't do what you meant
- **A row says "undriven, as you asked", but you didn't ask.** A line with one name means `-`, so one that's left half written is accepted. Finish the line.
- **A part lost its driver when you paired a strand on it.** That can happen if your other pairings already join a limb with the performer's spine, or the spine with some other part, or are in each of three matching branches. Pair the part itself as well.
- **A row says "your pairing, uncertain".** If three branches match, the order of the lines says which goes in the middle, and that one may be cut into other chains. Your pairing is still followed, but it could then stand for other joints, and a note says so.
  - In the character, the joint that you name stays certain. To settle the rest of its chain, pair each joint, or pair that branch with a limb and leave one of the three free for the middle.
  - In the performer, no pairing settles it, since that figure is read from its own structure. Check that the row names the joints that you meant.
- **Much of a chain is undriven after you paired one joint with `-`.** That leaves the chain undriven from there to the next pairing, and back to the chain's start if no pairing comes before it. Take the line out, since a spare joint needs none.

### The map is off, or still uncertain
- **A chain is off by a joint, as a "best guess".** Parents can't tell a knee from a hip, and a leg of hip, thigh, shin and foot is as long as one of thigh, shin, foot and toe. Pair a joint that you know in each limb, such as the foot or the hand. Pair the head too, since a neck is often off by a joint.
- **A chain's unpaired joints all have `-`, and are uncertain.** Its pairings are out of order, or name one joint twice. Mend them, or pair its other joints too.
- **A limb with no pairings is uncertain.** It may borrow from a mirror image that's uncertain. Or four or more limbs may match, in either skeleton, so that the order of the lines says which is its mirror image. Give the limb pairings of its own.
- **A line is uncertain, and its row says "your pairing, uncertain".** Pair each joint of that row, using `-` for those with no driver.

### It's slow
Two random skeletons of 10,000 joints take under a second, and of 50,000 about ten seconds. Time and memory grow with the square of the number of chains that compete. Time grows with the cube of the number of siblings that are paired with the spine or the head: 4,000 take three seconds, and 12,000 over a minute.

## The finer rules
### The command
With one list, the program draws that skeleton by itself.

```sh
tmp/main examples/spider.txt --out tmp/spider.svg
tmp/main examples/pirate.txt --text
```
Without `--out` it prints. `--map` needs a performer, and doesn't go with `--text`. `--pairs` can only be given once. The command exits with 1 for a mistake in a list, and with 2 for a bad option or a file that it can't use.

### The files
In both kinds of file, put a comma between names that have spaces, as in `Left Thigh, bone1`. A line with one name means the same as one that ends in `-`. A line that begins with `#` is a comment, so no name can begin with one.

Pairings with different drivers divide a chain. In the map, a pairing also joins exactly its two joints. Pairings change how the character's body is read, but the performer's figure is always read from its own structure. If that's misread, pairings still say what drives what.

### One pairings file for every performer
Pairings ignore prefixes, in both columns and in both lists. A name's *prefix* is everything up to and including its last colon, so `take3:Ben:Hips` has `take3:Ben:`. A name with no colon, or that ends in one, has none. So `LeftHand` and `Anna:LeftHand` both find `Ben:LeftHand`, and both find a plain `LeftHand`. Here the dragon's pairings serve Ben as they are:

```sh
sed -E '/^#/d; s/[A-Za-z][A-Za-z0-9]*/Ben:&/g' examples/performer.txt > tmp/ben.txt
tmp/main examples/dragon.txt tmp/ben.txt --map --pairs examples/dragon-map-pairs.txt
```
```text
...
bone11,Ben:Head,your pairing
...
```
The picture, the table and the map name joints as their own lists do.
- **Only a colon makes a prefix.** `Anna_LeftHand` has none, so `LeftHand` doesn't find it.
- The rest of the name must match exactly, capitals included. Only a `-` by itself means no driver, and `Anna:-` is a name.
- If joints differ only in their prefixes, as `Ben:Root` and `prop:Root` do, write the one that you mean just as its list does. Any other spelling is refused, so that line has to be edited when its joint's prefix changes.
- A joint list still names each parent in full.

### How the map lines up joints
The map's lines are in the order of the character's list, and only a name with a `"` is quoted.

A *run* is the consecutive joints of one chain that the table gives one driver. It's lined up against that whole driver:
1. Your pairings fix their joints. If they go against the driver's order, or name one joint twice, they're kept, and the run's other joints get `-` and are uncertain.
2. An arm or a leg with no pairing borrows those that join its mirror image to its driver's mirror image, unless they're out of order in that way. It doesn't borrow a `-`.
3. If the driver is the performer's spine, the two first joints are fixed together, and then the two last, where both are still free.
4. Beyond the fixed joints, the rest go one for one, counting outward. With nothing fixed, they're counted from the first joints.
5. Between two fixed joints, they're spread evenly. If one side has s joints there and the other has more, n, the k-th of the s goes with number k(n+1)/(s+1), rounded to the nearest with halves down.

### Pairing a small part
Pair a sword with `RightHand`, and the right arm stays driven too. The chain that a pairing names is the *first choice* of each unpaired part that the paired part hangs from, directly or not, if a guess could join those two kinds. For this, the base counts as hanging from the spine, so a root-motion bone can share the hips. No other guess gets that chain.
- This settles a limb's side, as pairing a finger does, and its mirror image follows.
- The match is still a guess, so ties are uncertain, and so are arms whose structures differ.
- In the map, the pairing fixes no joint outside its own run.
- A strand's pairing can take it out of a pair, as it does a tail that's as long as the legs. If that would shorten the spine or move the hips, or change the head or the pelvis that it hangs from, the body is read as it would be without that pairing.

### How a body is read
[When something looks wrong](#when-something-looks-wrong) says where each of these rules stops. A pair counts as limbs if it's three or more joints long, or two in a body with no longer pair.

**Hair.** In either skeleton, the spine ends at the last pair of limbs with hands, if every pair of limbs beyond it is strands that hang two or more joints further on. The head begins at the next joint, and its strands are features.

**Pairing the head.** Pair a joint that would be on the spine with the performer's head, and if limbs leave at two or more joints before it, the spine ends at the last of those. The head begins at the next joint, and the rest is guessed from there. Of several such joints, the one nearest the root counts. Any joint of the neck or the head will do, but the neck's first is surest, since it also keeps the neck from being read as a limb.

Where fewer than two pairs are found before that joint, a joint with no pair counts as having one if two side branches of three or more joints leave it, however unlike. So does one that they hang from by a pelvis. If that's still too few, any two side branches of two or more joints count, so a peg leg does.

**A cape as long as the neck.** If either skeleton's spine ends at arms with hands, and nothing is left there for a head, the shortest pair of strands there, of two joints or more, is no pair. The one listed first is the head, and the other is an extra. They're uncertain, as is any other strand there of that length, until you pair the neck with the performer's.

**A backpack.** If a branch carries no limbs, pairing it with the performer's spine is no reason to take it for the head, and no reason against.

**A scarf.** If any of the character's arms has a hand, a pair of its arms that are both strands comes after every other arm when the performer's arms are guessed. They're still called arms, and they still take a driver that's left over. A hook that's paired with a hand isn't such a pair.

**A skirt on the thighs.** In either skeleton, a leg that would end at its first joint goes on into the longest branch there that's two or more joints long and matches no other. The strands that it passes by are extras, or toes if the leg ends at its next joint.

**A pelvis.** A skirt that would end the legs at the thighs doesn't lead the spine into a pelvis of one joint, but it can make the spine uncertain. Pairing a pelvis with the first joint of the performer's spine is no reason to lead the spine into it, if it carries just one pair of limbs.

**Props.** An arm with a hand pairs with any branch at its joint that's much like it, so a sword or a ring on the other arm doesn't part them.

## The proofs and the tests, rule by rule
The numbers are those of the rules in NOTES.md, and the last column names the .tests files in src/. Each proof is about a run that finishes.

The proofs cover the work between reading and printing. For every rule, these are only tested:
- reading the command line, splitting your files into names, and passing each file on to the proved code
- that a good file is accepted, and which line a refusal names and what it says
- printing the results as text, SVG or CSV, which includes the colors, the counts in the first line, and the wording of the notes and of a span such as `a1..a3`
- the table and the notes for a skeleton by itself

| Rule | Proved | Only tested | Tests |
|-|-|-|-|
| 1. Joints | Each line of a list becomes one joint with the parent that it names, and no name stands for two. A figure has a dot for each joint, whose bone starts at its parent's dot. Each joint has a row in the table, and one line in the map. | That no joint has two rows. | skeleton, portrait, comparison |
| 2. Mirrors | Two joints that are chosen as mirror images get bones that reflect each other. No other bone is copied from the other side. | That matching branches are chosen as mirror images, that unlike ones never face each other by chance, and scaling the figure to the page. | mirror, pose |
| 3. Pairings | Each line pairs the joints that its names find, and nothing else is paired. A pairing holds from its joint to the next pairing in its chain, and the first also holds back to the chain's start. Those joints get the chain that has the performer's joint, or none for `-`. No guess is shown as a pairing. A joint's row names its driver and says whether it's your pairing. | Where the chains begin and end, and so which joints a pairing reaches. | pairings, matching, hints |
| 4. Ties | Guesses are made by scoring the chains that compete for the same drivers. A guess is uncertain if another match for its chain or its driver scores as well, unless that rival is certain of a better one. So is an undriven chain that scored as well as a winner. Both get a `?` note, whose code is in their rows. A row says "uncertain", and a joint of the character's is dashed, exactly when its match is uncertain. | The scores, which chains compete, that the best scores win, and that a clear winner is certain. Also the doubts about how a body is read, and their notes. | picks, doubts |
| 5. Names and order | Nothing. | All of it, in the table and the map, including which pairings are uncertain. | line_order |
| 6. Undriven parts | Every undriven joint has an `x` note, or is in a finger or the like that hangs from an undriven joint that's called out. No driven joint has one. A note's badges point at a joint in each part that it covers. | Which rows have the note's code, and that its badges are drawn. | comparison |
| 7. Lists and files | A list that's accepted is one tree. No file but `--out` is written, and only once it's been found to be none of the input files. | That a second `--pairs` is refused. | skeleton, main |
| 8. Hair | Nothing. | All of it, as with every guess about spines and limbs. | hair |
| 9. Pairing the head | Nothing. | All of it. | paired_head |
| 10. Scarves | Nothing. | All of it. | scarves |
| 11. Skirts | Nothing. | All of it. | skirts |
| 12. Props | Nothing. | All of it. | props |
| 13. Order in the map | Along a run, any two joints that have drivers follow the driver's order and have different joints of it, unless you paired them both. | Which joint a guess gets, which are spare, what's borrowed, and which gaps and borrowed places are uncertain. | lineup |
| 14. Drivers in the map | Each joint's driver is none, or is in the chain that the table gives it. A joint that you paired gets exactly what you named, and only those say "your pairing". Any other joint that the table calls uncertain is uncertain in the map, and a "best guess" has a driver. | | joint_map |
| 15. Prefixes | A name finds the joint that has exactly that name, or else the only one that's the same without prefixes. Otherwise it finds none. If all of a list's names have one prefix, a name finds the same joint whatever that prefix is. Each joint's dot has the name that its list gives it. | That the guesses about the other joints stay the same too. Also the names in the labels, the notes, the table and the map. | prefixes, pairings, main |
| 16. Pairing a strand | Nothing. | All of it, and which parts get a first choice. | riders, first_choices |

Two things are checked as the program runs, and it stops if one fails. The checks are proved right, but that every skeleton passes them is only tested.
- **On every run:** each joint is in just one chain, where it follows its parent. The proofs of rules 3, 4, 6, 13 and 14 rest on this, and so do rule 1's about the table and the map.
- **When a picture is drawn,** so not with `--text` or `--map`: mirror images match joint for joint, and just one of each two is on the right. The proof of rule 2 rests on this.
