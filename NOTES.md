# Notes

## Rules that must always hold
1. Every joint appears once, in the picture, the table and the map, and stays attached to the parent that I gave it.
2. Two branches are drawn as mirror images only when their structures match.
3. My pairings always win over the program's guesses.
4. When another match is just as good, I'm told that the match is uncertain.
5. Names and the order of the lines never decide a match that's shown as certain, or the driver on a line of the map that isn't uncertain. Among lookalikes that are cut alike, the order may still say what a part is called.
6. Every part that nothing drives is called out.
7. A list that isn't one tree is refused, with the line that's wrong, and my input files are never overwritten.
8. A person whose legs and arms are each read as a pair, with a hand that's found, and no wings or other limbs beyond the arms, keeps the same spine, arms and neck, whatever strands of hair I add to a head two or more joints beyond the arms. That's unless they look like a hand, tip a close call for the head, or make the neck look like the partner of another long branch at the chest or on the neck.
9. Pairing a joint beyond the legs and arms with the performer's head never makes that head drive the hips. A peg leg counts as a leg, and so do unlike legs on a pelvis, but a stump of one joint doesn't.
10. With no pairings, a pair of strands never gets a performer's arm while an arm with a hand gets none. That covers an arm with sleeves, so long as it's still read as an arm that runs to its hand.
11. Two or more matching strands on each leg's first joint never cut short a leg of three or more joints, unless they match its shin. That's for legs that match each other, that hang from the hips or from a pelvis of one joint with no limbs before it, and that are read as legs without the strands, with no close call for the spine. It doesn't cover skirts that differ from one thigh to the other, or that have an odd strand as long as the shin, or an upper body that looks like a hand.
12. A person with legs, and matching arms whose hands are found, keeps the two arms as a pair, wherever on one of them I hang a strand of up to seven joints. That's unless another branch at the chest is then as much like either arm as they're like each other.
13. Along a run in the map, no guess goes against the driver's order, or uses one of its joints twice.
14. The map never gives a joint a driver outside the chain that the table gives it.
15. If all of a skeleton's names have the same prefix, my pairings give the same matches whatever that prefix is. The picture, the table and the map name joints as their own lists do, prefix and all.
16. A part never loses its driver because I paired a strand that hangs from it with that driver. That's unless my other pairings already join a limb with the performer's spine, or the spine with some other part, or are in each of three matching branches.

## Other rules
- Fingers of one length are equally good matches, as left and right are. Ties go by the order of the lines.
- If unlike branches could make a pair in two equally good ways, all of those that are still looking for a partner are uncertain, until I pair two as limbs or one as the tail or the neck.
- A limb borrows nothing in the map if its pair, or its driver's, is lopsided. If its mirror image is divided, the pairings that it borrows are taken together, and have to be in order as a whole.
- Pairings don't settle which of four or more matching limbs are mirror images. The map takes it that any of them could face any other, and a limb is only uncertain if that could change what it borrows.
- A chest one joint from the hips, with a skirt's strands on its shoulders, looks like a pelvis, and is read as it would be without them.
- A guess only joins parts of one kind, except that spare arms and legs may drive each other, and so may fingers and toes. First choices aside, an extra is only matched with one of the same structure.
- A scarf comes before a spare leg for a performer's arm that's left over.
- First choices aside, a finger, a toe or a feature of the face is only guessed from the offshoots of its own part's driver, and is uncertain if that match is.
- A first choice outweighs a paired finger's word on its arm. Parts that hang from each other can all have it, but others compete for it.
- Otherwise a guess only uses a chain twice where parts share a driver: if I give two arms one driver, both their thumbs are guessed from its thumb.
- An undriven part is uncertain if a tie for a driver, or a close call for either skeleton's head, could have given it one, unless the rivals in that close call are all paired. If the spine itself could go another way, every guess at a large part is uncertain.
- A pairing puts a limb on its driver's side of the picture, and can settle which branch is the neck or the tail. Two branches that are paired with a performer's two arms or legs are drawn as a pair, unless either is already mirrored with a third. So a tail that matches one leg, when the other has a holster, is drawn as a leg until it's paired with the performer's tail.
- A strand that's paired with a forked branch is hair, since a ponytail can pair up with a jaw. So two wings of which just one forks are features, if they hang two or more joints beyond the hands.
- Pairing the neck also ends the spine if the legs and arms leave one joint, or are only two joints long.
- A pair of strands at the chest isn't taken for a neck and a cape if any strand there of that length is paired with a limb.
- If the performer's head looks like another of its branches, a pairing with either can end the character's spine. So can a pairing in a branch of the character's that looks like the one that the spine runs into.
- Lines may end with LF, CR LF or CR.
- A pairing is refused if a name finds no joint or could mean several, or if the character's joint is already paired, however each line spells it. The refusal has the line, and the name as I wrote it.
- If matching branches of the character's are each paired beyond a fork, and the order of the lines chose between them, the pairings in them are uncertain apart from the joints that they name. If that choice could move the trunk, so is the whole body.
- Of two matching rivals for the head, one that's paired with the spine comes last.
- A doubt's note goes once its chains are all paired, unless a guess still rests on it.
- A note names a whole chain by its first joint. If pairings divide a chain, its `x` note is about just the undriven joints, and names them as a span.
- A label is left out if the figure has no room for it. A callout never is.
