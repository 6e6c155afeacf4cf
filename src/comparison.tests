import ./drawings { read_back }
import ./pairings
import ./rigs { Growths, grown, rig, trunk }
import ./skeleton { Skeleton }

fn compared(take ours: Skeleton, take theirs: Skeleton) -> Comparison {
  character = Anatomy(ours)
  performer = Anatomy(theirs)
  found = matching.match_up(character, performer, pairings.unpaired(character.skeleton))
  Comparison { matching: found, character, performer }
}

test "the report has every chain, and a note for each tie and undriven part" {
  bird = rig("body 1, a 3 body1, b 3 body1, spur 1 a1, barb 1 b1, beak 2 body1, tail 6 body1")
  both = compared(bird, rig("{trunk}, l 4 spine3, r 4 spine3"))
  expect both.sheet("", "").text() == """
    17 joints: 9 driven, 8 undriven. 16 uncertain.

    Part     Character     Driven by  Performer      Match                Notes
    spine    body1         spine      hips1..spine3  best guess
    leg      a1..a3        leg        lLeg1..lLeg4   uncertain            ?1
      extra  spur1         -          -              undriven, uncertain  x2 (as its leg is)
    leg      b1..b3        leg        rLeg1..rLeg4   uncertain            ?1
      extra  barb1         -          -              undriven, uncertain  x2 (as its leg is)
    tail     tail1..tail6  -          -              undriven, uncertain  ?2 x1
    head     beak1..beak2  head       neck1..neck3   uncertain            ?2
    -        -             arm        l1..l4         unused
    -        -             arm        r1..r4         unused

    ?1  Too close to call: a1 and b1 could go with lLeg1 and rLeg1 in more than one way.
    ?2  In the character, beak1 and tail1 could each lead to the head.
    x1  Undriven tail: tail1.
    x2  Undriven extra: spur1 and barb1.\n
    """
}

test "both figures are whole, and every joint shows its driver's color and its doubt" (
  ours: Growths,
  theirs: Growths,
) {
  both = compared(grown(ours), grown(theirs))
  [character, performer] = read_back(both.sheet("", "").svg()) else panic("there are two figures")
  character.expect_whole(both.character.skeleton)
  performer.expect_whole(both.performer.skeleton)
  for joint, link in both.matching.links {
    dot = character.dots[joint]
    expect dot.is_hollow == (link.driver is none)
    for other, shown in performer.dots {
      expect (shown.color == dot.color and not shown.is_hollow)
        == (link.driver == both.performer.chain_of[other])
    }

    // The root comes first, and has no bone.
    if joint > 0 {
      expect character.bones[joint - 1].is_dashed == (link.basis is :uncertain)
    }
  }
}

test "every undriven joint is called out, on its own chain or one that it hangs from" (
  ours: Growths,
  theirs: Growths,
) {
  both = compared(grown(ours), grown(theirs))
  called =
    both.notes().items.filter(note => note.kind is :undriven).flat_map(note => note.chains[0])
  for joint, link in both.matching.links {
    var id = both.character.chain_of[joint]
    if link.driver is not none {
      expect not called.has(id)
      continue
    }

    while not called.has(id) {
      id = both.character.owner(id) else panic("it isn't called out")
    }
  }
}
