// The notes that call out what's uncertain or undriven.
part of comparison

// Each chain in a tie has a note that says that it's uncertain.
spec fn Comparison.reports_ties(self, notes: [Note]) -> Bool {
  every contest in @matching.contests, tie in contest.ties, id in tie.rows {
    any note in notes { note.kind is :uncertain and note.is_about(:character, id) }
  }
}

spec fn Comparison.has_callout(self, notes: [Note], joint: Joint) -> Bool {
  any note in notes {
    note.kind is :undriven and @is_in_any(joint, note.in_character)
  }
}

// A joint has a callout, or is in a finger or the like on an undriven joint that's called out.
spec fn Comparison.is_called_out(self, notes: [Note], joint: Joint) -> Bool {
  decreases @character.chain_of.get(joint) else 0

  @has_callout(notes, joint)
    or @character.chain_of.get(joint) is some(id)
      and @character.chains[id].parent is some(owner)
      and not @character.chains[owner].role.is_trunk
      and @character.chains[owner].joints.get(@character.chains[id].attached_at) is some(mount)
      and @matching.links[mount].driver is none
      and @is_called_out(notes, mount)
}

// Every undriven joint is called out, and no driven one has a callout.
spec fn Comparison.reports_undriven(self, notes: [Note]) -> Bool {
  every joint, link in @matching.links {
    if link.driver is none { @is_called_out(notes, joint) } else { not @has_callout(notes, joint) }
  }
}

fn Comparison.notes(self) -> Notes {
  claim @reports_ties(result.items)
  claim @reports_undriven(result.items)

  var notes = Notes()
  @note_ties(edit notes)
  @note_doubts(edit notes)
  @note_loose_pairings(edit notes)
  @note_undriven(edit notes)
  prove every joint, link in @matching.links {
    if link.driver is none { @is_called_out(notes.items, joint) }
  } by {
    callouts_reach(self, notes.items, joint)
  }

  notes
}

// The notes that were there are still there, and any new ones are of this kind.
spec fn only_adds(before: [Note], after: [Note], kind: NoteKind) -> Bool {
  before.size <= after.size and every at, note in after {
    if at < before.size { note == before[at] } else { note.kind == kind }
  }
}

fn Comparison.note_ties(self, edit notes: Notes) {
  claim only_adds((old notes).items, notes.items, :uncertain) and @reports_ties(notes.items)

  for contest in @matching.contests {
    for tie in contest.ties {
      notes.add(
        :uncertain,
        @explain(tie),
        in_character: @character.whole(tie.rows),
        in_performer: @performer.whole(tie.columns),
      )
    }
  }
}

fn Comparison.note_doubts(self, edit notes: Notes) {
  claim only_adds((old notes).items, notes.items, :uncertain)

  given = @matching.links.filter(link => link.basis.is_given)
  shared = Set.of(@matching.links.filter(link => not link.basis.is_given).map(link => link.driver))
  reserved = Set.of(given.filter_map(link => link.driver).filter(id => not shared.has(id)))
  guessed = Set.of(
    @character.chains
      .filter(chain => not @matching.links[chain.first()].basis.is_given)
      .map(chain => chain.role)
  )
  for doubt in @character.doubts {
    is_answered =
      stakes.is_answered(@character, doubt, guessed, joint => @matching.links[joint].basis.is_given)
    if is_answered { continue }

    text = "In the character, {doubts.explain(@character, doubt)}"
    notes.add(:uncertain, text, in_character: doubts.chains_named(@character, doubt))
  }

  for doubt in @performer.doubts {
    is_answered = stakes.is_answered(
      @performer,
      doubt,
      guessed,
      joint => reserved.has(@performer.chain_of[joint]),
    )
    if is_answered { continue }

    text = "In the performer, {doubts.explain(@performer, doubt)}"
    notes.add(:uncertain, text, in_performer: doubts.chains_named(@performer, doubt))
  }
}

fn Comparison.note_loose_pairings(self, edit notes: Notes) {
  claim only_adds((old notes).items, notes.items, :uncertain)

  for id in @loosely_paired() {
    text = "In the character, {line_order.explain(@character, id)}"
    notes.add(:uncertain, text, in_character: @character.whole([id]))
  }

  for driver, chains in @driven_by_loose_chains() {
    text = "In the performer, {line_order.explain(@performer, driver)}"
    notes.add(
      :uncertain,
      text,
      in_character: @character.whole(chains.keys()),
      in_performer: @performer.whole([driver]),
    )
  }
}

fn Comparison.note_undriven(self, edit notes: Notes) {
  proved require every note in notes.items { note.kind is :uncertain }
  claim only_adds((old notes).items, notes.items, :undriven)
  claim every joint, link in @matching.links {
    if @is_owed_callout(joint) { @has_callout(notes.items, joint) }
      and if @has_callout(notes.items, joint) { link.driver is none }
  }

  has_driven = @has_driven_below()
  owed = @undriven_parts()
  by_role = owed.group_by(stretch => @character.chains[stretch.chain].role).values()
  prove every stretch in owed {
    any parts in by_role { parts.has(stretch) }
  }

  prove every parts in by_role, stretch in parts { owed.has(stretch) }
  for done, parts in by_role {
    invariant every joint in 0..@matching.links.size {
      @has_callout(notes.items, joint)
        == any called in by_role[..done] { @is_in_any(joint, called) }
    }

    notes.add(:undriven, @describe_undriven(parts, has_driven), in_character: parts)
  }
}

// A whole chain goes by its first joint, as in the other notes.
fn Comparison.describe_undriven(self, parts: [Stretch], has_driven: [Bool]) -> Text {
  names = parts.sorted_by(stretch => @character.joints_in(stretch)[0]).map(stretch => {
    joints = @character.joints_in(stretch)
    is_whole = joints.size == @character.chains[stretch.chain].joints.size
    @character.span(if is_whole { joints[..1] } else { joints })
  })

  joints = parts.flat_map(stretch => copy @character.joints_in(stretch))
  has_more =
    joints.any(joint => @character.skeleton.children[joint].any(child => @is_covered(child)))
  rest = if not has_more {
    ""
  } else if joints.any(joint => has_driven[joint]) {
    ", with some of what hangs from there"
  } else {
    ", with what hangs from there"
  }

  "Undriven {@character.chains[parts[0].chain].role.name}: {listed(names)}{rest}."
}

// Whether anything in each joint's branch is driven.
fn Comparison.has_driven_below(self) -> List<Bool> {
  var has_driven = @matching.links.map(link => link.driver is not none)
  for joint in @character.skeleton.top_down.reversed() {
    parent = @character.skeleton.parents[joint] else continue
    if has_driven[joint] { has_driven[parent] = true }
  }

  has_driven
}

fn Comparison.explain(self, tie: Tie) -> Text {
  ours = first_names(@character, tie.rows)
  "Too close to call: {ours} could go with {first_names(@performer, tie.columns)} in more than one way."
}

fn first_names(body: Anatomy, chains: [ChainId]) -> Text {
  firsts = chains.map(id => body.chains[id].first()).sorted()
  listed(firsts.map(joint => body.skeleton.names[joint]))
}

// The character's loose chains that have an uncertain pairing.
fn Comparison.loosely_paired(self) -> List<ChainId> {
  is_loose = line_order.loose_chains(@character)
  @character.reading_order().filter(id => {
    is_loose[id]
      and @character.chains[id].joints.any(joint => @matching.links[joint].basis is :loosely_given)
  })
}

// Each of the performer's loose chains that a pairing names, with the chains that it drives.
fn Comparison.driven_by_loose_chains(self) -> Map<ChainId, Set<ChainId>> {
  is_loose = line_order.loose_chains(@performer)
  var driven = Map<ChainId, Set<ChainId>>()
  for joint, link in @matching.links {
    if link.basis.is_given and link.driver is some(driver) and is_loose[driver] {
      driven.get_or_insert(driver, Set()).add(@character.chain_of[joint])
    }
  }

  driven
}

// The stretches that need a callout, in the order of their chains.
fn Comparison.undriven_parts(self) -> List<Stretch> {
  claim every joint, link in @matching.links {
    if @is_owed_callout(joint) { @is_in_any(joint, result) }
      and if @is_in_any(joint, result) { link.driver is none }
  }

  @stretches().filter(stretch => @needs_callout(stretch)).sorted_by(stretch => stretch.chain)
}

// An undriven joint needs a callout, unless it's in a finger or the like on an undriven joint.
spec fn Comparison.is_owed_callout(self, joint: Joint) -> Bool {
  @matching.links.get(joint) is some(link)
    and link.driver is none
    and @character.chains.get(@character.chain_of[joint]) is some(chain)
    and not (chain.parent is some(owner)
      and not @character.chains[owner].role.is_trunk
      and @matching.links[@character.chains[owner].joints[chain.attached_at]].driver is none)
}

fn Comparison.needs_callout(self, stretch: Stretch) -> Bool {
  first = @character.joints_in(stretch)[0]
  @is_undriven(first) and not @is_covered(first)
}

// Whether a joint begins an undriven finger or the like, for which the callout on its limb stands.
fn Comparison.is_covered(self, joint: Joint) -> Bool {
  parent = @character.skeleton.parents[joint] else return false
  @character.position_of[joint] == 0
    and @character.owner(@character.chain_of[joint]) is not none
    and @is_undriven(parent)
    and @is_undriven(joint)
}

fn Comparison.is_undriven(self, joint: Joint) -> Bool { @matching.links[joint].driver is none }

// It's enough to call out each undriven joint that its owner doesn't cover.
proof fn callouts_reach(both: Comparison, notes: [Note], joint: Joint) {
  require both.matching.links.get(joint) is some(link) and link.driver is none
  require every other in 0..both.matching.links.size {
    if both.is_owed_callout(other) { both.has_callout(notes, other) }
  }

  claim both.is_called_out(notes, joint)
  decreases both.character.chain_of[joint]

  chain = both.character.chains[both.character.chain_of[joint]]
  if not both.is_owed_callout(joint) and chain.parent is some(owner) {
    callouts_reach(both, notes, both.character.chains[owner].joints[chain.attached_at])
  }
}
