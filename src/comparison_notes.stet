// The notes that call out what's uncertain or undriven.
part of comparison

// Each chain in a tie has a note that says that it's uncertain.
spec fn Comparison.reports_ties(self, notes: [Note]) -> Bool {
  every contest in @matching.contests, tie in contest.ties, id in tie.rows {
    mentions(notes, :uncertain, id)
  }
}

// A chain has a callout of its own, or is a finger or the like on an undriven joint that has one.
spec fn Comparison.is_called_out(self, notes: [Note], id: ChainId) -> Bool {
  decreases id

  mentions(notes, :undriven, id)
    or @character.chains.get(id) is some(chain)
      and chain.parent is some(owner)
      and not @character.chains[owner].role.is_trunk
      and @matching.links[@character.chains[owner].joints[chain.attached_at]].driver is none
      and @is_called_out(notes, owner)
}

// Every undriven joint is called out, and no chain is that's wholly driven.
spec fn Comparison.reports_undriven(self, notes: [Note]) -> Bool {
  every joint, link in @matching.links {
    if link.driver is none { @is_called_out(notes, @character.chain_of[joint]) }
  }
    and every id, chain in @character.chains {
      if mentions(notes, :undriven, id) {
        any joint in chain.joints { @matching.links[joint].driver is none }
      }
    }
}

fn Comparison.notes(self) -> Notes {
  claim @reports_ties(result.items)
  claim @reports_undriven(result.items)

  var notes = Notes()
  @note_ties(edit notes)
  @note_doubts(edit notes)
  @note_loose_pairings(edit notes)
  @note_undriven(edit notes)
  prove every joint, link in @matching.links {
    if link.driver is none { @is_called_out(notes.items, @character.chain_of[joint]) }
  } by {
    callouts_reach(self, notes.items, joint)
  }

  notes
}

// The notes that were there are still there, and any new ones are of this kind.
spec fn only_adds(before: [Note], after: [Note], kind: NoteKind) -> Bool {
  before.size <= after.size and every at, note in after {
    if at < before.size { note == before[at] } else { note.kind == kind }
  }
}

fn Comparison.note_ties(self, edit notes: Notes) {
  claim only_adds((old notes).items, notes.items, :uncertain) and @reports_ties(notes.items)

  for contest in @matching.contests {
    for tie in contest.ties {
      notes.add(:uncertain, @explain(tie), [tie.rows, tie.columns])
    }
  }
}

fn Comparison.note_doubts(self, edit notes: Notes) {
  claim only_adds((old notes).items, notes.items, :uncertain)

  given = @matching.links.filter(link => link.basis.is_given)
  reserved = Set.of(given.filter_map(link => link.driver))
  guessed = Set.of(
    @character.chains
      .filter(chain => not @matching.links[chain.first()].basis.is_given)
      .map(chain => chain.role)
  )
  for doubt in @character.doubts {
    if is_answered(@character, doubt, guessed, joint => @matching.links[joint].basis.is_given) {
      continue
    }

    text = "In the character, {doubts.explain(@character, doubt)}"
    notes.add(:uncertain, text, [doubts.chains_named(@character, doubt), []])
  }

  for doubt in @performer.doubts {
    if is_answered(@performer, doubt, guessed, joint => reserved.has(@performer.chain_of[joint])) {
      continue
    }

    text = "In the performer, {doubts.explain(@performer, doubt)}"
    notes.add(:uncertain, text, [[], doubts.chains_named(@performer, doubt)])
  }
}

fn Comparison.note_loose_pairings(self, edit notes: Notes) {
  claim only_adds((old notes).items, notes.items, :uncertain)

  for id in @loosely_paired() {
    notes.add(:uncertain, "In the character, {cuts.explain(@character, id)}", [[id], []])
  }

  for driver, chains in @driven_by_loose_chains() {
    text = "In the performer, {cuts.explain(@performer, driver)}"
    notes.add(:uncertain, text, [chains.keys(), [driver]])
  }
}

fn Comparison.note_undriven(self, edit notes: Notes) {
  proved require every note in notes.items { note.kind is :uncertain }
  claim only_adds((old notes).items, notes.items, :undriven)
  claim every id in 0..@character.chains.size {
    mentions(notes.items, :undriven, id) == @is_owed_callout(id)
  }

  by_role = @undriven_by_role()
  for role, chains in by_role {
    invariant every id, chain in @character.chains {
      mentions(notes.items, :undriven, id) == (@is_owed_callout(id) and not _rest.has(chain.role))
    }

    offshoots = chains.flat_map(id => @character.chains[id].offshoots)
    has_more = offshoots.any(id => @is_covered_by_owner(id))
    rest = if has_more { ", with what hangs from there" } else { "" }
    text = "Undriven {role.name}: {first_names(@character, chains)}{rest}."
    notes.add(:undriven, text, [chains, []])
  }
}

// No guess rests on a doubt once all its chains are paired, unless other limbs hang from them, or
// they're lookalikes that leave one of the `guessed` roles open.
fn is_answered(
  body: Anatomy,
  doubt: Doubt,
  guessed: Set<Role>,
  is_paired: fn(Joint) -> Bool,
) -> Bool {
  not doubt.sways_all()
    and doubt.joints.all(
      joint => is_paired(joint) and not body.chains[body.chain_of[joint]].role.is_trunk
    )
    and not doubts.roles_in_lookalikes(body, doubt)
      .any(open => guessed.any(role => fit.kinship(role, open) > 0))
}

fn Comparison.explain(self, tie: Tie) -> Text {
  ours = first_names(@character, tie.rows)
  "Too close to call: {ours} could go with {first_names(@performer, tie.columns)} in more than one way."
}

fn first_names(body: Anatomy, chains: [ChainId]) -> Text {
  firsts = chains.map(id => body.chains[id].first()).sorted()
  listed(firsts.map(joint => body.skeleton.names[joint]))
}

// The character's loose chains that have an uncertain pairing.
fn Comparison.loosely_paired(self) -> List<ChainId> {
  is_loose = cuts.loose_chains(@character)
  @character.reading_order().filter(id => {
    is_loose[id]
      and @character.chains[id].joints.any(joint => @matching.links[joint].basis is :loosely_given)
  })
}

// Each of the performer's loose chains that a pairing names, with the chains that it drives.
fn Comparison.driven_by_loose_chains(self) -> Map<ChainId, Set<ChainId>> {
  is_loose = cuts.loose_chains(@performer)
  var driven = Map<ChainId, Set<ChainId>>()
  for joint, link in @matching.links {
    if link.basis.is_given and link.driver is some(driver) and is_loose[driver] {
      driven.get_or_insert(driver, Set()).add(@character.chain_of[joint])
    }
  }

  driven
}

fn Comparison.undriven_by_role(self) -> Map<Role, List<ChainId>> {
  claim every id, chain in @character.chains {
    if @is_owed_callout(id) { result.get(chain.role) is some(chains) and chains.has(id) }
  }

  claim every role, chains in result {
    every id in chains { @is_owed_callout(id) and @character.chains[id].role == role }
  }

  var by_role = Map<Role, List<ChainId>>()
  for id, chain in @character.chains {
    if @needs_callout(id) { by_role.get_or_insert(chain.role, []).push(id) }
  }

  by_role
}

spec fn Comparison.is_owed_callout(self, id: ChainId) -> Bool {
  @character.chains.get(id) is some(chain)
    and (any joint in chain.joints { @matching.links[joint].driver is none })
    and not (chain.parent is some(owner)
      and not @character.chains[owner].role.is_trunk
      and @matching.links[@character.chains[owner].joints[chain.attached_at]].driver is none
      and @matching.links[chain.joints[0]].driver is none)
}

fn Comparison.needs_callout(self, id: ChainId) -> Bool {
  claim result == @is_owed_callout(id)

  @character.chains[id].joints.any(joint => @is_undriven(joint)) and not @is_covered_by_owner(id)
}

// The callout on an undriven wing stands for its undriven fingers too.
fn Comparison.is_covered_by_owner(self, id: ChainId) -> Bool {
  first = @character.chains[id].first()
  parent = @character.skeleton.parents[first] else return false
  @character.owner(id) is not none and @is_undriven(parent) and @is_undriven(first)
}

fn Comparison.is_undriven(self, joint: Joint) -> Bool { @matching.links[joint].driver is none }

// It's enough to call out each chain with an undriven joint that its owner doesn't cover.
proof fn callouts_reach(both: Comparison, notes: [Note], joint: Joint) {
  require both.matching.links.get(joint) is some(link) and link.driver is none
  require every id in 0..both.character.chains.size {
    if both.is_owed_callout(id) { mentions(notes, :undriven, id) }
  }

  claim both.is_called_out(notes, both.character.chain_of[joint])
  decreases both.character.chain_of[joint]

  id = both.character.chain_of[joint]
  chain = both.character.chains[id]
  if not both.is_owed_callout(id) and chain.parent is some(owner) {
    callouts_reach(both, notes, both.character.chains[owner].joints[chain.attached_at])
  }
}
