// The notes that call out what's uncertain or undriven.
part of comparison

fn Comparison.notes(self) -> Notes {
  var notes = Notes()
  for tie in @matching.contests.flat_map(contest => contest.ties) {
    notes.add(:uncertain, @explain(tie), [tie.rows, tie.columns])
  }

  given = @matching.links.filter(link => link.basis.is_given)
  reserved = Set.of(given.filter_map(link => link.driver))
  guessed = Set.of(
    @character.chains
      .filter(chain => not @matching.links[chain.first()].basis.is_given)
      .map(chain => chain.role)
  )
  for doubt in @character.doubts {
    if is_answered(@character, doubt, guessed, joint => @matching.links[joint].basis.is_given) {
      continue
    }

    text = "In the character, {doubts.explain(@character, doubt)}"
    notes.add(:uncertain, text, [doubts.chains_named(@character, doubt), []])
  }

  for doubt in @performer.doubts {
    if is_answered(@performer, doubt, guessed, joint => reserved.has(@performer.chain_of[joint])) {
      continue
    }

    text = "In the performer, {doubts.explain(@performer, doubt)}"
    notes.add(:uncertain, text, [[], doubts.chains_named(@performer, doubt)])
  }

  for id in @loosely_paired() {
    notes.add(:uncertain, "In the character, {cuts.explain(@character, id)}", [[id], []])
  }

  for driver, chains in @driven_by_loose_chains() {
    text = "In the performer, {cuts.explain(@performer, driver)}"
    notes.add(:uncertain, text, [chains, [driver]])
  }

  for role, chains in @undriven_by_role() {
    offshoots = chains.flat_map(id => @character.chains[id].offshoots)
    has_more = offshoots.any(id => @is_covered_by_owner(id))
    rest = if has_more { ", with what hangs from there" } else { "" }
    text = "Undriven {role.name}: {first_names(@character, chains)}{rest}."
    notes.add(:undriven, text, [chains, []])
  }

  notes
}

// No guess rests on a doubt once all its chains are paired, unless other limbs hang from them, or
// they're lookalikes that leave one of the `guessed` roles open.
fn is_answered(
  body: Anatomy,
  doubt: Doubt,
  guessed: Set<Role>,
  is_paired: fn(Joint) -> Bool,
) -> Bool {
  not doubt.sways_all()
    and doubt.joints.all(
      joint => is_paired(joint) and not body.chains[body.chain_of[joint]].role.is_trunk
    )
    and not doubts.roles_in_lookalikes(body, doubt)
      .any(open => guessed.any(role => fit.kinship(role, open) > 0))
}

fn Comparison.explain(self, tie: Tie) -> Text {
  ours = first_names(@character, tie.rows)
  "Too close to call: {ours} could go with {first_names(@performer, tie.columns)} in more than one way."
}

fn first_names(body: Anatomy, chains: [ChainId]) -> Text {
  firsts = chains.map(id => body.chains[id].first()).sorted()
  listed(firsts.map(joint => body.skeleton.names[joint]))
}

// The character's loose chains that have an uncertain pairing.
fn Comparison.loosely_paired(self) -> List<ChainId> {
  is_loose = cuts.loose_chains(@character)
  @character.reading_order().filter(id => {
    is_loose[id]
      and @character.chains[id].joints.any(joint => @matching.links[joint].basis is :loosely_given)
  })
}

// Each of the performer's loose chains that a pairing names, with the chains that it drives.
fn Comparison.driven_by_loose_chains(self) -> Map<ChainId, List<ChainId>> {
  is_loose = cuts.loose_chains(@performer)
  var driven = Map<ChainId, List<ChainId>>()
  for joint, link in @matching.links {
    if link.basis.is_given and link.driver is some(driver) and is_loose[driver] {
      driven.get_or_insert(driver, []).push_unique(@character.chain_of[joint])
    }
  }

  driven
}

fn Comparison.undriven_by_role(self) -> Map<Role, List<ChainId>> {
  var by_role = Map<Role, List<ChainId>>()
  for id, chain in @character.chains {
    if chain.joints.any(joint => @is_undriven(joint)) and not @is_covered_by_owner(id) {
      by_role.get_or_insert(chain.role, []).push(id)
    }
  }

  by_role
}

// The callout on an undriven wing stands for its undriven fingers too.
fn Comparison.is_covered_by_owner(self, id: ChainId) -> Bool {
  first = @character.chains[id].first()
  parent = @character.skeleton.parents[first] else return false
  @character.owner(id) is not none and @is_undriven(parent) and @is_undriven(first)
}

fn Comparison.is_undriven(self, joint: Joint) -> Bool { @matching.links[joint].driver is none }
