// The sheet that shows a character beside its performer.
import ./anatomy { Anatomy, ChainId, Doubt, Role }
import ./branches
import ./cuts
import ./doubts { listed }
import ./figure { Figure }
import ./fit
import ./hints { Hint, Hints, Limb }
import ./matching { Link, Matching }
import ./notes { NoteKind, Notes }
import ./paint { Paint }
import ./pairings { Pairing }
import ./picks { Tie }
import ./sheet { Row, Sheet }
import ./skeleton { Joint, Skeleton }

pub data Comparison { character: Anatomy, performer: Anatomy, matching: Matching }

// The pairings guide how the character's body is read, as well as what drives it.
pub fn Comparison.new(
  take ours: Skeleton,
  take theirs: Skeleton,
  pairings: [Pairing?],
) -> Comparison {
  performer = Anatomy(theirs)
  is_arbitrary = doubts.in_lookalikes(performer)
  given: List<Hint?> = pairings.map(pairing => match pairing {
    some(:driven_by(joint)) if not is_arbitrary[joint] => hint_from(performer, joint)
    else => none
  })

  character = Anatomy.with_hints(ours, Hints(ours, given, paired_with_head(performer, pairings)))
  Comparison { matching: matching.match_up(character, performer, pairings), character, performer }
}

fn hint_from(performer: Anatomy, joint: Joint) -> Hint? {
  id = performer.chain_of[joint]
  chain = performer.chains[id]
  match (chain.side, chain.role) {
    (:left | :right, _) => {
      lean = if chain.side is :left { -1 } else { 1 }
      :aside(Limb { lean, first: chain.first(), family: performer.family(id) })
    }
    (_, :spine | :head) => :ahead
    (_, :pelvis | :tail) => :behind
    else => none
  }
}

// A lookalike of the head counts too, or the order of the performer's lines would decide.
fn paired_with_head(performer: Anatomy, pairings: [Pairing?]) -> Set<Joint> {
  head = performer.chains.first_where(chain => chain.role is :head) else return Set()
  trunk =
    performer.chains.filter(chain => chain.role is :base | :spine).flat_map(chain => chain.joints)
  stand_ins = branches.stand_ins(performer.branches, trunk + head.joints)
  drivers = Set.of(stand_ins[trunk.size..].flat_map(joints => joints))
  var paired = Set<Joint>()
  for joint, pairing in pairings {
    if pairing is some(:driven_by(driver)) and drivers.has(driver) { paired.add(joint) }
  }

  paired
}

const key = "Each part has the color of its driver. Dashed is uncertain, and hollow gray is undriven or unused."

pub fn Comparison.sheet(self, character_name: Str, performer_name: Str) -> Sheet {
  notes = @notes()
  uses = @performer_links()
  Sheet {
    figures: [
      Figure {
        title: "Character: {character_name}",
        body: @character,
        paints: @matching.links.map(link => paint_for(link)),
      },
      Figure {
        title: "Performer: {performer_name}",
        body: @performer,
        paints: @performer.chain_of.map(id => paint_for(uses[id])),
      },
    ],
    key,
    summary: @summary(),
    notes: notes.items,
    headings: ["Part", "Character", "Driven by", "Performer", "Match", "Notes"],
    rows: @character_rows(notes) + @unused_rows(notes, uses),
  }
}

fn paint_for(link: Link) -> Paint {
  claim result.is_hollow == (link.driver is none)
  claim result.is_dashed == link.basis.is_uncertain

  color = link.driver.map(driver => paint.color(driver)) else paint.gray
  Paint { color, is_dashed: link.basis.is_uncertain, is_hollow: link.driver is none }
}

// For each of the performer's chains, a link that it drives, or an undriven one if it's unused.
fn Comparison.performer_links(self) -> List<Link> {
  var links = List.filled(@performer.chains.size, Link { driver: none, basis: :best })
  for link in @matching.links {
    if link.driver is some(driver) and not links[driver].basis.is_uncertain { links[driver] = link }
  }

  links
}

fn Comparison.summary(self) -> Text {
  links = @matching.links[..]
  driven = links.count(link => link.driver is not none)
  uncertain = links.count(link => link.basis.is_uncertain)
  "{links.size.with_noun("joint", "joints")}: {driven} driven, {links.size - driven} undriven. {uncertain} uncertain."
}

fn Comparison.notes(self) -> Notes {
  var notes = Notes()
  for tie in @matching.contests.flat_map(contest => contest.ties) {
    notes.add(:uncertain, @explain(tie), [tie.rows, tie.columns])
  }

  given = @matching.links.filter(link => link.basis.is_given)
  reserved = Set.of(given.filter_map(link => link.driver))
  guessed = Set.of(
    @character.chains
      .filter(chain => not @matching.links[chain.first()].basis.is_given)
      .map(chain => chain.role)
  )
  for doubt in @character.doubts {
    if is_answered(@character, doubt, guessed, joint => @matching.links[joint].basis.is_given) {
      continue
    }

    text = "In the character, {doubts.explain(@character, doubt)}"
    notes.add(:uncertain, text, [doubts.chains_named(@character, doubt), []])
  }

  for doubt in @performer.doubts {
    if is_answered(@performer, doubt, guessed, joint => reserved.has(@performer.chain_of[joint])) {
      continue
    }

    text = "In the performer, {doubts.explain(@performer, doubt)}"
    notes.add(:uncertain, text, [[], doubts.chains_named(@performer, doubt)])
  }

  for id in @loosely_paired() {
    notes.add(:uncertain, "In the character, {cuts.explain(@character, id)}", [[id], []])
  }

  for driver, chains in @driven_by_loose_chains() {
    text = "In the performer, {cuts.explain(@performer, driver)}"
    notes.add(:uncertain, text, [chains, [driver]])
  }

  for role, chains in @undriven_by_role() {
    offshoots = chains.flat_map(id => @character.chains[id].offshoots)
    has_more = offshoots.any(id => @is_covered_by_owner(id))
    rest = if has_more { ", with what hangs from there" } else { "" }
    text = "Undriven {role.name}: {first_names(@character, chains)}{rest}."
    notes.add(:undriven, text, [chains, []])
  }

  notes
}

// No guess rests on a doubt once all its chains are paired, unless other limbs hang from them, or
// they're lookalikes that leave one of the `guessed` roles open.
fn is_answered(
  body: Anatomy,
  doubt: Doubt,
  guessed: Set<Role>,
  is_paired: fn(Joint) -> Bool,
) -> Bool {
  not doubt.sways_all()
    and doubt.joints.all(
      joint => is_paired(joint) and not body.chains[body.chain_of[joint]].role.is_trunk
    )
    and not doubts.roles_in_lookalikes(body, doubt)
      .any(open => guessed.any(role => fit.kinship(role, open) > 0))
}

fn Comparison.explain(self, tie: Tie) -> Text {
  ours = first_names(@character, tie.rows)
  "Too close to call: {ours} could go with {first_names(@performer, tie.columns)} in more than one way."
}

fn first_names(body: Anatomy, chains: [ChainId]) -> Text {
  firsts = chains.map(id => body.chains[id].first()).sorted()
  listed(firsts.map(joint => body.skeleton.names[joint]))
}

// The character's loose chains that have an uncertain pairing.
fn Comparison.loosely_paired(self) -> List<ChainId> {
  is_loose = cuts.loose_chains(@character)
  @character.reading_order().filter(id => {
    is_loose[id]
      and @character.chains[id].joints.any(joint => @matching.links[joint].basis is :loosely_given)
  })
}

// Each of the performer's loose chains that a pairing names, with the chains that it drives.
fn Comparison.driven_by_loose_chains(self) -> Map<ChainId, List<ChainId>> {
  is_loose = cuts.loose_chains(@performer)
  var driven = Map<ChainId, List<ChainId>>()
  for joint, link in @matching.links {
    if link.basis.is_given and link.driver is some(driver) and is_loose[driver] {
      driven.get_or_insert(driver, []).push_unique(@character.chain_of[joint])
    }
  }

  driven
}

fn Comparison.undriven_by_role(self) -> Map<Role, List<ChainId>> {
  var by_role = Map<Role, List<ChainId>>()
  for id, chain in @character.chains {
    if chain.joints.any(joint => @is_undriven(joint)) and not @is_covered_by_owner(id) {
      by_role.get_or_insert(chain.role, []).push(id)
    }
  }

  by_role
}

// The callout on an undriven wing stands for its undriven fingers too.
fn Comparison.is_covered_by_owner(self, id: ChainId) -> Bool {
  first = @character.chains[id].first()
  parent = @character.skeleton.parents[first] else return false
  @character.owner(id) is not none and @is_undriven(parent) and @is_undriven(first)
}

fn Comparison.is_undriven(self, joint: Joint) -> Bool { @matching.links[joint].driver is none }

fn Comparison.character_rows(self, notes: Notes) -> List<Row> {
  codes = notes.codes_by_chain(0, @character.chains.size)
  driver_codes = notes.codes_by_chain(1, @performer.chains.size)
  var rows = List<Row>()
  for id in @character.reading_order() {
    for joints in @character.chains[id].joints.chunks_by(joint => @matching.links[joint]) {
      link = @matching.links[joints[0]]
      role = link.driver.map(driver => @performer.chains[driver].role.name) else "-"
      span = link.driver.map(driver => @performer.span(@performer.chains[driver].joints)) else "-"
      remark = @remark(id, link, codes[id], link.driver.map(driver => driver_codes[driver]) else "")
      cells: List<Text> = [
        @character.part_name(id),
        @character.span(joints),
        role,
        span,
        verdict(link),
        remark,
      ]
      rows.push(Row { paint: paint_for(link), cells })
    }
  }

  rows
}

// An uncertain chain with no note of its own points to where its doubt comes from.
fn Comparison.remark(self, id: ChainId, link: Link, own: Str, of_driver: Str) -> Text {
  if not link.basis.is_uncertain or own.contains(NoteKind.uncertain.sign) { return own }
  if not of_driver.is_empty() { return of_driver }

  cause: Text = match @character.skeleton.parents[@character.chains[id].first()] {
    some(parent) if @matching.links[parent].basis.is_uncertain =>
      "as its {@character.chains[@character.chain_of[parent]].role.name} is"
    else => "rests on a guess in the notes"
  }

  "{own} ({cause})".trim()
}

fn Comparison.unused_rows(self, notes: Notes, uses: [Link]) -> List<Row> {
  codes = notes.codes_by_chain(1, @performer.chains.size)
  @performer.reading_order().filter(id => uses[id].driver is none).map(id => {
    chain = @performer.chains[id]
    Row {
      paint: paint_for(uses[id]),
      cells: ["-", "-", chain.role.name, @performer.span(chain.joints), "unused", codes[id]],
    }
  })
}

fn verdict(link: Link) -> Str {
  match (link.driver, link.basis) {
    (some(_), :given) => "your pairing"
    (none, :given) => "undriven, as you asked"
    (some(_), :loosely_given) => "your pairing, uncertain"
    (none, :loosely_given) => "undriven, as you asked, uncertain"
    (some(_), :best) => "best guess"
    (some(_), :uncertain) => "uncertain"
    (none, :best) => "undriven"
    (none, :uncertain) => "undriven, uncertain"
  }
}
