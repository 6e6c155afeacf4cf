// Decides which of the performer's chains drives each of the character's joints.
//
// The large parts are matched first, and then the offshoots of each part with those of its driver,
// so a hand's fingers always come from one hand.
import ./anatomy { Anatomy, ChainId }
import ./branches { Family }
import ./contest { Contest, Team }
import ./fit
import ./line_order
import ./pairings { Pairing }
import ./picks { Score, Table }
import ./skeleton { Joint }
import ./stakes

// A pairing is loose if the order of the lines has a say in which joints it stands for.
pub table Basis | is_given: Bool | is_uncertain: Bool {
  given         | true           | false
  loosely_given | true           | true
  best          | false          | false
  uncertain     | false          | true
}

// With no driver, the joint is undriven.
pub data Link { driver: ChainId?, basis: Basis }

// `links` has an item for each of the character's joints.
pub data Matching { links: List<Link>, contests: List<Contest> }

// A joint that the user paired is driven by the chain with the joint that they named, and one that
// they left undriven is driven by nothing.
pub spec fn obeys(link: Link, pairing: Pairing?, performer: Anatomy) -> Bool {
  match pairing {
    some(:driven_by(named)) => link.basis.is_given
      and link.driver == performer.chain_of.get(named)
      and link.driver is some(driver)
      and performer.chains[driver].joints.has(named)
    some(:undriven) => link.basis.is_given and link.driver is none
    none => true
  }
}

// Whether a pairing at one position in a chain reaches another. It runs on until the next pairing,
// and the first one also runs back to the chain's start.
spec fn reaches(along: [Pairing?], named: Int, at: Int) -> Bool {
  every other, pairing in along {
    pairing is none or not (named < other <= at or at < named and other < named)
  }
}

// Each pairing is obeyed as far as it reaches, and no guess passes for a pairing.
pub spec fn follows_pairings(
  links: [Link],
  pairings: [Pairing?],
  character: Anatomy,
  performer: Anatomy,
) -> Bool {
  links.size == character.chain_of.size
    and pairings.size == links.size
    and every joint, link in links {
      along = character.chains[character.chain_of[joint]].joints.map(other => pairings[other])
      link.basis.is_given == along.any(pairing => pairing is not none)
        and every named, pairing in along {
          if reaches(along, named, character.position_of[joint]) { obeys(link, pairing, performer) }
        }
    }
}

// The link is what a contest guessed for this chain, and is uncertain if that guess is.
spec fn is_guessed(link: Link, id: ChainId, contests: [Contest]) -> Bool {
  not link.basis.is_given and any contest in contests {
    any row, guess in contest.guesses {
      contest.driven[row] == id
        and link.driver == guess.driver
        and link.basis.is_uncertain != guess.is_certain
    }
  }
}

// Whatever isn't the user's own pairing comes from a contest.
pub spec fn follows_contests(found: Matching, character: Anatomy) -> Bool {
  found.links.size == character.chain_of.size and every joint, link in found.links {
    link.basis.is_given or is_guessed(link, character.chain_of[joint], found.contests)
  }
}

// `pairings` has an item for each of the character's joints.
pub fn match_up(character: Anatomy, performer: Anatomy, pairings: [Pairing?]) -> Matching {
  require pairings.size == character.skeleton.size()
  claim result.links.size == pairings.size
  claim every joint, pairing in pairings { obeys(result.links[joint], pairing, performer) }
  claim follows_pairings(result.links, pairings, character, performer)
  claim follows_contests(result, character)

  given = given_links(character, performer, pairings)
  var matcher = Matcher {
    character,
    performer,
    is_scarf_end: character.scarf_ends(),
    doubted_driven: stakes.doubted_in_character(character, performer, pairings),
    doubted_drivers: stakes.doubted_chains(performer),
    given,
    first_choices: List.filled(character.chains.size, Set<ChainId>()),
    results: Results { seats: List.filled(character.chains.size, none) },
  }

  matcher.learn_from_pairings()
  matcher.match_large_parts()
  for id, chain in character.chains {
    if not chain.role.is_trunk { matcher.match_offshoots(id) }
  }

  links = List.filled_by(
    pairings.size,
    joint => given[joint] else matcher.results.link(character.chain_of[joint]),
  )
  Matching { links, contests: matcher.results.contests }
}

fn driver_for(pairing: Pairing, performer: Anatomy) -> ChainId? {
  match pairing {
    :driven_by(joint) => performer.chain_of[joint]
    :undriven => none
  }
}

// A pairing covers its whole chain. If the user pairs one chain twice, the guess at where it ends
// was wrong, so each later pairing takes over from its own joint on.
fn spread_along(along: [Pairing?]) -> List<Pairing?> {
  claim result.size == along.size
  claim every at, covering in result {
    (covering is not none) == along.any(pairing => pairing is not none)
      and every named, pairing in along {
        if pairing is not none and reaches(along, named, at) { covering == pairing }
      }
  }

  var source = along.find_where(pairing => pairing is not none) else return copy along
  var covering = List<Pairing?>()
  for at, pairing in along {
    invariant covering.size == at and source < along.size and along[source] is not none
    invariant every other in 0..along.size {
      if source < other < at or other < source and at <= source { along[other] is none }
    }

    if pairing is not none { source = at }
    covering.push(along[source])
  }

  covering
}

fn given_links(character: Anatomy, performer: Anatomy, pairings: [Pairing?]) -> List<Link?> {
  require pairings.size == character.chain_of.size
  claim result.size == pairings.size
  claim every joint, pairing in pairings {
    pairing is none or result[joint] is some(link) and obeys(link, pairing, performer)
  }

  claim every joint, given in result {
    along = character.chains[character.chain_of[joint]].joints.map(other => pairings[other])
    (given is not none) == along.any(pairing => pairing is not none)
      and if given is some(link) {
        link.basis.is_given and every named, pairing in along {
          if reaches(along, named, character.position_of[joint]) { obeys(link, pairing, performer) }
        }
      }
  }

  covering = character.chains.map(chain => spread_along(chain.joints.map(joint => pairings[joint])))
  is_loose_driven = line_order.loose_chains(character)
  is_loose_driver = line_order.loose_chains(performer)
  List.filled_by(pairings.size, joint => {
    own = character.chain_of[joint]
    driver = driver_for(try covering[own][character.position_of[joint]], performer)
    is_loose =
      driver is some(id) and is_loose_driver[id] or pairings[joint] is none and is_loose_driven[own]
    Link { driver, basis: if is_loose { :loosely_given } else { :given } }
  })
}

fn large_parts(body: Anatomy) -> List<ChainId> {
  List.filled_by(body.chains.size, id => Size(id)).filter(id => body.owner(id) is none)
}

type Matcher {
  character: read Anatomy,
  performer: read Anatomy,
  is_scarf_end: List<Bool>,  // For each of the character's chains.
  doubted_driven: List<Bool>,
  doubted_drivers: List<Bool>,
  given: [Link?],                     // For each joint.
  first_choices: List<Set<ChainId>>,  // For each of the character's chains.
  results: Results,
  reserved: Set<ChainId> = Set(),  // The performer's chains that the user has paired.
  // Pairs of the character's and the performer's chains, or families, that a pairing speaks for.
  backed_chains: Set<(ChainId, ChainId)> = Set(),
  backed_families: Set<Families> = Set(),
}

// A hook that looks like a scarf's end is in the scarf's family, but neither speaks for the other.
data Families { ours: Family, is_scarf: Bool, theirs: Family }

fn Matcher.families(self, ours: ChainId, theirs: ChainId) -> Families? {
  Families {
    ours: try @character.family(ours),
    is_scarf: @is_scarf_end[ours],
    theirs: try @performer.family(theirs),
  }
}

fn Matcher.link(self, joint: Joint) -> Link {
  @given[joint] else @results.link(@character.chain_of[joint])
}

fn Matcher.is_unpaired(self, id: ChainId) -> Bool { @given[@character.chains[id].first()] is none }

// Pairing a sword with a hand also says what should drive the arm that holds it.
fn Matcher.learn_from_pairings(edit self) {
  var paired = Set<(ChainId, ChainId)>()
  for joint, link in @given {
    if link?.driver is some(theirs) { paired.add((@character.chain_of[joint], theirs)) }
  }

  for (ours, theirs) in paired {
    @reserved.add(theirs)
    @back(ours, theirs)
    for support in @character.supports(ours) {
      kinship = fit.kinship(@character.chains[support].role, @performer.chains[theirs].role)
      if kinship > 0 and @is_unpaired(support) {
        @first_choices[support].add(theirs)
        @back(support, theirs)
      }
    }
  }
}

// A match for one arm speaks for the other arm, and one for a finger speaks for its hand.
fn Matcher.back(edit self, driven: ChainId, driver: ChainId) {
  var ours = driven, theirs = driver
  while @backed_chains.add((ours, theirs)) {
    if @families(ours, theirs) is some(both) { @backed_families.add(both) }

    ours = @character.owner(ours) else break
    theirs = @performer.owner(theirs) else break
  }
}

// What the user says outweighs anything that the structures do, and the more direct word wins. So
// each of these bonuses is above the one before by more than any score.
const family_bonus: Score = fit.above_all  // A pairing speaks for the chains' partners.
const chain_bonus: Score = family_bonus + fit.above_all  // It speaks for these two chains.
const first_choice_bonus: Score = chain_bonus + fit.above_all  // It names the driver itself.

fn Matcher.score(self, ours: ChainId, theirs: ChainId) -> Score {
  score = fit.score(@character, ours, @is_scarf_end[ours], @performer, theirs)
  if @first_choices[ours].has(theirs) { return score + first_choice_bonus }
  if score == 0 or @reserved.has(theirs) { return 0 }
  if @backed_chains.has((ours, theirs)) { return score + chain_bonus }

  is_backed = @families(ours, theirs) is some(both) and @backed_families.has(both)
  if is_backed { score + family_bonus } else { score }
}

// A girdle shares its first choices with any girdle that it hangs from, so the two mustn't compete.
fn Matcher.match_large_parts(edit self) {
  var rivals = List<ChainId>()
  for id in large_parts(@character) {
    chain = @character.chains[id]
    is_nested = chain.parent is some(above) and @character.chains[above].role == chain.role
    if is_nested and not @first_choices[id].is_empty() {
      @match_among([id], [], is_shaky: false)
    } else {
      rivals.push(id)
    }
  }

  @match_among(rivals, large_parts(@performer), is_shaky: false)
}

fn Matcher.match_offshoots(edit self, id: ChainId) {
  chain = @character.chains[id]
  var by_driver = Map<ChainId?, List<ChainId>>(), shaky = Set<ChainId?>()
  for offshoot in chain.offshoots {
    link = @link(chain.joints[@character.chains[offshoot].attached_at])
    by_driver.get_or_insert(link.driver, []).push(offshoot)
    if link.basis.is_uncertain { shaky.add(link.driver) }
  }

  for owner, offshoots in by_driver {
    // The offshoots of a trunk are large parts, which have had their turn.
    drivers: List<ChainId> = match owner {
      some(driver) if not @performer.chains[driver].role.is_trunk =>
        @performer.chains[driver].offshoots
      else => []
    }

    @match_among(offshoots, drivers, is_shaky: shaky.has(owner))
  }
}

// A first choice takes part even if it isn't one of `theirs`. `is_shaky` says that these chains
// only meet because of an uncertain match.
fn Matcher.match_among(edit self, ours: [ChainId], theirs: [ChainId], is_shaky: Bool) {
  driven = ours.filter(id => @is_unpaired(id))
  wanted = Set.of(driven.flat_map(id => @first_choices[id].keys()))
  drivers =
    Set.of(theirs.filter(id => wanted.has(id) or not @reserved.has(id))).union(wanted).keys()
  scores = driven.map(id => drivers.map(driver => @score(id, driver)))
  contest = Contest(
    Team { chains: driven, is_doubted: @doubted_driven },
    Team { chains: drivers, is_doubted: @doubted_drivers },
    Table { scores, columns: drivers.size },
    (id, driver) => @character.chains[id].side == @performer.chains[driver].side,
    is_shaky,
  )

  @results.add(contest)
}

// The contests so far, and where each of the character's chains is in them.
type Results { contests: List<Contest> = [], seats: List<Seat?> }
  claim every id, seat in @seats {
    if seat is some(found) {
      @contests.get(found.contest) is some(contest) and contest.driven.get(found.row) == id
    }
  }

data Seat { contest: Size, row: Size }

fn Results.add(edit self, take contest: Contest) {
  number = @contests.size
  @contests.push(contest)
  for row, id in @contests[number].driven { @seats[id] = Seat { contest: number, row } }
}

fn Results.link(self, id: ChainId) -> Link {
  claim is_guessed(result, id, @contests)

  seat = @seats[id] else panic("a chain is matched before its offshoots are")
  guess = @contests[seat.contest].guesses[seat.row]
  Link { driver: guess.driver, basis: if guess.is_certain { :best } else { :uncertain } }
}
