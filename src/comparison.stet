// Compares a character with its performer, and makes the sheet that shows them side by side.
part comparison_notes, comparison_rows

import ./anatomy { Anatomy, ChainId, Stretch }
import ./doubts { listed }
import ./figure { Figure }
import ./hints
import ./line_order
import ./matching { Link, Matching, follows_contests, follows_pairings, obeys }
import ./notes { Note, NoteKind, Notes }
import ./paint { Paint }
import ./pairings { Pairing }
import ./picks { Tie }
import ./riders
import ./sheet { Row, Sheet }
import ./skeleton { Joint, Skeleton }
import ./stakes

pub type Comparison {
  pub readonly character: Anatomy,
  pub readonly performer: Anatomy,
  pub readonly pairings: List<Pairing?>,  // For each of the character's joints.
  pub readonly matching: Matching,
}
  claim follows_contests(@matching, @character)
  claim follows_pairings(@matching.links, @pairings, @character, @performer)
  claim every joint, pairing in @pairings { obeys(@matching.links[joint], pairing, @performer) }

// The pairings guide how the character's body is read, as well as what drives it.
pub fn Comparison.new(
  take ours: Skeleton,
  take theirs: Skeleton,
  pairings: [Pairing?],
) -> Comparison {
  claim result.character.skeleton == ours and result.performer.skeleton == theirs
  claim result.pairings == pairings
  claim follows_pairings(result.matching.links, pairings, result.character, result.performer)

  performer = Anatomy(theirs)
  character = riders.read_body(ours, hints.from_pairings(performer, pairings))
  found = matching.match_up(character, performer, pairings)
  Comparison { character, performer, pairings, matching: found }
}

const key = "Each part has the color of its driver. Dashed is uncertain, and hollow gray is undriven or unused."

pub fn Comparison.sheet(self, character_name: Str, performer_name: Str) -> Sheet {
  claim @reports_ties(result.notes)
  claim @reports_undriven(result.notes)

  // The table begins with a row for each stretch.
  claim every at, stretch in @stretches() {
    at < result.rows.size and @shows(result.rows[at], stretch, result.notes)
  }

  // The character's joints are dashed if they're uncertain, and hollow if they're undriven.
  claim result.figures.first() is some(drawn) and every joint, link in @matching.links {
    drawn.paints.get(joint) is some(look)
      and look.is_dashed == link.basis.is_uncertain
      and look.is_hollow == (link.driver is none)
  }

  notes = @notes()
  uses = @performer_links()
  Sheet {
    figures: [
      Figure {
        subject: :character,
        title: "Character: {character_name}",
        body: @character,
        paints: @matching.links.map(link => paint_for(link)),
      },
      Figure {
        subject: :performer,
        title: "Performer: {performer_name}",
        body: @performer,
        paints: @performer.chain_of.map(id => paint_for(uses[id])),
      },
    ],
    key,
    summary: @summary(),
    notes: notes.items,
    headings: ["Part", "Character", "Driven by", "Performer", "Match", "Notes"],
    rows: @character_rows(notes, @stretches()) + @unused_rows(notes, uses),
  }
}

fn paint_for(link: Link) -> Paint {
  claim result.is_hollow == (link.driver is none)
  claim result.is_dashed == link.basis.is_uncertain

  color = link.driver.map(driver => paint.color(driver)) else paint.gray
  Paint { color, is_dashed: link.basis.is_uncertain, is_hollow: link.driver is none }
}

// For each of the performer's chains, a link that it drives, or an undriven one if it's unused.
fn Comparison.performer_links(self) -> List<Link> {
  var links = List.filled(@performer.chains.size, Link { driver: none, basis: :best })
  for link in @matching.links {
    if link.driver is some(driver) and not links[driver].basis.is_uncertain { links[driver] = link }
  }

  links
}

fn Comparison.summary(self) -> Text {
  links = @matching.links[..]
  driven = links.count(link => link.driver is not none)
  uncertain = links.count(link => link.basis.is_uncertain)
  "{links.size.with_noun("joint", "joints")}: {driven} driven, {links.size - driven} undriven. {uncertain} uncertain."
}
