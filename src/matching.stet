// Decides which of the performer's chains drives each of the character's joints.
//
// The large parts are matched first, and then the offshoots of each part with those of its driver,
// so a hand's fingers always come from one hand.
import ./anatomy { Anatomy, ChainId }
import ./doubts
import ./fit
import ./picks { Table, Tie }

pub type Basis = best | uncertain

// With no driver, the joint is undriven.
pub data Link { driver: ChainId?, basis: Basis }

// `links` has an item for each of the character's joints. A tie's rows are the character's chains,
// and its columns are the performer's.
pub data Matching { links: List<Link>, ties: List<Tie> }

pub fn match_up(character: Anatomy, performer: Anatomy) -> Matching {
  var matcher = Matcher {
    character,
    performer,
    doubted_driven: doubts.doubted_chains(character),
    doubted_drivers: doubts.doubted_chains(performer),
    links: List.filled(character.skeleton.size(), Link { driver: none, basis: :best }),
  }

  matcher.match_among(large_parts(character), large_parts(performer), is_shaky: false)
  for id, chain in character.chains {
    if not chain.role.is_trunk { matcher.match_offshoots(id) }
  }

  Matching { links: matcher.links, ties: matcher.ties }
}

fn large_parts(body: Anatomy) -> List<ChainId> {
  List.filled_by(body.chains.size, id => Size(id)).filter(id => body.owner(id) is none)
}

type Matcher {
  character: read Anatomy,
  performer: read Anatomy,
  doubted_driven: List<Bool>,
  doubted_drivers: List<Bool>,
  links: List<Link>,
  ties: List<Tie> = [],
}

fn Matcher.match_offshoots(edit self, id: ChainId) {
  link = @links[@character.chains[id].first()]
  drivers = link.driver.map(driver => @performer.chains[driver].offshoots) else []
  @match_among(@character.chains[id].offshoots, drivers, is_shaky: link.basis is :uncertain)
}

// `is_shaky` says that these chains only meet because of an uncertain match.
fn Matcher.match_among(edit self, driven: [ChainId], drivers: [ChainId], is_shaky: Bool) {
  scores = driven.map(id => drivers.map(driver => fit.score(@character, id, @performer, driver)))
  table = Table { scores, columns: drivers.size }
  chosen = picks.choose(
    table,
    (row, column) => @character.chains[driven[row]].side == @performer.chains[drivers[column]].side,
    (row, column) => not @doubted_driven[driven[row]] and not @doubted_drivers[drivers[column]],
  )

  var is_tied = List.filled(driven.size, false)
  for tie in picks.ties(table, chosen) {
    for row in tie.rows { is_tied[row] = true }
    @ties.push(Tie {
      rows: tie.rows.map(row => driven[row]),
      columns: tie.columns.map(column => drivers[column]),
    })
  }

  for row, id in driven {
    driver = chosen.column_of[row].map(column => drivers[column])
    is_settled = if driver is none {
      not is_tied[row] and not @doubted_driven[id]
    } else {
      chosen.is_sure[row]
    }

    link = Link { driver, basis: if is_settled and not is_shaky { :best } else { :uncertain } }
    for joint in @character.chains[id].joints { @links[joint] = link }
  }
}
