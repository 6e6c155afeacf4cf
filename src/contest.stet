// One round of guessing, in which some of the character's chains compete for some of the
// performer's.
import ./anatomy { ChainId }
import ./picks { Picks, Table, Tie, is_contested, is_one_to_one }

// With no driver, the chain is left undriven.
pub data Guess { driver: ChainId?, is_certain: Bool }

// The table has a row for each of `driven`, and a column for each of `drivers`. A tie's rows and
// columns are chains, and not positions in the table.
pub type Contest {
  pub readonly driven: List<ChainId>,
  pub readonly drivers: List<ChainId>,
  pub readonly guesses: List<Guess>,  // For each of `driven`.
  pub readonly ties: List<Tie>,
  pub readonly table: ProofOnly<Table>,
  pub readonly picks: ProofOnly<Picks>,
}
  claim is_one_to_one(@table, @picks)
    and @table.scores.size == @driven.size
    and @table.columns == @drivers.size
    and @guesses.size == @driven.size
  // Each guess is the pick, and is only certain if the pick is sure.
  claim every row, guess in @guesses {
    match @picks.column_of[row] {
      some(column) =>
        guess.driver == @drivers[column] and (@picks.is_sure[row] or not guess.is_certain)
      none => guess.driver is none
    }
  }
  // A chain that could as well have had another match is uncertain, and is in a tie.
  claim every row, id in @driven {
    if is_contested(@table, @picks, row) {
      not @guesses[row].is_certain and any tie in @ties { tie.rows.has(id) }
    }
  }

// The chains on one side of a contest. `is_doubted` has an item for each chain of that body.
pub data Team { chains: List<ChainId>, is_doubted: [Bool] }

// `is_shaky` says that these chains only meet because of an uncertain match.
pub fn Contest.new(
  ours: Team,
  theirs: Team,
  take table: Table,
  is_preferred: fn(ChainId, ChainId) -> Bool,
  is_shaky: Bool,
) -> Contest {
  require table.scores.size == ours.chains.size and table.columns == theirs.chains.size
  claim result.driven == ours.chains and result.drivers == theirs.chains and result.table == table

  (driven, drivers) = (ours.chains[..], theirs.chains[..])
  chosen = picks.choose(
    table,
    (row, column) => is_preferred(driven[row], drivers[column]),
    (row, column) => not ours.is_doubted[driven[row]] and not theirs.is_doubted[drivers[column]],
  )

  close = picks.ties(table, chosen)
  is_tied = in_ties(close, driven.size)
  guesses = List.filled_by(driven.size, row => {
    driver = chosen.column_of[row].map(column => drivers[column])
    is_settled = if driver is none {
      not is_tied[row] and not ours.is_doubted[driven[row]]
    } else {
      chosen.is_sure[row]
    }

    Guess { driver, is_certain: is_settled and not is_shaky }
  })

  ties = close.map(tie => Tie {
    rows: tie.rows.map(row => driven[row]),
    columns: tie.columns.map(column => drivers[column]),
  })

  Contest { driven, drivers, guesses, ties, table: proof_only(table), picks: proof_only(chosen) }
}

fn in_ties(ties: [Tie], rows: Size) -> List<Bool> {
  claim result.size == rows
  claim every tie in ties, row in tie.rows { row < rows and result[row] }

  var is_tied = List.filled(rows, false)
  for tie in ties {
    for row in tie.rows { is_tied[row] = true }
  }

  is_tied
}
