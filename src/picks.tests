fn table_of(scores: List<List<Score>>) -> Table { Table { scores, columns: scores[0].size } }
fn plainly(table: Table) -> Picks { choose(table, (_, _) => false, (_, _) => true) }

test "the best pair goes first, and is sure if nothing is as good" {
  table = table_of([[5, 9], [3, 8], [0, 0]])
  picks = plainly(table)
  expect picks.column_of == [1, 0, none] and picks.is_sure == [true, true, false]
  expect ties(table, picks) == []
}

test "a tie makes the picks that depend on it uncertain too" {
  table = table_of([[9, 9, 0], [5, 4, 0], [0, 0, 1]])
  picks = plainly(table)
  expect picks.column_of == [0, 1, 2] and picks.is_sure == [false, false, true]
  expect ties(table, picks) == [Tie { rows: [0, 1], columns: [0, 1] }]
}

test "a row that lost a tie is part of it, and one that was beaten isn't" {
  table = table_of([[7], [7], [6]])
  expect ties(table, plainly(table)) == [Tie { rows: [0, 1], columns: [0] }]
}

test "a row is part of a tie that could have left a column for it" {
  table = table_of([[7, 7], [3, 0]])
  expect plainly(table).column_of == [0, none]
  expect ties(table, plainly(table)) == [Tie { rows: [0, 1], columns: [0, 1] }]
}

test "a preference breaks a tie, but neither settles it nor beats a score" {
  tied = choose(table_of([[7, 7]]), (_, column) => column == 1, (_, _) => true)
  expect tied.column_of == [1] and tied.is_sure == [false]
  expect choose(table_of([[8, 7]]), (_, column) => column == 1, (_, _) => true).column_of == [0]
}

test "a pick that isn't trusted isn't sure" {
  expect choose(table_of([[7]]), (_, _) => false, (_, _) => false).is_sure == [false]
}

// A slow model: every way to finish pairing, best first, however the ties are broken.
fn outcomes(scores: [List<Score>], made: [(Int, Int)]) -> List<List<(Int, Int)>> {
  var open = List<(Int, Int)>()
  for row, cells in scores {
    for column, score in cells {
      if score > 0 and made.all(((r, c)) => r != row and c != column) { open.push((row, column)) }
    }
  }

  best = open.map(((r, c)) => scores[r][c]).max() else return [copy made]
  open.filter(((r, c)) => scores[r][c] == best).flat_map(pair => outcomes(scores, made + [pair]))
}

type SmallScore = u16 where it <= 4

test "a sure pick is made however ties are broken, and any other is in a tie" (
  cells: [[SmallScore; 3]; 4],
) {
  table = table_of(cells.map(row => row.map(score => Score(score))))
  picks = plainly(table)
  all = outcomes(table.scores, [])
  found = ties(table, picks)
  for row, picked in picks.column_of {
    if picked is none and not found.any(tie => tie.rows.has(row)) {
      expect all.all(outcome => outcome.all(((other, _)) => other != row))
    }

    column = picked else continue
    expect picks.row_of[column] == row
    expect picks.is_sure[row] == not found.any(tie => tie.rows.has(row))
    if picks.is_sure[row] { expect all.all(outcome => outcome.has((row, column))) }
    if all.size == 1 { expect picks.is_sure[row] }
  }

  expect all.any(outcome => {
    outcome.size == picks.column_of.count(picked => picked is not none)
      and outcome.all(((row, column)) => picks.column_of[row] == column)
  })
}
