// Pairs the rows of a table of scores with its columns, best first, and says which picks were
// close.
import graph { UnionFind }

// How well a row suits a column. With 0, they can't be paired.
pub type Score = u16

// `scores[row][column]`.
pub data Table { scores: List<List<Score>>, columns: Size }
  where every row in scores { row.size == columns }

pub data Picks { column_of: List<Size?>, row_of: List<Size?>, is_sure: List<Bool> }

// Rows and columns that could be paired in more than one way.
pub data Tie { rows: List<Size> = [], columns: List<Size> = [] }

// Each row and each column is picked at most once, and both lists agree.
pub spec fn is_one_to_one(table: Table, picks: Picks) -> Bool {
  picks.column_of.size == table.scores.size
    and picks.is_sure.size == table.scores.size
    and picks.row_of.size == table.columns
    and every row, picked in picks.column_of {
      if picked is some(column) { column < table.columns and picks.row_of[column] == row }
    }
    and every column, picked in picks.row_of {
      if picked is some(row) { row < table.scores.size and picks.column_of[row] == column }
    }
}

// Every other partner for this row or this column is worse, or has a sure match that suits it
// better.
spec fn has_no_equal(table: Table, picks: Picks, row: Size, column: Size) -> Bool {
  every other in 0..table.columns {
    other == column
      or table.scores[row][other] < table.scores[row][column]
      or picks.row_of[other] is some(holder)
        and picks.is_sure[holder]
        and table.scores[holder][other] > table.scores[row][other]
  }
    and every other in 0..table.scores.size {
      other == row
        or table.scores[other][column] < table.scores[row][column]
        or picks.column_of[other] is some(held)
          and picks.is_sure[other]
          and table.scores[other][held] > table.scores[other][column]
    }
}

// Whether a row's pick has an equal, or a row with no pick suits some column as well as its holder.
pub spec fn is_contested(table: Table, picks: Picks, row: Size) -> Bool {
  match picks.column_of[row] {
    some(column) => not has_no_equal(table, picks, row, column)
    none => any column, held_by in picks.row_of {
      held_by is some(holder) and table.scores[row][column] >= table.scores[holder][column]
    }
  }
}

spec fn is_honest(table: Table, picks: Picks) -> Bool {
  every row in 0..table.scores.size {
    if picks.is_sure[row] {
      picks.column_of[row] is some(column) and has_no_equal(table, picks, row, column)
    }
  }
}

// `is_preferred` only breaks ties. A pick that `is_trusted` refuses is never sure.
pub fn choose(
  table: Table,
  is_preferred: fn(Size, Size) -> Bool,
  is_trusted: fn(Size, Size) -> Bool,
) -> Picks {
  claim is_one_to_one(table, result)
  claim is_honest(table, result)

  var offers = List<(Size, Size)>()
  for row, scores in table.scores {
    for column, score in scores {
      if score > 0 { offers.push((row, column)) }
    }
  }

  offers.sort_by_int(
    ((row, column)) => -2 * Int(table.scores[row][column])
      - if is_preferred(row, column) { 1 } else { 0 }
  )

  var picks = Picks {
    column_of: List.filled(table.scores.size, none),
    row_of: List.filled(table.columns, none),
    is_sure: List.filled(table.scores.size, false),
  }

  for (row, column) in offers {
    if picks.column_of[row] is not none or picks.row_of[column] is not none { continue }

    is_sure = is_trusted(row, column) and beats_rivals(table, picks, row, column)
    picks.column_of[row] = column
    picks.row_of[column] = row
    picks.is_sure[row] = is_sure
  }

  picks
}

// A rival that's as good only stops counting once a sure and better pick has taken it. One that was
// taken by a close call might have been left free.
fn beats_rivals(table: Table, picks: Picks, row: Size, column: Size) -> Bool {
  proved require is_one_to_one(table, picks)
  require row < table.scores.size and column < table.columns
  claim result == has_no_equal(table, picks, row, column)

  score = table.scores[row][column]
  for other in 0..table.columns {
    rival = table.scores[row][other]
    if other == column or rival < score { continue }
    holder = picks.row_of[other] else return false
    if not picks.is_sure[holder] or table.scores[holder][other] <= rival { return false }
  }

  for other in 0..table.scores.size {
    rival = table.scores[other][column]
    if other == row or rival < score { continue }
    held = picks.column_of[other] else return false
    if not picks.is_sure[other] or table.scores[other][held] <= rival { return false }
  }

  true
}

// Groups each pick that isn't sure with its rivals, including those that were left out.
pub fn ties(table: Table, picks: Picks) -> List<Tie> {
  proved require is_one_to_one(table, picks)
  claim every row in 0..table.scores.size {
    if is_contested(table, picks, row) {
      any tie in result { tie.rows.has(row) }
    }
  }

  var close =
    rival_groups(table, picks).filter(group => group.rows.any(row => has_rival(table, picks, row)))
  for edit tie in close { tie.rows.append(left_out(table, picks, tie)) }
  close
}

fn has_rival(table: Table, picks: Picks, row: Size) -> Bool {
  proved require is_one_to_one(table, picks)
  require row < table.scores.size
  claim result == is_contested(table, picks, row)

  if picks.column_of[row] is some(column) { return not beats_rivals(table, picks, row, column) }
  for column, held_by in picks.row_of {
    if held_by is some(holder) and table.scores[row][column] >= table.scores[holder][column] {
      return true
    }
  }

  false
}

// Sorts the rows and columns into groups, in which a pick that isn't sure is with its rivals.
fn rival_groups(table: Table, picks: Picks) -> List<Tie> {
  claim every row in 0..table.scores.size {
    any group in result { group.rows.has(row) }
  }

  rows = table.scores.size
  var groups = UnionFind()
  for row, scores in table.scores {
    if picks.is_sure[row] { continue }
    for column, score in scores {
      holder = picks.row_of[column]
      if holder is some(other) and picks.is_sure[other] { continue }

      suits_row = picks.column_of[row] is some(held) and score >= scores[held]
      suits_column = holder is some(other) and score >= table.scores[other][column]
      if suits_row or suits_column { _ = groups.union(row, rows + column) }
    }
  }

  labels = groups.labels(rows + table.columns)
  var found = Map<Size, Tie>()
  for row in 0..rows { found.get_or_insert(labels[row], Tie {}).rows.push(row) }
  for column in 0..table.columns {
    found.get_or_insert(labels[rows + column], Tie {}).columns.push(column)
  }

  found.values()
}

// The rows with no pick that aren't in a tie, but could get one of its columns.
fn left_out(table: Table, picks: Picks, tie: Tie) -> List<Size> {
  bar = max(score_to_get_in(table, picks, tie), 1)
  members = Set.of(tie.rows)
  var rows = List<Size>()
  for row, scores in table.scores {
    is_left_out = picks.column_of[row] is none and not members.has(row)
    if is_left_out and tie.columns.any(column => scores[column] >= bar) { rows.push(row) }
  }

  rows
}

// Breaking a tie another way may free a column for a row that was left out. That can't happen below
// the score at which the tie has enough rows of its own, with nowhere else to go, to fill it.
fn score_to_get_in(table: Table, picks: Picks, tie: Tie) -> Score {
  inside = Set.of(tie.columns)
  var floors = List<Score>()
  for row in tie.rows {
    floor =
      tie.columns.map(column => table.scores[row][column]).min() else panic("a tie has columns")
    var may_leave = false
    for column, score in table.scores[row] {
      is_taken = picks.row_of[column] is some(holder) and picks.is_sure[holder]
      if score >= floor and not inside.has(column) and not is_taken { may_leave = true }
    }

    if not may_leave { floors.push(floor) }
  }

  if floors.size < tie.columns.size { 0 } else { floors.sorted()[floors.size - tie.columns.size] }
}
