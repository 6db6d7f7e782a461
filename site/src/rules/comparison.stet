// Counts the moves that have to be added, dropped or changed to turn one routine into another, and
// says where they are.
import ./routine { Move }

// When two routines are lined up, each beat has a move from one of them or from both.
pub type Beat = same(Move) | changed(from: Move, to: Move) | dropped(Move) | added(Move)

// The move that the first duck makes on this beat, if any.
pub fn Beat.first(self) -> Move? {
  match self {
    :same(move) | :changed(move, _) | :dropped(move) => move
    :added(_) => none
  }
}

// The move that the second duck makes on this beat, if any.
pub fn Beat.second(self) -> Move? {
  match self {
    :same(move) | :changed(_, move) | :added(move) => move
    :dropped(_) => none
  }
}

pub fn Beat.is_difference(self) -> Bool { self is not :same(_) }

// Whether the beats spell out both routines, with nothing left out and nothing made up.
pub spec fn lines_up(beats: [Beat], first: [Move], second: [Move]) -> Bool {
  beat = beats.last() else return first.is_empty() and second.is_empty()
  first_size = if beat.first() is none { first.size } else { first.size - 1 }
  second_size = if beat.second() is none { second.size } else { second.size - 1 }

  (beat.first() is none or beat.first() == first.last())
    and (beat.second() is none or beat.second() == second.last())
    and lines_up(beats[..beats.size - 1], first[..first_size], second[..second_size])
}

// The textbook edit distance, between the first i moves of one routine and the first j of another.
spec fn edits(first: [Move], second: [Move], i: Int, j: Int) -> Int {
  claim 0 <= result <= max(i, 0) + max(j, 0)
  decreases max(i, 0) + max(j, 0)

  if i <= 0 { return max(j, 0) }
  if j <= 0 { return i }
  change = if first.get(i - 1) == second.get(j - 1) { 0 } else { 1 }
  min(
    edits(first, second, i - 1, j - 1) + change,
    min(edits(first, second, i - 1, j), edits(first, second, i, j - 1)) + 1,
  )
}

spec fn is_row(row: [Int], first: [Move], second: [Move], i: Int) -> Bool {
  row.size == second.size + 1 and every j in 0..row.size { row[j] == edits(first, second, i, j) }
}

spec fn is_table(rows: [List<Int>], first: [Move], second: [Move]) -> Bool {
  rows.size == first.size + 1 and every i in 0..rows.size { is_row(rows[i], first, second, i) }
}

// Row i, column j has the distance between the first i moves of `first` and the first j of
// `second`.
fn edit_table(first: [Move], second: [Move]) -> List<List<Int>> {
  claim is_table(result, first, second)

  var rows: List<List<Int>> = [List.filled_by(second.size + 1, j => Int(j))]
  for i in 0..first.size { rows.push(next_row(rows[i], first, second, i)) }

  rows
}

fn next_row(above: [Int], first: [Move], second: [Move], i: Int) -> List<Int> {
  proved require 0 <= i < first.size and is_row(above, first, second, i)
  claim is_row(result, first, second, i + 1)

  var row: List<Int> = [i + 1]
  for j, move in second {
    change = if first[i] == move { 0 } else { 1 }
    row.push(min(above[j] + change, min(above[j + 1], row[j]) + 1))
  }

  row
}

// The fewest added, dropped or changed moves that turn one routine into the other.
pub fn distance(first: [Move], second: [Move]) -> Int {
  claim result == edits(first, second, first.size, second.size)

  edit_table(first, second)[first.size][second.size]
}

// Lines two routines up beat by beat, with as few differences as there can be.
pub fn line_up(first: [Move], second: [Move]) -> List<Beat> {
  claim never panics except ["deep recursion"]
  claim lines_up(result, first, second)
  claim result.count(beat => beat.is_difference()) == distance(first, second)
  claim every beat in result { beat.is_difference() == (beat.first() != beat.second()) }

  trace_back(edit_table(first, second), first, second, first.size, second.size)
}

// Follows the table back from row i and column j, along the choices that gave its value.
fn trace_back(rows: [List<Int>], first: [Move], second: [Move], i: Int, j: Int) -> List<Beat> {
  proved require is_table(rows, first, second) and 0 <= i <= first.size and 0 <= j <= second.size
  claim lines_up(result, first[..i], second[..j])
  claim result.count(beat => beat.is_difference()) == edits(first, second, i, j)
  claim every beat in result { beat.is_difference() == (beat.first() != beat.second()) }

  if i == 0 and j == 0 { return [] }
  if i > 0 and j > 0 {
    (from, to) = (first[i - 1], second[j - 1])
    if rows[i][j] == rows[i - 1][j - 1] + (if from == to { 0 } else { 1 }) {
      last: Beat = if from == to { :same(from) } else { :changed(from, to) }
      return trace_back(rows, first, second, i - 1, j - 1) + [last]
    }
  }

  if i > 0 and rows[i][j] == rows[i - 1][j] + 1 {
    trace_back(rows, first, second, i - 1, j) + [Beat.dropped(first[i - 1])]
  } else {
    trace_back(rows, first, second, i, j - 1) + [Beat.added(second[j - 1])]
  }
}

// No way of lining two routines up has fewer differences, so no pair is refused unfairly.
pub proof fn distance_is_least(beats: [Beat], first: [Move], second: [Move]) {
  require lines_up(beats, first, second)
  claim distance(first, second) <= beats.count(beat => beat.is_difference())

  edits_are_least(beats, first, second, first.size, second.size)
}

proof fn edits_are_least(beats: [Beat], first: [Move], second: [Move], i: Int, j: Int) {
  require 0 <= i <= first.size and 0 <= j <= second.size
  require lines_up(beats, first[..i], second[..j])
  claim edits(first, second, i, j) <= beats.count(beat => beat.is_difference())

  last = beats.last() else return
  earlier_i = if last.first() is none { i } else { i - 1 }
  earlier_j = if last.second() is none { j } else { j - 1 }
  edits_are_least(beats[..beats.size - 1], first, second, earlier_i, earlier_j)
}

// It makes no difference which duck goes first.
pub proof fn distance_is_mutual(first: [Move], second: [Move]) {
  claim distance(first, second) == distance(second, first)

  edits_are_mutual(first, second, first.size, second.size)
}

proof fn edits_are_mutual(first: [Move], second: [Move], i: Int, j: Int) {
  claim edits(first, second, i, j) == edits(second, first, j, i)
  decreases max(i, 0) + max(j, 0)

  if i <= 0 or j <= 0 { return }
  edits_are_mutual(first, second, i - 1, j - 1)
  edits_are_mutual(first, second, i - 1, j)
  edits_are_mutual(first, second, i, j - 1)
}
