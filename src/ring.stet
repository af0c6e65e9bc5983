// The rows that `--ring` adds at each end of a stream, so that its first row follows its last.

import ./machine { Sample }
import ./value { Value }

// How many rows are added at each end.
pub type Margin = Int where 1 <= it <= 10_000

// Keeps only the ends of the stream, however long it is.
pub type Ring {
  pub readonly margin: Margin,
  pub readonly size: Int = 0,  // How many rows the stream has had.
  rows: ProofOnly<List<List<Sample>>> = proof_only([]),
  first: List<List<Value>> = [],
  last: Deque<List<Value>> = Deque(),
}
  claim @size == @rows.size
  claim @first.size == min(@size, @margin) and @last.size == min(@size, @margin)
  claim every i in 0..@first.size { has_values(@rows[i], @first[i]) }
  claim every i in 0..@last.size { has_values(@rows[@size - @last.size + i], @last[i]) }

spec fn has_values(row: [Sample], values: [Value]) -> Bool {
  row.size == values.size and every i, sample in row { sample.value == values[i] }
}

// If the stream went round forever in both directions, `added` would be its row number `at`, except
// that it's never late.
spec fn goes_round(rows: [List<Sample>], at: Int, added: [Sample]) -> Bool {
  require rows.size > 0

  row = rows[at.floor_mod(rows.size)]
  added.size == row.size
    and every i, sample in added { sample.value == row[i].value and sample.tick == 0 }
}

pub fn Ring.new(margin: Margin) -> Ring { Ring { margin } }

// Takes in the stream's next row.
pub fn Ring.push(edit self, row: [Sample]) {
  claim @rows == old @rows + [row] and @margin == old @margin

  values = row.map(sample => sample.value)
  if @size < @margin { @first.push(values) } else { @last.pop_front() }
  @last.push_back(values)
  @size += 1
  @rows = proof_only(@rows + [row])
}

// The ith of the rows that are added before the stream.
pub fn Ring.row_before(self, i: Int) -> List<Sample> {
  require @size > 0, 0 <= i < @margin
  claim goes_round(@rows, i - @margin, result)

  never_late(@last[(i - @margin).floor_mod(@last.size)])
}

// The ith of the rows that are added after the stream.
pub fn Ring.row_after(self, i: Int) -> List<Sample> {
  require @size > 0, 0 <= i < @margin
  claim goes_round(@rows, @rows.size + i, result)

  never_late(@first[i % @first.size])
}

pub fn Ring.has_same_ends(self, other: Ring) -> Bool {
  @first == other.first and @last == other.last
}

fn never_late(values: [Value]) -> List<Sample> { values.map(kept => Sample { value: kept }) }
