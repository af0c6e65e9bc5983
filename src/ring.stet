// The rows that `--ring` adds at each end of a stream, so that its first row follows its last.

import ./machine { Sample }
import ./value { Value }

// How many rows are added at each end.
pub type Margin = Int where 1 <= it <= 10_000

// Keeps only the ends of the stream, however long it is.
pub type Ring {
  pub readonly margin: Margin,
  pub readonly size: Int = 0,  // How many rows the stream has had.
  first: List<List<Value>> = [],
  last: Deque<List<Value>> = Deque(),
}

pub fn Ring.new(margin: Margin) -> Ring { Ring { margin } }

// Takes in the stream's next row.
pub fn Ring.push(edit self, row: [Sample]) {
  values = row.map(sample => sample.value)
  if @size < @margin { @first.push(values) } else { @last.pop_front() }
  @last.push_back(values)
  @size += 1
}

// The ith of the rows that are added before the stream.
pub fn Ring.row_before(self, i: Int) -> List<Sample> {
  require @size > 0, 0 <= i < @margin

  never_late(@last[(i - @margin).floor_mod(@last.size)])
}

// The ith of the rows that are added after the stream.
pub fn Ring.row_after(self, i: Int) -> List<Sample> {
  require @size > 0, 0 <= i < @margin

  never_late(@first[i % @first.size])
}

fn never_late(values: [Value]) -> List<Sample> { values.map(kept => Sample { value: kept }) }
