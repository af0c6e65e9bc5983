// The rows that `--ring` adds at each end of a stream, so that its first row follows its last.

import ./machine { Sample }

// How many rows are added at each end.
pub type Margin = Int where 1 <= it <= 10_000

// Keeps only the ends of the stream, however long it is.
pub type Ring {
  pub readonly margin: Margin,
  pub readonly size: Int = 0,  // How many rows the stream has had.
  first: List<List<Sample>> = [],
  last: Deque<List<Sample>> = Deque(),
}

pub fn Ring.new(margin: Margin) -> Ring { Ring { margin } }

// Takes in the stream's next row.
pub fn Ring.push(edit self, row: [Sample]) {
  if @size < @margin { @first.push(never_late(row)) } else { @last.pop_front() }
  @last.push_back(never_late(row))
  @size += 1
}

fn never_late(row: [Sample]) -> List<Sample> { row.map(sample => Sample { value: sample.value }) }

// The ith of the rows that are added before the stream.
pub fn Ring.row_before(self, i: Int) -> [Sample] {
  require @size > 0, 0 <= i < @margin

  @last[(i - @margin).floor_mod(@last.size)]
}

// The ith of the rows that are added after the stream.
pub fn Ring.row_after(self, i: Int) -> [Sample] {
  require @size > 0, 0 <= i < @margin

  @first[i % @first.size]
}
