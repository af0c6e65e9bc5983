// Prints rows of results to standard output, through a buffer of fixed size.

import io
import ./machine { Sample }
import ./rows

const buffer_bytes = 65_536

pub type Printer {
  with_ticks: Bool,
  next_row: Int = 0,       // It counts from the first row that's printed, so it may be negative.
  row_count: Int? = none,  // How many rows to print, if not all of them.
  buffer: List<u8> = [],
}

pub fn Printer.new(with_ticks: Bool) -> Printer { Printer { with_ticks } }

// Of the rows to come, it will skip `skipped`, print `count`, and skip the rest.
pub fn Printer.print_only(edit self, skipped: Int, count: Int) {
  @next_row = -skipped
  @row_count = count
}

pub fn Printer.add(edit self, results: [Sample]) {
  row = @next_row
  @next_row += 1
  if row < 0 or (@row_count is some(count) and row >= count) { return }

  rows.write(edit @buffer, results, @with_ticks)
  if @buffer.size >= buffer_bytes { @flush() }
}

pub fn Printer.flush(edit self) {
  io.write_stdout(@buffer)
  @buffer.clear()
}
