// Streams lines of samples through an emulator to standard output, in fixed memory.

import io
import ./emulator { Emulator }
import ./machine { Sample }
import ./ring { Margin, Ring }
import ./row_reader { BadLine, RowReader }
import ./rows
import ./spool { Spool }
import ./timing { OutOfTicks }

const output_buffer_bytes = 65_536

// Prints the results of the stream's own rows, and not of those that a ring adds.
type Printer {
  with_ticks: Bool,
  next_row: Int = 0,     // It's negative for a row that was added before the stream.
  end_row: Int? = none,  // The first row that was added after the stream.
  buffer: List<u8> = [],
}

fn Printer.add(edit self, results: [Sample]) {
  row = @next_row
  @next_row += 1
  if row < 0 or (@end_row is some(end) and row >= end) { return }

  rows.write(edit @buffer, results, @with_ticks)
  if @buffer.size >= output_buffer_bytes { @flush() }
}

fn Printer.flush(edit self) {
  io.write_stdout(@buffer)
  @buffer.clear()
}

// A bad line ends the stream, so the rows before it still get their results. A ring has run none
// of its rows by then.
pub fn run(edit emulator: Emulator, take input: io.Reader, with_ticks: Bool, ring_margin: Margin?) {
  claim if succeeds or fails BadLine(_) { emulator.results.size == emulator.rows }

  reader = RowReader(input, emulator.flow.config.inputs.size)
  var printer = Printer { with_ticks }, bad_line: BadLine? = none
  {
    {
      match ring_margin {
        some(margin) => feed_ring(edit emulator, reader, margin, edit printer)
        none => feed(edit emulator, reader, edit printer)
      }
    } catch BadLine(e) {
      bad_line = e
    }

    emulator.finish(results => printer.add(results))
  } catch OutOfTicks(e) {
    print_finished_rows(edit emulator, edit printer)
    fail e
  }

  printer.flush()
  if bad_line is some(e) { fail e }
}

// It's faster not to share `feed_row`, since `add_row` is then compiled into this loop.
fn feed(edit emulator: Emulator, take reader: RowReader, edit printer: Printer) {
  while reader.read_some(row => emulator.add_row(row, results => printer.add(results))) {
    // The next read may wait, and finished results shouldn't wait with it.
    print_finished_rows(edit emulator, edit printer)
  }
}

// The grid needs the last rows first, so this goes through the stream twice.
fn feed_ring(
  edit emulator: Emulator,
  take reader: RowReader,
  margin: Margin,
  edit printer: Printer,
) {
  claim if fails BadLine(_) { emulator.rows == old emulator.rows }

  var ring = Ring(margin)
  var spool = if reader.can_rewind() { none } else { Spool(emulator.flow.config.inputs.size) }
  reader.each_row(row => {
    ring.push(row)
    if edit spool is some(kept) { kept.push(row) }
  })

  if ring.size == 0 { return }
  printer.next_row = -margin
  printer.end_row = ring.size
  for i in 0..margin { feed_row(edit emulator, ring.row_before(i), edit printer) }
  match spool {
    some(kept) => kept.each_row(row => feed_row(edit emulator, row, edit printer))
    none => read_again(reader, ring, row => feed_row(edit emulator, row, edit printer))
  }

  for i in 0..margin { feed_row(edit emulator, ring.row_after(i), edit printer) }
}

// Fails if the file has changed so that `expected` is no longer its ring.
fn read_again<E>(take reader: RowReader, expected: Ring, handle: fn([Sample]) fails E) {
  changed = io.Error { path: reader.name(), reason: :changed }
  var ring = Ring(expected.margin)
  reader.rewind()
  reader.each_row(row => {
    ring.push(row)
    handle(row)
  }) catch BadLine(_) {
    fail changed
  }

  if ring.size != expected.size or not ring.has_same_ends(expected) { fail changed }
}

fn feed_row(edit emulator: Emulator, row: [Sample], edit printer: Printer) {
  emulator.add_row(row, results => printer.add(results))
}

fn print_finished_rows(edit emulator: Emulator, edit printer: Printer) {
  emulator.flush(results => printer.add(results))
  printer.flush()
}
