// Streams lines of samples through an emulator to standard output, in fixed memory.

import io
import ./emulator { Emulator }
import ./machine { Sample }
import ./printer { Printer }
import ./ring { Margin, Ring }
import ./row_reader { BadLine, RowReader }
import ./spool { Spool }
import ./timing { OutOfTicks }

// What has been printed when it fails depends on the failure:
// - After a bad line, the results of all the rows that the grid was given. In a ring, that's none.
// - If the ticks run out, even after a bad line, the results of the rows that had finished.
// - If a read or a write fails, only what had been printed already.
pub fn run(edit emulator: Emulator, take input: io.Reader, with_ticks: Bool, ring_margin: Margin?) {
  claim if succeeds or fails BadLine(_) { emulator.results.size == emulator.rows }

  reader = RowReader(input, emulator.flow.config.inputs.size)
  var printer = Printer(with_ticks)
  {
    bad_line = feed_until_bad_line(edit emulator, reader, ring_margin, edit printer)
    emulator.finish(results => printer.add(results))
    printer.flush()
    if bad_line is some(e) { fail e }
  } catch OutOfTicks(e) {
    print_finished_rows(edit emulator, edit printer)
    fail e
  }
}

// Returns the bad line that ended the stream, if one did.
fn feed_until_bad_line(
  edit emulator: Emulator,
  take reader: RowReader,
  ring_margin: Margin?,
  edit printer: Printer,
) -> BadLine? {
  match ring_margin {
    some(margin) => feed_ring(edit emulator, reader, margin, edit printer)
    none => feed(edit emulator, reader, edit printer)
  } catch BadLine(e) {
    return e
  }

  none
}

// It's faster not to share `feed_row`, since `add_row` is then compiled into this loop.
fn feed(edit emulator: Emulator, take reader: RowReader, edit printer: Printer) {
  while reader.read_some(row => emulator.add_row(row, results => printer.add(results))) {
    // The next read may wait, and finished results shouldn't wait with it.
    print_finished_rows(edit emulator, edit printer)
  }
}

// The grid needs the last rows first, so this goes through the stream twice.
fn feed_ring(
  edit emulator: Emulator,
  take reader: RowReader,
  margin: Margin,
  edit printer: Printer,
) {
  claim if fails BadLine(_) { emulator.rows == old emulator.rows }

  var ring = Ring(margin)
  var spool = if reader.can_rewind() { none } else { Spool(emulator.flow.config.inputs.size) }
  reader.each_row(row => {
    ring.push(row)
    if edit spool is some(kept) { kept.push(row) }
  })

  if ring.size == 0 { return }
  printer.print_only(skipped: margin, count: ring.size)
  for i in 0..margin { feed_row(edit emulator, ring.row_before(i), edit printer) }
  match spool {
    some(kept) => kept.each_row(row => feed_row(edit emulator, row, edit printer))
    none => read_again(reader, ring, row => feed_row(edit emulator, row, edit printer))
  }

  for i in 0..margin { feed_row(edit emulator, ring.row_after(i), edit printer) }
}

// Fails if the file has changed so that `expected` is no longer its ring.
fn read_again<E>(take reader: RowReader, expected: Ring, handle: fn([Sample]) fails E) {
  changed = io.Error { path: reader.name(), reason: :changed }
  var ring = Ring(expected.margin)
  reader.rewind()
  reader.each_row(row => {
    ring.push(row)
    handle(row)
  }) catch BadLine(_) {
    fail changed
  }

  if ring.size != expected.size or not ring.has_same_ends(expected) { fail changed }
}

fn feed_row(edit emulator: Emulator, row: [Sample], edit printer: Printer) {
  emulator.add_row(row, results => printer.add(results))
}

fn print_finished_rows(edit emulator: Emulator, edit printer: Printer) {
  emulator.flush(results => printer.add(results))
  printer.flush()
}
