// Streams lines of samples through an emulator to standard output, in fixed memory.

import io
import ./emulator { Emulator }
import ./machine { Sample }
import ./row_reader { BadLine, RowReader }
import ./rows
import ./timing { OutOfTicks }

const output_buffer_bytes = 65_536

type Printer { with_ticks: Bool, buffer: List<u8> = [] }

fn Printer.add(edit self, results: [Sample]) {
  rows.write(edit @buffer, results, @with_ticks)
  if @buffer.size >= output_buffer_bytes { @flush() }
}

fn Printer.flush(edit self) {
  io.write_stdout(@buffer)
  @buffer.clear()
}

// A bad line ends the stream, so the rows before it still get their results.
pub fn run(edit emulator: Emulator, take input: io.Reader, with_ticks: Bool) {
  claim if succeeds or fails BadLine(_) { emulator.results.size == emulator.rows }

  reader = RowReader(input, emulator.flow.config.inputs.size)
  var printer = Printer { with_ticks }, bad_line: BadLine? = none
  {
    feed(edit emulator, reader, edit printer) catch BadLine(e) { bad_line = e }
    emulator.finish(results => printer.add(results))
  } catch OutOfTicks(e) {
    print_finished_rows(edit emulator, edit printer)
    fail e
  }

  printer.flush()
  if bad_line is some(e) { fail e }
}

fn feed(edit emulator: Emulator, take reader: RowReader, edit printer: Printer) {
  while reader.read_some(row => emulator.add_row(row, results => printer.add(results))) {
    // The next read may wait, and finished results shouldn't wait with it.
    print_finished_rows(edit emulator, edit printer)
  }
}

fn print_finished_rows(edit emulator: Emulator, edit printer: Printer) {
  emulator.flush(results => printer.add(results))
  printer.flush()
}
