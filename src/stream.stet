// Streams lines of samples through an emulator to standard output, in fixed memory.

import io
import ./emulator { Emulator }
import ./machine { Sample }
import ./rows { RowError }
import ./timing { OutOfTicks }

const output_buffer_bytes = 65_536
const byte_order_mark = "\u{feff}"

pub data BadLine { line_number: Int, error: RowError }

type Printer { with_ticks: Bool, buffer: List<u8> = [] }

fn Printer.add(edit self, results: [Sample]) {
  rows.write(edit @buffer, results, @with_ticks)
  if @buffer.size >= output_buffer_bytes { @flush() }
}

fn Printer.flush(edit self) {
  io.write_stdout(@buffer)
  @buffer.clear()
}

// A bad line ends the stream, so the rows before it still get their results.
pub fn run(edit emulator: Emulator, take input: io.Reader, with_ticks: Bool) {
  claim if succeeds or fails BadLine(_) { emulator.results.size == emulator.rows }

  var printer = Printer { with_ticks }, bad_line: BadLine? = none
  {
    feed(edit emulator, input, edit printer) catch BadLine(e) { bad_line = e }
    emulator.finish(results => printer.add(results))
  } catch OutOfTicks(e) {
    print_finished_rows(edit emulator, edit printer)
    fail e
  }

  printer.flush()
  if bad_line is some(e) { fail e }
}

fn feed(edit emulator: Emulator, take input: io.Reader, edit printer: Printer) {
  var row = List.filled(emulator.flow.config.inputs.size, Sample { value: 0 })
  var line_number = 0
  skip_byte_order_mark(edit input)
  while buffer_lines(edit input, rows.max_line_bytes(row.size)) is some(size) {
    for line in input.buffered()[..size].split('\n') {
      line_number += 1
      is_row = rows.parse(line, edit row) catch error { fail BadLine { line_number, error } }
      if is_row { emulator.add_row(row, results => printer.add(results)) }
    }

    has_line_break = size < input.buffered().size
    input.skip(size + Int(has_line_break))

    // The next read may wait, and finished results shouldn't wait with it.
    print_finished_rows(edit emulator, edit printer)
  }
}

fn print_finished_rows(edit emulator: Emulator, edit printer: Printer) {
  emulator.flush(results => printer.add(results))
  printer.flush()
}

// It asks for a byte at a time, so that a short first line needn't wait for the next.
fn skip_byte_order_mark(edit input: io.Reader) {
  for i, byte in byte_order_mark.bytes {
    if input.fill(i + 1) <= i or input.buffered()[i] != byte { return }
  }

  input.skip(byte_order_mark.size)
}

// Reads until a whole line is buffered, or one that's already too long. Returns the size of the
// buffered lines without their last line break, or none at the end of the input.
fn buffer_lines(edit input: io.Reader, max_line_bytes: Int) -> Int? {
  loop {
    if input.buffered().find_last('\n') is some(end) { return end }
    size = input.buffered().size
    if size > max_line_bytes or input.fill(size + 1) == size {
      return if size > 0 { size } else { none }
    }
  }
}
