// Reads a stream's rows as they arrive, in fixed memory.

import io
import ./machine { Sample }
import ./rows { RowError }

const byte_order_mark = "\u{feff}"

pub data BadLine { line_number: Int, error: RowError }

pub type RowReader { input: io.Reader, row: List<Sample>, line_number: Int = 0 }

// A row has `width` samples.
pub fn RowReader.new(take input: io.Reader, width: Size) -> RowReader {
  RowReader { input, row: List.filled(width, Sample { value: 0 }) }
}

// Waits for a line, and handles the rows of all that have arrived. Returns false at the end.
pub fn RowReader.read_some<E>(edit self, handle: fn([Sample]) fails E) -> Bool {
  if @line_number == 0 { skip_byte_order_mark(edit @input) }
  size = buffer_lines(edit @input, rows.max_line_bytes(@row.size)) else return false
  for line in @input.buffered()[..size].split('\n') {
    @line_number += 1
    is_row = rows.parse(line, edit @row) catch error {
      fail BadLine { line_number: @line_number, error }
    }

    if is_row { handle(@row) }
  }

  has_line_break = size < @input.buffered().size
  @input.skip(size + Int(has_line_break))
  true
}

pub fn RowReader.each_row<E>(edit self, handle: fn([Sample]) fails E) {
  while @read_some(handle) {}
}

pub fn RowReader.name(self) -> Str { @input.name }

// A file can be read again, but a pipe or a terminal can't.
pub fn RowReader.can_rewind(self) -> Bool { @input.size() is not none }

pub fn RowReader.rewind(edit self) {
  _ = @input.seek(0)
  @line_number = 0
}

// It asks for a byte at a time, so that a short first line needn't wait for the next.
fn skip_byte_order_mark(edit input: io.Reader) {
  for i, byte in byte_order_mark.bytes {
    if input.fill(i + 1) <= i or input.buffered()[i] != byte { return }
  }

  input.skip(byte_order_mark.size)
}

// Reads until a whole line is buffered, or one that's already too long. Returns the size of the
// buffered lines without their last line break, or none at the end of the input.
fn buffer_lines(edit input: io.Reader, max_line_bytes: Int) -> Int? {
  loop {
    if input.buffered().find_last('\n') is some(end) { return end }
    size = input.buffered().size
    if size > max_line_bytes or input.fill(size + 1) == size {
      return if size > 0 { size } else { none }
    }
  }
}
