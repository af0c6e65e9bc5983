// Keeps rows that arrive once and have to be read again, in fixed memory.

import io
import ./machine { Sample }
import ./spool_file
import ./timing { Tick }
import ./value { Value }

const sample_bytes = 12  // A value and a tick.

// The latest rows are in `buffer`, and any before them in `file`.
pub type Spool { width: Size, buffer_bytes: Size, buffer: List<u8> = [], file: io.File? = none }

// A row has `width` samples. There's no file until the rows fill `buffer_bytes`.
pub fn Spool.new(width: Size, buffer_bytes: Size = 1 << 20) -> Spool {
  require width > 0

  Spool { width, buffer_bytes }
}

pub fn Spool.push(edit self, row: [Sample]) {
  require row.size == @width

  for sample in row {
    @buffer.put_le32(u32.wrap(Int(sample.value)))
    @buffer.put_le64(u64(sample.tick))
  }

  if @buffer.size < @buffer_bytes { return }
  file = @file.take() else spool_file.create()
  file.add(@buffer)
  @file = file
  @buffer.clear()
}

pub fn Spool.each_row<E>(self, handle: fn([Sample]) fails E) {
  var row = List.filled(@width, Sample { value: 0 })
  row_bytes = @width * sample_bytes
  if @file is some(file) {
    var reader = file.reader()
    while reader.fill(row_bytes) > 0 {
      decode(reader.buffered()[..row_bytes], edit row)
      reader.skip(row_bytes)
      handle(row)
    }
  }

  for bytes in @buffer.chunks(row_bytes) {
    decode(bytes, edit row)
    handle(row)
  }
}

fn decode(bytes: [u8], edit row: [Sample]) {
  for i, edit sample in row {
    bits = bytes.le32(i * sample_bytes) else panic("a row is whole")
    tick = bytes.le64(i * sample_bytes + 4) else panic("a row is whole")
    sample = Sample { value: Value(i32.wrap(bits)), tick: Tick(tick) }
  }
}
