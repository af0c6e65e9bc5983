// Keeps rows that arrive once and have to be read again, in fixed memory.

import backoff
import file_changes
import io
import ./machine { Sample }
import ./timing { Tick }
import ./value { Value }

const sample_bytes = 12  // A value and a tick.

// The latest rows are in `buffer`, and any before them in `file`.
pub type Spool { width: Size, buffer_bytes: Size, buffer: List<u8> = [], file: io.File? = none }

// A row has `width` samples. There's no file until the rows fill `buffer_bytes`.
pub fn Spool.new(width: Size, buffer_bytes: Size = 1 << 20) -> Spool {
  require width > 0

  Spool { width, buffer_bytes }
}

pub fn Spool.push(edit self, row: [Sample]) {
  require row.size == @width

  for sample in row {
    @buffer.put_le32(u32.wrap(Int(sample.value)))
    @buffer.put_le64(u64(sample.tick))
  }

  if @buffer.size < @buffer_bytes { return }
  file = @file.take() else create_file()
  file.add(@buffer)
  @file = file
  @buffer.clear()
}

pub fn Spool.each_row<E>(self, handle: fn([Sample]) fails E) {
  var row = List.filled(@width, Sample { value: 0 })
  row_bytes = @width * sample_bytes
  if @file is some(file) {
    var reader = file.reader()
    while reader.fill(row_bytes) > 0 {
      decode(reader.buffered()[..row_bytes], edit row)
      reader.skip(row_bytes)
      handle(row)
    }
  }

  for bytes in @buffer.chunks(row_bytes) {
    decode(bytes, edit row)
    handle(row)
  }
}

fn decode(bytes: [u8], edit row: [Sample]) {
  for i, edit sample in row {
    bits = bytes.le32(i * sample_bytes) else panic("a row is whole")
    tick = bytes.le64(i * sample_bytes + 4) else panic("a row is whole")
    sample = Sample { value: Value(i32.wrap(bits)), tick: Tick(tick) }
  }
}

// The file has no name, so it goes when the program does. It's made in a folder of its own because
// a link can't lead out of a folder that package.stet lets us edit. If that were all of /tmp, no
// command could read a linked file there.
fn create_file() -> io.File {
  folder: Path = "{io.temp_folder()}/grid-spool"

  // Another run may remove the folder just after this one has made it.
  backoff.retry_any_failure(() => {
    io.make_private_folders(folder, durable: false)
    file = file_changes.create_unnamed(folder)
    _ = io.remove_folder_if_empty(folder, durable: false)
    file
  })
}
