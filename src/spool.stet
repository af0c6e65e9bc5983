// Keeps rows that arrive once and have to be read again, in fixed memory.

import backoff
import file_changes
import file_details
import io
import system
import unix { Process }
import ./machine { Sample }
import ./timing { Tick }
import ./value { Value }

const sample_bytes = 12  // A value and a tick.

// The latest rows are in `buffer`, and any before them in `file`.
pub type Spool { width: Size, buffer_bytes: Size, buffer: List<u8> = [], file: io.File? = none }

// A row has `width` samples. There's no file until the rows fill `buffer_bytes`.
pub fn Spool.new(width: Size, buffer_bytes: Size = 1 << 20) -> Spool {
  require width > 0

  Spool { width, buffer_bytes }
}

pub fn Spool.push(edit self, row: [Sample]) {
  require row.size == @width

  for sample in row {
    @buffer.put_le32(u32.wrap(Int(sample.value)))
    @buffer.put_le64(u64(sample.tick))
  }

  if @buffer.size < @buffer_bytes { return }
  file = @file.take() else create_file()
  file.add(@buffer)
  @file = file
  @buffer.clear()
}

pub fn Spool.each_row<E>(self, handle: fn([Sample]) fails E) {
  var row = List.filled(@width, Sample { value: 0 })
  row_bytes = @width * sample_bytes
  if @file is some(file) {
    var reader = file.reader()
    while reader.fill(row_bytes) > 0 {
      decode(reader.buffered()[..row_bytes], edit row)
      reader.skip(row_bytes)
      handle(row)
    }
  }

  for bytes in @buffer.chunks(row_bytes) {
    decode(bytes, edit row)
    handle(row)
  }
}

fn decode(bytes: [u8], edit row: [Sample]) {
  for i, edit sample in row {
    bits = bytes.le32(i * sample_bytes) else panic("a row is whole")
    tick = bytes.le64(i * sample_bytes + 4) else panic("a row is whole")
    sample = Sample { value: Value(i32.wrap(bits)), tick: Tick(tick) }
  }
}

// Another user has the folder for the file.
type NotOurs {}

// The file has no name, so it goes when the program does. It's made in a folder of its own because
// a link can't lead out of a folder that package.stet lets us edit. If that were all of /tmp, no
// command could read a linked file there.
fn create_file() -> io.File {
  folder: Path = "{io.temp_folder()}/grid-spool"

  // Other runs make and remove the folder too, so for a moment it may be gone, or another user's.
  backoff.retry_any_failure(max_attempts: 100, first_delay: 1ms, max_delay: 10ms, attempt: () => {
    make_folder(folder)
    file = file_changes.create_unnamed(folder) catch e {
      remove_folder(folder) catch _ {}  // `e` is the failure to report.
      fail e
    }

    remove_folder(folder)
    file
  }) catch NotOurs(_) {
    Log.line("grid: the temporary folder is owned by another user, so set TMPDIR or give a file")
    fail io.error(folder, :denied)
  }
}

// One that's already there will do, unless it's another user's. `io.make_private_folders` can't be
// the judge of that, since it prints a false warning if the folder goes while it's looking.
fn make_folder(folder: Path) {
  system.private_file_modes()
  file_details.make_folder(folder, 0o700, durable: false) catch e {
    if e.reason is :missing { return io.make_folders(folder, durable: false) }
    found = file_details.metadata(folder, follow: false) else fail e

    // No run makes or removes a link or a file, so any warning about one is true.
    if found.kind != :folder { return io.make_private_folders(folder, durable: false) }
    if found.user != Process.user() { fail NotOurs {} }
  }
}

// A folder that stayed would block other users. If another run is using it, that one removes it.
fn remove_folder(folder: Path) {
  if io.remove_folder_if_empty(folder, durable: false) { return }

  // A run that was killed may have left its file.
  _ = file_changes.remove_temps(folder) catch io.Error { reason: :missing, .. } { return }
  _ = io.remove_folder_if_empty(folder, durable: false)
}
