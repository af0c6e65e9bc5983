import system { FakeDisk, FakeEnv }

test "rows come back as they were, from the file and the buffer alike" (
  pairs: List<(Sample, Sample)>,
  buffer_bytes: u8,
) with Fs, Disk, FileInfo, FileControl = FakeDisk.new(), Env = FakeEnv {} {
  var spool = Spool(2, buffer_bytes), again = List<(Sample, Sample)>()
  for (a, b) in pairs { spool.push([a, b]) }
  expect spool.buffer.size <= buffer_bytes

  spool.each_row(row => again.push((row[0], row[1])))
  expect again == pairs
  expect io.list_names("/tmp").is_empty()
}

test "a full disk matters only once the buffer is full"
    with Fs, Disk, FileInfo, FileControl = FakeDisk.new(), Env = FakeEnv {} {
  Fs.free_bytes = 0
  var spool = Spool(1, 2 * sample_bytes)
  spool.push([Sample { value: 1 }])
  expect spool.push([Sample { value: 2 }]) fails io.Error { reason: :full, .. }
}
