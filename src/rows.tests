fn parse_pair(line: Str) -> List<Sample>? {
  var row = List.filled(2, Sample { value: 99, tick: 99 })
  if parse(line, edit row) { row } else { none }
}

test "a line has a sample for each input, or none" {
  expect parse_pair(" -5\tx@40 # late\r")
    == [Sample { value: -5 }, Sample { value: value.invalid, tick: 40 }]
  expect parse_pair(each("", " \r", "# 1 2")) is none
}

test "a bad line is refused" {
  expect parse_pair(each("1", "1 2 3", "1 # 2")) fails :wrong_count
  expect parse_pair(
    "1 {each("1.5", "-", "xx", "1x", "@3", "2147483648", "-2147483648", "9".repeat(30))}"
  ) fails :bad_sample
  expect parse_pair("1 2@{each("", "-1", "3@4", "1000000000000000001")}") fails :bad_tick
  expect parse_pair("1 2".pad_end(65_664)) is not none
  expect parse_pair("1 2".pad_end(65_665)) fails :too_long
}

test "what's written reads back the same" (row: List<Sample>) {
  var line = List<u8>(), parsed = List.filled(row.size, Sample { value: 0 })
  write(edit line, row, true)
  expect parse(line, edit parsed) == (row.size > 0)
  expect parsed == row
}
