// Rows of samples as lines of text, such as `12 x -5@40`.
//
// `x` is an invalid sample, and `@40` gives a tick. Results are written in the same way, so one
// grid's output can be another's input.

import ./comments
import ./machine { Sample }
import ./timing { Tick }
import ./value { Number, Value }

pub table RowError | message: LogLine {
  wrong_count      | "expected one sample for each input"
  bad_sample       | "a sample is x, or an integer from -2147483647 to 2147483647"
  bad_tick         | "a tick is an integer from 0 to 10^18"
  too_long         | "the line is too long"
  lone_cr          | comments.lone_cr_message
}

// Without a limit, a stream with no line breaks would fill memory.
pub fn max_line_bytes(input_count: Size) -> Int { 65_536 + 64 * input_count }

// Fills `row` from the line. Returns false if the line is blank or just a comment.
pub inline fn parse(line: [u8], edit row: [Sample]) -> Bool {
  limit = max_line_bytes(row.size)
  (samples, comment) = line.first_items(limit).cut('#')

  // This comes first, since a long stream of lone CRs is also one line that's too long.
  if comment is some(text) and comments.hides_a_line(text) { fail RowError.lone_cr }
  if line.size > limit { fail RowError.too_long }

  var count = 0
  for field in samples.words() {
    if count == row.size { fail RowError.wrong_count }
    row[count] = parse_sample(field)
    count += 1
  }

  if 0 < count < row.size { fail RowError.wrong_count }
  count > 0
}

fn parse_sample(field: [u8]) -> Sample {
  (number, suffix) = field.cut('@')
  Sample {
    value: parse_value(number) else fail RowError.bad_sample,
    tick: if suffix is some(digits) { parse_tick(digits) else fail RowError.bad_tick } else { 0 },
  }
}

fn parse_value(text: [u8]) -> Value? {
  if text is ['x'] { return value.invalid }
  Value(try Number.of(try text.to_int()))
}

fn parse_tick(digits: [u8]) -> Tick? { Tick.of(try digits.parse_digits(10)) }

pub inline fn write(edit out: List<u8>, row: [Sample], with_ticks: Bool) {
  for i, sample in row {
    if i > 0 { out.push(' ') }
    if sample.value.is_valid() { out.extend_number(Int(sample.value), 10) } else { out.push('x') }
    if with_ticks {
      out.push('@')
      out.extend_number(sample.tick, 10)
    }
  }

  out.push('\n')
}
