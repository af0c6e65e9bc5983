// The rule for comments that configurations, formulas and streams share.

pub const lone_cr_message = "a comment goes on after a CR, but lines end with LF or CR LF"

// A lone CR ends no line, so what follows one in a comment would be lost without a word.
pub fn hides_a_line(comment: [u8]) -> Bool { comment.trim_end().has('\r') }

test "only white space may come anywhere after a CR" {
  expect hides_a_line(each("\r1", " buoy\r1\r", " buoy\r \t1", "\r\r1", " one\r# two"))
  expect not hides_a_line(each("", " buoy", " buoy\r", " buoy\r \t\r"))
}
