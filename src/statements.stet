// What configurations and files of formulas share: a statement on each line, and how a mistake in
// one is told.

import system
import ./comments

// Messages call a file by these names.
pub type FileKind = configuration | formulas

// Why a file is refused. Not every reason has a line.
pub data FileError { kind: FileKind, line_number: Int? = none, message: Text }

FileError is Shown {
  fn text(self) -> LogLine {
    message = system.unquoted_line(@message)
    if @line_number is some(number) { "line {number}: {message}" } else { message }
  }
}

// What's wrong with the statement that's being read.
pub data Mistake { message: Text }

// Handles each line that isn't blank, without its comment and with its number. It stops at the
// first line that has a mistake.
pub fn for_each(kind: FileKind, text: Str, handle: fn(Str, Int) fails Mistake) {
  for index, line in text.lines() {
    line_number = index + 1
    (statement, comment) = line.cut('#')
    if comment is some(rest) and comments.hides_a_line(rest) {
      fail FileError { kind, line_number, message: comments.lone_cr_message }
    }

    if statement.is_blank() { continue }
    handle(statement, line_number) catch mistake {
      fail FileError { kind, line_number, message: mistake.message }
    }
  }
}
