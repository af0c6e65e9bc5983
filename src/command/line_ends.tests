// Line ends, comments and byte-order marks.

import tasks
import server/scenarios { CommandResult, run_command, start_command, write_file }
import ./helpers { adder, one_cell, output_of, with_tool }

const lone_cr = "a comment goes on after a CR, but lines end with LF or CR LF"

table LineEnd | characters: Str {
  lf          | "\n"
  cr_lf       | "\r\n"
  cr_cr_lf    | "\r \r\n"
  cr          | "\r"
}

// What its writer means as a line, whether or not its end makes it one.
data Line { is_indented: Bool, has_content: Bool, has_comment: Bool, end: LineEnd }

fn text_of(lines: [Line], content: fn(Int) -> Text) -> Text {
  var text = ""
  for i, line in lines {
    if line.is_indented { text.add(" \t") }
    if line.has_content { text.add(content(i)) }
    if line.has_comment { text.add("# note") }
    text.add(line.end.characters)
  }

  text
}

// Returns the lines before the one that the command refused, which has to have a CR inside it.
fn lines_before_refusal(outcome: CommandResult, text: Str) -> Text {
  expect outcome.exit_code == 1
  number = outcome.stderr.words().list()[3].trim_suffix(":").to_int() else panic("it names a line")
  lines = text.lines()
  expect lines[number - 1].trim().has('\r')
  lines[..number - 1].join("\n")
}

test "a comment that goes on after a lone CR is a mistake" with scenarios {
  with_tool(() => {
    expect run_command("run adder", input: "3 4 # fine\r\n# buoy\r1 1\r2 2\r3 3\r")
      == CommandResult { exit_code: 1, stdout: "7\n", stderr: "grid: samples: line 2: {lone_cr}\n" }

    write_file("mixed", "{adder}\n# one more\routput near south 0\n")
    expect run_command(each("run mixed in", "words mixed"))
      == CommandResult { exit_code: 1, stderr: "grid: configuration: line 7: {lone_cr}\n" }
  })
}

test "a line's number counts comments and blank lines, after a byte-order mark" with scenarios {
  start = "\u{feff}# sea\r\n\r\n"
  with_tool(() => {
    write_file("formulas", "{start}input a\r\noutput y = a # one\routput z = -a\r\n")
    expect run_command("layout formulas")
      == CommandResult { exit_code: 1, stderr: "grid: formulas: line 4: {lone_cr}\n" }

    write_file("twice", "{start}{one_cell}cell 0 0: hold")
    expect run_command("words twice") == CommandResult {
      exit_code: 1,
      stderr: "grid: configuration: line 7: that cell is already configured\n",
    }
  })
}

test "a lone CR is reported ahead of a mistake in its own line, but not in an earlier one"
    with scenarios {
  (command, kind) = each(("words", "configuration"), ("layout", "formulas"))
  with_tool(() => {
    write_file("same", "wire # one\rtwo\n")
    expect run_command("{command} same").stderr == "grid: {kind}: line 1: {lone_cr}\n"

    write_file("later", "wire\n# one\rtwo\n")
    expect run_command("{command} later").stderr.starts_with("grid: {kind}: line 1: expected ")
  })
}

test "a stream of lone CRs is told so, even if it's too long for one line" with scenarios {
  with_tool(() => {
    expect run_command("run adder", input: "# buoy\r{"1 2\r".repeat(50_000)}")
      == CommandResult { exit_code: 1, stderr: "grid: samples: line 1: {lone_cr}\n" }
  })
}

test "however lines end, each row gets its results until a line is refused" (lines: List<Line>)
    with scenarios {
  samples = text_of(lines, _ => "7")
  with_tool(() => {
    write_file("one", one_cell)
    outcome = run_command("run one", input: samples)
    accepted = if outcome.exit_code == 0 { samples } else { lines_before_refusal(outcome, samples) }
    expect outcome.stdout == "7\n".repeat(accepted.count("7"))
  })
}

test "however lines end, each statement takes effect unless a line is refused" (lines: List<Line>)
    with scenarios {
  grid = one_cell + text_of(lines, i => "output y{i} east 0")
  with_tool(() => {
    write_file("many", grid)
    outcome = run_command("run many", input: "7")
    if outcome.exit_code == 0 {
      expect outcome.stdout.count("7") == grid.count("output")
    } else {
      _ = lines_before_refusal(outcome, grid)
      expect outcome.stdout == ""
    }
  })
}

test "a stream may begin with one byte-order mark" with scenarios {
  with_tool(() => {
    write_file("one", one_cell)
    expect output_of("run one", "\u{feff}1\r\n2\r\n") == "1\n2\n"

    (samples, stdout, line) =
      each(("\u{feff}\u{feff}1", "", 1), (" \u{feff}1", "", 1), ("\u{feff}1\n\u{feff}2", "1\n", 2))
    message = "a sample is x, or an integer from -2147483647 to 2147483647"
    expect run_command("run one", input: samples)
      == CommandResult { exit_code: 1, stdout, stderr: "grid: samples: line {line}: {message}\n" }
  })
}

test "a byte-order mark changes nothing, whatever follows it and however it arrives" (
  lines: List<Line>,
) with scenarios {
  samples = text_of(lines, i => "{i}")
  marked = "\u{feff}{samples}"
  with_tool(() => {
    write_file("one", one_cell)
    write_file("marked", marked)
    expected = run_command("run one", input: samples)
    expect run_command("run one marked") == expected

    for piece_size in 1..=4 {
      process = start_command("run one")
      for piece in marked.bytes.chunks(piece_size) {
        process.type_bytes(piece)
        _ = tasks.sleep(100ms)
      }

      process.close_input()
      expect process.wait_for_exit(1s) == expected.exit_code
      expect (process.stdout(), process.stderr()) == (expected.stdout, expected.stderr)
    }
  })
}

test "looking for a byte-order mark takes nothing from the first line" with scenarios {
  with_tool(() => {
    write_file("one", one_cell)
    expect output_of("run one", "\u{feff}{"12".pad_start(65_600)}") == "12\n"

    write_file("cut", "\u{feff}".bytes[..2])
    expect run_command("run one cut").exit_code == 1

    process = start_command("run adder")
    process.type_text("1\n")
    expect process.wait_for_exit(1s) == 1
  })
}
