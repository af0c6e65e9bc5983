// These tests run the real main on a simulated machine.

import io
import random
import tasks
import server/scenarios { CommandResult, becomes_true, run_command, start_command, write_file }
import ./model { Timed }
import ./random_formulas
import ./random_grids {
  Temper, any_machine, any_number, any_stream, config_text, declare_delays, stream_text,
}

const adder = """
  grid 1 2
  input a west 0
  input b north 0
  output sum east 0
  cell 0 0: add west north
  cell 0 1: pass west
  """

const one_cell = "grid 1 1\ninput a west 0\noutput y east 0\ncell 0 0: pass west\n"

fn with_tool(scene: fn()) {
  scenarios.run(main, autostart: false, files: [("adder", adder), ("in", "1 2\n3 x\n5 6\n")], scene)
}

fn output_of(arguments: Str, input: Str = "") -> Text {
  outcome = run_command(arguments, input: input)
  expect outcome.exit_code == 0
  outcome.stdout
}

// Gives the samples as a file and then through a pipe, which have to end alike, though a ring reads
// one twice and spools the other. With `--formulas`, `grid` is a file of formulas.
fn run_grid(grid: [u8], samples: Str, options: Str = "") -> CommandResult {
  write_file("grid", grid)
  write_file("samples", samples)
  outcome = run_command("run {options} grid samples")
  expect run_command("run {options} grid", input: samples) == outcome
  io.remove("grid")
  io.remove("samples")
  outcome
}

fn expect_results(grid: [u8], samples: Str, expected: Str, options: Str = "") {
  with_tool(() => {
    outcome = run_grid(grid, samples, options)
    expect outcome.exit_code == 0 and outcome.stdout == expected
  })
}

test "samples come from a file or standard input" with scenarios {
  with_tool(() => {
    expect output_of("run adder in") == "3\nx\n11\n"
    expect output_of("run adder", "\n# a b\n1 1\r\n\n2 2") == "2\n4\n"
    expect output_of("run adder -", "2147483647 1\n") == "x\n"
    expect output_of("run adder") == ""
  })
}

test "late samples and slow readers change only the ticks" with scenarios {
  with_tool(() => {
    expect output_of("run adder in --ticks") == "3@2\nx@3\n11@4\n"
    expect output_of("run adder --ticks", "1 2\n3 x@9\n5 6\n") == "3@10\nx@11\n11@12\n"
    expect output_of("run adder in --ticks --queue 1 --read-every 7") == "3@2\nx@3\n11@10\n"
  })
}

test "results are printed while the input is still open, even if a line comes in pieces"
    with scenarios {
  with_tool(() => {
    process = start_command("run adder")
    process.type_text("1 1\n2 2\n3 3\n4 4")
    expect becomes_true(1s, () => process.stdout() == "2\n")
    process.type_text("0\n")
    expect becomes_true(1s, () => process.stdout() == "2\n4\n")
    process.close_input()
    expect process.wait_for_exit(1s) == 0
    expect process.stdout() == "2\n4\n6\n44\n"
  })
}

test "the rows before a bad line get their results" with scenarios {
  (line, message) =
    each(("3", "expected one sample for each input"), (" ".repeat(200_000), "the line is too long"))
  with_tool(() => {
    expect run_command("run adder", input: "1 2\n\n{line}\n5 6\n")
      == CommandResult { exit_code: 1, stdout: "3\n", stderr: "grid: samples: line 3: {message}\n" }
  })
}

const lone_cr = "a comment goes on after a CR, but lines end with LF or CR LF"

test "a comment that goes on after a lone CR is a mistake" with scenarios {
  with_tool(() => {
    expect run_command("run adder", input: "3 4 # fine\r\n# buoy\r1 1\r2 2\r3 3\r")
      == CommandResult { exit_code: 1, stdout: "7\n", stderr: "grid: samples: line 2: {lone_cr}\n" }

    write_file("mixed", "{adder}\n# one more\routput near south 0\n")
    expect run_command(each("run mixed in", "words mixed"))
      == CommandResult { exit_code: 1, stderr: "grid: configuration: line 7: {lone_cr}\n" }
  })
}

test "a stream of lone CRs is told so, even if it's too long for one line" with scenarios {
  with_tool(() => {
    expect run_command("run adder", input: "# buoy\r{"1 2\r".repeat(50_000)}")
      == CommandResult { exit_code: 1, stderr: "grid: samples: line 1: {lone_cr}\n" }
  })
}

table LineEnd | characters: Str {
  lf          | "\n"
  cr_lf       | "\r\n"
  cr_cr_lf    | "\r \r\n"
  cr          | "\r"
}

// What its writer means as a line, whether or not its end makes it one.
data Line { is_indented: Bool, has_content: Bool, has_comment: Bool, end: LineEnd }

fn text_of(lines: [Line], content: fn(Int) -> Text) -> Text {
  var text = ""
  for i, line in lines {
    if line.is_indented { text.add(" \t") }
    if line.has_content { text.add(content(i)) }
    if line.has_comment { text.add("# note") }
    text.add(line.end.characters)
  }

  text
}

// Returns the lines before the one that the command refused, which has to have a CR inside it.
fn lines_before_refusal(outcome: CommandResult, text: Str) -> Text {
  expect outcome.exit_code == 1
  number = outcome.stderr.words().list()[3].trim_suffix(":").to_int() else panic("it names a line")
  lines = text.lines()
  expect lines[number - 1].trim().has('\r')
  lines[..number - 1].join("\n")
}

test "however lines end, each row gets its results until a line is refused" (lines: List<Line>)
    with scenarios {
  samples = text_of(lines, _ => "7")
  with_tool(() => {
    write_file("one", one_cell)
    outcome = run_command("run one", input: samples)
    accepted = if outcome.exit_code == 0 { samples } else { lines_before_refusal(outcome, samples) }
    expect outcome.stdout == "7\n".repeat(accepted.count("7"))
  })
}

test "however lines end, each statement takes effect unless a line is refused" (lines: List<Line>)
    with scenarios {
  grid = one_cell + text_of(lines, i => "output y{i} east 0")
  with_tool(() => {
    write_file("many", grid)
    outcome = run_command("run many", input: "7")
    if outcome.exit_code == 0 {
      expect outcome.stdout.count("7") == grid.count("output")
    } else {
      _ = lines_before_refusal(outcome, grid)
      expect outcome.stdout == ""
    }
  })
}

test "a stream may begin with one byte-order mark" with scenarios {
  with_tool(() => {
    write_file("one", one_cell)
    expect output_of("run one", "\u{feff}1\r\n2\r\n") == "1\n2\n"

    (samples, stdout, line) =
      each(("\u{feff}\u{feff}1", "", 1), (" \u{feff}1", "", 1), ("\u{feff}1\n\u{feff}2", "1\n", 2))
    message = "a sample is x, or an integer from -2147483647 to 2147483647"
    expect run_command("run one", input: samples)
      == CommandResult { exit_code: 1, stdout, stderr: "grid: samples: line {line}: {message}\n" }
  })
}

test "a byte-order mark changes nothing, whatever follows it and however it arrives" (
  lines: List<Line>,
) with scenarios {
  samples = text_of(lines, i => "{i}")
  marked = "\u{feff}{samples}"
  with_tool(() => {
    write_file("one", one_cell)
    write_file("marked", marked)
    expected = run_command("run one", input: samples)
    expect run_command("run one marked") == expected

    for piece_size in 1..=4 {
      process = start_command("run one")
      for piece in marked.bytes.chunks(piece_size) {
        process.type_bytes(piece)
        _ = tasks.sleep(100ms)
      }

      process.close_input()
      expect process.wait_for_exit(1s) == expected.exit_code
      expect (process.stdout(), process.stderr()) == (expected.stdout, expected.stderr)
    }
  })
}

test "looking for a byte-order mark takes nothing from the first line" with scenarios {
  with_tool(() => {
    write_file("one", one_cell)
    expect output_of("run one", "\u{feff}{"12".pad_start(65_600)}") == "12\n"

    write_file("cut", "\u{feff}".bytes[..2])
    expect run_command("run one cut").exit_code == 1

    process = start_command("run adder")
    process.type_text("1\n")
    expect process.wait_for_exit(1s) == 1
  })
}

test "each other failure has a message and an exit code" with scenarios {
  with_tool(() => {
    write_file("bad", "grid 1 1\nwire")
    expect run_command("run bad in") == CommandResult {
      exit_code: 1,
      stderr: "grid: configuration: line 2: expected input, output or cell\n",
    }

    expect run_command("run adder", input: "1 1\n2 2\n3 3\n4 4@1000000000000000000\n")
      == CommandResult {
        exit_code: 1,
        stdout: "2\n",
        stderr: "grid: the run would last over 10^18 ticks\n",
      }

    expect run_command("run adder x")
      == CommandResult { exit_code: 2, stderr: "grid: \"x\": no such file or folder\n" }
    expect run_command("run adder in --queue 0").exit_code == 2
  })
}

test "a reader that goes away ends the tool with 141" with scenarios {
  with_tool(() => {
    process = start_command("run adder in")
    process.close_output()
    expect process.wait_for_exit(1m) == 141
  })
}

test "the report gives the pauses, the delay and each cell's usage" with scenarios {
  with_tool(() => {
    // Of 6 cycles, the adder computes in 3 and overflows in 1 of those. The second row is unused.
    write_file("roomy", adder.replace("grid 1 2", "grid 2 2"))
    samples = "1 2@3\n3 x\n2147483647 1\n5 6\n"
    expect run_command("run roomy --queue 1 --read-every 4", input: samples).stderr == """
      grid    2 x 2, with 2 cells configured
      rows    4, at 1 cycle each
      ticks   15, of which 6 ran a cycle
      paused  3 for input, 6 for output
      delay   2 cycles to sum

      cell  computing  routing   idle  overflows
      0 0       50.0%     0.0%  50.0%          1
      0 1        0.0%    33.3%  66.7%          0
      all       12.5%     8.3%  79.2%          1

      """
    expect run_command("run adder").stderr
      .ends_with("all        0.0%     0.0%  100.0%          0\n")
  })
}

test "a long delay and a thousand cells are reported in plain digits" with scenarios {
  cells = List.filled_by(1000, i => "cell {i / 40} {i % 40}: pass west\n").join("")
  with_tool(() => {
    write_file("slow", one_cell.replace("east 0", "east 0 delay 1541"))
    slow = run_command("run slow", input: "1\n2\n3\n")
    expect slow.stdout == "x\nx\nx\n" and slow.stderr.lines()[4] == "delay   1541 cycles to y"

    write_file("large", "grid 25 40\ninput a west 0\noutput y east 0\n{cells}")
    large = run_command("run large", input: "7\n")
    expect large.stdout == "7\n"
    expect large.stderr.lines()[0] == "grid    25 x 40, with 1000 cells configured"
  })
}

test "every count in the report is plain digits, when all of them are large" (extra: u8)
    with scenarios {
  count = 1000 + Int(extra)
  ports = "input a west 0\noutput y west 0 delay {count}\n"
  cells = List.filled_by(count, i => "cell {i} {i}: mul west west\n").join("")
  samples = "1@{count}\n" + "65536\n".repeat(count)
  with_tool(() => {
    write_file("large", "grid {count} {count}\n{ports}{cells}")
    outcome = run_command("run large --read-every 3", input: samples)
    expect outcome.exit_code == 0
    for word in outcome.stderr.words() {
      if word[0].is_digit() and not word.ends_with("%") {
        expect word.trim_suffix(",").parse_digits(10) is not none
      }
    }
  })
}

test "a port's name can't send the terminal a command" with scenarios {
  with_tool(() => {
    write_file("sly", adder.replace("sum", "\u{1b}[2J"))
    expect run_command("run sly in").stderr.lines()[4] == "delay   2 cycles to \u{fffd}[2J"
  })
}

test "the command prints what the model does, when a stream ends near the end of a block" (
  seed: u64,
  temper: Temper,
  has_delays: Bool,
) with scenarios {
  set_time_limit(120s)
  var rng = random.new(seed)
  var machine = any_machine(edit rng, longest_side: 6, temper: temper)
  if has_delays { declare_delays(edit rng, edit machine, 600) }
  stream = any_stream(edit rng, machine, 256 * rng.between(1, 2) + rng.between(-3, 2), temper)
  expected = machine.run(stream)
  results = List.filled_by(stream.size, row => expected.results.map(column => column[row]))
  with_tool(() => {
    write_file("random", config_text(machine))
    write_file("samples", stream_text(stream))
    options = "--ticks --queue {machine.depth} --read-every {machine.read_every}"
    outcome = run_command("run random samples {options}")
    expect outcome.exit_code == 0 and outcome.stdout == stream_text(results)

    report = outcome.stderr.lines()
    ticks = expected.cycles + expected.input_pauses + expected.output_pauses
    expect report[2] == "ticks   {ticks}, of which {expected.cycles} ran a cycle"
    expect report[3]
      == "paused  {expected.input_pauses} for input, {expected.output_pauses} for output"
    for i, port in machine.outputs {
      delay = machine.delay(port) else panic("an input reaches each output")
      expect report[4 + i] == "delay   {delay} cycle{if delay == 1 { "" } else { "s" }} to out{i}"
    }
  })
}

test "words are listed in both forms, whichever they were written in" with scenarios {
  with_tool(() => {
    ports = "input a west 0\noutput b east 0"
    write_file("mixed", "grid 1 1 period 2\n{ports}\ncell 0 0: add west -2; 0x45500000")
    expect output_of("words mixed").lines() == [
      "cell  word  bits        meaning",
      "0 0   0     0x2460fffe  add west -2",
      "0 0   1     0x45500000  mul self self",
    ]
  })
}

const wave: [u8] = embed "../examples/wave.grid"
const breaking: [u8] = embed "../examples/breaking.grid"
const buoy: [u8] = embed "../examples/buoy.grid"

test "the wave example agrees with its formula" (points: List<(i16, i16)>) with scenarios {
  expected = List.filled_by(points.size, row => {
    if row == 0 or row == points.size - 1 { return "x\n" }
    (now, before) = points[row]
    curvature = Int(points[row - 1].0) - 2 * Int(now) + points[row + 1].0
    "{2 * Int(now) - before + (curvature + 2).floor_div(4)}\n"
  })

  samples = points.map(((now, before)) => "{now} {before}").join("\n")
  expect_results(wave, samples, expected.join(""))
}

test "the wave example loses only the points that lack a sample" with scenarios {
  samples = "0 0\n0 20\n100 230\n400 580@20\n700 640\n400 230\n100 x\n0 0\n0 0"
  expect_results(wave, samples, "x\n5\n20\n220\n610\n570\nx\n25\nx\n")
}

test "a delay that's too short is told the shortest" with scenarios {
  with_tool(() => {
    write_file("hasty", wave.replace("delay 8", "delay 4"))
    expect run_command("{each("run", "words")} hasty", input: "0 0\n") == CommandResult {
      exit_code: 1,
      stderr: "grid: configuration: output next needs a delay of at least 6 in phase 0\n",
    }
  })
}

test "the breaking example limits a wave by the depth" with scenarios {
  samples = "1000 24576 5000\n1000 24576 1000\n1000 16384 x"
  expect_results(breaking, samples, "1500 0\n780 1\nx x\n")
}

test "the buoy example agrees with its formula, over several blocks" with scenarios {
  pushes = List.filled_by(600, t => if t % 50 == 0 { 1000 + t } else { 0 })
  var last = 0, earlier = 0, expected = ""
  for push in pushes {
    (last, earlier) = ((7 * last + 2).floor_div(4) + (4 - 7 * earlier).floor_div(8) + push, last)
    expected.add("{last}\n")
  }

  expect_results(buoy, pushes.map(push => "{push}").join("\n"), expected)
}

test "README.md's running total, whose inputs share a place" with scenarios {
  running_total = """
    grid 1 2 period 2
    input a west 0
    input b west 0 phase 1
    output total east 0 phase 1
    cell 0 0 start 0: pass west; mul self west
    cell 0 1 start 0: 0x25400000; hold
    """
  expect_results(running_total, "2 3\n4 5\nx 1\n1 1", "6\n26\nx\nx\n")
}

test "a select with a constant condition gives each row the result that it chose" with scenarios {
  // `a` crosses three cells, and `b`, which is passed over, would cross only one.
  switch = """
    grid 1 3
    input a west 0
    input b north 2
    output chosen east 0
    cell 0 0: pass west
    cell 0 1: pass west
    cell 0 2: {each("select 1 west north", "select 0 north west")}
    """
  expect_results(switch, "1 10\n2 20\n3 30", "1\n2\n3\n")
}

test "a declared delay puts the results of a select's longer route on their own rows"
    with scenarios {
  switch = """
    grid 2 3
    input a west 0
    input b north 2
    output y east 0 delay 3
    cell 0 0: pass west
    cell 0 1: pass west
    cell 0 2: select south west north
    cell 1 2 start 1: hold
    """
  samples = "1 10\n2 20\n3 30"
  if each(true, false) {
    expect_results(switch, samples, "1\n2\n3\n")
  } else {
    expect_results(switch.replace(" delay 3", ""), samples, "x\nx\n1\n")
  }
}

test "a longer delay gives a result a later row, until the stream ends" with scenarios {
  ahead = """
    grid 1 1 period 2
    input a west 0
    output here east 0 phase 1 delay 1
    output ahead south 0 delay 3
    cell 0 0: pass west; mul self 10
    """
  with_tool(() => {
    write_file("ahead", ahead)
    paused = run_command("run ahead --ticks --queue 1 --read-every 4", input: "1\n2@6\n3\n4\n")
    expect paused.exit_code == 0 and paused.stdout == "1@1 2@7\n2@7 3@9\n3@9 4@12\n4@12 x@16\n"
    expect paused.stderr.contains("\ndelay   1 cycle to here\ndelay   3 cycles to ahead\n")

    cut_short = run_command("run ahead", input: "1\n2\n3\nfour\n5\n")
    expect cut_short.exit_code == 1 and cut_short.stdout == "1 2\n2 3\n3 x\n"
    expect cut_short.stderr.starts_with("grid: samples: line 4: ")

    write_file("clash", ahead.replace("phase 1 delay 1", "phase 0 delay 3"))
    expect run_command("run clash", input: "1\n") == CommandResult {
      exit_code: 1,
      stderr: "grid: configuration: line 3: a delay of 3 ends in phase 1, not 0\n",
    }
  })
}

const wave_formulas: [u8] = embed "../examples/wave.formulas"

test "the wave formulas get a compact layout, which computes what the one by hand does" (
  points: List<(i16, i16)>,
) with scenarios {
  samples = points.map(((now, before)) => "{now} {before}").join("\n")
  with_tool(() => {
    write_file("by_hand", wave)
    write_file("formulas", wave_formulas)
    printed = output_of("layout formulas")
    grid = config.parse(printed)
    expect grid.rows * grid.columns * grid.period <= 200

    write_file("printed", printed)
    expect output_of("run printed", samples) == output_of("run by_hand", samples)
    expect output_of("words printed").contains("scale")
  })
}

test "a mistake in the formulas is told with its line and name" with scenarios {
  with_tool(() => {
    write_file("buoy", "input push\noutput heave = scale(heave[-1], 14336) + push\n")
    expect run_command("{each("layout", "run --formulas")} buoy") == CommandResult {
      exit_code: 1,
      stderr: "grid: formulas: line 2: heave isn't defined on an earlier line\n",
    }
  })
}

test "running formulas is just like running their layout, however it pauses" with scenarios {
  samples = "0 0\n0 20\n100 230\n400 580@20\n700 640\n400 230\n100 x\n0 0\n0 0\n"
  options = "--queue 1 --read-every 5"
  with_tool(() => {
    write_file("formulas", wave_formulas)
    write_file("samples", samples)
    expect output_of("run --formulas formulas samples {options}")
      == "x\n5\n20\n220\n610\n570\nx\n25\nx\n"

    write_file("printed", output_of("layout formulas"))
    expect run_command("run --formulas formulas --ticks {options}", input: samples)
      == run_command("run printed --ticks {options}", input: samples)
  })
}

test "an unused input keeps its column, and an output can be used again" with scenarios {
  text = """
    # Breaking surf, in millimeters
    input height tide

    input shoaling depth
    limit_1 = scale(depth, 12780)  # 0.78
    output surf=min(scale(height,shoaling),limit_1)
    output breaks = 1 - less(surf, limit_1)
    output power = max(surf*surf, 700000)
    """
  samples = "1000 x 24576 5000\n1000 7 24576 1000\n1000 7 16384 x\n"
  expect_results(text, samples, "1500 0 2250000\n780 1 700000\nx x x\n", "--formulas")
}

test "formulas have the usual precedence, and numbers of any size" with scenarios {
  text = """
    input a b c
    output p = a - b - c
    output q = a - (b - c)
    output r = -a + b*c
    output s = abs(c - a) * -b
    output t = mac(100000, 3, b)
    output u = c
    """
  samples = "10 3 2\n-1 5 7\n4 x 6\n"
  expected = "5 9 -4 -24 300003 2\n-13 1 36 -40 300005 7\nx x x x x 6\n"
  expect_results(text, samples, expected, "--formulas")
}

test "each step is valid just when its word would be" with scenarios {
  text = """
    input a b c
    output steps = a*b + c
    output fused = mac(a, b, c)
    output zero = 0*c
    output pick = select(a, b, c)
    """
  samples = "2 3 4\n65536 32768 -1\n1 5 x\n0 x 9\nx 1 1\n"
  expected = "10 10 0 3\nx 2147483647 0 32768\nx x x 5\nx x 0 9\nx x 0 x\n"
  expect_results(text, samples, expected, "--formulas")
}

test "any name can be read in other rows, even outside the stream" with scenarios {
  text = """
    input a
    output old = a[-2]
    output ahead = a[1]
    output same = ahead[-1]
    rise = ahead - a[0]
    ten = 2*5
    output bend = rise - rise[-1] + ten[-3]
    """
  samples = "1\n4\n9\n16\n30\n"
  expect_results(
    text,
    samples,
    "x 4 1 x\nx 9 4 12\n1 16 9 12\n4 30 16 17\n9 x 30 x\n",
    "--formulas",
  )
}

test "a stencil doesn't need the rows that its select passes over" with scenarios {
  text = """
    # A sea 4 points wide, where dry land stays at 0
    input h wet
    output curve = select(wet, h[-4] + h[-1] + h[1] + h[4] - 4*h, 0)
    """
  samples = "1 0\n2 1\n3 0\n4 0\n5 0\n20 1\n-7 1\n8 0\n9 0\n10 0\n11 1\n12 0\n"
  expect_results(text, samples, "0\nx\n0\n0\n0\n-70\n70\n0\n0\n0\nx\n0\n", "--formulas")
}

test "a bad line ends the stream for formulas that use later rows" with scenarios {
  with_tool(() => {
    write_file("rise", "input a\noutput rise = a[1] - a\n")
    outcome = run_command("run --formulas rise", input: "1\n4\n9\noops\n25\n")
    expect outcome.exit_code == 1 and outcome.stdout == "3\n5\nx\n"
    expect outcome.stderr.starts_with("grid: samples: line 4: ")
  })
}

test "the grid waits for an input that no formula uses" with scenarios {
  with_tool(() => {
    write_file("first", "input a b c d\noutput y = a\n")
    expect output_of("run --formulas first --ticks", "1 2 3 4@9") == "1@10\n"
  })
}

test "an output that passes over its only input is valid in every row" with scenarios {
  text = "input a\nfive = select(1, 5, a)\noutput y = five[-4] + five[3]\noutput z = five[-9]"
  expect_results(text, "x\n1\n", "10 5\n10 5\n", "--formulas")
}

test "random formulas give what the model does, however the grid pauses" (seed: u64)
    with scenarios {
  set_time_limit(120s)
  var rng = random.new(seed)
  (definitions, farthest) = [(3, 2), (30, 0), (12, 3), (4, 20)][rng.below(4)]
  file = random_formulas.any_file(edit rng, definitions, farthest)
  stream = List.filled_by(rng.between(1, 60), row => List.filled_by(file.inputs, _ => Timed {
    number: if rng.chance(0.97) { any_number(edit rng) } else { none },
    tick: if rng.chance(0.1) { rng.below(6 * row + 9) } else { 0 },
  }))

  var expected = ""
  for row in file.results(stream.map(samples => samples.map(sample => sample.number))) {
    expected.add("{row.map(number => if number is some(n) { "{n}" } else { "x" }).join(" ")}\n")
  }

  options = "--queue {rng.between(1, 3)} --read-every {rng.between(1, 5)}"
  with_tool(() => {
    write_file("random", file.written())
    write_file("samples", stream_text(stream))
    expect output_of("run --formulas random samples {options}") == expected
  })
}

test "a ring gives the wave a result at every point, by hand or as formulas" with scenarios {
  with_tool(() => {
    write_file("by_hand", wave)
    write_file("formulas", wave_formulas)
    write_file("sea", "0 0\n400 300\n800 700\n400 500\n-200 0\n")
    expect output_of("run --formulas --ring 1 formulas sea") == "50\n500\n700\n250\n-200\n"

    write_file("late", "0 0\n400 300\n800 700\n400 500\n-200@30 0\n")
    expect output_of("run --ticks --ring 1 by_hand late")
      == "50@30\n500@32\n700@34\n250@36\n-200@38\n"
  })
}

const flux_formulas: [u8] = embed "../examples/flux.formulas"

test "the flux example gives the next sea as plain rows, or none after a typo" with scenarios {
  sea = "# now before\n   0    0\n400\t300\n\n 800  700 # the crest\n400@9 500\r\n-200 -100\n"
  with_tool(() => {
    next = run_grid(flux_formulas, sea, "--formulas --ring 1")
    expect next.exit_code == 0 and next.stdout == "50 0\n500 400\n700 800\n250 400\n-100 -200\n"

    typo = run_grid(flux_formulas, sea.replace("800", "8o0"), "--formulas --ring 1")
    expect typo.exit_code == 1 and typo.stdout == "" and typo.stderr.contains("line 5:")
  })
}

test "the flux example keeps a total that the wave formulas round up" with scenarios {
  sea = "2 2\n0 0\n0 0\n0 0\n"
  with_tool(() => {
    expect run_grid(flux_formulas, sea, "--formulas --ring 1").stdout == "1 2\n0 0\n0 0\n1 0\n"
    expect run_grid(wave_formulas, sea, "--formulas --ring 1").stdout == "1\n1\n0\n1\n"
  })
}

test "a short ring goes round as often as it takes" with scenarios {
  text = "input a\noutput back = a[-5]\noutput ahead = a[4]\noutput far = a[-1000] * 10 + a[1000]\n"
  expect_results(text, "1\n2\n3\n", "2 2 32\n3 3 13\n1 1 21\n", "--formulas --ring 10000")
}

test "a ring adds only rows, and beyond them the inputs are invalid" with scenarios {
  text = "input a b\noutput p = a[-3]\noutput q = a[3]\noutput r = b[-1]\n"
  samples = "\u{feff}# a b\r\n1 10\r\n2 20\r\n\r\n3 30\r\n4 40\r\n5 x\r\n\r\n# end"
  expect_results(text, samples, "x 4 x\n4 5 10\n5 1 20\n1 2 30\n2 x 40\n", "--formulas --ring 2")
}

test "feedback and pauses take in a ring's added rows" with scenarios {
  total = "grid 1 1\ninput a west 0\noutput total east 0\ncell 0 0 start 0: add self west\n"
  options = "--ticks --queue 1 --read-every 3 --ring 2"
  expect_results(total, "1\n10\n100", "111@5\n121@8\n221@11\n", options)
}

test "a stream with no rows gets none added" with scenarios {
  samples = each("# calm\n\n", "")
  with_tool(() => {
    outcome = run_grid(wave_formulas, samples, "--formulas --ring 3")
    expect outcome.exit_code == 0 and outcome.stdout == ""
    expect outcome == run_grid(wave_formulas, samples, "--formulas")
  })
}

test "a ring with a bad line gets no results" with scenarios {
  samples = "0 0\n1 1\n2 2\n# gap\n3 3\n4 4\n5\n6 6\n"
  with_tool(() => {
    expect run_grid(wave_formulas, samples, "--formulas --ring 2") == CommandResult {
      exit_code: 1,
      stderr: "grid: samples: line 7: expected one sample for each input\n",
    }
  })
}

test "a ring adds from 1 to 10000 rows" with scenarios {
  margin = each("10001", "0", "-1", "1.5", "x", "''")
  with_tool(() => {
    outcome = run_grid(wave_formulas, "0 0\n", "--formulas --ring {margin}")
    expect outcome.exit_code == 2 and outcome.stdout == "" and outcome.stderr.contains("--ring")
  })
}

// Adds a ring's rows by hand, from the ends of enough copies of the stream.
fn with_added_rows(stream: [List<Timed>], margin: Size) -> List<List<Timed>> {
  var laps = List<List<Timed>>()
  while laps.size < margin {
    laps.append(stream.map(row => row.map(sample => Timed { number: sample.number, tick: 0 })))
  }

  laps.last_items(margin) + stream + laps.first_items(margin)
}

test "a ring's results, ticks and report are those of rows that are added by hand" (
  seed: u64,
  temper: Temper,
  has_delays: Bool,
) with scenarios {
  set_time_limit(120s)
  var rng = random.new(seed)
  var machine = any_machine(edit rng, longest_side: 6, temper: temper)
  if has_delays { declare_delays(edit rng, edit machine, 600) }

  // Either may be the larger, and either may be over a block.
  margin = rng.between(1, if rng.chance(0.7) { 6 } else { 300 })
  size = rng.between(1, if rng.chance(0.7) { 6 } else { 300 })
  stream = any_stream(edit rng, machine, size, temper)
  options = "--ticks --queue {machine.depth} --read-every {machine.read_every}"
  grid = config_text(machine)
  with_tool(() => {
    outcome = run_grid(grid, stream_text(stream), "{options} --ring {margin}")
    by_hand = run_grid(grid, stream_text(with_added_rows(stream, margin)), options)
    expect outcome.exit_code == 0 and outcome.stderr == by_hand.stderr
    expect outcome.stdout.lines() == by_hand.stdout.lines()[margin..margin + size]
  })
}

test "a ring that runs out of ticks prints only its own finished rows" with scenarios {
  samples = "1 1\n2 2\n3 3\n4 4@1000000000000000000\n"
  with_tool(() => {
    expect run_grid(adder, samples, "--ring 3") == CommandResult {
      exit_code: 1,
      stdout: "2\n",
      stderr: "grid: the run would last over 10^18 ticks\n",
    }

    expect run_grid(adder, "{samples}5\n", "--ring 3") == CommandResult {
      exit_code: 1,
      stderr: "grid: samples: line 5: expected one sample for each input\n",
    }
  })
}
