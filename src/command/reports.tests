// The report that follows a run's results.

import server/scenarios { run_command, write_file }
import ./helpers { adder, one_cell, with_tool }

test "the report gives the pauses, the delay and each cell's usage" with scenarios {
  with_tool(() => {
    // Of 6 cycles, the adder computes in 3 and overflows in 1 of those. The second row is unused.
    write_file("roomy", adder.replace("grid 1 2", "grid 2 2"))
    samples = "1 2@3\n3 x\n2147483647 1\n5 6\n"
    expect run_command("run roomy --queue 1 --read-every 4", input: samples).stderr == """
      grid    2 x 2, with 2 cells configured
      rows    4, at 1 cycle each
      ticks   15, of which 6 ran a cycle
      paused  3 for input, 6 for output
      delay   2 cycles to sum

      cell  computing  routing   idle  overflows
      0 0       50.0%     0.0%  50.0%          1
      0 1        0.0%    33.3%  66.7%          0
      all       12.5%     8.3%  79.2%          1

      """
    expect run_command("run adder").stderr
      .ends_with("all        0.0%     0.0%  100.0%          0\n")
  })
}

test "a long delay and a thousand cells are reported in plain digits" with scenarios {
  cells = List.filled_by(1000, i => "cell {i / 40} {i % 40}: pass west\n").join("")
  with_tool(() => {
    write_file("slow", one_cell.replace("east 0", "east 0 delay 1541"))
    slow = run_command("run slow", input: "1\n2\n3\n")
    expect slow.stdout == "x\nx\nx\n" and slow.stderr.lines()[4] == "delay   1541 cycles to y"

    write_file("large", "grid 25 40\ninput a west 0\noutput y east 0\n{cells}")
    large = run_command("run large", input: "7\n")
    expect large.stdout == "7\n"
    expect large.stderr.lines()[0] == "grid    25 x 40, with 1000 cells configured"
  })
}

test "every count in the report is plain digits, when all of them are large" (extra: u8)
    with scenarios {
  count = 1000 + Int(extra)
  ports = "input a west 0\noutput y west 0 delay {count}\n"
  cells = List.filled_by(count, i => "cell {i} {i}: mul west west\n").join("")
  samples = "1@{count}\n" + "65536\n".repeat(count)
  with_tool(() => {
    write_file("large", "grid {count} {count}\n{ports}{cells}")
    outcome = run_command("run large --read-every 3", input: samples)
    expect outcome.exit_code == 0
    for word in outcome.stderr.words() {
      if word[0].is_digit() and not word.ends_with("%") {
        expect word.trim_suffix(",").parse_digits(10) is not none
      }
    }
  })
}

test "a port's name can't send the terminal a command" with scenarios {
  with_tool(() => {
    write_file("sly", adder.replace("sum", "\u{1b}[2J"))
    expect run_command("run sly in").stderr.lines()[4] == "delay   2 cycles to \u{fffd}[2J"
  })
}
