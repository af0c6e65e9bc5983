// Exit codes, and `words`. The command's other tests are in command/, by topic.

import server/scenarios { CommandResult, run_command, start_command, write_file }
import ./command/helpers { adder, output_of, with_tool }

test "each other failure has a message and an exit code" with scenarios {
  with_tool(() => {
    write_file("bad", "grid 1 1\nwire")
    expect run_command("run bad in") == CommandResult {
      exit_code: 1,
      stderr: "grid: configuration: line 2: expected input, output or cell\n",
    }

    expect run_command("run adder", input: "1 1\n2 2\n3 3\n4 4@1000000000000000000\n")
      == CommandResult {
        exit_code: 1,
        stdout: "2\n",
        stderr: "grid: the run would last over 10^18 ticks\n",
      }

    expect run_command("run adder x")
      == CommandResult { exit_code: 2, stderr: "grid: \"x\": no such file or folder\n" }
    expect run_command("run adder in --queue 0").exit_code == 2
  })
}

test "a reader that goes away ends the tool with 141" with scenarios {
  with_tool(() => {
    process = start_command("run adder in")
    process.close_output()
    expect process.wait_for_exit(1m) == 141
  })
}

test "words are listed in both forms, whichever they were written in" with scenarios {
  with_tool(() => {
    ports = "input a west 0\noutput b east 0"
    write_file("mixed", "grid 1 1 period 2\n{ports}\ncell 0 0: add west -2; 0x45500000")
    expect output_of("words mixed").lines() == [
      "cell  word  bits        meaning",
      "0 0   0     0x2460fffe  add west -2",
      "0 0   1     0x45500000  mul self self",
    ]
  })
}

test "a word in binary may have underscores, and each cell's words are numbered" with scenarios {
  grid = """
    grid 1 2 period 2
    input a west 0
    output y east 0
    cell 0 0 start 0: mac west -2 self; 0b1001_0101_0000_0000_0000000000000000
    cell 0 1: 0x64601000

    """
  with_tool(() => {
    write_file("binary", grid)
    expect output_of("words binary") == """
      cell  word  bits        meaning
      0 0   0     0x5465fffe  mac west -2 self
      0 0   1     0x95000000  abs self
      0 1   0     0x64601000  scale west 4096

      """
  })
}
