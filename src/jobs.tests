fn jobs_of(lines: Str, strategy: Strategy = :early) -> Text {
  described = plan(formulas.parse("input a b\n{lines}"), strategy).jobs
    .map(job => match job.action {
      :input(input) => "input {input}"
      :constant => "constant"
      :detour(source, rows) => "detour #{source} by {rows}"
      :compute(operation, arguments) => "{operation.name} {arguments.map(describe).join(" ")}"
    })

  described.join("; ")
}

fn describe(argument: Argument) -> Text {
  match argument {
    :constant(number) => "{number}"
    :result(job) => "#{job}"
  }
}

test "only what an output needs is done, and only once" {
  expect jobs_of("unused = a*a\nc = abs(b)\noutput y = c + c") == "input 1; abs #0; add #1 #1"
}

test "the deeper operand comes first" {
  expect jobs_of("output y = a*2 - abs(-b)")
    == "input 1; sub 0 #0; abs #1; input 0; mul #3 2; sub #4 #2"
}

test "the rows of one name share a chain of detours, and the latest needs none" {
  expect jobs_of("output y = mac(a[-1000], a[1000], a)")
    == "input 0; detour #0 by 1000; detour #1 by 1000; mac #2 #0 #1"
  expect jobs_of("output y = a[7]") == "input 0"
}

test "a constant has its own job unless the word has room for it" {
  expect jobs_of("output y = mac(-32768, a, -32768)") == "input 0; mac -32768 #0 -32768"
  expect jobs_of("output y = mac(2, a, 3)") == "input 0; constant; mac 2 #0 #1"
  expect jobs_of("output y = mac(32768, a, 3)") == "input 0; constant; mac #1 #0 3"
  expect jobs_of("output y = select(1, 1, a)") == "input 0; constant; select #1 1 #0"
}

test "the early strategy keeps back a step's result, and the late one its operand" {
  line = "output y = abs(a[-9]) + a"
  expect jobs_of(line, :early) == "input 0; abs #0; detour #1 by 9; add #2 #0"
  expect jobs_of(line, :late) == "input 0; detour #0 by 9; abs #1; add #2 #0"
}
