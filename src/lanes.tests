import ./formulas

fn plan_of(text: Str) -> Plan { jobs.plan(formulas.parse(text), :early) }

fn borders_for(plan: Plan) -> List<Lanes> { (route(plan, 2, 1000) else panic("it fits")).borders }

// Each border's jobs from north to south, with a dot for a gap.
fn borders_of(text: Str) -> List<Text> {
  borders_for(plan_of(text)).map(border => {
    border.map(content => if content is some(job) { "{job}" } else { "." }).join(" ")
  })
}

test "a result takes the lane of an operand that's spent" {
  expect borders_of("input a b c\noutput y = mac(a, b, c)") == ["0 1 2", ". 3"]
}

test "an operand that's needed again moves aside, if there's no gap for the result" {
  expect borders_of("input a\noutput y = abs(a) + a") == ["0", "0 1", "2"]
  expect borders_of("input a b\noutput y = a*b + a + b")[1] == "2 0 1"
}

test "words that don't need each other share a column" {
  expect borders_of("input a b c d\noutput y = a*b + c*d") == ["0 1 3 4", "2 . 5", ". 6"]
}

test "a detour leaves the lanes, and comes back to the first" {
  expect borders_of("input a b\noutput y = a[-4] + b") == ["0 2", "2", "2", "2", "1 2", "3"]
}

test "values cross, a lane at a time, when each has to meet every other" {
  names = ["a", "b", "c", "d", "e"]
  var products = List<Text>()
  for i, name in names {
    for other in names[..i] { products.push("{name}*{other}") }
  }

  plan = plan_of("input {names.join(" ")}\noutput y = {products.join(" + ")}")
  borders = borders_for(plan)
  expect borders[borders.size - 1].has(plan.outputs[0])
  for column in 1..borders.size {
    for lane, content in borders[column] {
      job = content else continue
      sources: List<Size> = if borders[column - 1].has(job) {
        [job]
      } else {
        plan.jobs[job].needs()
      }

      expect sources.all(
        source => borders[column - 1].find(source) is some(from) and (from - lane).abs() <= 1
      )
    }
  }
}
