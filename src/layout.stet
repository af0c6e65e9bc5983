// Lays formulas out on the grid.

import ./audit
import ./config
import ./dataflow { Dataflow }
import ./drawing
import ./formulas { Formulas }
import ./jobs { Plan, Strategy }
import ./lanes { Schedule }
import ./statements { FileError }

// The grid runs on after the last row for its longest delay, and each of those cycles takes time
// for every cell and every port. These limits keep that to about a minute at worst.
const max_cell_cycles = 20_000_000_000
const max_port_cycles = 1_000_000_000

const yard_heights = [2, 3, 4, 8, 16, 32, 64, 128, 256, 512, 1024]

// The text of a configuration, and what that loads as.
pub data Layout { text: Text, flow: Dataflow }

// `max_area` limits rows × columns, and so the memory that the layout takes to run.
pub fn lay_out(formulas: Formulas, max_area: Int = 1_000_000) -> Layout {
  claim if succeeds { audit.computes(result.flow, formulas) }

  (plan, schedule) = find_smallest(formulas, max_area) else fail FileError {
    kind: :formulas,
    message: "too large: the grid would have over {max_area} cells",
  }

  delays = find_delays(formulas, plan, schedule)
  refuse_long_delays(formulas, delays, longest_allowed_delay(formulas, schedule))

  text = drawing.draw(formulas, plan, schedule, delays)
  flow = Dataflow(config.parse(text))
  if not audit.passes(flow, formulas) { panic("a layout computes its formulas") }
  Layout { text, flow }
}

fn find_smallest(formulas: Formulas, max_area: Int) -> (Plan, Schedule)? {
  var smallest: (Plan, Schedule)? = none, limit = max_area
  for strategy in Strategy.all {
    plan = jobs.plan(formulas, strategy)
    for height in yard_heights {
      schedule = lanes.route(plan, height, limit) else continue
      limit = schedule.area() - 1
      smallest = (plan, schedule)
    }
  }

  smallest
}

// A result waits for the latest row that it uses, and then crosses the grid with that row.
fn find_delays(formulas: Formulas, plan: Plan, schedule: Schedule) -> List<Int> {
  var delays = List<Int>()
  for i, output in formulas.outputs {
    rows_ahead = formulas.steps.reach(output.term) else panic("an output mentions an input")
    exit = schedule.exits[plan.outputs[i]]
    delays.push(lanes.period * rows_ahead + schedule.cycles_to_leave(exit))
  }

  delays
}

fn longest_allowed_delay(formulas: Formulas, schedule: Schedule) -> Int {
  ports = formulas.inputs.size + formulas.outputs.size
  min(config.max_delay, min(max_cell_cycles / schedule.area(), max_port_cycles / ports))
}

fn refuse_long_delays(formulas: Formulas, delays: [Int], limit: Int) {
  for i, output in formulas.outputs {
    if delays[i] > limit {
      message = "too large: output {output.name} would have a delay of over {limit} cycles"
      fail FileError { kind: :formulas, line_number: output.line_number, message }
    }
  }
}
