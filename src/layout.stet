// Lays formulas out on the grid.

import ./drawing
import ./formulas { FormulaError, Formulas }
import ./jobs { Plan, Timing }
import ./lanes { Schedule }

const yard_heights = [2, 3, 4, 8, 16, 32, 64, 128, 256, 512, 1024]

// Returns the text of a configuration. `max_area` limits its rows × columns, and so the memory that
// it takes to run.
pub fn lay_out(formulas: Formulas, max_area: Int = 1_000_000) -> Text {
  (plan, schedule) = find_smallest(formulas, max_area) else fail FormulaError {
    line_number: none,
    message: "too large: the grid would have over {max_area} cells",
  }

  drawing.draw(formulas, plan, schedule)
}

fn find_smallest(formulas: Formulas, max_area: Int) -> (Plan, Schedule)? {
  var smallest: (Plan, Schedule)? = none, limit = max_area
  for timing in Timing.all {
    plan = jobs.plan(formulas, timing)
    for height in yard_heights {
      schedule = lanes.route(plan, height, limit) else continue
      limit = schedule.area() - 1
      smallest = (plan, schedule)
    }
  }

  smallest
}
