// Lays formulas out on the grid.

import ./drawing
import ./formulas { Formulas }
import ./jobs
import ./lanes

// Returns the text of a configuration.
pub fn lay_out(formulas: Formulas) -> Text {
  plan = jobs.plan(formulas)
  drawing.draw(formulas, plan, lanes.route(plan, 2))
}
