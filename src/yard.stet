// The shape of a detour. It's a chain of cells in the yard, which is the rows north of the lanes.
//
// The chain leaves the first lane, winds north and south, and comes back to that lane. It has a
// cell for each row of samples that the value is kept back, which is `rows_back`, and one for each
// column that the lanes move on meanwhile.

import ./config { Position }

// The most rows that the yard may have. A taller one makes a long detour narrower.
pub type Height = Int where it >= 2

// A cell of the chain, and the phase in which it takes the value of the one before it.
pub data Link { position: Position, phase: Size }

pub fn width(rows_back: Size, height: Height) -> Int {
  if rows_back == 1 { 1 } else { 2 * (rows_back / 2).ceil_div(height - 1) }
}

pub fn rows(rows_back: Size, height: Height) -> Int { min(rows_back / 2 + 1, height) }

// `start` is the cell of the first lane that the chain takes its value from.
pub fn chain(rows_back: Size, height: Height, start: Position) -> List<Link> {
  var positions = List<Position>(), column = start.column, left = rows_back / 2
  if rows_back == 1 { positions.push(start.neighbor(:north)) }
  while left > 0 {
    top = start.row - min(left + 1, height)
    for row in reverse top..start.row { positions.push(Position { row, column }) }
    for row in top..start.row { positions.push(Position { row, column: column + 1 }) }
    left -= height - 1
    column += 2
  }

  // A chain that comes back can only add an odd number of cells. If `rows_back` is even, the second
  // cell acts in the other phase, which saves a rotation.
  List.filled_by(positions.size, i => Link {
    position: positions[i],
    phase: if i == 1 and rows_back % 2 == 0 { 0 } else { 1 },
  })
}
