// The shape of a delay. It's a chain of cells in the yard, which is the rows north of the lanes.
//
// The chain leaves the first lane, winds north and south, and comes back to that lane. It has a
// cell for each row of delay, and one for each column that the lanes move on meanwhile.

import ./config { Position }

// The most rows that the yard may have. A taller one makes a long delay narrower.
pub type Height = Int where it >= 2

// A cell of the chain, and the phase in which it takes the value of the one before it.
pub data Link { position: Position, phase: Size }

pub fn width(delay: Size, height: Height) -> Int {
  if delay == 1 { 1 } else { 2 * (delay / 2).ceil_div(height - 1) }
}

pub fn rows(delay: Size, height: Height) -> Int { min(delay / 2 + 1, height) }

// `start` is the cell of the first lane that the chain takes its value from.
pub fn chain(delay: Size, height: Height, start: Position) -> List<Link> {
  var positions = List<Position>(), column = start.column, left = delay / 2
  if delay == 1 { positions.push(start.neighbor(:north)) }
  while left > 0 {
    top = start.row - min(left + 1, height)
    for row in reverse top..start.row { positions.push(Position { row, column }) }
    for row in top..start.row { positions.push(Position { row, column: column + 1 }) }
    left -= height - 1
    column += 2
  }

  // A chain that comes back can only add an odd number of cells. For an even delay, the second cell
  // acts in the other phase, which saves a rotation.
  List.filled_by(positions.size, i => Link {
    position: positions[i],
    phase: if i == 1 and delay % 2 == 0 { 0 } else { 1 },
  })
}
