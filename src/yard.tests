fn are_neighbors(a: Position, b: Position) -> Bool {
  (a.row - b.row).abs() + (a.column - b.column).abs() == 1
}

test "a chain is unbroken, fills its bounds, and comes back the right number of rows late" {
  height = each(2, 3, 8, 64)
  start = Position { row: 0, column: 0 }
  for rows_back in 1..=130 {
    links = chain(rows_back, height, start)
    end = Link { position: Position { row: 0, column: width(rows_back, height) - 1 }, phase: 1 }
    expect Set.of(links.map(link => link.position)).size == links.size
    expect links.all(link => link.position.row < 0 <= link.position.column <= end.position.column)
    expect links.map(link => -link.position.row).max() == rows(rows_back, height)

    var last = Link { position: start, phase: 0 }, cycles = 0
    for link in links + [end] {
      expect are_neighbors(last.position, link.position)
      cycles += if link.phase == last.phase { 2 } else { 1 }
      last = link
    }

    along_the_lane = 2 * end.position.column + 1
    expect cycles == along_the_lane + 2 * rows_back
  }
}
