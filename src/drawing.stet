// Writes a schedule out as the text of a configuration.

import ./config { Position, Side }
import ./formulas { Formulas }
import ./jobs { Plan }
import ./lanes { Exit, Lanes, Schedule, period }
import ./value { Value }
import ./yard

data Cell {
  start: Value = value.invalid,
  words: [Text; period] = ["hold", "hold"],
  step: Size? = none,  // The step that it computes.
}

type Drawing {
  formulas: read Formulas,
  plan: read Plan,
  schedule: read Schedule,
  cells: Map<Position, Cell> = Map(),
}

pub fn draw(formulas: Formulas, plan: Plan, schedule: Schedule, delays: [Int]) -> Text {
  var drawing = Drawing { formulas, plan, schedule }
  for column in 0..schedule.columns() { drawing.add_column(column) }
  for job, exit in schedule.exits { drawing.add_way_south(job, exit) }

  size = "grid {schedule.rows()} {schedule.columns()} period {period}\n"
  "{size}{drawing.input_lines()}{drawing.output_lines(delays)}{drawing.cell_lines()}"
}

fn Drawing.cell(edit self, position: Position) -> edit Cell {
  @cells.get_or_insert(position, Cell {})
}

// A cell starts with what it would hold if the grid had always run, on invalid inputs.
fn Drawing.start_for(self, job: Size) -> Value { @formulas.steps.initial(@plan.jobs[job].term) }

fn Drawing.add_column(edit self, column: Size) {
  schedule = @schedule
  for lane, content in schedule.borders[column] {
    if content is not none {
      @cell(schedule.position(lane, column)).words[0] = "pass west"
    }
  }

  for lane, content in schedule.borders[column + 1] {
    job = content else continue
    position = schedule.position(lane, column)
    word = match find_source(schedule.borders[column], lane, job) {
      some("self") => "hold"
      some(source) => "pass {source}"
      none => @add_job(job, lane, column)
    }

    start = @start_for(job)
    edit cell = @cell(position)
    cell.words[1] = word
    cell.start = start
  }
}

// Where a lane's cell can read a job's result in phase 1.
fn find_source(entering: Lanes, lane: Int, job: Size) -> Str? {
  for i, source in ["north", "self", "south"] {
    if entering.get(lane + i - 1) is some(some(other)) and other == job { return source }
  }

  none
}

// Adds what a job needs for its result to appear in this cell, and returns the cell's word.
fn Drawing.add_job(edit self, job: Size, lane: Int, column: Size) -> Text {
  position = @schedule.position(lane, column)
  start = @start_for(job)
  match @plan.jobs[job].action {
    :input(_) => panic("an input starts on the west edge")
    :constant => @cell(position.neighbor(:north)).start = start
    :detour(_, rows_back) => @add_detour(rows_back, position, start)
    :compute(operation, arguments) => {
      if @plan.jobs[job].term is :step(index, _) { @cell(position).step = index }
      operands = arguments.map(argument => match argument {
        :constant(number) => "{number}"
        :result(operand) =>
          "{find_source(@schedule.borders[column], lane, operand) else panic("operands are near")}"
      })

      return "{operation.name} {operands.join(" ")}"
    }
  }

  "pass north"
}

// `end` is the cell of the first lane that the value comes back to.
fn Drawing.add_detour(edit self, rows_back: Size, end: Position, start: Value) {
  height = @schedule.yard_height
  var previous = Position { ..end, column: end.column + 1 - yard.width(rows_back, height) }
  for link in yard.chain(rows_back, height, previous) {
    side = Side.all.first_where(side => link.position.neighbor(side) == previous)
      else panic("a chain is unbroken")
    @add_relay(link.position, link.phase, side, start)
    previous = link.position
  }
}

fn Drawing.add_way_south(edit self, job: Size, exit: Exit) {
  if not @schedule.goes_south(exit) { return }
  top = @schedule.position(exit.lane, exit.column)
  for row in top.row + 1..@schedule.rows() {
    @add_relay(Position { ..top, row }, (row - top.row) % period, :north, @start_for(job))
  }
}

fn Drawing.add_relay(edit self, position: Position, phase: Size, from: Side, start: Value) {
  edit cell = @cell(position)
  cell.words[phase] = "pass {from.name}"
  cell.start = start
}

fn Drawing.input_lines(self) -> Text {
  var rows = Map<Size, Int>()
  for lane, content in @schedule.borders[0] {
    if content is some(job) and @plan.jobs[job].action is :input(input) {
      rows[input] = @schedule.position(lane, 0).row
    }
  }

  // No cell reads from the west in phase 1, so that's when the unused inputs enter.
  var lines = "", unused = 0
  for input, name in @formulas.inputs {
    if rows.get(input) is some(row) {
      lines.add("input {name} west {row}\n")
    } else {
      lines.add("input {name} west {unused} phase 1\n")
      unused += 1
    }
  }

  lines
}

fn Drawing.output_lines(self, delays: [Int]) -> Text {
  var lines = ""
  for i, output in @formulas.outputs {
    exit = @schedule.exits[@plan.outputs[i]]
    row = @schedule.position(exit.lane, exit.column).row
    place = if @schedule.goes_south(exit) { "south {exit.column}" } else { "east {row}" }
    lines.add("output {output.name} {place} delay {delays[i]}\n")
  }

  lines
}

// A paragraph for each column, since that's the order in which a row's work is done.
fn Drawing.cell_lines(self) -> Text {
  var names = Map<Size, List<Text>>()
  for name, definition in @formulas.names {
    if definition.term is :step(index, _) { names.get_or_insert(index, []).push(name) }
  }

  // An output that uses only earlier rows ends in a step of its own.
  for output in @formulas.outputs {
    if output.term != @formulas.names[output.name].term and output.term is :step(index, _) {
      names.get_or_insert(index, []).push(output.name)
    }
  }

  var lines = ""
  for column in 0..@schedule.columns() {
    lines.add("\n")
    for row in 0..@schedule.rows() {
      cell = @cells.get(Position { row, column }) else continue
      lines.add("cell {row} {column}")
      if cell.start.is_valid() { lines.add(" start {Int(cell.start)}") }
      lines.add(": {cell.words.join("; ")}")
      if cell.step is some(step) and names.get(step) is some(list) {
        lines.add("  # computes {list.join(", ")}")
      }

      lines.add("\n")
    }
  }

  lines
}
