// Gives each job a place, and routes the values between them.
//
// The values of a row move east together, a column in each rotation, each in a lane of its own. A
// cell takes its value from the west in phase 0. In phase 1 it keeps that, takes the one in the
// next lane, or computes from those three. Two values cross by taking each other's lanes. Constants
// and detours join the first lane from the yard, which is north of it.
//
// Values move north in the order that they're needed. So the operands of the first job that's left
// always come together, and the lanes can't jam.

import ./config { Position }
import ./jobs { Plan }
import ./yard { Height }

// Every layout has two phases: one to move east, and one to change lanes or compute.
pub const period = 2

// The job whose result is in each lane, from north to south.
pub type Lanes = List<Size?>

// An output's value leaves the lanes as it enters this column, and goes straight south. After the
// last column, it leaves by the east edge.
pub data Exit { lane: Int, column: Int }

pub data Schedule {
  borders: List<Lanes>,  // What enters each column from the west, and then what leaves the last.
  yard_height: Height,
  yard_rows: Int = 0,  // How many of those it uses.
  lane_rows: Int,
  unused_inputs: Int,
  exits: Map<Size, Exit> = Map(),  // By job.
}

// An unused input needs a row to enter by, but no lane.
pub fn Schedule.rows(self) -> Int { max(@yard_rows + @lane_rows, @unused_inputs) }

pub fn Schedule.columns(self) -> Int { @borders.size - 1 }

pub fn Schedule.area(self) -> Int { @rows() * @columns() }

pub fn Schedule.position(self, lane: Int, column: Int) -> Position {
  Position { row: @yard_rows + lane, column }
}

pub fn Schedule.goes_south(self, exit: Exit) -> Bool { exit.column < @columns() }

// From the west edge to the exit's port.
pub fn Schedule.cycles_to_leave(self, exit: Exit) -> Int {
  rows_to_cross = if @goes_south(exit) {
    @rows() - @position(exit.lane, exit.column).row
  } else {
    0
  }

  period * exit.column + rows_to_cross
}

// A result that will leave the column, and the lanes in which it could do so.
data Occupant { job: Size, first_lane: Int, last_lane: Int }

fn Occupant.can_use(self, lane: Int) -> Bool { @first_lane <= lane <= @last_lane }

// A result that's made from the values in the lanes from `north` to `south`.
fn within_reach(job: Size, north: Int, south: Int) -> Occupant {
  Occupant { job, first_lane: max(south - 1, 0), last_lane: north + 1 }
}

// The yard's latest job, and the column in which its result joins the first lane.
data Arrival { job: Size, column: Int }

type Router {
  plan: read Plan,
  schedule: Schedule,
  readers: List<List<Size>>,  // For each job, those that have yet to read its result, in order.
  is_started: List<Bool>,
  first_unstarted: Size = 0,
  arrival: Arrival? = none,
  entering: Map<Size, Int> = Map(),  // The lane of each result that enters this column.
  leaving: List<Occupant?> = [],
}

// Gives up as soon as the grid is larger than `max_area`.
pub fn route(plan: Plan, yard_height: Height, max_area: Int) -> Schedule? {
  var router = Router(plan, yard_height)
  loop {
    router.add_column()
    if router.schedule.area() > max_area { return none }
    if router.next_job() is none { break }
  }

  var schedule = take router.schedule
  column = schedule.columns()
  for lane, content in schedule.borders[column] {
    if content is some(job) { schedule.exits[job] = Exit { lane, column } }
  }

  schedule
}

fn Router.new(plan: Plan, yard_height: Height) -> Router {
  var readers = List.filled(plan.jobs.size, List<Size>())
  for reader, job in plan.jobs {
    for source in job.needs() { readers[source].push(reader) }
  }

  // An output's port counts as a reader that comes after every job.
  for output in plan.outputs { readers[output].push(plan.jobs.size) }
  for edit list in readers { list.dedup() }

  is_started = plan.jobs.map(job => job.action is :input(_))
  var inputs = List<Size>()
  for job, is_input in is_started {
    if is_input { inputs.push(job) }
  }

  var west_edge = Lanes()
  for input in inputs.sorted_by(job => readers[job][0]) { west_edge.push(input) }
  schedule = Schedule {
    borders: [west_edge],
    yard_height,
    lane_rows: inputs.size,
    unused_inputs: plan.unused_inputs,
  }

  Router { plan, schedule, readers, is_started }
}

fn Router.next_job(edit self) -> Size? {
  while try @is_started.get(@first_unstarted) { @first_unstarted += 1 }
  @first_unstarted
}

fn Router.add_column(edit self) {
  @open_column()
  if @next_job() is not none { @let_finished_output_leave() }
  if @arrival is some(arrival) and arrival.column == @schedule.columns() {
    if not @try_place(from_the_yard(arrival.job)) { panic("every value can still move south") }
  }

  while @next_job() is some(job) and @try_start(job) {}

  // A word may go out of turn if it's the last to read a value, since that takes no more lanes.
  for source in @entering.keys() {
    [reader] = @readers[source] else continue
    if @plan.jobs.get(reader)?.action is some(:compute(_, _)) { _ = @try_start(reader) }
  }

  @let_urgent_values_pass()
  @close_column()
}

// Until something moves it, each value stays in its lane.
fn Router.open_column(edit self) {
  border = @schedule.borders[@schedule.columns()]
  @entering.clear()
  @leaving = List.filled(border.size + 1, none)
  for lane, content in border {
    job = content else continue
    @entering[job] = lane
    @leaving[lane] = within_reach(job, lane, lane)
  }
}

// Only the last lane has a clear way south.
fn Router.let_finished_output_leave(edit self) {
  lane = @last_lane() else return
  if @leaving[lane] is some(last) and @readers[last.job] == [@plan.jobs.size] {
    @schedule.exits[last.job] = Exit { lane, column: @schedule.columns() }
    @leaving[lane] = none
  }
}

fn Router.last_lane(self) -> Size? { @leaving.find_last_where(occupant => occupant is not none) }

fn Router.close_column(edit self) {
  count = if @last_lane() is some(lane) { lane + 1 } else { 0 }
  @schedule.lane_rows = max(@schedule.lane_rows, count)
  @schedule.borders.push(@leaving[..count].map(occupant => occupant?.job))
}

fn from_the_yard(job: Size) -> Occupant { Occupant { job, first_lane: 0, last_lane: 0 } }

// Changes nothing if the job can't start in this column.
fn Router.try_start(edit self, job: Size) -> Bool {
  var sources = List<Int>()
  for source in @plan.jobs[job].needs() { sources.push(@entering.get(source) else return false) }
  sources.sort()

  height = @schedule.yard_height
  match @plan.jobs[job].action {
    :input(_) => panic("an input starts on the west edge")
    :compute(_, _) => @try_finish(within_reach(job, sources[0], sources[sources.size - 1]))
    :constant => @try_start_in_yard(job, 1, 1)
    :detour(_, rows_back) => sources[0] == 0
      and @try_start_in_yard(job, yard.rows(rows_back, height), yard.width(rows_back, height))
  }
}

fn Router.try_start_in_yard(edit self, job: Size, rows: Int, width: Int) -> Bool {
  column = @schedule.columns()
  if @arrival is some(arrival) and arrival.column >= column { return false }
  if width > 1 {
    _ = @remove_spent_operands(job)
    @mark_started(job)
  } else if not @try_finish(from_the_yard(job)) {
    return false
  }

  @arrival = Arrival { job, column: column + width - 1 }
  @schedule.yard_rows = max(@schedule.yard_rows, rows)
  true
}

// Does a whole job in this column, if there's a lane for its result.
fn Router.try_finish(edit self, occupant: Occupant) -> Bool {
  removed = @remove_spent_operands(occupant.job)
  if not @try_place(occupant) {
    for (lane, operand) in removed { @leaving[lane] = operand }
    return false
  }

  @mark_started(occupant.job)
  true
}

// Frees the lanes of the values that only this job still needs, and returns what was in them.
fn Router.remove_spent_operands(edit self, job: Size) -> List<(Int, Occupant)> {
  var removed = List<(Int, Occupant)>()
  for source in @plan.jobs[job].needs() {
    if @readers[source].size > 1 { continue }
    for lane in max(@entering[source] - 1, 0)..=@entering[source] + 1 {
      if @leaving[lane] is some(operand) and operand.job == source {
        removed.push((lane, operand))
        @leaving[lane] = none
      }
    }
  }

  removed
}

fn Router.mark_started(edit self, job: Size) {
  @is_started[job] = true
  for source in @plan.jobs[job].needs() { @readers[source].retain(reader => reader != job) }
}

fn Router.try_place(edit self, occupant: Occupant) -> Bool {
  for direction in [-1, 1] {
    for lane in occupant.first_lane..=occupant.last_lane {
      if @try_clear(lane, direction) {
        @leaving[lane] = occupant
        return true
      }
    }
  }

  false
}

// Empties a lane, by moving each value from there to the next gap one lane in the direction.
fn Router.try_clear(edit self, lane: Int, direction: Int) -> Bool {
  var gap = lane
  while @leaving[gap] is some(occupant) {
    gap += direction
    if not occupant.can_use(gap) { return false }
  }

  while gap != lane {
    @leaving.swap(gap, gap - direction)
    gap -= direction
  }

  true
}

// Moves each value north, into a gap or past one that's needed later.
fn Router.let_urgent_values_pass(edit self) {
  for lane in 1..@leaving.size {
    south = @leaving[lane] else continue
    gives_way = match @leaving[lane - 1] {
      some(north) => north.can_use(lane) and @readers[south.job][0] < @readers[north.job][0]
      none => true
    }

    if gives_way and south.can_use(lane - 1) { @leaving.swap(lane - 1, lane) }
  }
}
