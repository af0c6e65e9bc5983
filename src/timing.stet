// Decides when each cycle runs.
//
// The clock ticks all the time. In each tick the whole grid either runs one cycle or pauses.

pub const max_tick = 1_000_000_000_000_000_000  // This leaves room in an Int to add a Count.

pub type Tick = Int where 0 <= it <= max_tick
pub type Count = Int where 1 <= it <= 2_147_483_647

// The clock has passed `max_tick`.
pub type OutOfTicks {}

// An output's queue, which holds `depth` results. Its reader takes each one as soon as it can: no
// sooner than the tick after it was pushed, and `read_every` ticks after the one before. A place
// is free again in the tick that it's read.
type Queue {
  depth: Count,
  read_every: Count,
  reader_free_at: Int = 0,
  read_ticks: ProofOnly<List<Int>> = proof_only([]),  // When each result so far is read.
}
  claim every i, tick in @read_ticks {
    tick <= @reader_free_at - (@read_ticks.size - i) * @read_every
  }

// Waiting results are read at even intervals, so this needs no list of them, however deep it is.
fn Queue.has_room_from(self) -> Int { @reader_free_at - @depth * @read_every }

fn Queue.push(edit self, now: Tick) {
  proved require now >= @has_room_from()

  // Nothing is lost to a full queue: all but the newest `depth` results have been read by now.
  claim @read_ticks.size == old @read_ticks.size + 1
  claim every i in 0..@read_ticks.size - @depth { @read_ticks[i] <= now }

  read_at = max(now + 1, @reader_free_at)
  @reader_free_at = read_at + @read_every
  @read_ticks = proof_only(@read_ticks + [read_at])
}

pub type Timeline {
  pub readonly now: Tick = 0,
  pub readonly cycles: Int = 0,
  pub readonly input_pauses: Int = 0,
  pub readonly output_pauses: Int = 0,
  queues: List<Queue>,
}
  // Every tick is counted once.
  claim @now == @cycles + @input_pauses + @output_pauses

pub fn Timeline.new(output_count: Size, depth: Count, read_every: Count) -> Timeline {
  Timeline { queues: List.filled(output_count, Queue { depth, read_every }) }
}

// Runs a cycle whose last sample arrives at `arrival`, and which pushes a result to each output for
// which `is_due` is true. Returns the tick that it ran in.
pub fn Timeline.run_cycle(edit self, arrival: Tick, is_due: [Bool]) -> Tick {
  require is_due.size == @queues.size

  // It runs in the first tick that it can, and no two cycles share a tick.
  claim if succeeds {
    result >= old @now and @now == result + 1 and can_run(result, arrival, old @queues, is_due)
  }

  claim if succeeds and result > old @now { not can_run(result - 1, arrival, old @queues, is_due) }
  claim succeeds == (old @now < max_tick and can_run(max_tick - 1, arrival, old @queues, is_due))

  has_inputs_at = max(@now, arrival)
  var runs_at: Int = has_inputs_at
  for i, queue in @queues {
    invariant every j in 0..i { not is_due[j] or runs_at >= @queues[j].has_room_from() }
    invariant runs_at == has_inputs_at
      or any j in 0..i { is_due[j] and runs_at == @queues[j].has_room_from() }

    if is_due[i] { runs_at = max(runs_at, queue.has_room_from()) }
  }

  if runs_at >= max_tick { fail OutOfTicks {} }
  for i, edit queue in @queues {
    invariant every j in i..@queues.size { not is_due[j] or runs_at >= @queues[j].has_room_from() }

    if is_due[i] { queue.push(runs_at) }
  }

  @input_pauses += has_inputs_at - @now
  @output_pauses += runs_at - has_inputs_at
  @cycles += 1
  @now = runs_at + 1
  runs_at
}

spec fn can_run(tick: Int, arrival: Int, queues: [Queue], is_due: [Bool]) -> Bool {
  require is_due.size == queues.size

  tick >= arrival and every i, queue in queues { not is_due[i] or tick >= queue.has_room_from() }
}
