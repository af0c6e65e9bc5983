// Decides when each cycle runs.
//
// The clock ticks all the time. In each tick the whole grid either runs one cycle or pauses.

pub const max_tick = 1_000_000_000_000_000_000  // This leaves room in an Int to add a Count.

pub type Tick = Int where 0 <= it <= max_tick
pub type Count = Int where 1 <= it <= 2_147_483_647

// The clock has passed `max_tick`.
pub type OutOfTicks {}

// An output's queue, which holds `depth` results. Its reader takes each one as soon as it can: no
// sooner than the tick after it was pushed, and `read_every` ticks after the one before. A place
// is free again in the tick that it's read.
pub type Queue {
  pub readonly depth: Count,
  pub readonly read_every: Count,
  reader_free_at: Int = 0,
  // When each result left the grid.
  pub readonly push_ticks: ProofOnly<List<Tick>> = proof_only([]),
  pub readonly read_ticks: ProofOnly<List<Int>> = proof_only([]),  // When each is read.
}
  claim @read_ticks.size == @push_ticks.size
  claim every i, tick in @read_ticks {
    tick == max(@push_ticks[i] + 1, if i == 0 { 0 } else { @read_ticks[i - 1] + @read_every })
  }
  claim @reader_free_at == if @read_ticks.last() is some(tick) { tick + @read_every } else { 0 }
  // The results that are still waiting after the last push are read at even intervals.
  claim @reader_free_at - @read_ticks.size * @read_every <= @after_last_push()
  claim every i, tick in @read_ticks {
    even_tick = @reader_free_at - (@read_ticks.size - i) * @read_every
    tick <= even_tick and (tick == even_tick or even_tick <= @after_last_push())
  }

spec fn Queue.after_last_push(self) -> Int {
  if @push_ticks.last() is some(tick) { tick + 1 } else { 0 }
}

// There's room for a result once the one that's `depth` before it has been read.
pub spec fn Queue.has_room(self, result_number: Int, tick: Int) -> Bool {
  result_number < @depth
    or (@read_ticks.get(result_number - @depth) is some(read_at) and read_at <= tick)
}

// Waiting results are read at even intervals, so this needs no list of them, however deep it is.
fn Queue.has_room_from(self) -> Int {
  claim if @after_last_push() <= result - 1 { not @has_room(@push_ticks.size, result - 1) }
  claim @has_room(@push_ticks.size, max(result, 0))

  @reader_free_at - @depth * @read_every
}

fn Queue.push(edit self, now: Tick) {
  proved require now >= @after_last_push() and @has_room(@push_ticks.size, now)

  // Nothing is lost to a full queue: all but the newest `depth` results have been read by now.
  claim @read_ticks.size == old @read_ticks.size + 1
  claim every i in 0..@read_ticks.size - @depth { @read_ticks[i] <= now }
  claim is_after_cycle(old self, self, true, now)

  read_at = max(now + 1, @reader_free_at)
  @reader_free_at = read_at + @read_every
  @push_ticks = proof_only(@push_ticks + [now])
  @read_ticks = proof_only(@read_ticks + [read_at])
}

// A queue gains a result in a cycle if one was due, and otherwise stays as it was.
pub spec fn is_after_cycle(before: Queue, after: Queue, was_due: Bool, tick: Tick) -> Bool {
  after.depth == before.depth
    and after.read_every == before.read_every
    and after.push_ticks == (if was_due { before.push_ticks + [tick] } else { before.push_ticks })
    and before.read_ticks.is_prefix_of(after.read_ticks)
}

pub type Timeline {
  pub readonly now: Tick = 0,
  pub readonly cycles: Int = 0,
  pub readonly input_pauses: Int = 0,
  pub readonly output_pauses: Int = 0,
  pub readonly queues: List<Queue>,
  pub readonly ticks: ProofOnly<List<Tick>> = proof_only([]),  // When each cycle ran.
}
  // Every tick is counted once.
  claim @now == @cycles + @input_pauses + @output_pauses
  claim @input_pauses >= 0 and @output_pauses >= 0
  claim @ticks.size == @cycles and @now == tick_after(@ticks, @cycles)
  // Only pauses put a cycle behind the clock.
  claim every cycle, tick in @ticks { cycle <= tick <= cycle + @input_pauses + @output_pauses }
  claim every queue in @queues { queue.after_last_push() <= @now }

// The first tick after the first `cycles` cycles.
pub spec fn tick_after(ticks: [Tick], cycles: Int) -> Int {
  if ticks.get(cycles - 1) is some(tick) { tick + 1 } else { 0 }
}

pub fn Timeline.new(output_count: Size, depth: Count, read_every: Count) -> Timeline {
  claim result.cycles == 0 and result.queues.size == output_count
  claim every queue in result.queues {
    queue.depth == depth and queue.read_every == read_every and queue.push_ticks.is_empty()
  }

  Timeline { queues: List.filled(output_count, Queue { depth, read_every }) }
}

// Runs a cycle whose last sample arrives at `arrival`, and which pushes a result to each output for
// which `is_due` is true. Returns the tick that it ran in.
pub fn Timeline.run_cycle(edit self, arrival: Tick, is_due: [Bool]) -> Tick {
  require is_due.size == @queues.size

  // It runs in the first tick that it can, and no two cycles share a tick.
  claim if succeeds {
    result >= old @now and @now == result + 1 and can_run(result, arrival, old @queues, is_due)
  }

  claim if succeeds and result > old @now { not can_run(result - 1, arrival, old @queues, is_due) }
  claim succeeds == (old @now < max_tick and can_run(max_tick - 1, arrival, old @queues, is_due))
  claim if fails { identical(self, old self) }
  claim if succeeds {
    @ticks == old @ticks + [result] and @queues.size == is_due.size
  }

  claim if succeeds {
    every i, queue in @queues { is_after_cycle((old @queues)[i], queue, is_due[i], result) }
  }

  // A pause counts against the input for as long as a sample is missing.
  claim if succeeds {
    @input_pauses == old @input_pauses + max(arrival - old @now, 0)
  }

  has_inputs_at = max(@now, arrival)
  var runs_at: Int = has_inputs_at
  for i, queue in @queues {
    invariant every j in 0..i {
      not is_due[j] or @queues[j].has_room(@queues[j].push_ticks.size, runs_at)
    }

    invariant runs_at >= has_inputs_at

    // Any wait beyond the inputs is for a queue that was still full in the tick before.
    invariant runs_at == has_inputs_at or any j in 0..i {
      is_due[j] and not @queues[j].has_room(@queues[j].push_ticks.size, runs_at - 1)
    }

    if is_due[i] { runs_at = max(runs_at, queue.has_room_from()) }
  }

  if runs_at >= max_tick { fail OutOfTicks {} }
  for i, edit queue in @queues {
    invariant every j in i..@queues.size { identical(@queues[j], (old @queues)[j]) }

    if is_due[i] { queue.push(runs_at) }
  }

  @input_pauses += has_inputs_at - @now
  @output_pauses += runs_at - has_inputs_at
  @cycles += 1
  @now = runs_at + 1
  @ticks = proof_only(@ticks + [runs_at])
  runs_at
}

pub spec fn can_run(tick: Int, arrival: Int, queues: [Queue], is_due: [Bool]) -> Bool {
  require is_due.size == queues.size

  tick >= arrival
    and every i, queue in queues { not is_due[i] or queue.has_room(queue.push_ticks.size, tick) }
}
