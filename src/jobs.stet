// Lists what the grid has to do for the formulas, in order, without yet saying where.
//
// The samples of a row cross the grid side by side, with all that's worked out from them. A value
// that travels with them may belong to an earlier row, and its age is by how many rows. So
// `a[1] - a` is computed at age 1, from `a` at ages 0 and 1. A detour makes a value older, by
// keeping it back until a later row passes.

import ./alu { Operation }
import ./formulas { Formulas }
import ./steps { Steps, Term }

// Whether a step is computed as young as it can be, so that its result is kept back, or as old, so
// that its operands are. Either can take far fewer cells than the other.
pub type Strategy = early | late

pub type Argument =
  | constant(i16)  // The word's own.
  | result(Size)   // That job's.

pub type Action =
  | input(Size)
  | constant  // One that needs a cell to itself.
  | detour(job: Size, rows: Size)
  | compute(Operation, List<Argument>)

// `term` is the job's result, as seen from the row that it travels with.
pub data Job { action: Action, term: Term }

// A job comes after those that it needs. `outputs` has a job for each output.
pub data Plan { jobs: List<Job>, outputs: List<Size>, unused_inputs: Int }

// The jobs whose results it reads.
pub fn Job.needs(self) -> List<Size> {
  match @action {
    :input(_) | :constant => []
    :detour(job, _) => [job]
    :compute(_, arguments) => arguments.filter_map(argument => {
      :result(job) = argument else return none
      job
    })
  }
}

// The ages at which a step's value is needed, youngest first. A detour leads from each to the next.
data Demand { ages: List<Int> = [], jobs: List<Size> = [] }

type Planner { steps: read Steps, demands: List<Demand>, depths: List<Int>, jobs: List<Job> = [] }

pub fn plan(formulas: Formulas, strategy: Strategy) -> Plan {
  var planner = Planner {
    steps: formulas.steps,
    demands: find_demands(formulas, strategy),
    depths: find_depths(formulas.steps),
  }

  outputs = formulas.outputs.map(output => {
    index = step_of(output.term)
    planner.job_for(index, formulas.steps.list[index].reach)
  })

  unused_inputs = formulas.inputs.size - planner.jobs.count(job => job.action is :input(_))
  Plan { jobs: take planner.jobs, outputs, unused_inputs }
}

fn step_of(output: Term) -> Size {
  :step(index, _) = output else panic("an output mentions an input")
  index
}

fn find_demands(formulas: Formulas, strategy: Strategy) -> List<Demand> {
  var demands = List.filled(formulas.steps.list.size, Demand {})
  for output in formulas.outputs {
    index = step_of(output.term)
    demands[index].ages.push(formulas.steps.list[index].reach)
  }

  for index, step in reverse formulas.steps.list {
    first_needed = demands[index].ages.min() else continue
    age = if strategy == :late and step.rule is :word(_, _) { first_needed } else { step.reach }
    demands[index].ages.push(age)
    demands[index].ages.sort()
    demands[index].ages.dedup()

    :word(_, operands) = step.rule else continue
    for operand in operands {
      if operand is :step(source, offset) { demands[source].ages.push(age - offset) }
    }
  }

  demands
}

// The length of the longest chain of words that ends in each step.
fn find_depths(steps: Steps) -> List<Int> {
  var depths = List<Int>()
  for step in steps.list {
    depths.push(match step.rule {
      :input(_) => 0
      :word(_, [a, b, c]) => 1 + max(depth(depths, a), max(depth(depths, b), depth(depths, c)))
    })
  }

  depths
}

fn depth(depths: [Int], term: Term) -> Int {
  if term is :step(index, _) { depths[index] } else { 0 }
}

// Returns the job that gives a step's value at an age, and first adds any that are missing.
fn Planner.job_for(edit self, index: Size, age: Int) -> Size {
  position = @demands[index].ages.partition_point(other => other < age)
  for next in @demands[index].jobs.size..=position {
    next_age = @demands[index].ages[next]
    action: Action = match @demands[index].jobs.last() {
      some(younger) => :detour(younger, next_age - @demands[index].ages[next - 1])
      none => @action_for(index, next_age)
    }

    job = @add(action, :step(index, -next_age))
    @demands[index].jobs.push(job)
  }

  @demands[index].jobs[position]
}

fn Planner.action_for(edit self, index: Size, age: Int) -> Action {
  (operation, operands) = match @steps.list[index].rule {
    :input(input) => return :input(input)
    :word(word, terms) => (word, terms)
  }

  // Doing the deepest first leaves fewer values waiting.
  for operand in operands.sorted_by(term => -depth(@depths, term)) {
    if operand is :step(source, offset) { _ = @job_for(source, age - offset) }
  }

  var arguments = List<Argument>(), own_constant: i16? = none
  for i, operand in operands[..operation.operand_count] {
    // With its own constant as the condition, a `select` would have no route from one choice.
    is_condition = operation == :select and i == 0
    arguments.push(match operand {
      :step(source, offset) => :result(@job_for(source, age - offset))
      :constant(number)
          if i16.of(Int(number)) is some(small)
            and (own_constant else small) == small
            and not is_condition => {
        own_constant = small
        :constant(small)
      }
      :constant(_) => :result(@add(:constant, operand))
    })
  }

  :compute(operation, arguments)
}

fn Planner.add(edit self, take action: Action, term: Term) -> Size {
  @jobs.push(Job { action, term })
  @jobs.size - 1
}
