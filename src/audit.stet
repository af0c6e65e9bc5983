// Checks that a configuration computes formulas, for every stream, by tracing each output back to
// the inputs. It knows nothing of how the layout was made, so only this has to be proved.

part proofs/audit

import ./config { Config }
import ./dataflow { Dataflow, Node, Operand, Slot, Tap }
import ./emulator
import ./formulas { Formulas }
import ./machine { Sample }
import ./steps {
  Steps, Term, initial_of, is_initial_before_the_stream, reaches_at_most, unused, value_at,
}
import ./value { Value }

// In rotation n, the node has to compute the term's value at row n.
data Duty { node: Node, term: Term }

type Duties = Map<Slot, Duty>

// Row n of the results has each output's value at row n, valid or not, whatever the samples are.
pub spec fn computes(flow: Dataflow, formulas: Formulas) -> Bool {
  flow.taps.size == formulas.outputs.size
    and every i, output in formulas.outputs { gives(flow, formulas.steps, i, output.term) }
}

spec fn gives(flow: Dataflow, steps: Steps, output: Int, term: Term) -> Bool {
  require 0 <= output < flow.taps.size

  every rows: [List<Sample>] {
    every row in 0..rows.size {
      emulator.result_of(flow, rows, output, row) == value_at(steps.list, rows, term, row)
    }
  }
}

pub fn passes(flow: Dataflow, formulas: Formulas) -> Bool {
  claim if result { computes(flow, formulas) }

  if flow.taps.size != formulas.outputs.size { return false }
  duties = trace_back(flow, formulas)
  for slot, duty in duties {
    if not is_kept(flow.config, formulas.steps, duties, slot, duty) { return false }
  }

  for i, tap in flow.taps {
    needed = term_behind(flow.config, tap, formulas.outputs[i].term)
    if duties.get(tap.source)?.term != needed { return false }
    proof output_gives_its_term(flow, formulas.steps, duties, i, formulas.outputs[i].term)
  }

  true
}

// Gives a duty to each node that an output depends on. If its readers disagree, one of them wins.
fn trace_back(flow: Dataflow, formulas: Formulas) -> Duties {
  claim every _, duty in result { dataflow.is_wired(flow.config, duty.node) }

  var nodes = Map<Slot, Node>()
  for group in flow.groups {
    invariant every _, node in nodes { dataflow.is_wired(flow.config, node) }

    for node in group.nodes { nodes[node.slot] = node }
  }

  var duties = Duties(), pending = List<(Slot, Term)>()
  for i, tap in flow.taps {
    pending.push((tap.source, term_behind(flow.config, tap, formulas.outputs[i].term)))
  }

  while pending.pop() is some((slot, term)) {
    invariant every _, duty in duties { dataflow.is_wired(flow.config, duty.node) }

    if duties.has(slot) { continue }
    duty = Duty { node: nodes[slot], term }
    duties[slot] = duty
    needs = duty.needs(formulas.steps) else continue
    for i, operand in duty.node.operands {
      if operand is :computed(source) {
        pending.push((source, term_when_computed(flow.config, source, needs[i])))
      }
    }
  }

  duties
}

// What a slot has to compute for its reader to see `term`, which may be in the next rotation.
fn term_when_computed(config: Config, source: Slot, term: Term) -> Term {
  term.later(Int(source.phase == config.period - 1))
}

// What the slot behind a port has to compute for the output to be `term`.
fn term_behind(config: Config, tap: Tap, term: Term) -> Term {
  term_when_computed(config, tap.source, term.later(-(tap.delay / config.period)))
}

// The terms that its operands have to be, or none if it has the wrong operation.
fn Duty.needs(self, steps: Steps) -> [Term; 3]? {
  if @node.operation is :hold | :pass { return [@term, unused, unused] }
  :step(index, offset) = @term else return none
  :word(operation, [a, b, c]) = steps.list[index].rule else return none
  if operation != @node.operation { return none }
  [a.later(offset), b.later(offset), c.later(offset)]
}

// Whether a node does its duty, provided that those it reads do theirs.
fn is_kept(config: Config, steps: Steps, duties: Duties, slot: Slot, duty: Duty) -> Bool {
  claim if result { follows_from_sources(config, steps, duties, slot, duty) }

  needs = duty.needs(steps) else return false
  duty.node.slot == slot
    and (slot.phase < config.period - 1 or starts_right(config, steps, duty))
    and supplies(config, steps, duties, duty.node.operands[0], needs[0])
    and supplies(config, steps, duties, duty.node.operands[1], needs[1])
    and supplies(config, steps, duties, duty.node.operands[2], needs[2])
}

// A cell's start stands for what its last phase computed in the rotation before the first.
fn starts_right(config: Config, steps: Steps, duty: Duty) -> Bool {
  if steps.reach(duty.term) is some(reach) and reach > 0 { return false }
  config.cells[duty.node.slot.cell].start == steps.initial(duty.term)
}

fn supplies(config: Config, steps: Steps, duties: Duties, operand: Operand, term: Term) -> Bool {
  claim if result {
    every rows: [List<Sample>] {
      every rotation: Int {
        promised(config, steps, duties, rows, operand, rotation)
          == value_at(steps.list, rows, term, rotation)
      }
    }
  }

  match operand {
    :fixed(constant) => term == :constant(constant)
    :input(input) => term is :step(index, 0) and steps.list[index].rule == :input(input)
    :computed(source) => duties.get(source)?.term == term_when_computed(config, source, term)
  }
}
