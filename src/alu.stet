// What a cell can compute in one cycle.

must not panic

import ./value { Value }

// An operation's position here is its opcode, so add new ones at the end.
pub table Operation | operand_count: Size {
  hold              | 0
  pass              | 1
  add               | 2
  sub               | 2
  mul               | 2
  mac               | 3
  scale             | 2
  min               | 2
  max               | 2
  abs               | 1
  less              | 2
  select            | 3
}

// The coefficient of `scale` has this many binary places, so a 16-bit constant spans -2 to 2.
const fraction_bits = 14

// For `hold`, pass the cell's own value as `a`.
pub inline fn Operation.apply(self, a: Value, b: Value, c: Value) -> Value {
  // A result is valid exactly when the operands that it needs are valid and the answer fits.
  claim result.is_valid()
    == (needs_are_met(self, a, b, c)
      and -2_147_483_647 <= answer(self, Int(a), Int(b), Int(c)) <= 2_147_483_647)

  // A valid result is the true answer, and never one that wrapped around.
  claim if result.is_valid() { Int(result) == answer(self, Int(a), Int(b), Int(c)) }

  // Computing first, and choosing afterward, lets a loop of these be vectorized.
  computed = value.from_int(@compute(i32(a), i32(b), i32(c)))
  if @has_operands(a, b, c) { computed } else { value.invalid }
}

// Whether every operand that the operation needs is valid.
pub inline fn Operation.has_operands(self, a: Value, b: Value, c: Value) -> Bool {
  match self {
    :hold | :pass | :abs => a.is_valid()
    :add | :sub | :mul | :scale | :min | :max | :less => a.is_valid() & b.is_valid()
    :mac => a.is_valid() & b.is_valid() & c.is_valid()
    :select => a.is_valid() & (if a != 0 { b } else { c }).is_valid()
  }
}

inline fn Operation.compute(self, a: i32, b: i32, c: i32) -> Int {
  match self {
    :hold | :pass => a
    :add => Int(a) + b
    :sub => Int(a) - b
    :mul => Int(a) * b
    :mac => Int(a) * b + c
    :scale => (Int(a) * b + (1 << (fraction_bits - 1))) >> fraction_bits
    :min => min(a, b)
    :max => max(a, b)
    :abs => Int(a).abs()
    :less => Int(a < b)
    :select => if a != 0 { b } else { c }
  }
}

// An operation needs all of its operands, except that `select` doesn't need the one it passes over.
spec fn needs_are_met(operation: Operation, a: Value, b: Value, c: Value) -> Bool {
  needs_b = if operation == :select { a != 0 } else { operation.operand_count >= 2 }
  needs_c = if operation == :select { a == 0 } else { operation.operand_count >= 3 }
  a.is_valid() and (b.is_valid() or not needs_b) and (c.is_valid() or not needs_c)
}

// Each operation's meaning, in unbounded arithmetic.
spec fn answer(operation: Operation, a: Int, b: Int, c: Int) -> Int {
  match operation {
    :hold | :pass => a
    :add => a + b
    :sub => a - b
    :mul => a * b
    :mac => a * b + c
    :scale => (a * b + 8192).floor_div(16_384)
    :min => if a < b { a } else { b }
    :max => if a < b { b } else { a }
    :abs => if a < 0 { -a } else { a }
    :less => if a < b { 1 } else { 0 }
    :select => if a == 0 { c } else { b }
  }
}

// A missing sample never leaks into a valid result: whatever the missing operands should have been,
// the result would be the same.
pub proof fn gaps_never_leak(operation: Operation, seen: [Value; 3], actual: [Value; 3]) {
  require every i in 0..3 { seen[i] == actual[i] or not seen[i].is_valid() }

  claim if operation.apply(seen[0], seen[1], seen[2]).is_valid() {
    operation.apply(seen[0], seen[1], seen[2]) == operation.apply(actual[0], actual[1], actual[2])
  }
}
