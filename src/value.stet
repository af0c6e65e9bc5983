// The tagged values that move through the grid.

must not panic

pub const max_magnitude = 2_147_483_647

// The range is symmetric, which leaves one 32-bit pattern free to mean "invalid". So a number and
// its validity bit fit in four bytes.
pub type Number = Int where -max_magnitude <= it <= max_magnitude

pub type Value = distinct i32

pub const invalid = Value(-2_147_483_648)

// Returns an invalid value if the number is out of range.
pub inline fn from_int(number: Int) -> Value {
  claim result.is_valid() == (-2_147_483_647 <= number <= 2_147_483_647)
  claim if result.is_valid() { Int(result) == number }

  if -max_magnitude <= number <= max_magnitude { Value(number) } else { invalid }
}

pub inline fn Value.is_valid(self) -> Bool { self != invalid }
