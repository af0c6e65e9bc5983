// Configuration words, in binary and as text.
//
// A word has 32 bits, and reads in hexadecimal as 0xOABCKKKK: the operation O, the sources A, B
// and C of its operands, and a signed constant K. A field that the word doesn't use has to be 0.

import ./alu { Operation }

// A source's position here is its code.
pub table Source | mnemonic: Str {
  unused         | ""
  north          | "north"
  east           | "east"
  south          | "south"
  west           | "west"
  own            | "self"
  constant       | ""
}

pub type Word {
  pub readonly operation: Operation,
  pub readonly sources: [Source; 3],
  pub readonly constant: i16,
} where is_well_formed(operation, sources, constant)

pub table WordError | message: Str {
  bad_bits          | "these bits aren't a configuration word"
  unknown_operation | "there's no such operation"
  operand_count     | "the operation takes another number of operands"
  bad_operand       | "an operand is north, east, south, west, self or -32768 to 32767"
  two_constants     | "a word has room for only one constant"
}

fn is_well_formed(operation: Operation, sources: [Source; 3], constant: i16) -> Bool {
  (sources[0] != :unused) == (operation.operand_count >= 1)
    and (sources[1] != :unused) == (operation.operand_count >= 2)
    and (sources[2] != :unused) == (operation.operand_count >= 3)
    and (constant == 0 or sources.has(:constant))
}

pub fn Word.encode(self) -> u32 {
  // No word changes its meaning on the way to binary and back.
  claim decode(result) == self

  (u32(Int(@operation)) << 28)
    | (u32(Int(@sources[0])) << 24)
    | (u32(Int(@sources[1])) << 20)
    | (u32(Int(@sources[2])) << 16)
    | u32(u16.wrap(@constant))
}

pub fn decode(bits: u32) -> Word? {
  operation = try Operation.all.get(bits >> 28)
  sources = [
    try Source.all.get((bits >> 24) & 15),
    try Source.all.get((bits >> 20) & 15),
    try Source.all.get((bits >> 16) & 15),
  ]
  constant = i16.wrap(bits)
  if not is_well_formed(operation, sources, constant) { return none }
  Word { operation, sources, constant }
}

// Every bit counts, so no two patterns mean the same word.
pub proof fn no_bit_is_ignored(bits: u32) {
  claim if decode(bits) is some(word) { word.encode() == bits }
}

// Reads a word's bits, such as "0x24600005" or "0b0010_0100…", or its mnemonic, "add west 5".
pub fn parse(text: Str) -> Word {
  fields = text.words().list()
  match fields {
    [number] if number.starts_with("0") => {
      bits = parse_bits(number) else fail WordError.bad_bits
      decode(bits) else fail WordError.bad_bits
    }
    [name, ..] => assemble(name, fields[1..])
    [] => fail WordError.unknown_operation
  }
}

fn parse_bits(text: Str) -> u32? {
  (prefix, radix) = if text.starts_with("0b") { ("0b", 2) } else { ("0x", 16) }
  digits = try text.strip_prefix(prefix)
  u32.of(try digits.replace("_", "").parse_digits(radix))
}

fn assemble(name: Str, operands: [Str]) -> Word {
  operation = Operation.from_name(name) else fail WordError.unknown_operation
  if operands.size != operation.operand_count { fail WordError.operand_count }

  var sources = [Source.unused; 3], constant: i16? = none
  for i, operand in operands {
    if Source.all.first_where(source => source.mnemonic == operand) is some(source) {
      sources[i] = source
    } else {
      number =
        i16.of(operand.to_int() else fail WordError.bad_operand) else fail WordError.bad_operand
      if constant is some(earlier) and earlier != number { fail WordError.two_constants }
      sources[i] = :constant
      constant = number
    }
  }

  Word { operation, sources, constant: constant else 0 }
}

pub fn Word.mnemonic(self) -> Text {
  var text = "{@operation.name}"
  for source in @sources[..@operation.operand_count] {
    text.add(if source == :constant { " {@constant}" } else { " {source.mnemonic}" })
  }

  text
}
