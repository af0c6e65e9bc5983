test "the layout of a word, worked by hand" {
  expect parse("hold").encode() == 0
  expect parse("add west 5").encode() == 0x2460_0005
  expect parse("mac north -2 self").encode() == 0x5165_fffe
  expect parse("select east south -32768").encode() == 0xb236_8000
}

test "bits can be written in hexadecimal or binary" {
  text = each("0x24600005", " 0x2460_0005 ", "0b0010_0100_0110_0000_0000000000000101")
  expect parse(text).mnemonic() == "add west 5"
}

test "exactly the meaningful words are accepted, and each reads back from its mnemonic" {
  // There are 2 operations with one operand, 7 with two and 2 with three, and 6 sources. A constant
  // that isn't 0 rules out the words that choose only among the other 5.
  (constant, expected) =
    each((0, 1 + 2 * 6 + 7 * 36 + 2 * 216), (0x8001, 2 * (6 - 5) + 7 * (36 - 25) + 2 * (216 - 125)))

  var accepted = 0
  for fields in 0..65_536 {
    word = decode(u32(fields * 65_536 + constant)) else continue
    expect parse(word.mnemonic()) == word
    accepted += 1
  }

  expect accepted == expected
}

test "a word that means nothing is refused" {
  expect parse(each("0xc0000000", "0x17000000", "0x14100000", "0x14000001")) fails :bad_bits
  expect parse(each("0x114000000", "0x", "0b2", "014000000")) fails :bad_bits
  expect parse(each("", "divide west 2")) fails :unknown_operation
  expect parse(each("hold self", "add west", "mac 1 1 1 1")) fails :operand_count
  expect parse(each("pass up", "pass 32768", "pass constant", "pass unused")) fails :bad_operand
  expect parse("mac west 2 3") fails :two_constants
}
