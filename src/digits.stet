// Writes numbers into a buffer a word at a time. Each function takes the position to write at, and
// returns the one after its text. It may spoil up to 8 bytes beyond that.

// The three digits of each number below 1,000, with the first in the lowest byte.
const triples: List<u32> = List.filled_by(1000, n => u32(n.zero_pad(3).bytes.load_le64_padded()))

pub inline fn put_text(edit out: [u8], at: Size, text: [u8]) -> Size {
  out[at..at + text.size].copy_from(text)
  at + text.size
}

pub inline fn put_number(edit out: [u8], at: Size, number: u64) -> Size {
  if number >= 1_000_000 { return put_long_number(edit out, at, number) }
  digits = u64(triples[Int(number / 1000)]) | (u64(triples[Int(number % 1000)]) << 24)
  zeros = ((digits & 0x0f_0f0f_0f0f) | (1 << 40)).trailing_zeros() >> 3  // all but the last count
  out.store_le64(at, digits >> (8 * zeros))
  at + 6 - zeros
}

fn put_long_number(edit out: [u8], at: Size, number: u64) -> Size {
  end = put_number(edit out, at, number / 1000)
  out.store_le32(end, triples[Int(number % 1000)])
  end + 3
}

// Writes 1234 as 1.234.
pub inline fn put_thousandths(edit out: [u8], at: Size, number: u64) -> Size {
  end = put_number(edit out, at, number / 1000)
  out.store_le32(end, (triples[Int(number % 1000)] << 8) | u32('.'))
  end + 4
}

test "numbers of every length read as they do in a string" (bits: u64, shift: u8) {
  power = u64(10).pow(Int(shift) % 20)
  for number in [bits >> (Int(shift) % 64), power - 1, power] {
    var out = List.filled(60, u8(0))
    var at = put_number(edit out, 0, number)
    at = put_text(edit out, at, " ")
    at = put_thousandths(edit out, at, number)
    expect out[..at].utf8() == "{number} {number / 1000}.{(number % 1000).zero_pad(3)}"
  }
}
