// A run of bits in a word. A layout names each field once, and puts it just above the one before,
// so that none overlap. As a constant, one that doesn't fit in the word stops the build.

pub type BitField { start: Size, width: Size } where 1 <= width < 64, start + width <= 64

pub fn BitField.lowest(width: Size) -> BitField { BitField { start: 0, width } }

pub fn BitField.above(below: BitField, width: Size) -> BitField {
  BitField { start: below.start + below.width, width }
}

// A word with this value in the field, and zeros elsewhere.
pub inline fn BitField.pack(self, value: Int) -> u64 {
  require 0 <= value <= @mask()

  u64(value) << @start
}

pub inline fn BitField.unpack(self, word: u64) -> Int { Int((word >> @start) & u64(@mask())) }

inline fn BitField.mask(self) -> Int { Int.max_value() >> (63 - @width) }

test "fields that fill a word each keep their own value" (low: u8, middle: u32, high: u32) {
  first = BitField.lowest(8)
  second = BitField.above(first, 32)
  third = BitField.above(second, 24)
  word = first.pack(low) | second.pack(middle) | third.pack(high >> 8)
  expect (first.unpack(word), second.unpack(word), third.unpack(word))
    == (Int(low), Int(middle), Int(high >> 8))
}
