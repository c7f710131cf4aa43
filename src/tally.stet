// A count for each of 64 cores. Each binary digit of all the counts is kept in one word, so that
// changing any number of them takes a few steps. Cores are given as a word of a CoreSet.

const digit_count = 23  // enough to count the most tasks that there can be

pub type Tally { digits: [u64; digit_count] }

pub fn Tally.new() -> Tally { Tally { digits: [0; digit_count] } }

// No count may go above the most tasks that there can be.
pub fn Tally.increment(edit self, cores: u64) {
  var carry = cores, place = 0
  while carry != 0 {
    @digits[place] ^= carry
    carry &= ~@digits[place]
    place += 1
  }
}

// No count may go below zero.
pub fn Tally.decrement(edit self, cores: u64) {
  var borrow = cores, place = 0
  while borrow != 0 {
    @digits[place] ^= borrow
    borrow &= @digits[place]
    place += 1
  }
}

// Gives these cores the counts that they have in another tally.
pub fn Tally.copy_from(edit self, other: Tally, cores: u64) {
  for place in 0..digit_count {
    @digits[place] = (@digits[place] & ~cores) | (other.digits[place] & cores)
  }
}

// The cores whose counts aren't zero.
pub fn Tally.nonzero(self) -> u64 {
  var cores: u64 = 0
  for digit in @digits { cores |= digit }
  cores
}
