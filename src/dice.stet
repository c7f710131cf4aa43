// Draws the same times as a Span does, with no branch that's hard to guess.
import random
import ./scenario { Span }
import ./units { Micros, max_time }

type Sides = u64 where it <= max_time + 1

// With no sides, the time is fixed, and no random number is used.
pub type Dice { least: Micros, sides: Sides }

// If nothing depends on a generator's later numbers, a fixed time can be drawn like any other.
pub fn Dice.new(span: Span, may_waste_numbers: Bool) -> Dice {
  sides = if span.is_fixed() and not may_waste_numbers { 0 } else { span.most - span.least + 1 }
  Dice { least: span.least, sides: u64(sides) }
}

pub inline fn Dice.draw(self, edit rng: random.Rng) -> Micros {
  if @sides == 0 { return @least }
  number = rng.next()
  if number *% @sides < @sides { return @draw_fairly(number, edit rng) }
  @least + Int(number.mul_high(@sides))
}

// Passes over the few numbers that would make some times likelier than others.
fn Dice.draw_fairly(self, first: u64, edit rng: random.Rng) -> Micros {
  var number = first
  while number *% @sides < (0 -% @sides) % @sides { number = rng.next() }
  @least + Int(number.mul_high(@sides))
}

test "draws what its span does" (span: Span, seed: Int) {
  var rng = random.new(seed), model = random.new(seed)
  expect Dice.new(span, may_waste_numbers: false).draw(edit rng) == span.draw(edit model)
  expect rng.next() == model.next()
  expect Dice.new(span, may_waste_numbers: true).draw(edit rng) == span.draw(edit model)
}

test "passes over the numbers that its span does" {
  span = Span { least: 1, most: 999_999_000_000 }

  // The second only just isn't passed over.
  (seed, numbers_used) = each((12474154, 2), (51888144, 1))
  var rng = random.new(seed), model = random.new(seed), counter = random.new(seed)
  expect Dice.new(span, may_waste_numbers: false).draw(edit rng) == span.draw(edit model)
  for _ in 0..numbers_used { _ = counter.next() }
  expect rng.next() == counter.next()
}
