// Why the wheel's first alarm is one that it holds, and how its counts change.
part of timers

proof fn Wheel.differs_at(self, was: Wheel, slot: Int, number: AlarmNumber) {
  require 0 <= slot < wheel_slots
  require every other in 0..wheel_slots {
    other == slot
      or alarm_in(@occupied, @numbers, other) == alarm_in(was.occupied, was.numbers, other)
  }

  claim @count(number) - Int(alarm_in(@occupied, @numbers, slot) == number)
    == was.count(number) - Int(alarm_in(was.occupied, was.numbers, slot) == number)

  sum_differs_at(
    range_list(0, wheel_slots),
    slot,
    each => Int(alarm_in(@occupied, @numbers, each) == number),
    each => Int(alarm_in(was.occupied, was.numbers, each) == number),
  )
}

proof fn finds_next_bit(bits: u64, start: Micros) {
  require bits != 0
  claim has_bit_at(bits, (start + bits.rotate_right(start & 63).trailing_zeros()) & 63) by bits
}
