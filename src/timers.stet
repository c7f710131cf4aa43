// Numbered alarms, which go off in order of time and then of number. Each is packed into one word,
// so that the heap compares and moves as little as it can.
import ./units { Micros }

const number_bits = 22

pub type AlarmNumber = Int where 0 <= it < 1 << number_bits

pub type Timers { alarms: Heap<Int> = Heap() }

pub fn Timers.new() -> Timers { Timers {} }

pub fn Timers.add(edit self, time: Micros, number: AlarmNumber) {
  @alarms.push((time << number_bits) | number, (a, b) => a < b)
}

// The time of the next alarm, or `limit` if none comes before that.
pub fn Timers.next_time(self, limit: Micros) -> Micros {
  if @alarms.peek() is some(alarm) { min(alarm >> number_bits, limit) } else { limit }
}

pub fn Timers.pop_due(edit self, now: Micros) -> AlarmNumber? {
  alarm = try @alarms.peek()
  if alarm >> number_bits > now { return none }
  @alarms.pop((a, b) => a < b)
  alarm & ((1 << number_bits) - 1)
}

test "alarms go off by time and then by number" (alarms: List<(Micros, AlarmNumber)>) {
  var timers = Timers.new()
  for (time, number) in alarms { timers.add(time, number) }
  for (time, number) in alarms.sorted() {
    expect timers.next_time(time) == time
    if time > 0 { expect timers.pop_due(time - 1) is none }
    expect timers.pop_due(time) == number
  }
}
