import ./units { max_time }

// Goes from one `next_time` to the next, as the kernel does, and returns the alarms that went off.
fn ring_until(edit timers: Timers, end: Micros) -> List<(Micros, AlarmNumber)> {
  var rung = List<(Micros, AlarmNumber)>(), now = timers.clock
  loop {
    while timers.pop_due(now, _ => {}) is some(number) { rung.push((now, number)) }
    if now == end { return rung }
    expect timers.next_time(end) > now
    now = timers.next_time(end)
  }
}

test "alarms go off by time and then by number" (alarms: List<(Micros, AlarmNumber)>) {
  var timers = Timers.new()
  for (time, number) in alarms { timers.add(time, number) }
  expect ring_until(edit timers, max_time) == alarms.sorted()
}

test "the wheel agrees with a sorted list as time passes" (steps: List<(u16, AlarmNumber, u16)>) {
  var timers = Timers.new(), pending = List<(Micros, AlarmNumber)>(), now = 0
  for (delay, number, pause) in steps {
    timers.add(now + delay, number)
    pending.push((now + delay, number))
    now += pause
    expect ring_until(edit timers, now) == pending.filter(alarm => alarm.0 <= now).sorted()
    pending.retain(alarm => alarm.0 > now)
  }
}

test "a crowd of alarms at one time all go off" {
  var timers = Timers.new()
  for number in 0..5000 { timers.add(70, number) }
  expect ring_until(edit timers, 100).size == 5000
}
