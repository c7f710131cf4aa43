import ./units { max_time }

// Goes from one `next_time` to the next, as the kernel does, and returns the alarms that went off.
fn ring_until(edit timers: Timers, start: Micros, end: Micros) -> List<(Micros, AlarmNumber)> {
  var rung = List<(Micros, AlarmNumber)>(), now = start
  while timers.next_time() <= end {
    expect timers.next_time() >= now
    now = timers.next_time()
    if timers.pop(_ => {}) is some(number) { rung.push((now, number)) }
  }

  rung
}

test "alarms go off by time and then by number" (alarms: List<(Micros, AlarmNumber)>) {
  var timers = Timers.new()
  for (time, number) in alarms { timers.add(0, time, number) }
  expect ring_until(edit timers, 0, max_time) == alarms.sorted()
}

test "the wheel agrees with a sorted list as time passes" (steps: List<(u16, AlarmNumber, u16)>) {
  var timers = Timers.new(), pending = List<(Micros, AlarmNumber)>(), now = 0
  for (delay, number, pause) in steps {
    timers.add(now, now + delay, number)
    pending.push((now + delay, number))
    now += pause
    expect ring_until(edit timers, now - pause, now)
      == pending.filter(alarm => alarm.0 <= now).sorted()
    pending.retain(alarm => alarm.0 > now)
  }
}

test "a crowd of alarms at one time all go off" {
  var timers = Timers.new()
  for number in 0..5000 { timers.add(0, 70, number) }
  expect ring_until(edit timers, 0, 100).size == 5000
}

test "alarms keep their order at the edges of the wheel and the calendar" {
  now = each(0, 63, 1023, 1024, 4095, 1_048_575)
  var timers = Timers.new(), alarms = List<(Micros, AlarmNumber)>()
  for edge in [1, 1024, 4032, 4096, 1_047_552, 1_048_576] {
    for number in reverse 0..9 { alarms.push((now + edge - 1 + number % 3, number)) }
  }

  for (time, number) in alarms { timers.add(now, time, number) }
  expect ring_until(edit timers, now, max_time) == alarms.sorted()
}
