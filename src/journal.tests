// A move is between two cores. Only a pull has a gap, and a task that wakes elsewhere has run.
fn possible(event: Event) -> Event? {
  match event {
    :woke_elsewhere(move) | :pulled(_, move) if move.from == move.to => none
    :woke_elsewhere(move) => {
      :woke_elsewhere(Move { ..move, reason: :wake_up, has_run: true, gap: 0, load: 0 })
    }
    :pulled(_, move) if move.reason == :wake_up => none
    else => event
  }
}

fn Journal.add(edit self, time: Micros, event: Event) {
  match event {
    :idled_or_resumed(core) => @add_idled_or_resumed(time, core)
    :began_wait(waiter, task, core) => @add_began_wait(time, waiter, task, core)
    :ended_wait(waiter) => @add_ended_wait(time, waiter)
    :left_hot_task(core) => @add_left_hot_task(time, core)
    :woke_elsewhere(move) => @add_wake_up(time, move.task, move.from, move.to)
    :pulled(waiter, move) => @add_pulled(time, waiter, move)
  }
}

test "events are replayed as they were added" (drawn: List<(Micros, Event)>) {
  events = drawn.filter_map(((time, event)) => possible(event).map(kept => (time, kept)))
  var journal = Journal.new(), replayed = List<(Micros, Event)>()
  for (time, event) in events { journal.add(time, event) }
  journal.replay((time, event) => replayed.push((time, event)))
  expect replayed == events
}

test "a wake-up is a move if its two cores differ in any bit" (
  time: Micros,
  task: TaskId,
  from: Core,
) {
  for to in [from] + List.filled_by(core_bits, place => Core(from ^ (1 << place))) {
    var journal = Journal.new(), replayed = List<(Micros, Event)>()
    journal.add_wake_up(time, task, from, to)
    journal.replay((when, event) => replayed.push((when, event)))
    move = Move { task, from, to, reason: :wake_up, has_run: true }
    expected: Event = if from == to { :idled_or_resumed(to) } else { :woke_elsewhere(move) }
    expect replayed == [(time, expected)]
  }
}
