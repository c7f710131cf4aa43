// A move is between two cores, and only a pull has a gap.
fn possible(event: Event) -> Event? {
  match event {
    :woke_elsewhere(move) | :pulled(_, move) if move.from == move.to => none
    :woke_elsewhere(move) => :woke_elsewhere(Move { ..move, reason: :wake_up, gap: 0, load: 0 })
    :pulled(_, move) if move.reason == :wake_up => none
    else => event
  }
}

test "events are replayed as they were added" (drawn: List<(Micros, Event)>) {
  events = drawn.filter_map(((time, event)) => possible(event).map(kept => (time, kept)))
  var journal = Journal.new(), replayed = List<(Micros, Event)>()
  for (time, event) in events { journal.add(time, event) }
  journal.replay((time, event) => replayed.push((time, event)))
  expect replayed == events
}

test "a wake-up is a move if its two cores differ in any bit" (
  time: Micros,
  task: TaskId,
  from: Core,
) {
  for to in [from] + List.filled_by(13, place => Core(from ^ (1 << place))) {
    var journal = Journal.new(), replayed = List<(Micros, Event)>()
    journal.add_wake_up(time, task, from, to)
    journal.replay((when, event) => replayed.push((when, event)))
    move = Move { task, from, to, reason: :wake_up, has_run: true }
    expected: Event = if from == to { :idled_or_resumed(to) } else { :woke_elsewhere(move) }
    expect replayed == [(time, expected)]
  }
}
