// A move is between two cores, and only a pull has a gap.
fn possible(event: Event) -> Event? {
  match event {
    :woke_elsewhere(move) | :pulled(_, move) if move.from == move.to => none
    :woke_elsewhere(move) => :woke_elsewhere(Move { ..move, reason: :wake_up, gap: 0, load: 0 })
    :pulled(_, move) if move.reason == :wake_up => none
    else => event
  }
}

test "events are replayed as they were added" (drawn: List<(Micros, Event)>) {
  events = drawn.filter_map(((time, event)) => possible(event).map(kept => (time, kept)))
  var journal = Journal.new(), replayed = List<(Micros, Event)>()
  for (time, event) in events { journal.add(time, event) }
  journal.replay((time, event) => replayed.push((time, event)))
  expect replayed == events
}
