import ./observer { Delays }
import ./runs { migrations, simulated, stretches, two_dies, worked }

test "a task follows its pattern, and exits after a run that has no sleep" {
  expect worked("cores 1\ntask a run 1ms sleep 2ms run 3ms sleep 4ms") == [400_000]
  expect worked("cores 1\ntask a run 1ms sleep 2ms run 30ms") == [31_000]
  expect worked("cores 1\ntask a start 999ms run forever\ntask b start 2s run 1ms") == [1000, 0]
}

test "the seed decides the times that are drawn" {
  text = "cores 1\ntask a run 1ms..3ms sleep 1ms..3ms\nseed "
  expect worked(text + "1") == worked(text + "1")
  expect worked(text + "1") != worked(text + "2")
}

fn final_cores(text: Str) -> List<Core> { simulated(text).final_cores }

test "new tasks spread over the caches, within their permitted cores" {
  expect final_cores(two_dies + "task a count 4 run forever") == [0, 4, 2, 6]
  expect final_cores(two_dies + "task a count 4 cores 3,5 run forever") == [3, 5, 3, 5]
}

test "a new task takes an idle core even in a heavy group" {
  tasks =
    "task big on 0 weight 9000 run forever\ntask a cores 4 run forever\ntask b cores 1,4 run 1s"
  expect final_cores(two_dies + tasks) == [0, 4, 1]
}

// The sleeper wakes at 2 ms, to find that `busy` cores from 0 up have been taken meanwhile.
fn crowded_wake_up(busy: Int, extra: Str = "") -> Text {
  two_dies + """
    duration 3.5ms
    task sleeper on 0 {extra} run 1ms sleep 1ms run 1ms
    task hog count {busy} cores 0-{busy - 1} start 1.5ms run forever

    """
}

fn wake_up_moves(text: Str) -> List<(Core, Size)> {
  migrations(text).filter(move => move.reason == :wake_up).map(move => (move.to, move.refill))
}

test "a waking task takes the nearest idle core that it's permitted" {
  expect wake_up_moves(crowded_wake_up(1)) == [(1, 1)]
  expect wake_up_moves(crowded_wake_up(2)) == [(2, 21)]
  expect wake_up_moves(crowded_wake_up(1, "cores 0,3")) == [(3, 21)]
  expect wake_up_moves(crowded_wake_up(4)).is_empty()
  expect wake_up_moves(crowded_wake_up(4) + "wake anywhere") == [(4, 321)]
}

test "cold caches take time on the core, but none of the task's work" {
  run = simulated(crowded_wake_up(4) + "wake anywhere")
  expect run.usage[0] == Usage { worked: 2000, stalled: 321 }
  expect run.observed.delays[0] == Delays { migrations: 1 }
  expect (run.cores[4].worked, run.cores[4].stalled) == (1000, 321)
}

test "the longest times and the extreme weights fit" {
  run = simulated("""
    cores 2
    cache L1 per 1 refill 1000000s
    duration 1000000s
    tick 250000s
    task light on 0 weight 1 run forever
    task heavy on 0 weight 262144 start 1us run forever
    task late start 1000000s run 1us sleep 1000000s
    """)

  // The light task is hot at the first tick, and is pulled at the second, to stall for the rest.
  expect run.usage.map(usage => (usage.worked, usage.stalled))
    == [(1, 500_000_000_000), (999_999_999_999, 0), (0, 0)]
}

test "a machine may have no tasks" { expect stretches(two_dies).is_empty() }
