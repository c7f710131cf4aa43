import ./observer { Delays }
import ./runs { migrations, moves, queue_sizes, roamer, simulated, stretches, two_dies, worked }

test "a task follows its pattern, and exits after a run that has no sleep" {
  expect worked("cores 1\ntask a run 1ms sleep 2ms run 3ms sleep 4ms") == [400_000]
  expect worked("cores 1\ntask a run 1ms sleep 2ms run 30ms") == [31_000]
  expect worked("cores 1\ntask a start 999ms run forever\ntask b start 2s run 1ms") == [1000, 0]
}

test "the seed decides the times that are drawn" {
  text = "cores 1\ntask a run 1ms..3ms sleep 1ms..3ms\nseed "
  expect worked(text + "1") == worked(text + "1")
  expect worked(text + "1") != worked(text + "2")
}

fn final_cores(text: Str) -> List<Core> { simulated(text).final_cores }

test "new tasks spread over the caches, within their permitted cores" {
  expect final_cores(two_dies + "task a count 4 run forever") == [0, 4, 2, 6]
  expect final_cores(two_dies + "task a count 4 cores 3,5 run forever") == [3, 5, 3, 5]
}

test "a new task takes an idle core even in a heavy group" {
  tasks =
    "task big on 0 weight 9000 run forever\ntask a cores 4 run forever\ntask b cores 1,4 run 1s"
  expect final_cores(two_dies + tasks) == [0, 4, 1]
}

// The sleeper wakes at 2 ms, to find that `busy` cores from 0 up have been taken meanwhile.
fn crowded_wake_up(busy: Int, extra: Str = "") -> Text {
  two_dies + """
    duration 3.5ms
    task sleeper on 0 {extra} run 1ms sleep 1ms run 1ms
    task hog count {busy} cores 0-{busy - 1} start 1.5ms run forever

    """
}

fn wake_up_moves(text: Str) -> List<(Core, Size)> {
  migrations(text).filter(move => move.reason == :wake_up).map(move => (move.to, move.refill))
}

test "a waking task takes the nearest idle core that it's permitted" {
  expect wake_up_moves(crowded_wake_up(1)) == [(1, 1)]
  expect wake_up_moves(crowded_wake_up(2)) == [(2, 21)]
  expect wake_up_moves(crowded_wake_up(1, "cores 0,3")) == [(3, 21)]
  expect wake_up_moves(crowded_wake_up(4)).is_empty()
  expect wake_up_moves(crowded_wake_up(4) + "wake anywhere") == [(4, 321)]
}

test "cold caches take time on the core, but none of the task's work" {
  run = simulated(crowded_wake_up(4) + "wake anywhere")
  expect run.usage[0] == Usage { worked: 2000, stalled: 321 }
  expect run.observed.delays[0] == Delays { migrations: 1 }
  expect (run.cores[4].worked, run.cores[4].stalled) == (1000, 321)
}

test "idle cores aren't wasted while no work waits" {
  expect stretches(two_dies + "task a count 8 run 1ms..5ms sleep 1ms..5ms").is_empty()
}

test "a stretch lasts while the core idles and some task waits, and says if it could have helped" {
  text = """
    cores 130
    duration 3ms
    task first on 0 cores 0-69 run forever
    task second on 0 cores 0-69 start 1ms run forever
    task visitor on 129 start 1.5ms run 1ms
    """

  expect stretches(text) == [
    "1000-1500 pinned 129",
    "1000-3000 pinned 70-128",
    "1000-3000 unnoticed 1-69",
    "2500-3000 pinned 129",
  ]
  expect simulated(text).observed.fillable == 2000
}

test "the nearest idle cores pull first, at a tick" {
  text = two_dies + "task a count 3 on 5 start 1ms run forever"
  expect moves(text) == [(4000, 5, 4), (4000, 5, 6)]
  expect stretches(text) == ["1000-4000 unnoticed 0-4,6-7"]
}

test "a core pulls as soon as it runs out of work, from the busiest group" {
  tasks = """
    duration 2ms
    task brief on 0 run 1ms
    task few count 2 on 2 start 1us run forever
    task many count 3 on 3 start 1us run forever
    task far count 9 on 7 start 1us run forever
    """

  expect moves(two_dies + tasks) == [(1000, 3, 0)]
}

test "an idle core leaves a hot task for one tick, and then takes it and pays" {
  text = """
    cores 2
    cache L2 per 1 refill 20ms
    task a on 0 run forever
    task b on 0 start 1ms run forever
    """

  expect stretches(text) == ["1000-4000 unnoticed 1", "4000-8000 cache-hot 1"]
  expect moves(text) == [(8000, 0, 1)]
  expect simulated(text).cores[1].stalled == 20_000
}

// Core 1 runs out of work at 1.1 ms, and leaves old because it's hot. At 1.3 ms, old runs again.
const left_behind = """
  task brief on 1 run 1.1ms
  task old on 0 run forever
  task short on 0 start 1ms run 0.3ms

  """

fn with_left_behind(core_count: Int, more_tasks: Str) -> Text {
  "cores {core_count}\ncache L2 per 1 refill 1ms\nduration 4ms\n{left_behind}{more_tasks}"
}

const fresh = "task fresh count 2 on 2 start 1.2ms run forever\n"

test "warm caches aren't blamed for work that came after the core looked" {
  text = with_left_behind(3, fresh)
  expect stretches(text)
    == ["1000-1200 unnoticed 2", "1100-1300 cache-hot 1", "1300-4000 unnoticed 1"]
  expect simulated(text).observed.wasted == [[0, 0, 0], [0, 2700, 200], [0, 200, 0]]
}

test "a cache-hot stretch lasts until the last task that was waiting has gone" {
  others = "task other on 3 run forever\ntask longer on 3 start 1ms run 0.8ms\n"
  text = with_left_behind(4, others + fresh)
  expect stretches(text)
    == ["1000-1200 unnoticed 2", "1100-1800 cache-hot 1", "1800-4000 unnoticed 1"]
  expect simulated(text).observed.wasted[1] == [0, 2200, 700]
}

test "a task that isn't permitted on the core doesn't keep its stretch cache-hot" {
  expect stretches(with_left_behind(4, fresh + "task stuck count 2 cores 3 run forever")) == [
    "0-1000 pinned 2",
    "1000-1200 unnoticed 2",
    "1100-1300 cache-hot 1",
    "1300-4000 unnoticed 1",
  ]
}

test "a cache-hot stretch gives way to a pinned one if the later work isn't permitted" {
  expect stretches(with_left_behind(3, "task stuck count 2 cores 2 start 1.2ms run forever"))
    == ["1000-1200 unnoticed 2", "1100-1300 cache-hot 1", "1300-4000 pinned 1"]
}

test "a task that's given a core and loses it in the same instant has had a break" {
  text = with_left_behind(2, "task next on 0 start 1.3ms run forever")
  expect stretches(text) == ["1100-1300 cache-hot 1", "1300-4000 unnoticed 1"]
  expect worked(text)[1] == 1000
}

test "a core that left a hot task takes one at the tick, though its stretch is now unnoticed" {
  text = "cores 3\ncache L2 per 1 refill 5ms\nduration 6ms\n" + left_behind + """
    task hog on 2 run forever
    task late on 2 cores 2 start 1.2ms run forever
    """

  expect stretches(text) == ["1100-1300 cache-hot 1", "1300-4000 unnoticed 1"]
  expect migrations(text).map(move => (move.time, move.task, move.to, move.refill))
    == [(4000, 3, 1, 5000)]
}

test "an idle core finds the one task that it may run among thousands, in a few looks" {
  run = simulated("""
    cores 3
    duration 1ms
    task crowd count 2000 cores 0 run forever
    task others count 1000 cores 1 run forever
    task needle on 1 cores 1-2 run forever
    {roamer}
    """)

  expect run.usage[2].worked == 1000
  expect run.search_counts == SearchCounts { searches: 1, examined: 33, most_examined: 33 }
}

test "busy cores spread a pile of tasks over the whole machine, and then leave them" {
  text = two_dies + "task a count 24 on 0 run forever"
  expect queue_sizes(text) == List.filled(8, 3)
  expect migrations(text).all(move => move.time < 200_000)
}

test "groups within 17% of each other are left alone" {
  text = two_dies + "task a count 32 on 0 run forever"
  expect queue_sizes(text) == [4, 4, 5, 4, 4, 3, 4, 4]  // The dies have 17 and 15.
  expect migrations(text).all(move => move.time < 200_000)
}

test "queues are balanced by load, and not by their number of tasks" {
  expect queue_sizes(
    "cores 2\ntask big on 0 weight 4096 run forever\ntask a count 4 on 0 run forever"
  ).sorted() == [1, 4]
}

test "an odd task isn't passed back and forth" {
  text = two_dies + "task a count 9 run 40ms..50ms sleep 1us..200us"
  expect migrations(text).all(move => move.reason != :periodic)
}

test "a heavy queue of pinned tasks doesn't hide the queue that can give" {
  text = """
    cores 3
    task crowd count 100 cores 0 run forever
    task a count 7 cores 1-2 on 1 run forever
    task b cores 2 run forever
    {roamer}
    """

  expect queue_sizes(text) == [100, 4, 4]
}

test "a heavy task doesn't keep its neighbors from taking work" {
  run = simulated("""
    cores 8
    cache L2 per 2 refill 20us
    cache L3 per 4 refill 200us
    task big weight 88761 run forever
    task w count 70 run forever
    """)

  expect run.queue_sizes == [1, 7, 7, 7, 12, 13, 12, 12]
  expect run.search_counts == SearchCounts { searches: 22, examined: 252, most_examined: 16 }
  expect run.migrations.map(move => move.reason) == List.filled(38, Reason.periodic)
}

test "a queue in a lighter group needs over twice the load, and exactly twice isn't enough" {
  run = simulated("""
    cores 4
    cache L2 per 2 refill 20us
    duration 60ms
    task big weight 16384 cores 3 run forever
    task a count 4 on 0 run forever
    task b count 4 on 1 run forever
    task c count 2 on 2 run forever
    task late on 0 start 30ms run forever
    """)

  expect run.migrations.map(move => (move.time, move.task, move.from, move.to, move.refill))
    == [(40_000, 1, 0, 2, 20)]
  expect run.queue_sizes == [4, 4, 3, 1]
  expect run.search_counts == SearchCounts { searches: 2, examined: 8, most_examined: 4 }
}

test "no try at random follows a search of a lighter group, so pinned tasks there hide the rest" {
  run = simulated("""
    cores 4
    cache L2 per 2 refill 20us
    task big weight 262144 cores 3 run forever
    task stuck count 10 cores 0 run forever
    task free count 9 cores 1-2 on 1 run forever
    task lucky cores 2 run forever
    {roamer}
    """)

  expect run.queue_sizes == [10, 9, 1, 1]

  // Core 2 has a turn at every fourth tick.
  expect run.search_counts == SearchCounts { searches: 62, examined: 62 * 9, most_examined: 9 }
}

test "tasks that have just woken have their old loads, so a core with 200 pulls from one with 8" {
  run = simulated("""
    cores 2
    duration 1030ms
    task herd count 200 cores 0 run 1us sleep 1s run 50ms
    task hog count 8 on 1 start 1001ms run forever
    """)

  expect run.migrations.map(move => (move.time, move.from, move.to))
    == List.filled(4, (1_008_000, 1, 0))
  expect (run.migrations[0].gap / 1024, run.migrations[3].gap_after() / 1024) == (7949, 402)
  expect run.queue_sizes == [204, 4]
}

test "periodic balancing never takes a hot task" {
  text = """
    cores 2
    task a on 1 run forever
    task b on 0 run forever
    task c count 2 on 0 start 4.1ms run forever

    """

  expect moves(text + "cache L2 per 1 refill 1ms") == [(12_000, 0, 1)]
  expect moves(text + "cache L2 per 1 refill 1s").is_empty()
}

// Core 1 passes over a, b and c at 3.8 ms. They're all still hot at the tick, when it's given work.
const hot_queue = """
  cores 2
  cache L2 per 1 refill 1ms
  duration 5ms
  task brief on 1 run 3.8ms
  task a on 0 run forever
  task b on 0 start 3.1ms run forever
  task c on 0 start 3.3ms run forever
  task d on 0 start 3.5ms run forever

  """

test "a core that has just pulled one hot task is busy, and takes no second" {
  expect migrations(hot_queue).map(move => (move.time, move.task, move.reason))
    == [(4000, 2, :idle_pull)]
  expect worked(hot_queue) == [3800, 3100, 200, 1200, 500]
}

test "a core that passed over hot tasks takes none once a task has started on it" {
  text = hot_queue + "task newcomer on 1 start 4ms run forever"
  expect moves(text).is_empty()
  expect stretches(text) == ["3800-4000 cache-hot 1"]
  expect worked(text) == [3800, 3100, 1200, 200, 500, 1000]
}

test "the longest times and the extreme weights fit" {
  run = simulated("""
    cores 2
    cache L1 per 1 refill 1000000s
    duration 1000000s
    tick 250000s
    task light on 0 weight 1 run forever
    task heavy on 0 weight 262144 start 1us run forever
    task late start 1000000s run 1us sleep 1000000s
    """)

  // The light task is hot at the first tick, and is pulled at the second, to stall for the rest.
  expect run.usage.map(usage => (usage.worked, usage.stalled))
    == [(1, 500_000_000_000), (999_999_999_999, 0), (0, 0)]
}

test "a machine may have no tasks" { expect stretches(two_dies).is_empty() }
