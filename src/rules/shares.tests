// How the tasks on one core share it. src/fairness.tests checks two tasks' shares at every moment.
import ../runs { simulated, worked }

test "a core is shared by weight, and the rest of the time is spent waiting" {
  run = simulated("cores 1\ntask a weight 400 run forever\ntask b weight 100 run forever")
  expect run.usage.map(usage => usage.worked) == [800_000, 200_000]
  expect run.observed.delays.map(delays => (delays.waited, delays.longest_wait))
    == [(200_000, 4000), (800_000, 16_000)]
}

test "a task that sleeps a lot runs as soon as it wakes" {
  run = simulated("cores 1\ntask hog run forever\ntask keys start 10ms run 1ms sleep 9ms")
  expect run.usage[1].worked == 99_000 and run.observed.delays[1].waited == 0
}

test "brief naps neither win nor lose a task its share" {
  shares = worked("cores 1\ntask hog run forever\ntask napper run 1ms sleep 1us")
  expect (shares[0] - shares[1]).abs() <= 8000
}

// Each workload's time spent working, its time spent waiting, and its longest wait.
fn task_times(text: Str) -> List<(Int, Int, Int)> {
  run = simulated(text)
  List.filled_by(run.usage.size, index => {
    delays = run.observed.delays[index]
    (run.usage[index].worked, delays.waited, delays.longest_wait)
  })
}

test "a heavy task never waits for a light one that gets its share while the heavy one sleeps" {
  text = """
    cores 1
    duration 10s
    task build weight {each(1024, 262_144)} run 1ms..20ms sleep 100us..3ms
    task batch weight 15 run forever
    """

  expect task_times(text) == [(8_660_157, 0, 0), (1_339_843, 8_660_157, 19_994)]
}

test "a brief sleep doesn't cost a heavy task its share" {
  text = "cores 1\nduration 10s\ntask heavy run 10ms sleep 1us\ntask light weight 1 run forever"
  expect task_times(text) == [(9_991_001, 8000, 4000), (8999, 9_991_001, 10_000)]
}

test "the task that would be furthest behind after a tick runs first" {
  text = "cores 1\nduration 28ms\ntask light run forever\ntask heavy weight 4096 run forever"
  expect task_times(text) == [(4000, 24_000, 16_000), (24_000, 4000, 4000)]
}

test "a light task that waits doesn't hold the floor back for a newcomer" {
  text = """
    cores 1
    duration 120ms
    task batch weight 16 run forever
    task first run forever
    task late start 100ms run forever
    """

  expect task_times(text) == [(0, 120_000, 120_000), (108_000, 12_000, 8000), (12_000, 8000, 8000)]
}

test "each light task may spend its saved tick ahead of a heavy one" {
  text = """
    cores 1
    duration 5.1s
    task heavy run forever
    task light count 10 weight 1 start 5s run forever
    """

  expect task_times(text)[0] == (5_060_000, 40_000, 40_000)
}

test "with a third task, a heavy one can lose out at every wake-up" {
  text = """
    cores 1
    duration 10s
    task build run 3ms sleep 200us
    task audio weight {each(4096, 262_144)} run 100us sleep 100us

    """

  expect task_times(text)[1] == (5_000_000, 0, 0)
  expect task_times(text + "task batch weight 15 run forever")[1] == (2_253_200, 5_493_600, 3000)
}

test "virtual time is rounded down, so close weights tie if they're charged every microsecond" {
  text = "cores 1\ntask a weight 250000 run 1us sleep 1us\ntask b weight 262144 run forever"
  expect worked(text) == [498_000, 502_000]  // b's share is 511,856.
}

test "the latest deadline fits, after the longest run at the least weight" {
  text = """
    cores 1
    duration 1000000s
    tick 1000000s
    task light count 2 weight 1 run forever
    task heavy weight 262144 start 999999999999us run forever
    """

  expect worked(text) == [999_999_999_999, 1]
}
