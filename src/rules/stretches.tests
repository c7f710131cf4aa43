// When a stretch begins and ends, and what its cause is.
import server/scenarios
import ../main { expect_report }
import ../runs { left_behind, simulated, stretches, two_dies, worked }

test "idle cores aren't wasted while no work waits" {
  expect stretches(two_dies + "task a count 8 run 1ms..5ms sleep 1ms..5ms").is_empty()
}

test "a stretch lasts while the core idles and some task waits, and says if it could have helped" {
  text = """
    cores 130
    duration 3ms
    task first on 0 cores 0-69 run forever
    task second on 0 cores 0-69 start 1ms run forever
    task visitor on 129 start 1.5ms run 1ms
    """

  expect stretches(text) == [
    "1000-1500 pinned 129",
    "1000-3000 pinned 70-128",
    "1000-3000 unnoticed 1-69",
    "2500-3000 pinned 129",
  ]
  expect simulated(text).observed.fillable == 2000
}

test "the lines and the tables split a stretch where its cause changes" with scenarios {
  input = """
    cores 3
    cache L2 per 1 refill 1ms
    duration 6ms
    task brief on 1 run 1.1ms
    task old on 0 run forever
    task short on 0 start 1ms run 0.3ms
    task fresh count 2 on 2 start 1.2ms run forever
    """

  stdout = """
    1.000 to 1.200: core 2 idled while old waited on core 0 (unnoticed)
    1.100 to 1.300: core 1 idled while old waited on core 0 (cache-hot)
    4.000: fresh#1 moved from core 2 to core 1 (idle pull, refill 0.000, gap 2048.000 to 0.000)
    1.300 to 4.000: core 1 idled while fresh#1 waited on core 2 (unnoticed)

    Simulated 5 tasks on 3 cores for 6.000 ms.
    2 searches looked at 3 tasks, and at most 2 in one.

    Core time             ms  share
    working           13.900  77.2%
    refilling caches   0.000   0.0%
    idle               4.100  22.8%

    Idle while work waited                               ms  share
    pinned: no waiting task is permitted on it        0.000   0.0%
    unnoticed: the work came after it last looked     2.900  16.1%
    cache-hot: it left a task whose caches were warm  0.200   1.1%
    of which the waiting tasks could fill at most     3.000  16.7%

    Migrations      wake-up  idle pull  periodic pull
    within machine        0          1              0
    in all                0          1              0

    Task   count  worked  stalled  waited  longest wait  migrations
    brief      1   1.100    0.000   0.000         0.000           0
    old        1   5.700    0.000   0.300         0.300           0
    short      1   0.300    0.000   0.000         0.000           0
    fresh      2   6.800    0.000   2.800         2.800           1

    Core  worked  stalled  pinned  unnoticed  cache-hot  final load
    0      6.000    0.000   0.000      0.000      0.000    1024.000
    1      3.100    0.000   0.000      2.700      0.200    1024.000
    2      4.800    0.000   0.000      0.200      0.000    1024.000

    """

  expect_report(input, stdout, options: "--migrations --cores")
}

fn with_left_behind(core_count: Int, more_tasks: Str) -> Text {
  "cores {core_count}\ncache L2 per 1 refill 1ms\nduration 4ms\n{left_behind}{more_tasks}"
}

const fresh = "task fresh count 2 on 2 start 1.2ms run forever\n"

test "warm caches aren't blamed for work that came after the core looked" {
  text = with_left_behind(3, fresh)
  expect stretches(text)
    == ["1000-1200 unnoticed 2", "1100-1300 cache-hot 1", "1300-4000 unnoticed 1"]
  expect simulated(text).observed.wasted == [[0, 0, 0], [0, 2700, 200], [0, 200, 0]]
}

test "a cache-hot stretch lasts until the last task that was waiting has gone" {
  others = "task other on 3 run forever\ntask longer on 3 start 1ms run 0.8ms\n"
  text = with_left_behind(4, others + fresh)
  expect stretches(text)
    == ["1000-1200 unnoticed 2", "1100-1800 cache-hot 1", "1800-4000 unnoticed 1"]
  expect simulated(text).observed.wasted[1] == [0, 2200, 700]
}

test "a task that isn't permitted on the core doesn't keep its stretch cache-hot" {
  expect stretches(with_left_behind(4, fresh + "task stuck count 2 cores 3 run forever")) == [
    "0-1000 pinned 2",
    "1000-1200 unnoticed 2",
    "1100-1300 cache-hot 1",
    "1300-4000 unnoticed 1",
  ]
}

test "a cache-hot stretch gives way to a pinned one if the later work isn't permitted" {
  expect stretches(with_left_behind(3, "task stuck count 2 cores 2 start 1.2ms run forever"))
    == ["1000-1200 unnoticed 2", "1100-1300 cache-hot 1", "1300-4000 pinned 1"]
}

test "a task that's given a core and loses it in the same instant has had a break" {
  text = with_left_behind(2, "task next on 0 start 1.3ms run forever")
  expect stretches(text) == ["1100-1300 cache-hot 1", "1300-4000 unnoticed 1"]
  expect worked(text)[1] == 1000
}
