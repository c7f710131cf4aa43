// Which queue an idle or a busy core pulls from, and how much it takes.
import server/scenarios
import ../journal { Reason }
import ../kernel { SearchCounts }
import ../main { expect_report }
import ../runs { migrations, moves, queue_sizes, roamer, simulated, stretches, two_dies }

test "the nearest idle cores pull first, at a tick" {
  text = two_dies + "task a count 3 on 5 start 1ms run forever"
  expect moves(text) == [(4000, 5, 4), (4000, 5, 6)]
  expect stretches(text) == ["1000-4000 unnoticed 0-4,6-7"]
}

test "a machine of 20 cores has two tiers, and the idle cores in the nearer one pull first"
    with scenarios {
  input = """
    cores 20
    duration 5ms
    task w count 4 on 12 start 1ms run forever
    """

  stdout = """
    4.000: w#1 moved from core 12 to core 10 (idle pull, refill 0.000, gap 4096.000 to 2048.000)
    4.000: w#2 moved from core 12 to core 11 (idle pull, refill 0.000, gap 3072.000 to 1024.000)
    4.000: w#3 moved from core 12 to core 13 (idle pull, refill 0.000, gap 2048.000 to 0.000)
    1.000 to 4.000: cores 0-11,13-19 idled while w#1 waited on core 12 (unnoticed)

    Simulated 4 tasks on 20 cores for 5.000 ms.
    19 searches looked at 3 tasks, and at most 1 in one.

    Core time             ms  share
    working            7.000   7.0%
    refilling caches   0.000   0.0%
    idle              93.000  93.0%

    Idle while work waited                                ms  share
    pinned: no waiting task is permitted on it         0.000   0.0%
    unnoticed: the work came after it last looked     57.000  57.0%
    cache-hot: it left a task whose caches were warm   0.000   0.0%
    of which the waiting tasks could fill at most      9.000   9.0%

    Migrations      wake-up  idle pull  periodic pull
    within machine        0          3              0
    in all                0          3              0

    Task  count  worked  stalled  waited  longest wait  migrations
    w         4   7.000    0.000   9.000         3.000           3

    """

  expect_report(input, stdout, options: "--migrations")
}

test "a core pulls as soon as it runs out of work, from the busiest group" {
  tasks = """
    duration 2ms
    task brief on 0 run 1ms
    task few count 2 on 2 start 1us run forever
    task many count 3 on 3 start 1us run forever
    task far count 9 on 7 start 1us run forever
    """

  expect moves(two_dies + tasks) == [(1000, 3, 0)]
}

test "an idle core finds the one task that it may run among thousands, in a few looks" {
  run = simulated("""
    cores 3
    duration 1ms
    task crowd count 2000 cores 0 run forever
    task others count 1000 cores 1 run forever
    task needle on 1 cores 1-2 run forever
    {roamer}
    """)

  expect run.usage[2].worked == 1000
  expect run.search_counts == SearchCounts { searches: 1, examined: 33, most_examined: 33 }
}

test "busy cores spread a pile of tasks over the whole machine, and then leave them" {
  text = two_dies + "task a count 24 on 0 run forever"
  expect queue_sizes(text) == List.filled(8, 3)
  expect migrations(text).all(move => move.time < 200_000)
}

test "groups within 17% of each other are left alone" {
  text = two_dies + "task a count 32 on 0 run forever"
  expect queue_sizes(text) == [4, 4, 5, 4, 4, 3, 4, 4]  // The dies have 17 and 15.
  expect migrations(text).all(move => move.time < 200_000)
}

test "queues are balanced by load, and not by their number of tasks" {
  expect queue_sizes(
    "cores 2\ntask big on 0 weight 4096 run forever\ntask a count 4 on 0 run forever"
  ).sorted() == [1, 4]
}

test "an odd task isn't passed back and forth" {
  text = two_dies + "task a count 9 run 40ms..50ms sleep 1us..200us"
  expect migrations(text).all(move => move.reason != :periodic)
}

test "a heavy queue of pinned tasks doesn't hide the queue that can give" {
  text = """
    cores 3
    task crowd count 100 cores 0 run forever
    task a count 7 cores 1-2 on 1 run forever
    task b cores 2 run forever
    {roamer}
    """

  expect queue_sizes(text) == [100, 4, 4]
}

test "a heavy task doesn't keep its neighbors from taking work" {
  run = simulated("""
    cores 8
    cache L2 per 2 refill 20us
    cache L3 per 4 refill 200us
    task big weight 88761 run forever
    task w count 70 run forever
    """)

  expect run.queue_sizes == [1, 7, 7, 7, 12, 13, 12, 12]
  expect run.search_counts == SearchCounts { searches: 22, examined: 252, most_examined: 16 }
  expect run.migrations.map(move => move.reason) == List.filled(38, Reason.periodic)
}

test "a queue in a lighter group needs over twice the load, and exactly twice isn't enough" {
  run = simulated("""
    cores 4
    cache L2 per 2 refill 20us
    duration 60ms
    task big weight 16384 cores 3 run forever
    task a count 4 on 0 run forever
    task b count 4 on 1 run forever
    task c count 2 on 2 run forever
    task late on 0 start 30ms run forever
    """)

  expect run.migrations.map(move => (move.time, move.task, move.from, move.to, move.refill))
    == [(40_000, 1, 0, 2, 20)]
  expect run.queue_sizes == [4, 4, 3, 1]
  expect run.search_counts == SearchCounts { searches: 2, examined: 8, most_examined: 4 }
}

test "no try at random follows a search of a lighter group, so pinned tasks there hide the rest" {
  run = simulated("""
    cores 4
    cache L2 per 2 refill 20us
    task big weight 262144 cores 3 run forever
    task stuck count 10 cores 0 run forever
    task free count 9 cores 1-2 on 1 run forever
    task lucky cores 2 run forever
    {roamer}
    """)

  expect run.queue_sizes == [10, 9, 1, 1]

  // Core 2 has a turn at every fourth tick.
  expect run.search_counts == SearchCounts { searches: 62, examined: 62 * 9, most_examined: 9 }
}

test "tasks that have just woken have their old loads, so a core with 200 pulls from one with 8" {
  run = simulated("""
    cores 2
    duration 1030ms
    task herd count 200 cores 0 run 1us sleep 1s run 50ms
    task hog count 8 on 1 start 1001ms run forever
    """)

  expect run.migrations.map(move => (move.time, move.from, move.to))
    == List.filled(4, (1_008_000, 1, 0))
  expect (run.migrations[0].gap / 1024, run.migrations[3].gap_after() / 1024) == (7949, 402)
  expect run.queue_sizes == [204, 4]
}
