// When a core leaves a task whose caches are warm, and when it takes one.
import server/scenarios
import ../main { expect_report }
import ../runs { left_behind, migrations, moves, simulated, stretches, worked }

test "an idle core leaves a hot task for one tick, and then takes it and pays" {
  text = """
    cores 2
    cache L2 per 1 refill 20ms
    task a on 0 run forever
    task b on 0 start 1ms run forever
    """

  expect stretches(text) == ["1000-4000 unnoticed 1", "4000-8000 cache-hot 1"]
  expect moves(text) == [(8000, 0, 1)]
  expect simulated(text).cores[1].stalled == 20_000
}

test "a core that left a hot task takes one at the tick, though its stretch is now unnoticed" {
  text = "cores 3\ncache L2 per 1 refill 5ms\nduration 6ms\n" + left_behind + """
    task hog on 2 run forever
    task late on 2 cores 2 start 1.2ms run forever
    """

  expect stretches(text) == ["1100-1300 cache-hot 1", "1300-4000 unnoticed 1"]
  expect migrations(text).map(move => (move.time, move.task, move.to, move.refill))
    == [(4000, 3, 1, 5000)]
}

test "an idle core takes a hot task at its second try, though nothing waited in between"
    with scenarios {
  input = """
    cores 2
    cache L2 per 1 refill 300us
    duration 10s
    task hog on 0 run forever
    task irq cores 0 start 1ms run 100us..250us sleep 200us..600us
    """

  stdout = """
    24.000: hog moved from core 0 to core 1 (idle pull, refill 0.300, gap 1765.828 to 282.171)

    Simulated 2 tasks on 2 cores for 10000.000 ms.
    2 searches looked at 3 tasks, and at most 2 in one.

    Core time                ms  share
    working           13035.402  65.2%
    refilling caches      0.300   0.0%
    idle               6964.298  34.8%

    Idle while work waited                               ms  share
    pinned: no waiting task is permitted on it        0.000   0.0%
    unnoticed: the work came after it last looked     6.497   0.0%
    cache-hot: it left a task whose caches were warm  0.097   0.0%
    of which the waiting tasks could fill at most     6.594   0.0%

    Migrations      wake-up  idle pull  periodic pull
    within machine        0          1              0
    in all                0          1              0

    Task  count    worked  stalled  waited  longest wait  migrations
    hog       1  9993.106    0.300   6.594         0.247           1
    irq       1  3042.296    0.000   0.000         0.000           0

    """

  expect_report(input, stdout, options: "--summary --migrations")
}

test "an idle core takes a hot task at its second try, though only a pinned one waited in between"
    with scenarios {
  input = """
    cores 2
    cache L2 per 1 refill 1.5ms
    tick 1ms
    duration 8ms
    task free weight 2048 on 0 run forever
    task pin cores 0 run forever
    """

  stdout = """
    0.000 to 2.000: core 1 idled while pin waited on core 0 (pinned)
    2.000 to 3.000: core 1 idled while free waited on core 0 (unnoticed)
    3.000 to 5.000: core 1 idled while pin waited on core 0 (pinned)
    6.000: free moved from core 0 to core 1 (idle pull, refill 1.500, gap 3072.000 to 1024.000)
    5.000 to 6.000: core 1 idled while free waited on core 0 (unnoticed)

    Simulated 2 tasks on 2 cores for 8.000 ms.
    2 searches looked at 3 tasks, and at most 2 in one.

    Core time            ms  share
    working           8.500  53.1%
    refilling caches  1.500   9.4%
    idle              6.000  37.5%

    Idle while work waited                               ms  share
    pinned: no waiting task is permitted on it        4.000  25.0%
    unnoticed: the work came after it last looked     2.000  12.5%
    cache-hot: it left a task whose caches were warm  0.000   0.0%
    of which the waiting tasks could fill at most     2.000  12.5%

    Migrations      wake-up  idle pull  periodic pull
    within machine        0          1              0
    in all                0          1              0

    Task  count  worked  stalled  waited  longest wait  migrations
    free      1   4.500    1.500   2.000         1.000           1
    pin       1   4.000    0.000   4.000         2.000           0

    """

  expect_report(input, stdout, options: "--migrations")
}

test "a core that has been given a task leaves a hot one once more" with scenarios {
  input = """
    cores 2
    cache L2 per 1 refill 1.5ms
    tick 1ms
    duration 12ms
    task free weight 2048 on 0 run forever
    task pin cores 0 run forever
    task blip cores 1 start 3500us run 100us
    """

  stdout = """
    0.000 to 2.000: core 1 idled while pin waited on core 0 (pinned)
    2.000 to 3.000: core 1 idled while free waited on core 0 (unnoticed)
    3.000 to 3.500: core 1 idled while pin waited on core 0 (pinned)
    3.600 to 5.000: core 1 idled while pin waited on core 0 (pinned)
    5.000 to 6.000: core 1 idled while free waited on core 0 (unnoticed)
    6.000 to 8.000: core 1 idled while pin waited on core 0 (pinned)
    9.000: free moved from core 0 to core 1 (idle pull, refill 1.500, gap 3072.000 to 1024.000)
    8.000 to 9.000: core 1 idled while free waited on core 0 (unnoticed)

    Simulated 3 tasks on 2 cores for 12.000 ms.
    3 searches looked at 5 tasks, and at most 2 in one.

    Core time             ms  share
    working           13.600  56.7%
    refilling caches   1.500   6.2%
    idle               8.900  37.1%

    Idle while work waited                               ms  share
    pinned: no waiting task is permitted on it        5.900  24.6%
    unnoticed: the work came after it last looked     3.000  12.5%
    cache-hot: it left a task whose caches were warm  0.000   0.0%
    of which the waiting tasks could fill at most     3.000  12.5%

    Migrations      wake-up  idle pull  periodic pull
    within machine        0          1              0
    in all                0          1              0

    Task  count  worked  stalled  waited  longest wait  migrations
    free      1   7.500    1.500   3.000         1.000           1
    pin       1   6.000    0.000   6.000         2.000           0
    blip      1   0.100    0.000   0.000         0.000           0

    """

  expect_report(input, stdout, options: "--migrations")
}

test "periodic balancing never takes a hot task" {
  text = """
    cores 2
    task a on 1 run forever
    task b on 0 run forever
    task c count 2 on 0 start 4.1ms run forever

    """

  expect moves(text + "cache L2 per 1 refill 1ms") == [(12_000, 0, 1)]
  expect moves(text + "cache L2 per 1 refill 1s").is_empty()
}

// Core 1 passes over a, b and c at 3.8 ms. They're all still hot at the tick, when it's given work.
const hot_queue = """
  cores 2
  cache L2 per 1 refill 1ms
  duration 5ms
  task brief on 1 run 3.8ms
  task a on 0 run forever
  task b on 0 start 3.1ms run forever
  task c on 0 start 3.3ms run forever
  task d on 0 start 3.5ms run forever

  """

test "a core that has just pulled one hot task is busy, and takes no second" {
  expect migrations(hot_queue).map(move => (move.time, move.task, move.reason))
    == [(4000, 2, :idle_pull)]
  expect worked(hot_queue) == [3800, 3100, 200, 1200, 500]
}

test "a core that passed over hot tasks takes none once a task has started on it" {
  text = hot_queue + "task newcomer on 1 start 4ms run forever"
  expect moves(text).is_empty()
  expect stretches(text) == ["3800-4000 cache-hot 1"]
  expect worked(text) == [3800, 3100, 1200, 200, 500, 1000]
}
