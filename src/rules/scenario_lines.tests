// What a scenario's lines mean for the run. The tests of how they're read are in src/parser.tests.
import server/scenarios
import ../main { expect_mistake, expect_report }
import ../observer { Listing }
import ../parser
import ../report
import ../runs { simulated, stretches, two_dies, worked }
import ../simulation

test "a task follows its pattern, and exits after a run that has no sleep" {
  expect worked("cores 1\ntask a run 1ms sleep 2ms run 3ms sleep 4ms") == [400_000]
  expect worked("cores 1\ntask a run 1ms sleep 2ms run 30ms") == [31_000]
  expect worked("cores 1\ntask a start 999ms run forever\ntask b start 2s run 1ms") == [1000, 0]
}

test "a machine may have no tasks" { expect stretches(two_dies).is_empty() }

test "the longest times and the extreme weights fit" {
  run = simulated("""
    cores 2
    cache L1 per 1 refill 1000000s
    duration 1000000s
    tick 250000s
    task light on 0 weight 1 run forever
    task heavy on 0 weight 262144 start 1us run forever
    task late start 1000000s run 1us sleep 1000000s
    """)

  // The light task is hot at the first tick, and is pulled at the second, to stall for the rest.
  expect run.usage.map(usage => (usage.worked, usage.stalled))
    == [(1, 500_000_000_000), (999_999_999_999, 0), (0, 0)]
}

test "times have units that can be joined, and 5m is five minutes" with scenarios {
  input = """
    cores 1
    duration 1h30m
    tick 1min
    task backup start 0.5h run 5m sleep 1m30s run 2.5s
    task probe run 1999ns sleep 10µs run 250µs
    task tomorrow start 1d run 1s
    """

  stdout = """
    Simulated 3 tasks on 1 core for 5400000.000 ms.
    0 searches looked at 0 tasks, and at most 0 in one.

    Core time                  ms  share
    working            302500.251   5.6%
    refilling caches        0.000   0.0%
    idle              5097499.749  94.4%

    Idle while work waited                               ms  share
    pinned: no waiting task is permitted on it        0.000   0.0%
    unnoticed: the work came after it last looked     0.000   0.0%
    cache-hot: it left a task whose caches were warm  0.000   0.0%
    of which the waiting tasks could fill at most     0.000   0.0%

    Migrations  wake-up  idle pull  periodic pull
    in all            0          0              0

    Task      count      worked  stalled  waited  longest wait  migrations
    backup        1  302500.000    0.000   0.000         0.000           0
    probe         1       0.251    0.000   0.000         0.000           0
    tomorrow      1       0.000    0.000   0.000         0.000           0

    """

  expect_report(input, stdout, options: "--summary")
}

test "the seed decides the times that are drawn" {
  text = "cores 1\ntask a run 1ms..3ms sleep 1ms..3ms\nseed "
  expect worked(text + "1") == worked(text + "1")
  expect worked(text + "1") != worked(text + "2")
}

test "the seed decides the tries at random, so it can matter with no ranges" with scenarios {
  input = """
    cores 3
    duration 40ms
    seed 1
    task stuck count 9 cores 0 run forever
    task w count 5 on 1 run forever
    task lone on 2 run forever
    """

  with_seed_1 = """
    Simulated 15 tasks on 3 cores for 40.000 ms.
    9 searches looked at 72 tasks, and at most 8 in one.

    Core time              ms   share
    working           120.000  100.0%
    refilling caches    0.000    0.0%
    idle                0.000    0.0%

    Idle while work waited                               ms  share
    pinned: no waiting task is permitted on it        0.000   0.0%
    unnoticed: the work came after it last looked     0.000   0.0%
    cache-hot: it left a task whose caches were warm  0.000   0.0%
    of which the waiting tasks could fill at most     0.000   0.0%

    Migrations      wake-up  idle pull  periodic pull
    within machine        0          0              0
    in all                0          0              0

    Task   count  worked  stalled   waited  longest wait  migrations
    stuck      9  40.000    0.000  320.000        36.000           0
    w          5  40.000    0.000  160.000        20.000           0
    lone       1  40.000    0.000    0.000         0.000           0

    """

  with_seed_2 = """
    16.000: w#4 moved from core 1 to core 2 (periodic pull, refill 0.000, gap 4096.000 to 2048.000)
    16.000: w#0 moved from core 1 to core 2 (periodic pull, refill 0.000, gap 2048.000 to 0.000)

    Simulated 15 tasks on 3 cores for 40.000 ms.
    9 searches looked at 68 tasks, and at most 8 in one.

    Core time              ms   share
    working           120.000  100.0%
    refilling caches    0.000    0.0%
    idle                0.000    0.0%

    Idle while work waited                               ms  share
    pinned: no waiting task is permitted on it        0.000   0.0%
    unnoticed: the work came after it last looked     0.000   0.0%
    cache-hot: it left a task whose caches were warm  0.000   0.0%
    of which the waiting tasks could fill at most     0.000   0.0%

    Migrations      wake-up  idle pull  periodic pull
    within machine        0          0              2
    in all                0          0              2

    Task   count  worked  stalled   waited  longest wait  migrations
    stuck      9  40.000    0.000  320.000        36.000           0
    w          5  52.000    0.000  148.000        24.000           2
    lone       1  28.000    0.000   12.000        12.000           0

    """

  expect_report(input, with_seed_1, options: "--summary --migrations")
  expect_report(input.replace("seed 1", "seed 2"), with_seed_2, options: "--summary --migrations")
}

test "two caches with the same cores have their refills added, and the first is named"
    with scenarios {
  input = """
    cores 4
    cache L3 per 2 refill 100us
    cache L2 per 2 refill 5us
    duration 6ms
    task old cores 0,2 on 0 run forever
    task new cores 0 start 1ms run forever
    """

  stdout = """
    4.000: old moved from core 0 to core 2 (idle pull, refill 0.105, gap 2048.000 to 0.000)
    1.000 to 4.000: cores 1,3 idled while old waited on core 0 (pinned)
    1.000 to 4.000: core 2 idled while old waited on core 0 (unnoticed)

    Simulated 2 tasks on 4 cores for 6.000 ms.
    1 search looked at 1 task, and at most 1 in one.

    Core time             ms  share
    working            7.895  32.9%
    refilling caches   0.105   0.4%
    idle              16.000  66.7%

    Idle while work waited                               ms  share
    pinned: no waiting task is permitted on it        6.000  25.0%
    unnoticed: the work came after it last looked     3.000  12.5%
    cache-hot: it left a task whose caches were warm  0.000   0.0%
    of which the waiting tasks could fill at most     3.000  12.5%

    Migrations      wake-up  idle pull  periodic pull
    within L3             0          0              0
    within machine        0          1              0
    in all                0          1              0

    Task  count  worked  stalled  waited  longest wait  migrations
    old       1   2.895    0.105   3.000         3.000           1
    new       1   5.000    0.000   0.000         0.000           0

    Waits by task  waited  all busy  pinned  cache-hot  within L3  within machine
    old             3.000     0.000   0.000      0.000      0.000           3.000
    in all          3.000     0.000   0.000      0.000      0.000           3.000

    Waits by queue  waited  all busy  pinned  cache-hot  within L3  within machine
    core 0           3.000     0.000   0.000      0.000      0.000           3.000
    in all           3.000     0.000   0.000      0.000      0.000           3.000

    Longest waits   from  core  waited  all busy  pinned  cache-hot  within L3  within machine
    old            1.000     0   3.000     0.000   0.000      0.000      0.000           3.000

    """

  expect_report(input, stdout, options: "--migrations --blame")
}

test "caches that don't nest are refused" with scenarios {
  input = """
    cores 6
    cache L2 per 2 refill 20us
    cache L3 per 3 refill 200us
    task w run forever
    """

  expect_mistake(input, "line 3: L3 partly overlaps another cache, but caches must nest")
}

test "a cache named machine is refused" with scenarios {
  input = "cores 4\ncache machine per 2 refill 20us\ntask a count 6 run 1ms..3ms sleep 1ms..3ms\n"
  expect_mistake(input, "line 2: a cache can't be named machine, which stands for all the cores")
}

// The tables for a machine whose tasks move within each kind of cache, and across the whole of it.
fn tables_with_cache(name: Str) -> Text {
  scenario = parser.parse("""
    cores 8
    cache {name} per 2 refill 20us
    cache L3 per 4 refill 50us
    duration 50ms
    task a count 12 run 1ms..3ms sleep 1ms..3ms
    """)

  report.summary(scenario, simulation.run(scenario, Listing {}, _ => {}))
}

test "a cache is refused, or has a row to itself, whichever of the report's words it's named" {
  usual = tables_with_cache("L2")
  name = each(Set.of("{usual} Machine machines".words().map(word => "{word}")).keys())
  renamed = tables_with_cache(name) catch _ {
    expect name == "machine" or name == "L3"
    return
  }

  expect renamed.words().list() == usual.replace("L2", name).words().list()
}
