// Cores that are set apart, which count for nothing when the others are balanced.
// src/fairness.tests checks that on generated machines.
import server/scenarios
import ../kernel { SearchCounts }
import ../main { expect_report }
import ../runs { queue_sizes, roamer, simulated }

test "isolating most of a group doesn't overload the rest of it" with scenarios {
  input = """
    cores 32
    cache L3 per 8 refill 100us
    duration 10s
    isolate 0-6
    task w count 128 run forever
    """

  stdout = """
    Simulated 128 tasks on 32 cores for 10000.000 ms.
    8,712 searches looked at 43,560 tasks, and at most 5 in one.

    Core time                 ms  share
    working           250000.000  78.1%
    refilling caches       0.000   0.0%
    idle               70000.000  21.9%

    Idle while work waited                                   ms  share
    pinned: no waiting task is permitted on it        70000.000  21.9%
    unnoticed: the work came after it last looked         0.000   0.0%
    cache-hot: it left a task whose caches were warm      0.000   0.0%
    of which the waiting tasks could fill at most         0.000   0.0%

    Migrations      wake-up  idle pull  periodic pull
    within L3             0          0              0
    within machine        0          0              0
    in all                0          0              0

    Task  count      worked  stalled       waited  longest wait  migrations
    w       128  250000.000    0.000  1030000.000        40.000           0

    Core     worked  stalled     pinned  unnoticed  cache-hot  final load
    0         0.000    0.000  10000.000      0.000      0.000       0.000
    1         0.000    0.000  10000.000      0.000      0.000       0.000
    2         0.000    0.000  10000.000      0.000      0.000       0.000
    3         0.000    0.000  10000.000      0.000      0.000       0.000
    4         0.000    0.000  10000.000      0.000      0.000       0.000
    5         0.000    0.000  10000.000      0.000      0.000       0.000
    6         0.000    0.000  10000.000      0.000      0.000       0.000
    7     10000.000    0.000      0.000      0.000      0.000    6144.000
    8     10000.000    0.000      0.000      0.000      0.000    6144.000
    9     10000.000    0.000      0.000      0.000      0.000    5120.000
    10    10000.000    0.000      0.000      0.000      0.000    5120.000
    11    10000.000    0.000      0.000      0.000      0.000    5120.000
    12    10000.000    0.000      0.000      0.000      0.000    5120.000
    13    10000.000    0.000      0.000      0.000      0.000    5120.000
    14    10000.000    0.000      0.000      0.000      0.000    5120.000
    15    10000.000    0.000      0.000      0.000      0.000    5120.000
    16    10000.000    0.000      0.000      0.000      0.000    6144.000
    17    10000.000    0.000      0.000      0.000      0.000    5120.000
    18    10000.000    0.000      0.000      0.000      0.000    5120.000
    19    10000.000    0.000      0.000      0.000      0.000    5120.000
    20    10000.000    0.000      0.000      0.000      0.000    5120.000
    21    10000.000    0.000      0.000      0.000      0.000    5120.000
    22    10000.000    0.000      0.000      0.000      0.000    5120.000
    23    10000.000    0.000      0.000      0.000      0.000    5120.000
    24    10000.000    0.000      0.000      0.000      0.000    5120.000
    25    10000.000    0.000      0.000      0.000      0.000    5120.000
    26    10000.000    0.000      0.000      0.000      0.000    5120.000
    27    10000.000    0.000      0.000      0.000      0.000    5120.000
    28    10000.000    0.000      0.000      0.000      0.000    5120.000
    29    10000.000    0.000      0.000      0.000      0.000    5120.000
    30    10000.000    0.000      0.000      0.000      0.000    5120.000
    31    10000.000    0.000      0.000      0.000      0.000    5120.000

    """

  expect_report(input, stdout, options: "--summary --cores")
}

test "a heavy task with a core to itself doesn't keep work from its neighbors" with scenarios {
  input = """
    cores 8
    cache L3 per 4 refill 100us
    duration 1s
    task rt weight 88761 count 2 cores 0 run forever
    task w count 28 cores 1-7 run forever
    """

  stdout = """
    Simulated 30 tasks on 8 cores for 1000.000 ms.
    0 searches looked at 0 tasks, and at most 0 in one.

    Core time               ms   share
    working           8000.000  100.0%
    refilling caches     0.000    0.0%
    idle                 0.000    0.0%

    Idle while work waited                               ms  share
    pinned: no waiting task is permitted on it        0.000   0.0%
    unnoticed: the work came after it last looked     0.000   0.0%
    cache-hot: it left a task whose caches were warm  0.000   0.0%
    of which the waiting tasks could fill at most     0.000   0.0%

    Migrations      wake-up  idle pull  periodic pull
    within L3             0          0              0
    within machine        0          0              0
    in all                0          0              0

    Task  count    worked  stalled     waited  longest wait  migrations
    rt        2  1000.000    0.000   1000.000         8.000           0
    w        28  7000.000    0.000  21000.000        24.000           0

    Core    worked  stalled  pinned  unnoticed  cache-hot  final load
    0     1000.000    0.000   0.000      0.000      0.000  177522.000
    1     1000.000    0.000   0.000      0.000      0.000    4096.000
    2     1000.000    0.000   0.000      0.000      0.000    4096.000
    3     1000.000    0.000   0.000      0.000      0.000    4096.000
    4     1000.000    0.000   0.000      0.000      0.000    4096.000
    5     1000.000    0.000   0.000      0.000      0.000    4096.000
    6     1000.000    0.000   0.000      0.000      0.000    4096.000
    7     1000.000    0.000   0.000      0.000      0.000    4096.000

    """

  expect_report(input, stdout, options: "--summary --cores")
}

const beside_a_heavy_task = """
  cores 4
  cache L2 per 2 refill 20us
  task big weight 262144 cores 3 run forever
  task w count 100 cores 0,2 run forever

  """

test "new tasks don't shun a heavy task's group if its core is set apart" {
  run = simulated(beside_a_heavy_task)
  expect run.queue_sizes == [50, 0, 50, 1] and run.search_counts == SearchCounts {}
}

test "new tasks that shunned a heavy task's group are evened out afterwards" {
  text = "{beside_a_heavy_task}{roamer}\n"
  expect queue_sizes(text + "duration 1ms") == [99, 0, 1, 1]
  run = simulated(text)
  expect run.queue_sizes == [50, 0, 50, 1]
  expect run.search_counts == SearchCounts { searches: 2, examined: 64, most_examined: 32 }
}

test "a busy core looks at only a few of 200,000 pinned tasks, and at none if they're set apart" {
  text = """
    cores 2
    duration 100ms
    task stuck count 200000 cores 0 run forever
    task other cores 1 run forever

    """

  expect simulated(text + roamer).search_counts
    == SearchCounts { searches: 22, examined: 22 * 32, most_examined: 32 }
  expect simulated(text).search_counts == SearchCounts {}
}

test "a try at random on a queue that's set apart counts as a search" with scenarios {
  input = """
    cores 3
    duration 100ms
    task own count 9 cores 0 run forever
    task stuck count 4 cores 1 run forever
    task lone cores 2 run forever
    task never cores 1-2 start 1s run 1ms
    """

  stdout = """
    Simulated 15 tasks on 3 cores for 100.000 ms.
    13 searches looked at 59 tasks, and at most 8 in one.

    Core time              ms   share
    working           300.000  100.0%
    refilling caches    0.000    0.0%
    idle                0.000    0.0%

    Idle while work waited                               ms  share
    pinned: no waiting task is permitted on it        0.000   0.0%
    unnoticed: the work came after it last looked     0.000   0.0%
    cache-hot: it left a task whose caches were warm  0.000   0.0%
    of which the waiting tasks could fill at most     0.000   0.0%

    Migrations      wake-up  idle pull  periodic pull
    within machine        0          0              0
    in all                0          0              0

    Task   count   worked  stalled   waited  longest wait  migrations
    own        9  100.000    0.000  800.000        60.000           0
    stuck      4  100.000    0.000  300.000        24.000           0
    lone       1  100.000    0.000    0.000         0.000           0
    never      1    0.000    0.000    0.000         0.000           0

    """

  expect_report(input, stdout, options: "--summary --migrations")
}
