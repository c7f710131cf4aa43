// What a task pays for cold caches after a move.
import server/scenarios
import ../kernel { Usage }
import ../main { expect_report }
import ../observer { Delays }
import ../runs { crowded_wake_up, simulated }

test "cold caches take time on the core, but none of the task's work" {
  run = simulated(crowded_wake_up(4) + "wake anywhere")
  expect run.usage[0] == Usage { worked: 2000, stalled: 321 }
  expect run.observed.delays[0] == Delays { migrations: 1 }
  expect (run.cores[4].worked, run.cores[4].stalled) == (1000, 321)
}

test "a task that's pulled back and forth still gets some work done" with scenarios {
  input = """
    cores 2
    cache L2 per 1 refill 600us
    duration 10s
    task job weight 15 run forever
    task a cores 0 run 1ms sleep 100us
    task b cores 1 run 2ms sleep 200us
    """

  stdout = """
    Simulated 3 tasks on 2 cores for 10000.000 ms.
    9,089 searches looked at 9,089 tasks, and at most 1 in one.

    Core time                ms  share
    working           18454.700  92.3%
    refilling caches   1090.800   5.5%
    idle                454.500   2.3%

    Idle while work waited                               ms  share
    pinned: no waiting task is permitted on it        0.000   0.0%
    unnoticed: the work came after it last looked     0.000   0.0%
    cache-hot: it left a task whose caches were warm  0.000   0.0%
    of which the waiting tasks could fill at most     0.000   0.0%

    Migrations      wake-up  idle pull  periodic pull
    within machine        0       9089              0
    in all                0       9089              0

    Task  count    worked   stalled    waited  longest wait  migrations
    job       1   272.700  1090.800  8636.500         1.000        9089
    a         1  9091.000     0.000     0.000         0.000           0
    b         1  9091.000     0.000     0.000         0.000           0

    """

  expect_report(input, stdout, options: "--summary")
}

test "time that a task has stalled since it last worked counts toward its next move"
    with scenarios {
  input = """
    cores 3
    cache L2 per 1 refill 200us
    cache L3 cores 0-1 cores 2 refill 400us
    duration 4ms
    task job weight 15 on 0 run forever
    task a cores 0 start 100us run forever
    task b cores 1 run 500us sleep 150us run forever
    task c cores 2 run 2ms
    """

  stdout = """
    0.500: job moved from core 0 to core 1 (idle pull, refill 0.200, gap 1039.000 to 1009.000)
    2.000: job moved from core 1 to core 2 (idle pull, refill 0.600, gap 1035.846 to 1005.846)

    Simulated 4 tasks on 3 cores for 4.000 ms.
    2 searches looked at 2 tasks, and at most 1 in one.

    Core time             ms  share
    working           11.400  95.0%
    refilling caches   0.600   5.0%
    idle               0.000   0.0%

    Idle while work waited                               ms  share
    pinned: no waiting task is permitted on it        0.000   0.0%
    unnoticed: the work came after it last looked     0.000   0.0%
    cache-hot: it left a task whose caches were warm  0.000   0.0%
    of which the waiting tasks could fill at most     0.000   0.0%

    Migrations      wake-up  idle pull  periodic pull
    within L3             0          1              0
    within machine        0          1              0
    in all                0          2              0

    Task  count  worked  stalled  waited  longest wait  migrations
    job       1   1.650    0.600   1.750         1.350           2
    a         1   3.900    0.000   0.000         0.000           0
    b         1   3.850    0.000   0.000         0.000           0
    c         1   2.000    0.000   0.000         0.000           0

    Core  worked  stalled  pinned  unnoticed  cache-hot  final load
    0      4.000    0.000   0.000      0.000      0.000    1024.000
    1      3.850    0.150   0.000      0.000      0.000    1020.977
    2      3.550    0.450   0.000      0.000      0.000      15.000

    """

  expect_report(input, stdout, options: "--migrations --cores")
}
