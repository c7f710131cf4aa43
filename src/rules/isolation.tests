// The isolate setting. The tests of how it's read are in src/parser.tests.
import server/scenarios { run_command }
import ../main { example, expect_mistake, expect_report, with_tool }

test "an isolated core idles as pinned while the other cores' tasks wait" with scenarios {
  input = """
    cores 2
    isolate 1
    duration 10ms
    task hog count 2 run forever
    """

  stdout = """
    0.000 to 10.000: core 1 idled while hog#1 waited on core 0 (pinned)

    Simulated 2 tasks on 2 cores for 10.000 ms.
    0 searches looked at 0 tasks, and at most 0 in one.

    Core time             ms  share
    working           10.000  50.0%
    refilling caches   0.000   0.0%
    idle              10.000  50.0%

    Idle while work waited                                ms  share
    pinned: no waiting task is permitted on it        10.000  50.0%
    unnoticed: the work came after it last looked      0.000   0.0%
    cache-hot: it left a task whose caches were warm   0.000   0.0%
    of which the waiting tasks could fill at most      0.000   0.0%

    Migrations      wake-up  idle pull  periodic pull
    within machine        0          0              0
    in all                0          0              0

    Task  count  worked  stalled  waited  longest wait  migrations
    hog       2  10.000    0.000  10.000         6.000           0

    Core  worked  stalled  pinned  unnoticed  cache-hot  final load
    0     10.000    0.000   0.000      0.000      0.000    2048.000
    1      0.000    0.000  10.000      0.000      0.000       0.000

    """

  expect_report(input, stdout, options: "--migrations --cores")
}

test "a task that starts on an isolated core isn't pulled, even to another" with scenarios {
  input = """
    cores 4
    duration 10ms
    task rt count 2 on 2 run 3ms
    task web run 1ms
    isolate 2-3
    """

  stdout = """
    0.000 to 3.000: cores 1,3 idled while rt#1 waited on core 2 (pinned)
    1.000 to 3.000: core 0 idled while rt#1 waited on core 2 (pinned)

    Simulated 3 tasks on 4 cores for 10.000 ms.
    0 searches looked at 0 tasks, and at most 0 in one.

    Core time             ms  share
    working            7.000  17.5%
    refilling caches   0.000   0.0%
    idle              33.000  82.5%

    Idle while work waited                               ms  share
    pinned: no waiting task is permitted on it        8.000  20.0%
    unnoticed: the work came after it last looked     0.000   0.0%
    cache-hot: it left a task whose caches were warm  0.000   0.0%
    of which the waiting tasks could fill at most     0.000   0.0%

    Migrations      wake-up  idle pull  periodic pull
    within machine        0          0              0
    in all                0          0              0

    Task  count  worked  stalled  waited  longest wait  migrations
    rt        2   6.000    0.000   3.000         3.000           0
    web       1   1.000    0.000   0.000         0.000           0

    Waits by task  waited  all busy  pinned  cache-hot  within machine
    rt              3.000     0.000   3.000      0.000           0.000
    in all          3.000     0.000   3.000      0.000           0.000

    Waits by queue  waited  all busy  pinned  cache-hot  within machine
    core 2           3.000     0.000   3.000      0.000           0.000
    in all           3.000     0.000   3.000      0.000           0.000

    Longest waits   from  core  waited  all busy  pinned  cache-hot  within machine
    rt#1           0.000     2   3.000     0.000   3.000      0.000           0.000

    """

  expect_report(input, stdout, options: "--migrations --blame")
}

test "a waking task passes over an isolated core that's nearer" with scenarios {
  input = """
    cores 4
    cache L2 per 2 refill 20us
    isolate 1
    wake anywhere
    duration 6ms
    task web on 0 run 1ms sleep 1ms
    task hog on 0 start 1500us run forever
    """

  stdout = """
    2.000: web moved from core 0 to core 2 (wake-up, refill 0.020)

    Simulated 2 tasks on 4 cores for 6.000 ms.
    0 searches looked at 0 tasks, and at most 0 in one.

    Core time             ms  share
    working            7.500  31.2%
    refilling caches   0.020   0.1%
    idle              16.480  68.7%

    Idle while work waited                               ms  share
    pinned: no waiting task is permitted on it        0.000   0.0%
    unnoticed: the work came after it last looked     0.000   0.0%
    cache-hot: it left a task whose caches were warm  0.000   0.0%
    of which the waiting tasks could fill at most     0.000   0.0%

    Migrations      wake-up  idle pull  periodic pull
    within L2             0          0              0
    within machine        1          0              0
    in all                1          0              0

    Task  count  worked  stalled  waited  longest wait  migrations
    web       1   3.000    0.020   0.000         0.000           1
    hog       1   4.500    0.000   0.000         0.000           0

    Core  worked  stalled  pinned  unnoticed  cache-hot  final load
    0      5.500    0.000   0.000      0.000      0.000    1024.000
    1      0.000    0.000   0.000      0.000      0.000       0.000
    2      2.000    0.020   0.000      0.000      0.000       0.000
    3      0.000    0.000   0.000      0.000      0.000       0.000

    """

  expect_report(input, stdout, options: "--migrations --cores")
}

test "busy cores balance among those that aren't isolated" with scenarios {
  input = """
    cores 4
    isolate 0,3
    duration 20ms
    task poll on 0 run forever
    task rt count 4 on 3 run forever
    task batch count 5 on 1 run forever
    task log on 2 run forever
    """

  stdout = """
    8.000: batch#2 moved from core 1 to core 2 (periodic pull, refill 0.000, gap 4096.000 to 2048.000)
    8.000: batch#3 moved from core 1 to core 2 (periodic pull, refill 0.000, gap 2048.000 to 0.000)

    Simulated 11 tasks on 4 cores for 20.000 ms.
    1 search looked at 4 tasks, and at most 4 in one.

    Core time             ms   share
    working           80.000  100.0%
    refilling caches   0.000    0.0%
    idle               0.000    0.0%

    Idle while work waited                               ms  share
    pinned: no waiting task is permitted on it        0.000   0.0%
    unnoticed: the work came after it last looked     0.000   0.0%
    cache-hot: it left a task whose caches were warm  0.000   0.0%
    of which the waiting tasks could fill at most     0.000   0.0%

    Migrations      wake-up  idle pull  periodic pull
    within machine        0          0              2
    in all                0          0              2

    Task   count  worked  stalled  waited  longest wait  migrations
    poll       1  20.000    0.000   0.000         0.000           0
    rt         4  20.000    0.000  60.000        16.000           0
    batch      5  28.000    0.000  72.000        16.000           2
    log        1  12.000    0.000   8.000         8.000           0

    Core  worked  stalled  pinned  unnoticed  cache-hot  final load
    0     20.000    0.000   0.000      0.000      0.000    1024.000
    1     20.000    0.000   0.000      0.000      0.000    3072.000
    2     20.000    0.000   0.000      0.000      0.000    3072.000
    3     20.000    0.000   0.000      0.000      0.000    4096.000

    """

  expect_report(input, stdout, options: "--migrations --cores")
}

test "isolate may come between tasks, and narrows the cores that they list" with scenarios {
  input = """
    cores 4
    cache L2 per 2 refill 500us
    duration 8ms
    task web count 3 run 1ms sleep 700us
    task db cores 0-1 count 2 run 2ms sleep 1ms
    isolate 3
    task log cores 0-2 run 1500us sleep 1ms
    task irq on 3 run 500us sleep 3ms
    """

  stdout = """
    0.500 to 1.000: core 3 idled while db#0 waited on core 0 (pinned)
    1.700 to 3.000: core 3 idled while web#0 waited on core 0 (pinned)
    4.200 to 5.700: core 3 idled while log waited on core 2 (pinned)
    5.900 to 6.000: core 3 idled while web#1 waited on core 2 (pinned)
    6.400 to 7.000: core 3 idled while db#0 waited on core 0 (pinned)
    7.700 to 8.000: core 3 idled while web#1 waited on core 2 (pinned)

    Simulated 7 tasks on 4 cores for 8.000 ms.
    0 searches looked at 0 tasks, and at most 0 in one.

    Core time             ms  share
    working           25.500  79.7%
    refilling caches   0.000   0.0%
    idle               6.500  20.3%

    Idle while work waited                               ms  share
    pinned: no waiting task is permitted on it        4.300  13.4%
    unnoticed: the work came after it last looked     0.000   0.0%
    cache-hot: it left a task whose caches were warm  0.000   0.0%
    of which the waiting tasks could fill at most     0.000   0.0%

    Migrations      wake-up  idle pull  periodic pull
    within L2             0          0              0
    within machine        0          0              0
    in all                0          0              0

    Task  count  worked  stalled  waited  longest wait  migrations
    web       3  12.000    0.000   3.800         1.300           0
    db        2   8.000    0.000   6.000         1.000           0
    log       1   4.000    0.000   2.000         1.000           0
    irq       1   1.500    0.000   0.000         0.000           0

    Waits by task  waited  all busy  pinned  cache-hot  within L2  within machine
    db              6.000     1.800   4.200      0.000      0.000           0.000
    web             3.800     0.000   3.800      0.000      0.000           0.000
    log             2.000     0.500   1.500      0.000      0.000           0.000
    in all         11.800     2.300   9.500      0.000      0.000           0.000

    Waits by queue  waited  all busy  pinned  cache-hot  within L2  within machine
    core 0           4.300     0.900   3.400      0.000      0.000           0.000
    core 1           4.300     0.900   3.400      0.000      0.000           0.000
    core 2           3.200     0.500   2.700      0.000      0.000           0.000
    in all          11.800     2.300   9.500      0.000      0.000           0.000

    Longest waits   from  core  waited  all busy  pinned  cache-hot  within L2  within machine
    db#0           0.000     0   1.000     0.500   0.500      0.000      0.000           0.000
    web#0          1.700     0   1.300     0.000   1.300      0.000      0.000           0.000
    log            0.000     2   1.000     0.500   0.500      0.000      0.000           0.000

    """

  expect_report(input, stdout, options: "--migrations --blame")
}

test "isolating core 0 cuts the waiting on a partly idle machine of 64 cores" with scenarios {
  input = example("build.txt").replace("irq count 4 cores 0", "irq count 4 on 0") + "isolate 0\n"
  stdout = """
    Simulated 82 tasks on 64 cores for 1000.000 ms.
    858 searches looked at 1,322 tasks, and at most 3 in one.

    Core time                ms  share
    working           52541.859  82.1%
    refilling caches    484.690   0.8%
    idle              10973.451  17.1%

    Idle while work waited                                 ms  share
    pinned: no waiting task is permitted on it         20.136   0.0%
    unnoticed: the work came after it last looked     133.108   0.2%
    cache-hot: it left a task whose caches were warm   41.854   0.1%
    of which the waiting tasks could fill at most      40.141   0.1%

    Migrations      wake-up  idle pull  periodic pull
    within L2          1560         18              0
    within L3          5600        103              0
    within node        3964        182              0
    within machine        0         34              0
    in all            11124        337              0

    Task  count     worked  stalled  waited  longest wait  migrations
    make     48  41751.424   71.285   9.343         0.481        1855
    db       30  10426.735  413.405  41.190         0.914        9606
    irq       4    363.700    0.000   0.300         0.150           0

    Waits by task  waited  all busy  pinned  cache-hot  within L2  within L3  within node  within machine
    db             41.190     4.276   4.755      1.967      0.000      0.000        0.000          30.192
    make            9.343     0.000   0.182      0.261      0.000      0.000        0.000           8.900
    irq             0.300     0.300   0.000      0.000      0.000      0.000        0.000           0.000
    in all         50.833     4.576   4.937      2.228      0.000      0.000        0.000          39.092

    Waits by queue  waited  all busy  pinned  cache-hot  within L2  within L3  within node  within machine
    core 1           2.876     0.341   0.644      0.430      0.000      0.000        0.000           1.461
    core 13          1.849     0.000   0.033      0.355      0.000      0.000        0.000           1.461
    core 15          1.658     0.000   0.000      0.000      0.000      0.000        0.000           1.658
    the rest        44.450     4.235   4.260      1.443      0.000      0.000        0.000          34.512
    in all          50.833     4.576   4.937      2.228      0.000      0.000        0.000          39.092

    Longest waits     from  core  waited  all busy  pinned  cache-hot  within L2  within L3  within node  within machine
    db#25            0.000    42   0.914     0.400   0.514      0.000      0.000      0.000        0.000           0.000
    make#29        649.906    21   0.481     0.000   0.000      0.000      0.000      0.000        0.000           0.481
    irq#3            0.000     0   0.150     0.150   0.000      0.000      0.000      0.000        0.000           0.000

    """

  expect_report(input, stdout, options: "--summary --blame --top 3")
}

test "isolating every core, or a second isolate, is a mistake on that line" with scenarios {
  every_core = "cores 4\ntask web run 1ms sleep 1ms\nisolate 0-1,2-3\n"
  expect_mistake(every_core, "line 3: isolate has to leave at least one core")

  twice = "cores 4\nisolate 1\ntask web run 1ms sleep 1ms\nisolate 2\n"
  expect_mistake(twice, "line 4: isolate is given twice")
}

test "a task whose cores are all isolated is refused unless it starts on one" with scenarios {
  input = "cores 4\ntask irq cores 0 run 50us sleep 500us\ntask w count 3 run forever\nisolate 0\n"
  message = "line 2: line 4 isolates all of this task's cores, so it needs on or another core"
  expect_mistake(input, message)
  with_tool(() => {
    expect run_command("", input: input.replace("cores 0", "cores 0 on 0")).exit_code == 0
  })
}
