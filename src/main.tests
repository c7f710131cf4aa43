// These tests run the real main on a simulated machine.
import server/scenarios { CommandResult, run_command, start_command }

const small_scenario = """
  cores 2
  duration 20ms
  task hog count 2 cores 0 run forever
  """

fn with_tool(scene: fn()) {
  scenarios.run(main, autostart: false, files: [("small", small_scenario)], scene)
}

test "reports on a scenario from a file or from standard input" with scenarios {
  stdout = """
    0.000 to 20.000: core 1 idled while hog#1 waited on core 0 (pinned)

    Simulated 2 tasks on 2 cores for 20.000 ms.
    0 searches looked at 0 tasks, and at most 0 in one.

    Core time             ms  share
    working           20.000  50.0%
    refilling caches   0.000   0.0%
    idle              20.000  50.0%

    Idle while work waited                                ms  share
    pinned: no waiting task is permitted on it        20.000  50.0%
    unnoticed: the work came after it last looked      0.000   0.0%
    cache-hot: it left a task whose caches were warm   0.000   0.0%
    of which the waiting tasks could fill at most      0.000   0.0%

    Migrations      wake-up  idle pull  periodic pull
    within machine        0          0              0
    in all                0          0              0

    Task  count  worked  stalled  waited  longest wait  migrations
    hog       2  20.000    0.000  20.000         8.000           0

    """

  with_tool(() => {
    expect run_command("small") == CommandResult { stdout }
    expect run_command("", input: small_scenario) == CommandResult { stdout }
    expect run_command("small --summary").stdout == stdout.cut_text("\n\n").1
  })
}

test "lists migrations among the stretches, and each core's time" with scenarios {
  input = """
    cores 3
    cache L1 per 1 refill 0.5ms
    cache L2 cores 0-1 refill 3ms
    duration 10ms
    task old on 0 run forever
    task new on 0 weight 2048 cores 0 start 1ms run forever
    """

  stdout = """
    4.000: old moved from core 0 to core 1 (idle pull, refill 0.500, gap 3072.000 to 1024.000)
    1.000 to 4.000: cores 1-2 idled while old waited on core 0 (unnoticed)

    Simulated 2 tasks on 3 cores for 10.000 ms.
    2 searches looked at 1 task, and at most 1 in one.

    Core time             ms  share
    working           15.500  51.7%
    refilling caches   0.500   1.7%
    idle              14.000  46.7%

    Idle while work waited                               ms  share
    pinned: no waiting task is permitted on it        0.000   0.0%
    unnoticed: the work came after it last looked     6.000  20.0%
    cache-hot: it left a task whose caches were warm  0.000   0.0%
    of which the waiting tasks could fill at most     3.000  10.0%

    Migrations      wake-up  idle pull  periodic pull
    within L2             0          1              0
    within machine        0          0              0
    in all                0          1              0

    Task  count  worked  stalled  waited  longest wait  migrations
    old       1   6.500    0.500   3.000         3.000           1
    new       1   9.000    0.000   0.000         0.000           0

    Core  worked  stalled  pinned  unnoticed  cache-hot  final load
    0     10.000    0.000   0.000      0.000      0.000    2048.000
    1      5.500    0.500   0.000      3.000      0.000    1024.000
    2      0.000    0.000   0.000      3.000      0.000       0.000

    """

  with_tool(() => {
    expect run_command("--migrations --cores", input: input) == CommandResult { stdout }
  })
}

test "the lines and the tables split a stretch where its cause changes" with scenarios {
  input = """
    cores 3
    cache L2 per 1 refill 1ms
    duration 6ms
    task brief on 1 run 1.1ms
    task old on 0 run forever
    task short on 0 start 1ms run 0.3ms
    task fresh count 2 on 2 start 1.2ms run forever
    """

  stdout = """
    1.000 to 1.200: core 2 idled while old waited on core 0 (unnoticed)
    1.100 to 1.300: core 1 idled while old waited on core 0 (cache-hot)
    4.000: fresh#1 moved from core 2 to core 1 (idle pull, refill 0.000, gap 2048.000 to 0.000)
    1.300 to 4.000: core 1 idled while fresh#1 waited on core 2 (unnoticed)

    Simulated 5 tasks on 3 cores for 6.000 ms.
    2 searches looked at 3 tasks, and at most 2 in one.

    Core time             ms  share
    working           13.900  77.2%
    refilling caches   0.000   0.0%
    idle               4.100  22.8%

    Idle while work waited                               ms  share
    pinned: no waiting task is permitted on it        0.000   0.0%
    unnoticed: the work came after it last looked     2.900  16.1%
    cache-hot: it left a task whose caches were warm  0.200   1.1%
    of which the waiting tasks could fill at most     3.000  16.7%

    Migrations      wake-up  idle pull  periodic pull
    within machine        0          1              0
    in all                0          1              0

    Task   count  worked  stalled  waited  longest wait  migrations
    brief      1   1.100    0.000   0.000         0.000           0
    old        1   5.700    0.000   0.300         0.300           0
    short      1   0.300    0.000   0.000         0.000           0
    fresh      2   6.800    0.000   2.800         2.800           1

    Core  worked  stalled  pinned  unnoticed  cache-hot  final load
    0      6.000    0.000   0.000      0.000      0.000    1024.000
    1      3.100    0.000   0.000      2.700      0.200    1024.000
    2      4.800    0.000   0.000      0.200      0.000    1024.000

    """

  with_tool(() => {
    expect run_command("--migrations --cores", input: input) == CommandResult { stdout }
  })
}

const examples = embed "../examples/"

test "the examples are valid scenarios" {
  for (_, text) in examples { expect parser.parse(text.utf8_lossy()).workloads.size == 2 }
}

test "each kind of failure has its message and exit code" with scenarios {
  with_tool(() => {
    expect run_command("", input: "cores 2\ntask a weight 1")
      == CommandResult { exit_code: 1, stderr: "balance: line 2: a task needs a run time\n" }
    expect run_command("x")
      == CommandResult { exit_code: 2, stderr: "balance: \"x\": no such file or folder\n" }
    expect run_command("--fast").exit_code == 2
  })
}

test "a cache named machine is refused" with scenarios {
  input = "cores 4\ncache machine per 2 refill 20us\ntask a count 6 run 1ms..3ms sleep 1ms..3ms\n"
  stderr = "balance: line 2: a cache can't be named machine, which stands for all the cores\n"
  with_tool(() => {
    expect run_command("", input: input) == CommandResult { exit_code: 1, stderr }
  })
}

// The tables for a machine whose tasks move within each kind of cache, and across the whole of it.
fn tables_with_cache(name: Str) -> Text {
  scenario = parser.parse("""
    cores 8
    cache {name} per 2 refill 20us
    cache L3 per 4 refill 50us
    duration 50ms
    task a count 12 run 1ms..3ms sleep 1ms..3ms
    """)

  report.summary(scenario, simulation.run(scenario, Listing {}, _ => {}))
}

test "a cache is refused, or has a row to itself, whichever of the report's words it's named" {
  usual = tables_with_cache("L2")
  name = each(Set.of("{usual} Machine machines".words().map(word => "{word}")).keys())
  renamed = tables_with_cache(name) catch _ {
    expect name == "machine" or name == "L3"
    return
  }

  expect renamed.words().list() == usual.replace("L2", name).words().list()
}

test "a reader that goes away ends the tool with 141" with scenarios {
  with_tool(() => {
    process = start_command("small")
    process.close_output()
    expect process.wait_for_exit(1m) == 141
  })
}
