// These tests run the real main on a simulated machine.
import server/scenarios { CommandResult, run_command, start_command }

const small_scenario = """
  cores 2
  duration 20ms
  task hog count 2 cores 0 run forever
  """

fn with_tool(scene: fn()) {
  scenarios.run(main, autostart: false, files: [("small", small_scenario)], scene)
}

test "reports on a scenario from a file or from standard input" with scenarios {
  stdout = """
    0.000 to 20.000: core 1 idled while hog#1 waited on core 0 (pinned)

    Simulated 2 tasks on 2 cores for 20.000 ms.
    0 searches looked at 0 tasks, and at most 0 in one.

    Core time             ms  share
    working           20.000  50.0%
    refilling caches   0.000   0.0%
    idle              20.000  50.0%

    Idle while work waited                                ms  share
    pinned: no waiting task is permitted on it        20.000  50.0%
    unnoticed: the work came after it last looked      0.000   0.0%
    cache-hot: it left a task whose caches were warm   0.000   0.0%
    of which the waiting tasks could fill at most      0.000   0.0%

    Migrations      wake-up  idle pull  periodic pull
    within machine        0          0              0
    in all                0          0              0

    Task  count  worked  stalled  waited  longest wait  migrations
    hog       2  20.000    0.000  20.000         8.000           0

    """

  with_tool(() => {
    expect run_command("small") == CommandResult { stdout }
    expect run_command("", input: small_scenario) == CommandResult { stdout }
    expect run_command("small --summary").stdout == stdout.cut_text("\n\n").1
  })
}

test "lists migrations among the stretches, and each core's time" with scenarios {
  input = """
    cores 3
    cache L1 per 1 refill 0.5ms
    cache L2 cores 0-1 refill 3ms
    duration 10ms
    task old on 0 run forever
    task new on 0 weight 512 cores 0 start 1ms run forever
    """

  stdout = """
    4.000: old moved from core 0 to core 1 (idle pull, refill 0.500, gap 1536.000 to 512.000)
    1.000 to 4.000: cores 1-2 idled while old waited on core 0 (unnoticed)

    Simulated 2 tasks on 3 cores for 10.000 ms.
    2 searches looked at 1 task, and at most 1 in one.

    Core time             ms  share
    working           15.500  51.7%
    refilling caches   0.500   1.7%
    idle              14.000  46.7%

    Idle while work waited                               ms  share
    pinned: no waiting task is permitted on it        0.000   0.0%
    unnoticed: the work came after it last looked     6.000  20.0%
    cache-hot: it left a task whose caches were warm  0.000   0.0%
    of which the waiting tasks could fill at most     3.000  10.0%

    Migrations      wake-up  idle pull  periodic pull
    within L2             0          1              0
    within machine        0          0              0
    in all                0          1              0

    Task  count  worked  stalled  waited  longest wait  migrations
    old       1   6.500    0.500   3.000         3.000           1
    new       1   9.000    0.000   0.000         0.000           0

    Core  worked  stalled  pinned  unnoticed  cache-hot  final load
    0     10.000    0.000   0.000      0.000      0.000     512.000
    1      5.500    0.500   0.000      3.000      0.000    1024.000
    2      0.000    0.000   0.000      3.000      0.000       0.000

    """

  with_tool(() => {
    expect run_command("--migrations --cores", input: input) == CommandResult { stdout }
  })
}

const examples = embed "../examples/"

test "the examples are valid scenarios" {
  for (_, text) in examples { expect parser.parse(text.utf8_lossy()).workloads.size == 2 }
}

test "each kind of failure has its message and exit code" with scenarios {
  with_tool(() => {
    expect run_command("", input: "cores 2\ntask a weight 1")
      == CommandResult { exit_code: 1, stderr: "balance: line 2: a task needs a run time\n" }
    expect run_command("x")
      == CommandResult { exit_code: 2, stderr: "balance: \"x\": no such file or folder\n" }
    expect run_command("--fast").exit_code == 2
  })
}

test "a reader that goes away ends the tool with 141" with scenarios {
  with_tool(() => {
    process = start_command("small")
    process.close_output()
    expect process.wait_for_exit(1m) == 141
  })
}
