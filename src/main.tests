// The command itself: its input, its options and its exit codes. These tests run the real main on a
// simulated machine, and so do those in src/rules/ that use the helpers here.
import server/scenarios { CommandResult, run_command, start_command, write_file }

const small_scenario = """
  cores 2
  duration 20ms
  task hog count 2 cores 0 run forever
  """

pub fn with_tool(scene: fn()) {
  scenarios.run(main, autostart: false, files: [("small", small_scenario)], scene)
}

// The tool prints exactly this for the scenario, and succeeds.
pub fn expect_report(input: Str, stdout: Str, options: Str = "") {
  with_tool(() => {
    expect run_command(options, input: input) == CommandResult { stdout }
  })
}

// The tool prints nothing but this message, and exits with 1.
pub fn expect_mistake(input: Str, message: Str) {
  stderr = "balance: {message}\n"
  with_tool(() => {
    expect run_command("", input: input) == CommandResult { exit_code: 1, stderr }
  })
}

const examples = embed "../examples/"

pub fn example(name: Str) -> Text {
  (_, text) = examples.first_where(((each, _)) => each == name) else panic("examples/ has it")
  text.utf8_lossy()
}

test "reports on a scenario from a file or from standard input" with scenarios {
  stdout = """
    0.000 to 20.000: core 1 idled while hog#1 waited on core 0 (pinned)

    Simulated 2 tasks on 2 cores for 20.000 ms.
    0 searches looked at 0 tasks, and at most 0 in one.

    Core time             ms  share
    working           20.000  50.0%
    refilling caches   0.000   0.0%
    idle              20.000  50.0%

    Idle while work waited                                ms  share
    pinned: no waiting task is permitted on it        20.000  50.0%
    unnoticed: the work came after it last looked      0.000   0.0%
    cache-hot: it left a task whose caches were warm   0.000   0.0%
    of which the waiting tasks could fill at most      0.000   0.0%

    Migrations      wake-up  idle pull  periodic pull
    within machine        0          0              0
    in all                0          0              0

    Task  count  worked  stalled  waited  longest wait  migrations
    hog       2  20.000    0.000  20.000         8.000           0

    """

  with_tool(() => {
    expect run_command("small") == CommandResult { stdout }
    expect run_command("", input: small_scenario) == CommandResult { stdout }
    expect run_command("small --summary").stdout == stdout.cut_text("\n\n").1
  })
}

test "lists migrations among the stretches, and each core's time" with scenarios {
  input = """
    cores 3
    cache L1 per 1 refill 0.5ms
    cache L2 cores 0-1 refill 3ms
    duration 10ms
    task old on 0 run forever
    task new on 0 weight 2048 cores 0 start 1ms run forever
    """

  stdout = """
    4.000: old moved from core 0 to core 1 (idle pull, refill 0.500, gap 3072.000 to 1024.000)
    1.000 to 4.000: cores 1-2 idled while old waited on core 0 (unnoticed)

    Simulated 2 tasks on 3 cores for 10.000 ms.
    2 searches looked at 1 task, and at most 1 in one.

    Core time             ms  share
    working           15.500  51.7%
    refilling caches   0.500   1.7%
    idle              14.000  46.7%

    Idle while work waited                               ms  share
    pinned: no waiting task is permitted on it        0.000   0.0%
    unnoticed: the work came after it last looked     6.000  20.0%
    cache-hot: it left a task whose caches were warm  0.000   0.0%
    of which the waiting tasks could fill at most     3.000  10.0%

    Migrations      wake-up  idle pull  periodic pull
    within L2             0          1              0
    within machine        0          0              0
    in all                0          1              0

    Task  count  worked  stalled  waited  longest wait  migrations
    old       1   6.500    0.500   3.000         3.000           1
    new       1   9.000    0.000   0.000         0.000           0

    Core  worked  stalled  pinned  unnoticed  cache-hot  final load
    0     10.000    0.000   0.000      0.000      0.000    2048.000
    1      5.500    0.500   0.000      3.000      0.000    1024.000
    2      0.000    0.000   0.000      3.000      0.000       0.000

    """

  expect_report(input, stdout, options: "--migrations --cores")
}

test "reads a file that has comments, and caches of cores that aren't neighbors" with scenarios {
  box = """
    # Each core shares its L2 with the one two further on.
    cores 4
    cache L1 per 1 refill 10us
    cache L2 cores 0,2 cores 1,3 refill 200us  # as Linux numbers threads

    duration 4ms
    task web on 0 run 1ms sleep 1ms
    task hog on 0 start 1.5ms run forever
    """

  stdout = """
    2.000: web moved from core 0 to core 2 (wake-up, refill 0.010)

    Simulated 2 tasks on 4 cores for 4.000 ms.
    0 searches looked at 0 tasks, and at most 0 in one.

    Core time             ms  share
    working            4.500  28.1%
    refilling caches   0.010   0.1%
    idle              11.490  71.8%

    Idle while work waited                               ms  share
    pinned: no waiting task is permitted on it        0.000   0.0%
    unnoticed: the work came after it last looked     0.000   0.0%
    cache-hot: it left a task whose caches were warm  0.000   0.0%
    of which the waiting tasks could fill at most     0.000   0.0%

    Migrations      wake-up  idle pull  periodic pull
    within L2             1          0              0
    within machine        0          0              0
    in all                1          0              0

    Task  count  worked  stalled  waited  longest wait  migrations
    web       1   2.000    0.010   0.000         0.000           1
    hog       1   2.500    0.000   0.000         0.000           0

    Core  worked  stalled  pinned  unnoticed  cache-hot  final load
    0      3.500    0.000   0.000      0.000      0.000    1024.000
    1      0.000    0.000   0.000      0.000      0.000       0.000
    2      1.000    0.010   0.000      0.000      0.000       0.000
    3      0.000    0.000   0.000      0.000      0.000       0.000

    """

  with_tool(() => {
    write_file("box.txt", box)
    expect run_command("--migrations --cores box.txt") == CommandResult { stdout }
  })
}

test "the examples are valid scenarios, with these numbers of task lines" {
  expect examples.map(((name, _)) => ("{name}", parser.parse(example(name)).workloads.size))
    == [("build.txt", 3), ("server.txt", 2), ("two-cores.txt", 2), ("two-dies.txt", 2)]
}

const readme: [u8] = embed "../README.md"

fn indented(text: Str) -> Text {
  text.lines().map(line => if line.is_empty() { "" } else { "    {line}" }).join("\n")
}

test "README.md's first run is as it shows" with scenarios {
  scenario = example("two-cores.txt")
  with_tool(() => {
    write_file("two-cores.txt", scenario)
    stdout = run_command("--migrations two-cores.txt").stdout
    for shown in [scenario, stdout] { expect readme.contains(".\n\n{indented(shown)}\n\n") }
  })
}

test "each kind of failure has its message and exit code" with scenarios {
  expect_mistake("cores 2\ntask a weight 1", "line 2: a task needs a run time")
  with_tool(() => {
    expect run_command("x")
      == CommandResult { exit_code: 2, stderr: "balance: \"x\": no such file or folder\n" }
    expect run_command("--fast").exit_code == 2
  })
}

test "a reader that goes away ends the tool with 141" with scenarios {
  with_tool(() => {
    process = start_command("small")
    process.close_output()
    expect process.wait_for_exit(1m) == 141
  })
}

test "--top needs --blame, and a number from 1 to 4,194,304" with scenarios {
  with_tool(() => {
    alone = run_command("--top 3", input: "cores 2\ntask a run 1ms\n")
    expect alone.exit_code == 2
      and alone.stdout == ""
      and alone.stderr.contains("--top needs --blame")
    for wrong in ["0", "-1", "4194305", "99999999999999999999", "1.5", "many", ""] {
      refused = run_command("small --blame --top {wrong}")
      expect refused.exit_code == 2 and refused.stdout == ""
    }

    for right in [1, 4_194_304] {
      expect run_command("small --blame --top {right}") == run_command("small --blame")
    }
  })
}
