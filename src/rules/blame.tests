// The tables that --blame adds: who waited, where and why.
import server/scenarios { CommandResult, run_command }
import ../main { example, with_tool }

// Blame adds these tables to the report, and changes nothing else. --summary leaves them the same.
fn expect_blame(input: Str, tables: Str, options: Str = "", top: Str = "") {
  with_tool(() => {
    for others in [options, "{options} --summary"] {
      stdout = "{run_command(others, input: input).stdout}\n{tables}"
      expect run_command("{others} --blame {top}", input: input) == CommandResult { stdout }
    }
  })
}

test "each task's wait is blamed on the nearest idle core that it's permitted" with scenarios {
  input = """
    cores 4
    cache L2 per 2 refill 20us
    duration 8ms
    task web on 0 run forever
    task irq count 2 cores 0 start 1ms run 1400us
    task near cores 1 start 1500us run 5ms
    task far count 2 cores 2-3 start 3ms run 3ms
    """

  tables = """
    Waits by task  waited  all busy  pinned  cache-hot  within L2  within machine
    web             2.800     0.800   0.000      0.000      0.500           1.500
    irq             1.400     0.000   1.400      0.000      0.000           0.000
    in all          4.200     0.800   1.400      0.000      0.500           1.500

    Waits by queue  waited  all busy  pinned  cache-hot  within L2  within machine
    core 0           4.200     0.800   1.400      0.000      0.500           1.500
    in all           4.200     0.800   1.400      0.000      0.500           1.500

    Longest waits   from  core  waited  all busy  pinned  cache-hot  within L2  within machine
    web            1.000     0   2.800     0.800   0.000      0.000      0.500           1.500
    irq#1          1.000     0   1.400     0.000   1.400      0.000      0.000           0.000

    """

  expect_blame(input, tables)
}

test "a wait is cache-hot only while none of the task's cores is unnoticed" with scenarios {
  input = """
    cores 4
    cache L1 per 1 refill 2ms
    cache L2 per 2 refill 1ms
    duration 8ms
    task old on 0 run forever
    task new cores 0 start 1ms run forever
    task brief cores 1 run 1500us
    task late count 2 cores 2-3 start 2200us run forever
    """

  tables = """
    Waits by task  waited  all busy  pinned  cache-hot  within L2  within machine
    old             3.000     0.000   0.000      1.800      0.000           1.200
    in all          3.000     0.000   0.000      1.800      0.000           1.200

    Waits by queue  waited  all busy  pinned  cache-hot  within L2  within machine
    core 0           3.000     0.000   0.000      1.800      0.000           1.200
    in all           3.000     0.000   0.000      1.800      0.000           1.200

    Longest waits   from  core  waited  all busy  pinned  cache-hot  within L2  within machine
    old            1.000     0   3.000     0.000   0.000      1.800      0.000           1.200

    """

  expect_blame(input, tables, options: "--migrations")
}

test "a move divides a wait between queues, and doesn't end it" with scenarios {
  input = """
    cores 2
    duration 14ms
    task batch count 6 on 0 run forever
    task solo on 1 run forever
    """

  tables = """
    Waits by task  waited  all busy  pinned  cache-hot  within machine
    batch          64.000    64.000   0.000      0.000           0.000
    solo            6.000     6.000   0.000      0.000           0.000
    in all         70.000    70.000   0.000      0.000           0.000

    Waits by queue  waited  all busy  pinned  cache-hot  within machine
    core 0          50.000    50.000   0.000      0.000           0.000
    core 1          20.000    20.000   0.000      0.000           0.000
    in all          70.000    70.000   0.000      0.000           0.000

    Longest waits   from  core  waited  all busy  pinned  cache-hot  within machine
    batch#2        0.000     0  12.000    12.000   0.000      0.000           0.000
    solo           8.000     1   6.000     6.000   0.000      0.000           0.000

    """

  expect_blame(input, tables, options: "--migrations --cores")
}

test "rows are ranked by their time beside an idle core, and the rest are added up" with scenarios {
  input = """
    cores 6
    duration 4ms
    task crowd count 9 cores 0 run 100us
    task early count 2 cores 3 start 1ms run 1ms
    task equal count 2 cores 2 start 1ms run 1ms
    task longer count 2 cores 4 start 500us run 1500us
    task small count 2 cores 1 start 1ms run 300us
    task filler count 5 cores 1-5 run 1ms
    """

  tables = """
    Waits by task  waited  all busy  pinned  cache-hot  within machine
    longer          1.500     0.400   1.100      0.000           0.000
    early           1.000     0.000   1.000      0.000           0.000
    equal           1.000     0.000   1.000      0.000           0.000
    the rest        4.400     4.000   0.400      0.000           0.000
    in all          7.900     4.400   3.500      0.000           0.000

    Waits by queue  waited  all busy  pinned  cache-hot  within machine
    core 4           2.000     0.800   1.200      0.000           0.000
    core 2           1.000     0.000   1.000      0.000           0.000
    core 3           1.000     0.000   1.000      0.000           0.000
    the rest         3.900     3.600   0.300      0.000           0.000
    in all           7.900     4.400   3.500      0.000           0.000

    Longest waits   from  core  waited  all busy  pinned  cache-hot  within machine
    longer#1       0.500     4   1.500     0.400   1.100      0.000           0.000
    early#1        1.000     3   1.000     0.000   1.000      0.000           0.000
    equal#1        1.000     2   1.000     0.000   1.000      0.000           0.000

    """

  expect_blame(input, tables, top: "--top 3")
}

// The first cell of each row, for the table with this title.
fn row_names(report: Str, title: Str) -> List<Text> {
  from_title = report.cut_text("\n\n{title}").1 else panic("the report has that table")
  from_title.cut_text("\n\n").0.lines()[1..].map(row => "{row.cut_text("  ").0}")
}

test "ten rows are shown, and the rest are added up only if there are any" with scenarios {
  with_tool(() => {
    for (count, totals) in [(10, "in all"), (11, "the rest,in all")] {
      // Each later line waits for longer, and the last core has no waiting.
      var input = "cores {count + 1}\nduration 20ms\ntick 1s\ntask alone cores {count} run 1ms\n"
      for core in 0..count {
        input.add("task t{core} count 2 cores {core} run {core + 1}ms\n")
      }

      report = run_command("--blame", input: input).stdout
      shown = List.filled_by(10, at => count - 1 - at)
      expect row_names(report, "Waits by task").join(",")
        == "{shown.map(at => "t{at}").join(",")},{totals}"
      expect row_names(report, "Waits by queue").join(",")
        == "{shown.map(at => "core {at}").join(",")},{totals}"
      expect row_names(report, "Longest waits") == shown.map(at => "t{at}#1")
    }
  })
}

test "the longest waits name a task as the lines do, however long or odd its name" with scenarios {
  (written, shown) =
    each(("a", "a"), ("â".repeat(40) + "x", "â".repeat(40) + "x"), ("a\u{1b}b", "a\u{fffd}b"))
  input = """
    cores 2
    duration 1ms
    task earlier count 1000 start 1s run 1us
    task {written} count 2 cores 0 run forever
    """

  with_tool(() => {
    report = run_command("--blame", input: input).stdout
    expect report.starts_with("0.000 to 1.000: core 1 idled while {shown}#1 waited on core 0")
    expect row_names(report, "Longest waits") == ["{shown}#1"]
  })
}

test "the tables of blame have no rows if nothing waited" with scenarios {
  input = """
    cores 1
    duration 5ms
    task alone run 1ms sleep 1ms
    """

  tables = """
    Waits by task  waited  all busy  pinned  cache-hot
    in all          0.000     0.000   0.000      0.000

    Waits by queue  waited  all busy  pinned  cache-hot
    in all           0.000     0.000   0.000      0.000

    Longest waits  from  core  waited  all busy  pinned  cache-hot

    """

  expect_blame(input, tables)
}

test "blame points to core 0 on a partly idle machine of 64 cores" with scenarios {
  set_time_limit(120s)
  tables = """
    Waits by task   waited  all busy  pinned  cache-hot  within L2  within L3  within node  within machine
    db             154.081     7.870   0.000      0.455     13.031     55.778       52.667          24.280
    make            26.516     0.062   0.000      0.103      3.452     10.161        6.847           5.891
    irq             16.300     3.512  12.788      0.000      0.000      0.000        0.000           0.000
    in all         196.897    11.444  12.788      0.558     16.483     65.939       59.514          30.171

    Waits by queue   waited  all busy  pinned  cache-hot  within L2  within L3  within node  within machine
    core 0          162.484     3.613  12.788      0.312     16.483     65.939       59.514           3.835
    core 49           1.252     0.000   0.000      0.000      0.000      0.000        0.000           1.252
    core 44           1.151     0.078   0.000      0.063      0.000      0.000        0.000           1.010
    the rest         32.010     7.753   0.000      0.183      0.000      0.000        0.000          24.074
    in all          196.897    11.444  12.788      0.558     16.483     65.939       59.514          30.171

    Longest waits     from  core  waited  all busy  pinned  cache-hot  within L2  within L3  within node  within machine
    db#24            0.000     2   0.844     0.844   0.000      0.000      0.000      0.000        0.000           0.000
    make#39        116.907    33   0.383     0.000   0.000      0.000      0.000      0.000        0.000           0.383
    irq#3            0.000     0   4.150     0.878   3.272      0.000      0.000      0.000        0.000           0.000

    """

  expect_blame(example("build.txt"), tables, top: "--top 3")
}

test "200,000 tasks wait beside a core that keeps going idle" with scenarios {
  set_time_limit(120s)
  input = """
    cores 2
    duration 10s
    task stuck count 200000 cores 0 run forever
    task blink cores 1 run 30us sleep 10us
    """

  tables = """
    Waits by task          waited        all busy         pinned  cache-hot  within machine
    stuck          1999990000.000  1499992500.000  499997500.000      0.000           0.000
    in all         1999990000.000  1499992500.000  499997500.000      0.000           0.000

    Waits by queue          waited        all busy         pinned  cache-hot  within machine
    core 0          1999990000.000  1499992500.000  499997500.000      0.000           0.000
    in all          1999990000.000  1499992500.000  499997500.000      0.000           0.000

    Longest waits   from  core     waited  all busy    pinned  cache-hot  within machine
    stuck#2500     0.000     0  10000.000  7500.000  2500.000      0.000           0.000

    """

  expect_blame(input, tables)
}
