// Puts a simulation's totals into tables. Every time is given in milliseconds.
import unicode { Align }
import ./blame { Blame, Wait }
import ./journal { Reason }
import ./lines { task_name }
import ./load { load_per_weight }
import ./scenario { Scenario }
import ./simulation { Totals }
import ./topology { Topology }
import ./wait_times { WaitTimes }
import ./waste { Cause }

fn milliseconds(micros: Int) -> Text { "{micros / 1000}.{(micros % 1000).zero_pad(3)}" }

// In units of weight, so a task that never sleeps shows its weight.
fn load_text(load: Int) -> Text {
  "{load / load_per_weight}.{(load % load_per_weight * 1000 / load_per_weight).zero_pad(3)}"
}

fn percentage(part: Int, whole: Int) -> Text {
  tenths = part.mul_div(1000, whole, :half_even) else panic("a part is no more than its whole")
  "{tenths / 10}.{tenths % 10}%"
}

// The first column holds names, and the others hold numbers.
fn layout(rows: [List<Text>]) -> Text {
  alignments = List.filled_by(rows[0].size, column => if column == 0 { Align.left } else { :right })
  unicode.format_table(rows, alignments)
}

fn core_time_table(scenario: Scenario, totals: Totals) -> Text {
  total = scenario.topology.core_count * scenario.settings.duration
  worked = totals.accounts.cores.sum(core => core.worked)
  stalled = totals.accounts.cores.sum(core => core.stalled)
  var rows: List<List<Text>> = [["Core time", "ms", "share"]]
  for (label, time) in [
    ("working", worked),
    ("refilling caches", stalled),
    ("idle", total - worked - stalled),
  ] {
    rows.push([label, milliseconds(time), percentage(time, total)])
  }

  layout(rows)
}

fn waste_table(scenario: Scenario, totals: Totals) -> Text {
  total = scenario.topology.core_count * scenario.settings.duration
  var rows: List<List<Text>> = [["Idle while work waited", "ms", "share"]]
  for cause in Cause.all {
    time = totals.observed.wasted.sum(times => times[Int(cause)])
    rows.push(["{cause.label}: {cause.explanation}", milliseconds(time), percentage(time, total)])
  }

  fillable = totals.observed.fillable
  rows.push([
    "of which the waiting tasks could fill at most",
    milliseconds(fillable),
    percentage(fillable, total),
  ])
  layout(rows)
}

// The migrations table's rows, which are also the last columns of each table of blame.
fn level_labels(topology: Topology) -> List<Text> {
  topology.level_names.map(name => "within {name}")
}

// Has a row for each kind of cache, which counts the moves that had it as their smallest in common.
fn migration_table(scenario: Scenario, totals: Totals) -> Text {
  topology = scenario.topology
  var in_all = List.filled(Reason.all.size, 0)
  var by_level = List.filled(topology.level_names.size, in_all)
  for group in topology.core_count..topology.groups.size {
    for reason, count in totals.observed.migration_counts[group] {
      by_level[topology.level_of(group)][reason] += count
      in_all[reason] += count
    }
  }

  var rows: List<List<Text>> = [["Migrations"] + Reason.all.map(reason => "{reason.label}")]
  for level, label in level_labels(topology) {
    rows.push([label] + by_level[level].map(count => "{count}"))
  }

  rows.push(["in all"] + in_all.map(count => "{count}"))
  layout(rows)
}

fn search_line(totals: Totals) -> Text {
  counts = totals.accounts.search_counts
  searches = counts.searches.with_noun("search", "searches")
  "{searches} looked at {counts.examined.with_noun("task")}, and at most {counts.most_examined} in one.\n"
}

pub fn core_table(totals: Totals) -> Text {
  causes = Cause.all.map(cause => "{cause.label}")
  var rows: List<List<Text>> = [["Core", "worked", "stalled"] + causes + ["final load"]]
  for core, state in totals.accounts.cores {
    times = [state.worked, state.stalled].map(milliseconds)
      + totals.observed.wasted[core].map(milliseconds)
    rows.push(["{core}"] + times + [load_text(state.load)])
  }

  layout(rows)
}

fn task_table(scenario: Scenario, totals: Totals) -> Text {
  var rows: List<List<Text>> = [
    ["Task", "count", "worked", "stalled", "waited", "longest wait", "migrations"],
  ]
  for index, workload in scenario.workloads {
    (usage, delays) = (totals.accounts.usage[index], totals.observed.delays[index])
    times = [usage.worked, usage.stalled, delays.waited, delays.longest_wait].map(milliseconds)
    rows.push([workload.name, "{workload.count}"] + times + ["{delays.migrations}"])
  }

  layout(rows)
}

pub fn summary(scenario: Scenario, totals: Totals) -> Text {
  cores = scenario.topology.core_count.with_noun("core")
  machine = "{scenario.task_count().with_noun("task")} on {cores}"
  heading = "Simulated {machine} for {milliseconds(scenario.settings.duration)} ms.\n"
  tables = [
    core_time_table(scenario, totals),
    waste_table(scenario, totals),
    migration_table(scenario, totals),
    task_table(scenario, totals),
  ]
  "{heading}{search_line(totals)}\n{tables.join("\n")}"
}

fn wait_headings(levels: [Text]) -> List<Text> {
  ["waited", "all busy", "pinned", "cache-hot"] + levels
}

fn wait_cells(times: WaitTimes, levels: [Text]) -> List<Text> {
  ([times.waited()] + times.columns(levels.size)).map(milliseconds)
}

fn total_of(times: [WaitTimes], positions: [Size]) -> WaitTimes {
  var total = WaitTimes {}
  for at in positions { total.add(times[at]) }
  total
}

fn wait_table(
  title: Text,
  times: [WaitTimes],
  levels: [Text],
  top: Size,
  name_of: fn(Size) -> Text,
) -> Text {
  ranked = blame.ranked(times)
  var rows: List<List<Text>> = [[title] + wait_headings(levels)]
  for at in ranked.first_items(top) { rows.push([name_of(at)] + wait_cells(times[at], levels)) }
  if ranked.size > top {
    rows.push(["the rest"] + wait_cells(total_of(times, ranked[top..]), levels))
  }

  rows.push(["in all"] + wait_cells(total_of(times, ranked), levels))
  layout(rows)
}

fn longest_wait_table(scenario: Scenario, totals: Blame, levels: [Text], top: Size) -> Text {
  first_tasks = scenario.first_tasks()
  var rows: List<List<Text>> = [["Longest waits", "from", "core"] + wait_headings(levels)]
  for index in blame.ranked(totals.by_workload).first_items(top) {
    Wait { task, since, core, times } = totals.longest[index]
    name = task_name(scenario.workloads[index], first_tasks[index], task)
    rows.push([name, milliseconds(since), "{core}"] + wait_cells(times, levels))
  }

  layout(rows)
}

// Each table shows this many rows at most, apart from its totals.
pub fn blame_tables(scenario: Scenario, totals: Blame, top: Size) -> Text {
  levels = level_labels(scenario.topology)
  [
    wait_table("Waits by task", totals.by_workload, levels, top, at => scenario.workloads[at].name),
    wait_table("Waits by queue", totals.by_queue, levels, top, core => "core {core}"),
    longest_wait_table(scenario, totals, levels, top),
  ].join("\n")
}
