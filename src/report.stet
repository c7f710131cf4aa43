// Puts a simulation's totals into tables. Every time is given in milliseconds.
import unicode { Align }
import ./journal { Reason }
import ./load { load_per_weight }
import ./scenario { Scenario }
import ./simulation { Totals }
import ./waste { Cause }

fn milliseconds(micros: Int) -> Text { "{micros / 1000}.{(micros % 1000).zero_pad(3)}" }

// In units of weight, so a task that never sleeps shows its weight.
fn load_text(load: Int) -> Text {
  "{load / load_per_weight}.{(load % load_per_weight * 1000 / load_per_weight).zero_pad(3)}"
}

fn percentage(part: Int, whole: Int) -> Text {
  tenths = part.mul_div(1000, whole, :half_even) else panic("a part is no more than its whole")
  "{tenths / 10}.{tenths % 10}%"
}

// The first column holds names, and the others hold numbers.
fn layout(rows: [List<Text>]) -> Text {
  alignments = List.filled_by(rows[0].size, column => if column == 0 { Align.left } else { :right })
  unicode.format_table(rows, alignments)
}

fn core_time_table(scenario: Scenario, totals: Totals) -> Text {
  total = scenario.topology.core_count * scenario.settings.duration
  worked = totals.accounts.cores.sum(core => core.worked)
  stalled = totals.accounts.cores.sum(core => core.stalled)
  var rows: List<List<Text>> = [["Core time", "ms", "share"]]
  for (label, time) in [
    ("working", worked),
    ("refilling caches", stalled),
    ("idle", total - worked - stalled),
  ] {
    rows.push([label, milliseconds(time), percentage(time, total)])
  }

  layout(rows)
}

fn waste_table(scenario: Scenario, totals: Totals) -> Text {
  total = scenario.topology.core_count * scenario.settings.duration
  var rows: List<List<Text>> = [["Idle while work waited", "ms", "share"]]
  for cause in Cause.all {
    time = totals.observed.wasted.sum(times => times[Int(cause)])
    rows.push(["{cause.label}: {cause.explanation}", milliseconds(time), percentage(time, total)])
  }

  fillable = totals.observed.fillable
  rows.push([
    "of which the waiting tasks could fill at most",
    milliseconds(fillable),
    percentage(fillable, total),
  ])
  layout(rows)
}

// Has a row for each kind of cache, which counts the moves that had it as their smallest in common.
fn migration_table(scenario: Scenario, totals: Totals) -> Text {
  topology = scenario.topology
  var by_name = Map<Text, List<Int>>(), in_all = List.filled(Reason.all.size, 0)
  for group in topology.core_count..topology.groups.size {
    edit counts =
      by_name.get_or_insert(topology.groups[group].name, List.filled(Reason.all.size, 0))
    for reason, count in totals.observed.migration_counts[group] {
      counts[reason] += count
      in_all[reason] += count
    }
  }

  var rows: List<List<Text>> = [["Migrations"] + Reason.all.map(reason => "{reason.label}")]
  for name, counts in by_name {
    rows.push(["within {name}"] + counts.map(count => "{count}"))
  }

  rows.push(["in all"] + in_all.map(count => "{count}"))
  layout(rows)
}

fn search_line(totals: Totals) -> Text {
  counts = totals.accounts.search_counts
  searches = counts.searches.with_noun("search", "searches")
  "{searches} looked at {counts.examined.with_noun("task")}, and at most {counts.most_examined} in one.\n"
}

pub fn core_table(totals: Totals) -> Text {
  causes = Cause.all.map(cause => "{cause.label}")
  var rows: List<List<Text>> = [["Core", "worked", "stalled"] + causes + ["final load"]]
  for core, state in totals.accounts.cores {
    times = [state.worked, state.stalled].map(milliseconds)
      + totals.observed.wasted[core].map(milliseconds)
    rows.push(["{core}"] + times + [load_text(state.load)])
  }

  layout(rows)
}

fn task_table(scenario: Scenario, totals: Totals) -> Text {
  var rows: List<List<Text>> = [
    ["Task", "count", "worked", "stalled", "waited", "longest wait", "migrations"],
  ]
  for index, workload in scenario.workloads {
    (usage, delays) = (totals.accounts.usage[index], totals.observed.delays[index])
    times = [usage.worked, usage.stalled, delays.waited, delays.longest_wait].map(milliseconds)
    rows.push([workload.name, "{workload.count}"] + times + ["{delays.migrations}"])
  }

  layout(rows)
}

pub fn summary(scenario: Scenario, totals: Totals) -> Text {
  cores = scenario.topology.core_count.with_noun("core")
  machine = "{scenario.task_count().with_noun("task")} on {cores}"
  heading = "Simulated {machine} for {milliseconds(scenario.settings.duration)} ms.\n"
  tables = [
    core_time_table(scenario, totals),
    waste_table(scenario, totals),
    migration_table(scenario, totals),
    task_table(scenario, totals),
  ]
  "{heading}{search_line(totals)}\n{tables.join("\n")}"
}
