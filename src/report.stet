// Puts a simulation's results into words. Every time is given in milliseconds.
import printf
import unicode { Align }
import ./core_set { format_cores }
import ./kernel { Kernel }
import ./units { TaskId }
import ./waste { Cause, Stretch }

fn milliseconds(micros: Int) -> Text { "{micros / 1000}.{(micros % 1000).zero_pad(3)}" }

fn percentage(part: Int, whole: Int) -> Text {
  tenths = part.mul_div(1000, whole, :half_even) else panic("a part is no more than its whole")
  "{tenths / 10}.{tenths % 10}%"
}

fn task_name(kernel: Kernel, id: TaskId) -> Text {
  task = kernel.tasks[id]
  workload = kernel.scenario.workloads[task.workload]
  name = printf.replace_control_chars(workload.name)
  if workload.count == 1 { name } else { "{name}#{task.number}" }
}

pub fn stretch_line(kernel: Kernel, stretch: Stretch) -> Text {
  onset = stretch.onset
  times = "{milliseconds(onset.time)} to {milliseconds(stretch.end)}"
  cores = "{if stretch.cores.size == 1 { "core" } else { "cores" }} {format_cores(stretch.cores)}"
  waiter = "{task_name(kernel, onset.task)} waited on core {onset.task_core}"
  "{times}: {cores} idled while {waiter} ({onset.cause.label})\n"
}

// The first column holds names, and the others hold numbers.
fn layout(rows: [List<Text>]) -> Text {
  alignments = List.filled_by(rows[0].size, column => if column == 0 { Align.left } else { :right })
  unicode.format_table(rows, alignments)
}

fn core_time_table(kernel: Kernel) -> Text {
  total = kernel.cores.size * kernel.now
  worked = kernel.cores.sum(core => core.worked)
  stalled = kernel.cores.sum(core => core.stalled)
  var rows: List<List<Text>> = [["Core time", "ms", "share"]]
  for (label, time) in [
    ("working", worked),
    ("refilling caches", stalled),
    ("idle", total - worked - stalled),
  ] {
    rows.push([label, milliseconds(time), percentage(time, total)])
  }

  layout(rows)
}

fn waste_table(kernel: Kernel) -> Text {
  total = kernel.cores.size * kernel.now
  var rows: List<List<Text>> = [["Idle while work waited", "ms", "share"]]
  for cause in Cause.all {
    time = kernel.waste.by_core.sum(times => times[Int(cause)])
    rows.push(["{cause.label}: {cause.explanation}", milliseconds(time), percentage(time, total)])
  }

  fillable = kernel.waste.fillable
  rows.push([
    "of which the waiting tasks could fill at most",
    milliseconds(fillable),
    percentage(fillable, total),
  ])
  layout(rows)
}

fn task_table(kernel: Kernel) -> Text {
  var rows: List<List<Text>> = [
    ["Task", "count", "worked", "stalled", "waited", "longest wait", "migrations"],
  ]
  for index, workload in kernel.scenario.workloads {
    usage = kernel.usage[index]
    times = [usage.worked, usage.stalled, usage.waited, usage.longest_wait].map(milliseconds)
    rows.push([workload.name, "{workload.count}"] + times + ["{usage.migrations}"])
  }

  layout(rows)
}

pub fn summary(kernel: Kernel) -> Text {
  machine = "{kernel.tasks.size.with_noun("task")} on {kernel.cores.size.with_noun("core")}"
  heading = "Simulated {machine} for {milliseconds(kernel.now)} ms.\n"
  [heading, core_time_table(kernel), waste_table(kernel), task_table(kernel)].join("\n")
}
