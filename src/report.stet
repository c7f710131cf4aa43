// Puts a simulation's results into words. Every time is given in milliseconds.
import unicode { Align }
import ./kernel { Kernel }

fn milliseconds(micros: Int) -> Text { "{micros / 1000}.{(micros % 1000).zero_pad(3)}" }

fn percentage(part: Int, whole: Int) -> Text {
  tenths = part.mul_div(1000, whole, :half_even) else panic("a part is no more than its whole")
  "{tenths / 10}.{tenths % 10}%"
}

// The first column holds names, and the others hold numbers.
fn layout(rows: [List<Text>]) -> Text {
  alignments = List.filled_by(rows[0].size, column => if column == 0 { Align.left } else { :right })
  unicode.format_table(rows, alignments)
}

fn core_time_table(kernel: Kernel) -> Text {
  total = kernel.cores.size * kernel.now
  worked = kernel.cores.sum(core => core.worked)
  stalled = kernel.cores.sum(core => core.stalled)
  var rows: List<List<Text>> = [["Core time", "ms", "share"]]
  for (label, time) in [
    ("working", worked),
    ("refilling caches", stalled),
    ("idle", total - worked - stalled),
  ] {
    rows.push([label, milliseconds(time), percentage(time, total)])
  }

  layout(rows)
}

fn task_table(kernel: Kernel) -> Text {
  var rows: List<List<Text>> = [
    ["Task", "count", "worked", "stalled", "waited", "longest wait", "migrations"],
  ]
  for index, workload in kernel.scenario.workloads {
    usage = kernel.usage[index]
    times = [usage.worked, usage.stalled, usage.waited, usage.longest_wait].map(milliseconds)
    rows.push([workload.name, "{workload.count}"] + times + ["{usage.migrations}"])
  }

  layout(rows)
}

pub fn summary(kernel: Kernel) -> Text {
  machine = "{kernel.tasks.size.with_noun("task")} on {kernel.cores.size.with_noun("core")}"
  heading = "Simulated {machine} for {milliseconds(kernel.now)} ms.\n"
  [heading, core_time_table(kernel), task_table(kernel)].join("\n")
}
