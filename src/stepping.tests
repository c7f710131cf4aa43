// Helpers for the tests that follow a simulation a step at a time.
import ./core_set { for_each_bit }
import ./units { Core }
import ./waste { Cause, Stretch }

pub data Onset { time: Int, cause: Cause, task: Int, task_core: Int }

pub data Line { onset: Onset, end: Int, cores: List<Core> }

pub fn lines_of(stretches: [Stretch]) -> List<Line> {
  var lines = List<Line>(), cores = List<Core>()
  for part in stretches {
    for_each_bit(part.cores, at => cores.push(Int(part.word) * 64 + at))
    if part.is_continued { continue }
    (time, cause, task) = (part.onset.time(), part.onset.cause(), part.onset.task())
    onset = Onset { time, cause, task, task_core: part.task_core }
    lines.push(Line { onset, end: part.end, cores: cores.take() })
  }

  lines
}
