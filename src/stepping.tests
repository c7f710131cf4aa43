// Helpers for the tests that follow a simulation a step at a time.
import ./core_set { for_each_bit }
import ./kernel { Kernel }
import ./observer { Findings, Listing, Migration, Observer }
import ./scenario { Scenario }
import ./units { Core }
import ./waste { Cause, Stretch }

pub data Onset { time: Int, cause: Cause, task: Int, task_core: Int }

pub data Line { onset: Onset, end: Int, cores: List<Core> }

fn lines_of(stretches: [Stretch]) -> List<Line> {
  var lines = List<Line>(), cores = List<Core>()
  for part in stretches {
    for_each_bit(part.cores, at => cores.push(Int(part.word) * 64 + at))
    if part.is_continued { continue }
    (time, cause, task) = (part.onset.time(), part.onset.cause(), part.onset.task())
    onset = Onset { time, cause, task, task_core: part.task_core }
    lines.push(Line { onset, end: part.end, cores: cores.take() })
  }

  lines
}

// The migrations and the ended stretches are those of the latest step.
pub data Stepper {
  kernel: Kernel,
  observer: Observer,
  migrations: List<Migration> = [],
  ended: List<Line> = [],
}

pub fn Stepper.new(scenario: Scenario) -> Stepper {
  Stepper { kernel: Kernel.new(scenario), observer: Observer.new(scenario, Listing {}) }
}

// Does all that's due now, and moves the clock on to the next moment when something may be.
pub fn Stepper.step(edit self) {
  var found = Findings {}
  @kernel.journal.clear()
  @kernel.run(@kernel.now + 1, 1 << 40)
  @observer.follow(@kernel.journal, edit found, (edit _) => {})
  @observer.advance(@kernel.now, edit found)
  if @kernel.is_finished() { @observer.finish(edit found) }
  @ended = lines_of(found.stretches)
  @migrations = found.migrations
}
