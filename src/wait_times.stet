// Waiting time in microseconds, divided by why the task waited.
import ./topology { Level }

pub data LevelTime { level: Level, time: Int }

pub data WaitTimes {
  all_busy: Int = 0,
  pinned: Int = 0,
  cache_hot: Int = 0,
  // In order of level. Each waiting task has one of these, and a machine may have thousands of
  // levels, so those that have had no time are left out.
  within: List<LevelTime> = [],
}

pub fn WaitTimes.waited(self) -> Int {
  @all_busy + @pinned + @cache_hot + @within.sum(entry => entry.time)
}

// The times in the order of the report's columns.
pub fn WaitTimes.columns(self, level_count: Size) -> List<Int> {
  var within = List.filled(level_count, 0)
  for entry in @within { within[entry.level] += entry.time }
  [@all_busy, @pinned, @cache_hot] + within
}

pub fn WaitTimes.clear(edit self) {
  (@all_busy, @pinned, @cache_hot) = (0, 0, 0)
  @within.clear()
}

pub fn WaitTimes.add_within(edit self, level: Level, time: Int) {
  if time == 0 { return }
  at = @within.partition_point(entry => entry.level < level)
  if at < @within.size and @within[at].level == level {
    @within[at].time += time
  } else {
    @within.insert(at, LevelTime { level, time })
  }
}

pub fn WaitTimes.add(edit self, other: WaitTimes) {
  @all_busy += other.all_busy
  @pinned += other.pinned
  @cache_hot += other.cache_hot
  for entry in other.within { @add_within(entry.level, entry.time) }
}

pub fn WaitTimes.subtract(edit self, other: WaitTimes) {
  @all_busy -= other.all_busy
  @pinned -= other.pinned
  @cache_hot -= other.cache_hot
  for entry in other.within { @add_within(entry.level, -entry.time) }
}

test "adds and subtracts column by column" (changes: List<(Bool, [i8; 3], List<(u8, i8)>)>) {
  var total = WaitTimes {}, expected = List.filled(3 + 8, 0)
  for (is_added, [all_busy, pinned, cache_hot], within) in changes {
    sign = if is_added { 1 } else { -1 }
    var times = WaitTimes { all_busy, pinned, cache_hot }
    for column, time in [all_busy, pinned, cache_hot] { expected[column] += sign * time }
    for (level, time) in within {
      times.add_within(level % 8, time)
      expected[3 + level % 8] += sign * time
    }

    if is_added { total.add(times) } else { total.subtract(times) }
    expect total.columns(8) == expected
    expect total.waited() == expected.sum()
    expect total.within.size <= 8
  }
}
