// A task's decaying load, in fixed point. It's the task's weight times the share of the recent past
// for which it wanted a core. As in Linux, the past counts half as much every 32.768 ms.
import ./units { Micros, Weight, max_weight }

const half_life_bits = 15
const share_bits = 30
const full_share = 1 << share_bits
const factor_bits = 32
const factor_one = 1 << factor_bits

// The load of a task that has a weight of 1 and never sleeps.
pub const load_per_weight = 1024

// A load is never 0, or moving its task could never narrow a gap, even to a core that's idle.
pub type Load = Int where 1 <= it <= max_weight * load_per_weight

type Share = Int where 0 <= it <= full_share
type ShortShare = u32 where it <= full_share
type Factor = Int where 0 <= it <= factor_one

fn decay_factor(elapsed: Int) -> Factor {
  exact = F64(0.5).pow(F64(elapsed) / F64(1 << half_life_bits))
  (exact * F64(factor_one)).round().to_int(0, factor_one) else panic("a factor is at most 1")
}

// What's left after each number of whole 1,024 us periods in a half-life, and of microseconds in a
// period. They're worked out when the program is built, so no float is used while it runs.
const period_factors: List<Factor> = List.filled_by(32, periods => decay_factor(periods * 1024))
const micro_factors: List<Factor> = List.filled_by(1024, micros => decay_factor(micros))

fn scaled(share: Share, factor: Factor) -> Share {
  claim result <= share

  (share * factor) >> factor_bits
}

// Takes the same few steps however much time has passed.
inline fn decayed(share: Share, elapsed: Micros) -> Share {
  claim result <= share

  half_lives = elapsed >> half_life_bits
  if half_lives > share_bits { return 0 }
  after_periods = scaled(share, period_factors[(elapsed >> 10) & 31])
  scaled(after_periods, micro_factors[elapsed & 1023]) >> half_lives
}

// How much a task has wanted a core lately. A new task is assumed to want one all the time.
pub type Demand { share: ShortShare = full_share }

pub fn Demand.new() -> Demand { Demand {} }

// The demand after the task has been running or waiting for this long.
pub inline fn Demand.after_runnable(self, elapsed: Micros) -> Demand {
  claim result.share >= @share

  Demand { share: u32(full_share - decayed(full_share - @share, elapsed)) }
}

pub inline fn Demand.after_sleeping(self, elapsed: Micros) -> Demand {
  claim result.share <= @share

  Demand { share: u32(decayed(@share, elapsed)) }
}

pub inline fn Demand.load(self, weight: Weight) -> Load {
  claim result <= weight * load_per_weight

  max(1, weight * Int(@share) / (full_share / load_per_weight))
}
