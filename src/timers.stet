// Numbered alarms, which go off in order of time and then of number.
//
// They're kept in a hierarchical timing wheel, so an alarm's cost doesn't grow with how many there
// are. Each level has a slot for each value of one six-bit digit of the time. An alarm waits at the
// highest digit in which its time differs from the clock, and drops a level as the clock gets near.
import ./units { Micros }

const number_bits = 22
const digit_bits = 6
const slots_per_level = 1 << digit_bits
const level_count = 7

// A slot that held more alarms than this gives its memory back.
const max_kept_alarms = 4096

pub type AlarmNumber = Int where 0 <= it < 1 << number_bits

pub type Timers {
  clock: Micros = 0,
  occupied: [u64; level_count] = [0; level_count],  // a bit for each slot that has an alarm
  slots: List<List<Int>>,  // An alarm is one word: its time, and then its number.
  ringing: List<Int> = [],  // the alarms that are due, with the next one last
}

pub fn Timers.new() -> Timers {
  Timers { slots: List.filled(level_count * slots_per_level, List<Int>()) }
}

pub fn Timers.add(edit self, time: Micros, number: AlarmNumber) {
  require time >= @clock

  @insert((time << number_bits) | number)
}

fn number_of(alarm: Int) -> AlarmNumber { alarm & ((1 << number_bits) - 1) }

fn Timers.insert(edit self, alarm: Int) {
  time = alarm >> number_bits
  level = (u64((time ^ @clock) | 1).bit_width() - 1) / digit_bits
  digit = (time >> (level * digit_bits)) & (slots_per_level - 1)
  @occupied[level] |= u64(1) << digit
  @slots[level * slots_per_level + digit].push(alarm)
}

data Slot { level: Int, digit: Int, start: Int }

fn Timers.first_slot(self) -> Slot? {
  level = try @occupied.find_where(bits => bits != 0)
  digit = @occupied[level].trailing_zeros()
  shift = level * digit_bits
  Slot { level, digit, start: (((@clock >> shift) & ~(slots_per_level - 1)) | digit) << shift }
}

// When to call `pop_due` next, once it has returned none. That may be earlier than the next alarm,
// but it's never later, nor after `limit`.
pub fn Timers.next_time(self, limit: Micros) -> Micros {
  if @first_slot() is some(slot) { min(slot.start, limit) } else { limit }
}

// Most alarms are passed to `on_near` shortly before they're due, so that the caller can prefetch.
pub fn Timers.pop_due(edit self, now: Micros, on_near: fn(AlarmNumber)) -> AlarmNumber? {
  while @ringing.is_empty() {
    if @first_slot() is some(slot) and slot.start <= now {
      if slot.level == 1 {
        for alarm in @slots[slots_per_level + slot.digit] { on_near(number_of(alarm)) }
      }

      @open(slot)
    } else {
      @clock = now
      return none
    }
  }

  @ringing.pop().map(number_of)
}

// Moves the clock to a slot's start, and its alarms to a lower level, or else rings them.
fn Timers.open(edit self, slot: Slot) {
  @clock = slot.start
  @occupied[slot.level] &= ~(u64(1) << slot.digit)
  index = slot.level * slots_per_level + slot.digit
  if slot.level == 0 {
    @ringing.extend(@slots[index])
    if @ringing.size > 1 { @ringing.sort_by(alarm => -alarm) }
  } else {
    for at in 0..@slots[index].size { @insert(@slots[index][at]) }
  }

  if @slots[index].size > max_kept_alarms { @slots[index] = [] } else { @slots[index].clear() }
}
