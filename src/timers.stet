// Numbered alarms, which go off in order of time and then of number. Each is kept in one of three
// places, so that the usual ones cost the same however many there are.
// - The wheel has a slot for each microsecond of the next 4 ms, which holds one alarm.
// - The calendar has a page for each 1,024 us of the next second, which is sorted when it's
//   reached.
// - A heap holds those that fit in neither.
//
// The claims say that an alarm goes off at most once. That it goes off on time is only tested.
part proofs/timers

import sorted/numbers
import ./units { Micros, task_bits }

const number_bits = task_bits  // The kernel numbers its alarms by task.
const wheel_slots = 4096
const page_bits = 10
const page_count = 1024

// How many alarms ahead `pop` gives notice of one.
const notice = 8

pub type AlarmNumber = Int where 0 <= it < 1 << number_bits

// An alarm's time and then one more than its number. With 0 there, it's the time to turn to a page.
type AlarmKey = Int where it >= 0

const key_shift = number_bits + 1
const no_key = Int.max_value()

inline fn key_of(time: Micros, number: AlarmNumber) -> AlarmKey {
  claim result >> key_shift == time, number_of(result) == number

  (time << key_shift) + number + 1
}

// This is no alarm's number if the key is `no_key`, or is the time to turn to a page.
spec fn number_of(key: AlarmKey) -> Int { (key & ((1 << key_shift) - 1)) - 1 }

spec fn has_bit_at(word: u64, at: Int) -> Bool { ((word >> (at & 63)) & 1) == 1 }

spec fn slot_of(key: AlarmKey) -> Int { (key >> key_shift) & (wheel_slots - 1) }

// The number of the alarm that's in one of the wheel's slots, or -1.
spec fn alarm_in(occupied: [u64; 64], held: [u32; wheel_slots], slot: Int) -> Int {
  if 0 <= slot < wheel_slots and has_bit_at(occupied[slot >> 6], slot) { held[slot] } else { -1 }
}

type Wheel {
  first: AlarmKey = no_key,
  occupied_words: u64 = 0,
  occupied: [u64; 64] = [0; 64],
  numbers: [u32; wheel_slots] = [0; wheel_slots],
}
  claim every word in 0..64 { has_bit_at(@occupied_words, word) == (@occupied[word] != 0) }
  claim @first == no_key
    or alarm_in(@occupied, @numbers, slot_of(@first)) == number_of(@first)
      and number_of(@first) >= 0

spec fn Wheel.count(self, number: AlarmNumber) -> Int {
  opaque

  claim result >= 0

  range_list(0, wheel_slots).sum(slot => Int(alarm_in(@occupied, @numbers, slot) == number))
}

// Returns false if the alarm doesn't fit. No word of `occupied` is used for two turns at once.
inline fn Wheel.add(edit self, now: Micros, time: Micros, number: AlarmNumber) -> Bool {
  claim every each: AlarmNumber {
    @count(each) == (old self).count(each) + Int(result and each == number)
  } by {
    @differs_at(old self, time & (wheel_slots - 1), each)
  }

  claim @first <= old @first, result or @first == old @first

  (word, bit) = ((time >> 6) & 63, u64(1) << (time & 63))
  if time - now >= wheel_slots - 64 or (@occupied[word] & bit) != 0 { return false }
  @occupied[word] |= bit
  @occupied_words |= u64(1) << word
  @numbers[time & (wheel_slots - 1)] = u32(number)
  @first = min(@first, key_of(time, number))
  true
}

inline fn Wheel.remove_first(edit self, now: Micros) {
  proved require now == @first >> key_shift
  claim every each: AlarmNumber {
    @count(each) == (old self).count(each) - Int(each == number_of(old @first))
  } by {
    @differs_at(old self, now & (wheel_slots - 1), each)
  }

  word = (now >> 6) & 63
  @occupied[word] &= ~(u64(1) << (now & 63))
  @occupied_words ^= u64(Int(@occupied[word] == 0)) << word
  if @occupied_words == 0 {
    @first = no_key
    return
  }

  next_word = (now >> 6) + @occupied_words.rotate_right(word).trailing_zeros()
  proof finds_next_bit(@occupied_words, now >> 6)
  time = next_word * 64 + @occupied[next_word & 63].trailing_zeros()
  prove @occupied[next_word & 63] != 0
  @first = key_of(time, @numbers[time & (wheel_slots - 1)])
}

// An entry has an alarm's time within its page, and then its number.
type Calendar {
  first: AlarmKey = no_key,
  open_page: Int = -1,
  entries: List<u32> = [],  // the open page's, in order
  done: Size = 0,           // how many of them have gone off
  occupied: [u64; page_count / 64] = [0; page_count / 64],
  pages: List<List<u32>>,
}
  claim @done <= @entries.size

// If `first` is an alarm, it's the open page's next.
spec fn Calendar.knows_first(self) -> Bool {
  @first == no_key
    or number_of(@first) == -1
    or (@done < @entries.size and number_of(@first) == number_in(@entries[@done]))
}

spec fn count_in(entries: [u32], number: AlarmNumber) -> Int {
  entries.count(entry => number_in(entry) == number)
}

spec fn Calendar.count(self, number: AlarmNumber) -> Int {
  claim result >= 0

  count_in(@entries[@done..], number) + @pages.sum(page => count_in(page, number))
}

inline fn number_in(entry: u32) -> AlarmNumber { Int(entry) & ((1 << number_bits) - 1) }

// Returns false if the alarm doesn't fit.
inline fn Calendar.add(edit self, now: Micros, time: Micros, number: AlarmNumber) -> Bool {
  claim every each: AlarmNumber {
    @count(each) == (old self).count(each) + Int(result and each == number)
  }

  claim @first <= old @first, result or @first == old @first

  page = time >> page_bits
  has_begun = page == @open_page or (page << page_bits) < now
  if has_begun or page - (now >> page_bits) >= page_count { return false }
  index = page & (page_count - 1)
  if @pages[index].is_empty() {
    @occupied[index >> 6] |= u64(1) << (index & 63)
    @first = min(@first, page << (page_bits + key_shift))
  }

  @pages[index].push(u32(((time & ((1 << page_bits) - 1)) << number_bits) | number))
  true
}

fn Calendar.turn_to(edit self, page: Int) {
  claim every each: AlarmNumber { @count(each) <= (old self).count(each) }

  index = page & (page_count - 1)
  @occupied[index >> 6] &= ~(u64(1) << (index & 63))
  @entries = @pages[index].take()
  numbers.sort_u32s(edit @entries)
  (@open_page, @done) = (page, 0)
}

inline fn Calendar.find_first(self) -> AlarmKey {
  entry = @entries.get(@done) else return @next_turn()
  key_of((@open_page << page_bits) + (Int(entry) >> number_bits), number_in(entry))
}

fn Calendar.next_turn(self) -> AlarmKey {
  claim result == no_key or number_of(result) == -1

  var page = @open_page
  while page < @open_page + page_count {
    later = @occupied[(page & (page_count - 1)) >> 6] >> (page & 63)
    if later != 0 {
      return (page + later.trailing_zeros()) << (page_bits + key_shift)
    }

    page = (page | 63) + 1
  }

  no_key
}

pub type Timers {
  first: AlarmKey = no_key,
  calendar: Calendar,
  heap: Heap<AlarmKey> = Heap(),
  first_in_heap: AlarmKey = no_key,
  wheel: Wheel = Wheel {},
}
  claim @first == min(min(@first_in_heap, @calendar.first), @wheel.first)
  claim @first_in_heap == (@heap.items().first() else no_key)
  claim @calendar.knows_first()

// How many alarms with this number have yet to go off.
pub spec fn Timers.count(self, number: AlarmNumber) -> Int {
  opaque

  claim result >= 0

  @wheel.count(number)
    + @calendar.count(number)
    + @heap.items().sum(key => Int(number_of(key) == number))
}

pub fn Timers.new() -> Timers {
  claim every number: AlarmNumber { result.count(number) == 0 }

  Timers { calendar: Calendar { pages: List.filled(page_count, List<u32>()) } }
}

// `now` never goes back, nor past `next_time`.
pub inline fn Timers.add(edit self, now: Micros, time: Micros, number: AlarmNumber) {
  require time >= now
  claim every each: AlarmNumber { @count(each) == (old self).count(each) + Int(each == number) }

  if @wheel.add(now, time, number) {
    @first = min(@first, @wheel.first)
  } else if @calendar.add(now, time, number) {
    @first = min(@first, @calendar.first)
  } else {
    @add_to_heap(key_of(time, number))
  }
}

fn Timers.add_to_heap(edit self, key: AlarmKey) {
  claim every each: AlarmNumber {
    @count(each) == (old self).count(each) + Int(each == number_of(key))
  }

  @heap.push(key, (first, second) => first < second)
  @first_in_heap = @heap.peek() else no_key
  @first = min(min(@first_in_heap, @calendar.first), @wheel.first)
}

fn Timers.pop_heap(edit self) {
  claim every each: AlarmNumber {
    @count(each) == (old self).count(each) - Int(each == number_of(old @first_in_heap))
  }

  _ = @heap.pop((first, second) => first < second)
  @first_in_heap = @heap.peek() else no_key
  @first = min(min(@first_in_heap, @calendar.first), @wheel.first)
}

// When to call `pop` next. That may be earlier than the next alarm, but it's never later. With no
// alarms, it's beyond the longest time.
pub inline fn Timers.next_time(self) -> Int { @first >> key_shift }

// Returns none if no alarm was due after all. Those that were set long ago are passed to `on_near`
// shortly before they go off, so that the caller can prefetch.
pub inline fn Timers.pop(edit self, on_near: fn(AlarmNumber)) -> AlarmNumber? {
  // An alarm goes off only if it was set, and is then gone.
  claim every each: AlarmNumber { @count(each) <= (old self).count(each) - Int(result == each) }

  key = @first
  number = (key & ((1 << key_shift) - 1)) - 1
  if key == @wheel.first {
    @wheel.remove_first(key >> key_shift)
  } else if key == @calendar.first {
    if number < 0 {
      @calendar.turn_to(key >> (key_shift + page_bits))
      for entry in @calendar.entries.first_items(notice + 1) { on_near(number_in(entry)) }
    } else {
      @calendar.done += 1
      if @calendar.entries.get(@calendar.done + notice) is some(entry) { on_near(number_in(entry)) }
    }

    @calendar.first = @calendar.find_first()
  } else {
    @pop_heap()
  }

  @first = min(min(@first_in_heap, @calendar.first), @wheel.first)
  if number < 0 { none } else { number }
}

// The next two of the alarms that were set long ago, if they're about to go off.
pub inline fn Timers.next_two(self) -> (AlarmNumber, AlarmNumber)? {
  (entries, done) = (@calendar.entries[..], @calendar.done)
  if done + 1 < entries.size {
    (number_in(entries[done]), number_in(entries[done + 1]))
  } else {
    none
  }
}
