// The numbers that the simulation counts in. Their limits keep its 64-bit fixed point exact, and
// apart from the one on time, they're those of Linux.

pub const max_cores = 1 << core_bits
pub const max_tasks = 1 << task_bits
pub const max_weight = 1 << 18
pub const max_time = 1_000_000_000_000  // a million seconds

// The bits that each takes where several are packed into one word. A job takes as many as a task.
pub const core_bits = 13
pub const task_bits = 22
pub const time_bits = u64(max_time).bit_width()

pub type Core = Int where 0 <= it < max_cores
pub type TaskId = Int where 0 <= it < max_tasks

// A task has a job while it's awake. The ids are used again, so that they stay small.
pub type JobId = Int where 0 <= it < max_tasks

pub type Weight = Int where 1 <= it <= max_weight

// A length of time, or a moment counted from the start of the simulation.
pub type Micros = Int where 0 <= it <= max_time

// Narrow forms, for records that there are many of.
pub type ShortCore = u16 where it < max_cores
pub type ShortId = u32 where it < max_tasks
pub type ShortWeight = u32 where 1 <= it <= max_weight
