# Notes

## Rules that must always hold
1. My task runs only on a core that I permitted.
2. My task never runs on two cores at once, and never drops out of the simulation.
3. A balancing move, which is a pull from one queue to another, always narrows the gap between the
   two queues' recorded loads. A waking task is on no queue, so placing it doesn't have to, though it
   counts as a migration.
4. A queue's recorded load is exactly the sum of the loads of its running and waiting tasks, and
   changes in the same step as they do. A sleeping task is on no queue.
5. Every stretch when a core idled while work waited is reported, once, and no other is. That's so
   even if the waiting work isn't permitted on the core.
6. A search for work looks at only a few tasks, however many there are, and finding a stretch's
   cause doesn't visit every task.
7. The same scenario always gives the same report.
8. A busy core never takes a hot task, even if it has only just become busy. A task is hot until it
   has gone without running for as long as the move's whole refill, however much of that it would owe.
9. A stretch is `cache-hot` for just as long as some task that's permitted on the core has waited
   without a break since the core looked. One that began to wait at that very instant counts. Moving
   to another queue is no break, and being given a core is one, however briefly.
10. When two tasks share a one-core machine, each works for at least its weight's share of the time
    that it's awake, less two ticks and what rounding costs it, however they sleep. Rounding costs
    up to 1/16 us whenever a task is charged, and nothing if its weight is a power of two.
11. A heavy task in a busy core's own group never excuses it from trying the queue that it picked,
    if that has over twice its load.
12. Every microsecond of waiting is blamed exactly once: a task line's columns add up to its `waited`
    in the task table, its longest wait is the one in that table, and the two `in all` rows are equal.
13. Asking for blame changes nothing else in the report, and `--summary` changes nothing in the blame.
14. A core going idle or busy doesn't cost a visit to every waiting task. With `--blame` it may cost
    one to each different set of cores that includes it and has a task waiting. Averaged over a run,
    sets that differ only in cores that stay busy count as one.
15. Memory doesn't grow with the duration, with or without `--blame`.
16. An isolated core runs only the tasks that were started on it with `on`, and they run nowhere else.
17. With any options, `isolate` gives exactly the report that editing each task's `cores` by hand
    would. A scenario without it pays nothing for it.
18. While a core stays idle, at most one of its searches ends by leaving a hot task. It may take one
    at every later tick, whatever waits in between and whatever its stretch's cause, until it's given
    any task.
19. A core that's set apart never sways which group is picked.
20. Between one bit of work and the next, a task never stalls for longer than the longest refill of
    its moves in between.

## Other rules
### Reading a scenario
- A range with three dots or one is refused, so after `..` a time needs the 0 of `0.5ms`.
- The `cache` lines' refill times may add up to a million seconds at most.
- `isolate` never permits a task a core that its line doesn't, so `on` still has to be one of its
  `cores`. If it leaves a task no core, the message gives the task's line and that of `isolate`.

### Sharing a core
- At one instant, runs end first, then tasks wake, then cores balance, and then a tick preempts.
- A queue's order decides who runs next, who preempts, and how a search goes through it. In a tie,
  the running task keeps the core, and of two that wait, the one described earlier comes first.
- A queue's floor follows the running task's virtual time, but only up to the point where a waiting
  task would come first. It never goes back. A task that starts, wakes or moves has at most one tick
  of running time saved up against it, even if it was owed more before.

### Loads
- A new task starts with its full load, and no task's load falls below 1/1024 of a unit of weight.
- A waiting task's load is brought up to date before any decision to move it.
- Groups are compared by their average load. A group with more than 16 parts is divided into tiers,
  which cost nothing to cross.

### Placing and moving tasks
- A new task goes into the lightest group that has a permitted core, at each level, and not to the
  lightest core. If the core that it reaches is busy, it takes any permitted one that's idle.
- If a core shares no cache, `wake nearby` looks at the whole machine.
- A task that has never run moves for free. A task that stays on its core is never charged.

### Balancing
- At each level, a core picks the heaviest other group that has a task waiting, and goes down
  through that group's parts in the same way to reach its busiest queue.
- An idle core looks at that queue of each level, and at one task from the index. If those are hot,
  it idles as `cache-hot`, even if a task on another queue could move for free.
- A busy core balances a level every n ticks, where n is the level's number of cores, up to 16. It
  takes a task only if its load is at most 4/5 of the gap.
- If the group that a busy core picked is over 17% heavier than its own, and the queue gives nothing,
  it tries one of the level's queues at random, which may be in its own group or be the same one
  again. If the group isn't that heavy, it makes no such try.
- Every task line counts in deciding which cores are set apart, even if its tasks never start.
- A core that's set apart still counts in how often a level is balanced, and among the queues that
  may be tried at random. That try counts as a search, though it can move nothing.

### The report
- A stretch is printed when it ends. It also ends when its cause changes, and another then begins.
- Cores whose stretches began alike and ended together share a line. It names one task that was
  waiting when they began, though others may have kept them going.
- "Could fill at most" counts one idle core for each waiting task, and leaves out `pinned` cores.
- Of a line's equally long waits, the longest is the one that began first, and then that of the
  lowest-numbered task. Its core is the one where it began, even if it moved at that instant.
