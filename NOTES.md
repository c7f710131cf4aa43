# Notes

## Open questions about the spec
- **Does a core count as wasted if the waiting work isn't permitted on it?** The spec says "every
  stretch", so it's reported, with the cause `pinned`, and totalled apart from the rest.
- **Does a wake-up have to narrow a gap?** We take "a balancing move" to mean a pull from one queue
  to another. A waking task is on no queue, so placing it isn't one, though it counts as a migration.
- **Is a sleeping task one of a queue's tasks?** We say no: a queue's load covers the task that's
  running and those that are waiting.
- **How fresh is a task's load?** Updating every load at every tick would visit every task. So a
  waiting task keeps the load that it had when it was last looked at, and its queue's total changes
  in the same step as it does. It's brought up to date before any decision to move it.

## Rules that must always hold
1. My task runs only on a core that I permitted.
2. My task never runs on two cores at once, and never drops out of the simulation.
3. A balancing move always narrows the gap between the two queues' loads.
4. A queue's recorded load is exactly the sum of its tasks' loads.
5. Every stretch when a core idled while work waited is reported, once, and no other is.
6. A search for work looks at only a few tasks, however many there are.
7. The same scenario always gives the same report.
