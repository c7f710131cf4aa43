# balance

Simulates a kernel that balances per-core run queues across a cache hierarchy, and reports every
stretch when a core idled while work waited elsewhere, and why.

    stet build
    tmp/main --migrations examples/two-dies.txt

The report begins like this, with every time in milliseconds, and ends with tables of totals.

    4.000: web#2 moved from core 0 to core 1 (idle pull, refill 0.020, gap 2048.000 to 0.000)
    0.420 to 4.000: cores 1-3 idled while web#1 waited on core 0 (unnoticed)
    4.223 to 4.554: cores 2-3 idled while web#0 waited on core 0 (unnoticed)

| Cause | Why the core idled |
|-|-|
| `pinned` | No waiting task was permitted on it. |
| `unnoticed` | One was, but it began to wait after the core last looked for work. |
| `cache-hot` | The core looked, and left a task where it was because its caches were warm. Some task that it could have run then is still waiting. |

`cache-hot` speaks of the few tasks that the core looked at. A cold one may have waited elsewhere.

`--migrations` lists the moves, `--cores` adds a table of each core's time, and `--summary` leaves
out the stretches. `--blame` adds tables of who waited, where and why, as shown below. With no file,
it reads standard input. It exits with 1 for a mistake in the scenario, 2 for a wrong option or a
file that it can't read, and 3 if its output was lost.

    tmp/main --summary examples/server.txt

That simulates 100,000 tasks on 512 cores for 10 seconds, and takes about 2. The most tasks and
cores, 4,194,304 on 8,192, need just under 1 GB, or 1.3 GB with `--blame`. With a line for each task
they need over 3 GB, and more if the lines have many different sets of cores.

## Who waited, where and why

    tmp/main --summary --blame --top 3 examples/build.txt

The report then ends with three more tables.

    Waits by task   waited  all busy  pinned  cache-hot  within L2  within L3  within node  within machine
    db             154.081     7.870   0.000      0.455     13.031     55.778       52.667          24.280
    make            26.516     0.062   0.000      0.103      3.452     10.161        6.847           5.891
    irq             16.300     3.512  12.788      0.000      0.000      0.000        0.000           0.000
    in all         196.897    11.444  12.788      0.558     16.483     65.939       59.514          30.171

    Waits by queue   waited  all busy  pinned  cache-hot  within L2  within L3  within node  within machine
    core 0          162.484     3.613  12.788      0.312     16.483     65.939       59.514           3.835
    core 49           1.252     0.000   0.000      0.000      0.000      0.000        0.000           1.252
    core 44           1.151     0.078   0.000      0.063      0.000      0.000        0.000           1.010
    the rest         32.010     7.753   0.000      0.183      0.000      0.000        0.000          24.074
    in all          196.897    11.444  12.788      0.558     16.483     65.939       59.514          30.171

    Longest waits     from  core  waited  all busy  pinned  cache-hot  within L2  within L3  within node  within machine
    db#24            0.000     2   0.844     0.844   0.000      0.000      0.000      0.000        0.000           0.000
    make#39        116.907    33   0.383     0.000   0.000      0.000      0.000      0.000        0.000           0.383
    irq#3            0.000     0   4.150     0.878   3.272      0.000      0.000      0.000        0.000           0.000

Each microsecond of each task's waiting goes in the first column that fits, and `waited` is their
sum. As for stretches, what counts is the state once everything at an instant has happened.

| Column | While the task waited |
|-|-|
| `all busy` | No core was idle. |
| `pinned` | No idle core was permitted to this task, whatever other tasks waited. |
| `cache-hot` | Every idle core that it's permitted was in a `cache-hot` stretch. |
| `within NAME` | One was in an `unnoticed` stretch. The migrations table would count a move from the task's queue to the nearest such core in this row. |

**These are tasks' times, so ten tasks waiting beside one idle core count ten times.** They add up
to the task table's `waited`, and not to the cores' times under "Idle while work waited".

- **Waits by task** says who waited, with a row for each task line. Here it's mostly `db`, and
  `irq` waited mainly because it's pinned.
- **Waits by queue** says where. Time goes to the queue that the task was on at that moment, so a
  move divides a wait. Here four fifths of all waiting was on core 0, mostly with an idle core in
  the same node, which is `within L2`, `within L3` and `within node` together.
- **Longest waits** has the longest single wait of each line in the first table, with when and on
  which core it began. A wait ends when the task is given a core, however briefly, or the simulation
  ends, and not when it moves.

The first two are ranked by `waited` less `all busy`, which is the time spent beside an idle core,
then by `waited`, and then by the earlier line or lower core. Rows with no waiting are left out.
They show ten rows, or N with `--top N`, from 1 to 4,194,304, and `the rest` adds up any others.

## A scenario

    cores 8                                    # This line comes first. Up to 8,192.
    cache L2 per 2 refill 20us                 # Each two neighboring cores share one.
    cache L3 cores 0-3 cores 4-7 refill 300us  # Or list each cache's cores, as in 0-1,4-5.
    duration 2s
    task web count 20 run 1ms..3ms sleep 5ms
    task db weight 4096 cores 4-7 run 2ms sleep 1ms run 9ms sleep 20ms
    task hog on 0 start 500ms run forever

Caches have to nest. A task that moves stalls for the `refill` time of each cache of its new core
that its old one doesn't share. Describe a NUMA node as one more cache. No cache may be named
`machine`, which is the migrations table's name for all the cores.

If a task moves again before it has done any work, it owes the longest refill of all its moves since
it last worked, less the time that it has stalled since then. A migration's line still shows the
move's whole refill.

| On a task's line | Default | Meaning |
|-|-|-|
| `run T`, `sleep T` | | Its pattern. One that ends in a sleep repeats, and otherwise the task exits. |
| `count N` | 1 | How many such tasks there are |
| `weight N` | 1024 | Its share of a core, from 1 to 262,144 |
| `cores LIST` | all | The cores that it's permitted |
| `start T` | `0us` | When it first runs |
| `on CORE` | the kernel's choice | Where it starts |

A task's time may be a range, such as `1ms..3ms`, which is drawn from each time. No time may be over
a million seconds.

| Setting | Default | Meaning |
|-|-|-|
| `duration T` | `1s` | How long to simulate |
| `tick T` | `4ms` | The time between the kernel's ticks |
| `seed N` | 1 | Decides what's drawn from ranges |
| `wake nearby` or `wake anywhere` | `nearby` | Whether a waking task looks beyond its widest shared cache |
| `isolate LIST` | none | Cores that are kept for the tasks that start `on` them |

## Isolating cores

    isolate 0,4-7

That line may come anywhere after the first, before or after the tasks.

- A task that starts `on` an isolated core stays there for good. It always wakes there, and is never
  pulled, even to another isolated core.
- Every other task runs only on those of its cores that aren't isolated.

The report is exactly the one that you'd get by editing each task's `cores` by hand. So an isolated
core that idles while only other cores' tasks wait is `pinned`, and it still counts in every total.
In examples/build.txt, adding `isolate 0` and changing `irq`'s `cores 0` to `on 0` cuts all waiting
from 197 ms to 51 ms.

A core is *set apart* if no task line permits it together with another core, once `isolate` is
applied. That covers isolated cores, cores that nothing may use, and the same lines edited by hand.
Such a core is left out of its groups' loads and averages, for balancing and for placing new tasks.
Its waiting tasks don't count when a core picks a group or a queue, and it never searches for work.

A list of all the cores is a mistake, and so is a second `isolate`. So is a task whose `cores` are
all isolated and that has no `on`, since it could run nowhere.

## The simulated kernel

- **Load** is a task's weight times the share of the recent past that it spent running or waiting.
  It has a half-life of 32.768 ms, and is kept in fixed point (src/load.stet).
- **A core** is shared by weight, and switches tasks at a tick or a wake-up (src/run_queue.stet).
  A task's virtual time passes while it runs, more slowly the more it weighs. The task that comes
  first is the one whose virtual time would be least after one more whole tick of its own running.
- **A waking task** takes the nearest idle core, or else goes back to its last (src/placement.stet).
- **An idle core** looks for work when it runs out and at each tick, from the nearest group outward.
  **A busy core** pulls from a group that's over 17% heavier than its own. If the group that it
  picks isn't, it still pulls from the busiest queue there if that has over twice its own load
  (src/balancing.stet).
- **A hot task** is one that last ran less than the move's refill time ago. A busy core never takes
  one. An idle core leaves one once, and may then take one at any tick until it's given a task.
- **A search** picks a queue by running totals for each group, and looks at no more than 32 tasks.
  If an idle core still has nothing, an index gives it one that it's permitted (src/backlog.stet).

## Where it isn't fair

Two tasks on a one-core machine each work for their weight's share of the time that they're awake,
less two ticks at most. That has two limits.

- **With three or more tasks, light ones may spend their saved tick ahead of a heavy one.** A task
  may start, wake or move with one tick saved up, whatever it weighs. So ten of weight 1 that wake
  together can keep one of weight 1,024 waiting for ten ticks. That can recur, as shown below.
- **Virtual time is rounded down** whenever a task is charged, by up to 1/16 us of running at the
  largest weights, and not at all if its weight is a power of two. That adds up if ticks or runs
  last for microseconds. With `tick 1us`, weights of 250,000 and 262,144 share a core equally.

**With three or more tasks, a heavy one can lose out at every wake-up, for the whole run.** Here
`audio` waits for 5.5 s of 10 at weight 262,144, and for just as long at 4,096. Without `batch`, it
never waits.

    cores 1
    duration 10s
    task build run 3ms sleep 200us
    task audio weight 262144 run 100us sleep 100us
    task batch weight 15 run forever

**A light task may spend most of its turns refilling.** Here `job` is pulled to whichever core has
just gone idle, 9,089 times. It stalls for 1,091 ms and works for 273 ms, against 909 ms if it's
pinned to either core.

    cores 2
    cache L2 per 1 refill 600us
    duration 10s
    task job weight 15 run forever
    task a cores 0 run 1ms sleep 100us
    task b cores 1 run 2ms sleep 200us

**Many tasks that have just woken still have their old loads, so a core with 200 tasks can pull from
one with 8.** A waiting task keeps the load that it had when it was last looked at, and the gap that's
printed is between those recorded loads. Here core 0 takes four hogs at 1008.000, and the report says
that the gap went from 7,949 to 402. Brought up to date, core 0's load would be about 31,000 against
8,192, so by that measure the moves widen the gap.

    cores 2
    duration 1030ms
    task herd count 200 cores 0 run 1us sleep 1s run 50ms
    task hog count 8 on 1 start 1001ms run forever

Busy queues may stay uneven for good, though that leaves no core idle.

- If no other group is over 17% heavier than a core's own, as beside a heavy task, a queue there may
  keep up to twice the core's load. So 70 equal tasks may end as 7, 7, 7, 12, 13, 12 and 12.
- The core then looks at just one queue of each level, which it picks by the groups' averages. A
  heavier queue in a lighter group is missed, and so are the rest if the one picked gives nothing.
- A queue gives nothing if the tasks that the search looks at are all hot, not permitted, or heavier
  than 4/5 of the gap.

## Speed

A long run uses three threads. The kernel writes a journal, an observer finds the stretches in it,
and a printer writes the lines (src/simulation.stet). The kernel's thread is the slowest of them.
bench/scenarios.sh writes the scenarios that the program is tuned on.

| Scenario | Report | Time | Memory |
|-|-|-|-|
| A full 512-core server, for 10 s | 29 MB | 2.1 s | 14 MB |
| 2,000 containers on that machine, for 10 s | 175 MB | 0.8 s | 9 MB |
| A partly idle 64-core machine, for 300 s, with `--migrations` | 485 MB | 1.3 s | 5 MB |

With `--blame` they take up to about 1.5 times as long, and memory doesn't grow with the duration.
Tasks with the same permitted cores share a set of clocks, which a task reads only when it joins or
leaves a queue (src/wait_clocks.stet). So a core that goes idle or busy costs a visit to each set
that includes it and has a task waiting, and not to each task. If that adds up, sets that differ
only in cores that stay busy share their clocks too (src/stand_ins.stet). Sets that differ in cores
that do idle can't, so `--blame` is slow if thousands of those wait beside a core that they all have
and that keeps going idle. Each of its changes then takes about 10 ns for each set.

## What's proved

These hold for every scenario, on the code that really runs. They're about the simulated kernel.
Reading the scenario's text, and everything that the report prints, are only tested.

- **A task runs, and waits, only on a core that it's permitted** (src/kernel.stet).
- **An isolated core has only the tasks that were started on it with `on`, and they're never on any
  other** (src/kernel.stet). Isolating takes no other cores from a task, adds none, and refuses only
  if a task would have none left (src/scenario.stet).
- **A task is never on two cores at once,** or twice on one. While it's awake, it's on exactly one
  queue, and can't be woken again (src/run_queue.stet, src/kernel.stet). That tasks start, wake and
  finish their runs on time, or at all, is only tested.
- **A queue's recorded load is exactly the sum of its tasks' loads** (src/run_queue.stet). A waiting
  task counts with the load that it had when it was last looked at, here and in the rules below.
- **A group's load is exactly the sum of its queues' loads,** leaving out the cores that are set
  apart, whenever the kernel begins to compare groups (src/group_loads.stet). Building the groups
  from the caches, finding which cores are set apart and taking averages are only tested.
- **A pull moves a task only if that narrows the gap** between the two queues' loads. The task keeps
  its load and its work, and no other task moves with it. Nothing but a pull moves a waiting task
  (src/run_queue.stet).
- When a busy core balances a level, it searches the queue that it picked if that has a task waiting
  and over twice the core's load, however heavy the core's own group is.
- A busy core never pulls a task that it finds to be hot. Working out which are hot is only tested.
- The formula for sleeping never raises the share of a task's weight that counts as load, and the
  one for running or waiting never lowers it. How fast that share changes, and that the kernel uses
  the right formula for the right time, are only tested.

**It isn't proved that work gets spread out,** or that an idle core ever takes a waiting task. When a
core balances, which queue it picks and which tasks it tries to pull are only tested.

The proofs don't rule out a panic. A few things that they rely on are checked as the program runs,
such as that the groups cover every core, and that indexes and sums are in range.

## What's only tested

All that follows the kernel is only tested: the journal, finding the stretches, the blame and the
report.

src/agreement.tests compares every line and total with those of a plain simulation (src/plain.tests),
on generated scenarios, both on one thread and on three. It also has large ones, which last for
microseconds so that the plain simulation can keep up: a busy machine of 512 cores, one of 8,192,
70,000 tasks that are all awake, and 4,194,304 of which a few hundred start in time. The plain
simulation blames each waiting task at each moment. Apart from that largest one, each is also run
without blame, to check that nothing else changes, and that every microsecond is blamed exactly
once. test/largest.sh checks both on the printed report, at full size, and that a core that keeps
going idle beside 16,000 sets of cores doesn't visit them all. Examples cover the ranking and the
tables' text. The times and memory above are measured by hand.

Generated scenarios with `isolate` are compared with the plain simulation of the same lines edited by
hand, and are audited as below. test/largest.sh compares the two printed reports at full size.

src/audit.tests runs generated scenarios, and one with 2,000 tasks on 300 cores, and visits every
core and task after each step. It works out each pull's gap from the tasks on the two queues, except
in a run's last step. If a waiting task's load changed in that step, it allows either value. It
checks the rules above, that no task drops out of the simulation, that the reported stretches,
causes and times are exactly those that it sees, that a search weighs 33 tasks at most, that no task
waits for more than two ticks beside an idle core that it's permitted, and that a core passes up
work once at most while it stays idle. Apart from that last step, it also checks that between two
bits of work a task stalls for exactly the longest refill of its moves. It takes the program's word
for when a core leaves a hot task, and for when a wait began. The decay is compared with floating
point, and the queue, the index, the timers and the counts that end a `cache-hot` stretch
(src/holdovers.stet) with plain lists. Examples cover placement, balancing, the charge for cold
caches, when a `cache-hot` stretch begins, and the report's text.

src/fairness.tests checks the shares of two tasks on one core at every moment, for generated
weights, ticks and sleeps. It allows for rounding. It also checks that a heavy task's neighbor takes
on work, on generated machines. Where some cores are set apart, it checks that equal tasks are shared
evenly among the others, and that what runs on those cores changes nothing for any other task.
