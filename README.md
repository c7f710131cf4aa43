# balance

This command helps a kernel developer see why a many-core machine is partly idle. You describe the
machine's cores and caches, and the tasks that run on it. It simulates a kernel that balances those
tasks across per-core run queues, and reports every stretch of time when a core idled while work
waited elsewhere, and why.

## A first run

This scenario is in examples/two-cores.txt. It has two cores, each with a cache of its own, and two
tasks that both start on core 0.

    cores 2
    cache L2 per 1 refill 20us
    duration 10ms
    task web on 0 run forever
    task backup on 0 start 1ms run forever

Build the program, and run it on that file.

    stet build
    tmp/main --migrations examples/two-cores.txt

It prints this report, in which every time is in milliseconds.

    4.000: web moved from core 0 to core 1 (idle pull, refill 0.020, gap 2048.000 to 0.000)
    1.000 to 4.000: core 1 idled while web waited on core 0 (unnoticed)

    Simulated 2 tasks on 2 cores for 10.000 ms.
    1 search looked at 1 task, and at most 1 in one.

    Core time             ms  share
    working           15.980  79.9%
    refilling caches   0.020   0.1%
    idle               4.000  20.0%

    Idle while work waited                               ms  share
    pinned: no waiting task is permitted on it        0.000   0.0%
    unnoticed: the work came after it last looked     3.000  15.0%
    cache-hot: it left a task whose caches were warm  0.000   0.0%
    of which the waiting tasks could fill at most     3.000  15.0%

    Migrations      wake-up  idle pull  periodic pull
    within machine        0          1              0
    in all                0          1              0

    Task    count  worked  stalled  waited  longest wait  migrations
    web         1   6.980    0.020   3.000         3.000           1
    backup      1   9.000    0.000   0.000         0.000           0

At 1 ms `backup` started and took core 0, so `web` had to wait. Core 1 was idle, but it didn't look
for work until the kernel's tick at 4 ms. It then pulled `web`, which spent 0.020 ms refilling the
cache there. The move closed the gap between the two queues' loads.

Each stretch is printed when it ends, with one of three causes.

| Cause | Why the core idled |
|-|-|
| `pinned` | No waiting task was permitted on it. |
| `unnoticed` | One was, but it began to wait after the core last looked for work. |
| `cache-hot` | The core looked, and left a task where it was because its caches were warm. Some task that it could have run then is still waiting. |

`cache-hot` speaks only of the few tasks that the core looked at. A cold one may have waited
elsewhere.

## Options

| Option | What it does |
|-|-|
| `--migrations` | It lists each move of a task from one core to another. |
| `--summary` | It leaves out the list of stretches. |
| `--cores` | It adds a table of each core's time. |
| `--blame` | It adds tables of [who waited, where and why](#who-waited-where-and-why). |
| `--top N` | It sets how many rows those tables show. |

If you name no file, the program reads standard input. It exits with 1 for a mistake in the scenario,
2 for a wrong option or a file that it can't read, and 3 if its output was lost.

## Writing a scenario

A scenario has a line for the number of cores, and then one for each kind of cache, each setting and
each kind of task. A `#` begins a comment.

    cores 8                                    # This line comes first. Up to 8,192.
    cache L2 per 2 refill 20us                 # Each two neighboring cores share one.
    cache L3 cores 0-3 cores 4-7 refill 300us  # Or list each cache's cores, as in 0-1,4-5.
    duration 2s
    task web count 20 run 1ms..3ms sleep 5ms
    task db weight 4096 cores 4-7 run 2ms sleep 1ms run 9ms sleep 20ms
    task hog on 0 start 500ms run forever

Caches have to nest. A task that moves stalls for the `refill` time of each cache of its new core
that its old one doesn't share. Describe a NUMA node as one more cache. No cache may be named
`machine`, which is the migrations table's name for all the cores.

If two caches have the same cores, their refill times are added, and the report's tables name only
the one that's described first.

If a task moves again before it has done any work, it owes the longest refill of all its moves since
it last worked, less the time that it has stalled since then. A migration's line still shows the
move's whole refill.

| On a task's line | Default | Meaning |
|-|-|-|
| `run T`, `sleep T` | | Its pattern. One that ends in a sleep repeats, and otherwise the task exits. |
| `count N` | 1 | How many such tasks there are |
| `weight N` | 1024 | Its share of a core, from 1 to 262,144 |
| `cores LIST` | all | The cores that it's permitted |
| `start T` | `0us` | When it first runs |
| `on CORE` | the kernel's choice | Where it starts |

A time needs a unit, such as `ns`, `us` or `µs`, `ms`, `s`, `m` or `min`, `h`, `d` or `w`. **So `5m`
is five minutes,** and five milliseconds is `5ms`. A time may have a fraction, as in `0.5h`, and units
can be joined from the largest to the smallest, as in `1h30m`. Times are rounded down to the
microsecond, and none may be over a million seconds. A task's time may be a range, such as
`1ms..3ms`, which is drawn from each time that it's used.

| Setting | Default | Meaning |
|-|-|-|
| `duration T` | `1s` | How long to simulate |
| `tick T` | `4ms` | The time between the kernel's ticks |
| `seed N` | 1 | Decides what's drawn from ranges, and the kernel's tries at random |
| `wake nearby` or `wake anywhere` | `nearby` | Whether a waking task looks beyond its widest shared cache |
| `isolate LIST` | none | Cores that are kept for the tasks that start `on` them |

A busy core sometimes tries a queue at random, so `seed` can change the report even if the scenario
has no ranges.

## Isolating cores

This setting keeps some cores for the tasks that start on them.

    isolate 0,4-7

That line may come anywhere after the first, before or after the tasks.

- A task that starts `on` an isolated core stays there for good. It always wakes there, and is never
  pulled, even to another isolated core.
- Every other task runs only on those of its cores that aren't isolated.

The report is exactly the one that you'd get by editing each task's `cores` by hand. So an isolated
core that idles while only other cores' tasks wait is `pinned`, and it still counts in every total.
In examples/build.txt, adding `isolate 0` and changing `irq`'s `cores 0` to `on 0` cuts all waiting
from 197 ms to 51 ms.

A core is *set apart* if no task line permits it together with another core, once `isolate` is
applied. That covers isolated cores, cores that nothing may use, and the same lines edited by hand.
Such a core is left out of its groups' loads and averages, for balancing and for placing new tasks.
Its waiting tasks don't count when a core picks a group or a queue, and it never searches for work.

A list of all the cores is a mistake, and so is a second `isolate`. So is a task whose `cores` are
all isolated and that has no `on`, since it could run nowhere.

## Who waited, where and why

To see which tasks did the waiting, add `--blame`. This example is a partly idle machine of 64 cores.

    tmp/main --summary --blame --top 3 examples/build.txt

The report then ends with three more tables.

    Waits by task   waited  all busy  pinned  cache-hot  within L2  within L3  within node  within machine
    db             154.081     7.870   0.000      0.455     13.031     55.778       52.667          24.280
    make            26.516     0.062   0.000      0.103      3.452     10.161        6.847           5.891
    irq             16.300     3.512  12.788      0.000      0.000      0.000        0.000           0.000
    in all         196.897    11.444  12.788      0.558     16.483     65.939       59.514          30.171

    Waits by queue   waited  all busy  pinned  cache-hot  within L2  within L3  within node  within machine
    core 0          162.484     3.613  12.788      0.312     16.483     65.939       59.514           3.835
    core 49           1.252     0.000   0.000      0.000      0.000      0.000        0.000           1.252
    core 44           1.151     0.078   0.000      0.063      0.000      0.000        0.000           1.010
    the rest         32.010     7.753   0.000      0.183      0.000      0.000        0.000          24.074
    in all          196.897    11.444  12.788      0.558     16.483     65.939       59.514          30.171

    Longest waits     from  core  waited  all busy  pinned  cache-hot  within L2  within L3  within node  within machine
    db#24            0.000     2   0.844     0.844   0.000      0.000      0.000      0.000        0.000           0.000
    make#39        116.907    33   0.383     0.000   0.000      0.000      0.000      0.000        0.000           0.383
    irq#3            0.000     0   4.150     0.878   3.272      0.000      0.000      0.000        0.000           0.000

Each microsecond of each task's waiting goes in the first column that fits, and `waited` is their
sum. As for stretches, what counts is the state once everything at an instant has happened.

| Column | While the task waited |
|-|-|
| `all busy` | No core was idle. |
| `pinned` | No idle core was permitted to this task, whatever other tasks waited. |
| `cache-hot` | Every idle core that it's permitted was in a `cache-hot` stretch. |
| `within NAME` | One was in an `unnoticed` stretch. The migrations table would count a move from the task's queue to the nearest such core in this row. |

**These are tasks' times, so ten tasks waiting beside one idle core count ten times.** They add up
to the task table's `waited`, and not to the cores' times under "Idle while work waited".

- **Waits by task** says who waited, with a row for each task line. Here it's mostly `db`, and
  `irq` waited mainly because it's pinned.
- **Waits by queue** says where. Time goes to the queue that the task was on at that moment, so a
  move divides a wait. Here four fifths of all waiting was on core 0, mostly with an idle core in
  the same node, which is `within L2`, `within L3` and `within node` together.
- **Longest waits** has the longest single wait of each line in the first table, with when and on
  which core it began. A wait ends when the task is given a core, however briefly, or the simulation
  ends, and not when it moves.

The first two are ranked by `waited` less `all busy`, which is the time spent beside an idle core,
then by `waited`, and then by the earlier line or lower core. Rows with no waiting are left out.
They show ten rows, or N with `--top N`, from 1 to 4,194,304, and `the rest` adds up any others.

## The simulated kernel

- **Load** is a task's weight times the share of the recent past that it spent running or waiting.
  It has a half-life of 32.768 ms, and is kept in fixed point (src/load.stet).
- **A core** is shared by weight, and switches tasks at a tick or a wake-up (src/run_queue.stet).
  A task's virtual time passes while it runs, more slowly the more it weighs. The task that comes
  first is the one whose virtual time would be least after one more whole tick of its own running.
- **A waking task** takes the nearest idle core, or else goes back to its last (src/placement.stet).
- **An idle core** looks for work when it runs out and at each tick, from the nearest group outward.
  **A busy core** pulls from a group that's over 17% heavier than its own. If the group that it
  picks isn't, it still pulls from the busiest queue there if that has over twice its own load
  (src/balancing.stet).
- **A hot task** is one that last ran less than the move's refill time ago. A busy core never takes
  one. An idle core leaves one once, and may then take one at any tick until it's given a task.
- **A search** picks a queue by running totals for each group, and looks at no more than 32 tasks.
  If an idle core still has nothing, an index gives it one that it's permitted (src/backlog.stet).

## Where it isn't fair

Two tasks on a one-core machine each work for their weight's share of the time that they're awake,
less two ticks at most. That has two limits.

- **With three or more tasks, light ones may spend their saved tick ahead of a heavy one.** A task
  may start, wake or move with one tick saved up, whatever it weighs. So ten of weight 1 that wake
  together can keep one of weight 1,024 waiting for ten ticks. That can recur, as shown below.
- **Virtual time is rounded down** whenever a task is charged, by up to 1/16 us of running at the
  largest weights, and not at all if its weight is a power of two. That adds up if ticks or runs
  last for microseconds. With `tick 1us`, weights of 250,000 and 262,144 share a core equally.

**With three or more tasks, a heavy one can lose out at every wake-up, for the whole run.** Here
`audio` waits for 5.5 s of 10 at weight 262,144, and for just as long at 4,096. Without `batch`, it
never waits.

    cores 1
    duration 10s
    task build run 3ms sleep 200us
    task audio weight 262144 run 100us sleep 100us
    task batch weight 15 run forever

**A light task may spend most of its turns refilling.** Here `job` is pulled to whichever core has
just gone idle, 9,089 times. It stalls for 1,091 ms and works for 273 ms, against 909 ms if it's
pinned to either core.

    cores 2
    cache L2 per 1 refill 600us
    duration 10s
    task job weight 15 run forever
    task a cores 0 run 1ms sleep 100us
    task b cores 1 run 2ms sleep 200us

**Many tasks that have just woken still have their old loads, so a core with 200 tasks can pull from
one with 8.** A waiting task keeps the load that it had when it was last looked at, and the gap that's
printed is between those recorded loads. Here core 0 takes four hogs at 1008.000, and the report says
that the gap went from 7,949 to 402. Brought up to date, core 0's load would be about 31,000 against
8,192, so by that measure the moves widen the gap.

    cores 2
    duration 1030ms
    task herd count 200 cores 0 run 1us sleep 1s run 50ms
    task hog count 8 on 1 start 1001ms run forever

Busy queues may stay uneven for good, though that leaves no core idle.

- If no other group is over 17% heavier than a core's own, as beside a heavy task, a queue there may
  keep up to twice the core's load. So 70 equal tasks may end as 7, 7, 7, 12, 13, 12 and 12.
- The core then looks at just one queue of each level, which it picks by the groups' averages. A
  heavier queue in a lighter group is missed, and so are the rest if the one picked gives nothing.
- A queue gives nothing if the tasks that the search looks at are all hot, not permitted, or heavier
  than 4/5 of the gap.

## Speed and size

    tmp/main --summary examples/server.txt

That simulates 100,000 tasks on 512 cores for 10 seconds, and takes about 2 seconds. A scenario may
have up to 4,194,304 tasks on 8,192 cores, which need just under 1 GB, or 1.3 GB with `--blame`. With
a line for each task they need over 3 GB, and more if the lines have many different sets of cores.

**A stretch takes longer to add up the more cores idle in it,** even with `--summary`. With these two
lines, a run takes about 0.2 s on 2 cores, 1 s on 512 and 10 to 20 s on 8,192.

    duration 100s
    task w count 2 cores 0 run 50us sleep 10us..100us

A long run uses three threads. The kernel writes a journal, an observer finds the stretches in it,
and a printer writes the lines (src/simulation.stet). The kernel's thread is the slowest of them.
bench/scenarios.sh writes the scenarios that the program is tuned on.

| Scenario | Report | Time | Memory |
|-|-|-|-|
| A full 512-core server, for 10 s | 29 MB | 2.1 s | 14 MB |
| 2,000 containers on that machine, for 10 s | 175 MB | 0.8 s | 9 MB |
| A partly idle 64-core machine, for 300 s, with `--migrations` | 485 MB | 1.3 s | 5 MB |

With `--blame` they take up to about 1.5 times as long, and memory doesn't grow with the duration.
Tasks with the same permitted cores share a set of clocks, which a task reads only when it joins or
leaves a queue (src/wait_clocks.stet). So a core that goes idle or busy costs a visit to each set
that includes it and has a task waiting, and not to each task. If that adds up, sets that differ
only in cores that stay busy share their clocks too (src/stand_ins.stet). Sets that differ in cores
that do idle can't, so `--blame` is slow if thousands of those wait beside a core that they all have
and that keeps going idle. Each of its changes then takes about 10 ns for each set.

## What's proved

`stet prove` shows that these rules hold for every scenario, on the code that really runs. They're
about the simulated kernel. Reading the scenario's text, and everything that the report prints, are
only tested.

- **A task runs, and waits, only on a core that it's permitted** (src/kernel.stet).
- **An isolated core has only the tasks that were started on it with `on`, and they're never on any
  other** (src/kernel.stet). Isolating takes no other cores from a task, adds none, and refuses only
  if a task would have none left (src/scenario.stet).
- **A task is never on two cores at once,** or twice on one. While it's awake, it's on exactly one
  queue, and can't be woken again (src/run_queue.stet, src/kernel.stet). That tasks start, wake and
  finish their runs on time, or at all, is only tested.
- **A queue's recorded load is exactly the sum of its tasks' loads** (src/run_queue.stet). A waiting
  task counts with the load that it had when it was last looked at, here and in the rules below.
- **A group's load is exactly the sum of its queues' loads,** leaving out the cores that are set
  apart, whenever the kernel begins to compare groups (src/group_loads.stet). Building the groups
  from the caches, finding which cores are set apart and taking averages are only tested.
- **A pull moves a task only if that narrows the gap** between the two queues' loads. The task keeps
  its load and its work, and no other task moves with it. Nothing but a pull moves a waiting task
  (src/run_queue.stet).
- When a busy core balances a level, it searches the queue that it picked if that has a task waiting
  and over twice the core's load, however heavy the core's own group is.
- A busy core never pulls a task that it finds to be hot. Working out which are hot is only tested.
- The formula for sleeping never raises the share of a task's weight that counts as load, and the
  one for running or waiting never lowers it. How fast that share changes, and that the kernel uses
  the right formula for the right time, are only tested.

**It isn't proved that work gets spread out,** or that an idle core ever takes a waiting task. When a
core balances, which queue it picks and which tasks it tries to pull are only tested.

The proofs don't rule out a panic. A few things that they rely on are checked as the program runs,
such as that the groups cover every core, and that indexes and sums are in range.

## What's only tested

Everything that follows the kernel is only tested: the journal, finding the stretches, the blame and
the report. `stet test --scripts` runs all the tests. The times and memory above are measured by hand.

**Worked examples cover the kernel's choices and the report's text.** src/rules/ has a file for each
subject, such as placement, balancing, hot tasks, refills, stretches or blame, so look there first
for a rule's tests.

**The answers are compared with those of a plain simulation,** which visits every core and task at
each moment (src/agreement.tests). Every line and total has to match on generated scenarios, both on
one thread and on three. Asking for blame has to change nothing else, and to count each microsecond
of waiting once. A scenario with `isolate` has to match the same lines edited by hand.

The plain simulation is slow, so the large scenarios in that comparison last for only microseconds.
They have up to 8,192 cores, 70,000 tasks that are all awake, or 4,194,304 of which a few hundred
start in time. That last one is only run with blame.

**An audit looks at every core and task after each step** of generated scenarios, and of one with
2,000 tasks on 300 cores (src/audit.tests). It checks the proved rules on permitted cores, loads and
gaps again, and also these.

- No task drops out of the simulation.
- The reported stretches, causes and times are exactly those that it sees.
- A search looks at no more than 33 tasks.
- No task waits for more than two ticks beside an idle core that it's permitted.
- A core passes up work once at most while it stays idle.
- Between two bits of work, a task stalls for exactly the longest refill of its moves.

The audit takes the program's word for when a core leaves a hot task, and for when a wait began. It
works out each pull's gap from the tasks on the two queues, and if a waiting task's load changed in
that step, it allows either value. It doesn't check gaps or stalls in a run's last step.

**Fairness is tested on generated scenarios** (src/fairness.tests). Two tasks on one core have to get
their shares at every moment, allowing for rounding, and a heavy task's neighbor has to take on work.
Where some cores are set apart, equal tasks have to be shared evenly among the others, and what runs
on those cores may change nothing for any other task.

**The built program is run at full size** (test/largest.sh). Its printed report has to pass the same
checks on blame and `isolate`. A core that keeps going idle beside 16,000 sets of cores mustn't visit
them all.

**The smaller parts are compared with simple versions.** The decay of a load is compared with floating
point. The queue, the index, the timers and the counts that end a `cache-hot` stretch are compared
with plain lists.
