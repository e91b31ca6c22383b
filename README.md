# Quorum safe reboot coordinator

A simulated cluster of coordinators that approves a reboot only if each of the machine's services
has a healthy copy to spare, while messages are lost, delayed and repeated, coordinators crash and
machines fail.

The coordinators elect a leader and replicate a log by Raft. The leader approves the oldest request
that is safe, counting every approval in its log whether or not it's committed yet. A machine only
hears of an approval once a majority has stored it. NOTES.md has the rules.

## Running it

    stet build
    tmp/main examples/shop.fleet --dead 2         # draw one run, in which two coordinators die
    tmp/main examples/shop.fleet --show events    # list all that happened
    tmp/main examples/shop.fleet --broken oak     # one machine never comes back
    tmp/main examples/shop.fleet --fail oak@100-400    # one machine fails, and is repaired
    tmp/main examples/shop.fleet --cancel oak@400      # one machine's reboots are called off
    tmp/main examples/shop.fleet --runs 1000 --lose 40 --crashes 30    # try many seeds
    tmp/main --help

A fleet file has lines of `service NAME MINIMUM` and `machine NAME SERVICE...`, and `#` starts a
comment, which may hold any text. So that a slip can't lose a machine's services, the fleet is
refused, with the line's number, if:
- a line's first `#` directly follows a word, with no space or tab between, as in `machine c#1 db`
- a name has any Unicode white space, such as a no-break space, or a zero-width space (U+200B).

A machine may run nothing. `machine c #1 db` runs nothing, since `#1 db` is a comment.

Faults go on until the tick that `--settle` gives, and the same `--seed` gives the same run. The
exit code is 0 if the rules held, 1 if one was broken, 2 for bad input, and 3 if the output couldn't
be written. The first run above draws this:

    network     ~~~~~~~~~~~~~~~~~~~~~~~~~~~~~~~~~~~~~~~~~~~~~~~~~~...................
    c0          .......................................//////.xxxxxxxxxxxxxxxxxxxxxxx
    c1          ..LLLLLLLLxxxxxx..../......xxx.......................................
    c2          .................LLLLLLLLLLLLLLLLLLLLLxxxxxxxx..xx...................
    c3          ............LLLxxxxx...................xxx///.....xxxxxxxxxxxxxxxxxxx
    c4          .....................................................LLLLLLLLLLLLLLLL
    ash         ......---------####......----######....---------------######.........
    birch       ....-#####.........-###.....-------######............................
    cedar       .....----####.......--------###....----------------------######......
    elm         ...--###.......------######...------------------------###............
    fir         ......------#####....---####.......-######...........................
    hazel       ..-------------#####.........--######......................-----####.
    larch       .-####........-------####........---------------------####...........
    oak         ...---###.......---------####......-----------------------###........
    web >= 3    555553334344344334454334333443344444333334555555555555333333444555555
    api >= 2    333332223222233222223222222322222222233333333333333333222222222322223
    db >= 2     332222222333333222223222222223322222233333333333333333222222233322223
    cache >= 1  222221111122222111121112222221111111111112222222222222111111222222222

    columns are 20 ticks apart
    network       ~ faulty   . settled
    coordinators  L leader   x crashed   / cut off   l leader, but cut off
    machines      - waiting  # cleared, and not yet healthy again
    services      healthy copies (+ is over 9, ! is under the minimum)

    24 reboots in 1,358 ticks
    6 leaders took office, and inherited 14 approvals in flight
    8 crashes and 2 splits
    3,768 messages: 490 lost, 270 delayed, 234 repeated

    service  copies  minimum  fewest healthy
    web           5        3               3
    api           3        2               2
    db            3        2               2
    cache         2        1               1

    held: no service goes below its minimum
    held: a cleared machine counts as down until it reports healthy
    held: a decision needs a majority, and is never lost or changed
    held: a new leader accounts for approvals in flight
    held: once things settle, every safe reboot happens

The rules can hold although some machines never finish, so the summary names each one that was left
waiting or down. With `--broken oak --runs 50`, it has these lines below the services:

    hazel was left waiting in 50 runs, first with seed 1
    larch was left waiting in 50 runs, first with seed 1
    oak never came back in 50 runs, first with seed 1

The coordinators of `--dead` die when the network settles, and a run may be over by then. The summary
then has a line like this one, from `--dead 2 --reboots 1 --runs 200`. A lower `--settle` cures it.

    --dead had no effect in 191 runs, which ended before the network settled

### Outages

`--fail oak@100-400` makes oak fail at tick 100 and be repaired at 400, and `--fail oak@100` is for
good. It can be repeated, the name ends at the last `@`, and ticks are 0 to 1,000,000. `--outages N`
makes N random outages in 1,000 ticks until `--settle`. Each lasts 50 to 400 ticks.

Coordinators learn of failures and repairs only from a monitor, whose reports cross the same faulty
network. The leader logs each as a mark, and counts a machine that's marked failed as down. An
approval is judged by the log before it, and then stands. So an outage can take a service under its
minimum without breaking a rule.

With either option, the chart draws a failed machine as `x`, and the summary counts the outages that
began. It also rewords the first rule, and names the services that dipped. These lines are from
`--fail oak@100-400 --fail larch@300`:

    db was under its minimum for 110 ticks
    hazel is still waiting: db has no copy to spare
    larch never came back, and still counts as down
    oak is still waiting: db has no copy to spare

    held: no reboot is approved without a spare copy, counting logged outages

For several runs, the first line is like `db was under its minimum in 30 runs, first with seed 5`.

If a service is under its minimum when the run ends, its line ends with `, and still is`. For several
runs, it gets a second line, like `db ended under its minimum in 33 runs, first with seed 1`.

### Cancels

`--cancel oak@400` tells oak to call off its reboots as tick 400 begins, after that tick's failures.
The name and tick are read as for `--fail`. It can be repeated, and a machine's earliest counts.

From then on, oak makes no new request. If it's waiting, it asks to take its request back, over the
same faulty network, and the leader logs `withdraw oak`. If it's rebooting, or its approval is
logged first, it has that one reboot. A failed machine acts on a cancel once it's repaired.

The chart draws oak as waiting until its withdrawal is committed. The summary has a line such as
`1 request withdrawn`. It names a machine that was told only if it never came back, or if the cancel
didn't stop it from going down, even in the same tick. One that was already down gets no such line.
This is from `--cancel oak@300 --runs 1000`, and for one run the line ends at `cancel`:

    oak went down after it was told to cancel in 124 runs, first with seed 7

### Speed

A run goes on, a tick at a time, while a repair is due. So a late repair is slow in a large fleet,
and a high `--outages` keeps a run going until `--settle`.

The log is never compacted, and a restart replays all of it. So a run with both very many reboots
and very many crashes is slow. Waiting machines keep asking, so a run's time also grows with the
square of the number that wait at once.

## What's proved

### Safety

These hold of the coordinators' and machines' own code, for any fleet and cluster size, and any
order of steps, restarts, outages, cancels, and lost, late or repeated messages. The claims are in
src/safety/guarantees.stet and src/safety/system.stet.

Reboots:
- Reboots alone never take a service below its minimum, even if every go-ahead that's on its way
  arrives.
- A cleared machine counts as down until it has come back from that reboot.
- A machine reboots only with a committed approval, and is approved only for a reboot that it asked
  for.
- A leader approves the first request in its log that is still waiting and is safe. It approves none
  only if none is safe.
- No message, however late or repeated, ends a machine's reboot or makes it ask for another.

Outages:
- Once an outage is in a log, that log counts the machine as down until the outage has really ended.
- A reboot is approved only if the log so far shows that the machine isn't failed, and that each of
  its services has a copy to spare.
- A repair doesn't free the place of an unfinished reboot, and a finished reboot doesn't clear an
  outage.
- A failed machine doesn't make a new request, start a reboot or finish one.

Cancels:
- A machine that has been told to cancel never makes a new request, or repeats an old one.
- Once its withdrawal is committed, a machine is never queued, approved or rebooted again, and holds
  no spare copy.
- Only a machine that was told to cancel is ever withdrawn.

**An outage or a withdrawal only stops the approvals that would come after it in the log.** An
earlier approval stands. So a reboot can still take a service under its minimum while another copy
is failed. And a machine that was told to cancel can still be approved, and reboot, for the request
that it had already made.

The log:
- Coordinators never commit different decisions. A committed decision is on a majority of disks,
  and is never lost or changed.
- No two coordinators lead in the same term at once.
- A leader counts every approval and mark in its log, committed or not. That log has every
  decision that another coordinator holds as committed, unless that one is in a later term.
- No step of a coordinator panics, except that its term could overflow after 2^56 elections.

The simulation runs that same code. Its coordinators have timers, but take only the steps that the
proofs cover, and send only those steps' messages (src/node.stet). A crash keeps the disk, and
forgets who leads, what was committed and who is down. The simulated network delivers only messages
that were sent, unaltered (src/network.stet).

### Progress

- **No faults can leave the cluster stuck** (src/safety/progress.stet). Whatever has happened, any
  majority of the coordinators has a way to elect a leader and catch up, without the others. Then
  just the failed machines are marked failed, and of the working machines:
  - each that was waiting is rebooting, unless one of its services really has no copy to spare
  - each that was taking its request back is withdrawn or rebooting
  - each that had come back from a reboot is free to ask again.
- A leader logs each new request, recovery, failure and repair that it hears of. It logs a
  withdrawal unless it has already approved that reboot. If a machine or the monitor misses its
  answer and reports again, the leader answers again (src/coordinator.stet).
- At every tick, a running coordinator does all that's due. It takes office if it has won, and
  stands for election if its wait for a leader is over. If it leads, it approves every safe request,
  and tries to copy and commit its log. It applies all that it knows is committed (src/node.stet).

**That stops short of "eventually".** It shows that some order of steps always gets there, but not
that the real timers, retries and network do, or how soon. That order may even have a sitting leader
stand for election again, which no timer does. Nor does it stop a machine from being overtaken while
others keep asking (NOTES.md).

### The command

If a run reports a broken rule, the command doesn't exit with 0, or print the summary of many runs
in which the rules held (src/main.stet). Noticing that a rule was broken is only tested.

A run in which the rules held names the machines that are left over. One part of that is proved: a
machine in the run's result counts as left over just when it's failed, is waiting or rebooting, or
still has a reboot to ask for (src/simulation.stet). The rest is only tested: that the result has
every machine as it really was, that none that was told to cancel is left waiting, telling "waiting"
from "down", adding up several runs, and printing the names.

A machine counts as going down after its cancel just when the run's events have it go down after
it's told (src/outcome.stet). Recording those events, adding up several runs and printing the lines
are only tested.

### What the proofs assume

Disks keep what was written, nobody forges a message, and the monitor reports only failures and
repairs that have happened. The claims in src/node.stet cover only the calls that return. To name a
step, they repeat it on a copy of the coordinator (`moves.make`), and assume that this returns too.

## What's checked on every run, or only tested

- **That every safe reboot does happen, in good time, is checked on each run,** along with the
  other four rules, by audits that watch from outside and keep their own counts. The tests run
  thousands of seeds, generated fleets, faults, outages and cancels, 40,000 machines, and 255
  coordinators.
- The audits are only tested. Tests forge messages that break each rule in a running simulation,
  and expect the run to stop and name it. Others plant a broken rule in one seed, and expect the
  command to show it and exit with 1.
- That a cluster that's catching up isn't reported as stuck is only tested, on logs that are
  thousands of terms apart and after millions of ticks of loss. So is that a stuck one is reported,
  however often it elects a leader.
- The rest of the simulated world is only tested: that each message goes to its addressee, that
  machines ask, retry and come back, that each option's faults really happen, and that half of the
  crashes wait for a leader with an uncommitted approval.
- The monitor is only tested, though each run checks that a committed mark is true, and that the
  monitor doesn't stop retrying too soon. So are when outages begin and end, that a failed machine
  is silent, that a run is unchanged until its first outage, and the count of ticks under a minimum.
- Each run checks that a told machine doesn't ask, that a withdrawn one isn't approved, and that a
  request is taken back in good time. When machines are told, that a run is unchanged until a cancel
  changes what one does, and the count of withdrawals are only tested.
- Which services ended under their minimum is only tested, against each run's events.
- That the summary says when `--dead` had no effect is only tested, against the same run without it.
- Reading the fleet file, `--fail` and `--cancel`, the lengths of the timers and all that's printed
  are only tested.

## Where things are

| In src/ | |
|-|-|
| coordinator, replica, ledger, log | a coordinator's rules: deciding, Raft, and the count of who is down |
| machine, monitor, node | a machine's rules, the monitor's, and a coordinator's timers |
| simulation, trouble, outages, cancels, network, outcome | the simulated world |
| fleet_audit, log_audit, rules | the checks on each run |
| main, fleet, report, totals, chart, journal | the command, its input and its output |
| moves | a coordinator's rules as data, which ties a node to the proofs |
| safety/ | the proofs, which aren't part of the built program. election, catch_up and progress are for rule 5 |
