# Quorum safe reboot coordinator

This program simulates a cluster of coordinators that decide when a fleet's machines may reboot,
while messages go astray, coordinators crash and machines fail. The coordinators elect a leader and
share a log by Raft. The leader approves the oldest request whose services each have a healthy copy
to spare. Every run is checked against five rules, which NOTES.md gives in full, with the others:

1. No reboot is approved without a spare copy, counting the outages in the log.
2. A machine that was cleared to reboot counts as down until it reports healthy.
3. A decision counts only once a majority has stored it, and is never lost or changed.
4. A new leader accounts for the approvals in flight.
5. Once the faults end, every safe reboot happens.

## Running it

A fleet file gives the fewest healthy copies that each service needs, and the services that each
machine runs, if any. This is examples/shop.fleet:

    # service NAME MINIMUM
    service web   3
    service api   2
    service db    2
    service cache 1

    # machine NAME SERVICE...
    machine ash    web cache
    machine birch  web cache
    machine cedar  web api
    machine elm    web api
    machine fir    web
    machine hazel  api db
    machine larch  db
    machine oak    db

These commands build the program, and simulate a run in which two coordinators die:

    stet build
    tmp/main examples/shop.fleet --dead 2

The second one prints this. Time is counted in ticks, and the same `--seed` gives the same run.

    seed 1

    network     ~~~~~~~~~~~~~~~~~~~~~~~~~~~~~~~~~~~~~~~~~~~~~~~~~~...................
    c0          .......................................//////.xxxxxxxxxxxxxxxxxxxxxxx
    c1          ..LLLLLLLLxxxxxx..../......xxx.......................................
    c2          .................LLLLLLLLLLLLLLLLLLLLLxxxxxxxx..xx...................
    c3          ............LLLxxxxx...................xxx///.....xxxxxxxxxxxxxxxxxxx
    c4          .....................................................LLLLLLLLLLLLLLLL
    ash         ......---------####......----######....---------------######.........
    birch       ....-#####.........-###.....-------######............................
    cedar       .....----####.......--------###....----------------------######......
    elm         ...--###.......------######...------------------------###............
    fir         ......------#####....---####.......-######...........................
    hazel       ..-------------#####.........--######......................-----####.
    larch       .-####........-------####........---------------------####...........
    oak         ...---###.......---------####......-----------------------###........
    web >= 3    555553334344344334454334333443344444333334555555555555333333444555555
    api >= 2    333332223222233222223222222322222222233333333333333333222222222322223
    db >= 2     332222222333333222223222222223322222233333333333333333222222233322223
    cache >= 1  222221111122222111121112222221111111111112222222222222111111222222222

    columns are 20 ticks apart
    network       ~ faulty   . settled
    coordinators  L leader   x crashed   / cut off   l leader, but cut off
    machines      - waiting  # cleared, and not yet healthy again
    services      healthy copies (+ is over 9, ! is under the minimum)

    24 reboots in 1,358 ticks
    6 leaders took office, and inherited 14 approvals in flight
    8 crashes and 2 splits
    3,768 messages: 490 lost, 270 delayed, 234 repeated

    service  copies  minimum  fewest healthy
    web           5        3               3
    api           3        2               2
    db            3        2               2
    cache         2        1               1

    held: no service goes below its minimum
    held: a cleared machine counts as down until it reports healthy
    held: a decision needs a majority, and is never lost or changed
    held: a new leader accounts for approvals in flight
    held: once things settle, every safe reboot happens

`--show events` lists all that happened in place of the chart, `--runs 1000` tries many seeds and
adds them up, and `--help` lists every option. The exit code is 0 if the rules held, 1 if one was
broken, 2 for bad input, and 3 if the output couldn't be written.

In a fleet file, `#` starts a comment, which may hold any text. So that a slip can't lose a
machine's services, a line is refused, by its number, if its first `#` directly follows a word, as
in `machine c#1 db`, or if a name has Unicode white space or a zero-width space (U+200B).

### Making trouble

- **Random faults** go on until the tick of `--settle`. The coordinators of `--dead` die then, and
  the summary says if a run was already over. A lower `--settle` cures that.
- **`--broken oak`** keeps oak from coming back from its reboot.
- **`--fail oak@100-400`** makes oak fail at tick 100 and be repaired at 400, and `--fail oak@100`
  is for good. `--outages N` makes N random outages in 1,000 ticks, each 50 to 400 ticks long. A
  monitor reports them over the faulty network, and the leader marks them in its log.
- **`--cancel oak@400`** tells oak to make no new request from tick 400, after that tick's failures.
  If oak is waiting, it asks to withdraw its request. If it's rebooting, or its approval is logged
  first, it has that one reboot. A machine's earliest cancel counts.

`--broken`, `--fail` and `--cancel` can be repeated. In the last two, the name ends at the last `@`,
and ticks are 0 to 1,000,000.

The rules can hold although there's bad news, so the summary names each service that was under its
minimum, and each machine that went down after its cancel, was left waiting or never came back.
With `--fail oak@100-400 --fail larch@300`, the shop has these lines:

    db was under its minimum for 110 ticks
    hazel is still waiting: db has no copy to spare
    larch never came back, and still counts as down
    oak is still waiting: db has no copy to spare

A run is slow if a large fleet waits for a late repair, or if it has both very many reboots and very
many crashes, since a restart replays the whole log. Its time also grows with the square of the
number of machines that wait at once, and a high `--outages` keeps it going until `--settle`.

## What's proved

### Safety

These hold of the coordinators' and machines' own code, for any fleet and cluster size, and any
order of steps, restarts, outages, cancels, and lost, late or repeated messages. The claims are in
src/safety/guarantees.stet and src/safety/system.stet.

- Reboots alone never take a service below its minimum. A reboot is approved only if the log so far
  shows that the machine isn't failed, and that each of its services has a copy to spare.
- A machine reboots only if it asked to and its approval is committed. It counts as down until it
  has come back. No message ends its reboot, or makes it ask for another.
- A leader picks the first waiting request in its log that is safe, and none only if none is safe.
- Once an outage is in a log, that log counts the machine as down until the outage has really ended.
  A repair doesn't free the place of an unfinished reboot, nor does a finished reboot clear an
  outage. A failed machine doesn't make a new request, start a reboot or finish one.
- A machine that was told to cancel never asks again, and only such a machine is withdrawn. Once its
  withdrawal is committed, it's never queued, approved or rebooted, and holds no spare copy.
- Coordinators never commit different decisions, and no two lead in the same term at once. A
  committed decision is on a majority of disks, and is never lost or changed.
- A leader counts every approval and mark in its log, committed or not. That log has all that any
  other coordinator holds as committed, unless that one is in a later term.
- No step of a coordinator panics, except that its term could overflow after 2^56 elections.

**An outage or a withdrawal only stops the approvals that would come after it in the log.** So a
reboot can still take a service under its minimum while another copy is failed, and a machine that
was told to cancel can still reboot for the request that it had already made.

### Progress

- Whatever has happened, any majority has a way to elect a leader and catch up by itself
  (src/safety/progress.stet). Then just the failed machines are marked failed. Each working machine
  that had come back is free to ask again, and each that was withdrawing is withdrawn or rebooting.
  Each that was waiting is rebooting, unless one of its services really has no copy to spare.
- A leader logs each new request, recovery, failure and repair that it hears of, and each withdrawal
  of a reboot that it hasn't approved. If its answer is missed and the report comes again, it
  answers again (src/coordinator.stet).
- At every tick, a running coordinator does all that's due: it stands for election, takes office,
  approves every safe request, tries to copy and commit its log, and applies it (src/node.stet).

**That stops short of rule 5.** It shows that some order of steps gets there, but not that the real
timers, retries and network do, or how soon. That order may even have a sitting leader stand for
election, which no timer does. Nor does it stop a machine from being overtaken while others ask.

### The simulation and the command

- The simulated coordinators take only the steps that the proofs cover, and send only those steps'
  messages. A crash keeps the disk, and forgets who leads, what was committed and who is down. The
  network delivers only messages that were sent, unaltered (src/node.stet, src/network.stet).
- If a run reports a broken rule, the command doesn't exit with 0, or sum up its runs as if the
  rules had held (src/main.stet).
- In the result of a run in which the rules held, a machine counts as left over just when it's
  failed, is waiting or rebooting, or still has a reboot to ask for (src/simulation.stet). It counts
  as going down after its cancel just when the run's events show that (src/outcome.stet).

### What the proofs assume

They assume that disks keep what was written, that nobody forges a message, and that the monitor
reports only what has happened. The claims in src/node.stet cover only the calls that return. To
name a step, they repeat it on a copy of the coordinator, and assume that this returns too.

## What's only tested

- **The audits** watch each run from outside, and check the five rules, the marks and the cancels.
  So rule 5 is checked on every run, but isn't proved. That the audits notice a broken rule, and
  tell a stuck cluster from one that's catching up, is only tested.
- **The simulated world** is only tested. That includes the timers and retries, the monitor, where
  each message goes, and when faults, outages and cancels happen.
- **What a run records** is only tested: its events, its counts, the services under their minimum,
  that its result has every machine as it really was, and that no told machine is left waiting.
- **The input and output** are only tested. That includes reading the fleet file and the options,
  telling "waiting" from "down", adding up runs, and all that's printed.

`stet prove` checks the proofs, and `stet test --scripts` runs the tests. They try thousands of
seeds, generated fleets and faults, forged messages, 40,000 machines and 255 coordinators.

## Where things are

| In src/ | |
|-|-|
| coordinator, replica, ledger, log | a coordinator's rules: deciding, Raft, and the count of who is down |
| machine, monitor, node | a machine's rules, the monitor's, and a coordinator's timers |
| simulation, timers, trouble, outages, cancels, network, outcome | the simulated world, and a run's result |
| fleet_audit, log_audit, inspection, stall, rules | the checks on each run |
| main, fleet, report, totals, chart, journal | the command, its input and its output |
| output/ | the tests of what the command prints |
| moves | a coordinator's rules as data, which ties a node to the proofs |
| safety/ | the proofs, which aren't part of the built program |
