# Notes

## Open questions
None.

## Rules that must always hold
1. No reboot is approved without a spare copy, counting logged outages. An approval is judged by the
   log before it, and then stands, so only an outage can take a service below its minimum.
2. A machine that was cleared to reboot counts as down until it reports healthy after that reboot.
   A late or repeated message about an earlier reboot neither frees its place nor reboots it again.
3. A decision counts only once a majority has stored it, and is then never lost or changed.
4. A new leader accounts for every approval that its predecessors left in flight.
5. Once faults and outages stop and a majority is running, every reboot that is then safe happens,
   unless it was called off.
6. A summary in which the rules held names every machine that any of its runs left waiting or down,
   and no other machine, except in the lines of rule 13.
7. If `--dead` killed nobody in a run in which the rules held, the summary says so.
8. Once an outage is in the log, its machine counts as down until that outage has really ended,
   whoever leads and whatever is lost, late or repeated. It isn't approved in that time.
9. A repair never frees the place of an unfinished reboot, and a finished reboot never clears an
   outage. A machine that is both marked failed and cleared counts as down once.
10. A machine that has been told to cancel never makes a new request.
11. Once its withdrawal is committed, a machine is never approved again, whoever leads and whatever
    is lost, late or repeated.
12. However long the faults lasted, a cluster that's catching up isn't reported as stuck. One that's
    really stuck is reported, even if it keeps electing leaders.
13. A summary in which the rules held says exactly which services ended under their minimum, and
    which machines went down after they were told to cancel.

## Other rules
- A machine runs one copy of each of its services, and may run none. A service is declared above
  the machines that run it.
- A form feed or a lone carriage return parts words, so it's never in a name. It doesn't do as the
  space or tab between a word and a `#`.
- A fleet with no machines, or with a service that starts under its minimum, is refused.
- A machine whose service has no copy to spare waits for good, and the run still passes.
- The summary of several runs lists machines in the fleet file's order, with "left waiting" before
  "never came back". Each line gives the first such seed that was tried.
- A run that breaks a rule says nothing of machines that were left over, of services that dipped, of
  reboots after a cancel, or of `--dead`. Nor does `--dead` get a line for deaths that come too late
  to matter.
- Requests are in the log too, so their order survives a change of leader.
- A request that isn't safe yet may be overtaken without limit. No safe reboot is held back for it.
  That includes the request of a machine that is marked failed, which keeps its place.
- A `--broken` machine never comes back from its reboot, and then it counts as down for good, even
  after a repair.
- A run ends as soon as no more reboots can safely happen, no repair is due, the committed marks
  match the machines that are failed, and no working machine has a request to take back. It doesn't
  wait for `--settle`, for an outage to begin, or for a cancel's tick.
- A crash keeps a coordinator's term, vote and log, and nothing else. Disks don't fail.
- A split parts coordinators from each other. Machines and the monitor reach both sides.
- Half of the crashes wait for a leader with an uncommitted approval, so a run may have fewer than
  `--crashes` suggests. `--dead` takes leaders first, and has to leave a majority.
- Rule 5 counts as broken if a settled cluster has work to do and makes no progress for 1,000 ticks,
  plus 200 for each coordinator, 2 for each machine and each outage, 1 for each committed entry and
  7 for each leader, all as of when the count starts. Waiting for a repair isn't work, and an
  election isn't progress. A failure, a repair, the cancel of a waiting machine, or a dead
  coordinator's late message that brings a later term starts the count again.

### Outages
- One machine's outages count as one if they overlap or touch, whether they're random or from
  `--fail`. If one of them is for good, no repair is due.
- A tick begins with its repairs, and then its failures. So `oak@100-400` and `elm@400-500` are
  never failed together. A random outage spares a machine that was repaired in the same tick, and is
  skipped if that leaves none to strike.
- A failed machine sends and hears nothing, and its timers stand still. A reboot with 30 ticks to go
  ends 30 ticks after the repair.
- The monitor retries only a machine's latest failure or repair, and the leader logs any that is
  later than the last in its log. So a short outage may leave no mark, or just `mark oak repaired`,
  and two close outages may leave `mark oak failed` twice in a row.
- "Fewest healthy" counts every moment, but "under its minimum" counts only the ends of ticks.
- A machine that is still failed at the end "never came back", even if it had all its reboots. That
  goes run by run, so a summary of several may also say that other runs left it waiting.
- A mark that is false or out of date is reported as breaking rule 2, a new leader that forgets one
  as breaking rule 4, and the approval of a marked machine as breaking rule 1.

### Cancels
- A waiting machine asks to take its request back in the tick that it's told, or if it's failed, in
  the tick of its repair. It keeps asking until it hears an answer, and the run goes on until then.
- An approval that is logged ahead of the withdrawal stands (rules 1 and 2), even if the machine was
  told first. The machine has that one reboot, and nothing is withdrawn.
- A withdrawal is logged and counted even if its request never reached the log, so that the request
  can't arrive late and be approved. The events then have `withdraw oak` with no `enqueue oak`.
- A machine that isn't waiting tells the coordinators nothing, so it has no withdrawal.
- A machine whose cancel's tick the run never reached wasn't told, and may be named as left waiting.
- Rules 10 and 11 have no line of their own in the summary. A request after a cancel, or a
  withdrawal that wasn't due, is reported as breaking rule 2, and an approval after a withdrawal as
  breaking rule 3.
