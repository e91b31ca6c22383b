# Notes

## Open questions
None.

## Rules that must always hold
1. No reboot is approved without a spare copy, counting logged outages. An approval is judged by the
   log before it, and then stands, so only an outage can take a service below its minimum.
2. A machine that was cleared to reboot counts as down until it reports healthy after that reboot.
   A late or repeated message about an earlier reboot neither frees its place nor reboots it again.
3. A decision counts only once a majority has stored it, and is then never lost or changed.
4. A new leader accounts for every approval that its predecessors left in flight.
5. Once faults and outages stop and a majority is running, every reboot that is then safe happens,
   unless it was called off.
6. A summary in which the rules held hides no bad news. It says exactly which services ended under
   their minimum in any of its runs, which machines went down after they were told to cancel, and
   which were left waiting or down. It names no other machine. If `--dead` killed nobody in a run,
   it says so.
7. Once an outage is in the log, its machine counts as down and isn't approved until that outage has
   really ended, whoever leads and whatever is lost, late or repeated. A finished reboot never
   clears an outage, and a repair never frees the place of an unfinished reboot. A machine that is
   both marked failed and cleared counts as down once.
8. A machine that has been told to cancel never makes a new request.
9. Once its withdrawal is committed, a machine is never approved again, whoever leads and whatever
   is lost, late or repeated.
10. However long the faults lasted, a cluster that's catching up isn't reported as stuck. One that's
    really stuck is reported, even if it keeps electing leaders.

## Other rules

### The fleet file
- A machine runs one copy of each of its services. A service is declared above the machines that
  run it.
- A form feed or a lone carriage return parts words, so it's never in a name. It doesn't do as the
  space or tab between a word and a `#`.
- A fleet with no machines, or with a service that starts under its minimum, is refused.

### Requests
- Requests are in the log too, so their order survives a change of leader.
- A request that isn't safe yet keeps its place, even while its machine is marked failed. It may be
  overtaken without limit, since no safe reboot is held back for it. If it never becomes safe, the
  machine waits for good, and the run still passes.

### Faults
- A crash keeps a coordinator's term, vote and log, and nothing else. Disks don't fail.
- A split parts coordinators from each other. Machines and the monitor reach both sides.
- Half of the crashes wait for a leader with an uncommitted approval, so a run may have fewer than
  `--crashes` suggests. `--dead` takes leaders first, and has to leave a majority.
- Once a `--broken` machine reboots, it counts as down for good, even after a repair.

### Outages
- One machine's outages count as one if they overlap or touch, whether they're random or from
  `--fail`. If one of them is for good, no repair is due.
- A tick begins with its repairs, and then its failures. So `oak@100-400` and `elm@400-500` are
  never failed together. A random outage spares a machine that was repaired in the same tick, and is
  skipped if that leaves none to strike.
- A failed machine sends and hears nothing, and its timers stand still. A reboot with 30 ticks to go
  ends 30 ticks after the repair.
- The monitor retries only a machine's latest failure or repair, and the leader logs any that is
  later than the last in its log. So a short outage may leave no mark, or just `mark oak repaired`,
  and two close outages may leave `mark oak failed` twice in a row.

### Cancels
- A waiting machine asks to take its request back in the tick that it's told, or if it's failed, in
  the tick of its repair. It keeps asking until it hears an answer, and the run goes on until then.
- A withdrawal is logged and counted even if its request never reached the log, so that the request
  can't arrive late and be approved. The events then have `withdraw oak` with no `enqueue oak`.
- A machine that isn't waiting tells the coordinators nothing, so it has no withdrawal. Nor has one
  whose approval is logged first, even if it was told before that.
- The chart draws a machine as waiting until its withdrawal is committed.

### The end of a run
- A run ends as soon as no more reboots can safely happen, no repair is due, the committed marks
  match the machines that are failed, and no working machine has a request to take back. It doesn't
  wait for `--settle`, for an outage to begin, or for a cancel's tick.
- A settled cluster is stuck, and breaks rule 5, if it has work to do and makes no progress for
  1,000 ticks, plus 200 for each coordinator, 2 for each machine and each outage, 1 for each
  committed entry and 7 for each leader, all as of when the count starts. Waiting for a repair isn't
  work, and an election isn't progress. A failure, a repair, the cancel of a waiting machine, or a
  dead coordinator's late message that brings a later term starts the count again.

### The summary
- It lists machines in the fleet file's order, with "left waiting" before "never came back". For
  several runs, each line gives the first such seed that was tried.
- A machine that is still failed at the end "never came back", even if it had all its reboots. That
  goes run by run, so a summary of several may also say that other runs left it waiting.
- "Fewest healthy" counts every moment, but "under its minimum" counts only the ends of ticks. If a
  service ends under it, its line ends with `, and still is`, or for several runs it gets a second.
- With `--fail` or `--outages`, it counts the outages that began, and words rule 1 as above. With
  `--cancel`, it counts the withdrawals.
- A machine that was told to cancel is named only if it never came back, or went down after it was
  told, even in the same tick. One whose cancel's tick the run never reached wasn't told, and may be
  named as left waiting.
- A run that breaks a rule says nothing of machines that were left over, of services that were under
  their minimum, of reboots after a cancel, or of `--dead`. Nor does `--dead` get a line for deaths
  that come too late to matter.
- Only rules 1 to 5 have lines of their own. So the approval of a marked machine is reported as
  breaking rule 1. A mark that is false or out of date, a request after a cancel, or a withdrawal
  that wasn't due breaks rule 2. An approval after a withdrawal breaks rule 3, and a new leader that
  forgets a mark breaks rule 4.
