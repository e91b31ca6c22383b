# Notes

## Open questions
- **Should the summary also say when `--dead` came too late to matter?** Here it speaks only if
  nobody died. With `examples/shop.fleet --dead 2 --reboots 1 --settle 449`, two coordinators die in
  the run's last tick, and the survivors commit nothing. The summary has no line about that.

## Rules that must always hold
1. No approved reboot takes a service below its minimum of healthy copies.
2. A machine that was cleared to reboot counts as down until it reports healthy after that reboot.
   A late or repeated message about an earlier reboot neither frees its place nor reboots it again.
3. A decision counts only once a majority has stored it, and is then never lost or changed.
4. A new leader accounts for every approval that its predecessors left in flight.
5. Once the network settles and a majority is running, every reboot that can safely happen does.
6. A summary in which the rules held names every machine that any of its runs left waiting or down,
   and no other machine.
7. If `--dead` killed nobody in a run in which the rules held, the summary says so.

## Other rules
- A machine runs one copy of each of its services, and may run none. A service is declared above
  the machines that run it.
- A fleet with no machines, or with a service that starts under its minimum, is refused.
- A machine whose service has no copy to spare waits for good, and the run still passes.
- The summary of several runs lists machines in the fleet file's order, with "left waiting" before
  "never came back". Each line gives the first such seed that was tried.
- A run that breaks a rule says nothing of machines that were left over, or of `--dead`.
- Requests are in the log too, so their order survives a change of leader.
- A request that isn't safe yet may be overtaken without limit. No safe reboot is held back for it.
- A machine fails only by never coming back from its reboot, and then it counts as down for good.
- A run ends as soon as no more reboots can safely happen. It doesn't wait for `--settle`.
- A crash keeps a coordinator's term, vote and log, and nothing else. Disks don't fail.
- A split parts coordinators from each other. Machines reach both sides.
- Half of the crashes wait for a leader with an uncommitted approval, so a run may have fewer than
  `--crashes` suggests. `--dead` takes leaders first, and has to leave a majority.
- Rule 5 counts as broken if a settled cluster makes no progress for 1,000 ticks, plus 200 for each
  coordinator, 2 for each machine, and 1 for each committed entry and each leader so far.
