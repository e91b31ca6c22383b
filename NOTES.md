# Notes

## Open questions
- **May a request wait while later ones go ahead?** Here it may. Holding copies back for an older
  request would block safe reboots for good if the machine that it waits for never came back, and
  the spec says that every safe reboot happens. The price is that a machine with several services
  waits until all of them have a copy to spare at once, which other machines could put off for as
  long as they keep asking. With two services that can each spare one copy, one machine on both,
  three more on each and `--reboots 1000`, it once waited 22,000 ticks while 500 reboots went ahead.
- **Should a run go on until `--settle`?** Here it ends as soon as no more reboots can safely
  happen, even if the network hasn't settled. `--dead` then kills nobody, and the summary doesn't
  say so. That happened in 191 of 200 seeds of `examples/shop.fleet --dead 2 --reboots 1`. An
  earlier `--settle` avoids it. The summary could count such runs, or the faults could end when the
  last reboots are due, so that the survivors always have work to do.
- **Do machines fail other than by rebooting?** The spec doesn't say so, and here they don't. A
  machine may fail to come back from its reboot, and then it counts as down for good.

## Rules that must always hold
1. No approved reboot takes a service below its minimum of healthy copies.
2. A machine that was cleared to reboot counts as down until it reports healthy after that reboot.
   A late or repeated message about an earlier reboot neither frees its place nor reboots it again.
3. A decision counts only once a majority has stored it, and is then never lost or changed.
4. A new leader accounts for every approval that its predecessors left in flight.
5. Once the network settles and a majority is running, every reboot that can safely happen does.

## Other rules
- A machine runs one copy of each of its services, and may run none. A service is declared above
  the machines that run it.
- A fleet with no machines, or with a service that starts under its minimum, is refused.
- A machine whose service has no copy to spare waits for good, and the run still passes. A single
  run names it, but the summary of `--runs` doesn't.
- Requests are in the log too, so their order survives a change of leader.
- A crash keeps a coordinator's term, vote and log, and nothing else. Disks don't fail.
- A split parts coordinators from each other. Machines reach both sides.
- Half of the crashes wait for a leader with an uncommitted approval, so a run may have fewer than
  `--crashes` suggests. `--dead` takes leaders first, and has to leave a majority.
- Rule 5 counts as broken if a settled cluster makes no progress for 1,000 ticks, plus 200 for each
  coordinator, 2 for each machine, and 1 for each committed entry and each leader so far.
