# Reviews

## 2027-01-06, of b229395

One bug, which is of speed. No wrong answer, panic or broken rule was found.

### What was tried

- 40,000 random fleets and commands, mixing `--cancel`, `--fail`, `--outages`, `--broken`, `--dead`
  and faults up to their limits, with cancels on the very ticks of failures and repairs. A separate
  model replayed each run's events. It checked the order and safety of approvals, withdrawals, the
  chart's machines and services, the dips and the machines left over, and that the run was unchanged
  until a cancel mattered. Each command also passed with `--runs 12`.
- 1,500 commands without `--cancel` against the build from before it, the given cases, and
  README.md's chart. All were the same.
- Malformed and extreme options, odd names (`a@1`, `-b`, wide characters), a byte order mark, CR LF,
  bad UTF-8, a pipe, and the program's own output as its input.
- 40,000 machines, 255 coordinators, runs of 1,000,000 ticks, and 20,000 each of `--cancel`,
  `--fail` and `--broken`.

### Bug: many `--broken` machines make a run take minutes

This rehearses an update that kills half of a large fleet:

    awk 'BEGIN { print "service web 0"; for (m = 0; m < 40000; m++) print "machine m" m, "web" }' > big
    tmp/main big --show nothing $(awk 'BEGIN { for (m = 0; m < 20000; m++) print "--broken m" m }')

**It should take seconds.** A broken machine does nothing once it's down, so this run has fewer
reboots, ticks and messages than the one without `--broken`. None of the slow cases in README.md's
"Speed" accounts for the difference.

**It took 294 s,** and 272 s on another try. It exited with 0.

| The same fleet, with | Reboots | Ticks | Messages | Time |
|-|-|-|-|-|
| no machine named | 120,000 | 9,632 | 87 million | 12 s |
| those 20,000 as `--fail mN@100` | 60,000 | 5,768 | 37 million | 6 s |
| those 20,000 as `--broken mN` | 60,000 | 6,334 | 37 million | 294 s |

It takes thousands of broken machines to matter. With half of 20,000 broken, 3 s becomes 42 s. With
half of 10,000 and `--reboots 30`, 7 s becomes 55 s.

### For the owner to decide

These follow the tickets, README.md or NOTES.md, but could hurt. The commands are for
examples/shop.fleet.

1. **A machine can be approved and rebooted long after it was told to cancel,** and the summary
   doesn't say so. If the update is bad for it, that's the reboot that the operator meant to stop.
   Should a told machine refuse a go-ahead, or the summary name it?
   - With `--cancel oak@300`, oak is waiting when it's told in 396 of seeds 1 to 1,000. In 111 of
     those its approval is committed after that. With `--seed 255` it goes down at tick 924.
   - It needs no network fault. With `--fail oak@150-2000 --cancel oak@500 --settle 0 --seed 7`, oak
     is told at 500, while its request is still in the queue. It's repaired at 2000, approved at
     2004, and goes down at 2006.
2. **A cancel whose tick is never reached goes unmentioned.** `--broken oak --cancel hazel@2000` ends
   after 1,143 ticks, with `0 requests withdrawn` and `hazel is still waiting`. Should it get a line,
   as a `--dead` that had no effect does?
3. **A reboot can start when the committed log already shows that there's no copy to spare.** With
   `--fail oak@100 --lose 70`, `approve hazel` is committed just ahead of `mark oak failed`, at tick
   611. Hazel goes down at 1025, which leaves db with 1 copy of the 2 that it needs. The summary
   gives the dip, and every rule holds. Should an unused approval be taken back?
4. **A machine can lose its services to a typing slip, with no warning.** `machine c#1 db` is read as
   a machine `c` that runs nothing, and so is a name joined to its service by a no-break space. Its
   reboots are then never held back, and only the count of copies shows it.

## 2027-01-06, second review, of 1359233

One new bug: the real coordinators can be reported as breaking rule 5. No panic or broken safety
rule was found. The code is the same as in the review above, so its findings are still open.

### What was tried

- Long spells of heavy loss: `--lose` from 40 to 95 with `--settle` from 30,000 to 3,000,000, mostly
  with just a bare majority left by `--dead`.
- 175,000 short runs with 1 to 101 coordinators, among them bare majorities, the highest rates of
  crashes and outages, the longest `--max-delay`, and seeds that wrap around. The rules held in all.
- Many services: 20,000 pairs of machines, 20,000 services on each of 20 machines, and 100,000
  services on 3,000 machines. None took over 24 s, though the last takes 14 s even with
  `--reboots 0`. Also `--reboots 20000`, and a repair at tick 1,000,000 with 255 coordinators (41 s).
- A fleet file cut short at each byte, written twice, empty or reached through a link, a folder in
  its place, and names such as `service`, `machine`, `network` and `c0`.

### Bug: after a long spell of heavy loss, a healthy majority is reported as stuck

    tmp/main examples/shop.fleet --coordinators 3 --dead 1 --lose 70 --settle 1000000

**It should end with 24 reboots, five "held" lines and exit code 0.** From tick 1,000,000 the network
has no faults, and two of the three coordinators are running. SPEC.md says that every safe reboot
then eventually happens, and rule 5 in NOTES.md says the same.

**It exited with 1,** in about a second:

    2 reboots in 1,004,082 ticks
    ...
    BROKEN: once things settle, every safe reboot happens
      ash could go on, but nothing has since tick 16795

`--show events` has c0 taking office at tick 1,000,024, and nothing after that. The run does overstay
the limit in NOTES.md, but the cluster isn't stuck. In a scratch copy with only that limit raised,
the same run commits again at tick 1,004,429, and finishes all 24 reboots at 1,005,289.

It's common once `--settle` is that late. With the command above and seeds 1 to 100:

| `--lose` | 40 | 50 | 60 | 70 |
|-|-|-|-|-|
| Seeds that exit with 1 | 1 | 12 | 32 | 27 |

All 72 of those runs finish in the scratch copy, within 10,000 ticks of settling. These also report
rule 5 as broken, for the same fleet:

- `--coordinators 3 --dead 1 --lose 60 --settle 500000 --seed 7`
- `--coordinators 4 --dead 1 --lose 45 --settle 1000000 --seed 88`
- `--dead 2 --lose 50 --settle 3000000`, with the usual five coordinators

It wasn't seen with a `--settle` of 400,000 or less, or in 100 seeds without `--dead`.

### For the owner to decide

These follow the tickets, but could mislead. The commands are for examples/shop.fleet.

1. **A service that is under its minimum for good is described as if it had recovered.** With
   `--fail oak@100 --fail larch@100`, the summary says `db was under its minimum for 922 ticks`, but
   db ends with 1 copy of the 2 that it needs. The number only says when the run stopped, and is
   7,383 with `--reboots 30`. Should the line say that db is still under?
2. **A `--fail` whose tick is never reached goes unnamed,** like the cancel in the review above.
   `--fail oak@5000` ends after 1,364 ticks, and says that no reboot was approved without a spare
   copy, "counting logged outages". Only `0 outages` shows that none was rehearsed.
