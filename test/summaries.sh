#!/bin/sh
# Compares whole summaries from the built program, $PROGRAM, of more runs than a test has time for.
set -eu
. "$(dirname "$0")/helpers.sh"

first_rule='no service goes below its minimum'

# Expects the summary on standard input, and then that every rule held.
expect_summary() {
  cat > expected
  cat >> expected <<END

held: $first_rule
held: a cleared machine counts as down until it reports healthy
held: a decision needs a majority, and is never lost or changed
held: a new leader accounts for approvals in flight
held: once things settle, every safe reboot happens
END
  expect_rules_held "$@"
  diff expected out || { echo "$*: the summary differs"; exit 1; }
}

expect_summary "$shop" --broken oak --runs 50 <<'END'
50 runs

791 reboots in 59,376 ticks
338 leaders took office, and inherited 811 approvals in flight
429 crashes and 101 splits
165,727 messages: 25,180 lost, 12,367 delayed, 11,299 repeated

service  copies  minimum  fewest healthy
web           5        3               3
api           3        2               2
db            3        2               2
cache         2        1               1

hazel was left waiting in 50 runs, first with seed 1
larch was left waiting in 50 runs, first with seed 1
oak never came back in 50 runs, first with seed 1
END

# Nobody is left over, so there's no paragraph.
expect_summary "$shop" --reboots 1 --runs 3 <<'END'
3 runs

24 reboots in 1,560 ticks
10 leaders took office, and inherited 15 approvals in flight
11 crashes and 4 splits
3,825 messages: 829 lost, 316 delayed, 295 repeated

service  copies  minimum  fewest healthy
web           5        3               3
api           3        2               2
db            3        2               2
cache         2        1               1
END

expect_summary "$shop" --dead 2 --reboots 1 --runs 200 <<'END'
200 runs

1,600 reboots in 122,718 ticks
742 leaders took office, and inherited 1,167 approvals in flight
921 crashes and 290 splits
289,871 messages: 53,896 lost, 25,858 delayed, 23,441 repeated
--dead had no effect in 191 runs, which ended before the network settled

service  copies  minimum  fewest healthy
web           5        3               3
api           3        2               2
db            3        2               2
cache         2        1               1
END

printf 'service mail 1\nmachine post mail\nmachine spare\n' > solo
expect_summary solo --reboots 1 --coordinators 3 --dead 1 --settle 5000 \
  --seed=2000 --runs 1000 <<'END'
1,000 runs

1,000 reboots in 292,254 ticks
2,045 leaders took office, and inherited 803 approvals in flight
1,728 crashes and 704 splits
239,971 messages: 48,961 lost, 20,894 delayed, 19,146 repeated
--dead had no effect in 1,000 runs, which ended before the network settled

service  copies  minimum  fewest healthy
mail          1        1               1

post was left waiting in 1,000 runs, first with seed 2000
END

# With no other faults, most inherited approvals come from the crashes that wait for a leader.
expect_summary "$shop" --lose 0 --delay 0 --splits 0 --runs 200 <<'END'
200 runs

4,800 reboots in 224,445 ticks
1,140 leaders took office, and inherited 2,403 approvals in flight
1,608 crashes and 0 splits
613,233 messages: 0 lost, 0 delayed, 55,546 repeated

service  copies  minimum  fewest healthy
web           5        3               3
api           3        2               2
db            3        2               2
cache         2        1               1
END

# The two survivors' logs differ by over a thousand terms, so they take 4,400 ticks to catch up.
expect_summary "$shop" --coordinators 3 --dead 1 --lose 70 --settle 1000000 --show nothing <<'END'
seed 1

24 reboots in 1,005,289 ticks
2,430 leaders took office, and inherited 4,911 approvals in flight
5,915 crashes and 2,352 splits
1,429,957 messages: 999,113 lost, 45,257 delayed, 41,665 repeated

service  copies  minimum  fewest healthy
web           5        3               3
api           3        2               2
db            3        2               2
cache         2        1               1
END

expect_summary "$shop" --cancel oak@300 --runs 1000 <<'END'
1,000 runs

21,918 reboots in 1,348,264 ticks
6,327 leaders took office, and inherited 13,564 approvals in flight
8,179 crashes and 2,331 splits
285 requests withdrawn
3,623,223 messages: 490,951 lost, 244,829 delayed, 223,469 repeated

service  copies  minimum  fewest healthy
web           5        3               3
api           3        2               2
db            3        2               2
cache         2        1               1

oak went down after it was told to cancel in 124 runs, first with seed 7
END

first_rule='no reboot is approved without a spare copy, counting logged outages'
expect_summary "$shop" --broken oak --cancel oak@100 --cancel ash@100 --fail larch@400 \
  --runs 100 <<'END'
100 runs

1,358 reboots in 112,431 ticks
613 leaders took office, and inherited 1,241 approvals in flight
786 crashes and 229 splits
100 outages
53 requests withdrawn
275,898 messages: 44,514 lost, 21,288 delayed, 19,251 repeated

service  copies  minimum  fewest healthy
web           5        3               3
api           3        2               2
db            3        2               1
cache         2        1               1

db was under its minimum in 49 runs, first with seed 1
db ended under its minimum in 33 runs, first with seed 1
ash went down after it was told to cancel in 13 runs, first with seed 13
oak went down after it was told to cancel in 9 runs, first with seed 1
hazel was left waiting in 100 runs, first with seed 1
larch never came back in 100 runs, first with seed 1
oak never came back in 33 runs, first with seed 1
END
