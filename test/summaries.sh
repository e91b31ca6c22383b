#!/bin/sh
# Compares whole summaries from the built program, $PROGRAM, of more runs than a test has time for.
set -eu

shop="$(dirname "$0")/../examples/shop.fleet"

# Expects the summary on standard input, and then that every rule held.
expect_summary() {
  cat > expected
  cat >> expected <<'END'

held: no service goes below its minimum
held: a cleared machine counts as down until it reports healthy
held: a decision needs a majority, and is never lost or changed
held: a new leader accounts for approvals in flight
held: once things settle, every safe reboot happens
END
  "$PROGRAM" "$@" > out || { echo "$*: exit code $?"; exit 1; }
  diff expected out || { echo "$*: the summary differs"; exit 1; }
}

expect_summary "$shop" --broken oak --runs 50 <<'END'
50 runs

791 reboots in 59,376 ticks
338 leaders took office, and inherited 811 approvals in flight
429 crashes and 101 splits
165,727 messages: 25,180 lost, 12,367 delayed, 11,299 repeated

service  copies  minimum  fewest healthy
web           5        3               3
api           3        2               2
db            3        2               2
cache         2        1               1

hazel was left waiting in 50 runs, first with seed 1
larch was left waiting in 50 runs, first with seed 1
oak never came back in 50 runs, first with seed 1
END

# Nobody is left over, so there's no paragraph.
expect_summary "$shop" --reboots 1 --runs 3 <<'END'
3 runs

24 reboots in 1,560 ticks
10 leaders took office, and inherited 15 approvals in flight
11 crashes and 4 splits
3,825 messages: 829 lost, 316 delayed, 295 repeated

service  copies  minimum  fewest healthy
web           5        3               3
api           3        2               2
db            3        2               2
cache         2        1               1
END
