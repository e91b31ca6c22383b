#!/bin/sh
# Runs the built program, $PROGRAM, with cancels: on many seeds, and at the option's limits.
set -eu
. "$(dirname "$0")/helpers.sh"

# Looks at the last run's summary.
expect_nobody_waiting() {
  if grep -q 'waiting in\|still waiting' out; then give_up 'a machine was left waiting'; fi
}

printf 'service db 2\nmachine oak db\nmachine larch db\nmachine spare\n' > tight
expect_line '200 requests withdrawn$' tight --reboots 10 --lose 40 --repeat 50 --delay 50 \
  --crashes 30 --fail larch@200-500 --cancel larch@300 --cancel oak@250 --runs 100
expect_nobody_waiting

# Requests arrive long after their withdrawals, and leaders keep changing.
expect_line '[1-9][0-9,]* requests withdrawn$' "$shop" --outages 5 --settle 3000 --repeat 60 \
  --delay 60 --max-delay 2000 --crashes 30 --splits 20 --coordinators 3 --runs 500 \
  --cancel ash@60 --cancel cedar@150 --cancel hazel@400 --cancel oak@1500
expect_nobody_waiting

# The latest cancel, after a long wait with nothing to do.
expect_line '2 requests withdrawn$' tight --fail spare@0-1000000 \
  --cancel oak@1000000 --cancel larch@999999
expect_nobody_waiting

# The whole fleet is waiting, and is told at once.
awk 'BEGIN {
  print "service web 10000"
  for (m = 0; m < 10000; m++) print "machine m" m, "web"
  print "machine spare"
}' > large
expect_line '10,000 requests withdrawn$' large --fail spare@0-300 \
  $(awk 'BEGIN { for (m = 0; m < 10000; m++) print "--cancel m" m "@200" }')
expect_nobody_waiting
