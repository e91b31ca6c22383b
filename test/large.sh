#!/bin/sh
# Runs the built program, $PROGRAM, on many seeds, a large fleet and the largest cluster.
set -eu

# The program exits with 1 if a rule was broken.
expect_reboots() {
  count=$1
  shift
  "$PROGRAM" "$@" > out || { tail -n 20 out; exit 1; }
  grep -q "^$count reboots in" out || { echo "$*: expected $count reboots"; tail -n 20 out; exit 1; }
}

printf 'service web 2\nservice db 1\n' > small
printf 'machine a web\nmachine b web db\nmachine c web\nmachine d db\n' >> small
expect_reboots 12,000 small --runs 1000 --coordinators 4 --dead 1
expect_reboots 12,000 small --runs 1000 --coordinators 3 --dead 1 --settle 3000 \
  --crashes 30 --splits 20 --lose 30 --repeat 50 --delay 30 --max-delay 1000
expect_reboots 12 small --coordinators 255 --dead 127

# Each of 100 services has 200 copies, on 10,000 machines.
awk 'BEGIN {
  for (s = 0; s < 100; s++) print "service s" s, 190
  for (m = 0; m < 10000; m++) print "machine m" m, "s" m % 100, "s" (7 * m + 3) % 100
}' > large
expect_reboots 30,000 large --dead 2

# The network settles with 80,000 entries uncommitted, which take nearly 3,000 ticks to copy.
awk 'BEGIN { for (m = 0; m < 40000; m++) print "machine m" m }' > backlog
expect_reboots 40,000 backlog --reboots 1 --coordinators 2 --lose 75 --seed 7 --show nothing

# Long spells of loss leave the survivors' logs thousands of terms apart.
shop="$(dirname "$0")/../examples/shop.fleet"
expect_reboots 24 "$shop" --dead 2 --lose 50 --settle 3000000 --show nothing
expect_reboots 240 "$shop" --coordinators 3 --dead 1 --lose 70 --settle 1000000 --runs 10
