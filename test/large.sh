#!/bin/sh
# Runs the built program, $PROGRAM, on many seeds, a large fleet and the largest cluster.
set -eu
. "$(dirname "$0")/helpers.sh"

printf 'service web 2\nservice db 1\n' > small
printf 'machine a web\nmachine b web db\nmachine c web\nmachine d db\n' >> small
expect_line '12,000 reboots in' small --runs 1000 --coordinators 4 --dead 1
expect_line '12,000 reboots in' small --runs 1000 --coordinators 3 --dead 1 --settle 3000 \
  --crashes 30 --splits 20 --lose 30 --repeat 50 --delay 30 --max-delay 1000
expect_line '12 reboots in' small --coordinators 255 --dead 127

print_large_fleet > large
expect_line '30,000 reboots in' large --dead 2

# The network settles with 80,000 entries uncommitted, which take nearly 3,000 ticks to copy.
awk 'BEGIN { for (m = 0; m < 40000; m++) print "machine m" m }' > backlog
expect_line '40,000 reboots in' backlog --reboots 1 --coordinators 2 --lose 75 --seed 7 \
  --show nothing

# Long spells of loss leave the survivors' logs thousands of terms apart.
expect_line '24 reboots in' "$shop" --dead 2 --lose 50 --settle 3000000 --show nothing
expect_line '240 reboots in' "$shop" --coordinators 3 --dead 1 --lose 70 --settle 1000000 --runs 10
