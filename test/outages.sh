#!/bin/sh
# Runs the built program, $PROGRAM, with outages: on many seeds, and at the options' limits.
set -eu
. "$(dirname "$0")/helpers.sh"

held='held: no reboot is approved without a spare copy, counting logged outages$'
expect_line "$held" "$shop" --outages 20 --lose 40 --repeat 50 --delay 50 --crashes 30 --dead 2 \
  --broken fir --runs 200

# Reports arrive many outages late, and leaders keep changing. Every reboot still happens.
expect_line '12,000 reboots' "$shop" --outages 15 --settle 3000 --repeat 60 --delay 60 \
  --max-delay 2000 --crashes 30 --splits 20 --coordinators 3 --runs 500
expect_line '4,800 reboots' "$shop" --outages 1000 --lose 100 --runs 200

# The longest planned outages. Nothing can happen to db in all that time.
expect_line 'db was under its minimum for 1,000,000 ticks$' "$shop" \
  --fail oak@0-1000000 --fail larch@0-1000000

print_large_fleet > large
expect_line '30,000 reboots' large --dead 2 --outages 1000

# The whole fleet fails at once.
expect_line '10,000 outages$' large --reboots 1 \
  $(awk 'BEGIN { for (m = 0; m < 10000; m++) print "--fail m" m "@200-900" }')
