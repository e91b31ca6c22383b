#!/bin/sh
# Checks that machines which are taken out of a run don't slow the built program, $PROGRAM, down.
set -eu

# Prints a run's processor time in milliseconds, which other scripts hardly disturb.
cost_of() {
  ("$PROGRAM" "$@" --show nothing > out && times > used) || { tail out >&2; exit 1; }
  awk -F '[ms ]+' 'NR == 2 { printf "%d\n", 1000 * (60 * ($1 + $3) + $2 + $4) }' used
}

write_fleet() {
  awk -v size="$1" 'BEGIN {
    print "service web 0"
    for (m = 0; m < size; m++) print "machine m" m, "web"
  }' > fleet
}

# Takes the limit, the reboots to expect, an option's format, and then seq's arguments for it.
expect_within() {
  limit=$1 reboots=$2 format=$3
  shift 3
  cost=$(cost_of fleet $(seq -f "$format" "$@"))
  grep -q "^$reboots reboots in" out || { echo "$format: expected $reboots reboots"; exit 1; }
  [ "$cost" -le "$limit" ] || { echo "$format for $*: $cost ms, over $limit ms"; exit 1; }
}

write_fleet 40000
plain=$(cost_of fleet)
expect_within "$plain" 60,000 '--broken=m%g' 0 19999

# Each option that names machines is tried, wherever in the fleet they are. These runs are short, so
# the limit leaves room for noise. Work that grows with the square of their number is far beyond it.
write_fleet 20000
plain=$(cost_of fleet)
for option in '--cancel=m%g@100' '--fail=m%g@100' '--broken=m%g'; do
  for half in '0 9999' '10000 19999' '0 2 19999'; do
    expect_within $((2 * plain)) '3[0-9],[0-9]*' "$option" $half
  done
done
