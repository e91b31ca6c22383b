# What the scripts in this folder share. It has no #! line, so it isn't run as a test.

shop="$(dirname "$0")/../examples/shop.fleet"

# Fails the script. The message is cut short, since it may have thousands of arguments.
give_up() {
  printf '%.300s\n' "$1"
  tail -n 20 out
  exit 1
}

# Runs the built program into the file out, and expects exit code 0, which says that the rules held.
expect_rules_held() {
  "$PROGRAM" "$@" > out || give_up "exit code $? from: $*"
}

# Takes a pattern for the start of a line that the program has to print, and then its arguments.
expect_line() {
  line=$1
  shift
  expect_rules_held "$@"
  grep -q "^$line" out || give_up "expected '$line' from: $*"
}

# Each of 100 services has 200 copies, on 10,000 machines.
print_large_fleet() {
  awk 'BEGIN {
    for (s = 0; s < 100; s++) print "service s" s, 190
    for (m = 0; m < 10000; m++) print "machine m" m, "s" m % 100, "s" (7 * m + 3) % 100
  }'
}
