#!/bin/sh
# Runs the built program on a year of five-minute envelopes that nobody has cleared away.
. "$(dirname "$0")/helpers.sh"

# One process writes them all, since the shell would take too long.
awk 'BEGIN {
  for (day = 0; day < 365; day++) {
    system("mkdir -p drop/" day)
    for (slot = 0; slot < 288; slot++) {
      file = "drop/" day "/" slot
      printf "issue %d\nfrom 2020-01-01T00:00:00Z\n", day * 288 + slot > file
      printf "until 2020-01-01T00:05:00Z\nlimit 4000\nend\n" > file
      close(file)
    }
  }
}'

start log "$PROGRAM" $options
wait_for 50 limit_is 1500

envelope 200000 0 > drop/364/new
wait_for 50 limit_is 0

# A stop in the middle of a reading, which takes about a second, leaves the low limit in force.
touch drop/0/0
sleep 0.3
stop
limit_is 0 || fail "the stop raised the limit to $(cat limit)"

# On a slow machine, a reading may rightly be logged as late.
if grep -v -e '"file":"364/new"' -e "it hasn't ended after 5s" log | grep -e rejected -e failing; then exit 1; fi
