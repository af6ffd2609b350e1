#!/bin/sh
# Runs the built program on a year of five-minute envelopes that nobody has cleared away.
set -eu

awk 'BEGIN {
  for (day = 0; day < 365; day++) {
    system("mkdir -p drop/" day)
    for (slot = 0; slot < 288; slot++) {
      file = "drop/" day "/" slot
      printf "issue %d\nfrom 2020-01-01T00:00:00Z\n", day * 288 + slot > file
      printf "until 2020-01-01T00:05:00Z\nlimit 4000\nend\n" > file
      close(file)
    }
  }
}'

wait_for_limit() {
  for _ in $(seq 500); do
    if [ "$(cat limit 2> /dev/null)" = "$1" ]; then return; fi
    sleep 0.1
  done
  echo "the limit didn't become $1"
  exit 1
}

"$PROGRAM" --drop drop --control limit --outbox outbox --fixed-limit 1500 2> log &
follower=$!
trap 'kill $follower 2> /dev/null || true' EXIT
wait_for_limit 1500

printf 'issue 200000\nfrom 2020-01-01T00:00:00Z\nuntil 9999-01-01T00:00:00Z\nlimit 0\nend\n' > drop/364/new
wait_for_limit 0

# A stop in the middle of a reading, which takes about a second, leaves the low limit in force.
touch drop/0/0
sleep 0.3
kill -TERM $follower
wait $follower
trap - EXIT
if [ "$(cat limit)" != 0 ]; then
  echo "the stop raised the limit to $(cat limit)"
  exit 1
fi

# On a slow machine, a reading may rightly be logged as late.
if grep -v -e '"file":"364/new"' -e "it hasn't ended after 5s" log | grep -e rejected -e failing; then exit 1; fi
