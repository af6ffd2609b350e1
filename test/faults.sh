#!/bin/sh
# Runs the built program on real files, with calls that strace makes fail or take their time.
set -eu

if ! strace -o /dev/null true 2> /dev/null; then
  echo "strace can't be run here" > "$SKIP_FILE"
  exit 0
fi

# wait_for SECONDS TEST...: waits that long for the test to pass.
wait_for() {
  tries=$(($1 * 10))
  shift
  for _ in $(seq $tries); do
    if "$@"; then return; fi
    sleep 0.1
  done
  echo "still not true in $PWD: $*"
  cat log
  exit 1
}

limit_is() { [ "$(cat limit)" = "$1" ]; }
logged() { grep -q -- "$1" log; }
count_logged() { grep -c -- "$1" log; }
acknowledged() { grep -qsx -- "$1" outbox/*.ack; }

# send ISSUE LIMIT
send() {
  printf 'issue %s\nfrom 2000-01-01T00:00:00Z\nuntil 9999-01-01T00:00:00Z\nlimit %s\nend\n' \
    "$1" "$2" > "drop/$1"
}

# site NAME LIMIT: makes a site whose control file holds 4000, and whose issue 1 has that limit.
site() {
  mkdir -p "$1/drop"
  cd "$1"
  echo 4000 > limit
  send 1 "$2"
}

# start FAULT...: the arguments are strace's.
start() {
  strace -D -f -o trace "$@" \
    "$PROGRAM" --drop drop --control limit --outbox outbox --fixed-limit 1500 2> log &
  follower=$!
  trap 'kill -KILL $follower 2> /dev/null || true; wait' EXIT
}

damaged_file() {
  site damaged 4000
  start -P bad -e inject=newfstatat:error=EIO
  wait_for 10 acknowledged 'issue 1'
  echo junk > drop/bad
  wait_for 10 logged '"file":"bad","reason":"the system reported an error"'
  send 2 0
  wait_for 2 limit_is 0
  [ "$(count_logged '"rejected"')" = 1 ]
}

slow_syncs() {
  site "syncs-$1" 0
  start -e trace=fsync,renameat -e inject=fsync:delay_enter="$1"
  wait_for 15 limit_is 0
  wait_for 15 logged '"applied"'
  logged '"failing","work":"set-limit"'
  if [ "$1" = 6s ]; then wait_for 20 acknowledged 'issue 1'; fi  # The other would take a minute.
  [ "$(grep -c 'renameat.*"limit"' trace)" = 1 ]
  [ "$(count_logged '"applied"')" = 1 ]
}

slow_reads() {
  site reads 4000
  start -P "$PWD/limit" -e inject=preadv2:delay_enter=15s
  wait_for 10 logged '"failing","work":"check-limit"'
  sleep 2
  send 2 0
  wait_for 2 acknowledged 'issue 2'
  limit_is 0
}

cases=
for case in damaged_file 'slow_syncs 6s' 'slow_syncs 11s' slow_reads; do
  $case &
  cases="$cases $!"
done

failures=0
for each in $cases; do wait "$each" || failures=$((failures + 1)); done
[ $failures = 0 ]
