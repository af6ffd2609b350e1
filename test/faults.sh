#!/bin/sh
# Runs the built program on real files, with calls that strace makes fail or take their time.
. "$(dirname "$0")/helpers.sh"
skip_without_strace

count_logged() { grep -c -- "$1" log; }

# site NAME LIMIT: makes a site whose control file holds 4000, and whose issue 1 has that limit.
site() {
  mkdir -p "$1/drop"
  cd "$1"
  echo 4000 > limit
  envelope 1 "$2" > drop/1
}

# start_with FAULT...: the arguments are strace's.
start_with() { start log strace -D -f -o trace "$@" "$PROGRAM" $options; }

damaged_file() {
  site damaged 4000
  start_with -P bad -e inject=newfstatat:error=EIO
  wait_for 10 acknowledged 'issue 1'
  echo junk > drop/bad
  wait_for 10 logged '"file":"bad","reason":"the system reported an error"'
  envelope 2 0 > drop/2
  wait_for 2 limit_is 0
  [ "$(count_logged '"rejected"')" = 1 ]
}

slow_syncs() {
  site "syncs-$1" 0
  start_with -e trace=fsync,renameat -e inject=fsync:delay_enter="$1"
  wait_for 15 limit_is 0
  wait_for 15 logged '"applied"'
  logged '"failing","work":"set-limit"'
  if [ "$1" = 6s ]; then wait_for 20 acknowledged 'issue 1'; fi  # The other would take a minute.
  [ "$(grep -c 'renameat.*"limit"' trace)" = 1 ]
  [ "$(count_logged '"applied"')" = 1 ]
}

slow_reads() {
  site reads 4000
  start_with -P "$PWD/limit" -e inject=preadv2:delay_enter=15s
  wait_for 10 logged '"failing","work":"check-limit"'
  sleep 2
  envelope 2 0 > drop/2
  wait_for 2 acknowledged 'issue 2'
  limit_is 0
}

# hidden_mistake HANGING MESSAGE OPTION...: a path that hangs doesn't hide a mistake in another.
hidden_mistake() {
  hanging=$1 message=$2
  shift 2
  mkdir -p "hanging-$hanging/drop" "hanging-$hanging/store"
  cd "hanging-$hanging"
  start log strace -D -f -o trace -e quiet=all -P "$hanging" -e inject=openat2:delay_enter=8s \
    "$PROGRAM" --drop drop --control limit --fixed-limit 1500 "$@"
  wait_for 3 logged follower
  code=0
  wait $follower || code=$?
  follower=
  [ $code = 2 ]
  [ "$(grep -v '^strace:' log)" = "follower: $message" ]
  [ ! -e limit ]
  if [ "$hanging" = drop ]; then grep -q 'openat2.*"drop"' trace; fi  # The store isn't looked up.
}

beside hidden_mistake store '--control and --outbox have to be outside the drop folder' \
  --store store --outbox drop/out
beside hidden_mistake drop "--store can't be at or below the control file" \
  --store limit --outbox outbox
beside damaged_file
beside slow_syncs 6s
beside slow_syncs 11s
beside slow_reads
wait_for_cases
