#!/bin/sh
# Runs the built program with and without a link in the control file's path, while another place
# hangs from the start. The simulated machine has none of the runtime's own lookups, so only this can
# show them.
set -eu

if ! strace -o /dev/null true 2> /dev/null; then
  echo "strace can't be run here" > "$SKIP_FILE"
  exit 0
fi

limit_is() { [ "$(cat inv/limit)" = "$1" ]; }

# try CONTROL HANGING ENDING: the old limit has to be lowered, by the start or by a stop.
try() {
  cd "$(mktemp -d site.XXXXXX)"
  mkdir drop inv outbox store
  echo 4000 > inv/limit
  ln -s inv run
  ln -s inv/limit link
  strace -D -f -o /dev/null -P "$PWD/$2" -P "$PWD/$2/" -P "$PWD/$2/." \
    -e inject=openat2:delay_enter=12s "$PROGRAM" --drop "$PWD/drop" --control "$1" \
    --outbox "$PWD/outbox" --store "$PWD/store" --fixed-limit 1500 2> log &
  follower=$!
  trap 'kill -KILL $follower 2> /dev/null || true; wait' EXIT
  sleep 2
  if [ "$3" = stop ]; then kill -TERM $follower; fi
  for _ in $(seq 60); do
    if limit_is 1500; then return; fi
    sleep 0.1
  done
  echo "the limit is still $(cat inv/limit), with: $*"
  exit 1
}

tries=
for control in inv/limit run/limit link; do
  for hanging in drop outbox store; do
    for ending in none stop; do
      try $control $hanging $ending &
      tries="$tries $!"
    done
  done
done

failures=0
for each in $tries; do wait "$each" || failures=$((failures + 1)); done
[ $failures = 0 ]
