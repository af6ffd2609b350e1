#!/bin/sh
# Runs the built program with and without a link in the control file's path, while another place
# hangs from the start. The simulated machine has none of the runtime's own lookups, so only this can
# show them.
. "$(dirname "$0")/helpers.sh"
skip_without_strace

# try CONTROL HANGING ENDING: the old limit has to be lowered, by the start or by a stop.
try() {
  site=$(echo "$*" | tr ' /' __)
  mkdir "$site"
  cd "$site"
  mkdir drop inv outbox store
  echo 4000 > inv/limit
  ln -s inv run
  ln -s inv/limit link
  start log strace -D -f -o /dev/null -P "$PWD/$2" -P "$PWD/$2/" -P "$PWD/$2/." \
    -e inject=openat2:delay_enter=12s "$PROGRAM" --drop "$PWD/drop" --control "$1" \
    --outbox "$PWD/outbox" --store "$PWD/store" --fixed-limit 1500
  sleep 2
  if [ "$3" = stop ]; then kill -TERM $follower; fi
  wait_for 6 limit_is 1500 inv/limit
}

for control in inv/limit run/limit link; do
  for hanging in drop outbox store; do
    for ending in none stop; do beside try $control $hanging $ending; done
  done
done

wait_for_cases
