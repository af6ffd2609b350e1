# What the scripts in this folder share. Each runs the built program, $PROGRAM, in an empty folder.
set -eu

# fail MESSAGE: also shows the end of the log, if there is one.
fail() {
  echo "$1"
  if [ -f log ]; then tail log; fi
  exit 1
}

# wait_for SECONDS TEST...: waits that long for the test to pass.
wait_for() {
  polls=$(($1 * 20))
  shift
  for _ in $(seq $polls); do
    if "$@"; then return; fi
    sleep 0.05
  done
  fail "still not true in $PWD: $*"
}

# limit_is WATTS [FILE]
limit_is() { [ "$(cat "${2:-limit}" 2> /dev/null)" = "$1" ]; }
logged() { grep -q -- "$1" log; }
acknowledged() { grep -qsx -- "$1" outbox/*.ack; }
receipted() { grep -qsx -- "$1" outbox/*.receipt; }

# envelope ISSUE LIMIT [FROM [UNTIL]]: prints one. A time that's empty or left out is far from now.
envelope() {
  printf 'issue %s\nfrom %s\nuntil %s\nlimit %s\nend\n' \
    "$1" "${3:-2000-01-01T00:00:00Z}" "${4:-9999-01-01T00:00:00Z}" "$2"
}

seconds_from_now() { date -u -d "+$1 seconds" +%Y-%m-%dT%H:%M:%SZ; }

options='--drop drop --control limit --outbox outbox --fixed-limit 1500'

# start LOG COMMAND...: starts the follower, which is killed if it's still running at the exit.
start() {
  log_file=$1
  shift
  "$@" 2> "$log_file" &
  follower=$!
  trap 'if [ -n "$follower" ]; then crash; fi' EXIT
}

# Fails unless the follower exits with 0.
stop() {
  kill -TERM $follower
  wait $follower
  follower=
}

crash() {
  kill -KILL $follower 2> /dev/null || true
  wait $follower || true
  follower=
}

skip_without_strace() {
  if ! strace -o /dev/null true 2> /dev/null; then
    echo "strace can't be run here" > "$SKIP_FILE"
    exit 0
  fi
}

# beside COMMAND...: runs a case beside the others. wait_for_cases fails if any of them does.
cases=
beside() {
  "$@" &
  cases="$cases $!"
}

wait_for_cases() {
  failures=0
  for each in $cases; do wait "$each" || failures=$((failures + 1)); done
  [ $failures = 0 ]
}
