#!/bin/sh
# Runs the built program with a real store: a day's envelopes, a stop, a kill, a failure and damage.
. "$(dirname "$0")/helpers.sh"

receipts_are() { [ "$(ls outbox | grep -c '\.receipt$')" = "$1" ]; }
start_with_store() { start log "$PROGRAM" $options --store site/store; }

mkdir drop
envelope 1 1000 > drop/1
start_with_store
wait_for 10 receipted 'kept 1'

# A day's envelopes get their receipts, and a stop keeps one that has only just arrived.
for issue in $(seq 2 289); do envelope "$issue" 5000 9998-01-01T00:00:00Z > "drop/$issue"; done
wait_for 10 receipts_are 289
envelope 300 0 > drop/300
stop
limit_is 0
acknowledged 'issue 300'
receipted 'kept 300'

rm drop/* outbox/* limit
start_with_store
wait_for 10 acknowledged 'issue 300'
limit_is 0

# While a file is in the store's place, a cancellation counts at once, and its receipt waits.
mv site/store aside
touch site/store
printf 'cancel 300\nend\n' > drop/cancel
wait_for 10 limit_is 1000
wait_for 10 logged '"failing","work":"save-store"'
receipts_are 0
rm drop/cancel site/store
wait_for 10 receipted 'canceled 300'
stop

start_with_store
wait_for 10 logged '"applied","issue":"1"'
crash
receipts_are 1

# A store that's cut short is left as it is, until it's emptied.
truncate -s 1000 site/store/kept.bin
cp site/store/kept.bin damaged
envelope 400 9000 > drop/400
start_with_store
wait_for 10 limit_is 1500
wait_for 10 logged '"failing","work":"read-store"'
cmp damaged site/store/kept.bin
receipts_are 1
rm site/store/*
wait_for 10 receipted 'kept 400'
wait_for 10 limit_is 9000
stop

# A store that turns up after the start is merged with the one that stood in for it.
rm drop/*
mv site/store real
envelope 399 700 > drop/399
start_with_store
wait_for 10 receipted 'kept 399'
limit_is 700
rm drop/399
mv site/store hidden
mv real site/store
wait_for 5 limit_is 9000
stop
printf 'cancel 400\nend\n' > drop/cancel
start_with_store
wait_for 10 limit_is 700
stop
