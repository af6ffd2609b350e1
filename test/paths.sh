#!/bin/sh
# Runs the built program with real links, which the runtime checks against the limits in package.stet.
. "$(dirname "$0")/helpers.sh"

# site NAME: makes a site whose issue 1 allows 0 W.
site() {
  mkdir -p "$1/drop"
  cd "$1"
  envelope 1 0 > drop/1
}

link_out_of_drop_folder() {
  site out-of-drop
  mkdir outside
  envelope 9 9000 > outside/9
  ln -s ../outside drop/more
  start log "$PROGRAM" $options --store store
  wait_for 10 receipted 'kept 1'
  wait_for 10 limit_is 0
  stop
  [ "$(head -qn 1 outbox/*.receipt)" = 'kept 1' ]
  [ "$(grep -c '"rejected"' log)" = 1 ]
  logged '"file":"more"'
}

linked_control_file() {
  site control
  mkdir inv
  echo 4000 > inv/limit
  chmod 640 inv/limit
  ln -s inv/limit limit
  start log "$PROGRAM" $options
  wait_for 10 limit_is 0 inv/limit
  [ "$(stat -c %a inv/limit)" = 640 ]
  [ -L limit ]
}

linked_drop_folder_in_store() {
  site in-store
  mkdir site
  ln -s ../drop site/drop
  start log "$PROGRAM" --drop site/drop --control limit --outbox outbox --fixed-limit 1500 --store site
  wait_for 10 limit_is 0
  wait_for 10 receipted 'kept 1'
}

beside link_out_of_drop_folder
beside linked_control_file
beside linked_drop_folder_in_store
wait_for_cases
