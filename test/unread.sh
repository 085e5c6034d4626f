#!/bin/sh
# Tests the built watcher with a real pipe that nobody reads for a while.
set -eu
. "$(dirname "$0")/helpers.sh"

fill_pipe() { dd if=/dev/zero of=pipe bs=1 oflag=nonblock 2> /dev/null || true; }

start_unread_watcher() {
  "$PROGRAM" $options watch top --map map > pipe 4>&- &
  watcher=$!
  trap 'kill -KILL $watcher 2> /dev/null || true' EXIT
  wait_for map 'promise: kept'
}

# Loses a segment while the watcher is stuck on a print, and then reads its output.
expect_no_stale_map() {
  rm top/s4
  for _ in $(seq 300); do
    if ! grep -qs 'promise: kept' map; then break; fi
    sleep 0.1
  done
  if grep -qs 'promise: kept' map; then echo 'the map still says that the promise is kept'; exit 1; fi

  cat pipe > news 4>&- &
  reader=$!
  wait_for map 'missing: segment 1/4'
  wait_for news 'missing: segment 1/4'
  stop_watcher
  exec 4>&-
  wait $reader
  rm -r top pipe news
}

# The reader stops after the first report.
make_archive
mkfifo pipe
exec 4<> pipe
start_unread_watcher
read -r _ <&4
fill_pipe
segment 6 > top/s6
wait_for map 'tip 1/6'
expect_no_stale_map

# The reader never starts, so it's the first report that's stuck.
make_archive
mkfifo pipe
exec 4<> pipe
fill_pipe
start_unread_watcher
expect_no_stale_map

# The map is out of reach when it's first due to be removed, and comes back while the print waits.
make_archive
mkfifo pipe
exec 4<> pipe
fill_pipe
start_unread_watcher
mv map away
sleep 7
mv away map
expect_no_stale_map
