#!/bin/sh
# Tests the built watcher with real inotify events, writers and signals.
set -eu
. "$(dirname "$0")/helpers.sh"

make_archive
start_watcher

rm top/s4
wait_for news "lost: branch 1, $(stamp 40) to $(stamp 60)"
wait_for news 'missing: segment 1/4'

# The segment comes back in a new folder, and counts only when its writer has closed it.
mkdir -p top/late/deep
exec 3> top/late/deep/s4
segment 4 >&3
wait_for map 'unsettled: late/deep/s4'
sleep 1
grep -qF 'promise: BROKEN' map
exec 3>&-
wait_for news "gained: branch 1, $(stamp 40) to $(stamp 60)"

# A backup is cut short in place, and then replaced by a rename.
truncate -s -1 top/b3
wait_for news 'damaged: b3: its body has 3 bytes, not 4'
backup 3 > top/.b3.partial
mv top/.b3.partial top/b3
wait_for map 'unneeded: b1'

howfar unneeded top --null | xargs -0 rm --
wait_for news "expired: branch 1, $(stamp 15) to $(stamp 35)"

# While the watcher is paused, Linux's queue of events overflows, and drops the removal.
kill -STOP $watcher
for n in $(seq "$(cat /proc/sys/fs/inotify/max_queued_events)" | head -n 100000); do
  : > top/.noise$((n % 2))
done
rm top/s5
kill -CONT $watcher
wait_for news 'missing: segment 1/5'

# The whole archive is swapped for another.
mv top old
make_archive
wait_for map 'unneeded: s0'
rm top/b1 top/b3
wait_for map 'no backup leads to the current tip'

stop_watcher
