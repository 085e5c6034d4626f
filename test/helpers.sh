# Shared by the scripts in this folder.
now=$(date +%s)
stamp() { date -u -d "@$((now + ($1 - 60) * 60))" +%FT%TZ; }

# segment NUMBER, backup NUMBER: segment N runs from minute 10 N for ten minutes, and now is 60.
segment() {
  printf 'HFB1 segment database=shop segment=1/%s from=%s to=%s size=4\nbody' \
    "$1" "$(stamp $(($1 * 10)))" "$(stamp $(($1 * 10 + 10)))"
}
backup() {
  printf 'HFB1 backup database=shop segment=1/%s at=%s size=4\nbody' "$1" "$(stamp $(($1 * 10 + 5)))"
}

options='--database shop --keep 20m --settle 200ms'
howfar() { "$PROGRAM" $options "$@"; }

make_archive() {
  mkdir top
  for n in 0 1 2 3 4 5; do segment $n > top/s$n; done
  backup 1 > top/b1
  backup 3 > top/b3
}

# wait_for FILE TEXT: waits up to a minute for the text to be in the file.
wait_for() {
  for _ in $(seq 600); do
    if grep -qsF -- "$2" "$1"; then return; fi
    sleep 0.1
  done
  echo "expected '$2' in $1, but it ends with: $(tail -n 20 "$1")"
  exit 1
}

# Starts a watcher on top/, which prints to the file news and keeps the file map.
start_watcher() {
  "$PROGRAM" $options watch top --map map > news &
  watcher=$!
  trap 'kill -KILL $watcher 2> /dev/null || true' EXIT
  wait_for news 'promise: '
}

stop_watcher() {
  kill -TERM $watcher
  status=0
  wait $watcher || status=$?
  trap - EXIT
  test $status = 143  # This is how the shell reports SIGTERM.
  test ! -e map
}
