#!/bin/sh
# Tests the built program, $PROGRAM, on real files. It runs in an empty folder.
set -eu

mkdir top
now=$(date +%s)
stamp() { date -u -d "@$((now + ($1 - 60) * 60))" +%FT%TZ; }

# segment NUMBER, backup NUMBER: segment N runs from minute 10 N for ten minutes, and now is 60.
segment() {
  printf 'HFB1 segment database=shop segment=1/%s from=%s to=%s size=4\nbody' \
    "$1" "$(stamp $(($1 * 10)))" "$(stamp $(($1 * 10 + 10)))"
}
backup() {
  printf 'HFB1 backup database=shop segment=1/%s at=%s size=4\nbody' "$1" "$(stamp $(($1 * 10 + 5)))"
}
howfar() { "$PROGRAM" --database shop --keep 20m --settle 200ms "$@"; }

# expect_report CODE TEXT
expect_report() {
  code=0
  howfar report top > out || code=$?
  if [ "$code" != "$1" ] || ! grep -qF -- "$2" out; then
    echo "expected exit code $1 and '$2', but got $code: $(cat out)"
    exit 1
  fi
}

for n in 0 1 2 3 4 5; do segment $n > top/s$n; done
backup 1 > top/b1
backup 3 > top/b3
expect_report 0 "safe back to $(stamp 15) from b1"

# A pipe doesn't hang the scan, and a link isn't followed.
mkfifo top/pipe
mv top/s4 s4
ln -s ../s4 top/s4
expect_report 1 'missing: segment 1/4'
grep -qF "ignored: pipe: it isn't a regular file" out
rm top/pipe top/s4

# A file with all its bytes doesn't count while its writer has it open.
exec 3> top/s4
cat s4 >&3
expect_report 1 'unsettled: s4'
exec 3>&-
expect_report 0 'promise: kept'

# Cleaning removes just the old files, even one whose name isn't UTF-8.
mv top/s0 "top/$(printf 'old \377')"
howfar unneeded top --null | xargs -0 rm --
test "$(ls top | tr '\n' ' ')" = 'b3 s3 s4 s5 '
expect_report 0 "safe back to $(stamp 35) from b3"
