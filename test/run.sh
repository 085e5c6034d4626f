#!/bin/sh
# Tests the built program, $PROGRAM, on real files. It runs in an empty folder.
set -eu
. "$(dirname "$0")/helpers.sh"

# expect_report CODE TEXT
expect_report() {
  code=0
  howfar report top > out || code=$?
  if [ "$code" != "$1" ] || ! grep -qF -- "$2" out; then
    echo "expected exit code $1 and '$2', but got $code: $(cat out)"
    exit 1
  fi
}

make_archive
expect_report 0 "safe back to $(stamp 15) from b1"

# A pipe doesn't hang the scan, and a link isn't followed.
mkfifo top/pipe
mv top/s4 s4
ln -s ../s4 top/s4
expect_report 1 'missing: segment 1/4'
grep -qF "ignored: pipe: it isn't a regular file" out
rm top/pipe top/s4

# A file with all its bytes doesn't count while its writer has it open.
exec 3> top/s4
cat s4 >&3
expect_report 1 'unsettled: s4'
exec 3>&-
expect_report 0 'promise: kept'

# A plan says that it passed over a failover whose only segment is still open.
exec 3> top/f4
sed 's|segment=1/4|segment=2/4 parent=1/3|' s4 >&3
howfar plan top --to tip > out 2> said
test "$(tail -n 1 out)" = top/s5
grep -qxF 'warning: passed over f4' said
exec 3>&-
rm top/f4

# Of two copies, a plan takes the first by its real bytes, even if those aren't UTF-8.
raw="top/$(printf '\200')"
mv top/s4 top/é
cp top/é "$raw"
howfar plan top --to "$(stamp 45)" > out
printf 'top/b3\ntop/s3\n%s\n' "$raw" | cmp - out
rm "$raw"
mv top/é top/s4

# Cleaning removes just the old files, even one whose name isn't UTF-8.
mv top/s0 "top/$(printf 'old \377')"
howfar unneeded top --null | xargs -0 rm --
test "$(ls top | tr '\n' ' ')" = 'b3 s3 s4 s5 '
expect_report 0 "safe back to $(stamp 35) from b3"
