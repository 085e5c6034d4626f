#!/bin/sh
# Runs each command on an archive with a segment each minute, a backup each day and a failover each
# week. Set SEGMENTS=525600 for a whole year.
set -eu
. "$(dirname "$0")/helpers.sh"

count=${SEGMENTS:-60000}
options='--database shop --keep 7d --settle 200ms'
python3 - "$count" <<'END'
import os, sys, time

count = int(sys.argv[1])
start = time.time() - count * 60
def stamp(minute): return time.strftime("%Y-%m-%dT%H:%M:%SZ", time.gmtime(start + minute * 60))
def write(path, line):
    with open(path, "w") as file: file.write(f"HFB1 {line} database=shop size=0\n")

os.mkdir("top")
for n in range(count):
    week = n // 10080
    place = f"segment={week + 1}/{n}" + (f" parent={week}/{week * 10080 - 1}" if week else "")
    write(f"top/s{n}", f"segment {place} from={stamp(n)} to={stamp(n + 1)}")
    if n % 1440 == 0: write(f"top/b{n}", f"backup {place} at={stamp(n)}")
END

howfar report top > out
grep -q '(current).* from b0$' out

# With only its first backup, a plan for the tip has every segment.
mkdir later
mv top/b[1-9]* later
howfar plan top --to tip > out
{ echo top/b0; seq -f 'top/s%.0f' 0 $((count - 1)); } | cmp - out
mv later/* top

# An old drill changes nothing, except that its own file is listed too.
howfar unneeded top > listed
howfar plan top --to tip > planned
sed 's|segment=1/1|segment=999/1 parent=1/0|' top/s1 > top/drill
howfar report top --drill 999 > out
grep -q '^branch 999 after 1/0 (drill): ' out
howfar unneeded top --drill 999 > out
{ cat listed; echo top/drill; } | cmp - out
howfar --drill 999 plan top --to tip --drill 998 > out
cmp planned out
rm top/drill

# Segments land, whole and in order, all through looks that take longer than --settle.
cp -al top busy
python3 - "$count" <<'END' &
import os, sys, time

count = int(sys.argv[1])
with open(f"busy/s{count - 1}") as file: fields = dict(word.split("=") for word in file.read().split()[2:])
fields["from"] = fields["to"]
branch = fields["segment"].split("/")[0]
deadline = time.time() + 600
while not os.path.exists("stop") and time.time() < deadline:
    fields["segment"] = f"{branch}/{count}"
    with open("busy/.part", "w") as file:
        file.write(" ".join(["HFB1 segment"] + [f"{name}={value}" for name, value in fields.items()]) + "\n")
    os.rename("busy/.part", f"busy/s{count}")
    count += 1
    time.sleep(0.002)
END
writer=$!
trap ': > stop' EXIT
wait_for busy/s$((count + 100)) HFB1
sleep 1
howfar report busy > out || true
if ! grep -qx 'promise: kept' out || grep '^missing' out; then echo 'a busy archive seemed to have a gap'; exit 1; fi
howfar plan busy --to tip > out 2> said
grep -qx busy/s$((count + 100)) out
: > stop
wait $writer

start_watcher

# The oldest segment of the period is the one that ends just as it starts.
base=$(((count - 10081) / 1440 * 1440))
howfar unneeded top --null | xargs -0 rm --
wait_for news "from b$base"
test "$(ls top | grep -c '^s')" = $((count - base))
if grep -q '^lost' news; then echo 'cleaning was reported as a loss'; exit 1; fi

rm top/s$((count - 2))
wait_for news "missing: segment $(((count - 2) / 10080 + 1))/$((count - 2))"
stop_watcher
