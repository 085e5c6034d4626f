import ./samples {
  at_minute, backup, damaged, history_of, named, names_of, place, segment, segments, trunk,
  with_times,
}

fn plan_for(files: [File], goal: Goal, branch: Int = 1) -> Text? {
  history = history_of(files, branch)
  names_of(history.stored, try find_plan(history, goal))
}

test "a plan starts at the newest backup, and stops at the first file that reaches the moment" {
  expect plan_for(trunk(1, 4), at_minute(14)) is none
  expect plan_for(trunk(1, 4), at_minute(15)) == "b1-1"
  expect plan_for(trunk(1, 4), at_minute(20)) == "b1-1 s1-1"
  expect plan_for(trunk(1, 4), at_minute(34)) == "b1-1 s1-1 s1-2 s1-3"
  expect plan_for(trunk(1, 4), at_minute(35)) == "b1-3"
  expect plan_for(trunk(1, 4), at_minute(50)) == "b1-3 s1-3 s1-4"
  expect plan_for(trunk(1, 4), at_minute(51)) is none
}

test "a newer backup that doesn't work is passed over" {
  useless = [damaged(backup(1, 4)), with_times(backup(1, 2), 44, 44)]
  expect plan_for(trunk(1, 4) + useless, at_minute(each(45, 46))) == "b1-3 s1-3 s1-4"
}

test "a plan crosses a failover, and takes nothing from the other side" {
  files = trunk(1, 4) + segments(2, [3, 4], place(1, 2))
  expect plan_for(files, at_minute(45), branch: 2) == "b1-1 s1-1 s1-2 s2-3 s2-4"
  expect plan_for(files, at_minute(35), branch: 2) == "b1-1 s1-1 s1-2 s2-3"
  expect plan_for(files, at_minute(25), branch: 2) == "b1-1 s1-1 s1-2"
  expect plan_for(trunk(1, 4) + [segment(2, 4, place(1, 2))], at_minute(each(35, 45)), branch: 2)
    is none
}

test "of two backups from the same time, the one that needs fewer segments is used" {
  files = segments(1, [1, 2]) + [with_times(backup(1, 1), 20, 20), with_times(backup(1, 2), 20, 20)]
  expect plan_for(files, at_minute(25)) == "b1-2 s1-2"
  expect plan_for(files, at_minute(20)) == "b1-1"
}

test "of several copies, the first path in byte order is used" {
  raw = system.decode_file_name([0x80])
  (first, second) = each(("a-", "a/"), ("B", "a"), (raw[..], "é"))
  files = [backup(1, 1)] + segments(1, [1, 2])
  copies = files.flat_map(file => [first, second].map(start => named(start + file.name, file)))
  expect plan_for(copies, at_minute(25)) == "{first}b1-1 {first}s1-1 {first}s1-2"
}

test "a plan for the tip ends with it, even if an earlier file ends at the same time" {
  empty = with_times(segment(1, 5), 50, 50)
  files = trunk(1, 4) + [with_times(backup(1, 4), 50, 50)]
  expect plan_for(files, :tip) == "b1-4 s1-4"
  expect plan_for(files + [empty], :tip) == "b1-4 s1-4 s1-5"
  expect plan_for(files + [empty], at_minute(50)) == "b1-4"
  expect plan_for(files + [damaged(empty)], :tip) is none
}

test "a backup that's ahead of its segment restores its own moment, but may not be the tip" {
  expect plan_for(trunk(1, 4) + [backup(1, 5)], at_minute(55)) == "b1-5"
  expect plan_for(trunk(1, 4) + [backup(1, 5)], :tip) == "b1-3 s1-3 s1-4"
  expect plan_for(trunk(1, 4) + [backup(1, 6)], :tip) == "b1-6"
  expect plan_for(trunk(1, 4) + [backup(2, 3, place(1, 2))], :tip, branch: 2) == "b1-1 s1-1 s1-2"
}
