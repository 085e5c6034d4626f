import ./samples { backup, place, segment, segments, with_times }

// Returns the name of the oldest backup that leads to the named file.
fn source_of(files: [File], name: Str) -> Text? {
  stored = Archive.of(files)
  index = stored.files.find_where(file => file.name == name) else panic("no such file")
  stored.files[try oldest_backups(stored)[index]].name
}

test "a chain starts at the oldest backup, and stops at a gap" {
  files = segments(1, [0, 1, 2, 3, 5, 6]) + [backup(1, 1), backup(1, 3), backup(1, 6)]
  expect source_of(files, "s1-0") is none
  expect source_of(files, "s1-3") == "b1-1"
  expect source_of(files, "s1-5") is none
  expect source_of(files, "s1-6") == "b1-6"
}

test "a backup needs the segment that it was taken in" {
  expect source_of([backup(1, 1), segment(1, 2)], "s1-2") is none
  expect source_of([with_times(backup(1, 1), 21, 21), segment(1, 1)], "s1-1") is none
}

test "a flawed file is no part of a chain" {
  var files = [backup(1, 1), segment(1, 1), segment(1, 2)]
  files[each(0..3)].flaw = each(:unsettled, :wrong_size(3), :contradicted)
  expect source_of(files, "s1-2") is none
}

test "a chain crosses a branch point" {
  files = segments(1, [1, 2, 3]) + segments(2, [3, 4], place(1, 2)) + [backup(1, 1)]
  expect source_of(files, each("s1-3", "s2-4")) == "b1-1"
}

test "nothing past a branch point fills a gap on the other side, even if its times fit" {
  start = segments(1, [1, 2]) + [backup(1, 1)]
  fork = place(1, 2)
  expect source_of(start + [segment(1, 3), backup(1, 3), segment(2, 4, fork)], "s2-4") is none
  expect source_of(start + [backup(1, 3), segment(2, 3, fork)], "s2-3") == "b1-1"
  expect source_of(start + [segment(2, 3, fork), segment(1, 4)], "s1-4") is none
  expect source_of(start + [segment(2, 3, fork), segment(3, 4, fork)], "s3-4") is none
}

test "neighbors have to agree on the time, and on where their branch began" {
  start = [backup(2, 3, place(1, 2)), segment(2, 3, place(1, 2))]
  expect source_of(start + [segment(2, 4, place(1, 2))], "s2-4") == "b2-3"
  expect source_of(start + [with_times(segment(2, 4, place(1, 2)), 41, 50)], "s2-4") is none
  expect source_of(start + [segment(2, 4, place(1, 1))], "s2-4") is none
}
