import ./archive { File }
import ./samples {
  at_minute, backup, damaged, history_of, landing, minute, place, segment, segments, with_times,
}

fn nearest_to(files: [File], count: Int, branch: Int = 1) -> Text {
  nearest = nearest_moments(history_of(files, branch), minute(count))
  [nearest.earlier, nearest.later]
    .map(side => if side is some(moment) { "{moment.seconds() / 60}" } else { "none" })
    .join(" ")
}

test "the nearest moments are the ends of what can be restored on each side" {
  files = segments(1, [1, 2, 4, 5]) + [backup(1, 1), backup(1, 5), backup(1, 7)]
  expect nearest_to(files, 10) == "none 15"
  expect nearest_to(files, each(31, 45, 54)) == "30 55"
  expect nearest_to(files, 61) == "60 75"
  expect nearest_to(files, 76) == "75 none"
  expect nearest_to(segments(1, [1, 2]), 15) == "none none"
}

test "what the parent did after the branch point isn't near" {
  files = segments(1, [1, 2, 3, 4, 5]) + [backup(1, 1), backup(1, 5), segment(2, 4, place(1, 2))]
  expect nearest_to(files, 45, branch: 2) == "30 none"
}

test "the time of a tip that can't be restored may itself be the earlier moment" {
  tip = damaged(with_times(segment(1, 2), 20, 20))
  expect nearest_to([backup(1, 1), segment(1, 1), tip], 20) == "20 none"
}

fn missing_for(files: [File], goal: Goal, branch: Int = 1) -> Text {
  runs = missing_segments(Archive.of(files), history_of(files, branch), goal)
  runs.map(run => "{run}").join(", ")
}

test "segments are named from the newest backup to the end of the moment's gap" {
  files = segments(1, [2, 6, 8]) + [backup(1, 1), damaged(segment(1, 3)), damaged(backup(1, 6))]
  expect missing_for(files, at_minute(14)) == ""
  expect missing_for(files, at_minute(each(16, 20, 30))) == "segment 1/1"
  expect missing_for(files, at_minute(each(31, 60, 70))) == "segment 1/1, segments 1/3 to 1/5"
  expect missing_for(files + [backup(1, 4)], at_minute(31)) == "segment 1/1, segments 1/3 to 1/5"
  expect missing_for(files + [backup(1, 4)], at_minute(46)) == "segments 1/4 to 1/5"
  expect missing_for(files + [backup(1, 6)], at_minute(85)) == "segment 1/7"
}

test "of two backups from the same time, they're named from the one that's further along" {
  backups = [with_times(backup(1, 1), 20, 20), with_times(backup(1, 2), 20, 20)]
  expect missing_for(backups + [segment(1, 3)], at_minute(35)) == "segment 1/2"
}

test "a gap that spans branch points names each segment on its own branch" {
  files =
    segments(1, [1, 4, 5]) + [backup(1, 1), segment(2, 9, place(1, 3)), segment(3, 7, place(2, 5))]
  expect missing_for(files, at_minute(25), branch: 3)
    == "segments 1/2 to 1/3, segments 2/4 to 2/5, segment 3/6"
}

test "none is named past the tip" {
  files = [backup(1, 1), segment(1, 1), damaged(segment(1, 3)), landing(segment(1, 5))]
  expect missing_for(files, each(:tip, at_minute(35), at_minute(999))) == "segments 1/2 to 1/3"
  expect missing_for([backup(1, 1), segment(1, 1), backup(1, 2)], at_minute(each(22, 27))) == ""
  expect missing_for([backup(1, 1)], at_minute(17)) == "segment 1/1"
}

test "a damaged tip is named even if an earlier segment ends at its time" {
  files = [backup(1, 1), segment(1, 1), damaged(with_times(segment(1, 2), 20, 20))]
  expect missing_for(files, :tip) == "segment 1/2"
}

test "a segment that another promotion wrote isn't called missing" {
  files = [backup(1, 1), segment(1, 1), segment(2, 2, place(1, 0)), segment(2, 4, place(1, 1))]
  expect missing_for(files, :tip, branch: 2) == "segment 2/3"
}

test "a gap can run up to the highest number" {
  last = Int.max_value()
  tip = File {
    ..segment(1, 3),
    header: header.Header { ..segment(1, 3).header, place: place(1, last) },
  }

  expect missing_for([backup(1, 1), tip], :tip) == "segments 1/1 to 1/{last - 1}"
}
