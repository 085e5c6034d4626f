import ./samples { backup, history_of, minute, place, segment, segments, with_times }

fn nearest_to(files: [File], count: Int, branch: Int = 1) -> Text {
  nearest = nearest_moments(history_of(files, branch), minute(count))
  [nearest.earlier, nearest.later]
    .map(side => if side is some(moment) { "{moment.seconds() / 60}" } else { "none" })
    .join(" ")
}

test "the nearest moments are the ends of what can be restored on each side" {
  files = segments(1, [1, 2, 4, 5]) + [backup(1, 1), backup(1, 5), backup(1, 7)]
  expect nearest_to(files, 10) == "none 15"
  expect nearest_to(files, each(31, 45, 54)) == "30 55"
  expect nearest_to(files, 61) == "60 75"
  expect nearest_to(files, 76) == "75 none"
  expect nearest_to(segments(1, [1, 2]), 15) == "none none"
}

test "what the parent did after the branch point isn't near" {
  files = segments(1, [1, 2, 3, 4, 5]) + [backup(1, 1), backup(1, 5), segment(2, 4, place(1, 2))]
  expect nearest_to(files, 45, branch: 2) == "30 none"
}

test "the time of a tip that can't be restored may itself be the earlier moment" {
  tip = File { ..with_times(segment(1, 2), 20, 20), flaw: :wrong_size(0) }
  expect nearest_to([backup(1, 1), segment(1, 1), tip], 20) == "20 none"
}
