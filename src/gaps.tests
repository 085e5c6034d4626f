import ./samples { backup, landing, names_of, place, segment, segments, with_times }

// Describes the gap before the last file.
fn last_gap(files: [File]) -> Text {
  stored = Archive.of(files)
  gap = gap_before(stored, files.size - 1) else return "none"
  "{join(gap.missing).map(run => "{run}").join(", ")} after {names_of(stored, gap.far_side)}"
}

test "a joined segment has no gap, and nor has the oldest file" {
  expect last_gap(segments(1, [4, 5])) == "none"
  expect last_gap([segment(1, each(0, 5))]) == "none"
  expect last_gap([segment(2, 5, place(1, 2))]) == "none"
}

test "the missing segments are named" {
  expect last_gap(segments(1, [1, 2, 4])) == "segment 1/3 after s1-2"
  expect last_gap(segments(1, [1, 9_000_000])) == "segments 1/2 to 1/8999999 after s1-1"
  expect last_gap([segment(1, 1), backup(1, 3)]) == "segment 1/2 after s1-1"
}

test "a backup or a flawed file doesn't stand in for a segment" {
  expect last_gap([backup(1, 1), segment(1, 3)]) == "segments 1/1 to 1/2 after b1-1"
  expect last_gap([landing(segment(1, 1)), segment(1, 2)]) == "segment 1/1 after s1-1"
}

test "a gap that spans branch points names each segment on its own branch" {
  first_branch = segments(1, [1, 4, 5])
  expect last_gap(first_branch + [segment(2, 5, place(1, 3))])
    == "segments 1/2 to 1/3, segment 2/4 after s1-1"
  expect last_gap(first_branch + [segment(2, 9, place(1, 1)), segment(3, 4, place(2, 3))])
    == "segments 2/2 to 2/3 after s1-1"
}

test "files past the branch point aren't on the far side" {
  expect last_gap([segment(1, 4), segment(2, 5, place(1, 3))]) == "segment 2/4 after "
}

test "if a whole branch is missing, any file of an earlier one may be on the far side" {
  expect last_gap(segments(1, [1, 2]) + [segment(3, 7, place(2, 6))])
    == "segment 2/6 after s1-1 s1-2"
}

test "another promotion's files neither end a gap nor widen it" {
  leftover = segment(2, 3, place(1, 2))
  expect last_gap([segment(1, 7), leftover, segment(2, 9, place(1, 7))]) == "segment 2/8 after s1-7"
  expect last_gap([segment(1, 1), leftover, segment(2, 5, place(1, 1))])
    == "segment 2/2, segment 2/4 after s1-1"
  expect last_gap([leftover, segment(2, 9, place(1, 7))]) == "none"
}

test "neighbors that don't fit have a gap with nothing missing" {
  expect last_gap([segment(1, 1), with_times(segment(1, 2), 21, 30)]) == " after s1-1"
}
