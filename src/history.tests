import ./samples { backup, damaged, history_of, landing, named, place, segment, segments, trunk }

fn names_in(files: [File], branch: Int) -> Text {
  history_of(files, branch).stored.files.map(file => file.name).join(" ")
}

fn first_branch() -> List<File> { trunk(1, 4, backups: [2, 3]) }

test "a history has its own files, and each ancestor's up to the branch point" {
  files = first_branch()
    + segments(2, [3, 4], place(1, 2))
    + [segment(3, 2, place(1, 1)), segment(4, 4, place(2, 3)), backup(4, 5, place(2, 3))]
  expect names_in(files, 1) == "s1-1 b1-2 s1-2 b1-3 s1-3 s1-4"
  expect names_in(files, 2) == "s1-1 b1-2 s1-2 s2-3 s2-4"
  expect names_in(files, 3) == "s1-1 s3-2"
  expect names_in(files, 4) == "s1-1 b1-2 s1-2 s2-3 s4-4 b4-5"
}

test "an ancestor's later files show where it began, but unsettled ones don't" {
  child = segment(3, 4, place(2, 3))
  later = segment(2, 5, place(1, 1))
  expect names_in(first_branch() + [child, later], 3) == "s1-1 s3-4"
  expect names_in(first_branch() + [child, landing(later)], 3) == "s3-4"
  expect names_in(first_branch() + [child], 3) == "s3-4"
}

test "another promotion with the same number is no part of it" {
  files = first_branch() + segments(2, [2, 3], place(1, 1)) + [segment(2, 5, place(1, 4))]
  expect names_in(files, 2) == "s1-1 b1-2 s1-2 b1-3 s1-3 s1-4 s2-5"
  expect names_in(files + [segment(3, 4, place(2, 3))], 3) == "s1-1 s2-2 s2-3 s3-4"
  expect names_in(files + [segment(3, 5, place(2, 4))], 3) == "s3-5"
}

test "a damaged copy with another parent doesn't cut the tip off" {
  rival = named("z", damaged(segment(2, 3, place(1, 1))))
  expect names_in(first_branch() + [segment(2, 3, place(1, 2)), rival], 2) == "s1-1 b1-2 s1-2 s2-3"
}

test "a segment is still contradicted when its rival is left out" {
  files = [segment(2, 3, place(1, 1)), segment(2, 3, place(1, 2)), segment(2, 4, place(1, 2))]
  expect history_of(files, 2).stored.files.map(file => file.flaw) == [some(:contradicted), none]
}
