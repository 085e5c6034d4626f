import ./samples { backup, landing, named, place, segment, with_times }

fn flaws(files: [File]) -> List<Flaw?> { Archive.of(files).files.map(file => file.flaw) }

test "files are ordered by branch and number, with a backup before its segment" {
  sorted = Archive.of([segment(2, 3, place(1, 2)), segment(1, 10), segment(1, 9), backup(1, 9)])
  expect sorted.files.map(file => file.name).join(" ") == "b1-9 s1-9 s1-10 s2-3"
  expect sorted.range_at(place(1, 9)) == (0, 2) and sorted.range_at(place(1, 11)) == (3, 3)
}

test "copies of a segment are all relied on" {
  expect flaws([segment(1, 1), named("copy", segment(1, 1))]).all(flaw => flaw is none)
}

test "segments that disagree are all doubted, but not a backup beside them" {
  rival = with_times(segment(1, 1), 10, 19)
  judged = flaws([segment(1, 1), rival, segment(1, 1), backup(1, 1)])
  expect judged[0] is none and judged[1..].all(flaw => flaw == :contradicted)
}

test "a file that's flawed anyway contradicts nothing" {
  rival = named("z", landing(with_times(segment(1, 1), 10, 19)))
  judged = flaws([segment(1, 1), rival])
  expect judged[0] is none and judged[1] == :unsettled
}
