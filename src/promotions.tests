import ./samples { names_of, place, segment, segments }

fn origins_of(fork: Place, later: [File]) -> Text {
  stored = Archive.of(segments(1, [1, 2, 3, 4, 5]) + later)
  names_of(stored, possible_origins(stored, fork, Set()).reversed())
}

test "a missing branch point's origins stop at a barrier on each branch" {
  expect origins_of(place(2, 6), segments(2, [3, 4, 5], place(1, 2))) == "s1-5 s2-5"
  expect origins_of(place(2, 6), [segment(2, 3, place(1, 2))]) == "s1-3 s1-4 s1-5 s2-3"
}

test "there's no barrier below a branch that has none" {
  expect origins_of(place(3, 6), [segment(3, 5, place(1, 2))]) == "s1-1 s1-2 s1-3 s1-4 s1-5 s3-5"
}
