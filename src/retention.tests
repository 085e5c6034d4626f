import ./cleaning
import ./samples {
  backup, damaged, landing, minute, named, names_of, place, segment, segments, trunk, with_times,
  without,
}

fn unneeded(files: [File], cutoff: Int, drills: [Number] = []) -> Text {
  stored = Archive.of(files)
  needs = find_needs(stored, chains.oldest_backups(stored), minute(cutoff), Set.of(drills))
  names_of(stored, cleaning.unneeded_files(stored, needs.kept, minute(cutoff)))
}

test "what's older than the last backup before the period is unneeded" {
  expect unneeded(trunk(0, 5), each(35, 40, 60)) == "s1-0 b1-1 s1-1 s1-2"
  expect unneeded(trunk(0, 5), each(15, 34)) == "s1-0"
}

test "everything stays if no backup is old enough" { expect unneeded(trunk(0, 5), 14) == "" }

test "of the backups in one segment, the newest stays, with its copies" {
  older = named("older", with_times(backup(1, 3), 31, 31))
  files = [older, backup(1, 3), named("copy", backup(1, 3)), segment(1, 3)]
  expect unneeded(files, 38) == "older"
}

test "a flawed backup doesn't replace an older one, and a flawed file is never listed" {
  var files = trunk(0, 5)
  files[7].flaw = :wrong_size(1)
  files[0].flaw = :unsettled
  expect unneeded(files, 50) == ""
}

test "the files before a gap stay, in case the segment turns up" {
  expect unneeded(without(trunk(0, 5), "s1-4"), 55) == "s1-0 b1-1 s1-1 s1-2"
  expect unneeded(without(trunk(0, 5), "s1-3"), 55) == "s1-0"
  expect unneeded([backup(1, 1), segment(1, 1), segment(3, 7, place(2, 6))], 75) == ""
}

// The segment that branch 3 began after is missing.
fn after_lost_fork(second: [File]) -> List<File> {
  trunk(0, 5) + second + [segment(3, 7, place(2, 6))]
}

test "if a branch point is missing, the files under its number may all be another promotion's" {
  fork = place(1, 1)
  expect unneeded(after_lost_fork([damaged(segment(2, 2, fork))]), 75) == ""
  expect unneeded(after_lost_fork([backup(2, 2, fork), segment(2, 2, fork)]), 75) == "s1-0"

  // A promotion from before 1/5 would have written a 2/5 that contradicts this one.
  late = [backup(2, 5, place(1, 4)), segment(2, 5, place(1, 4))]
  expect unneeded(after_lost_fork(late), 75) == "s1-0 b1-1 s1-1 s1-2"
  expect unneeded(after_lost_fork(late + [segment(2, 6, place(1, 4))]), 75)
    == "s1-0 b1-1 s1-1 s1-2 b1-3 s1-3 s1-4 s1-5"
}

test "what's behind another promotion's whole segment stays, in case that's replaced" {
  rival = [backup(2, 6, place(1, 1)), with_times(segment(2, 6, place(1, 1)), 60, 69)]
  expect unneeded(trunk(0, 5) + rival + [segment(2, 7, place(1, 5))], 75) == "s1-0 b1-1 s1-1 s1-2"
  expect unneeded(after_lost_fork(rival), 75) == ""
}

test "a damaged file of the period keeps what's behind it, though its place has been taken" {
  ours = damaged(segment(2, 7, place(1, 4)))
  rival = [backup(2, 7, place(1, 6)), segment(2, 7, place(1, 6))]
  expect unneeded(trunk(0, 5) + [segment(2, 5, place(1, 4)), ours] + rival, 75)
    == "s1-0 b1-1 s1-1 s1-2 s1-5"
}

test "a file that's still landing keeps what it will need" {
  expect unneeded(trunk(0, 5) + [landing(segment(1, 6))], 65) == "s1-0 b1-1 s1-1 s1-2"
}

test "the oldest backup stays while its own segment is landing, damaged or still to come" {
  other_branch = [backup(2, 3, place(1, 2))] + segments(2, [3, 4], place(1, 2))
  waiting = each(
    landing(segment(1, 3)),
    damaged(segment(1, 3)),
    named("later", with_times(backup(1, 3), 39, 39)),
  )
  expect unneeded([backup(1, 3), waiting] + other_branch, 38) == ""
}

test "a short copy of a segment keeps its backup while the whole segment is landing" {
  short = with_times(segment(1, 3), 30, 36)
  whole = named(each("a", "z"), landing(segment(1, 3)))
  expect unneeded([segment(1, 2), backup(1, 3), short, whole], 38) == "s1-2"
}

test "a backup that comes after part of the period stays, however early it's dated" {
  misdated = with_times(backup(2, 6, place(1, 5)), 0, 0)
  expect unneeded(trunk(0, 5) + [misdated], 55) == "s1-0 b1-1 s1-1 s1-2"
}

test "a backup past a branch point doesn't replace the one that the new branch needs" {
  files = trunk(0, 5) + segments(2, [3, 4, 5, 6, 7], place(1, 2))
  expect unneeded(files, 55) == "s1-0"
  expect unneeded(files, 65) == "s1-0 b1-3 s1-3 s1-4 s1-5"
}

test "a drill keeps its chain for as long as that restores a moment of the period" {
  files = trunk(0, 5) + segments(2, [3, 4], place(1, 2))
  expect unneeded(files, 50, drills: [2]) == "s1-0"
  expect unneeded(files, 51, drills: [2]) == "s1-0 b1-1 s1-1 s1-2 s2-3 s2-4"
}

test "a drill keeps nothing that its moments in the period aren't restored from" {
  fork = place(1, 1)
  in_period = each<List<File>>(
    [segment(2, 5, fork)],
    [backup(2, 4, fork)],
    [with_times(backup(2, 4, fork), 40, 40)],
    [backup(2, 5, fork), segment(2, 5, fork)],
    [landing(segment(2, 3, fork))],
    [damaged(segment(2, 3, fork))],
  )
  files = trunk(0, 5) + [segment(2, 2, fork)] + in_period
  expect unneeded(files, 40) == "s1-0 s1-2"
  expect unneeded(files, 40, drills: [2]) == "s1-0 b1-1 s1-1 s1-2 s2-2"
}

test "a drill's files stay for a real branch that began on it, but not for one that's missing" {
  rehearsed = trunk(0, 5) + segments(2, [2, 3], place(1, 1))
  real = segment(3, 5, each(place(2, 3), place(2, 4)))
  expect unneeded(rehearsed + [real], 55, drills: [2]) == "s1-0 s1-2"
  expect unneeded(rehearsed + [segment(4, 7, place(3, 6))], 55, drills: [2]) == "s2-2 s2-3"
}
