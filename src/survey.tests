import ./samples {
  backup, damaged, landing, minute, place, segment, segments, trunk, with_times, without,
}

fn survey_at(now: Int, files: [File], keep: Period = 20m, max_lag: Period = 20m) -> Survey {
  Survey.of(samples.as_findings(files), Promise { keep, max_lag }, minute(now))
}

fn with_drills(drills: [Number], files: [File], now: Int = 60) -> Survey {
  promise = Promise { keep: 20m, max_lag: 20m, drills: Set.of(drills) }
  Survey.of(samples.as_findings(files), promise, minute(now))
}

fn Survey.unneeded_text(self) -> Text { @unneeded_names().join(" ") }
fn Survey.missing_text(self) -> Text { @missing.map(run => "{run}").join(", ") }

test "the promise is kept if the current tip is recent, and its chain reaches back far enough" {
  expect survey_at(60, trunk(0, 5), keep: 45m).verdict == :kept
  expect survey_at(60, trunk(0, 5), keep: 46m).verdict == :too_short
  expect survey_at(65, trunk(0, 5), max_lag: 5m).verdict == :kept
  expect survey_at(66, trunk(0, 5), max_lag: 5m).verdict == :too_stale
  expect survey_at(81, trunk(0, 5), max_lag: 1h).verdict == :too_stale
  expect survey_at(60, without(trunk(0, 5), "s1-4")).verdict == :tip_unreachable
  expect survey_at(60, trunk(0, 5) + [segment(2, 5, place(1, 3))]).verdict == :tip_unreachable
  expect survey_at(60, []).verdict == :no_files
}

test "a tip that's dated in the future can't hide a stalled archive, but clocks may differ a bit" {
  misdated = trunk(0, 5) + [with_times(segment(1, 6), 60, 9_000_000)]
  expect survey_at(each(70, 1_000_000), misdated, max_lag: 5m).verdict == :in_future
  expect survey_at(55, trunk(0, 5), max_lag: 5m).verdict == :kept
  expect survey_at(54, trunk(0, 5), max_lag: 5m).verdict == :in_future
}

test "a stalled archive or a wrong clock doesn't make more files unneeded" {
  expect survey_at(each(60, 1_000_000), trunk(0, 5)).unneeded_text() == "s1-0 b1-1 s1-1 s1-2"
  expect survey_at(0, trunk(0, 5)).unneeded_text() == ""
}

test "a file that's dated in the future doesn't make more files unneeded" {
  files = trunk(0, 5) + [backup(9, 900_000)]
  expect survey_at(each(60, 1_000), files).unneeded_text() == "s1-0 b1-1 s1-1 s1-2"
}

test "nothing is unneeded while nothing is recoverable" {
  expect survey_at(1_000, segments(1, [1, 2]) + [segment(2, 70)]).unneeded_text() == ""
}

test "the current branch keeps its chain while an old primary goes on writing" {
  expect survey_at(60, trunk(0, 5) + [segment(2, 2, place(1, 1))], keep: 10m).unneeded_text()
    == "s1-0"
}

test "only the gaps that the period depends on are named" {
  expect survey_at(60, without(trunk(0, 5), "s1-4")).missing_text() == "segment 1/4"
  expect survey_at(60, without(trunk(0, 5), "s1-2")).missing_text() == ""
  expect survey_at(60, without(trunk(0, 5), "s1-2"), keep: 30m).missing_text() == "segment 1/2"
}

test "a break is named even if no file is on its far side, unless it's before the oldest file" {
  lacks_parent = trunk(0, 5) + [segment(2, 6)]
  expect survey_at(70, lacks_parent).missing_text() == "segment 2/5"
  cleaned = [backup(1, 4)] + segments(1, [4, 5])
  expect survey_at(70, cleaned + [segment(2, 6, place(1, 3))]).missing_text()
    == "segments 2/4 to 2/5"
  expect survey_at(70, cleaned + [segment(2, 4, place(1, 3))]).missing_text() == ""
}

test "a break isn't named behind files that are only kept in case" {
  second = [backup(2, 5, place(1, 4)), segment(2, 5, place(1, 4))]
  third = [backup(3, 7, place(2, 6)), segment(3, 7, place(2, 6))]
  survey = survey_at(80, without(trunk(0, 5), "s1-4") + second + third, keep: 10m)
  expect survey.missing_text() == "segment 2/6" and survey.unneeded_text() == "s1-0 b1-1 s1-1 s1-2"
}

test "a damaged tip is missing, but one that's landing isn't" {
  expect survey_at(70, trunk(0, 5) + [damaged(segment(1, 6))]).missing_text() == "segment 1/6"
  expect survey_at(70, trunk(0, 5) + [landing(segment(1, 6))]).missing_text() == ""
}

test "a segment that's landing is only missing once a later file has settled" {
  waiting = trunk(0, 5) + segments(1, [6, 7]).map(landing)
  expect survey_at(70, waiting).missing_text() == ""
  later = each(segment(1, 8), backup(1, 8), segment(2, 8, place(1, 7)))
  expect survey_at(70, waiting + [landing(later)]).missing_text() == ""
  expect survey_at(70, waiting + [later]).missing_text() == "segments 1/6 to 1/7"
}

test "a gap among the segments that are landing is named" {
  expect survey_at(70, trunk(0, 5) + segments(1, [6, 8, 9]).map(landing)).missing_text()
    == "segment 1/7"
}

test "neighbors that don't fit are named" {
  late = survey_at(60, without(trunk(0, 5), "s1-5") + [with_times(segment(1, 5), 51, 60)])
  expect late.misfits == [Misfit { earlier: "s1-4", later: "s1-5" }] and late.missing.is_empty()
  outside = survey_at(60, trunk(0, 5) + [with_times(backup(1, 4), 55, 55)])
  expect outside.misfits == [Misfit { earlier: "b1-4", later: "s1-4" }]
}

test "the promise is judged on the highest branch that isn't a drill" {
  rehearsed = trunk(0, 5) + [segment(2, 2, place(1, 1))]
  expect with_drills([], rehearsed).verdict == :too_stale
  expect with_drills([2], rehearsed).verdict == :kept
  expect with_drills([2], rehearsed + [segment(3, 6, place(1, 4))]).verdict == :tip_unreachable

  // A sound drill doesn't make up for a hole in the database's own chain.
  holed = without(trunk(0, 5), "s1-4") + segments(2, [4, 5], place(1, 3))
  expect with_drills([], holed).verdict == :kept
  expect with_drills([2], holed).verdict == :tip_unreachable
}

test "no branch is current if each settled file is a drill's" {
  failover = landing(segment(2, 6, place(1, 5)))
  expect with_drills([1], trunk(0, 5) + [failover]).verdict == :only_drills
  expect with_drills([2], [failover]).verdict == :no_files
}

// It has its own backup, and is from long after the trunk's files.
fn late_drill() -> List<File> { [backup(2, 20, place(1, 1)), segment(2, 20, place(1, 1))] }

test "a drill doesn't move the period, even if it's all that can be restored" {
  stalled = without(trunk(0, 5), "s1-4")
  expect with_drills([2], stalled + late_drill(), now: 210).cutoff == minute(20)
  expect with_drills([2], trunk(0, 5) + late_drill(), now: 210).cutoff == minute(40)

  no_backup = segments(1, [0, 1, 2, 3, 4, 5]) + late_drill()
  expect with_drills([2], no_backup, now: 210).unneeded_text() == ""
  expect with_drills([1, 2], trunk(0, 5) + late_drill(), now: 210).unneeded_text() == ""
}

test "a gap in a drill is named, but doesn't hold up cleaning" {
  survey = with_drills([2], trunk(0, 5) + segments(2, [3, 4], place(1, 1)))
  expect survey.missing_text() == "segment 2/2" and survey.verdict == :kept
  expect survey.unneeded_text() == "s1-0 b1-1 s1-1 s1-2"
}
