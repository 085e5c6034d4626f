import ./samples {
  as_findings, backup, damaged, landing, minute, named, place, segment, short, trunk, with_times,
  without,
}
import ./survey { Promise }

// Returns whether the news is bad, and its lines.
fn news_of(before: [File], after: [File], keep: survey.Period = 20m) -> (Bool, Text) {
  promise = Promise { keep, max_lag: keep }
  update = between(
    Survey.of(as_findings(before), promise, minute(60)),
    Survey.of(as_findings(after), promise, minute(60)),
  )
  (update.is_bad, short(update.lines.join("; ")))
}

test "no change is no news, and nor is a renamed segment or one that's landing" {
  expect news_of(trunk(1, 5), trunk(1, 5)) == (false, "")
  expect news_of(trunk(1, 5), without(trunk(1, 5), "s1-4") + [named("x", segment(1, 4))])
    == (false, "")
  expect news_of(trunk(1, 5), trunk(1, 5) + [landing(segment(1, 6))]) == (false, "")
}

test "a hole loses all that depends on it" {
  expect news_of(trunk(1, 5), without(trunk(1, 5), "s1-4"))
    == (
      true,
      "lost: branch 1, 00:40 to 01:00; missing: segment 1/4; "
        + "branch 1 (current): tip 1/5 at 01:00, NOT recoverable; "
        + "promise: BROKEN, no backup leads to the current tip; keep: b1-1; keep: s1-1; keep: s1-2",
    )
}

test "a removed tip or backup is named, though it leaves no gap" {
  expect news_of(trunk(1, 5), without(trunk(1, 5), "s1-5")).1
    .starts_with("lost: branch 1, 00:50 to 01:00; missing: segment 1/5; ")
  expect news_of(trunk(1, 5), []).1.starts_with(
    "lost: branch 1, 00:15 to 01:00; missing: segments 1/3 to 1/5; missing: backup b1-3"
  )
}

test "a segment that a shorter one has replaced is named" {
  (is_bad, text) =
    news_of(trunk(1, 5), without(trunk(1, 5), "s1-5") + [with_times(segment(1, 5), 50, 52)])
  expect is_bad
    and text.starts_with("lost: branch 1, 00:52 to 01:00; replaced: segment 1/5 has a new header; ")
}

test "cleaning isn't a loss, even up to the period's first moment" {
  expect news_of(trunk(1, 5), without(trunk(1, 5), "b1-1 s1-1 s1-2"), each(20m, 25m))
    == (
      false,
      "expired: branch 1, 00:15 to 00:35; "
        + "branch 1 (current): tip 1/5 at 01:00, safe back to 00:35 from b1-3",
    )
}

test "cleaning that a newer segment has made safe isn't a loss" {
  cleaned = without(trunk(1, 5), "b1-1 s1-1 s1-2")
  (is_bad, text) = news_of(without(trunk(1, 5), "s1-5"), cleaned)
  expect not is_bad and text.starts_with("expired: branch 1, 00:15 to 00:35; gained: ")
}

test "a new segment extends the map, and frees old files" {
  expect news_of(without(trunk(1, 5), "s1-5"), trunk(1, 5))
    == (
      false,
      "gained: branch 1, 00:50 to 01:00; "
        + "branch 1 (current): tip 1/5 at 01:00, safe back to 00:15 from b1-1; "
        + "unneeded: b1-1; unneeded: s1-1; unneeded: s1-2",
    )
}

test "a damaged file is bad news, even if nothing is lost" {
  expect news_of(trunk(1, 5), trunk(1, 5) + [damaged(backup(1, 5))])
    == (true, "damaged: b1-5: its body has 0 bytes, not 4")
}

test "the database's loss isn't taken for cleaning because a later drill is left" {
  drill = [backup(2, 20, place(1, 1))]
  promise = Promise { keep: 20m, max_lag: 20m, drills: Set.of([2]) }
  update = between(
    Survey.of(as_findings(trunk(1, 5) + drill), promise, minute(210)),
    Survey.of(as_findings(drill), promise, minute(210)),
  )
  expect short(update.lines[0]) == "lost: branch 1, 00:15 to 01:00"
  expect update.lines.has("missing: backup b1-3")
}
