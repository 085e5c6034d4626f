// Tries headers that no real database would write. Whatever they say, these rules have to hold.
import ./archive { File }
import ./chains
import ./header { Number, Place }
import ./news
import ./planning
import ./report
import ./samples {
  Small, as_findings, backup, damaged, expect_no_alarm, history_of, minute, named, place, segment,
  with_times,
}
import ./survey { Promise, Survey }

// Any header at all, from few enough values that they often collide.
data Wild {
  is_backup: Bool,
  branch: Small,
  number: Small,
  parent: (Small, Small)?,
  times: (Small, Small),
  flaw: archive.Flaw?,
}

fn wild_files(wild: [Wild]) -> List<File> {
  var files = List<File>()
  for index, w in wild {
    var parent: Place? = none
    if w.parent is some((branch, number)) and branch < w.branch and number < w.number {
      parent = place(branch, number)
    }

    file = if w.is_backup {
      with_times(backup(w.branch, w.number, parent), w.times.0, w.times.0)
    } else {
      with_times(segment(w.branch, w.number, parent), w.times.0, w.times.0 + w.times.1)
    }

    files.push(File { ..file, name: "{index}", flaw: w.flaw })
  }

  files
}

test "headers that contradict each other cause no panic" (
  wild: List<Wild>,
  now: Small,
  keep: Small,
) {
  files = wild_files(wild)
  promise = Promise { keep: 1m * keep, max_lag: 1h }
  survey = Survey.of(as_findings(files), promise, minute(now * 2))
  reversed = Survey.of(as_findings(files.reversed()), promise, minute(now * 2))
  expect survey.spans == reversed.spans and survey.unneeded_names() == reversed.unneeded_names()
}

test "whatever the headers say, cleaning doesn't break a kept promise or raise an alarm" (
  wild: List<Wild>,
  now: Small,
  keep: Small,
) {
  // With a sound chain among them, the promise is often kept.
  chain = [with_times(backup(1, 1), 2, 2), with_times(segment(1, 1), 1, 6)]
  files = wild_files(wild) + chain
  promise = Promise { keep: 1m * keep, max_lag: 1h }
  before = Survey.of(as_findings(files), promise, minute(now + 4))
  removed = before.unneeded_names()
  left = files.filter(file => not removed.has(file.name))
  after = Survey.of(as_findings(left), promise, minute(now + 4))
  expect after.verdict is :kept or before.verdict is not :kept
  expect_no_alarm(before, after)
}

// A long search of arbitrary headers finds this false alarm. README.md gives it as a limit.
test "a misdated, damaged copy gets a cleaned segment called missing, though nothing is lost" {
  sound = with_times(segment(2, 2), 0, 0)
  bad_copy = named("x", damaged(with_times(segment(2, 2, place(1, 1)), 0, 0)))
  left = [
    with_times(backup(1, 1), 2, 2),
    with_times(segment(1, 1), 1, 6),
    with_times(segment(3, 0), 0, 1),
    bad_copy,
  ]
  promise = Promise { keep: 0s, max_lag: 1h }
  before = Survey.of(as_findings(left + [sound]), promise, minute(4))
  after = Survey.of(as_findings(left), promise, minute(4))
  expect before.unneeded_names() == ["s2-2"] and after.spans == before.spans
  expect news.between(before, after).lines[0] == "missing: segment 2/2"
}

test "whatever the headers say, a drill that no file has changes nothing" (
  wild: List<Wild>,
  now: Small,
  keep: Small,
  drill: Small,
) {
  found = as_findings(wild_files(wild).filter(file => file.place().branch != drill))
  plain = Promise { keep: 1m * keep, max_lag: 1h }
  with_drill = Promise { ..plain, drills: Set.of([Number(drill)]) }
  expect report.full_report(Survey.of(found, with_drill, minute(now * 2)))
    == report.full_report(Survey.of(found, plain, minute(now * 2)))
}

test "whatever the headers say, a tip has a plan exactly when the report calls it recoverable" (
  wild: List<Wild>,
) {
  files = wild_files(wild)
  survey = Survey.of(as_findings(files), Promise { keep: 1m, max_lag: 1m }, minute(8))
  for tip in survey.tips {
    history = history_of(files, tip.branch)
    expect (planning.find_plan(history, :tip) is not none) == (tip.backup is not none)
  }
}

// Returns every chain that starts with `start`.
fn chains_from(stored: archive.Archive, start: List<Size>) -> List<List<Size>> {
  next = archive.indexes(0, stored.files.size)
    .filter(i => chains.links_to(stored, i).has(start[start.size - 1]))
  var all: List<List<Size>> = [start]
  for index in next { all.append(chains_from(stored, start + [index])) }
  all
}

// Files that often join up, with copies and with segments that take no time.
data Tied { is_backup: Bool, number: Small, is_late: Bool, name: Small }

test "a plan is the best of all chains, by its backup's time, its size and then its paths" (
  tied: List<Tied>,
  ends: [Small; 6],
  at: Small,
) {
  times = ends.sorted()
  var files: List<File> = [segment(1, 9)]
  for index, t in tied.first_items(12) {
    (from, to) = (times[t.number], times[t.number + 1])
    taken = if t.is_late { to } else { from }
    file = if t.is_backup {
      with_times(backup(1, t.number), taken, taken)
    } else {
      with_times(segment(1, t.number), from, to)
    }

    files.push(named("{t.name}-{index}", file))
  }

  history = history_of(files, 1)
  stored = history.stored.files
  starts = archive.indexes(0, stored.size)
    .filter(i => stored[i].is_backup() and stored[i].header.to <= minute(at))
  working = starts
    .flat_map(i => chains_from(history.stored, [i]))
    .filter(chain => stored[chain[chain.size - 1]].header.to >= minute(at))
  best = working.min_by(
    chain => (minute(at) - stored[chain[0]].header.to, chain.size, chain.map(i => stored[i].name))
  )
  expect planning.find_plan(history, :at(minute(at))) == best
}
