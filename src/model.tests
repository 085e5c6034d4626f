// Compares surveys with a made-up database whose real history is known. The model never reads a
// header: it knows which segment came after which, because it wrote them.
import ./archive { File }
import ./chains
import ./gaps
import ./header { Header, Number, Place }
import ./news
import ./planning
import ./report
import ./samples {
  as_findings, backup, damaged, landing, minute, named, place, segment, with_times,
}
import ./shortfall
import ./survey { Promise, Survey }

type Fate = stored | also_stored | stored_too | lost | cut_short

type Step =
  | write(Fate)
  | write_with_backup(Fate, backup: Fate)
  // A new branch starts this many segments back.
  | fail_over(back: u8, Fate)

// `previous` and `segment` are indexes into `History.segments`.
data Written { file: File, fate: Fate, previous: Size? }
data Taken { file: File, fate: Fate, segment: Size }
data History { segments: List<Written> = [], backups: List<Taken> = [] }

fn history_of(steps: [Step]) -> History {
  var history = History {}, branch = 1, parent: Place? = none
  for step in steps.first_items(14) {
    var previous = Size.of(history.segments.size - 1)
    if step is :fail_over(back, _) and previous is some(last) {
      fork = max(last - Int(back) % 4, 0)
      previous = fork
      parent = history.segments[fork].file.place()
      branch += 1
    }

    number = if previous is some(index) {
      history.segments[index].file.place().number + 1
    } else {
      0
    }

    fate = match step {
      :write(fate) | :write_with_backup(fate, _) | :fail_over(_, fate) => fate
    }

    if step is :write_with_backup(_, backup_fate) {
      file = backup(branch, number, parent)
      history.backups.push(Taken { file, fate: backup_fate, segment: history.segments.size })
    }

    history.segments.push(Written { file: segment(branch, number, parent), fate, previous })
  }

  history
}

fn Fate.is_whole(self) -> Bool { self is not :lost and self is not :cut_short }

fn as_stored(file: File, fate: Fate) -> File? {
  if fate is :lost { none } else if fate is :cut_short { damaged(file, size: 1) } else { file }
}

fn History.files(self) -> List<File> {
  @segments.filter_map(s => as_stored(s.file, s.fate))
    + @backups.filter_map(b => as_stored(b.file, b.fate))
}

fn History.with_fate(self, names: [Text], fate: Fate) -> History {
  var changed = copy self
  for edit s in changed.segments {
    if names.has(s.file.name) { s.fate = fate }
  }

  for edit b in changed.backups {
    if names.has(b.file.name) { b.fate = fate }
  }

  changed
}

fn History.can_restore(self, branch: Int, moment: Moment) -> Bool {
  backups = @backups.filter(b => b.fate.is_whole() and b.file.header.to <= moment)
  if backups.any(b => b.file.place().branch == branch and b.file.header.to == moment) {
    return true
  }

  for index, written in @segments {
    if written.file.place().branch != branch { continue }
    if not written.file.header.from <= moment <= written.file.header.to { continue }
    var at: Size? = index
    while at is some(here) and @segments[here].fate.is_whole() {
      if backups.any(b => b.segment == here) { return true }
      at = @segments[here].previous
    }
  }

  false
}

// The (branch, minute) pairs that can be restored, from a minute onward.
fn History.recoverable(self, from: Int) -> List<(Int, Int)> {
  points(from).filter(((branch, at)) => @can_restore(branch, minute(at)))
}

// They fall on, just before and just after each segment's ends and each backup.
fn points(from: Int) -> List<(Int, Int)> {
  var all = List<(Int, Int)>()
  for branch in 1..=14 {
    for at in max(from, 0)..=141 {
      if at % 5 is 0 | 1 | 4 { all.push((branch, at)) }
    }
  }

  all
}

type Keep = Int where 0 <= it <= 90

fn History.now(self) -> Int {
  (@segments.map(s => s.file.place().number).max() else 0) * 10 + 10
}

fn History.survey(self, keep: Keep, drills: [Number] = []) -> Survey {
  promise = Promise { keep: 1m * keep, max_lag: 24h, drills: Set.of(drills) }
  Survey.of(as_findings(@files()), promise, minute(@now()))
}

test "the map has exactly the moments that can be restored" (steps: List<Step>) {
  history = history_of(steps)
  spans = history.survey(30).spans
  mapped = points(0).filter(((branch, at)) => {
    spans.any(span => span.branch == branch and span.from <= minute(at) <= span.to)
  })

  expect mapped == history.recoverable(0)
}

test "cleaning costs no moment of the period, even one that a lost segment would bring back" (
  steps: List<Step>,
  keep: Keep,
) {
  history = history_of(steps)
  start = history.now() - keep
  removed = history.survey(keep).unneeded_names()
  expect history.with_fate(removed, :lost).recoverable(start) == history.recoverable(start)
  expect_cleaning_allows_for_repairs(history, keep)
}

fn expect_cleaning_allows_for_repairs(history: History, keep: Keep) {
  start = history.now() - keep
  removed = history.survey(keep).unneeded_names()

  // A segment that's later than every file there is can't be foreseen.
  held = history.files().filter(file => file.header.to >= minute(start))
  found = history.with_fate(history.segments.map(s => s.file.name), :stored)
  cleaned = found.with_fate(removed, :lost)
  for file in held {
    branch = file.place().branch
    for moment in [max(file.header.from, minute(start)), file.header.to] {
      expect cleaned.can_restore(branch, moment) == found.can_restore(branch, moment)
    }
  }
}

// Generated histories seldom have several mishaps next to each other.
test "that holds for each mix of mishaps around one failover" {
  history = history_of([
    :write_with_backup(each(:stored, :lost), each(:stored, :lost)),
    :write_with_backup(each(:stored, :lost, :cut_short), each(:stored, :lost)),
    :write(each(:stored, :lost, :cut_short)),
    :fail_over(each(1, 2), each(:stored, :lost, :cut_short)),
    :write_with_backup(each(:stored, :cut_short), :stored),
  ])
  for keep in [0, 7, 13, 23] { expect_cleaning_allows_for_repairs(history, keep) }
}

fn expect_no_alarm(before: Survey, after: Survey) {
  update = news.between(before, after)
  expect not update.lines.any(line => line.starts_with("lost"))

  // A gap that's already there is named again if its bounds change.
  expect not update.is_bad or not before.missing.is_empty()
}

test "after cleaning, nothing more is unneeded, the verdict stands, and there's no alarm" (
  steps: List<Step>,
  keep: Keep,
) {
  history = history_of(steps)
  before = history.survey(keep)
  after = history.with_fate(before.unneeded_names(), :lost).survey(keep)
  expect after.unneeded.is_empty() and after.verdict == before.verdict
  expect_no_alarm(before, after)
}

test "each segment that's called missing is real and absent, and with them the tip is reached" (
  steps: List<Step>,
  keep: Keep,
) {
  var history = history_of([Step.write_with_backup(:stored, :stored)] + steps)

  // Behind a branch that has no files, more segments can be named once one has been found.
  for _ in history.segments.map(s => s.fate) {
    var names = List<Text>()
    found = history.survey(keep)
    expect found.misfits.is_empty()
    for run in found.missing {
      for number in run.first..=run.last { names.push("s{run.branch}-{number}") }
    }

    if names.is_empty() { break }
    expect names.all(
      name => history.segments.any(s => s.file.name == name and not s.fate.is_whole())
    )
    history = history.with_fate(names, :stored)
  }

  expect history.survey(keep).verdict is not :tip_unreachable
}

test "while the newest files settle, just the gaps that were already there are named" (
  steps: List<Step>,
  later: List<Step>,
  keep: Keep,
) {
  earlier = [Step.write_with_backup(:stored, :stored)] + steps.first_items(7)
  before = history_of(earlier)
  whole = history_of(earlier + later)
  landed = whole.segments[before.segments.size..].map(s => s.file)
    + whole.backups[before.backups.size..].map(b => b.file)
  promise = Promise { keep: 1m * keep, max_lag: 24h }
  files = before.files() + landed.map(file => landing(file))
  named = names_in(Survey.of(as_findings(files), promise, minute(before.now())).missing)
  expect named.all(name => not landed.any(file => file.name == name))
  expect names_in(before.survey(keep).missing).all(name => named.has(name))
}

test "in an undamaged archive, each old file that isn't listed is needed" (
  steps: List<Step>,
  keep: Keep,
) {
  var history = history_of([Step.write_with_backup(:stored, :stored)] + steps)
  history = history.with_fate(history.segments.map(s => s.file.name), :stored)
  history = history.with_fate(history.backups.map(b => b.file.name), :stored)
  found = history.survey(keep)
  cleaned = history.with_fate(found.unneeded_names(), :lost)
  start = (found.cutoff - minute(0)).seconds() / 60
  whole = cleaned.recoverable(start)
  for file in cleaned.files().filter(file => file.header.to < found.cutoff) {
    if cleaned.with_fate([file.name], :lost).recoverable(start) != whole { continue }

    // The newest backup before the period stays, even if another branch's chain could replace it.
    expect file.is_backup() and cleaned.segments.any(s => s.file.place().branch > 1)
    expect cleaned.files().any(other => other.is_segment() and other.place() == file.place())
  }
}

// A file from another promotion, which took a branch number that the database has too. It began
// after the segment at `fork` in `History.segments`, and this file is `skipped` segments on.
data Leftover { fork: Size, branch: Size, skipped: Small, is_backup: Bool, is_whole: Bool }

fn History.file_of(self, leftover: Leftover) -> File? {
  parent = @segments[leftover.fork % @segments.size].file.place()
  later = @segments.map(s => s.file.place().branch).filter(branch => branch > parent.branch)
  if later.is_empty() { return none }
  branch = later[leftover.branch % later.size]
  number = parent.number + 1 + leftover.skipped
  file = if leftover.is_backup {
    backup(branch, number, parent)
  } else {
    segment(branch, number, parent)
  }

  as_stored(
    named("{file.name} after {parent}", file),
    if leftover.is_whole { :stored } else { :cut_short },
  )
}

fn is_on_map(found: Survey, branch: Int, moment: Moment) -> Bool {
  found.spans.any(span => span.branch == branch and span.from <= moment <= span.to)
}

// The period's segments that one of its files shows to have been written, though they may be lost.
fn History.known_segments(self, start: Moment) -> List<File> {
  held = @backups.filter(b => b.fate is not :lost and b.file.header.to >= start)
  var known = Set.of(held.map(b => b.segment))
  for index, written in reverse @segments {
    if written.fate is not :lost { known.add(index) }
    if known.has(index) and written.previous is some(previous) { known.add(previous) }
  }

  known.map(index => @segments[index].file).filter(file => file.header.to >= start)
}

fn expect_repairs_despite(leftovers: [Leftover], history: History, keep: Keep) {
  others = Set.of(leftovers.filter_map(leftover => history.file_of(leftover))).keys()
  promise = Promise { keep: 1m * keep, max_lag: 24h }
  now = minute(history.now())
  removed = Survey.of(as_findings(history.files() + others), promise, now).unneeded_names()

  filled = history.with_fate(history.segments.map(s => s.file.name), :stored).files() + others
  untouched = Survey.of(as_findings(filled), promise, now)
  cleaned = Survey.of(as_findings(filled.filter(file => not removed.has(file.name))), promise, now)
  start = now - promise.keep
  for file in history.known_segments(start) {
    branch = file.place().branch
    for moment in [max(file.header.from, start), file.header.to] {
      expect is_on_map(cleaned, branch, moment) or not is_on_map(untouched, branch, moment)
    }
  }
}

test "cleaning costs nothing that filling the gaps brings back, whatever other promotions left" (
  leftovers: List<Leftover>,
  steps: List<Step>,
  keep: Keep,
) {
  history = history_of([Step.write_with_backup(:stored, :stored)] + steps)
  expect_repairs_despite(leftovers.first_items(4), history, keep)
}

test "that holds for each mix of gaps around two failovers, and each leftover of a promotion" {
  history = history_of([
    :write_with_backup(:stored, :stored),
    :write_with_backup(:stored, each(:stored, :lost)),
    :write(each(:stored, :lost)),
    :fail_over(0, each(:stored, :lost)),
    :write(each(:stored, :lost, :cut_short)),
    :fail_over(0, each(:stored, :lost)),
    :write_with_backup(:stored, :stored),
  ])
  for fork in 0..5 {
    for skipped in 0..4 {
      whole = Leftover { fork, branch: 0, skipped, is_backup: false, is_whole: true }
      expect_repairs_despite([whole], history, 8)
      expect_repairs_despite([Leftover { ..whole, is_whole: false }], history, 8)
      expect_repairs_despite([whole, Leftover { ..whole, is_backup: true }], history, 8)
    }
  }
}

test "what a promotion left before the last branch began changes no gap, and no other listing" (
  leftovers: List<Leftover>,
  steps: List<Step>,
  first: Fate,
  keep: Keep,
) {
  start: List<Step> = [:write_with_backup(:stored, :stored), :write(:stored), :write(:stored)]
  history = history_of(start + steps.first_items(8) + [:fail_over(0, first), :write(:stored)])
  last = history.segments[history.segments.size - 1].file.header
  plain = history.survey(keep)
  others = leftovers.filter_map(leftover => history.file_of(leftover)).filter(file => {
    file.place().branch == last.place.branch
      and file.header.to < plain.cutoff
      and file.place().number < last.place.number - 1
  })

  found = Survey.of(as_findings(history.files() + others), plain.promise, plain.at)
  expect found.missing == plain.missing
  expect found.unneeded_names().filter(name => not others.any(file => file.name == name))
    == plain.unneeded_names()
}

type Branch = Int where 1 <= it <= 5

test "whichever branches are drills, cleaning costs no moment of the period" (
  steps: List<Step>,
  keep: Keep,
  drills: List<Branch>,
) {
  history = history_of(steps)
  named = drills.first_items(2).map(branch => Number(branch))
  before = history.survey(keep, named)
  cleaned = history.with_fate(before.unneeded_names(), :lost)
  start = (before.cutoff - minute(0)).seconds() / 60
  expect cleaned.recoverable(start) == history.recoverable(start)

  after = cleaned.survey(keep, named)
  expect after.verdict == before.verdict
  expect not news.between(before, after).lines.any(line => line.starts_with("lost"))

  // Cleaning may have taken the only file that showed that a real branch began on a drill.
  expect after.unneeded.all(i => named.has(after.stored.files[i].place().branch))
}

// The branches that the database didn't pass through on its way to the segment at `last`.
fn History.side_branches(self, last: Size) -> List<Number> {
  var sides = Set.of(@segments.map(s => s.file.place().branch)), at: Size? = last
  while at is some(here) {
    _ = sides.swap_remove(@segments[here].file.place().branch)
    at = @segments[here].previous
  }

  sides.keys()
}

// The files that replay the segment at `last` on the newest backup that's no later than `start`.
fn History.chain_to(self, last: Size, start: Moment) -> List<Text> {
  var names = List<Text>(), at: Size? = last
  while at is some(here) and @segments[here].fate.is_whole() {
    names.push(@segments[here].file.name)
    if @backups_up_to([here], start).last() is some(taken) { return names + [taken.file.name] }
    at = @segments[here].previous
  }

  []
}

fn expect_drills_change_nothing(history: History, drills: [Number], keep: Keep) {
  rehearsed = history.files().filter(file => drills.has(file.place().branch))
  found = history.survey(keep, drills)
  real = history.files().filter(file => not rehearsed.has(file))
  without = Survey.of(as_findings(real), Promise { keep: 1m * keep, max_lag: 24h }, found.at)
  expect found.spans == history.survey(keep).spans
  expect found.current?.branch == without.current?.branch
  expect found.verdict
    == if real.is_empty() and not rehearsed.is_empty() { :only_drills } else { without.verdict }
  if without.spans.is_empty() {
    expect found.unneeded.is_empty()
    return
  }

  expect found.cutoff == without.cutoff
  var in_use = List<Text>()
  for index, written in history.segments {
    if rehearsed.has(written.file) and written.file.header.to >= without.cutoff {
      in_use.append(history.chain_to(index, without.cutoff))
    }
  }

  ended = rehearsed.filter(file => file.is_sound() and file.header.to < without.cutoff)
  spare = without.unneeded_names() + ended.map(file => file.name)
  expect found.unneeded_names().sorted() == spare.filter(name => not in_use.has(name)).sorted()
  expect history.with_fate(found.unneeded_names(), :lost).survey(keep, drills).unneeded.is_empty()
}

test "the verdict and cleaning are as without the drills, but for their chains into the period" (
  steps: List<Step>,
  keep: Keep,
  last: u8,
) {
  history = history_of([Step.write_with_backup(:stored, :stored)] + steps)
  drills = history.side_branches(Int(last) % history.segments.size)
  expect_drills_change_nothing(history, drills, keep)
}

test "that holds for each mix of mishaps in a drill that comes before a real failover" {
  history = history_of([
    :write_with_backup(:stored, each(:stored, :lost)),
    :write(:stored),
    :write_with_backup(each(:stored, :lost), :stored),
    :fail_over(2, each(:stored, :lost, :cut_short)),
    :write_with_backup(each(:stored, :cut_short), each(:stored, :lost)),
    :fail_over(2, each(:stored, :lost)),
    :fail_over(0, :stored),
  ])
  for keep in [0, 7, 15, 20, 23] { expect_drills_change_nothing(history, [2], keep) }
}

// The indexes of the segments that a branch's last one came after, oldest first, and then its own.
// A branch with no file at all hides where it began, so the list stops there.
fn History.lineage(self, branch: Int) -> List<Size> {
  files = @files()
  var backward = List<Size>(), at = @segments.find_last_where(s => s.file.place().branch == branch)
  while at is some(here)
      and files.any(file => file.place().branch == @segments[here].file.place().branch) {
    backward.push(here)
    at = @segments[here].previous
  }

  backward.reversed()
}

fn History.backups_up_to(self, lineage: [Size], moment: Moment) -> List<Taken> {
  @backups.filter(b => b.fate.is_whole() and lineage.has(b.segment) and b.file.header.to <= moment)
}

// Tries each backup, newest first, and replays segments until it gets to the moment or a gap.
fn History.plan(self, lineage: [Size], moment: Moment) -> List<Text>? {
  for taken in reverse @backups_up_to(lineage, moment) {
    var names: List<Text> = [taken.file.name]
    if taken.file.header.to == moment { return names }
    for index in lineage.filter(i => i >= taken.segment) {
      if not @segments[index].fate.is_whole() { break }
      names.push(@segments[index].file.name)
      if @segments[index].file.header.to >= moment { return names }
    }
  }

  none
}

fn History.to_look_for(self, lineage: [Size], moment: Moment, tip: Place) -> List<Text> {
  taken = @backups_up_to(lineage, moment).last() else return []
  var names = List<Text>()
  for index in lineage.filter(i => i >= taken.segment) {
    written = @segments[index]
    if written.file.place().number > tip.number { break }
    if not written.fate.is_whole() {
      names.push(written.file.name)
    } else if written.file.header.to >= moment {
      break
    }
  }

  names
}

fn names_in(runs: [gaps.Run]) -> List<Text> {
  runs.flat_map(
    run => archive.indexes(run.first, run.last + 1).map(number => "s{run.branch}-{number}")
  )
}

test "each moment of each history gets the model's plan, or else its advice" (steps: List<Step>) {
  history = history_of(steps)
  found = history.survey(30)
  moments = archive.indexes(0, history.now() + 2).filter(at => at % 5 is 0 | 1 | 4).map(minute)
  for tip in found.tips {
    line = samples.history_of(history.files(), tip.branch)
    lineage = history.lineage(tip.branch)
    restorable = moments.filter(moment => history.plan(lineage, moment) is not none)
    for moment in moments {
      plan = planning.find_plan(line, :at(moment))
      expect plan.map(chain => chain.map(i => line.stored.files[i].name))
        == history.plan(lineage, moment)
      if plan is not none { continue }

      nearest = shortfall.nearest_moments(line, moment)
      expect nearest.earlier == restorable.last_where(other => other < moment)
      expect nearest.later == restorable.first_where(other => other > moment)
      expect names_in(shortfall.missing_segments(found.stored, line, :at(moment)))
        == history.to_look_for(lineage, moment, line.tip.place())
    }
  }
}

type Small = Int where 0 <= it <= 4

// Any header at all, from few enough values that they often collide.
data Wild {
  is_backup: Bool,
  branch: Small,
  number: Small,
  parent: (Small, Small)?,
  times: (Small, Small),
  flaw: archive.Flaw?,
}

fn wild_files(wild: [Wild]) -> List<File> {
  var files = List<File>()
  for index, w in wild {
    var parent: Place? = none
    if w.parent is some((branch, number)) and branch < w.branch and number < w.number {
      parent = place(branch, number)
    }

    file = if w.is_backup {
      with_times(backup(w.branch, w.number, parent), w.times.0, w.times.0)
    } else {
      with_times(segment(w.branch, w.number, parent), w.times.0, w.times.0 + w.times.1)
    }

    files.push(File { ..file, name: "{index}", flaw: w.flaw })
  }

  files
}

test "headers that contradict each other cause no panic" (
  wild: List<Wild>,
  now: Small,
  keep: Small,
) {
  files = wild_files(wild)
  promise = Promise { keep: 1m * keep, max_lag: 1h }
  found = Survey.of(as_findings(files), promise, minute(now * 2))
  reversed = Survey.of(as_findings(files.reversed()), promise, minute(now * 2))
  expect found.spans == reversed.spans and found.unneeded_names() == reversed.unneeded_names()
}

test "whatever the headers say, cleaning doesn't break a kept promise or raise an alarm" (
  wild: List<Wild>,
  now: Small,
  keep: Small,
) {
  // With a sound chain among them, the promise is often kept.
  chain = [with_times(backup(1, 1), 2, 2), with_times(segment(1, 1), 1, 6)]
  files = wild_files(wild) + chain
  promise = Promise { keep: 1m * keep, max_lag: 1h }
  before = Survey.of(as_findings(files), promise, minute(now + 4))
  removed = before.unneeded_names()
  left = files.filter(file => not removed.has(file.name))
  after = Survey.of(as_findings(left), promise, minute(now + 4))
  expect after.verdict is :kept or before.verdict is not :kept
  expect_no_alarm(before, after)
}

// A long run of the test above finds this false alarm. README.md gives it as a limit.
test "a misdated, damaged copy gets a cleaned segment called missing, though nothing is lost" {
  sound = with_times(segment(2, 2), 0, 0)
  bad_copy = named("x", damaged(with_times(segment(2, 2, place(1, 1)), 0, 0)))
  left = [
    with_times(backup(1, 1), 2, 2),
    with_times(segment(1, 1), 1, 6),
    with_times(segment(3, 0), 0, 1),
    bad_copy,
  ]
  promise = Promise { keep: 0s, max_lag: 1h }
  before = Survey.of(as_findings(left + [sound]), promise, minute(4))
  after = Survey.of(as_findings(left), promise, minute(4))
  expect before.unneeded_names() == ["s2-2"] and after.spans == before.spans
  expect news.between(before, after).lines[0] == "missing: segment 2/2"
}

test "whatever the headers say, a drill that no file has changes nothing" (
  wild: List<Wild>,
  now: Small,
  keep: Small,
  drill: Small,
) {
  found = as_findings(wild_files(wild).filter(file => file.place().branch != drill))
  plain = Promise { keep: 1m * keep, max_lag: 1h }
  named = Promise { ..plain, drills: Set.of([Number(drill)]) }
  expect report.full_report(Survey.of(found, named, minute(now * 2)))
    == report.full_report(Survey.of(found, plain, minute(now * 2)))
}

test "whatever the headers say, a tip has a plan exactly when the report calls it recoverable" (
  wild: List<Wild>,
) {
  files = wild_files(wild)
  found = Survey.of(as_findings(files), Promise { keep: 1m, max_lag: 1m }, minute(8))
  for tip in found.tips {
    line = samples.history_of(files, tip.branch)
    expect (planning.find_plan(line, :tip) is not none) == (tip.backup is not none)
  }
}

// Returns every chain that starts with `start`.
fn chains_from(stored: archive.Archive, start: List<Size>) -> List<List<Size>> {
  next = archive.indexes(0, stored.files.size)
    .filter(i => chains.links_to(stored, i).has(start[start.size - 1]))
  var all: List<List<Size>> = [start]
  for index in next { all.append(chains_from(stored, start + [index])) }
  all
}

// Files that often join up, with copies and with segments that take no time.
data Tied { is_backup: Bool, number: Small, is_late: Bool, name: Small }

test "a plan is the best of all chains, by its backup's time, its size and then its paths" (
  tied: List<Tied>,
  ends: [Small; 6],
  at: Small,
) {
  times = ends.sorted()
  var files: List<File> = [segment(1, 9)]
  for index, t in tied.first_items(12) {
    (from, to) = (times[t.number], times[t.number + 1])
    taken = if t.is_late { to } else { from }
    file = if t.is_backup {
      with_times(backup(1, t.number), taken, taken)
    } else {
      with_times(segment(1, t.number), from, to)
    }

    files.push(File { ..file, name: "{t.name}-{index}" })
  }

  line = samples.history_of(files, 1)
  stored = line.stored.files
  starts = archive.indexes(0, stored.size)
    .filter(i => stored[i].is_backup() and stored[i].header.to <= minute(at))
  working = starts
    .flat_map(i => chains_from(line.stored, [i]))
    .filter(chain => stored[chain[chain.size - 1]].header.to >= minute(at))
  best = working.min_by(
    chain => (minute(at) - stored[chain[0]].header.to, chain.size, chain.map(i => stored[i].name))
  )
  expect planning.find_plan(line, :at(minute(at))) == best
}
