// Compares surveys with a made-up database whose real history is known. The model never reads a
// header: it knows which segment came after which, because it wrote them.
import ./archive { File }
import ./gaps
import ./header { Number, Place }
import ./news
import ./planning
import ./samples {
  Small, as_findings, backup, damaged, expect_no_alarm, history_of, landing, minute, named, segment,
}
import ./shortfall
import ./survey { Promise, Survey }

// What became of a file. The first three mean the same. They make a generated file whole more often
// than not, since otherwise few chains would be long enough to test much.
type Fate = stored | also_stored | stored_too | lost | cut_short

type Step =
  | write(Fate)
  | write_with_backup(Fate, backup: Fate)
  // A new branch starts this many segments back.
  | fail_over(back: u8, Fate)

// `previous` and `segment` are indexes into `Database.segments`.
data Written { file: File, fate: Fate, previous: Size? }
data Taken { file: File, fate: Fate, segment: Size }
data Database { segments: List<Written> = [], backups: List<Taken> = [] }

fn database_after(steps: [Step]) -> Database {
  var database = Database {}, branch = 1, parent: Place? = none
  for step in steps.first_items(14) {
    var previous = Size.of(database.segments.size - 1)
    if step is :fail_over(back, _) and previous is some(last) {
      fork = max(last - Int(back) % 4, 0)
      previous = fork
      parent = database.segments[fork].file.place()
      branch += 1
    }

    number = if previous is some(index) {
      database.segments[index].file.place().number + 1
    } else {
      0
    }

    fate = match step {
      :write(fate) | :write_with_backup(fate, _) | :fail_over(_, fate) => fate
    }

    if step is :write_with_backup(_, backup_fate) {
      file = backup(branch, number, parent)
      database.backups.push(Taken { file, fate: backup_fate, segment: database.segments.size })
    }

    database.segments.push(Written { file: segment(branch, number, parent), fate, previous })
  }

  database
}

fn Fate.is_whole(self) -> Bool { self is not :lost and self is not :cut_short }

fn as_stored(file: File, fate: Fate) -> File? {
  if fate is :lost { none } else if fate is :cut_short { damaged(file, size: 1) } else { file }
}

fn Database.files(self) -> List<File> {
  @segments.filter_map(s => as_stored(s.file, s.fate))
    + @backups.filter_map(b => as_stored(b.file, b.fate))
}

fn Database.with_fate(self, names: [Text], fate: Fate) -> Database {
  var changed = copy self
  for edit s in changed.segments {
    if names.has(s.file.name) { s.fate = fate }
  }

  for edit b in changed.backups {
    if names.has(b.file.name) { b.fate = fate }
  }

  changed
}

fn Database.can_restore(self, branch: Int, moment: Moment) -> Bool {
  backups = @backups.filter(b => b.fate.is_whole() and b.file.header.to <= moment)
  if backups.any(b => b.file.place().branch == branch and b.file.header.to == moment) {
    return true
  }

  for index, written in @segments {
    if written.file.place().branch != branch { continue }
    if not written.file.header.from <= moment <= written.file.header.to { continue }
    var at: Size? = index
    while at is some(here) and @segments[here].fate.is_whole() {
      if backups.any(b => b.segment == here) { return true }
      at = @segments[here].previous
    }
  }

  false
}

// The (branch, minute) pairs that can be restored, from a minute onward.
fn Database.recoverable(self, from: Int) -> List<(Int, Int)> {
  points(from).filter(((branch, at)) => @can_restore(branch, minute(at)))
}

// They fall on, just before and just after each segment's ends and each backup.
fn points(from: Int) -> List<(Int, Int)> {
  var all = List<(Int, Int)>()
  for branch in 1..=14 {
    for at in max(from, 0)..=141 {
      if at % 5 is 0 | 1 | 4 { all.push((branch, at)) }
    }
  }

  all
}

type Keep = Int where 0 <= it <= 90

fn Database.now(self) -> Int {
  (@segments.map(s => s.file.place().number).max() else 0) * 10 + 10
}

fn Database.survey(self, keep: Keep, drills: [Number] = []) -> Survey {
  promise = Promise { keep: 1m * keep, max_lag: 24h, drills: Set.of(drills) }
  Survey.of(as_findings(@files()), promise, minute(@now()))
}

test "the map has exactly the moments that can be restored" (steps: List<Step>) {
  database = database_after(steps)
  spans = database.survey(30).spans
  mapped = points(0).filter(((branch, at)) => {
    spans.any(span => span.branch == branch and span.from <= minute(at) <= span.to)
  })

  expect mapped == database.recoverable(0)
}

test "cleaning costs no moment of the period, even one that a lost segment would bring back" (
  steps: List<Step>,
  keep: Keep,
) {
  database = database_after(steps)
  start = database.now() - keep
  removed = database.survey(keep).unneeded_names()
  expect database.with_fate(removed, :lost).recoverable(start) == database.recoverable(start)
  expect_cleaning_allows_for_repairs(database, keep)
}

fn expect_cleaning_allows_for_repairs(database: Database, keep: Keep) {
  start = database.now() - keep
  removed = database.survey(keep).unneeded_names()

  // A segment that's later than every file there is can't be foreseen.
  held = database.files().filter(file => file.header.to >= minute(start))
  filled = database.with_fate(database.segments.map(s => s.file.name), :stored)
  cleaned = filled.with_fate(removed, :lost)
  for file in held {
    branch = file.place().branch
    for moment in [max(file.header.from, minute(start)), file.header.to] {
      expect cleaned.can_restore(branch, moment) == filled.can_restore(branch, moment)
    }
  }
}

// Generated histories seldom have several mishaps next to each other.
test "cleaning allows for lost segments in each mix of mishaps around one failover" {
  database = database_after([
    :write_with_backup(each(:stored, :lost), each(:stored, :lost)),
    :write_with_backup(each(:stored, :lost, :cut_short), each(:stored, :lost)),
    :write(each(:stored, :lost, :cut_short)),
    :fail_over(each(1, 2), each(:stored, :lost, :cut_short)),
    :write_with_backup(each(:stored, :cut_short), :stored),
  ])
  for keep in [0, 7, 13, 23] { expect_cleaning_allows_for_repairs(database, keep) }
}

test "after cleaning, nothing more is unneeded, the verdict stands, and there's no alarm" (
  steps: List<Step>,
  keep: Keep,
) {
  database = database_after(steps)
  before = database.survey(keep)
  after = database.with_fate(before.unneeded_names(), :lost).survey(keep)
  expect after.unneeded.is_empty() and after.verdict == before.verdict
  expect_no_alarm(before, after)
}

test "each segment that's called missing is real and absent, and with them the tip is reached" (
  steps: List<Step>,
  keep: Keep,
) {
  var database = database_after([Step.write_with_backup(:stored, :stored)] + steps)

  // Behind a branch that has no files, more segments can be named once one has been found.
  for _ in database.segments.map(s => s.fate) {
    var names = List<Text>()
    survey = database.survey(keep)
    expect survey.misfits.is_empty()
    for run in survey.missing {
      for number in run.first..=run.last { names.push("s{run.branch}-{number}") }
    }

    if names.is_empty() { break }
    expect names.all(
      name => database.segments.any(s => s.file.name == name and not s.fate.is_whole())
    )
    database = database.with_fate(names, :stored)
  }

  expect database.survey(keep).verdict is not :tip_unreachable
}

test "while the newest files settle, just the gaps that were already there are named" (
  steps: List<Step>,
  later: List<Step>,
  keep: Keep,
) {
  earlier = [Step.write_with_backup(:stored, :stored)] + steps.first_items(7)
  before = database_after(earlier)
  whole = database_after(earlier + later)
  landed = whole.segments[before.segments.size..].map(s => s.file)
    + whole.backups[before.backups.size..].map(b => b.file)
  promise = Promise { keep: 1m * keep, max_lag: 24h }
  files = before.files() + landed.map(file => landing(file))
  missing = segment_names(Survey.of(as_findings(files), promise, minute(before.now())).missing)
  expect missing.all(name => not landed.any(file => file.name == name))
  expect segment_names(before.survey(keep).missing).all(name => missing.has(name))
}

test "in an undamaged archive, each old file that isn't listed is needed" (
  steps: List<Step>,
  keep: Keep,
) {
  var database = database_after([Step.write_with_backup(:stored, :stored)] + steps)
  database = database.with_fate(database.segments.map(s => s.file.name), :stored)
  database = database.with_fate(database.backups.map(b => b.file.name), :stored)
  survey = database.survey(keep)
  cleaned = database.with_fate(survey.unneeded_names(), :lost)
  start = (survey.cutoff - minute(0)).seconds() / 60
  whole = cleaned.recoverable(start)
  for file in cleaned.files().filter(file => file.header.to < survey.cutoff) {
    if cleaned.with_fate([file.name], :lost).recoverable(start) != whole { continue }

    // The newest backup before the period stays, even if another branch's chain could replace it.
    expect file.is_backup() and cleaned.segments.any(s => s.file.place().branch > 1)
    expect cleaned.files().any(other => other.is_segment() and other.place() == file.place())
  }
}

// A file from another promotion, which took a branch number that the database has too. It began
// after the segment at `fork` in `Database.segments`, and this file is `skipped` segments on.
data Leftover { fork: Size, branch: Size, skipped: Small, is_backup: Bool, is_whole: Bool }

fn Database.file_of(self, leftover: Leftover) -> File? {
  parent = @segments[leftover.fork % @segments.size].file.place()
  later = @segments.map(s => s.file.place().branch).filter(branch => branch > parent.branch)
  if later.is_empty() { return none }
  branch = later[leftover.branch % later.size]
  number = parent.number + 1 + leftover.skipped
  file = if leftover.is_backup {
    backup(branch, number, parent)
  } else {
    segment(branch, number, parent)
  }

  as_stored(
    named("{file.name} after {parent}", file),
    if leftover.is_whole { :stored } else { :cut_short },
  )
}

fn is_on_map(survey: Survey, branch: Int, moment: Moment) -> Bool {
  survey.spans.any(span => span.branch == branch and span.from <= moment <= span.to)
}

// The period's segments that one of its files shows to have been written, though they may be lost.
fn Database.known_segments(self, start: Moment) -> List<File> {
  held = @backups.filter(b => b.fate is not :lost and b.file.header.to >= start)
  var known = Set.of(held.map(b => b.segment))
  for index, written in reverse @segments {
    if written.fate is not :lost { known.add(index) }
    if known.has(index) and written.previous is some(previous) { known.add(previous) }
  }

  known.map(index => @segments[index].file).filter(file => file.header.to >= start)
}

fn expect_repairs_despite(leftovers: [Leftover], database: Database, keep: Keep) {
  others = Set.of(leftovers.filter_map(leftover => database.file_of(leftover))).keys()
  promise = Promise { keep: 1m * keep, max_lag: 24h }
  now = minute(database.now())
  removed = Survey.of(as_findings(database.files() + others), promise, now).unneeded_names()

  filled = database.with_fate(database.segments.map(s => s.file.name), :stored).files() + others
  untouched = Survey.of(as_findings(filled), promise, now)
  cleaned = Survey.of(as_findings(filled.filter(file => not removed.has(file.name))), promise, now)
  start = now - promise.keep
  for file in database.known_segments(start) {
    branch = file.place().branch
    for moment in [max(file.header.from, start), file.header.to] {
      expect is_on_map(cleaned, branch, moment) or not is_on_map(untouched, branch, moment)
    }
  }
}

test "cleaning costs nothing that filling the gaps brings back, whatever other promotions left" (
  leftovers: List<Leftover>,
  steps: List<Step>,
  keep: Keep,
) {
  database = database_after([Step.write_with_backup(:stored, :stored)] + steps)
  expect_repairs_despite(leftovers.first_items(4), database, keep)
}

test "cleaning allows for each mix of gaps around two failovers, whatever a promotion left" {
  database = database_after([
    :write_with_backup(:stored, :stored),
    :write_with_backup(:stored, each(:stored, :lost)),
    :write(each(:stored, :lost)),
    :fail_over(0, each(:stored, :lost)),
    :write(each(:stored, :lost, :cut_short)),
    :fail_over(0, each(:stored, :lost)),
    :write_with_backup(:stored, :stored),
  ])
  for fork in 0..5 {
    for skipped in 0..4 {
      whole = Leftover { fork, branch: 0, skipped, is_backup: false, is_whole: true }
      expect_repairs_despite([whole], database, 8)
      expect_repairs_despite([Leftover { ..whole, is_whole: false }], database, 8)
      expect_repairs_despite([whole, Leftover { ..whole, is_backup: true }], database, 8)
    }
  }
}

test "what a promotion left before the last branch began changes no gap, and no other listing" (
  leftovers: List<Leftover>,
  steps: List<Step>,
  first: Fate,
  keep: Keep,
) {
  start: List<Step> = [:write_with_backup(:stored, :stored), :write(:stored), :write(:stored)]
  database = database_after(start + steps.first_items(8) + [:fail_over(0, first), :write(:stored)])
  last = database.segments[database.segments.size - 1].file.header
  plain = database.survey(keep)
  others = leftovers.filter_map(leftover => database.file_of(leftover)).filter(file => {
    file.place().branch == last.place.branch
      and file.header.to < plain.cutoff
      and file.place().number < last.place.number - 1
  })

  survey = Survey.of(as_findings(database.files() + others), plain.promise, plain.at)
  expect survey.missing == plain.missing
  expect survey.unneeded_names().filter(name => not others.any(file => file.name == name))
    == plain.unneeded_names()
}

type Branch = Int where 1 <= it <= 5

test "whichever branches are drills, cleaning costs no moment of the period" (
  steps: List<Step>,
  keep: Keep,
  drills: List<Branch>,
) {
  database = database_after(steps)
  given = drills.first_items(2).map(branch => Number(branch))
  before = database.survey(keep, given)
  cleaned = database.with_fate(before.unneeded_names(), :lost)
  start = (before.cutoff - minute(0)).seconds() / 60
  expect cleaned.recoverable(start) == database.recoverable(start)

  after = cleaned.survey(keep, given)
  expect after.verdict == before.verdict
  expect not news.between(before, after).lines.any(line => line.starts_with("lost"))

  // Cleaning may have taken the only file that showed that a real branch began on a drill.
  expect after.unneeded.all(i => given.has(after.stored.files[i].place().branch))
}

// The branches that the database didn't pass through on its way to the segment at `last`.
fn Database.side_branches(self, last: Size) -> List<Number> {
  var sides = Set.of(@segments.map(s => s.file.place().branch)), at: Size? = last
  while at is some(here) {
    _ = sides.swap_remove(@segments[here].file.place().branch)
    at = @segments[here].previous
  }

  sides.keys()
}

// The files that replay the segment at `last` on the newest backup that's no later than `start`.
fn Database.chain_to(self, last: Size, start: Moment) -> List<Text> {
  var names = List<Text>(), at: Size? = last
  while at is some(here) and @segments[here].fate.is_whole() {
    names.push(@segments[here].file.name)
    if @backups_up_to([here], start).last() is some(taken) { return names + [taken.file.name] }
    at = @segments[here].previous
  }

  []
}

fn expect_drills_change_nothing(database: Database, drills: [Number], keep: Keep) {
  rehearsed = database.files().filter(file => drills.has(file.place().branch))
  survey = database.survey(keep, drills)
  real = database.files().filter(file => not rehearsed.has(file))
  plain = Survey.of(as_findings(real), Promise { keep: 1m * keep, max_lag: 24h }, survey.at)
  expect survey.spans == database.survey(keep).spans
  expect survey.current?.branch == plain.current?.branch
  expect survey.verdict
    == if real.is_empty() and not rehearsed.is_empty() { :only_drills } else { plain.verdict }
  if plain.spans.is_empty() {
    expect survey.unneeded.is_empty()
    return
  }

  expect survey.cutoff == plain.cutoff
  var in_use = List<Text>()
  for index, written in database.segments {
    if rehearsed.has(written.file) and written.file.header.to >= plain.cutoff {
      in_use.append(database.chain_to(index, plain.cutoff))
    }
  }

  ended = rehearsed.filter(file => file.is_sound() and file.header.to < plain.cutoff)
  spare = plain.unneeded_names() + ended.map(file => file.name)
  expect survey.unneeded_names().sorted() == spare.filter(name => not in_use.has(name)).sorted()
  expect database.with_fate(survey.unneeded_names(), :lost).survey(keep, drills).unneeded.is_empty()
}

test "the verdict and cleaning are as without the drills, but for their chains into the period" (
  steps: List<Step>,
  keep: Keep,
  last: u8,
) {
  database = database_after([Step.write_with_backup(:stored, :stored)] + steps)
  drills = database.side_branches(Int(last) % database.segments.size)
  expect_drills_change_nothing(database, drills, keep)
}

test "a drill before a real failover keeps only its own chain, in each mix of mishaps" {
  database = database_after([
    :write_with_backup(:stored, each(:stored, :lost)),
    :write(:stored),
    :write_with_backup(each(:stored, :lost), :stored),
    :fail_over(2, each(:stored, :lost, :cut_short)),
    :write_with_backup(each(:stored, :cut_short), each(:stored, :lost)),
    :fail_over(2, each(:stored, :lost)),
    :fail_over(0, :stored),
  ])
  for keep in [0, 7, 15, 20, 23] { expect_drills_change_nothing(database, [2], keep) }
}

// The indexes of the segments that a branch's last one came after, oldest first, and then its own.
// A branch with no file at all hides where it began, so the list stops there.
fn Database.lineage(self, branch: Int) -> List<Size> {
  files = @files()
  var backward = List<Size>(), at = @segments.find_last_where(s => s.file.place().branch == branch)
  while at is some(here)
      and files.any(file => file.place().branch == @segments[here].file.place().branch) {
    backward.push(here)
    at = @segments[here].previous
  }

  backward.reversed()
}

fn Database.backups_up_to(self, lineage: [Size], moment: Moment) -> List<Taken> {
  @backups.filter(b => b.fate.is_whole() and lineage.has(b.segment) and b.file.header.to <= moment)
}

// Tries each backup, newest first, and replays segments until it gets to the moment or a gap.
fn Database.plan(self, lineage: [Size], moment: Moment) -> List<Text>? {
  for taken in reverse @backups_up_to(lineage, moment) {
    var names: List<Text> = [taken.file.name]
    if taken.file.header.to == moment { return names }
    for index in lineage.filter(i => i >= taken.segment) {
      if not @segments[index].fate.is_whole() { break }
      names.push(@segments[index].file.name)
      if @segments[index].file.header.to >= moment { return names }
    }
  }

  none
}

fn Database.to_look_for(self, lineage: [Size], moment: Moment, tip: Place) -> List<Text> {
  taken = @backups_up_to(lineage, moment).last() else return []
  var names = List<Text>()
  for index in lineage.filter(i => i >= taken.segment) {
    written = @segments[index]
    if written.file.place().number > tip.number { break }
    if not written.fate.is_whole() {
      names.push(written.file.name)
    } else if written.file.header.to >= moment {
      break
    }
  }

  names
}

fn segment_names(runs: [gaps.Run]) -> List<Text> {
  runs.flat_map(
    run => archive.indexes(run.first, run.last + 1).map(number => "s{run.branch}-{number}")
  )
}

test "each moment of each history gets the model's plan, or else its advice" (steps: List<Step>) {
  database = database_after(steps)
  survey = database.survey(30)
  moments = archive.indexes(0, database.now() + 2).filter(at => at % 5 is 0 | 1 | 4).map(minute)
  for tip in survey.tips {
    history = history_of(database.files(), tip.branch)
    lineage = database.lineage(tip.branch)
    restorable = moments.filter(moment => database.plan(lineage, moment) is not none)
    for moment in moments {
      plan = planning.find_plan(history, :at(moment))
      expect plan.map(chain => chain.map(i => history.stored.files[i].name))
        == database.plan(lineage, moment)
      if plan is not none { continue }

      nearest = shortfall.nearest_moments(history, moment)
      expect nearest.earlier == restorable.last_where(other => other < moment)
      expect nearest.later == restorable.first_where(other => other > moment)
      expect segment_names(shortfall.missing_segments(survey.stored, history, :at(moment)))
        == database.to_look_for(lineage, moment, history.tip.place())
    }
  }
}
