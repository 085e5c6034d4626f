// Says what has changed between two surveys.
import ./archive { File }
import ./coverage { Span, covers }
import ./gaps { Run }
import ./header { Place }
import ./report
import ./survey { Survey, hides_files }

pub data News {
  lines: List<Text>,
  // Whether any of it calls for an operator.
  is_bad: Bool,
}

pub fn between(before: Survey, after: Survey) -> News {
  // Each moment of the period that has gone is in a `lost` line.
  claim every branch: Int, moment: Moment {
    if is_lost(before, after, branch, moment) {
      result.is_bad and any span: Span {
        covers([span], branch, moment) and result.lines.has(report.span_line("lost", span))
      }
    }
  }

  // Then some file that was needed has gone, and each one that has is named.
  claim every branch: Int, moment: Moment {
    if is_lost(before, after, branch, moment) {
      (any i in 0..before.stored.files.size { has_vanished(before, after, i) })
        and every i, file in before.stored.files {
          if has_vanished(before, after, i) { names_file(result.lines, file) }
        }
    }
  }

  // A segment that has come to be missing is named, even if nothing was lost.
  claim every place: Place {
    if gaps.is_in_runs(after.missing, place) and not gaps.is_in_runs(before.missing, place) {
      result.is_bad and names_segment(result.lines, place)
    }
  }

  claim if after.verdict != before.verdict {
    result.lines.has(report.promise_line(after)) and (result.is_bad or after.verdict is :kept)
  }

  claim takes_back_names(before, after, result.lines)

  proof loss_has_a_cause(before, after)
  (lost, expired) = losses(before, after)

  // A segment that was the tip leaves no gap behind, so only the earlier survey can name it.
  vanished = if lost.is_empty() { [] } else { vanished_files(before, after) }
  missing = missing_lines(before, after, vanished)
  spec named = missing
  problems = added(report.problem_lines(before), report.problem_lines(after))
  alarms = lost.map(span => report.span_line("lost", span)) + missing + problems
  is_bad = not alarms.is_empty() or (after.verdict != before.verdict and after.verdict is not :kept)
  lines = alarms + other_lines(before, after, expired)
  proof names_carry_over(named, lines)
  News { lines, is_bad }
}

fn other_lines(before: Survey, after: Survey, expired: [Span]) -> List<Text> {
  claim if after.verdict != before.verdict { result.has(report.promise_line(after)) }
  claim takes_back_names(before, after, result)

  var lines = expired.map(span => report.span_line("expired", span))
  gained = coverage.lost_spans(after.spans, before.spans)
  lines.append(gained.map(span => report.span_line("gained", span)))
  lines.append(added(report.branch_lines(before), report.branch_lines(after)))
  if after.verdict != before.verdict { lines.push(report.promise_line(after)) }
  lines + cleaning_lines(before, after)
}

// Whether a moment that's in both surveys' periods was on the map, and no longer is.
spec fn is_lost(before: Survey, after: Survey, branch: Int, moment: Moment) -> Bool {
  moment >= max(before.cutoff, after.cutoff)
    and covers(before.spans, branch, moment)
    and not covers(after.spans, branch, moment)
}

// Whether the file at `index` was needed, and no sound copy of it is left.
spec fn has_vanished(before: Survey, after: Survey, index: Int) -> Bool {
  0 <= index < before.stored.files.size
    and before.stored.files[index].is_sound()
    and (every i in before.unneeded { i != index })
    and every file in after.stored.files {
      not (file.is_sound() and file.header == before.stored.files[index].header)
    }
}

proof fn loss_has_a_cause(before: Survey, after: Survey) {
  claim every branch: Int, moment: Moment {
    if is_lost(before, after, branch, moment) {
      any i in 0..before.stored.files.size { has_vanished(before, after, i) }
    }
  }

  if not any i in 0..before.stored.files.size { has_vanished(before, after, i) } {
    survey.needed_files_suffice(before, after)
  }
}

// Divides what's no longer recoverable into what the period needed, and what cleaning may take.
fn losses(before: Survey, after: Survey) -> (List<Span>, List<Span>) {
  claim every branch: Int, moment: Moment {
    if is_lost(before, after, branch, moment) { covers(result.0, branch, moment) }
  }

  // With nothing recoverable but drills, a survey's cutoff doesn't say what a cleaner would have
  // been told.
  is_all_gone = after.spans.all(span => after.promise.drills.has(span.branch))
  cutoff = if is_all_gone { before.cutoff } else { max(before.cutoff, after.cutoff) }
  parts = coverage.lost_spans(before.spans, after.spans)
  (
    parts.filter(span => not has_expired(span, cutoff, after.spans)),
    parts.filter(span => has_expired(span, cutoff, after.spans)),
  )
}

fn has_expired(span: Span, cutoff: Moment, remaining: [Span]) -> Bool {
  if span.to != cutoff { return span.to < cutoff }
  remaining.any(other => other.branch == span.branch and other.from <= cutoff <= other.to)
}

// Returns the files that were needed, and of which no sound copy is left.
fn vanished_files(before: Survey, after: Survey) -> List<File> {
  claim every i, file in before.stored.files {
    if has_vanished(before, after, i) { result.has(file) }
  }

  remaining = Set.of(after.stored.files.filter(file => file.is_sound()).map(file => file.header))
  unneeded = Set.of(before.unneeded)
  var vanished = List<File>()
  for index, file in before.stored.files {
    invariant every i in 0..index {
      if has_vanished(before, after, i) { vanished.has(before.stored.files[i]) }
    }

    if file.is_sound() and not unneeded.has(index) and not remaining.has(file.header) {
      vanished.push(file)
    }
  }

  vanished
}

// Says what to look for.
fn missing_lines(before: Survey, after: Survey, vanished: [File]) -> List<Text> {
  claim every file in vanished { names_file(result, file) }
  claim every place: Place {
    if gaps.is_in_runs(after.missing, place) and not gaps.is_in_runs(before.missing, place) {
      names_segment(result, place)
    }
  }

  runs = newly_missing(before, after, vanished).map(report.missing_line)
  runs + vanished.filter(file => not is_absent_segment(file, after)).map(vanished_line)
}

spec fn names_file(lines: [Text], file: File) -> Bool {
  lines.has(vanished_line(file)) or (file.is_segment() and names_segment(lines, file.place()))
}

spec fn names_segment(lines: [Text], place: Place) -> Bool {
  any run: Run {
    gaps.is_in_run(run, place) and lines.has(report.missing_line(run))
  }
}

proof fn names_carry_over(some_lines: [Text], lines: [Text]) {
  require every line in some_lines { lines.has(line) }
  claim every file: File {
    if names_file(some_lines, file) { names_file(lines, file) }
  }

  claim every place: Place {
    if names_segment(some_lines, place) { names_segment(lines, place) }
  }
}

fn newly_missing(before: Survey, after: Survey, vanished: [File]) -> List<Run> {
  claim gaps.are_absent(after.stored.files, result)
  claim every place: Place {
    if gaps.is_in_runs(after.missing, place) and not gaps.is_in_runs(before.missing, place) {
      gaps.is_in_runs(result, place)
    }
  }

  claim every file in vanished {
    if is_absent_segment(file, after) { gaps.is_in_runs(result, file.place()) }
  }

  absent = vanished.filter(file => is_absent_segment(file, after))
  gaps.join(added(before.missing, after.missing) + absent.map(file => Run.of(file.place())))
}

fn is_absent_segment(file: File, after: Survey) -> Bool {
  file.is_segment() and not after.stored.has_sound_segment(file.place())
}

// Names a vanished backup, or a segment whose place another has taken.
fn vanished_line(file: File) -> Text {
  if file.is_backup() {
    "missing: backup {file.name}"
  } else {
    "replaced: segment {file.place()} has a new header"
  }
}

// Each name that was listed as unneeded still is, or has a `keep` line, or is known to have gone.
spec fn takes_back_names(before: Survey, after: Survey, lines: [Text]) -> Bool {
  every name in before.unneeded_names() {
    after.unneeded_names().has(name) or lines.has(keep_line(name)) or has_gone(after, name)
  }
}

spec fn has_gone(survey: Survey, name: Text) -> Bool {
  (every file in survey.stored.files { file.name != name })
    and (every stray in survey.strays { stray.name != name })
    and not hides_files(survey.strays)
}

fn keep_line(name: Str) -> Text { "keep: {name}" }

fn cleaning_lines(before: Survey, after: Survey) -> List<Text> {
  claim takes_back_names(before, after, result)

  had = before.unneeded_names()
  has = after.unneeded_names()
  withdrawn = added(has, had)

  // A file that has lost its header, or is in a folder that can't be read, may be needed next.
  present =
    Set.of(after.stored.files.map(file => file.name) + after.strays.map(stray => stray.name))
  may_be_hidden = hides_files(after.strays)
  kept = withdrawn.filter(name => may_be_hidden or present.has(name))
  kept.map(name => keep_line(name)) + added(had, has).map(name => "unneeded: {name}")
}

fn added<T: Key + Copy>(before: [T], after: [T]) -> List<T> {
  known = Set.of(before)
  after.filter(item => not known.has(item))
}
