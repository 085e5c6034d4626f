// Says what has changed between two surveys.
import ./archive { File }
import ./coverage { Span, covers }
import ./gaps { Run }
import ./report
import ./survey { Survey }

pub data News {
  lines: List<Text>,
  // Whether any of it calls for an operator.
  is_bad: Bool,
}

pub fn between(before: Survey, after: Survey) -> News {
  // Each moment of the period that has gone is in a `lost` line.
  claim every branch: Int, moment: Moment {
    if is_lost(before, after, branch, moment) {
      result.is_bad and any span: Span {
        covers([span], branch, moment) and result.lines.has(report.span_line("lost", span))
      }
    }
  }

  claim if after.verdict != before.verdict {
    result.lines.has(report.promise_line(after)) and (result.is_bad or after.verdict is :kept)
  }

  (lost, expired) = losses(before, after)
  var missing = added(before.missing, after.missing), gone_backups = List<Text>()
  if not lost.is_empty() {
    // A segment that was the tip leaves no gap behind, so only the earlier survey can name it.
    for file in vanished_files(before, after) {
      if file.is_backup() {
        gone_backups.push("missing: backup {file.name}")
      } else if not after.stored.has_sound_segment(file.place()) {
        missing.push(Run.of(file.place()))
      }
    }
  }

  var lines = lost.map(span => report.span_line("lost", span))
  lines.append(gaps.join(missing).map(run => "missing: {run}"))
  lines.append(gone_backups)
  lines.append(added(report.problem_lines(before), report.problem_lines(after)))
  is_bad = not lines.is_empty() or (after.verdict != before.verdict and after.verdict is not :kept)

  lines.append(expired.map(span => report.span_line("expired", span)))
  gained = coverage.lost_spans(after.spans, before.spans)
  lines.append(gained.map(span => report.span_line("gained", span)))
  lines.append(added(report.branch_lines(before), report.branch_lines(after)))
  if after.verdict != before.verdict { lines.push(report.promise_line(after)) }
  lines.append(cleaning_lines(before, after))
  News { lines, is_bad }
}

// Whether a moment that's in both surveys' periods was on the map, and no longer is.
spec fn is_lost(before: Survey, after: Survey, branch: Int, moment: Moment) -> Bool {
  moment >= max(before.cutoff, after.cutoff)
    and covers(before.spans, branch, moment)
    and not covers(after.spans, branch, moment)
}

// Divides what's no longer recoverable into what the period needed, and what cleaning may take.
fn losses(before: Survey, after: Survey) -> (List<Span>, List<Span>) {
  claim every branch: Int, moment: Moment {
    if is_lost(before, after, branch, moment) { covers(result.0, branch, moment) }
  }

  // With nothing recoverable, a survey's cutoff doesn't say what a cleaner would have been told.
  cutoff = if after.spans.is_empty() { before.cutoff } else { max(before.cutoff, after.cutoff) }
  parts = coverage.lost_spans(before.spans, after.spans)
  (
    parts.filter(span => not has_expired(span, cutoff, after.spans)),
    parts.filter(span => has_expired(span, cutoff, after.spans)),
  )
}

fn has_expired(span: Span, cutoff: Moment, remaining: [Span]) -> Bool {
  if span.to != cutoff { return span.to < cutoff }
  remaining.any(other => other.branch == span.branch and other.from <= cutoff <= other.to)
}

// Returns the files that were needed, and of which no sound copy is left.
fn vanished_files(before: Survey, after: Survey) -> List<File> {
  remaining = Set.of(after.stored.files.filter(file => file.is_sound()).map(file => file.header))
  unneeded = Set.of(before.unneeded)
  var vanished = List<File>()
  for index, file in before.stored.files {
    if file.is_sound() and not unneeded.has(index) and not remaining.has(file.header) {
      vanished.push(file)
    }
  }

  vanished
}

fn cleaning_lines(before: Survey, after: Survey) -> List<Text> {
  had = before.unneeded_names()
  has = after.unneeded_names()
  withdrawn = Set.of(added(has, had))
  needed_again = after.stored.files.filter(file => withdrawn.has(file.name))
  needed_again.map(file => "keep: {file.name}") + added(had, has).map(name => "unneeded: {name}")
}

fn added<T: Key + Copy>(before: [T], after: [T]) -> List<T> {
  known = Set.of(before)
  after.filter(item => not known.has(item))
}
