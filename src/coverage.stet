// The map of recoverable moments, as spans of time on each branch.
import ./archive { Archive }
import ./chains
import ./header { Number }
import ./restoring { can_restore }

// It includes both ends.
pub data Span { branch: Number, from: Moment, to: Moment } where from <= to

pub spec fn covers(spans: [Span], branch: Int, moment: Moment) -> Bool {
  any span in spans { span.branch == branch and span.from <= moment <= span.to }
}

// Returns the recoverable moments that each branch's own files hold. The spans are in order, and
// no two of a branch touch. `oldest` comes from `chains.oldest_backups`.
pub fn recoverable_spans(stored: Archive, oldest: [Size?]) -> List<Span> {
  proved require chains.are_oldest_backups(stored.files, oldest)

  claim every branch: Int, moment: Moment {
    covers(result, branch, moment) == any index, file in stored.files {
      file.place().branch == branch and can_restore(stored.files, [], index, moment)
    }
  }

  var spans = List<Span>()
  for index in 0..stored.files.size {
    invariant every branch: Int, moment: Moment {
      covers(spans, branch, moment) == any i in 0..index {
        stored.files[i].place().branch == branch and can_restore(stored.files, [], i, moment)
      }
    }

    if recoverable_part(stored, oldest[index], index) is some(span) { spans.push(span) }
  }

  merge(spans)
}

fn recoverable_part(stored: Archive, backup: Size?, index: Size) -> Span? {
  proved require index < stored.files.size and chains.is_oldest_backup(stored.files, backup, index)

  claim if result is some(span) { span.branch == stored.files[index].place().branch }
  claim every moment: Moment {
    can_restore(stored.files, [], index, moment)
      == (result is some(span) and span.from <= moment <= span.to)
  }

  header = stored.files[index].header
  from = max(stored.files[try backup].header.to, header.from)
  if from > header.to { return none }
  Span { branch: header.place.branch, from, to: header.to }
}

fn merge(spans: [Span]) -> List<Span> {
  claim every branch: Int, moment: Moment {
    covers(result, branch, moment) == covers(spans, branch, moment)
  }

  sorted = spans.sorted_by(span => (span.branch, span.from))
  var merged = List<Span>()
  for at, span in sorted {
    invariant every branch: Int, moment: Moment {
      covers(merged, branch, moment) == covers(sorted[..at], branch, moment)
    }

    if edit merged.last() is some(last)
        and last.branch == span.branch
        and last.from <= span.from <= last.to {
      last.to = max(last.to, span.to)
    } else {
      merged.push(span)
    }
  }

  merged
}

// Returns the parts of `before` that `after` no longer has. Both are as `recoverable_spans` returns
// them. A lost span shares its end with a neighbor that's still there.
pub fn lost_spans(before: [Span], after: [Span]) -> List<Span> {
  claim every branch: Int, moment: Moment {
    if covers(before, branch, moment) {
      covers(after, branch, moment) or covers(result, branch, moment)
    }
  }

  before.flat_map(span => uncovered_parts(span, after))
}

fn uncovered_parts(span: Span, spans: [Span]) -> List<Span> {
  claim every moment: Moment {
    if span.from <= moment <= span.to {
      covers(spans, span.branch, moment) or covers(result, span.branch, moment)
    }
  }

  var parts = List<Span>(), rest = span
  first = spans.partition_point(other => (other.branch, other.to) < (span.branch, span.from))
  for other in spans[first..] {
    invariant every moment: Moment {
      if span.from <= moment < rest.from {
        covers(spans, span.branch, moment) or covers(parts, span.branch, moment)
      }
    }

    if other.branch != span.branch or other.from > rest.to { break }
    if other.from > rest.from { parts.push(Span { ..rest, to: other.from }) }
    if other.to >= rest.to { return parts }
    rest.from = max(rest.from, other.to)
  }

  parts.push(rest)
  parts
}
