// What to tell someone whose moment can't be restored.
import ./archive { File }
import ./chains
import ./coverage
import ./history { History }
import ./restoring { can_restore }

pub data Nearest { earlier: Moment?, later: Moment? }

// Returns the restorable moments on either side. If a tip can't be restored but an earlier file
// ends at its time, that time is the earlier one.
pub fn nearest_moments(line: History, moment: Moment) -> Nearest {
  claim if result.earlier is some(earlier) {
    earlier <= moment and is_restorable(line.stored.files, earlier)
  }

  claim if result.later is some(later) {
    later > moment and is_restorable(line.stored.files, later)
  }

  claim every other: Moment {
    if is_restorable(line.stored.files, other) {
      if other <= moment {
        result.earlier is some(earlier) and other <= earlier
      } else {
        is_restorable(line.stored.files, moment) or (result.later is some(later) and later <= other)
      }
    }
  }

  spans = coverage.recoverable_spans(line.stored, chains.oldest_backups(line.stored))
  prove every other: Moment {
    if is_restorable(line.stored.files, other) {
      any span in spans { span.from <= other <= span.to }
    }
  } by {
    files = line.stored.files
    if range_list(0, files.size).first_where(i => can_restore(files, [], i, other)) is some(last) {
      prove coverage.covers(spans, files[last].place().branch, other)
    }
  }

  prove every span in spans {
    every other: Moment {
      if span.from <= other <= span.to { is_restorable(line.stored.files, other) }
    }
  } by {
    prove if span.from <= other <= span.to { coverage.covers(spans, span.branch, other) }
  }

  Nearest {
    earlier: spans.filter(span => span.from <= moment).map(span => min(span.to, moment)).max(),
    later: spans.filter(span => span.from > moment).map(span => span.from).min(),
  }
}

spec fn is_restorable(files: [File], moment: Moment) -> Bool {
  any last in 0..files.size { can_restore(files, [], last, moment) }
}
