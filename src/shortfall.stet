// What to tell someone whose moment can't be restored.
import ./archive { Archive }
import ./chains
import ./coverage
import ./gaps { Run, is_in_runs }
import ./header { Number, Place }
import ./history { History, Leg, is_on_leg }
import ./planning { Goal }
import ./restoring { can_restore, is_restorable }

pub data Nearest { earlier: Moment?, later: Moment? }

// Returns the restorable moments on either side. If a tip can't be restored but an earlier file
// ends at its time, that time is the earlier one.
pub fn nearest_moments(history: History, moment: Moment) -> Nearest {
  claim if result.earlier is some(earlier) {
    earlier <= moment and is_restorable(history.stored.files, earlier)
  }

  claim if result.later is some(later) {
    later > moment and is_restorable(history.stored.files, later)
  }

  claim every other: Moment {
    if is_restorable(history.stored.files, other) {
      if other <= moment {
        result.earlier is some(earlier) and other <= earlier
      } else {
        is_restorable(history.stored.files, moment)
          or (result.later is some(later) and later <= other)
      }
    }
  }

  spans = coverage.recoverable_spans(history.stored, chains.oldest_backups(history.stored))
  prove every other: Moment {
    if is_restorable(history.stored.files, other) {
      any span in spans { span.from <= other <= span.to }
    }
  } by {
    files = history.stored.files
    if range_list(0, files.size).first_where(i => can_restore(files, [], i, other)) is some(last) {
      prove coverage.covers(spans, files[last].place().branch, other)
    }
  }

  prove every span in spans {
    every other: Moment {
      if span.from <= other <= span.to { is_restorable(history.stored.files, other) }
    }
  } by {
    prove if span.from <= other <= span.to { coverage.covers(spans, span.branch, other) }
  }

  Nearest {
    earlier: spans.filter(span => span.from <= moment).map(span => min(span.to, moment)).max(),
    later: spans.filter(span => span.from > moment).map(span => span.from).min(),
  }
}

// Returns the segments to look for, oldest first. `whole` is the archive that `history` is part of.
pub fn missing_segments(whole: Archive, history: History, goal: Goal) -> List<Run> {
  claim gaps.are_absent(whole.files, result)
  claim every place: Place {
    if is_in_runs(result, place) {
      place.number <= history.tip.place().number
        and any leg in history.legs { is_on_leg(leg, place) }
    }
  }

  (first, last) = numbers_to_replay(history, goal) else return []
  runs = history.legs.reversed().filter_map(leg => part_of_leg(leg, first, last))
  runs.flat_map(run => gaps.absent_parts(whole, run))
}

// Returns the numbers of the first and last segments that the newest backup may need to reach the
// goal, or none if there's no backup to start from.
fn numbers_to_replay(history: History, goal: Goal) -> (Number, Number)? {
  claim if result is some((_, last)) { last <= history.tip.place().number }

  files = history.stored.files
  moment = goal.moment(history)
  backups = files.filter(file => file.is_backup() and file.is_sound() and file.header.to <= moment)
  first = (try backups.max_by(file => (file.header.to, file.place()))).place()
  tip = history.tip.place().number
  if goal is :tip { return (first.number, tip) }

  // Any segment of a gap may hold the moment, so only a sound one ends the search.
  end = files.first_where(
    file => file.is_sound_segment() and file.place() >= first and file.header.to >= moment
  )
  (first.number, min(end?.place().number else tip, tip))
}

// Returns the leg's segments whose numbers are from `first` through `last`.
fn part_of_leg(leg: Leg, first: Number, last: Number) -> Run? {
  claim every place: Place {
    (result is some(run) and gaps.is_in_run(run, place))
      == (is_on_leg(leg, place) and first <= place.number <= last)
  }

  from = if leg.parent is some(fork) { max(first, fork.number + 1) } else { first }
  to = min(last, leg.last)
  if from <= to { Run { branch: leg.branch, first: from, last: to } } else { none }
}
