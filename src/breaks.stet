// Names the breaks in the chains that the promised period depends on.
import ./archive { Archive, File, has_sound_segment_at }
import ./chains
import ./gaps { Run, is_in_runs }
import ./header { Number, Place }
import ./restoring { can_follow, has_chain, is_reached_from }
import ./retention

// Two sound files that are neighbors by their numbers, but whose times or parents disagree.
pub data Misfit { earlier: Text, later: Text }

// Finds the breaks that the period depends on. Older ones are what cleaning leaves behind.
pub fn find_breaks(stored: Archive, needed: [Bool], cutoff: Moment) -> (List<Run>, List<Misfit>) {
  proved require retention.is_enough(stored.files, needed, cutoff)
  proved require every i, file in stored.files {
    if file.header.to >= cutoff { needed[i] }
  }

  claim gaps.are_absent(stored.files, result.0)
  claim are_all_named(stored.files, cutoff, result.0, result.1)
  claim are_overdue(stored.files, result.0)

  var missing = List<Run>(), misfits = List<Misfit>()
  for index in 0..stored.files.size {
    invariant every i in 0..index {
      if needed[i] and not is_reached_from(stored.files, cutoff, i) {
        is_named(stored.files, i, missing, misfits)
      }
    }

    if not needed[index] { continue }
    (runs, pairs) = breaks_at(stored, index, cutoff)
    missing.append(runs)
    misfits.append(pairs)
  }

  prove every first in 0..stored.files.size {
    every last in 0..stored.files.size {
      if depends_on(stored.files, cutoff, last, first) {
        needed[first] and not is_reached_from(stored.files, cutoff, first)
      }
    }
  } by {
    chain_is_needed(stored.files, needed, cutoff, first, last)
  }

  (overdue_parts(stored, gaps.join(missing)), misfits)
}

// Leaves out the segments that are there, and just haven't had their turn to settle.
fn overdue_parts(stored: Archive, runs: [Run]) -> List<Run> {
  claim every place: Place {
    is_in_runs(result, place)
      == (is_in_runs(runs, place) and not is_landing_in_turn(stored.files, place))
  }

  if runs.is_empty() { return [] }
  reached = settled_reach(stored)
  runs.flat_map(run => gaps.parts_without(stored, run, file => {
    file.is_segment() and (reached.get(file.place().branch) else -1) < file.place().number
  }))
}

// For each branch, returns the number of the last segment that a settled file shows it to have.
fn settled_reach(stored: Archive) -> Map<Number, Int> {
  claim every place: Place {
    (result.get(place.branch) is some(last) and last >= place.number)
      == any file in stored.files { file.is_settled() and has_got_to(file, place) }
  }

  var reached = Map<Number, Int>()
  for at, file in stored.files {
    invariant every place: Place {
      (reached.get(place.branch) is some(last) and last >= place.number) == any i in 0..at {
        stored.files[i].is_settled() and has_got_to(stored.files[i], place)
      }
    }

    if not file.is_settled() { continue }
    raise(
      edit reached,
      file.place().branch,
      file.place().number - if file.is_backup() { 1 } else { 0 },
    )
    if file.header.parent is some(fork) { raise(edit reached, fork.branch, fork.number) }
  }

  reached
}

fn raise(edit reached: Map<Number, Int>, branch: Number, number: Int) {
  edit last = reached.get_or_insert(branch, number)
  last = max(last, number)
}

// Returns what's wrong with the file at `index`, or between it and the segment before.
fn breaks_at(stored: Archive, index: Size, cutoff: Moment) -> (List<Run>, List<Misfit>) {
  require index < stored.files.size

  claim gaps.are_absent(stored.files, result.0)
  claim is_reached_from(stored.files, cutoff, index)
    or is_named(stored.files, index, result.0, result.1)

  file = stored.files[index]
  var missing = List<Run>(), misfits = List<Misfit>()
  is_damaged_segment = file.is_segment() and file.is_settled() and not file.is_sound()
  if is_damaged_segment and not stored.has_sound_segment(file.place()) {
    missing.push(Run.of(file.place()))
  }

  if unfit_segment(stored, index) is some(later) {
    misfits.push(Misfit { earlier: file.name, later })
  }

  if retention.base_moment(stored, index, cutoff) is not none { return (missing, misfits) }
  gap = gaps.gap_before(stored, index) else return (missing, misfits)
  missing.extend(gap.missing)
  if gap.missing.is_empty() and file.is_sound_segment() {
    earlier = gap.far_side.last_where(i => stored.files[i].is_sound_segment())
      else panic("a gap with nothing missing has a sound segment on its far side")
    misfits.push(Misfit { earlier: stored.files[earlier].name, later: file.name })
  }

  (missing, misfits)
}

// If the file at `index` is a sound backup that its own segment can't be replayed on, returns that
// segment's name.
fn unfit_segment(stored: Archive, index: Size) -> Text? {
  require index < stored.files.size

  claim (result is not none) == is_off_own_segment(stored.files, stored.files[index])

  file = stored.files[index]
  if not file.is_backup() or not file.is_sound() { return none }
  segment = try stored.files_at(file.place()).last_where(other => other.is_sound_segment())
  if chains.is_backup_within(file, segment) { none } else { segment.name }
}

// No segment of `runs` is just waiting its turn to settle.
pub spec fn are_overdue(files: [File], runs: [Run]) -> Bool {
  every place: Place {
    if is_landing_in_turn(files, place) { not is_in_runs(runs, place) }
  }
}

// Whether a segment at `place` has yet to settle, and so has every file that would come after it.
spec fn is_landing_in_turn(files: [File], place: Place) -> Bool {
  (any file in files { file.is_segment() and file.place() == place }) and every file in files {
    if file.is_settled() { not has_got_to(file, place) }
  }
}

// Whether `file` is the segment at `place`, or shows that its branch has got past that.
spec fn has_got_to(file: File, place: Place) -> Bool {
  (file.place().branch == place.branch
      and (file.place() > place or (file.place() == place and file.is_segment())))
    or (file.header.parent is some(fork) and fork.branch == place.branch and fork >= place)
}

// Each break that the period depends on is named, as missing or as a misfit.
pub spec fn are_all_named(
  files: [File],
  cutoff: Moment,
  missing: [Run],
  misfits: [Misfit],
) -> Bool {
  every first in 0..files.size {
    every last in 0..files.size {
      if depends_on(files, cutoff, last, first) { is_named(files, first, missing, misfits) }
    }
  }
}

// Whether `last` holds part of the period that no backup from before the period leads to, and
// `first` is that file, or is on a chain to it.
spec fn depends_on(files: [File], cutoff: Moment, last: Int, first: Int) -> Bool {
  0 <= last < files.size
    and files[last].header.to >= cutoff
    and not is_reached_from(files, cutoff, last)
    and (first == last or has_chain(files, [], first, last))
}

// Whatever stops a chain at this file is named, unless it only has to settle.
spec fn is_named(files: [File], index: Int, missing: [Run], misfits: [Misfit]) -> Bool {
  0 <= index < files.size
    and (every place: Place {
      if gaps.is_lacking_before(files, files[index], place)
          or is_damaged_at(files, files[index], place) {
        is_in_runs(missing, place) or is_landing_in_turn(files, place)
      }
    })
    and (if gaps.is_off_previous(files, files[index]) {
      any misfit in misfits { misfit.later == files[index].name }
    })
    and if is_off_own_segment(files, files[index]) {
      any misfit in misfits { misfit.earlier == files[index].name }
    }
}

// Whether `file` is a damaged segment at `place`, with no sound copy.
spec fn is_damaged_at(files: [File], file: File, place: Place) -> Bool {
  file.is_segment()
    and file.is_settled()
    and file.place() == place
    and not has_sound_segment_at(files, place)
}

// Whether `file` is a sound backup whose own segment is there, but can't be replayed on it.
spec fn is_off_own_segment(files: [File], file: File) -> Bool {
  file.is_backup() and file.is_sound() and any segment in files {
    segment.is_sound_segment() and segment.place() == file.place() and not can_follow(file, segment)
  }
}

// If no backup from before the period leads to a needed file, all of each chain to it is needed.
proof fn chain_is_needed(files: [File], needed: [Bool], cutoff: Moment, first: Int, last: Int) {
  require retention.is_enough(files, needed, cutoff)
  require 0 <= first < files.size and 0 <= last < files.size and needed[last]
  require not is_reached_from(files, cutoff, last)
  require first == last or has_chain(files, [], first, last)
  claim needed[first] and not is_reached_from(files, cutoff, first)
  decreases restoring.max_chain_size(files[last])

  if first == last { return }

  links = range_list(0, files.size).filter(i => can_follow(files[i], files[last]))
  prove every i in 0..files.size {
    if can_follow(files[i], files[last]) {
      has_chain(files, [], i, i) and has_chain(files, [], i, last)
    }
  }

  if links.first_where(i => has_chain(files, [], first, i)) is some(before) {
    prove needed[before]
    prove not is_reached_from(files, cutoff, before)
    chain_is_needed(files, needed, cutoff, first, before)
  }
}
