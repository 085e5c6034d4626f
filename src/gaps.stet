// Looks across a break in a chain, to find what's missing and which files lie on the far side.
import ./archive { Archive, File, has_sound_segment_at, indexes }
import ./chains
import ./header { Header, Number, Place }
import ./restoring { can_follow }

// Consecutive segments of one branch, including both ends.
pub data Run { branch: Number, first: Number, last: Number } where first <= last

pub fn Run.of(place: Place) -> Run {
  Run { branch: place.branch, first: place.number, last: place.number }
}

pub Run is Shown {
  fn text(self) -> Text {
    if @first == @last { return "segment {@branch}/{@first}" }
    "segments {@branch}/{@first} to {@branch}/{@last}"
  }
}

pub spec fn is_in_run(run: Run, place: Place) -> Bool {
  run.branch == place.branch and run.first <= place.number <= run.last
}

pub spec fn is_in_runs(runs: [Run], place: Place) -> Bool {
  any run in runs { is_in_run(run, place) }
}

// No segment of `runs` has a sound file.
pub spec fn are_absent(files: [File], runs: [Run]) -> Bool {
  every file in files {
    if file.is_sound_segment() { not is_in_runs(runs, file.place()) }
  }
}

// Returns the same segments in order, in as few runs as possible.
pub fn join(runs: [Run]) -> List<Run> {
  claim every place: Place { is_in_runs(result, place) == is_in_runs(runs, place) }

  sorted = runs.sorted_by(run => (run.branch, run.first))
  var joined = List<Run>()
  for at, run in sorted {
    invariant every place: Place { is_in_runs(joined, place) == is_in_runs(sorted[..at], place) }

    if edit joined.last() is some(last)
        and last.branch == run.branch
        and last.first <= run.first
        and run.first - 1 <= last.last {
      last.last = max(last.last, run.last)
    } else {
      joined.push(run)
    }
  }

  joined
}

// Returns the parts of `run` that have no sound segment, in order.
pub fn absent_parts(stored: Archive, run: Run) -> List<Run> {
  claim every place: Place {
    is_in_runs(result, place)
      == (is_in_run(run, place) and not has_sound_segment_at(stored.files, place))
  }

  parts_without(stored, run, file => file.is_sound_segment())
}

// Returns the parts of `run` that have no such file, in order.
pub fn parts_without(stored: Archive, run: Run, is_such: fn(File) -> Bool) -> List<Run> {
  claim every place: Place {
    is_in_runs(result, place)
      == (is_in_run(run, place)
        and not any file in stored.files { is_such(file) and file.place() == place })
  }

  (start, _) = stored.range_at(Place { branch: run.branch, number: run.first })
  (_, end) = stored.range_at(Place { branch: run.branch, number: run.last })
  var parts = List<Run>(), rest = run
  for index in start..end {
    invariant rest.branch == run.branch and run.first <= rest.first and rest.last == run.last
    invariant every place: Place {
      is_in_runs(parts, place)
        == (is_in_run(run, place)
          and place.number < rest.first
          and not any file in stored.files { is_such(file) and file.place() == place })
    }

    invariant every i in 0..index {
      if is_such(stored.files[i]) { not is_in_run(rest, stored.files[i].place()) }
    }

    number = stored.files[index].place().number
    if not is_such(stored.files[index]) or number < rest.first { continue }
    if number > rest.first { parts.push(Run { ..rest, last: number - 1 }) }
    if number == rest.last { return parts }
    rest.first = number + 1
  }

  parts.push(rest)
  parts
}

pub data Gap {
  // The indexes of the nearest files that a chain might use if the gap were filled.
  far_side: List<Size>,
  missing: List<Run>,
  // Whether a whole branch is missing, so that nothing shows which earlier one it began on.
  is_origin_unknown: Bool = false,
}

// Returns the gap between the file at `index` and the nearest earlier files in its history. Returns
// none if it's joined to the segment before it, or if that would be older than every file.
pub fn gap_before(stored: Archive, index: Size) -> Gap? {
  require index < stored.files.size

  claim if result is some(gap) {
    every i in gap.far_side { i < index }
  }

  claim if result is some(gap) { are_absent(stored.files, gap.missing) }

  // It names no segment that the file's branch can't have had, since it began later.
  claim if result is some(gap) and stored.files[index].header.parent is some(fork) {
    every place: Place {
      if is_in_runs(gap.missing, place) and place.branch == stored.files[index].place().branch {
        place.number > fork.number
      }
    }
  }

  claim every place: Place {
    if is_lacking_before(stored.files, stored.files[index], place) {
      result is some(gap) and is_in_runs(gap.missing, place)
    }
  }

  claim every start: Place {
    if result is some(gap)
        and start < stored.files[index].place()
        and all_descend_from(stored.files, start) {
      (every i in gap.far_side { stored.files[i].place() >= start })
        and if stored.files[index].place().branch == start.branch { gap.far_side.size > 0 }
    }
  }

  claim if is_off_previous(stored.files, stored.files[index]) {
    result is some(gap) and gap.missing.is_empty()
  }

  claim if result is some(gap) { is_real_break(stored.files, stored.files[index], gap) }

  file = stored.files[index]
  if file.is_sound_segment() {
    if chains.links_to(stored, index).any(link => stored.files[link].is_segment()) { return none }
  } else if stored.has_sound_segment(file.place()) {
    return none  // That segment has the gap, if there is one.
  }

  prove if file.is_sound_segment()
      and file.header.previous_place() is some(previous)
      and has_sound_segment_at(stored.files, previous) {
    is_off_previous(stored.files, file)
  }

  var wanted = try file.header.previous_place(), missing = List<Run>()
  loop {
    invariant wanted < file.place()
    invariant every start: Place {
      if start < file.place() and all_descend_from(stored.files, start) {
        start <= wanted
          and (has_branch_up_to(stored.files, wanted)
            or file.header.previous_place() == wanted and wanted.branch == file.place().branch)
      }
    }

    invariant missing.is_empty() == (file.header.previous_place() == wanted)
    invariant if not missing.is_empty() {
      not is_off_previous(stored.files, file) and every place: Place {
        if is_lacking_before(stored.files, file, place) { is_in_runs(missing, place) }
      }
    }

    end = end_of_far_side(stored, file, wanted)
    if end == 0 {
      return if missing.is_empty() { none } else { Gap { far_side: [], missing } }
    }

    nearest = stored.files[end - 1].place()
    if nearest.branch == wanted.branch {
      between = absent_parts(stored, Run { ..Run.of(wanted), first: nearest.number })
      prove if between.first() is some(run) {
        is_in_runs(between, Place { branch: run.branch, number: run.first })
      }

      prove between.is_empty() == has_sound_segment_at(stored.files, wanted)
      missing.append(between)
      (start, past) = stored.range_at(nearest)
      return Gap { far_side: indexes(start, past), missing }
    }

    // This branch has nothing earlier, so the search goes on from where it began.
    witness = if wanted.branch == file.place().branch { index } else { end }
    match origin(stored.files.get(witness)?.header, wanted) {
      :first_branch => return Gap { far_side: [], missing: missing + [Run.of(wanted)] }
      :after(fork) => {
        missing.append(absent_parts(stored, Run { ..Run.of(wanted), first: fork.number + 1 }))
        wanted = fork
      }
      // It could have begun on any earlier branch.
      :unknown => return Gap {
        far_side: indexes(0, end),
        missing: missing + [Run.of(wanted)],
        is_origin_unknown: true,
      }
    }
  }
}

// Returns the index just after the nearest file, up to `wanted`, that isn't a rival of `file`. A
// sound segment at `wanted` counts even if it is one, since that's a misfit and not missing.
fn end_of_far_side(stored: Archive, file: File, wanted: Place) -> Size {
  claim result <= stored.files.size
  claim every i, other in stored.files {
    if i < result {
      other.place() <= wanted
    } else {
      other.place() > wanted or other.is_rival_of(file)
    }
  }

  claim if has_sound_segment_at(stored.files, wanted) {
    result > 0 and stored.files[result - 1].place() == wanted
  } else {
    result == 0 or not stored.files[result - 1].is_rival_of(file)
  }

  (_, end) = stored.range_at(wanted)
  if stored.has_sound_segment(wanted) { return end }
  last = stored.files[..end].find_last_where(other => not other.is_rival_of(file)) else return 0
  last + 1
}

// Whether `place` has no sound segment, and lies between `file` and the nearest earlier file on the
// branch of the segment before it. That segment counts if the archive has any earlier file at all.
// Rivals of `file` count for neither, unless that segment is one.
pub spec fn is_lacking_before(files: [File], file: File, place: Place) -> Bool {
  previous = file.header.previous_place() else return false
  stands_for_its_place = file.is_sound_segment() or not has_sound_segment_at(files, file.place())
  stands_for_its_place
    and place.branch == previous.branch
    and place.number <= previous.number
    and not has_sound_segment_at(files, place)
    and not has_sound_segment_at(files, previous)
    and (every other in files {
      other.is_rival_of(file) or not place < other.place() <= previous
    })
    and any other in files {
      other.place() <= place
        and not other.is_rival_of(file)
        and (place == previous or other.place().branch == place.branch)
    }
}

// Whether `file` can't be reached from the sound segment before it, if there is one, and no sound
// segment in its own place answers for it. Only such a neighbor leaves a gap with nothing missing.
pub spec fn is_real_break(files: [File], file: File, gap: Gap) -> Bool {
  previous = file.header.previous_place() else return false
  (file.is_sound_segment() or not has_sound_segment_at(files, file.place()))
    and if file.is_sound_segment() and gap.missing.is_empty() {
      is_off_previous(files, file)
        and gap.far_side.size > 0
        and every i in gap.far_side { i < files.size and files[i].place() == previous }
    }
}

// Whether `file` is a sound segment that doesn't follow on from the sound one before it.
pub spec fn is_off_previous(files: [File], file: File) -> Bool {
  file.is_sound_segment() and any other in files {
    other.is_sound_segment()
      and file.header.previous_place() == other.place()
      and not can_follow(other, file)
  }
}

// Whether `start` has a file, and each later branch began at or after it, from a branch that has
// some file up to that point. From there on, no two promotions show under one number.
pub spec fn all_descend_from(files: [File], start: Place) -> Bool {
  (any file in files { file.place() == start })
    and (every a in files {
      every b in files {
        if a.place() >= start and b.place() >= start { not a.is_rival_of(b) }
      }
    })
    and every file in files {
      if file.place().branch > start.branch and file.header.parent is some(fork) {
        fork >= start and has_branch_up_to(files, fork)
      }
    }
}

pub spec fn has_branch_up_to(files: [File], place: Place) -> Bool {
  any file in files {
    file.place().branch == place.branch and file.place().number <= place.number
  }
}

type Origin = first_branch | after(Place) | unknown

// Returns where the branch of `place` began, if `witness` is on that branch and can say.
fn origin(witness: Header?, place: Place) -> Origin {
  header = witness else return :unknown
  if header.place.branch != place.branch { return :unknown }
  fork = header.parent else return :first_branch
  if fork.number < place.number { :after(fork) } else { :unknown }
}
