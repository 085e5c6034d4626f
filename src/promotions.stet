// Two promotions can take the same branch number, so the files across a gap may be the wrong one's.
// This finds what else to keep in case they are.
import ./archive { Archive, File, has_sound_segment_at, indexes }
import ./gaps { Gap }
import ./header { Header, Number, Place }

// Returns the earlier files that the one at `index` would need if those next to it turned out to be
// another promotion's. `gap` is the one before it.
pub fn needed_in_case(
  stored: Archive,
  index: Size,
  gap: Gap?,
  cutoff: Moment,
  drills: Set<Number>,
) -> List<Size> {
  require index < stored.files.size
  proved require gap is none or gap == gaps.gap_before(stored, index)

  claim every i in result { i < index }
  claim every start: Place {
    file = stored.files[index]
    if gaps.all_descend_from(stored.files, start)
        and (start < file.place()
          or (start == file.place()
            and not file.is_sound_segment()
            and has_sound_segment_at(stored.files, start)))
        and (file.place().branch == start.branch or is_origin_known(stored.files, file)) {
      result.is_empty()
    }
  }

  file = stored.files[index]
  fork = file.header.parent else return []
  if is_blocked_by_rival(stored, file, gap, cutoff) {
    whole_promotion(stored, index, fork, drills)
  } else if gap is some(before) and is_origin_in_doubt(stored, file, before, fork) {
    possible_origins(stored, fork, drills)
  } else {
    []
  }
}

// Whether another promotion's segment is where the chain to `file` has to pass: across its gap, or
// in its own place if it's in the period.
fn is_blocked_by_rival(stored: Archive, file: File, gap: Gap?, cutoff: Moment) -> Bool {
  claim if result {
    any other in stored.files {
      other.is_rival_of(file)
        and (other.place() == file.place()
          or (gap is some(before) and any i in before.far_side {
            i < stored.files.size and stored.files[i].place() == other.place()
          }))
    }
  }

  (file.header.to >= cutoff and has_sound_rival(stored, file.place(), file))
    or (gap is some(before)
      and far_side_on_branch(stored, before, file.place().branch) is some(place)
      and has_sound_rival(stored, place, file))
}

// Whether the gap before `file` reaches its branch point, and nothing shows which promotion wrote
// the segment there.
fn is_origin_in_doubt(stored: Archive, file: File, gap: Gap, fork: Place) -> Bool {
  is_misfit = file.is_sound_segment() and gap.missing.is_empty()
  far_side_on_branch(stored, gap, file.place().branch) is none
    and (is_misfit or not stored.has_sound_segment(fork))
    and not is_on_first_branch(stored, fork)
}

// Returns the place of the gap's far side, or none if the gap runs off the start of `branch`.
fn far_side_on_branch(stored: Archive, gap: Gap, branch: Number) -> Place? {
  place = stored.files[try gap.far_side.last()].place()
  if place.branch == branch { place } else { none }
}

// No promotion takes the first branch's number.
fn is_on_first_branch(stored: Archive, place: Place) -> Bool {
  (_, end) = stored.range_at(place)
  stored.files[..end].all(file => is_of_first_branch(file, place.branch))
}

fn is_of_first_branch(file: File, branch: Number) -> Bool {
  file.place().branch == branch and file.header.parent is none
}

// The sound segments at one place all have the same header, so one can stand for them.
fn has_sound_rival(stored: Archive, place: Place, file: File) -> Bool {
  claim result == any other in stored.files {
    other.place() == place and other.is_sound_segment() and other.is_rival_of(file)
  }

  stored.files_at(place).last_where(other => other.is_sound_segment()) is some(sound)
    and sound.is_rival_of(file)
}

// Returns the earlier files of the same promotion as the one at `index`, and those that it began
// on.
fn whole_promotion(stored: Archive, index: Size, fork: Place, drills: Set<Number>) -> List<Size> {
  proved require index < stored.files.size and stored.files[index].header.parent == fork

  claim every i in result { i < index }

  file = stored.files[index]
  (start, end) = stored.range_at(fork)
  own = indexes(end, index).filter(i => {
    stored.files[i].place().branch == file.place().branch and stored.files[i].header.parent == fork
  })

  if stored.has_sound_segment(fork) { return own + indexes(start, end) }
  own + possible_origins(stored, fork, drills)
}

// Returns the files that may lead to the segment at `fork`, once that turns up. Nothing says which
// promotion wrote it, and that one may have no file here. So any earlier file may, unless it's
// behind a *barrier*: a sound segment that no chain to `fork` could go around. What a barrier needs
// is kept for the barrier's own sake.
//
// Say that 2/6 is missing, and that there's a sound 2/5 with parent=1/2.
// - 2/5 is a barrier for 2/3 and 2/4, since any other 2/5 would contradict it.
// - 2/6 may be the first segment of a promotion after 1/5. So 1/5 is returned too, and is the
//   barrier for the rest of branch 1.
// - With a sound 2/3 in place of 2/5, that promotion could have begun after 1/3, 1/4 or 1/5. All
//   three are returned, and the barrier on branch 1 is 1/3.
fn possible_origins(stored: Archive, fork: Place, drills: Set<Number>) -> List<Size> {
  claim every i in result { i < stored.files.size and stored.files[i].place() <= fork }

  var origins = List<Size>(), barrier: Header? = none
  for index in reverse 0..stored.range_at(fork).1 {
    file = stored.files[index]
    place = file.place()
    is_earlier_drill = place.branch < fork.branch and file.is_on(drills)
    if place.number > fork.number or is_earlier_drill or is_behind(file, barrier) { continue }

    origins.push(index)
    if file.is_sound_segment() and is_next_barrier(place, barrier, fork) { barrier = file.header }
  }

  origins
}

// Whether `file` is from earlier in the same promotion as the barrier.
fn is_behind(file: File, barrier: Header?) -> Bool {
  barrier is some(segment)
    and file.place().branch == segment.place.branch
    and file.header.parent == segment.parent
    and file.place().number < segment.place.number
}

// Whether a sound segment at `place` is a barrier, given the last one that the walk back from
// `fork` has met. There are none below a branch that has none, since that could have begun
// anywhere.
fn is_next_barrier(place: Place, last: Header?, fork: Place) -> Bool {
  barrier = last else return place.branch == fork.branch and place.number < fork.number
  place.branch + 1 == barrier.place.branch and place.number <= barrier.place.number
}

// Whether it's known which promotion the file's branch began on.
pub spec fn is_origin_known(files: [File], file: File) -> Bool {
  fork = file.header.parent else return true
  (has_sound_segment_at(files, fork)
      and not (file.header.previous_place() == fork and gaps.is_off_previous(files, file)))
    or every other in files {
      if other.place() <= fork { is_of_first_branch(other, fork.branch) }
    }
}
