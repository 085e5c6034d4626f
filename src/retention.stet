// Decides which files are needed to restore the moments from a cutoff onward.
import ./archive { Archive, File }
import ./chains
import ./gaps { Gap }
import ./header { Number, Place }
import ./promotions
import ./restoring { can_follow, has_chain }

// Each list has an answer for every file of the archive.
pub data Needs {
  // Whether a moment of the period depends on the file, or would if the missing segments turned up.
  // The breaks before these files are the ones that are named.
  depended_on: List<Bool>,
  // Whether cleaning keeps the file. That's the same, but for two things:
  // - A drill only counts where that keeps a moment of the period restorable.
  // - More is kept where two promotions may have taken one branch number.
  kept: List<Bool>,
}

// Starts with the files of the period, and walks back through the archive, marking what each marked
// file needs. It crosses gaps, since segments can land out of order, and a lost one may be found.
pub fn find_needs(stored: Archive, oldest: [Size?], cutoff: Moment, drills: Set<Number>) -> Needs {
  proved require chains.are_oldest_backups(stored.files, oldest)

  claim is_enough(stored.files, result.depended_on, cutoff)
  claim is_enough(stored.files, result.kept, cutoff)
  claim every i, file in stored.files {
    if file.header.to >= cutoff or may_become_base(stored.files, file, cutoff) {
      result.depended_on[i] and (result.kept[i] or file.is_on(drills))
    }
  }

  claim needs_nothing_superseded(stored.files, result.depended_on, cutoff)
  claim needs_nothing_superseded(stored.files, result.kept, cutoff)
  claim every i in 0..stored.files.size {
    if drills.is_empty() and result.depended_on[i] { result.kept[i] }
  }

  var depended_on = files_of_period(stored, cutoff)
  var kept = List.filled_by(stored.files.size, i => {
    file = stored.files[i]
    if file.is_on(drills) {
      is_restored_across(stored, oldest[i], file, cutoff)
    } else {
      depended_on[i]
    }
  })

  for index in reverse 0..stored.files.size {
    invariant are_supported_from(stored.files, depended_on, index, cutoff)
    invariant are_supported_from(stored.files, kept, index, cutoff)
    invariant needs_nothing_superseded(stored.files, kept, cutoff)

    if not depended_on[index] and not kept[index] { continue }
    (near_side, gap) = supports(stored, index, cutoff)
    if depended_on[index] {
      mark(edit depended_on, near_side)
      if gap is some(before) { mark(edit depended_on, before.far_side) }
    }

    if kept[index] {
      mark(edit kept, near_side)
      if gap is some(before) { mark(edit kept, far_side_to_keep(stored, before, drills)) }
      if not is_replayable(stored, oldest[index], stored.files[index], cutoff) {
        mark(edit kept, promotions.needed_in_case(stored, index, gap, cutoff, drills))
      }
    }
  }

  Needs { depended_on, kept }
}

// For each file, returns whether it belongs to the period, by its own times or by its place.
fn files_of_period(stored: Archive, cutoff: Moment) -> List<Bool> {
  claim result.size == stored.files.size
  claim every i, file in stored.files {
    if file.header.to >= cutoff { result[i] }
  }

  claim every i, file in stored.files {
    if result[i] {
      any other in stored.files { other.header.to >= cutoff and other.place() <= file.place() }
    }
  }

  var places = Set<Place>()
  for file in stored.files {
    invariant every place in places {
      any other in stored.files { other.header.to >= cutoff and other.place() == place }
    }

    if file.header.to >= cutoff { places.add(file.place()) }
  }

  stored.files.map(file => {
    // A segment may be a short copy of one that's landing, and a misdated file may be all that
    // shows a failover.
    file.header.to >= cutoff
      or (file.is_segment() and places.has(file.place()))
      or (file.header.previous_place() is some(previous) and places.has(previous))
  })
}

// Whether `file` is in the period, and `backup`, the oldest that leads to it, is from before.
fn is_restored_across(stored: Archive, backup: Size?, file: File, cutoff: Moment) -> Bool {
  backup is some(first) and stored.files[first].header.to < cutoff <= file.header.to
}

// Whether `file` is a segment, and `backup`, the oldest that leads to it, is no later than the
// cutoff. Then it doesn't matter what other promotions there were.
fn is_replayable(stored: Archive, backup: Size?, file: File, cutoff: Moment) -> Bool {
  file.is_segment() and backup is some(first) and stored.files[first].header.to <= cutoff
}

fn mark(edit needed: [Bool], indexes: [Size]) {
  claim every i in 0..needed.size { needed[i] == ((old needed)[i] or indexes.has(i)) }

  for index in indexes { needed[index] = true }
}

// Returns the earlier files that the one at `index` needs on this side of any gap, and that gap.
fn supports(stored: Archive, index: Size, cutoff: Moment) -> (List<Size>, Gap?) {
  require index < stored.files.size

  claim every i in result.0 { i < index }
  claim if result.1 is some(gap) {
    every i in gap.far_side { i < index }
  }

  claim (any i in result.0 { is_base(stored.files[i], stored.files[index], cutoff) })
    or every i, file in stored.files {
      if can_follow(file, stored.files[index]) { result.0.has(i) }
    }

  claim every i in 0..index {
    if awaits_same_segment(stored.files, i, index) { result.0.has(i) }
  }

  claim every start: Place {
    if is_fresh_start(stored.files, start, cutoff) and stored.files[index].place() >= start {
      (every i in result.0 { stored.files[i].place() >= start })
        and if result.1 is some(gap) {
          every i in gap.far_side { stored.files[i].place() >= start }
        }
    }
  }

  links = chains.links_to(stored, index)
  if base_moment(stored, index, cutoff) is some(taken) {
    // Copies of the backup stay too, since someone made them on purpose.
    bases = links.filter(i => stored.files[i].is_backup() and stored.files[i].header.to == taken)
    return (bases, none)
  }

  place = stored.files[index].place()
  earlier_here = archive.indexes(stored.range_at(place).0, index)
  gap = gaps.gap_before(stored, index)
  if gap is not none { return (links + earlier_here, gap) }

  // Until this place has a sound segment, any of its backups may be the one to replay that on.
  (if stored.has_sound_segment(place) { links } else { earlier_here }, none)
}

// A drill's files aren't kept on the chance that a missing branch began there.
fn far_side_to_keep(stored: Archive, gap: Gap, drills: Set<Number>) -> List<Size> {
  gap.far_side.filter(i => not (gap.is_origin_unknown and stored.files[i].is_on(drills)))
}

// Returns the moment of the newest backup, no later than `cutoff`, that the segment at `index` can
// be replayed on. If there is one, the segment needs nothing older.
pub fn base_moment(stored: Archive, index: Size, cutoff: Moment) -> Moment? {
  require index < stored.files.size

  claim if result is some(taken) {
    any file in stored.files {
      is_base(file, stored.files[index], cutoff) and file.header.to == taken
    }
  } else {
    every file in stored.files { not is_base(file, stored.files[index], cutoff) }
  }

  links = chains.links_to(stored, index)
  bases = links.filter(i => stored.files[i].is_backup() and stored.files[i].header.to <= cutoff)
  stored.files[try bases.max_by(i => stored.files[i].header.to)].header.to
}

// Whether the history can do without all that's before `start`. That segment can be replayed on a
// backup from no later than `cutoff`, no earlier file holds part of the period, and no later branch
// began before it, or may have.
pub spec fn is_fresh_start(files: [File], start: Place, cutoff: Moment) -> Bool {
  gaps.all_descend_from(files, start)
    and (every file in files {
      if file.place().branch > start.branch { promotions.is_origin_known(files, file) }
    })
    and (any segment in files {
      segment.place() == start and any backup in files { is_base(backup, segment, cutoff) }
    })
    and every file in files {
      if file.place() < start { file.header.to < cutoff }
    }
}

pub spec fn needs_nothing_superseded(files: [File], needed: [Bool], cutoff: Moment) -> Bool {
  needed.size == files.size and every start: Place {
    if is_fresh_start(files, start, cutoff) {
      every i, file in files {
        if file.place() < start { not needed[i] }
      }
    }
  }
}

// The needed files include each that holds part of the period and has a chain from before it, and
// each has what it needs.
pub spec fn is_enough(files: [File], needed: [Bool], cutoff: Moment) -> Bool {
  needed.size == files.size
    and (every last in 0..files.size {
      every first, backup in files {
        if backup.is_backup()
            and backup.header.to < cutoff <= files[last].header.to
            and has_chain(files, [], first, last) {
          needed[last]
        }
      }
    })
    and every i in 0..files.size {
      if needed[i] { is_supported(files, needed, i, cutoff) }
    }
}

// Each needed file from `start` on has what it needs.
spec fn are_supported_from(files: [File], needed: [Bool], start: Int, cutoff: Moment) -> Bool {
  every i in start..files.size {
    if needed[i] {
      is_supported(files, needed, i, cutoff) and has_its_backups(files, needed, i)
    }
  }
}

spec fn is_supported(files: [File], needed: [Bool], index: Int, cutoff: Moment) -> Bool {
  (any i, file in files { needed[i] and is_base(file, files[index], cutoff) })
    or every i, file in files {
      if can_follow(file, files[index]) { needed[i] }
    }
}

// Whether `file` is a backup whose own segment is in the period, but is still landing or damaged.
pub spec fn may_become_base(files: [File], file: File, cutoff: Moment) -> Bool {
  file.is_backup()
    and not archive.has_sound_segment_at(files, file.place())
    and any other in files {
      other.is_segment() and other.place() == file.place() and other.header.to >= cutoff
    }
}

// If the file's place has no sound segment yet, the backups before it there are needed.
spec fn has_its_backups(files: [File], needed: [Bool], index: Int) -> Bool {
  every i in 0..index {
    if awaits_same_segment(files, i, index) { needed[i] }
  }
}

spec fn awaits_same_segment(files: [File], a: Int, b: Int) -> Bool {
  files[a].place() == files[b].place() and not archive.has_sound_segment_at(files, files[a].place())
}

pub spec fn is_base(file: File, segment: File, cutoff: Moment) -> Bool {
  file.is_backup() and file.header.to <= cutoff and can_follow(file, segment)
}
