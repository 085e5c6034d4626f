// Decides which files are needed to restore the moments from a cutoff onward.
import ./archive { Archive, File }
import ./chains
import ./gaps
import ./header { Number, Place }
import ./restoring { can_follow, has_chain }

// For each file, returns whether a moment at or after `cutoff` depends on it, or would if the
// missing segments turned up. Segments can land out of order, and a lost one may be found again.
// A drill only counts where that's what keeps a moment of the period restorable.
pub fn needed_files(
  stored: Archive,
  oldest: [Size?],
  cutoff: Moment,
  drills: Set<Number>,
) -> List<Bool> {
  proved require chains.are_oldest_backups(stored.files, oldest)

  claim is_enough(stored.files, result, cutoff)
  claim every i, file in stored.files {
    if file.header.to >= cutoff or may_become_base(stored.files, file, cutoff) {
      result[i] or file.is_on(drills)
    }
  }

  claim needs_nothing_superseded(stored.files, result, cutoff)

  var needed = files_of_period(stored, cutoff)
  for index, file in stored.files {
    if file.is_on(drills) {
      needed[index] = is_restored_across(stored, oldest[index], file, cutoff)
    }
  }

  for index in reverse 0..stored.files.size {
    invariant every i in index..stored.files.size {
      if needed[i] { is_supported(stored.files, needed, i, cutoff) }
    }

    invariant every i in index..stored.files.size {
      if needed[i] { has_its_backups(stored.files, needed, i) }
    }

    if needed[index] { mark(edit needed, supports(stored, index, cutoff, drills)) }
  }

  needed
}

// Adds to `needed` what a gap's segments could need, if another promotion took their branch's
// number too. That's only a guess, so the breaks behind those files aren't named.
pub fn kept_files(
  stored: Archive,
  oldest: [Size?],
  needed: [Bool],
  cutoff: Moment,
  drills: Set<Number>,
) -> List<Bool> {
  proved require chains.are_oldest_backups(stored.files, oldest)
  proved require is_enough(stored.files, needed, cutoff)
  proved require needs_nothing_superseded(stored.files, needed, cutoff)

  claim is_enough(stored.files, result, cutoff)
  claim every i in 0..needed.size {
    if needed[i] { result[i] }
  }

  claim needs_nothing_superseded(stored.files, result, cutoff)

  var kept = copy needed
  for index in reverse 0..stored.files.size {
    invariant kept.size == needed.size and every i in 0..needed.size {
      if needed[i] { kept[i] }
    }

    invariant every i in index..stored.files.size {
      if kept[i] { is_supported(stored.files, kept, i, cutoff) }
    }

    invariant needs_nothing_superseded(stored.files, kept, cutoff)

    if not kept[index] { continue }
    if not needed[index] { mark(edit kept, supports(stored, index, cutoff, drills)) }
    is_safe = oldest[index] is some(first) and stored.files[first].header.to <= cutoff
    if stored.files[index].is_backup() or not is_safe {
      mark(edit kept, gaps.other_far_sides(stored, index, cutoff, drills))
    }
  }

  kept
}

// For each file, returns whether it belongs to the period, by its own times or by its place.
fn files_of_period(stored: Archive, cutoff: Moment) -> List<Bool> {
  claim result.size == stored.files.size
  claim every i, file in stored.files {
    if file.header.to >= cutoff { result[i] }
  }

  claim every i, file in stored.files {
    if result[i] {
      any other in stored.files { other.header.to >= cutoff and other.place() <= file.place() }
    }
  }

  var places = Set<Place>()
  for file in stored.files {
    invariant every place in places {
      any other in stored.files { other.header.to >= cutoff and other.place() == place }
    }

    if file.header.to >= cutoff { places.add(file.place()) }
  }

  stored.files.map(file => {
    // A segment may be a short copy of one that's landing, and a misdated file may be all that
    // shows a failover.
    file.header.to >= cutoff
      or (file.is_segment() and places.has(file.place()))
      or (file.header.previous_place() is some(previous) and places.has(previous))
  })
}

// Whether `file` is in the period, and `backup`, the oldest that leads to it, is from before.
fn is_restored_across(stored: Archive, backup: Size?, file: File, cutoff: Moment) -> Bool {
  backup is some(first) and stored.files[first].header.to < cutoff <= file.header.to
}

fn mark(edit needed: [Bool], indexes: [Size]) {
  claim every i in 0..needed.size { needed[i] == ((old needed)[i] or indexes.has(i)) }

  for index in indexes { needed[index] = true }
}

// Returns the earlier files that the one at `index` needs.
fn supports(stored: Archive, index: Size, cutoff: Moment, drills: Set<Number>) -> List<Size> {
  require index < stored.files.size

  claim every i in result { i < index }
  claim (any i in result { is_base(stored.files[i], stored.files[index], cutoff) })
    or every i, file in stored.files {
      if can_follow(file, stored.files[index]) { result.has(i) }
    }

  claim every i in 0..index {
    if awaits_same_segment(stored.files, i, index) { result.has(i) }
  }

  claim every start: Place {
    if is_fresh_start(stored.files, start, cutoff) and stored.files[index].place() >= start {
      every i in result { stored.files[i].place() >= start }
    }
  }

  links = chains.links_to(stored, index)
  if base_moment(stored, index, cutoff) is some(taken) {
    // Copies of the backup stay too, since someone made them on purpose.
    return links.filter(i => stored.files[i].is_backup() and stored.files[i].header.to == taken)
  }

  place = stored.files[index].place()
  earlier_here = archive.indexes(stored.range_at(place).0, index)
  if gaps.gap_before(stored, index) is some(gap) {
    // A drill's files aren't kept on the chance that a missing branch began there.
    far_side =
      gap.far_side.filter(i => not (gap.is_origin_unknown and stored.files[i].is_on(drills)))
    return links + far_side + earlier_here
  }

  // Until this place has a sound segment, any of its backups may be the one to replay that on.
  if stored.has_sound_segment(place) { links } else { earlier_here }
}

// Returns the moment of the newest backup, no later than `cutoff`, that the segment at `index` can
// be replayed on. If there is one, the segment needs nothing older.
pub fn base_moment(stored: Archive, index: Size, cutoff: Moment) -> Moment? {
  require index < stored.files.size

  claim if result is some(taken) {
    any file in stored.files {
      is_base(file, stored.files[index], cutoff) and file.header.to == taken
    }
  } else {
    every file in stored.files { not is_base(file, stored.files[index], cutoff) }
  }

  links = chains.links_to(stored, index)
  bases = links.filter(i => stored.files[i].is_backup() and stored.files[i].header.to <= cutoff)
  stored.files[try bases.max_by(i => stored.files[i].header.to)].header.to
}

// Whether the history can do without all that's before `start`. That segment can be replayed on a
// backup from no later than `cutoff`, no earlier file holds part of the period, and no later branch
// began before it, or may have.
pub spec fn is_fresh_start(files: [File], start: Place, cutoff: Moment) -> Bool {
  gaps.all_descend_from(files, start)
    and (every file in files {
      if file.place().branch > start.branch { gaps.is_origin_known(files, file) }
    })
    and (any segment in files {
      segment.place() == start and any backup in files { is_base(backup, segment, cutoff) }
    })
    and every file in files {
      if file.place() < start { file.header.to < cutoff }
    }
}

pub spec fn needs_nothing_superseded(files: [File], needed: [Bool], cutoff: Moment) -> Bool {
  needed.size == files.size and every start: Place {
    if is_fresh_start(files, start, cutoff) {
      every i, file in files {
        if file.place() < start { not needed[i] }
      }
    }
  }
}

// The needed files include each that holds part of the period and has a chain from before it, and
// each has what it needs.
pub spec fn is_enough(files: [File], needed: [Bool], cutoff: Moment) -> Bool {
  needed.size == files.size
    and (every last in 0..files.size {
      every first, backup in files {
        if backup.is_backup()
            and backup.header.to < cutoff <= files[last].header.to
            and has_chain(files, [], first, last) {
          needed[last]
        }
      }
    })
    and every i in 0..files.size {
      if needed[i] { is_supported(files, needed, i, cutoff) }
    }
}

spec fn is_supported(files: [File], needed: [Bool], index: Int, cutoff: Moment) -> Bool {
  (any i, file in files { needed[i] and is_base(file, files[index], cutoff) })
    or every i, file in files {
      if can_follow(file, files[index]) { needed[i] }
    }
}

// Whether `file` is a backup whose own segment is in the period, but is still landing or damaged.
pub spec fn may_become_base(files: [File], file: File, cutoff: Moment) -> Bool {
  file.is_backup()
    and not archive.has_sound_segment_at(files, file.place())
    and any other in files {
      other.is_segment() and other.place() == file.place() and other.header.to >= cutoff
    }
}

// If the file's place has no sound segment yet, the backups before it there are needed.
spec fn has_its_backups(files: [File], needed: [Bool], index: Int) -> Bool {
  every i in 0..index {
    if awaits_same_segment(files, i, index) { needed[i] }
  }
}

spec fn awaits_same_segment(files: [File], a: Int, b: Int) -> Bool {
  files[a].place() == files[b].place() and not archive.has_sound_segment_at(files, files[a].place())
}

pub spec fn is_base(file: File, segment: File, cutoff: Moment) -> Bool {
  file.is_backup() and file.header.to <= cutoff and can_follow(file, segment)
}
