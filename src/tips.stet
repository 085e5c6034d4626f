// The newest point of each branch, and how far back from there every moment can be restored.
import ./archive { Archive, File }
import ./chains
import ./header { Number, Place }
import ./restoring { can_follow, can_restore, has_chain, is_in_history, is_reached }

// `file` and `backup` are indexes into the archive's files.
pub data Tip {
  branch: Number,
  parent: Place?,
  file: Size,
  // The oldest backup with an unbroken chain to the tip.
  backup: Size?,
}

// Returns the tip of each branch that has a settled file, in order.
// A damaged file can be a tip, since it shows that the history has got that far.
pub fn find_tips(stored: Archive, oldest: [Size?]) -> List<Tip> {
  proved require chains.are_oldest_backups(stored.files, oldest)

  claim every tip in result { is_safe_back_to_backup(stored.files, tip) }
  claim are_tips(stored.files, result)

  var tips = List<Tip>()
  for index, last in reverse stored.files {
    invariant every tip in tips { is_tip(stored.files, tip) }
    invariant every i in index..stored.files.size {
      if stored.files[i].is_settled() {
        any tip in tips { tip.branch == stored.files[i].place().branch }
      }
    }

    invariant every later in 0..tips.size {
      every earlier in 0..later { tips[earlier].branch > tips[later].branch }
    }

    invariant every tip in tips {
      every i in 0..index { stored.files[i].place().branch <= tip.branch }
    }

    if not last.is_settled() or tips.last()?.branch == last.place().branch { continue }
    file = tip_file(stored, oldest, index)
    tip = Tip {
      branch: last.place().branch,
      parent: last.header.parent,
      file,
      backup: oldest[file],
    }

    proof tip_is_safe(stored.files, tip)
    tips.push(tip)
  }

  tips.reversed()
}

// Returns none if the branch has no settled file. `tips` comes from `find_tips`.
pub fn tip_of(tips: [Tip], branch: Int) -> Tip? {
  proved require every later in 0..tips.size {
    every earlier in 0..later { tips[earlier].branch < tips[later].branch }
  }

  claim if result is some(tip) { tips.has(tip) and tip.branch == branch }
  claim every tip in tips {
    if tip.branch == branch { result == tip }
  }

  tip = try tips.get(tips.partition_point(each => each.branch < branch))
  if tip.branch == branch { tip } else { none }
}

// Chooses the file that stands for a branch's tip, given the index of its last settled file.
fn tip_file(stored: Archive, oldest: [Size?], index: Size) -> Size {
  proved require chains.are_oldest_backups(stored.files, oldest)
  proved require index < stored.files.size and stored.files[index].is_settled()
  proved require every i in index + 1..stored.files.size {
    not is_settled_on(stored.files[i], stored.files[index].place().branch)
  }

  claim result < stored.files.size
  claim is_newest_point(stored.files, stored.files[index].place().branch, stored.files[result])
  claim prefers_reached_segment(stored.files, stored.files[index].place().branch, result)

  last = stored.files[index]
  if last.is_segment() {
    return reached_segment(stored, oldest, last.place()) else index
  }

  // A backup often lands before the segment that it was taken in has ended. That's no gap.
  if last.header.previous_place() is some(previous)
      and reached_segment(stored, oldest, previous) is some(segment) {
    return segment
  }

  (start, _) = stored.range_at(last.place())
  backups = archive.indexes(start, index + 1).filter(i => oldest[i] is not none)
  backups.max_by(i => stored.files[i].header.to) else index
}

fn reached_segment(stored: Archive, oldest: [Size?], place: Place) -> Size? {
  proved require chains.are_oldest_backups(stored.files, oldest)

  claim if result is some(i) {
    i < stored.files.size
      and stored.files[i].is_sound_segment()
      and stored.files[i].place() == place
      and is_reached(stored.files, i)
  } else {
    every i, file in stored.files {
      if file.is_segment() and file.place() == place { not is_reached(stored.files, i) }
    }
  }

  (start, end) = stored.range_at(place)
  for i in start..end {
    if stored.files[i].is_segment() and oldest[i] is not none { return i }
  }

  none
}

// There's one tip for each branch that has a settled file, and the highest branch's comes last.
pub spec fn are_tips(files: [File], tips: [Tip]) -> Bool {
  (every tip in tips { is_tip(files, tip) })
    and (every file in files {
      if file.is_settled() {
        any tip in tips { tip.branch == file.place().branch }
      }
    })
    and every later in 0..tips.size {
      every earlier in 0..later { tips[earlier].branch < tips[later].branch }
    }
}

pub spec fn is_tip(files: [File], tip: Tip) -> Bool {
  tip.file < files.size
    and is_newest_point(files, tip.branch, files[tip.file])
    and prefers_reached_segment(files, tip.branch, tip.file)
    and chains.is_oldest_backup(files, tip.backup, tip.file)
}

// Whether `point` is where the branch has got to. Nothing settled on the branch comes after it,
// except for backups from the very next segment, which hasn't landed yet.
pub spec fn is_newest_point(files: [File], branch: Int, point: File) -> Bool {
  number = point.place().number
  point.is_settled()
    and (any file in files {
      is_settled_on(file, branch) and (file == point or is_just_ahead(file, point))
    })
    and every file in files {
      if is_settled_on(file, branch) {
        if point.is_segment() {
          file.place().number <= if file.is_backup() { number + 1 } else { number }
        } else {
          file.place().number < number
            or (file.place().number == number
              and file.is_backup()
              and if file.is_sound() { point.is_sound() and file.header.to <= point.header.to })
        }
      }
    }
}

// If a chain reaches the segment that ends the branch, then the tip is that segment or a copy of
// it, and not some damaged file beside it.
pub spec fn prefers_reached_segment(files: [File], branch: Int, tip: Int) -> Bool {
  0 <= tip < files.size and every i, file in files {
    if ends_branch(files, branch, file) and is_reached(files, i) {
      files[tip].is_sound() and files[tip].header == file.header
    }
  }
}

// Whether `segment` is the last of a branch's history that has settled.
pub spec fn ends_branch(files: [File], branch: Int, segment: File) -> Bool {
  segment.is_segment() and segment.place().branch <= branch and every file in files {
    if is_settled_on(file, branch) {
      file.place() <= segment.place() or is_just_ahead(file, segment)
    }
  }
}

// Whether `file` is a backup that was taken in the segment after `segment`.
pub spec fn is_just_ahead(file: File, segment: File) -> Bool {
  file.is_backup()
    and segment.is_segment()
    and file.place().number == segment.place().number + 1
    and if file.header.parent is some(fork) and fork.number == segment.place().number {
      fork == segment.place()
    } else {
      file.place().branch == segment.place().branch
    }
}

pub spec fn is_settled_on(file: File, branch: Int) -> Bool {
  file.is_settled() and file.place().branch == branch
}

// Every moment from the tip's backup to the tip can be restored, in the tip's own history.
pub spec fn is_safe_back_to_backup(files: [File], tip: Tip) -> Bool {
  tip.file < files.size
    and if tip.backup is some(backup) {
      backup < files.size and every moment: Moment {
        if files[backup].header.to <= moment <= files[tip.file].header.to {
          is_restorable_before(files, tip.file, moment)
        }
      }
    }
}

pub spec fn is_restorable_before(files: [File], last: Int, moment: Moment) -> Bool {
  any index, file in files {
    is_in_history(file, files[last]) and can_restore(files, [], index, moment)
  }
}

proof fn tip_is_safe(files: [File], tip: Tip) {
  require tip.file < files.size and chains.is_oldest_backup(files, tip.backup, tip.file)
  claim is_safe_back_to_backup(files, tip)

  if tip.backup is some(backup) {
    prove every moment: Moment {
      if files[backup].header.to <= moment <= files[tip.file].header.to {
        is_restorable_before(files, tip.file, moment)
      }
    } by {
      chain_has_no_hole(files, backup, tip.file, moment)
    }
  }
}

proof fn chain_has_no_hole(files: [File], first: Int, last: Int, moment: Moment) {
  require 0 <= first < files.size and 0 <= last < files.size
  require files[first].is_backup() and has_chain(files, [], first, last)
  require files[first].header.to <= moment <= files[last].header.to
  claim is_restorable_before(files, last, moment)
  decreases restoring.max_chain_size(files[last])

  if files[last].header.from <= moment { return }

  links = range_list(0, files.size).filter(i => can_follow(files[i], files[last]))
  if links.first_where(i => has_chain(files, [], first, i)) is some(before) {
    chain_has_no_hole(files, first, before, moment)
  }
}
