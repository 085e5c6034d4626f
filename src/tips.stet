// The newest point of each branch, and how far back from there every moment can be restored.
import ./archive { Archive, File }
import ./chains
import ./header { Number, Place }
import ./restoring { can_follow, can_restore, has_chain, is_in_history }

// `file` and `backup` are indexes into the archive's files.
pub data Tip {
  branch: Number,
  parent: Place?,
  file: Size,
  // The oldest backup with an unbroken chain to the tip.
  backup: Size?,
}

// Returns the tip of each branch that has a settled file, in order. The last is the current branch.
// A damaged file can be a tip, since it shows that the history has got that far.
pub fn find_tips(stored: Archive, oldest: [Size?]) -> List<Tip> {
  proved require chains.are_oldest_backups(stored.files, oldest)

  claim every tip in result { is_safe_back_to_backup(stored.files, tip) }

  var tips = List<Tip>()
  for index, last in reverse stored.files {
    if last.flaw is some(:unsettled) or tips.last()?.branch == last.place().branch { continue }
    file = tip_file(stored, oldest, index)
    tip = Tip {
      branch: last.place().branch,
      parent: last.header.parent,
      file,
      backup: oldest[file],
    }

    proof tip_is_safe(stored.files, tip)
    tips.push(tip)
  }

  tips.reversed()
}

// Chooses the file that stands for a branch's tip, given the index of its last settled file.
fn tip_file(stored: Archive, oldest: [Size?], index: Size) -> Size {
  last = stored.files[index]
  if last.is_segment() {
    return reached_segment(stored, oldest, last.place()) else index
  }

  // A backup often lands before the segment that it was taken in has ended. That's no gap.
  if last.header.previous_place() is some(previous)
      and reached_segment(stored, oldest, previous) is some(segment) {
    return segment
  }

  (start, _) = stored.range_at(last.place())
  backups = List.filled_by(index + 1 - start, i => start + i).filter(i => oldest[i] is not none)
  backups.max_by(i => stored.files[i].header.to) else index
}

fn reached_segment(stored: Archive, oldest: [Size?], place: Place) -> Size? {
  (start, end) = stored.range_at(place)
  for i in start..end {
    if stored.files[i].is_segment() and oldest[i] is not none { return i }
  }

  none
}

// Every moment from the tip's backup to the tip can be restored, in the tip's own history.
pub spec fn is_safe_back_to_backup(files: [File], tip: Tip) -> Bool {
  tip.file < files.size
    and if tip.backup is some(backup) {
      backup < files.size and every moment: Moment {
        if files[backup].header.to <= moment <= files[tip.file].header.to {
          is_restorable_before(files, tip.file, moment)
        }
      }
    }
}

pub spec fn is_restorable_before(files: [File], last: Int, moment: Moment) -> Bool {
  any index, file in files {
    is_in_history(file, files[last]) and can_restore(files, [], index, moment)
  }
}

proof fn tip_is_safe(files: [File], tip: Tip) {
  require tip.file < files.size and chains.is_oldest_backup(files, tip.backup, tip.file)
  claim is_safe_back_to_backup(files, tip)

  if tip.backup is some(backup) {
    prove every moment: Moment {
      if files[backup].header.to <= moment <= files[tip.file].header.to {
        is_restorable_before(files, tip.file, moment)
      }
    } by {
      chain_has_no_hole(files, backup, tip.file, moment)
    }
  }
}

proof fn chain_has_no_hole(files: [File], first: Int, last: Int, moment: Moment) {
  require 0 <= first < files.size and 0 <= last < files.size
  require files[first].is_backup() and has_chain(files, [], first, last)
  require files[first].header.to <= moment <= files[last].header.to
  claim is_restorable_before(files, last, moment)
  decreases restoring.max_chain_size(files[last])

  if files[last].header.from <= moment { return }

  links = range_list(0, files.size).filter(i => can_follow(files[i], files[last]))
  if links.first_where(i => has_chain(files, [], first, i)) is some(before) {
    chain_has_no_hole(files, first, before, moment)
  }
}
