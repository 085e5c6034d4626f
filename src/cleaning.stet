// Lists the files that can be removed, and shows that removing them leaves the period whole.
import ./archive { Archive, File }
import ./restoring { can_follow, can_restore, has_chain }
import ./retention { is_base, is_enough }

// Returns the indexes of the files that can be removed. `kept` comes from `retention.find_needs`.
pub fn unneeded_files(stored: Archive, kept: [Bool], cutoff: Moment) -> List<Size> {
  proved require is_enough(stored.files, kept, cutoff)

  claim keeps_period_whole(stored.files, result, cutoff)
  claim every i, file in stored.files {
    result.has(i) == (file.is_sound() and not kept[i] and file.header.to < cutoff)
  }

  claim every i in result {
    i < stored.files.size and stored.files[i].is_sound() and stored.files[i].header.to < cutoff
  }

  var unneeded = List<Size>()
  for index, file in stored.files {
    if file.is_sound() and not kept[index] and file.header.to < cutoff { unneeded.push(index) }
  }

  prove every last in 0..stored.files.size {
    every moment: Moment {
      if moment >= cutoff and can_restore(stored.files, [], last, moment) {
        can_restore(stored.files, unneeded, last, moment)
      }
    }
  } by {
    moment_survives(stored.files, kept, unneeded, cutoff, last, moment)
  }

  unneeded
}

// Each moment from `cutoff` onward that can be restored still can be without the `removed` files.
pub spec fn keeps_period_whole(files: [File], removed: [Size], cutoff: Moment) -> Bool {
  every last in 0..files.size {
    every moment: Moment {
      if moment >= cutoff and can_restore(files, [], last, moment) {
        can_restore(files, removed, last, moment)
      }
    }
  }
}

proof fn moment_survives(
  files: [File],
  kept: [Bool],
  removed: [Size],
  cutoff: Moment,
  last: Size,
  moment: Moment,
) {
  require is_enough(files, kept, cutoff)
  require every i in removed {
    i < files.size and not kept[i] and files[i].header.to < cutoff
  }

  require moment >= cutoff and can_restore(files, [], last, moment)
  claim can_restore(files, removed, last, moment)

  backups =
    range_list(0, files.size).filter(i => files[i].is_backup() and files[i].header.to <= moment)
  if backups.first_where(i => has_chain(files, [], i, last)) is some(first) {
    if files[first].header.to < cutoff {
      chain_survives(files, kept, removed, cutoff, first, last, moment)
    } else {
      later_chain_survives(files, removed, first, last)
    }
  }
}

// No file of a chain ends before its first one does, so removing those that do can't break it.
proof fn later_chain_survives(files: [File], removed: [Size], first: Int, last: Int) {
  require 0 <= first < files.size and 0 <= last < files.size and has_chain(files, [], first, last)
  require every i in removed {
    i < files.size and files[i].header.to < files[first].header.to
  }

  claim has_chain(files, removed, first, last) and files[first].header.to <= files[last].header.to
  decreases restoring.max_chain_size(files[last])

  links = range_list(0, files.size).filter(i => can_follow(files[i], files[last]))
  if links.first_where(i => has_chain(files, [], first, i)) is some(before) {
    later_chain_survives(files, removed, first, before)
  }
}

// Walking back along a chain, each file is kept until one has a backup from before the cutoff.
proof fn chain_survives(
  files: [File],
  kept: [Bool],
  removed: [Size],
  cutoff: Moment,
  first: Int,
  last: Int,
  moment: Moment,
) {
  require is_enough(files, kept, cutoff)
  require every i in removed { i < files.size and not kept[i] }
  require 0 <= first < files.size and 0 <= last < files.size and kept[last]
  require files[first].is_backup() and files[first].header.to <= moment and cutoff <= moment
  require has_chain(files, [], first, last)
  claim any start in 0..files.size {
    files[start].is_backup()
      and files[start].header.to <= moment
      and has_chain(files, removed, start, last)
  }

  decreases restoring.max_chain_size(files[last])

  if first == last { return }

  indexes = range_list(0, files.size)
  if indexes.first_where(i => kept[i] and is_base(files[i], files[last], cutoff)) is some(base) {
    // That backup is a chain's start by itself, so the rest of the old chain doesn't matter.
    prove has_chain(files, removed, base, last)
    return
  }

  if indexes.first_where(i => can_follow(files[i], files[last]) and has_chain(files, [], first, i))
      is some(before) {
    chain_survives(files, kept, removed, cutoff, first, before, moment)
  }
}
