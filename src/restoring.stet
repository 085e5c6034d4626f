// What it means for a moment to be recoverable. The claims are stated in these terms, and no code
// that runs uses them.
import ./archive { File }

// Whether a restore that has just applied `first` can go on with `next`.
pub spec fn can_follow(first: File, next: File) -> Bool {
  a = first.header
  b = next.header
  if first.flaw is not none or next.flaw is not none or b.kind is :backup { return false }
  if a.kind is :backup {
    return a.place == b.place and a.parent == b.parent and b.from <= a.to <= b.to
  }

  stays_on_branch = a.place.branch == b.place.branch and a.parent == b.parent
  a.place.number + 1 == b.place.number
    and a.to == b.from
    and (stays_on_branch or b.parent == a.place)
}

// Whether an unbroken chain of sound files runs from `first` to `last`, without any of `removed`.
// All three are indexes into `files`.
pub spec fn has_chain(files: [File], removed: [Size], first: Int, last: Int) -> Bool {
  decreases if 0 <= last < files.size { max_chain_size(files[last]) } else { 0 }

  if not 0 <= last < files.size { return false }
  if files[last].flaw is not none or any index in removed { index == last } { return false }
  first == last or any before in 0..files.size {
    can_follow(files[before], files[last]) and has_chain(files, removed, first, before)
  }
}

pub spec fn max_chain_size(last: File) -> Int {
  if last.header.kind is :backup { 1 } else { last.header.place.number + 2 }
}

// Whether a chain leads from some backup to the file at `last`.
pub spec fn is_reached(files: [File], last: Int) -> Bool {
  any first in 0..files.size {
    files[first].is_backup() and has_chain(files, [], first, last)
  }
}

// Whether a chain leads there from a backup that's no later than `start`.
pub spec fn is_reached_from(files: [File], start: Moment, last: Int) -> Bool {
  any first in 0..files.size {
    files[first].is_backup()
      and files[first].header.to <= start
      and has_chain(files, [], first, last)
  }
}

// A sound copy of a segment is as good as the original.
pub proof fn copy_is_reached(files: [File], start: Moment, original: Size, twin: Size) {
  require original < files.size and twin < files.size and files[original].is_segment()
  require files[twin].is_sound() and files[twin].header == files[original].header
  require is_reached_from(files, start, original)
  claim is_reached_from(files, start, twin)
}

// Whether the file at `last` holds `moment`, and a chain leads there from a backup that's no later.
pub spec fn can_restore(files: [File], removed: [Size], last: Int, moment: Moment) -> Bool {
  0 <= last < files.size
    and files[last].header.from <= moment <= files[last].header.to
    and any first in 0..files.size {
      files[first].header.kind is :backup
        and files[first].header.to <= moment
        and has_chain(files, removed, first, last)
    }
}

pub spec fn is_restorable(files: [File], moment: Moment) -> Bool {
  any last in 0..files.size { can_restore(files, [], last, moment) }
}

// Whatever the files are, no chain joins the two sides of a branch point, in either direction.
// This holds for any two files of a chain, so it also covers the branch points further back.
pub proof fn chains_keep_to_one_side(files: [File], removed: [Size], first: Size, last: Size) {
  require first < files.size and last < files.size and has_chain(files, removed, first, last)

  claim is_in_history(files[first], files[last])
  decreases max_chain_size(files[last])

  links = range_list(0, files.size).filter(i => can_follow(files[i], files[last]))
  if links.first_where(i => has_chain(files, removed, first, i)) is some(before) {
    prove 0 <= before < files.size
    chains_keep_to_one_side(files, removed, first, before)
  }
}

// Whether `first` is earlier on the same branch as `last`, or no later than where that began.
pub spec fn is_in_history(first: File, last: File) -> Bool {
  a = first.header.place
  b = last.header.place
  a.branch <= b.branch
    and a.number <= b.number
    and (a.branch == b.branch
      or (last.header.parent is some(fork) and a.branch <= fork.branch and a.number <= fork.number))
}

// Whether each sound file that isn't `removed` has a sound copy in `others`.
pub spec fn are_copied_to(files: [File], removed: [Size], others: [File]) -> Bool {
  every i, file in files {
    if file.is_sound() and not removed.has(i) {
      any other in others { other.is_sound() and other.header == file.header }
    }
  }
}

// Names and positions don't matter, so copies of a chain's files are a chain too.
pub proof fn chain_is_copied(
  files: [File],
  removed: [Size],
  others: [File],
  first: Int,
  last: Int,
  twin: Int,
) {
  require are_copied_to(files, removed, others)
  require 0 <= first < files.size and 0 <= last < files.size and 0 <= twin < others.size
  require has_chain(files, removed, first, last)
  require others[twin].is_sound() and others[twin].header == files[last].header
  claim any start in 0..others.size {
    others[start].header == files[first].header and has_chain(others, [], start, twin)
  }

  decreases max_chain_size(files[last])

  if first == last {
    prove has_chain(others, [], twin, twin)
    return
  }

  links = range_list(0, files.size).filter(i => can_follow(files[i], files[last]))
  if links.first_where(i => has_chain(files, removed, first, i)) is some(before) {
    prove files[before].is_sound() and not removed.has(before)
    if others.find_where(other => other.is_sound() and other.header == files[before].header)
        is some(link) {
      prove can_follow(others[link], others[twin])
      chain_is_copied(files, removed, others, first, before, link)
    }
  }
}

// So the copies restore each moment that the chain did.
pub proof fn moment_is_copied(
  files: [File],
  removed: [Size],
  others: [File],
  last: Int,
  moment: Moment,
) {
  require are_copied_to(files, removed, others)
  require 0 <= last < files.size and can_restore(files, removed, last, moment)
  claim any twin, other in others {
    other.header == files[last].header and can_restore(others, [], twin, moment)
  }

  backups =
    range_list(0, files.size).filter(i => files[i].is_backup() and files[i].header.to <= moment)
  if backups.first_where(i => has_chain(files, removed, i, last)) is some(first) {
    if others.find_where(other => other.is_sound() and other.header == files[last].header)
        is some(twin) {
      chain_is_copied(files, removed, others, first, last, twin)
    }
  }
}
