// Finds the chains that lead from backups through segments.
import ./archive { Archive, File }
import ./restoring { can_follow, can_restore, has_chain }

// Returns the indexes of the files that a restore can apply just before the one at `index`.
pub fn links_to(stored: Archive, index: Size) -> List<Size> {
  require index < stored.files.size

  claim every link in result {
    link < index and can_follow(stored.files[link], stored.files[index])
  }

  claim every i, file in stored.files {
    if can_follow(file, stored.files[index]) { result.has(i) }
  }

  var links = List<Size>()
  next = stored.files[index]
  if not next.is_sound_segment() { return links }

  if next.header.previous_place() is some(previous) {
    (start, end) = stored.range_at(previous)
    for i in start..end {
      if is_segment_before(stored.files[i], next) { links.push(i) }
    }
  }

  (start, end) = stored.range_at(next.place())
  for i in start..end {
    if is_backup_within(stored.files[i], next) { links.push(i) }
  }

  links
}

// `file` is at the place before `next`. Equal numbers aren't enough, since two promotions may have
// chosen the same number for their branches.
fn is_segment_before(file: File, next: File) -> Bool {
  file.is_sound_segment()
    and file.header.to == next.header.from
    and (file.place().branch != next.place().branch or file.header.parent == next.header.parent)
}

// `file` is at the same place as `segment`.
pub fn is_backup_within(file: File, segment: File) -> Bool {
  file.is_sound()
    and file.is_backup()
    and file.header.parent == segment.header.parent
    and segment.header.from <= file.header.to <= segment.header.to
}

// For each file, returns the index of the oldest backup from which a chain leads to it.
pub fn oldest_backups(stored: Archive) -> List<Size?> {
  claim are_oldest_backups(stored.files, result)

  var oldest = List<Size?>()
  for index in 0..stored.files.size { oldest.push(oldest_backup(stored, oldest, index)) }

  oldest
}

// `earlier` has the answer for each file before this one.
fn oldest_backup(stored: Archive, earlier: [Size?], index: Size) -> Size? {
  proved require earlier.size == index < stored.files.size
  proved require every i in 0..index { is_oldest_backup(stored.files, earlier[i], i) }
  claim is_oldest_backup(stored.files, result, index)

  file = stored.files[index]
  if file.is_backup() {
    return if file.is_sound() { index } else { none }
  }

  backups = links_to(stored, index).filter_map(link => earlier[link])
  backups.min_by(backup => stored.files[backup].header.to)
}

pub spec fn are_oldest_backups(files: [File], oldest: [Size?]) -> Bool {
  oldest.size == files.size and every i in 0..files.size { is_oldest_backup(files, oldest[i], i) }
}

pub spec fn is_oldest_backup(files: [File], oldest: Size?, last: Int) -> Bool {
  (if oldest is some(first) {
    first < files.size and files[first].is_backup() and has_chain(files, [], first, last)
  })
    and every other, file in files {
      if file.is_backup() and has_chain(files, [], other, last) {
        oldest is some(first) and files[first].header.to <= file.header.to
      }
    }
}
