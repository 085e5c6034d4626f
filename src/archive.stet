// The files that have a header, in the order of the history, and whether each can be relied on.
import ./header { Header, Number, Place }

// Why a file can't be relied on.
pub type Flaw =
  | unsettled
  | wrong_size(actual: Int)
  // Another segment has the same place and a different header, and only one can be right.
  | contradicted

pub data File { name: Text, header: Header, flaw: Flaw? = none }

pub fn File.place(self) -> Place { @header.place }
pub fn File.is_backup(self) -> Bool { @header.kind is :backup }
pub fn File.is_segment(self) -> Bool { @header.kind is :segment }
pub fn File.is_sound(self) -> Bool { @flaw is none }
pub fn File.is_settled(self) -> Bool { @flaw is not some(:unsettled) }
pub fn File.is_sound_segment(self) -> Bool { @is_sound() and @is_segment() }
pub fn File.is_on(self, branches: Set<Number>) -> Bool { branches.has(@place().branch) }

// Whether the files are from two promotions that took the same branch number.
pub fn File.is_rival_of(self, other: File) -> Bool {
  @place().branch == other.place().branch and @header.parent != other.header.parent
}

// Whether it's earlier on the same branch as `later`, or no later than where that began.
pub fn File.comes_before(self, later: File) -> Bool {
  place = @place()
  if place.branch == later.place().branch { return place.number < later.place().number }
  later.header.parent is some(fork) and place.branch <= fork.branch and place.number <= fork.number
}

// Returns the file with the highest number on each branch.
pub fn newest_by_branch(take files: List<File>) -> List<File> {
  files.sort_by(file => (file.place().branch, -file.place().number))
  files.dedup_by(file => file.place().branch)
  files
}

pub type Archive { pub readonly files: List<File> }
  // So every file comes after those that a restore applies before it.
  claim every later in 0..@files.size {
    every earlier in 0..later { is_in_order(@files[earlier], @files[later]) }
  }
  // No two segments that are relied on contradict each other.
  claim every a in @files {
    every b in @files { not contradicts(a, b) }
  }

pub spec fn is_in_order(a: File, b: File) -> Bool {
  if a.place() == b.place() { a.is_backup() or b.is_segment() } else { a.place() < b.place() }
}

pub spec fn contradicts(a: File, b: File) -> Bool {
  a.is_sound_segment() and b.is_sound_segment() and a.place() == b.place() and a.header != b.header
}

pub fn Archive.of(given: [File]) -> Archive {
  // A file is relied on exactly if it was found sound and nothing contradicts it.
  claim every file in result.files {
    if file.is_sound() {
      given.has(file) and not given.any(other => contradicts(file, other))
    }
  }

  claim every file in given {
    if given.any(other => contradicts(file, other)) {
      result.files.has(File { ..file, flaw: :contradicted })
    } else {
      result.files.has(file)
    }
  }

  claim every file in result.files {
    any original in given {
      original.name == file.name and original.header == file.header
    }
  }

  claim if given.all_distinct(file => file.name) { result.files.all_distinct(file => file.name) }

  disputed = disputed_places(given)
  var files = given.map(file => {
    is_disputed = file.is_sound_segment() and disputed.has(file.place())
    if is_disputed { File { ..file, flaw: :contradicted } } else { file }
  })

  files.sort_by(file => (file.place(), file.is_segment(), file.name[..]))
  Archive { files }
}

fn disputed_places(files: [File]) -> Set<Place> {
  claim every a in files {
    every b in files {
      if contradicts(a, b) { result.has(a.place()) }
    }
  }

  claim every file in files {
    if file.is_sound_segment() and result.has(file.place()) {
      files.any(other => contradicts(file, other))
    }
  }

  var first_headers = Map<Place, Header>(), disputed = Set<Place>()
  for at, file in files {
    invariant every seen in files[..at] {
      if seen.is_sound_segment() {
        disputed.has(seen.place()) or first_headers.get(seen.place()) == seen.header
      }
    }

    invariant every place, first in first_headers {
      files.any(seen => seen.is_sound_segment() and seen.place() == place and seen.header == first)
    }

    if not file.is_sound_segment() { continue }
    if first_headers.get_or_insert(file.place(), file.header) != file.header {
      disputed.add(file.place())
    }
  }

  disputed
}

// Returns the same archive with only some of its files. Each keeps its flaw, even if the file that
// contradicts it is left out.
pub fn Archive.only(self, is_wanted: fn(File) -> Bool) -> Archive {
  claim every file in result.files { @files.has(file) and is_wanted(file) }
  claim every file in @files {
    if is_wanted(file) { result.files.has(file) }
  }

  var files = List<File>()
  for at, file in @files {
    invariant every kept in files {
      is_wanted(kept) and any i in 0..at { @files[i] == kept }
    }

    invariant every later in 0..files.size {
      every earlier in 0..later { is_in_order(files[earlier], files[later]) }
    }

    if is_wanted(file) { files.push(file) }
  }

  Archive { files }
}

// Returns the range of indexes of the files at a place. If there are none, it's empty, and lies
// where they would go.
pub fn Archive.range_at(self, place: Place) -> (Size, Size) {
  claim result.0 <= result.1 <= @files.size
  claim every i, file in @files { (file.place() < place) == (i < result.0) }
  claim every i, file in @files { (file.place() <= place) == (i < result.1) }

  (
    @files.partition_point(file => file.place() < place),
    @files.partition_point(file => file.place() <= place),
  )
}

pub fn Archive.files_at(self, place: Place) -> [File] {
  (start, end) = @range_at(place)
  @files[start..end]
}

pub fn Archive.has_sound_segment(self, place: Place) -> Bool {
  claim result == has_sound_segment_at(@files, place)

  @files_at(place).last_where(file => file.is_sound_segment()) is not none
}

pub spec fn has_sound_segment_at(files: [File], place: Place) -> Bool {
  any file in files { file.is_sound_segment() and file.place() == place }
}

pub fn indexes(start: Size, end: Size) -> List<Size> {
  claim every i in result { start <= i < end }
  claim every i in start..end { result.has(i) }

  List.filled_by(end - start, i => start + i)
}
