// Reads one file of the archive at a time, and tells whether it has settled.
import file_details
import io
import system { FileTime }
import tasks
import ./findings { Finding, Reason, Stray }
import ./header

pub data Source {
  top: Path,
  database: Text,
  // How long a file has to be left alone before it's relied on.
  settle: Duration,
}

// This changes whenever a file does. Unlike `modified`, `changed` can't be set back, as by `cp -p`.
data Stamp { device: Int, inode: Int, size: Int, modified: FileTime, changed: FileTime }

data Seen { stamp: Stamp, since: MonotonicTime }

// If `seen` is none, the file has to be read afresh.
pub type Entry { pub readonly finding: Finding, seen: Seen? }

pub fn Entry.stray(name: Str, reason: Reason) -> Entry {
  Entry { finding: :stray(Stray { name, reason }), seen: none }
}

pub fn Entry.forget_stamp(edit self) { @seen = none }

pub spec fn are_keyed_by_name(entries: Map<Text, Entry>) -> Bool {
  every path, entry in entries { entry.finding.name() == path }
}

data Instant { moment: Moment, monotonic: MonotonicTime }

fn Instant.now() -> Instant {
  Instant { moment: Clock.now(), monotonic: Clock.monotonic() }
}

// A file whose time is in the future waits the whole of `settle`, and no longer.
fn Seen.is_quiet(self, settle: Duration, now: Instant) -> Bool {
  now.moment - @stamp.changed.moment() >= settle or now.monotonic - @since >= settle
}

// It judges every file as of `now`. If it went by when it came to each, a segment could count as
// settled while the one before it didn't.
pub type Reader { source: Source, pub readonly folder: io.Folder, now: Instant }

pub fn Reader.open(source: Source) -> Reader {
  Reader { source, folder: io.Folder.open_to_read(source.top), now: Instant.now() }
}

pub fn Reader.catch_up_with_clock(edit self) { @now = Instant.now() }

pub data Reread { has_new_finding: Bool = false, gone: List<Text> = [] }

// Reads each of `paths` again, and updates its entry. The entry of one that has gone is left alone.
pub fn Reader.reread(self, edit entries: Map<Text, Entry>, paths: Set<Text>) -> Reread {
  proved require are_keyed_by_name(entries)

  claim are_keyed_by_name(entries)

  var outcome = Reread {}
  for path in paths {
    invariant are_keyed_by_name(entries)

    fresh = @read_entry(path, entries.get(path)) catch e { entry_after_failure(path, e) }
    if fresh is some(entry) {
      if entries.get(path)?.finding != entry.finding { outcome.has_new_finding = true }
      entries[path] = entry
    } else {
      outcome.gone.push(path)
    }
  }

  outcome
}

// `known` is what an earlier read of `path` gave.
pub fn Reader.read_entry(self, path: Str, known: read Entry?) -> Entry {
  proved require if known is some(entry) { entry.finding.name() == path }

  claim if succeeds { result.finding.name() == path }

  // A header that has just been read only counts if the file's stamp was still the same afterward.
  claim if succeeds and not result.finding.is_unsettled() {
    after io.File.read_exact(_, _, _) returned _ {
      any stamp_of(_) returned later { result.seen?.stamp == later }
    }
  }

  // The calls below never wait, so without this a signal wouldn't be noticed until a long scan
  // ended.
  if not tasks.yield_now() { fail @folder.error(path, :canceled) }

  file = @folder.open(path)
  stamp = stamp_of(file)
  var seen = Seen { stamp, since: Clock.monotonic() }
  if known is some(entry) and entry.seen is some(earlier) and earlier.stamp == stamp {
    if not entry.finding.is_unsettled() { return entry }
    seen = earlier
  }

  // Where the system can't tell whether there's a writer, the quiet time has to do.
  was_quiet = seen.is_quiet(@source.settle, @now) and @folder.is_open_for_writing(path) != true

  // A file that shrinks meanwhile gets a new stamp, so it counts as unsettled.
  start = file.read_exact(0, min(stamp.size, header.max_bytes)) else []
  is_settled = was_quiet and stamp_of(file) == stamp
  finding = findings.classify(path, start, stamp.size, is_settled, @source.database)
  Entry { finding, seen }
}

fn stamp_of(file: io.File) -> Stamp {
  details = file_details.metadata_of(file)
  Stamp {
    device: details.device,
    inode: details.inode,
    size: details.size,
    modified: details.modified,
    changed: details.changed,
  }
}

// Returns none if there's no file at `path` any more.
pub fn entry_after_failure(path: Str, error: io.Error) -> Entry? {
  reason: Reason = match error.reason {
    :canceled => fail error
    :missing | :not_folder | :is_folder => return none
    :link | :not_file => :not_file
    else => :unreadable(error.reason)
  }

  Entry.stray(path, reason)
}
