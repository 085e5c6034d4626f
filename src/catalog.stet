// Keeps track of what's in the archive's folder, and of which files have settled.
import file_details
import io
import system { FileTime }
import tasks
import ./archive { File }
import ./findings { Finding, Reason, Stray }
import ./header

pub data Source {
  top: Path,
  database: Text,
  // How long a file has to be left alone before it's relied on.
  settle: Duration,
}

// This changes whenever a file does. Unlike `modified`, `changed` can't be set back, as by `cp -p`.
data Stamp { device: Int, inode: Int, size: Int, modified: FileTime, changed: FileTime }

// If `seen` is none, the file has to be read afresh.
data Entry { finding: Finding, seen: Seen? }
data Seen { stamp: Stamp, since: MonotonicTime }

// A look judges every file as of one of these. If it went by when it came to each, a segment could
// count as settled while the one before it didn't.
data Instant { moment: Moment, monotonic: MonotonicTime }

fn Instant.now() -> Instant {
  Instant { moment: Clock.now(), monotonic: Clock.monotonic() }
}

// A file whose time is in the future waits the whole of `settle`, and no longer.
fn Seen.is_quiet(self, settle: Duration, now: Instant) -> Bool {
  now.moment - @stamp.changed.moment() >= settle or now.monotonic - @since >= settle
}

pub type Catalog {
  pub readonly source: Source,
  // The keys are paths below the top.
  entries: Map<Text, Entry> = Map(),
  // The paths that have been touched or haven't settled, and so need another look.
  unsettled: Set<Text> = Set(),
}
  claim are_keyed_by_name(@entries)

spec fn are_keyed_by_name(entries: Map<Text, Entry>) -> Bool {
  every path, entry in entries { entry.finding.name() == path }
}

pub fn Catalog.new(source: Source) -> Catalog { Catalog { source } }

pub fn Catalog.findings(self) -> List<Finding> {
  // So removing a file by its name removes no other.
  claim findings.have_distinct_names(result)

  @entries.map((_, entry) => entry.finding)
}

pub fn Catalog.has_unsettled(self) -> Bool { not @unsettled.is_empty() }

// A name with a dot is a transfer's temporary file or a snapshot, and only root can read
// lost+found.
pub fn is_hidden(path: Str) -> Bool {
  path.split('/').any(name => name.starts_with(".") or name == "lost+found")
}

// Looks at the whole tree. Fails only if the top can't be listed, or the task is canceled.
pub fn Catalog.scan(edit self) {
  folder = io.Folder.open_to_read(@source.top)
  var entries = @new_entries(folder, Map(), Instant.now())

  // That walk may have taken long enough for more files to settle.
  now = Instant.now()
  @judge_again(folder, edit entries, now)

  // A walk can miss what's moved meanwhile, and then the files that it depends on would look
  // unneeded. The second walk only opens the names that are new.
  late = @new_entries(folder, entries, now)
  add_all(edit entries, late)

  // A walk can also find a segment that lands meanwhile, and miss the one before. The third takes
  // only such files, or it could leave a gap of its own.
  if not late.is_empty() {
    newest = newest_by_branch(late)
    var skipped = @new_entries(folder, entries, now)
    skipped.retain((_, entry) => {
      entry.finding is :file(file) and newest.any(later => comes_before(file, later))
    })

    add_all(edit entries, skipped)
  }

  @replace_entries(entries)
}

// A file that has gone stays, since the next walk would miss it if it were moved again.
fn Catalog.judge_again(self, folder: io.Folder, edit entries: Map<Text, Entry>, now: Instant) {
  proved require are_keyed_by_name(entries)

  claim are_keyed_by_name(entries)

  for path, edit entry in entries {
    if not entry.finding.is_unsettled() { continue }
    fresh = @reread(folder, path, entry, now) else continue
    entry = fresh
  }
}

fn add_all(edit entries: Map<Text, Entry>, others: Map<Text, Entry>) {
  proved require are_keyed_by_name(entries) and are_keyed_by_name(others)

  claim are_keyed_by_name(entries)

  for path, entry in others { entries[path] = entry }
}

// Walks the tree, and reads each file that isn't in `known`.
fn Catalog.new_entries(
  self,
  folder: io.Folder,
  known: Map<Text, Entry>,
  now: Instant,
) -> Map<Text, Entry> {
  claim if succeeds { are_keyed_by_name(result) }

  // `Folder.walk` would give up on a whole folder because of one entry that it couldn't look at.
  var entries = Map<Text, Entry>(), pending = list_paths(folder, "")
  while pending.pop() is some(path) {
    invariant are_keyed_by_name(entries)

    if known.has(path) { continue }
    entry = @visit(folder, path, now, edit pending) catch e { entry_after_failure(path, e) }
    if entry is some(found) { entries[path] = found }
  }

  entries
}

fn newest_by_branch(entries: Map<Text, Entry>) -> List<File> {
  var files = findings.files_among(entries.map((_, entry) => entry.finding))
  files.sort_by(file => (file.place().branch, -file.place().number))
  files.dedup_by(file => file.place().branch)
  files
}

// Whether `file` is earlier on the same branch as `later`, or no later than where that began.
fn comes_before(file: File, later: File) -> Bool {
  place = file.place()
  if place.branch == later.place().branch { return place.number < later.place().number }
  later.header.parent is some(fork) and place.branch <= fork.branch and place.number <= fork.number
}

// Scans, and gives the files that have only just landed one chance to settle.
pub fn Catalog.scan_patiently(edit self) {
  @scan()
  if @has_unsettled() and tasks.sleep(@source.settle) is :woke { @scan() }
}

// Forgets every file, after the top has failed with `error`.
pub fn Catalog.lose_all(edit self, error: system.FsError) {
  entry = Entry { finding: :stray(Stray { name: ".", reason: :unreadable(error) }), seen: none }
  @replace_entries(Map.of_pairs([(".", entry)]))
}

fn Catalog.replace_entries(edit self, take entries: Map<Text, Entry>) {
  proved require are_keyed_by_name(entries)

  @unsettled.clear()
  for path, entry in entries {
    if entry.finding.is_unsettled() { @unsettled.add(path) }
  }

  @entries = entries
}

// Notes that something has happened to a file, so that the next scan or refresh reads it afresh.
// Two changes within one tick of the disk's clock can leave the same stamp.
pub fn Catalog.touch(edit self, path: Str) {
  if edit @entries.get(path) is some(known) { known.seen = none }
  @unsettled.add(path)
}

// Looks again at the unsettled files. Returns whether any finding changed.
pub fn Catalog.refresh(edit self) -> Bool {
  folder = io.Folder.open_to_read(@source.top)
  now = Instant.now()
  var has_changed = false
  for path in replace(edit @unsettled, Set()) {
    entry = @reread(folder, path, @entries.get(path), now)
    if entry?.finding != @entries.get(path)?.finding { has_changed = true }

    if entry is some(found) {
      if found.finding.is_unsettled() { @unsettled.add(path) }
      @entries[path] = found
    } else {
      _ = @entries.swap_remove(path)
    }
  }

  has_changed
}

fn Catalog.reread(self, folder: io.Folder, path: Str, known: read Entry?, now: Instant) -> Entry? {
  proved require if known is some(entry) { entry.finding.name() == path }

  claim if succeeds and result is some(entry) { entry.finding.name() == path }

  read_entry(@source, folder, path, known, now) catch e { return entry_after_failure(path, e) }
}

// Returns a file's entry, or adds what's in a folder to `pending`.
fn Catalog.visit(
  self,
  folder: io.Folder,
  path: Str,
  now: Instant,
  edit pending: List<Text>,
) -> Entry? {
  claim if succeeds and result is some(entry) { entry.finding.name() == path }

  read_entry(@source, folder, path, @entries.get(path), now) catch e {
    if e.reason is not :is_folder { fail e }
    pending.append(list_paths(folder, path))
    return none
  }
}

fn list_paths(folder: io.Folder, path: Str) -> List<Text> {
  prefix = if path.is_empty() { "" } else { "{path}/" }
  folder.list_names(path).filter(name => not is_hidden(name)).map(name => "{prefix}{name}")
}

fn read_entry(
  source: Source,
  folder: io.Folder,
  path: Str,
  known: read Entry?,
  now: Instant,
) -> Entry {
  proved require if known is some(entry) { entry.finding.name() == path }

  claim if succeeds { result.finding.name() == path }

  // A header that has just been read only counts if the file's stamp was still the same afterward.
  claim if succeeds and not result.finding.is_unsettled() {
    after io.File.read_exact(_, _, _) returned _ {
      any stamp_of(_) returned later { result.seen?.stamp == later }
    }
  }

  // The calls below never wait, so without this a signal wouldn't be noticed until a long scan
  // ended.
  if not tasks.yield_now() { fail folder.error(path, :canceled) }

  file = folder.open(path)
  stamp = stamp_of(file)
  var seen = Seen { stamp, since: Clock.monotonic() }
  if known is some(entry) and entry.seen is some(earlier) and earlier.stamp == stamp {
    if not entry.finding.is_unsettled() { return entry }
    seen = earlier
  }

  // Where the system can't tell whether there's a writer, the quiet time has to do.
  was_quiet = seen.is_quiet(source.settle, now) and folder.is_open_for_writing(path) != true

  // A file that shrinks meanwhile gets a new stamp, so it counts as unsettled.
  start = file.read_exact(0, min(stamp.size, header.max_bytes)) else []
  is_settled = was_quiet and stamp_of(file) == stamp
  finding = findings.classify(path, start, stamp.size, is_settled, source.database)
  Entry { finding, seen }
}

fn stamp_of(file: io.File) -> Stamp {
  details = file_details.metadata_of(file)
  Stamp {
    device: details.device,
    inode: details.inode,
    size: details.size,
    modified: details.modified,
    changed: details.changed,
  }
}

// Returns none if there's no file at `path` any more.
fn entry_after_failure(path: Str, error: io.Error) -> Entry? {
  reason: Reason = match error.reason {
    :canceled => fail error
    :missing | :not_folder | :is_folder => return none
    :link | :not_file => :not_file
    else => :unreadable(error.reason)
  }

  Entry { finding: :stray(Stray { name: path, reason }), seen: none }
}
