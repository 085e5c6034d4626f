// Keeps track of what's in the archive's folder, and of which files have settled.
import io
import system
import tasks
import ./archive
import ./findings { Finding }
import ./reader { Entry, Reader, Source, are_keyed_by_name, entry_after_failure }

pub type Catalog {
  pub readonly source: Source,
  // The keys are paths below the top.
  entries: Map<Text, Entry> = Map(),
  // The paths that have been touched or haven't settled, and so need another look.
  unsettled: Set<Text> = Set(),
}
  claim are_keyed_by_name(@entries)

pub fn Catalog.new(source: Source) -> Catalog { Catalog { source } }

pub fn Catalog.findings(self) -> List<Finding> {
  // So removing a file by its name removes no other.
  claim findings.have_distinct_names(result)

  @entries.map((_, entry) => entry.finding)
}

pub fn Catalog.has_unsettled(self) -> Bool { not @unsettled.is_empty() }

// A name with a dot is a transfer's temporary file or a snapshot, and only root can read
// lost+found.
pub fn is_hidden(path: Str) -> Bool {
  path.split('/').any(name => name.starts_with(".") or name == "lost+found")
}

// Looks at the whole tree. Fails only if the top can't be listed, or the task is canceled.
pub fn Catalog.scan(edit self) {
  var reader = Reader.open(@source)
  var entries = @new_entries(reader, Map())

  // That walk may have taken long enough for more files to settle. One that has gone stays, since
  // the next walk would miss it if it were moved again.
  reader.catch_up_with_clock()
  unsettled = unsettled_paths(entries)
  _ = reader.reread(edit entries, unsettled)

  @add_missed_files(reader, edit entries)
  @replace_entries(entries)
}

// A walk isn't a snapshot, so this adds to its `entries` what it may have missed.
fn Catalog.add_missed_files(self, reader: Reader, edit entries: Map<Text, Entry>) {
  proved require are_keyed_by_name(entries)

  claim are_keyed_by_name(entries)

  // Without a file that was moved meanwhile, those that it depends on would look unneeded.
  late = @new_entries(reader, entries)
  if late.is_empty() { return }
  add_all(edit entries, late)

  // That walk can also find a segment that lands meanwhile, and miss the one before. The last walk
  // takes only such files, or it could leave a gap of its own.
  newest = archive.newest_by_branch(findings.files_among(late.map((_, entry) => entry.finding)))
  var skipped = @new_entries(reader, entries)
  skipped.retain((_, entry) => {
    entry.finding is :file(file) and newest.any(later => file.comes_before(later))
  })

  add_all(edit entries, skipped)
}

fn add_all(edit entries: Map<Text, Entry>, others: Map<Text, Entry>) {
  proved require are_keyed_by_name(entries) and are_keyed_by_name(others)

  claim are_keyed_by_name(entries)

  for path, entry in others { entries[path] = entry }
}

// Walks the tree, and reads each file that isn't in `known`.
fn Catalog.new_entries(self, reader: Reader, known: Map<Text, Entry>) -> Map<Text, Entry> {
  claim if succeeds { are_keyed_by_name(result) }

  // `Folder.walk` would give up on a whole folder because of one entry that it couldn't look at.
  var entries = Map<Text, Entry>(), pending = list_paths(reader.folder, "")
  while pending.pop() is some(path) {
    invariant are_keyed_by_name(entries)

    if known.has(path) { continue }
    entry = @visit(reader, path, edit pending) catch e { entry_after_failure(path, e) }
    if entry is some(present) { entries[path] = present }
  }

  entries
}

// Returns a file's entry, or adds what's in a folder to `pending`.
fn Catalog.visit(self, reader: Reader, path: Str, edit pending: List<Text>) -> Entry? {
  claim if succeeds and result is some(entry) { entry.finding.name() == path }

  reader.read_entry(path, @entries.get(path)) catch e {
    if e.reason is not :is_folder { fail e }
    pending.append(list_paths(reader.folder, path))
    return none
  }
}

fn list_paths(folder: io.Folder, path: Str) -> List<Text> {
  prefix = if path.is_empty() { "" } else { "{path}/" }
  folder.list_names(path).filter(name => not is_hidden(name)).map(name => "{prefix}{name}")
}

// Scans, and gives the files that have only just landed one chance to settle.
pub fn Catalog.scan_patiently(edit self) {
  @scan()
  if @has_unsettled() and tasks.sleep(@source.settle) is :woke { @scan() }
}

// Forgets every file, after the top has failed with `error`.
pub fn Catalog.lose_all(edit self, error: system.FsError) {
  @replace_entries(Map.of_pairs([(".", Entry.stray(".", :unreadable(error)))]))
}

fn Catalog.replace_entries(edit self, take entries: Map<Text, Entry>) {
  proved require are_keyed_by_name(entries)

  @unsettled = unsettled_paths(entries)
  @entries = entries
}

fn unsettled_paths(entries: Map<Text, Entry>) -> Set<Text> {
  var paths = Set<Text>()
  for path, entry in entries {
    if entry.finding.is_unsettled() { paths.add(path) }
  }

  paths
}

// Notes that something has happened to a file, so that the next scan or refresh reads it afresh.
// Two changes within one tick of the disk's clock can leave the same stamp.
pub fn Catalog.touch(edit self, path: Str) {
  if edit @entries.get(path) is some(known) { known.forget_stamp() }
  @unsettled.add(path)
}

// Looks again at the unsettled files. Returns whether any finding changed.
pub fn Catalog.refresh(edit self) -> Bool {
  outcome = Reader.open(@source).reread(edit @entries, @unsettled)
  has_lost_file = outcome.gone.any(path => @entries.has(path))
  for path in outcome.gone { _ = @entries.swap_remove(path) }

  @unsettled.retain(path => @entries.get(path) is some(entry) and entry.finding.is_unsettled())
  outcome.has_new_finding or has_lost_file
}
