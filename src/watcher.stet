// The loop that keeps the map up to date as files land, change and go.
import file_watch { TreeWatch }
import io
import system
import tasks
import unix
import ./catalog { Catalog, is_hidden }
import ./map_file { MapFile }
import ./news
import ./reader { Source }
import ./report
import ./survey { Promise, Survey }

pub data Options { source: Source, promise: Promise, map: Path?, rescan: Duration }

// Changes are gathered for this long, and unsettled files are looked at this often.
const tick = 200ms

// How often to ask whether the time has changed the verdict. A timer for that moment would miss a
// clock that's set, or a machine that sleeps.
const clock_interval = 1s

// How long a print may wait for its reader before the map is taken away.
const max_print_wait = 5s

// How often to try again while the archive can't be watched.
const retry_interval = 5s

type Watcher {
  options: Options,
  catalog: Catalog,
  // This is none while the archive can't be watched.
  tree: TreeWatch?,
  rescan_at: MonotonicTime,
  // Whether a stuck print has held up the watching since the last look.
  is_behind: Bool = false,
  latest: Survey,
  map: MapFile,
  // The survey that the output has described so far.
  told: Survey,
  // If news is being held back, this is when it has to be told.
  tell_at: MonotonicTime? = none,
}

// How much has to be looked at. Each case includes those before it.
type Scope = touched_files | whole_tree | new_watch

// Watches until the task is canceled. Fails if it can't start, or can't print.
pub fn run(options: Options) {
  claim before map_file.save(given, _) {
    given.path == options.map and given.top == options.source.top
  }

  claim before map_file.remove(given) {
    given.path == options.map and given.top == options.source.top
  }

  claim never uses io.write_stdout except [Watcher.print]

  target = map_file.Target { path: options.map, top: options.source.top }
  watch_forever(options, target) catch e {
    map_file.discard(target)

    // Canceling the task also makes its file calls fail, which isn't worth reporting.
    if tasks.is_canceled() { return }
    fail e
  }

  map_file.discard(target)
}

fn watch_forever(options: Options, target: map_file.Target) {
  // The watch begins before the scan, so that no change can fall between the two.
  tree = watch_tree(options.source.top)
  var catalog = Catalog.new(options.source)
  catalog.scan_patiently()
  first = Survey.of(catalog.findings(), options.promise, Clock.now())
  map = MapFile.create(target, first)

  rescan_at = Clock.monotonic() + options.rescan
  var watcher = Watcher { options, catalog, tree, rescan_at, latest: first, map, told: first }
  watcher.print(report.full_report(first))
  loop {
    scope = watcher.wait_for_changes()
    has_changed = watcher.look(scope)

    // A look that was cut short says nothing about the archive.
    if tasks.is_canceled() { return }
    if has_changed {
      watcher.latest = Survey.of(watcher.catalog.findings(), options.promise, Clock.now())
      watcher.map.update(watcher.latest)
    } else if is_due(watcher.map.retry_at) {
      watcher.map.retry(watcher.latest)
    }

    if has_changed or is_due(watcher.tell_at) { watcher.tell() }
  }
}

fn is_due(deadline: MonotonicTime?) -> Bool { deadline is some(time) and Clock.monotonic() >= time }

fn watch_tree(top: Path) -> TreeWatch { file_watch.watch_tree_filtered(top, [], is_skipped) }

fn is_skipped(path: [u8], _is_folder: Bool) -> Bool { is_hidden(system.decode_file_name(path)) }

fn Watcher.wait_for_changes(edit self) -> Scope {
  var scope = Scope.touched_files, deadline = min(@rescan_at, Clock.monotonic() + clock_interval)
  if @is_behind { deadline = Clock.monotonic() }
  if @catalog.has_unsettled() or @tell_at is not none { deadline = Clock.monotonic() + tick }
  while Clock.monotonic() < deadline and not tasks.is_canceled() {
    changes = @next_changes(deadline - Clock.monotonic()) catch _ {
      // The look that follows reports the failure, if it lasts.
      _ = tasks.sleep(tick)
      return :new_watch
    }

    for change in changes {
      if change.kind is :watch_ended {
        scope = :new_watch
      } else if change.is_folder or change.kind is :events_lost | :unreadable {
        if scope is :touched_files { scope = :whole_tree }
      } else {
        @catalog.touch(system.decode_file_name(change.name))
      }
    }

    deadline = min(deadline, Clock.monotonic() + tick)
  }

  if @is_behind or is_due(@rescan_at) { return :new_watch }

  // Before an archive is called stalled, look for segments that Linux hasn't reported.
  is_outdated = @latest.verdict_at(Clock.now()) != @latest.verdict
  if is_outdated and scope is :touched_files { :whole_tree } else { scope }
}

fn Watcher.next_changes(edit self, wait: Duration) -> List<unix.Change> {
  if edit @tree is some(tree) {
    return tasks.limit_waits(wait, () => tree.next_skipping(is_skipped)) else []
  }

  _ = tasks.sleep(wait)
  []
}

// Brings the catalog up to date. Returns whether the survey may have changed.
fn Watcher.look(edit self, scope: Scope) -> Bool {
  @is_behind = false
  if scope is :new_watch { @watch_afresh() }
  {
    if scope is :touched_files { return @catalog.has_unsettled() and @catalog.refresh() }
    @catalog.scan()
  } catch e {
    @catalog.lose_all(e.reason)
    @tree = none
  }

  if @tree is none {
    @rescan_at = Clock.monotonic() + min(retry_interval, @options.rescan)
  } else if scope is :new_watch {
    @rescan_at = Clock.monotonic() + @options.rescan
  }

  true
}

// Linux doesn't say when a disk is mounted in the tree, or when the top's path starts to lead
// somewhere else, and the old watch would miss what happened there.
fn Watcher.watch_afresh(edit self) {
  was_watching = @tree is not none
  @tree = none
  @tree = watch_tree(@options.source.top) catch e {
    if was_watching and not tasks.is_canceled() { Log.line("howfar: can't watch for now: {e}") }
    return
  }
}

// A file that's replaced or moved doesn't count until it has settled again. So bad news waits long
// enough for that, and is dropped if it's no longer true. So does an all-clear, since the file may
// be the one that shows a gap.
fn Watcher.tell(edit self) {
  // News is either printed, or held back with nothing forgotten and its deadline unmoved.
  claim if succeeds {
    update = news.between((old self).told, @latest)
    if @tell_at is some(time) {
      (update.is_bad or @latest.verdict != @told.verdict)
        and identical(@told, old @told)
        and ((old @tell_at) is none or old @tell_at == time)
    } else {
      identical(@told, @latest)
        and (update.lines.is_empty() or io.printed() == news_text(@latest, update).bytes)
    }
  }

  update = news.between(@told, @latest)
  if update.is_bad or @latest.verdict != @told.verdict {
    if @tell_at is none { @tell_at = Clock.monotonic() + @options.source.settle * 2 }
    if not is_due(@tell_at) { return }
  }

  @tell_at = none
  @told = @latest
  if update.lines.is_empty() { return }
  @print(news_text(@latest, update))
}

// Nothing is watched while a print waits for its reader. If that takes long, the map is removed,
// and comes back with the next look.
fn Watcher.print(edit self, text: Str) {
  claim if succeeds { io.printed() == text.bytes }

  (was_stuck, failure) =
    tasks.race(() => withdraw_if_stuck(edit @map), () => failure_to_print(text))
  if failure is some(e) { fail e }
  @is_behind = was_stuck
}

fn failure_to_print(text: Str) -> io.Error? {
  io.write_stdout(text) catch e { return e }
  none
}

// Runs until it's canceled. Returns whether that took so long that it withdrew the map.
fn withdraw_if_stuck(edit map: MapFile) -> Bool {
  if tasks.sleep(max_print_wait) is not :woke { return false }
  map.withdraw()
  true
}

fn news_text(latest: Survey, update: news.News) -> Text {
  report.as_text([report.time_line(latest)] + update.lines)
}
