// The loop that keeps the map up to date as files land, change and go.
import file_watch { TreeWatch }
import io
import system
import tasks
import unix
import ./catalog { Catalog }
import ./news
import ./reader { Source }
import ./report
import ./survey { Promise, Survey }

pub data Options { source: Source, promise: Promise, map: Path?, rescan: Duration }

// Changes are gathered for this long, and unsettled files are looked at this often.
const tick = 200ms

// How often to ask whether the time has changed the verdict. A timer for that moment would miss a
// clock that's set, or a machine that sleeps.
const clock_interval = 1s

// How long a print may wait for its reader before the map is taken away.
const max_print_wait = 5s

// How often to try again while the archive can't be watched, or the map can't be written.
const retry_interval = 5s

type Watcher {
  options: Options,
  found: Catalog,
  // This is none while the archive can't be watched.
  tree: TreeWatch?,
  rescan_at: MonotonicTime,
  latest: Survey,
  // The survey that the output has described so far.
  told: Survey,
  // If news is being held back, this is when it has to be told.
  tell_at: MonotonicTime? = none,
  // If the map couldn't be saved, this is when to try again.
  save_at: MonotonicTime? = none,
}

// How much has to be looked at. Each case includes those before it.
type Scope = touched_files | whole_tree | new_watch

// Watches until the task is canceled. Fails if it can't start, or can't print.
pub fn run(options: Options) {
  claim before save_map(given, _) { given == options }
  claim before remove_map(given, _) { given == options }
  claim never uses io.write_stdout except [Watcher.print]

  watch_forever(options) catch e {
    remove_map(options)

    // Canceling the task also makes its file calls fail, which isn't worth reporting.
    if tasks.is_canceled() { return }
    fail e
  }

  remove_map(options)
}

fn watch_forever(options: Options) {
  // The watch begins before the scan, so that no change can fall between the two.
  tree = watch_tree(options.source.top)
  var found = Catalog.new(options.source)
  found.scan_patiently()
  first = Survey.of(found.findings(), options.promise, Clock.now())
  save_map(options, first)

  rescan_at = Clock.monotonic() + options.rescan
  var watcher = Watcher { options, found, tree, rescan_at, latest: first, told: first }
  watcher.print(report.full_report(first))
  loop {
    scope = watcher.wait_for_changes()
    has_changed = watcher.look(scope)

    // A look that was cut short says nothing about the archive.
    if tasks.is_canceled() { return }
    if has_changed {
      watcher.latest = Survey.of(watcher.found.findings(), options.promise, Clock.now())
    }

    if has_changed or watcher.is_save_due() { watcher.update_map(is_retry: not has_changed) }
    if has_changed or watcher.is_news_overdue() { watcher.tell() }
  }
}

fn watch_tree(top: Path) -> TreeWatch { file_watch.watch_tree_filtered(top, [], is_skipped) }

fn is_skipped(path: [u8], _is_folder: Bool) -> Bool {
  catalog.is_hidden(system.decode_file_name(path))
}

fn Watcher.wait_for_changes(edit self) -> Scope {
  var scope = Scope.touched_files, deadline = min(@rescan_at, Clock.monotonic() + clock_interval)
  if @found.has_unsettled() or @tell_at is not none { deadline = Clock.monotonic() + tick }
  while Clock.monotonic() < deadline and not tasks.is_canceled() {
    changes = @next_changes(deadline - Clock.monotonic()) catch _ {
      // The look that follows reports the failure, if it lasts.
      _ = tasks.sleep(tick)
      return :new_watch
    }

    for change in changes {
      if change.kind is :watch_ended {
        scope = :new_watch
      } else if change.is_folder or change.kind is :events_lost | :unreadable {
        if scope is :touched_files { scope = :whole_tree }
      } else {
        @found.touch(system.decode_file_name(change.name))
      }
    }

    deadline = min(deadline, Clock.monotonic() + tick)
  }

  if Clock.monotonic() >= @rescan_at { return :new_watch }

  // Before an archive is called stalled, look for segments that Linux hasn't reported.
  is_outdated = @latest.verdict_at(Clock.now()) != @latest.verdict
  if is_outdated and scope is :touched_files { :whole_tree } else { scope }
}

fn Watcher.next_changes(edit self, wait: Duration) -> List<unix.Change> {
  if edit @tree is some(tree) {
    return tasks.limit_waits(wait, () => tree.next_skipping(is_skipped)) else []
  }

  _ = tasks.sleep(wait)
  []
}

// Brings the catalog up to date. Returns whether the survey may have changed.
fn Watcher.look(edit self, scope: Scope) -> Bool {
  if scope is :new_watch { @watch_afresh() }
  {
    if scope is :touched_files { return @found.has_unsettled() and @found.refresh() }
    @found.scan()
  } catch e {
    @found.lose_all(e.reason)
    @tree = none
  }

  if @tree is none {
    @rescan_at = Clock.monotonic() + min(retry_interval, @options.rescan)
  } else if scope is :new_watch {
    @rescan_at = Clock.monotonic() + @options.rescan
  }

  true
}

// Linux doesn't say when a disk is mounted in the tree, or when the top's path starts to lead
// somewhere else, and the old watch would miss what happened there.
fn Watcher.watch_afresh(edit self) {
  was_watching = @tree is not none
  @tree = none
  @tree = watch_tree(@options.source.top) catch e {
    if was_watching and not tasks.is_canceled() { Log.line("howfar: can't watch for now: {e}") }
    return
  }
}

// A retry logs nothing, since the first failure did.
fn Watcher.update_map(edit self, is_retry: Bool) {
  @save_at = none
  save_map(@options, @latest) catch e {
    if not is_retry and not tasks.is_canceled() { Log.line("howfar: can't save the map: {e}") }

    // A full disk mustn't stop the warnings, or leave a map that promises too much.
    remove_map(@options, is_retry)
    @save_at = Clock.monotonic() + retry_interval
  }
}

fn Watcher.is_save_due(self) -> Bool { @save_at is some(time) and Clock.monotonic() >= time }

fn Watcher.is_news_overdue(self) -> Bool { @tell_at is some(time) and Clock.monotonic() >= time }

// A file that's replaced or moved doesn't count until it has settled again. So bad news waits long
// enough for that, and is dropped if it's no longer true. So does an all-clear, since the file may
// be the one that shows a gap.
fn Watcher.tell(edit self) {
  // News is either printed, or held back with nothing forgotten and its deadline unmoved.
  claim if succeeds {
    update = news.between((old self).told, @latest)
    if @tell_at is some(time) {
      (update.is_bad or @latest.verdict != @told.verdict)
        and identical(@told, old @told)
        and ((old @tell_at) is none or old @tell_at == time)
    } else {
      identical(@told, @latest)
        and (update.lines.is_empty() or io.printed() == news_text(@latest, update).bytes)
    }
  }

  update = news.between(@told, @latest)
  if update.is_bad or @latest.verdict != @told.verdict {
    if @tell_at is none { @tell_at = Clock.monotonic() + @options.source.settle * 2 }
    if not @is_news_overdue() { return }
  }

  @tell_at = none
  @told = @latest
  if update.lines.is_empty() { return }
  @print(news_text(@latest, update))
}

// Nothing is watched while a print waits for its reader. If that takes long, the map is removed,
// and comes back with the next look.
fn Watcher.print(edit self, text: Str) {
  claim if succeeds { io.printed() == text.bytes }

  (failure, was_stuck) = tasks.race(() => failure_to_print(text), () => remove_map_later(@options))
  if failure is some(e) { fail e }
  if was_stuck { @rescan_at = Clock.monotonic() }
}

fn failure_to_print(text: Str) -> io.Error? {
  io.write_stdout(text) catch e { return e }
  none
}

// Runs until it's canceled. Returns whether it got as far as removing the map.
fn remove_map_later(options: Options) -> Bool {
  if tasks.sleep(max_print_wait) is not :woke { return false }
  remove_map(options)

  // The map may have been out of reach just then.
  while tasks.sleep(retry_interval) is :woke { remove_map(options, is_retry: true) }
  true
}

fn news_text(latest: Survey, update: news.News) -> Text {
  report.as_text([report.time_line(latest)] + update.lines)
}

pub type BadMap = in_archive | not_file

pub BadMap is Shown {
  fn text(self) -> LogLine {
    match self {
      :in_archive => "the map can't be inside the archive"
      :not_file => "the map has to be a regular file"
    }
  }
}

// Fails if saving or removing the map would harm the archive at `top`, a link or a device. Where
// a path leads can change while the watcher runs.
pub fn check_map(map: Path, top: Path) {
  claim if succeeds {
    (io.is_within(map, top) returned false or io.is_within(map, top) failed _)
      and any io.stat_no_follow(path) returned found {
        path == map and if found is some(existing) { existing.kind is :file }
      }
  }

  // If the archive's path leads nowhere, the map has to be able to say so. If the map's own path
  // does, the next call fails too.
  is_inside = io.is_within(map, top) catch _ { false }
  if is_inside { fail BadMap.in_archive }
  if io.stat_no_follow(map) is some(existing) and existing.kind is not :file {
    fail BadMap.not_file
  }
}

// The map can be made again, so it needn't survive a power cut.
fn save_map(options: Options, found: Survey) {
  claim before io.save(path, _, _) {
    options.map == path and check_map(path, options.source.top) returned _
  }

  path = options.map else return
  text = report.full_report(found)
  check_map(path, options.source.top)
  io.save(path, text, durable: false)
}

// A map that nobody keeps up to date would go on calling moments recoverable.
fn remove_map(options: Options, is_retry: Bool = false) {
  claim before io.remove(path, _) {
    options.map == path and check_map(path, options.source.top) returned _
  }

  path = options.map else return
  as_cleanup(() => {
    {
      check_map(path, options.source.top)
      io.remove(path, durable: false)
    } catch e {
      if not is_retry { Log.line("howfar: can't remove the map: {e}") }
    }
  })
}
