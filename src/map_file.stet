// Looks after the file that --map names. It has to hold the latest survey or else not be there,
// since a stale map would go on calling moments recoverable.
import io
import tasks
import ./report
import ./survey { Survey }

const retry_interval = 5s

// `path` is none if no map was asked for. `top` is the archive's, which the map must stay out of.
pub data Target { path: Path?, top: Path }

pub type MapFile {
  pub readonly target: Target,
  // If the file may not be as it should, this is when to call `retry`.
  pub readonly retry_at: MonotonicTime? = none,
}

// Fails if the first map can't be saved, since a mistyped path is best told at once.
pub fn MapFile.create(target: Target, first: Survey) -> MapFile {
  save(target, first)
  MapFile { target }
}

// Makes the file show `latest`, or takes it away if that's none. Logs what goes wrong.
pub fn MapFile.update(edit self, latest: read Survey?) {
  for complaint in @attempt(latest) { Log.line(complaint) }
}

// It logs nothing, since the update that failed did.
pub fn MapFile.retry(edit self, latest: read Survey?) { _ = @attempt(latest) }

// Takes the file away, and keeps it away until the task is canceled.
pub fn MapFile.withdraw(edit self) {
  @update(none)
  while tasks.sleep(retry_interval) is :woke { @retry(none) }
}

// Takes the file away for good.
pub fn discard(target: Target) {
  if remove(target) is some(complaint) { Log.line(complaint) }
}

// Returns what went wrong. Only a save ends the retries, since removing a map that's out of reach
// just then seems to succeed.
fn MapFile.attempt(edit self, latest: read Survey?) -> List<LogLine> {
  var complaints = List<LogLine>()
  if latest is some(survey) {
    {
      save(@target, survey)
      @retry_at = none
      return []
    } catch e {
      if not tasks.is_canceled() { complaints.push("howfar: can't save the map: {e}") }
    }
  }

  if remove(@target) is some(complaint) { complaints.push(complaint) }
  @retry_at = Clock.monotonic() + retry_interval
  complaints
}

// The map can be made again, so it needn't survive a power cut.
pub fn save(target: Target, survey: Survey) {
  claim before io.save(path, _, _) {
    target.path == path and check_map(path, target.top) returned _
  }

  path = target.path else return
  text = report.full_report(survey)
  check_map(path, target.top)
  io.save(path, text, durable: false)
}

// Returns what went wrong, if anything. It works even once the task has been canceled.
pub fn remove(target: Target) -> LogLine? {
  claim before io.remove(path, _) {
    target.path == path and check_map(path, target.top) returned _
  }

  path = try target.path
  as_cleanup(() => {
    check_map(path, target.top)
    io.remove(path, durable: false)
  }) catch e {
    return "howfar: can't remove the map: {e}"
  }

  none
}

pub type BadMap = in_archive | not_file

pub BadMap is Shown {
  fn text(self) -> LogLine {
    match self {
      :in_archive => "the map can't be inside the archive"
      :not_file => "the map has to be a regular file"
    }
  }
}

// Fails if saving or removing the map would harm the archive at `top`, a link or a device. Where
// a path leads can change while the watcher runs.
pub fn check_map(map: Path, top: Path) {
  claim if succeeds {
    (io.is_within(map, top) returned false or io.is_within(map, top) failed _)
      and any io.stat_no_follow(path) returned status {
        path == map and if status is some(existing) { existing.kind is :file }
      }
  }

  // If the archive's path leads nowhere, the map has to be able to say so. If the map's own path
  // does, the next call fails too.
  is_inside = io.is_within(map, top) catch _ { false }
  if is_inside { fail BadMap.in_archive }
  if io.stat_no_follow(map) is some(existing) and existing.kind is not :file {
    fail BadMap.not_file
  }
}
