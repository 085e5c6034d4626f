// howfar watch|report|unneeded|plan ARCHIVE --database NAME --keep DURATION
//
// Exits with 1 if the promise is broken or there's no plan, and 2 if the command couldn't do its
// job.
import cli
import io
import sockets
import system
import ./catalog { Catalog }
import ./header { Number }
import ./history { History }
import ./map_file
import ./planning { Goal }
import ./reader { Source }
import ./report
import ./survey { Period, Promise, Survey }
import ./tips
import ./watcher

// All that the program ever writes or removes is its map. Those two functions claim that they
// check it first.
claim never uses files except [files.read, io.save, io.remove]
claim never uses programs
claim never uses io.save except [map_file.save]
claim never uses io.remove except [map_file.remove]
claim never uses map_file.save except [watcher.run]
claim never uses map_file.remove except [watcher.run]

// Maps the moments that a folder of database backups and change segments can restore.
data Options {
  database: Text,        // the database's name in the files' headers
  keep: Period,          // the promised recovery period, such as 7d
  max_lag: Period?,      // how old the newest recoverable moment may be (default: as --keep)
  settle: Period = 2s,   // how long a file has to be left alone before it counts
  drills: List<Number>,  // a branch that was only a restore drill, and so is never the current one
  command: Command,
}

type Command =
  | watch(archive: cli.File, Watching)  // print the map, and then each change to it
  | report(archive: cli.File)  // print the map once, and exit with 1 if the promise is broken
  | unneeded(archive: cli.File, Listing)  // print the paths of the files that can be removed
  // print the paths of the files that restore a moment, in order
  | plan(archive: cli.File, Request)

data Watching {
  map: cli.File?,         // keep the whole map in this file while watching
  rescan: Interval = 5m,  // how often to look at every file, for changes that Linux doesn't report
}

Watching is cli.Cli { map as "--map FILE", rescan as "--rescan DURATION" }
type Interval = Duration where it > 0s

data Listing {
  null: Bool,  // end each path with a NUL, for xargs -0
}

Listing is cli.Cli { null as "-0 --null" }

data Request {
  to: Goal,         // a time as in the headers, or tip
  branch: Number?,  // the branch whose history to restore (default: the current one)
  null: Bool,       // end each path with a NUL, for xargs -0
}

Request is cli.Cli {
  to as "--to MOMENT", branch as "--branch N", null as "-0 --null"
}

// Whether it names both a branch and a time, so that no newer file could change what it means.
fn Request.is_exact(self) -> Bool { @branch is not none and @to is not :tip }

Options is cli.Cli {
  database as "--database NAME"
  keep as "--keep DURATION"
  max_lag as "--max-lag DURATION"
  settle as "--settle DURATION"
  drills as "--drill N"
  command as "COMMAND"
}

fn Options.source(self, archive: cli.File) -> Source {
  Source { top: archive.path(), database: @database, settle: @settle }
}

fn survey_once(source: Source, promise: Promise) -> Survey {
  claim if succeeds {
    result.promise == promise and result.stored.files.all_distinct(file => file.name)
  }

  var found = Catalog.new(source)
  found.scan_patiently()
  Survey.of(found.findings(), promise, Clock.now())
}

fn path_of(top: Str, name: Str) -> Text { "{top.trim_suffix("/")}/{name}" }

// A reader would take each half of a path with a newline for a file.
fn would_split(paths: [Text], null: Bool) -> Bool {
  not null and paths.any(path => path.contains("\n"))
}

fn refuse_newline() -> u8 {
  io.report(2, "howfar: a path has a newline in it, so use --null")
}

fn print_paths(paths: [Text], null: Bool) {
  ending = if null { "\0" } else { "\n" }
  io.with_stdout(add => for path in paths { add(system.raw_name_bytes(path + ending)) })
}

fn unneeded_paths(found: Survey, top: Str) -> List<Text> {
  claim result.size == found.unneeded.size
  claim every at, index in found.unneeded {
    result[at] == top.trim_suffix("/") + "/" + found.stored.files[index].name
  }

  found.unneeded_names().map(name => path_of(top, name))
}

fn print_unneeded(found: Survey, top: Str, listing: Listing) -> u8 {
  claim if succeeds {
    ending = if listing.null { "\0" } else { "\n" }
    if result == 0 {
      io.printed()
        == unneeded_paths(found, top).flat_map(path => system.raw_name_bytes(path + ending))
    } else {
      io.printed() == []
    }
  }

  // It refuses only if something is unreadable, or if a path would be taken for two.
  claim if succeeds {
    (result != 0)
      == (survey.hides_files(found.strays)
        or (not listing.null and unneeded_paths(found, top).any(path => path.contains("\n"))))
  }

  if survey.hides_files(found.strays) {
    return io.report(2, "howfar: part of the archive can't be read, so nothing is safe to remove")
  }

  paths = unneeded_paths(found, top)
  if would_split(paths, listing.null) { return refuse_newline() }
  print_paths(paths, listing.null)
  0
}

fn plan(found: Survey, top: Str, request: Request) -> u8 {
  // It uses the history that was asked for, and doesn't guess while something is unreadable.
  claim before plan_in(_, line, _, asked) {
    asked == request
      and (if request.branch is some(branch) {
        line.branch == branch
      } else {
        survey.is_current_branch(found.stored.files, found.promise.drills, line.branch)
      })
      and if survey.hides_files(found.strays) {
        request.branch is not none and request.to is not :tip
      }
  }

  claim before plan_in(_, line, _, _) {
    any History.of(whole, branch_tips, _) returned made {
      made == line and whole == found.stored and branch_tips == found.tips
    }
  }

  // Those are the only reasons not to look for a plan.
  claim if plan_in never called {
    io.printed() == []
      and succeeds
      and if survey.hides_files(found.strays) and (request.branch is none or request.to is :tip) {
        result == 2
      } else if request.branch is some(branch) {
        result == 2 and every file in found.stored.files { not tips.is_settled_on(file, branch) }
      } else {
        result == 1 and survey.has_only_drills(found.stored.files, found.promise.drills)
      }
  }

  if survey.hides_files(found.strays) and not request.is_exact() {
    return io.report(
      2,
      "howfar: part of the archive can't be read, and may hide a newer branch or tip, so give both --branch and a time",
    )
  }

  branch = request.branch else found.current?.branch else {
    reason = if found.verdict is :only_drills {
      "howfar: every branch is a drill, so choose one with --branch"
    } else {
      "howfar: nothing can be restored, since no backup or segment has settled"
    }

    explain(found, request, [reason])
    return 1
  }

  tip = tips.tip_of(found.tips, branch)
    else return io.report(2, "howfar: branch {branch} has no settled file")
  plan_in(found, History.of(found.stored, found.tips, tip), top, request)
}

fn plan_in(found: Survey, line: History, top: Str, request: Request) -> u8 {
  claim if succeeds {
    any planning.find_plan(searched, goal) returned answer {
      searched == line
        and goal == request.to
        and if answer is some(chain) {
          any print_plan(_, shown, files, base, asked) returned code {
            (shown, files, base, asked, code) == (line, chain, top, request, result)
          }
        } else {
          result == 1 and io.printed() == []
        }
    }
  }

  if planning.find_plan(line, request.to) is some(chain) {
    return print_plan(found, line, chain, top, request)
  }

  explain(found, request, report.no_plan_lines(found, line, request.to))
  1
}

// Prints what's said of a plan, or of why there's none, and then the files that were passed over.
fn explain(found: Survey, request: Request, lines: [Text]) {
  claim io.printed() == []

  warnings = if request.is_exact() { [] } else { report.passed_over_lines(found) }
  io.print_error((lines + warnings).join("\n"))
}

fn plan_paths(line: History, chain: [Size], top: Str) -> List<Text> {
  claim result.size == chain.size
  claim every at, index in chain {
    result[at] == top.trim_suffix("/") + "/" + line.stored.files[index].name
  }

  chain.map(index => path_of(top, line.stored.files[index].name))
}

fn print_plan(found: Survey, line: History, chain: [Size], top: Str, request: Request) -> u8 {
  claim if succeeds {
    ending = if request.null { "\0" } else { "\n" }
    if result == 0 {
      io.printed()
        == plan_paths(line, chain, top).flat_map(path => system.raw_name_bytes(path + ending))
    } else {
      result == 2 and io.printed() == []
    }
  }

  claim if succeeds {
    (result != 0)
      == (not request.null and plan_paths(line, chain, top).any(path => path.contains("\n")))
  }

  paths = plan_paths(line, chain, top)
  if would_split(paths, request.null) { return refuse_newline() }

  // This comes first, since a reader that applies each file as it comes may hold up the paths.
  explain(found, request, report.plan_lines(found, line, request.to, chain))
  print_paths(paths, request.null)
  0
}

fn watch(source: Source, promise: Promise, watching: Watching) -> u8 {
  map = watching.map?.path()
  if map is some(path) { map_file.check_map(path, source.top) }

  options = watcher.Options { source, promise, map, rescan: watching.rescan }
  (_, received) = sockets.until_signal([:int, :term, :hup], 5s, () => watcher.run(options))
  if received is some(signal) { Signals.exit_with_signal(signal) }
  0
}

fn run(options: Options) -> u8 {
  promise = Promise {
    keep: options.keep,
    max_lag: options.max_lag else options.keep,
    drills: Set.of(options.drills),
  }

  match options.command {
    :watch(archive, watching) => watch(options.source(archive), promise, watching)
    :report(archive) => {
      found = survey_once(options.source(archive), promise)
      io.with_stdout(add => add(report.full_report(found)))
      if found.verdict is :kept { 0 } else { 1 }
    }
    :unneeded(archive, listing) => {
      print_unneeded(survey_once(options.source(archive), promise), archive.text(), listing)
    }
    :plan(archive, request) => {
      plan(survey_once(options.source(archive), promise), archive.text(), request)
    }
  }
}

fn main() -> u8 {
  options = cli.read<Options>("howfar") catch e { return cli.report(e) }
  run(options) catch e { io.report(2, "howfar: {e}") }
}
