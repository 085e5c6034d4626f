// howfar report|unneeded ARCHIVE --database NAME --keep DURATION
//
// Exits with 0 if the promise is kept, 1 if it's broken, and 2 if the command couldn't do its job.
import cli
import io
import system
import tasks
import ./catalog { Catalog, Source }
import ./report
import ./survey { Period, Promise, Survey }

// Maps the moments that a folder of database backups and change segments can restore.
data Options {
  database: Text,       // the database's name in the files' headers
  keep: Period,         // the promised recovery period, such as 7d
  max_lag: Period?,     // how old the newest recoverable moment may be (default: as --keep)
  settle: Period = 2s,  // how long a file has to be left alone before it counts
  command: Command,
}

type Command =
  | report(archive: cli.File)  // print the map once, and exit with 1 if the promise is broken
  | unneeded(archive: cli.File, Listing)  // print the paths of the files that can be removed

data Listing {
  null: Bool,  // end each path with a NUL, for xargs -0
}

Listing is cli.Cli { null as "-0 --null" }

Options is cli.Cli {
  database as "--database NAME"
  keep as "--keep DURATION"
  max_lag as "--max-lag DURATION"
  settle as "--settle DURATION"
  command as "COMMAND"
}

fn Options.source(self, archive: cli.File) -> Source {
  Source { top: archive.path(), database: @database, settle: @settle }
}

// Files that have only just landed get one chance to settle.
fn survey_once(source: Source, promise: Promise) -> Survey {
  var found = Catalog.new(source)
  found.scan()
  if found.has_unsettled() {
    _ = tasks.sleep(source.settle)
    found.scan()
  }

  Survey.of(found.findings(), promise, Clock.now())
}

fn print_unneeded(found: Survey, top: Str, listing: Listing) -> u8 {
  if survey.hides_files(found.strays) {
    return io.report(2, "howfar: part of the archive can't be read, so nothing is safe to remove")
  }

  paths = found.unneeded_names().map(name => "{top.trim_suffix("/")}/{name}")

  // A reader would take each half of such a path for a file to remove.
  if not listing.null and paths.any(path => path.contains("\n")) {
    return io.report(2, "howfar: a path has a newline in it, so use --null")
  }

  ending = if listing.null { "\0" } else { "\n" }
  io.with_stdout(add => for path in paths { add(system.raw_name_bytes(path + ending)) })
  0
}

fn run(options: Options) -> u8 {
  promise = Promise { keep: options.keep, max_lag: options.max_lag else options.keep }
  match options.command {
    :report(archive) => {
      found = survey_once(options.source(archive), promise)
      io.with_stdout(add => add(report.full_report(found)))
      if found.verdict is :kept { 0 } else { 1 }
    }
    :unneeded(archive, listing) => {
      print_unneeded(survey_once(options.source(archive), promise), archive.text(), listing)
    }
  }
}

fn main() -> u8 {
  options = cli.read<Options>("howfar") catch e { return cli.report(e) }
  run(options) catch e { io.report(2, "howfar: {e}") }
}
