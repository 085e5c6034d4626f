// howfar watch|report|unneeded|plan ARCHIVE --database NAME --keep DURATION
//
// Exits with 1 if the promise is broken or there's no plan, and 2 if the command couldn't do its
// job.
import cli
import io
import sockets
import ./catalog { Catalog }
import ./header { Number }
import ./listing
import ./map_file
import ./plan_command { Request, plan }
import ./reader { Source }
import ./report
import ./survey { Period, Promise, Survey, hides_files }
import ./watcher

// All that the program ever writes or removes is its map. Those two functions claim that they
// check it first.
claim never uses files except [files.read, io.save, io.remove]
claim never uses programs
claim never uses io.save except [map_file.save]
claim never uses io.remove except [map_file.remove]
claim never uses map_file.save except [watcher.run]
claim never uses map_file.remove except [watcher.run]

// Maps the moments that a folder of database backups and change segments can restore.
data Options {
  database: Text,        // the database's name in the files' headers
  keep: Period,          // the promised recovery period, such as 7d
  max_lag: Period?,      // how old the newest recoverable moment may be (default: as --keep)
  settle: Period = 2s,   // how long a file has to be left alone before it counts
  drills: List<Number>,  // a branch that was only a restore drill, and so is never the current one
  command: Command,
}

type Command =
  | watch(archive: cli.File, Watching)  // print the map, and then each change to it
  | report(archive: cli.File)  // print the map once, and exit with 1 if the promise is broken
  | unneeded(archive: cli.File, Listing)  // print the paths of the files that can be removed
  // print the paths of the files that restore a moment, in order
  | plan(archive: cli.File, Request)

data Watching {
  map: cli.File?,         // keep the whole map in this file while watching
  rescan: Interval = 5m,  // how often to look at every file, for changes that Linux doesn't report
}

Watching is cli.Cli { map as "--map FILE", rescan as "--rescan DURATION" }
type Interval = Duration where it > 0s

data Listing {
  null: Bool,  // end each path with a NUL, for xargs -0
}

Listing is cli.Cli { null as "-0 --null" }

Options is cli.Cli {
  database as "--database NAME"
  keep as "--keep DURATION"
  max_lag as "--max-lag DURATION"
  settle as "--settle DURATION"
  drills as "--drill N"
  command as "COMMAND"
}

fn Options.source(self, archive: cli.File) -> Source {
  Source { top: archive.path(), database: @database, settle: @settle }
}

fn survey_once(source: Source, promise: Promise) -> Survey {
  claim if succeeds {
    result.promise == promise and result.stored.files.all_distinct(file => file.name)
  }

  var catalog = Catalog.new(source)
  catalog.scan_patiently()
  Survey.of(catalog.findings(), promise, Clock.now())
}

fn print_unneeded(survey: Survey, top: Str, null: Bool) -> u8 {
  claim if succeeds {
    if hides_files(survey.strays) {
      result == 2 and io.printed() == []
    } else {
      listing.has_listed(listing.paths_of(survey.stored, survey.unneeded, top), null, result)
    }
  }

  if hides_files(survey.strays) {
    return io.report(2, "howfar: part of the archive can't be read, so nothing is safe to remove")
  }

  listing.print(listing.paths_of(survey.stored, survey.unneeded, top), null)
}

fn watch(source: Source, promise: Promise, watching: Watching) -> u8 {
  map = watching.map?.path()
  if map is some(path) { map_file.check_map(path, source.top) }

  options = watcher.Options { source, promise, map, rescan: watching.rescan }
  (_, received) = sockets.until_signal([:int, :term, :hup], 5s, () => watcher.run(options))
  if received is some(signal) { Signals.exit_with_signal(signal) }
  0
}

fn run(options: Options) -> u8 {
  promise = Promise {
    keep: options.keep,
    max_lag: options.max_lag else options.keep,
    drills: Set.of(options.drills),
  }

  match options.command {
    :watch(archive, watching) => watch(options.source(archive), promise, watching)
    :report(archive) => {
      survey = survey_once(options.source(archive), promise)
      io.with_stdout(add => add(report.full_report(survey)))
      if survey.verdict is :kept { 0 } else { 1 }
    }
    :unneeded(archive, Listing { null }) => {
      print_unneeded(survey_once(options.source(archive), promise), archive.text(), null)
    }
    :plan(archive, request) => {
      plan(survey_once(options.source(archive), promise), archive.text(), request)
    }
  }
}

fn main() -> u8 {
  options = cli.read<Options>("howfar") catch e { return cli.report(e) }
  run(options) catch e { io.report(2, "howfar: {e}") }
}
