// The tests in this folder run the real main on a simulated machine. These are their helpers.
import io
import server/scenarios {
  CommandResult, HostProcess, becomes_true, main_host, read_file, run_command, start_command,
  write_file,
}
import ../archive { File }
import ../main
import ../samples { contents, place, segments, short, trunk }

// The age of an archive whose database has stopped, so that periods count back from its last file.
pub const a_year = 24h * 365

// Runs a scene on a machine that has `files` in top/. Its clock is `age` past the newest of them.
pub fn with_archive(files: [File], age: Duration = 0s, scene: fn()) {
  scenarios.run(main.main, autostart: false, () => {
    if files.map(file => file.header.to).max() is some(newest) {
      scenarios.move_clock(newest + age - Clock.now())
    }

    for file in files { land(file) }
    scene()
  })
}

pub fn land(file: File) { write_file("top/{file.name}", contents(file)) }

// Does something to the files, as another program on the machine would.
pub fn as_other_program(action: fn() fails io.Error) {
  main_host().run_function(() => action() catch e { panic("the action failed: {e}") })
}

// Branch 2 began after segment 1/3.
pub fn after_failover() -> List<File> { trunk(0, 4) + segments(2, [4, 5], place(1, 3)) }

pub fn command_line(command: Str, keep: Str = "20m") -> Text {
  "{command} top --database shop --keep {keep}"
}

pub fn howfar(command: Str, keep: Str = "20m") -> CommandResult {
  run_command(command_line(command, keep))
}

// Doesn't wait for the files to settle.
pub fn howfar_at_once(command: Str, keep: Str = "30m") -> CommandResult {
  howfar("{command} --settle 0s", keep)
}

pub fn run_plan(request: Str, keep: Str = "3650d") -> CommandResult {
  howfar_at_once("plan {request}", keep)
}

pub fn expect_plan_refused(request: Str, reason: Str) {
  refused = run_plan(request)
  expect refused.exit_code == 2 and refused.stdout == "" and refused.stderr.contains(reason)
  expect not refused.stderr.contains("plan: branch") and not refused.stderr.contains("warning")
}

pub fn listing(names: Str) -> Text { names.words().map(name => "top/{name}\n").join("") }

pub fn lines_about(word: Str, text: Str) -> Text {
  text.lines().filter(line => line.starts_with("{word}: ")).join("; ")
}

fn without_time(text: Str) -> Text { short(text.cut('\n').1 else panic("it has no line")) }

pub fn report_without_time() -> Text { without_time(howfar("report").stdout) }

// Starts a watcher, and waits for its first report. Its map is in out/, where nothing else is.
pub fn start_watching(options: Str = "", keep: Str = "20m", map: Str = "map") -> HostProcess {
  as_other_program(() => io.make_folders("out"))
  process = start_command(command_line("watch --map out/{map} {options}", keep))
  expect becomes_true(5s, () => process.stdout().contains("promise: "))
  process
}

// Returns what the watcher prints in the ten seconds after `change`, without the "as of" lines.
pub fn news_after(process: HostProcess, change: fn()) -> Text {
  start = process.stdout().size
  change()
  scenarios.wait(10s)
  short(process.stdout()[start..].lines().filter(line => not line.starts_with("as of")).join("\n"))
}

pub fn saved_map() -> Text { read_file("out/map") else panic("there's no map") }

// Apart from its time, the saved map is what a fresh look gives.
pub fn expect_map_is_fresh() { expect without_time(saved_map()) == report_without_time() }
