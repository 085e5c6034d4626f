// These tests run the real main on a simulated machine.
import file_details
import io
import tasks
import server/scenarios {
  CommandResult, HostProcess, becomes_true, main_host, read_file, remove_file, run_command,
  start_command, write_file,
}
import ./archive { File }
import ./header { Header }
import ./samples { backup, contents, damaged, named, place, segment, segments, short, with_times }

// The age of an archive whose database has stopped, so that periods count back from its last file.
const a_year = 24h * 365

// Runs a scene on a machine that has `files` in top/. Its clock is `age` past the newest of them.
fn with_archive(files: [File], age: Duration = 0s, scene: fn()) {
  scenarios.run(main, autostart: false, () => {
    if files.map(file => file.header.to).max() is some(newest) {
      scenarios.move_clock(newest + age - Clock.now())
    }

    for file in files { land(file) }
    scene()
  })
}

fn land(file: File) { write_file("top/{file.name}", contents(file)) }

// Branch 2 began after segment 1/3.
fn after_failover() -> List<File> {
  segments(1, [0, 1, 2, 3, 4]) + segments(2, [4, 5], place(1, 3)) + [backup(1, 1), backup(1, 3)]
}

fn command_line(command: Str, keep: Str = "20m") -> Text {
  "{command} top --database shop --keep {keep}"
}

fn howfar(command: Str, keep: Str = "20m") -> CommandResult {
  run_command(command_line(command, keep))
}

// Doesn't wait for the files to settle.
fn howfar_at_once(command: Str, keep: Str = "30m") -> CommandResult {
  howfar("{command} --settle 0s", keep)
}

fn without_time(text: Str) -> Text { short(text.cut('\n').1 else panic("it has no line")) }

fn report_without_time() -> Text { without_time(howfar("report").stdout) }

test "a report has the verdict, each branch's chain, the map and the unneeded files"
    with scenarios {
  with_archive(after_failover(), () => {
    expect report_without_time() == """
      promise: kept
      branch 1: tip 1/4 at 00:50, safe back to 00:15 from b1-1
      branch 2 after 1/3 (current): tip 2/5 at 01:00, safe back to 00:15 from b1-1
      recoverable: branch 1, 00:15 to 00:50
      recoverable: branch 2, 00:40 to 01:00
      unneeded: s1-0
      unneeded: b1-1
      unneeded: s1-1
      unneeded: s1-2

      """
    expect howfar("report").exit_code == 0
  })
}

test "a report names the missing segment, and each file that doesn't count" with scenarios {
  with_archive(after_failover(), () => {
    write_file("top/s2-4", contents(segment(2, 4, place(1, 3))).replace("body", "b"))
    land(File { ..with_times(segment(1, 1), 10, 19), name: "rival" })
    write_file("top/other", contents(segment(1, 9)).replace("shop", "blog"))
    write_file("top/x\npromise: kept", "hello")
    expect report_without_time() == """
      promise: BROKEN, no backup leads to the current tip
      branch 1: tip 1/4 at 00:50, safe back to 00:35 from b1-3
      branch 2 after 1/3 (current): tip 2/5 at 01:00, NOT recoverable
      recoverable: branch 1, 00:15 only
      recoverable: branch 1, 00:35 to 00:50
      missing: segment 1/1
      missing: segment 2/4
      damaged: rival: another file differs, and is also segment 1/1
      damaged: s1-1: another file differs, and is also segment 1/1
      damaged: s2-4: its body has 1 byte, not 4
      ignored: other: it belongs to the database blog
      ignored: x�promise: kept: it has no header

      """
    expect howfar("report").exit_code == 1
  })
}

test "a report names a misfit" with scenarios {
  with_archive(after_failover(), () => {
    land(with_times(segment(2, 5, place(1, 3)), 51, 60))
    expect report_without_time().contains("\nmisfit: s2-5 doesn't follow on from s2-4\n")
  })
}

test "the promise can be broken by a short chain, or an old or future tip" with scenarios {
  with_archive(after_failover(), () => {
    too_short = howfar("report", keep: "7d")
    expect too_short.exit_code == 1 and too_short.stdout.contains("far enough")
    scenarios.wait(10m)
    expect howfar("report").exit_code == 0
    stale = howfar("report --max-lag 5m")
    expect stale.exit_code == 1 and stale.stdout.contains("too old")
    scenarios.wait(9m)
    expect howfar("report").exit_code == 0
    scenarios.wait(1m)
    expect howfar("report").exit_code == 1
    land(with_times(segment(2, 6, place(1, 3)), 60, 9_000))
    misdated = howfar("report")
    expect misdated.exit_code == 1 and misdated.stdout.contains("dated in the future")
  })
}

test "a missing folder or a bad option is trouble, and not a verdict" with scenarios {
  with_archive(after_failover(), () => {
    expect run_command("report nowhere --database shop --keep 20m")
      == CommandResult { exit_code: 2, stderr: "howfar: \"nowhere\": no such file or folder\n" }
    expect run_command("report top --database shop --keep=-1h").exit_code == 2
    expect run_command("report top --database shop").exit_code == 2
  })
}

test "removing the unneeded files keeps the promise, and leaves nothing to remove" with scenarios {
  with_archive(after_failover(), () => {
    listed = run_command("unneeded top/ --database shop --keep 20m")
    expect listed == CommandResult { stdout: "top/s1-0\ntop/b1-1\ntop/s1-1\ntop/s1-2\n" }
    for path in listed.stdout.lines() { remove_file(path) }
    expect howfar("report").exit_code == 0
    expect howfar("unneeded") == CommandResult {}
  })
}

test "a path with a newline is only listed with --null" with scenarios {
  with_archive(after_failover(), () => {
    write_file("top/x\nb1-3", contents(segment(1, 2)))
    refused = howfar("unneeded")
    expect refused.exit_code == 2 and refused.stdout == "" and refused.stderr.contains("--null")
    expect howfar("unneeded -0").stdout.ends_with("\0top/s1-2\0top/x\nb1-3\0")
  })
}

test "nothing is unneeded while a file can't be read" with scenarios {
  with_archive(after_failover(), () => {
    main_host().edit_disk(disk => disk.denied = ["top/s1-4"])
    refused = howfar("unneeded")
    expect refused.exit_code == 2 and refused.stdout == ""
    expect report_without_time().ends_with("unreadable: s1-4: access is denied\n")
  })
}

test "a broken promise doesn't pass for kept when its branch can't be read" with scenarios {
  with_archive(after_failover(), () => {
    remove_file("top/s2-4")
    main_host().edit_disk(disk => disk.denied = ["top/s2-5"])
    expect report_without_time().starts_with("promise: BROKEN")
    expect howfar("report").exit_code == 1
  })
}

// Branch 2 began after segment 1/2, and branch 1 went on and took a backup.
fn two_branches() -> List<File> {
  segments(1, [1, 2, 3, 4]) + [
    backup(1, 1),
    with_times(backup(1, 3), 32, 32),
    with_times(segment(2, 3, place(1, 2)), 30, 38),
    second_tip(),
  ]
}

fn second_tip() -> File { with_times(segment(2, 4, place(1, 2)), 38, 55) }
fn backup_in_second_tip() -> File { with_times(backup(2, 4, place(1, 2)), 40, 40) }

fn run_plan(request: Str, keep: Str = "3650d") -> CommandResult {
  howfar_at_once("plan {request}", keep)
}

fn listing(names: Str) -> Text { names.words().map(name => "top/{name}\n").join("") }

// Returns what's said about a moment that can't be restored.
fn no_plan(request: Str, keep: Str = "3650d") -> Text {
  failed = run_plan(request, keep)
  expect failed.exit_code == 1 and failed.stdout == ""
  failed.stderr
}

fn expect_refusal(request: Str, reason: Str) {
  refused = run_plan(request)
  expect refused.exit_code == 2 and refused.stdout == "" and refused.stderr.contains(reason)
  expect not refused.stderr.contains("plan: branch") and not refused.stderr.contains("warning")
}

test "a plan follows the current branch back across its failover" with scenarios {
  with_archive(two_branches(), age: a_year, () => {
    expect run_plan("--to 1970-01-01T00:45:00Z") == CommandResult {
      stdout: listing("b1-1 s1-1 s1-2 s2-3 s2-4"),
      stderr: "plan: branch 2, to 1970-01-01T00:45:00Z\n",
    }
  })
}

test "a plan can be for a branch that was left behind" with scenarios {
  with_archive(two_branches(), age: a_year, () => {
    expect run_plan("--to 1970-01-01T00:40:00Z --branch 1 --null") == CommandResult {
      stdout: "top/b1-3\0top/s1-3\0",
      stderr: "plan: branch 1, to 1970-01-01T00:40:00Z\n",
    }

    alone = run_plan("--to 1970-01-01T00:32:00Z --branch 1")
    expect alone.exit_code == 0 and alone.stdout == listing("b1-3")
  })
}

test "a plan for the tip takes the first sound copies, and ends with the tip" with scenarios {
  with_archive(two_branches(), age: a_year, () => {
    for name in ["2-3", "2-4"] { remove_file("top/s{name}") }
    land(named("a/1-2", damaged(segment(1, 2), size: 2)))
    land(named("b/1-2", segment(1, 2)))
    land(with_times(segment(1, 4), 40, 40))
    land(with_times(backup(1, 2), 22, 22))
    land(damaged(backup(1, 3), size: 2))
    expect run_plan("--to tip") == CommandResult {
      stdout: listing("b1-2 b/1-2 s1-3 s1-4"),
      stderr: "plan: branch 1, to 1970-01-01T00:40:00Z\n",
    }
  })
}

test "a plan says how many of its files cleaning may remove" with scenarios {
  with_archive(two_branches(), age: a_year, () => {
    land(backup_in_second_tip())
    land(with_times(backup(1, 4), 41, 41))
    expect run_plan("--to 1970-01-01T01:25:00+01:00", keep: "5m") == CommandResult {
      stdout: listing("b1-1 s1-1 s1-2"),
      stderr: "plan: branch 2, to 1970-01-01T00:25:00Z\nwarning: cleaning may remove 3 of these files\n",
    }

    expect not run_plan("--to tip", keep: "5m").stderr.contains("warning")

    // A later backup takes over from the first, but segment 1/2 is still needed.
    remove_file("top/b2-4")
    land(with_times(backup(1, 2), 28, 28))
    some_needed = run_plan("--to 1970-01-01T00:25:00Z", keep: "5m")
    expect some_needed.stdout == listing("b1-1 s1-1 s1-2")
    expect some_needed.stderr.ends_with("\nwarning: cleaning may remove 2 of these files\n")
  })
}

test "the other branch's segment doesn't fill a gap in a plan" with scenarios {
  with_archive(two_branches(), age: a_year, () => {
    remove_file("top/s2-3")
    expect no_plan("--to 1970-01-01T00:35:00Z") == """
      howfar: branch 2 can't be restored to 1970-01-01T00:35:00Z
      earlier: 1970-01-01T00:30:00Z
      missing: segment 2/3

      """
    land(backup_in_second_tip())
    expect no_plan("--to 1970-01-01T00:35:00Z") == """
      howfar: branch 2 can't be restored to 1970-01-01T00:35:00Z
      earlier: 1970-01-01T00:30:00Z
      later: 1970-01-01T00:40:00Z
      missing: segment 2/3

      """
  })
}

test "a gap from before the period is named, though the report doesn't name it" with scenarios {
  with_archive(two_branches(), age: a_year, () => {
    remove_file("top/s1-2")
    land(backup_in_second_tip())
    expect not howfar("report", keep: "1m").stdout.contains("missing")
    expect no_plan("--to 1970-01-01T00:35:00Z", keep: "1m").ends_with("\nmissing: segment 1/2\n")
  })
}

test "a plan doesn't settle for less than a damaged tip" with scenarios {
  with_archive(two_branches(), age: a_year, () => {
    land(damaged(second_tip(), size: 2))
    expect no_plan("--to tip") == """
      howfar: branch 2 can't be restored to its tip at 1970-01-01T00:55:00Z
      earlier: 1970-01-01T00:38:00Z
      missing: segment 2/4

      """
  })
}

test "a plan is refused for a bad moment, or a branch with no settled file" with scenarios {
  with_archive(two_branches(), age: a_year, () => {
    expect_refusal(each("", "--to now", "--to 1970-01-01", "--to 1970-01-01T00:25:00"), "--to")
    expect_refusal("--to 1970-01-01T00:25:00Z --branch 3", "branch 3 has no settled file")
    expect_refusal("--to tip --branch=-1", "--branch")
  })
}

test "while a file can't be read, a plan needs both a branch and a time" with scenarios {
  with_archive(two_branches(), age: a_year, () => {
    main_host().edit_disk(disk => disk.denied = ["top/s1-4"])
    for request in ["--to tip", "--to tip --branch 2", "--to 1970-01-01T00:16:00Z"] {
      expect_refusal(request, "can't be read")
    }

    planned = run_plan("--to 1970-01-01T00:16:00Z --branch 2")
    expect planned.exit_code == 0 and planned.stdout == listing("b1-1 s1-1")
  })
}

test "an archive with no settled file has no plan" with scenarios {
  with_archive([], () => {
    write_file("top/notes", "hello")
    expect no_plan("--to {each("tip", "1970-01-01T00:25:00Z")}").contains("nothing can be restored")
    expect_refusal("--to tip --branch 1", "branch 1 has no settled file")
    main_host().edit_disk(disk => disk.denied = ["top/notes"])
    expect_refusal("--to tip", "can't be read")
  })
}

test "a plan needs --null only if one of its own paths has a newline" with scenarios {
  with_archive(two_branches(), age: a_year, () => {
    land(named("a\nb", segment(1, 2)))
    write_file("top/empty", "")
    expect run_plan("--to 1970-01-01T00:20:00Z").stdout == listing("b1-1 s1-1")
    expect_refusal("--to 1970-01-01T00:21:00Z", "--null")
    expect run_plan("--to 1970-01-01T00:21:00Z -0").stdout.ends_with("1-1\0top/a\nb\0")
  })
}

// Branch 1 has segments 1 to 5, and a backup at their start.
fn one_branch() -> List<File> {
  segments(1, [1, 2, 3, 4, 5]) + [with_times(backup(1, 1), 10, 10)]
}

test "a plan warns of an empty file that may be the real tip" with scenarios {
  with_archive(one_branch(), age: a_year, () => {
    write_file("top/s1-6", "")
    expect run_plan("--to tip") == CommandResult {
      stdout: listing("b1-1 s1-1 s1-2 s1-3 s1-4 s1-5"),
      stderr: "plan: branch 1, to 1970-01-01T01:00:00Z\nwarning: passed over s1-6\n",
    }
  })
}

test "a plan warns of a file that may be a failover's" with scenarios {
  with_archive(one_branch(), age: a_year, () => {
    write_file("top/s2-4", "HFB1 segment database=shop segment=2/4 par")
    expect run_plan("--to 1970-01-01T00:45:00Z") == CommandResult {
      stdout: listing("b1-1 s1-1 s1-2 s1-3 s1-4"),
      stderr: "plan: branch 1, to 1970-01-01T00:45:00Z\nwarning: passed over s2-4\n",
    }
  })
}

test "the warning is given if there's no plan, too" with scenarios {
  with_archive(one_branch(), age: a_year, () => {
    write_file("top/s1-3", "")
    expect no_plan("--to tip --branch 1")
      .ends_with("\nmissing: segment 1/3\nwarning: passed over s1-3\n")
  })
}

table Content | text: Str {
  empty       | ""
  junk        | "hello"
  bad_header  | "HFB1 segment database=shop color=red\n"
  foreign     | "HFB1 segment database=blog\n"
  cut_short   | "HFB1 backup database=shop segment=1/2 at=1970-01-01T00:20:00Z size=4\n"
  failover    | "HFB1 backup database=shop segment=2/3 parent=1/2 at=1970-01-01T00:30:00Z size=0\n"
}

table Name | text: Str {
  plain    | "x"
  nested   | "log/a b"
  forging  | "y\nplan: branch 9"
  colored  | "\u{1b}[31mz"
  hidden   | ".part"
}

data Extra { name: Name, content: Content, is_busy: Bool }

// Runs a command while the busy files keep changing, so that they never settle.
fn run_beside(extras: [Extra], command: Str) -> HostProcess {
  for extra in extras { write_file("top/{extra.name.text}", extra.content.text) }
  process = start_command(command_line(command, keep: "3650d"))
  while process.wait_for_exit(1s) is none {
    for extra in extras.filter(each => each.is_busy) {
      write_file("top/{extra.name.text}", extra.content.text)
    }
  }

  process
}

// The warning that a line of a report calls for.
fn warning_for(line: Str) -> Text? {
  if line.strip_prefix("unsettled: ") is some(name) { return "warning: passed over {name}" }
  (rest, _) = (try line.strip_prefix("ignored: ")).cut_text(": it")
  if line.ends_with("belongs to the database blog") { none } else { "warning: passed over {rest}" }
}

table Asked     | text: Str                              | is_exact: Bool {
  tip           | "--to tip"                             | false
  tip_of_branch | "--to tip --branch 1"                  | false
  time          | "--to 1970-01-01T00:35:00Z"            | false
  too_early     | "--to 1969-12-31T23:00:00Z"            | false
  only_drills   | "--to tip --drill 1 --drill 2"         | false
  no_branch     | "--to tip --branch 7"                  | false
  both          | "--to 1970-01-01T00:35:00Z --branch 1" | true
  both_early    | "--to 1969-12-31T23:00:00Z --branch 1" | true
}

test "a plan warns of just what a report calls unsettled or ignored, unless it's exact or refuses" (
  drawn: List<Extra>,
  asked: Asked,
  has_link: Bool,
) with scenarios {
  with_archive(one_branch(), age: a_year, () => {
    if has_link {
      as_other_program(() => {
        io.make_folders("top/log")
        file_details.make_symlink("log", "top/link")
      })
    }

    extras = Map.of(drawn, extra => (extra.name, extra)).values()
    expected = run_beside(extras, "report").stdout().lines().filter_map(warning_for)
    planned = run_beside(extras, "plan {asked.text}")
    warnings = planned.stderr().lines().filter(line => line.starts_with("warning: "))
    is_silent = asked.is_exact or planned.exit_code() == 2
    expect warnings.join("\n") == if is_silent { "" } else { expected.join("\n") }
  })
}

// The database runs on branch 1. Branch 2 is a drill that began after segment 1/2.
fn rehearsed() -> List<File> {
  segments(1, [1, 2, 3, 4, 5, 6, 7, 8, 9]) + [
    backup(1, 1),
    backup(1, 5),
    with_times(segment(2, 3, place(1, 2)), 30, 35),
    with_times(segment(2, 4, place(1, 2)), 35, 40),
  ]
}

test "a drill is marked on the map, and isn't the current branch" with scenarios {
  with_archive(rehearsed(), age: 10m, () => {
    expect howfar_at_once("report").exit_code == 1
    reported = howfar_at_once("report --drill 2")
    expect reported.exit_code == 0
    expect short(reported.stdout).contains("""
      promise: kept
      branch 1 (current): tip 1/9 at 01:40, safe back to 00:15 from b1-1
      branch 2 after 1/2 (drill): tip 2/4 at 00:40, safe back to 00:15 from b1-1
      recoverable: branch 1, 00:15 to 01:40
      recoverable: branch 2, 00:30 to 00:40
      """)
  })
}

test "a plan is for a drill only if --branch asks for it" with scenarios {
  with_archive(rehearsed(), age: 10m, () => {
    expect howfar_at_once("plan --drill 2 --to tip") == CommandResult {
      stdout: listing("b1-5 s1-5 s1-6 s1-7 s1-8 s1-9"),
      stderr: "plan: branch 1, to 1970-01-01T01:40:00Z\n",
    }

    expect howfar_at_once("plan --drill 2 --to tip --branch 2") == CommandResult {
      stdout: listing("b1-1 s1-1 s1-2 s2-3 s2-4"),
      stderr: "plan: branch 2, to 1970-01-01T00:40:00Z\nwarning: cleaning may remove 5 of these files\n",
    }
  })
}

test "a real failover after a drill needs no change to the options" with scenarios {
  with_archive(rehearsed(), age: 10m, () => {
    land(with_times(segment(3, 9, place(1, 8)), 90, 96))
    land(with_times(segment(3, 10, place(1, 8)), 96, 105))
    expect howfar_at_once("plan --drill 2 --drill 7 --to tip") == CommandResult {
      stdout: listing("b1-5 s1-5 s1-6 s1-7 s1-8 s3-9 s3-10"),
      stderr: "plan: branch 3, to 1970-01-01T01:45:00Z\n",
    }
  })
}

test "if every branch is a drill, the promise is broken and a plan needs --branch" with scenarios {
  with_archive(rehearsed(), age: 10m, () => {
    drills = "--drill 1 --drill 2"
    reported = howfar_at_once("report {drills}")
    expect reported.exit_code == 1 and not reported.stdout.contains("(current)")
    expect reported.stdout.lines()[1] == "promise: BROKEN, every branch is a drill"
    expect howfar_at_once("plan {drills} --to tip") == CommandResult {
      exit_code: 1,
      stderr: "howfar: every branch is a drill, so choose one with --branch\n",
    }

    expect howfar_at_once("plan {drills} --to tip --branch 1").exit_code == 0
    main_host().edit_disk(disk => disk.denied = ["top/s1-4"])
    expect_refusal("{drills} --to tip", "can't be read")
  })
}

const old_files = "b1-1 s1-1 s1-2 s1-3 s1-4"

test "cleaning goes on past a drill, and lists the drill's files too" with scenarios {
  with_archive(rehearsed(), age: 10m, () => {
    expect howfar_at_once("unneeded {each("", "--drill 7", "--drill 1 --drill 2")}")
      == CommandResult {}
    listed = CommandResult { stdout: listing("{old_files} s2-3 s2-4") }
    expect howfar_at_once("unneeded --drill 2") == listed

    // This drill is in the period, and needs nothing that the database doesn't.
    land(with_times(segment(3, 8, place(1, 7)), 80, 85))
    expect howfar_at_once("unneeded --drill 3 --drill 2") == listed
  })
}

test "cleaning leaves a drill's moments in the period, however old its backup is" with scenarios {
  with_archive(rehearsed(), age: 10m, () => {
    land(with_times(segment(2, 5, place(1, 2)), 40, 75))
    expect howfar_at_once("unneeded --drill 2") == CommandResult { stdout: listing("s1-3 s1-4") }
    for name in ["1-3", "1-4"] { remove_file("top/s{name}") }
    expect howfar_at_once("plan --drill 2 --branch 2 --to tip") == CommandResult {
      stdout: listing("b1-1 s1-1 s1-2 s2-3 s2-4 s2-5"),
      stderr: "plan: branch 2, to 1970-01-01T01:15:00Z\n",
    }

    land(segment(1, 10))
    expect howfar_at_once("unneeded --drill 2").stdout == listing("b1-1 s1-1 s1-2 s2-3 s2-4 s2-5")
  })
}

test "each command refuses a bad drill number" with scenarios {
  with_archive(rehearsed(), age: 10m, () => {
    command = each("watch", "report", "unneeded", "plan --to tip")
    for number in ["two", "-1", "2,3", "1/2", "", "99999999999999999999"] {
      refused = howfar_at_once("{command} --drill 2 --drill={number}")
      expect refused.exit_code == 2 and refused.stdout == "" and refused.stderr.contains("--drill")
    }
  })
}

// Branch 2 began after 1/7, and has lost 2/8.
fn behind_gap() -> List<File> {
  fork = place(1, 7)
  backups = [with_times(backup(1, 5), 50, 50), with_times(backup(2, 13, fork), 130, 130)]
  segments(1, [5, 6, 7]) + segments(2, [9, 10, 11, 12, 13], fork) + backups
}

// An earlier promotion also took the number 2, and left this.
fn leftover() -> File { segment(2, 3, place(1, 2)) }

fn lines_about(word: Str, text: Str) -> Text {
  text.lines().filter(line => line.starts_with("{word}: ")).join("; ")
}

test "what lies behind a gap stays, though another promotion took the same number" with scenarios {
  with_archive(behind_gap() + [damaged(leftover(), size: 2)], age: a_year, () => {
    expect howfar_at_once("unneeded") == CommandResult {}
    expect lines_about("missing", howfar_at_once("report").stdout) == "missing: segment 2/8"
    remove_file("top/s2-9")
    expect howfar_at_once("unneeded") == CommandResult {}
  })
}

test "so it does if the other promotion's segment is whole" with scenarios {
  with_archive(behind_gap() + [leftover()], age: a_year, () => {
    expect howfar_at_once("unneeded") == CommandResult { stdout: listing("s2-3") }
    expect lines_about("missing", howfar_at_once("report").stdout) == "missing: segment 2/8"
  })
}

test "another promotion's file doesn't keep what the period can do without" with scenarios {
  with_archive(behind_gap() + [damaged(leftover(), size: 2)], age: a_year, () => {
    land(segment(1, 4))
    land(with_times(backup(1, 4), 40, 40))
    expect howfar_at_once("unneeded") == CommandResult { stdout: listing("b1-4 s1-4") }

    for name in ["b1-4", "s1-4"] { remove_file("top/{name}") }
    land(with_times(backup(2, 10, place(1, 7)), 100, 100))
    expect howfar_at_once("unneeded")
      == CommandResult { stdout: listing("b1-5 s1-5 s1-6 s1-7 s2-9") }
  })
}

// Starts a watcher, and waits for its first report. Its map is in out/, where nothing else is.
fn start_watching(options: Str = "", keep: Str = "20m", map: Str = "map") -> HostProcess {
  as_other_program(() => io.make_folders("out"))
  process = start_command(command_line("watch --map out/{map} {options}", keep))
  expect becomes_true(5s, () => process.stdout().contains("promise: "))
  process
}

// Returns what the watcher prints in the ten seconds after `change`, without the "as of" lines.
fn news_after(process: HostProcess, change: fn()) -> Text {
  start = process.stdout().size
  change()
  scenarios.wait(10s)
  short(process.stdout()[start..].lines().filter(line => not line.starts_with("as of")).join("\n"))
}

fn saved_map() -> Text { read_file("out/map") else panic("there's no map") }

test "the watcher reports a loss, names the segment, and reports its return" with scenarios {
  with_archive(after_failover(), () => {
    process = start_watching()
    expect saved_map() == process.stdout()
    expect news_after(process, () => remove_file("top/s2-4")) == """
      lost: branch 2, 00:40 to 01:00
      missing: segment 2/4
      branch 2 after 1/3 (current): tip 2/5 at 01:00, NOT recoverable
      promise: BROKEN, no backup leads to the current tip
      keep: b1-1
      keep: s1-1
      keep: s1-2
      """
    expect saved_map().contains("missing: segment 2/4")
    returned = news_after(process, () => land(segment(2, 4, place(1, 3))))
    expect returned.starts_with("gained: branch 2, 00:40 to 01:00\n")
    expect returned.contains("promise: kept")
  })
}

test "the watcher doesn't take a drill for a failover, but follows a real one" with scenarios {
  with_archive(after_failover(), () => {
    process = start_watching("--drill 3")
    expect news_after(process, () => land(segment(3, 4, place(1, 3)))) == """
      gained: branch 3, 00:40 to 00:50
      branch 3 after 1/3 (drill): tip 3/4 at 00:50, safe back to 00:15 from b1-1
      """
    failover = news_after(process, () => land(segment(4, 6, place(2, 5))))
    expect failover.contains("branch 4 after 2/5 (current): ") and not failover.contains("promise")
    expect saved_map().contains("promise: kept") and saved_map().contains("(drill)")
  })
}

test "a replaced file leaves the map until it settles, but raises no alarm" with scenarios {
  with_archive(after_failover(), () => {
    process = start_watching()
    printed = news_after(process, () => {
      land(segment(1, 3))
      expect becomes_true(1s, () => saved_map().contains("BROKEN"))
      expect saved_map().contains("\nunsettled: s1-3\n")
    })

    expect printed == "" and saved_map().contains("promise: kept")
  })
}

test "replacing the file beyond a gap gives no all-clear" with scenarios {
  with_archive(after_failover(), () => {
    remove_file("top/s2-4")
    process = start_watching()
    expect news_after(process, () => land(segment(2, 5, place(1, 3)))) == ""
  })
}

test "whichever file has gone, replacing another is neither an alarm nor an all-clear"
    with scenarios {
  with_archive(after_failover(), () => {
    var files = after_failover()
    remove_file("top/{files.remove(each(0..9)).name}")
    process = start_watching()
    printed = news_after(process, () => land(files[each(0..8)]))
    expect ["promise: ", "lost: ", "missing: "].all(word => not printed.contains(word))
  })
}

test "an unneeded file that's overwritten with a needed one is taken off the list" with scenarios {
  with_archive(after_failover(), () => {
    process = start_watching()
    expect process.stdout().contains("\nunneeded: s1-0\n")
    printed = news_after(process, () => {
      write_file("top/s1-0", "")
      scenarios.wait(1s)
      write_file("top/s1-0", contents(segment(2, 6, place(1, 3))))
    })

    expect printed.contains("tip 2/6") and printed.lines().has("keep: s1-0")
  })
}

// Lands a new file ten times a second, so the folder is never quiet and each look finds a change.
fn keep_busy(tenths: Int) {
  for count in 0..tenths {
    write_file("top/noise{count}", "")
    scenarios.wait(100ms)
  }
}

test "a busy folder doesn't put off bad news" with scenarios {
  with_archive(after_failover(), () => {
    process = start_watching()
    remove_file("top/s2-4")
    keep_busy(35)
    expect not process.stdout().contains("lost: ")
    keep_busy(15)
    expect short(process.stdout())
      .contains("lost: branch 2, 00:40 to 01:00\nmissing: segment 2/4\n")
  })
}

// Lands segments of a second each after 2/5, whole and in order, with a pause after each.
fn land_quickly(numbers: [Size], pause: Duration) {
  for number in numbers {
    from = samples.minute(60) + 1s * (number - 6)
    file = segment(2, number, place(1, 3))
    land(File { ..file, header: Header { ..file.header, from, to: from + 1s } })
    scenarios.wait(pause)
  }
}

test "healthy segments aren't called missing while one lands each second" with scenarios {
  with_archive(after_failover(), () => {
    process = start_watching()
    land_quickly(archive.indexes(6, 20), 1s)
    reporter = start_command(command_line("report"))
    land_quickly(archive.indexes(20, 25), 1s)
    expect reporter.exit_code() == 0 and reporter.stdout().contains("\nunsettled: ")
    expect lines_about("missing", process.stdout() + reporter.stdout()) == ""
  })
}

test "however fast segments land, the watcher's map and news name just a real gap" with scenarios {
  with_archive(after_failover(), () => {
    process = start_watching("--rescan 3s")
    pause = each(70ms, 700ms, 3s)
    count = Size(8000 / pause.ms())
    for number in archive.indexes(6, 6 + count) {
      land_quickly([number], pause)
      expect saved_map().contains("promise: kept") and not saved_map().contains("missing: ")
    }

    next = 6 + count
    land_quickly(archive.indexes(next + 1, next + 1 + count), pause)
    expect lines_about("missing", process.stdout()) == "missing: segment 2/{next}"
    expect lines_about("missing", saved_map()) == "missing: segment 2/{next}"
  })
}

test "a folder that's moved out takes its segments with it" with scenarios {
  with_archive(after_failover(), () => {
    write_file("top/late/s", contents(segment(2, 6, place(1, 3))))
    process = start_watching()
    printed = news_after(process, () => as_other_program(() => io.rename("top/late", "late")))
    expect printed.starts_with("lost: branch 2, 01:00 to 01:10\nmissing: segment 2/6\n")
  })
}

test "a watcher whose reader has gone takes its map with it" with scenarios {
  with_archive(after_failover(), () => {
    process = start_watching()
    process.close_output()
    remove_file("top/s2-4")
    expect process.wait_for_exit(10s) == 2 and read_file("out/map") is none
  })
}

test "the promise breaks as time passes with no new segment" with scenarios {
  with_archive(after_failover(), () => {
    process = start_watching("--max-lag 3m --rescan 1m")
    expect news_after(process, () => scenarios.wait(4m))
      == "promise: BROKEN, the current tip is too old"
  })
}

test "a stall is told when --max-lag runs out, and not at the next rescan" with scenarios {
  with_archive(after_failover(), () => {
    process = start_watching("--max-lag 30s")
    expect news_after(process, () => scenarios.wait(30s))
      == "promise: BROKEN, the current tip is too old"
  })
}

test "as time alone goes by, the map's verdict keeps up with a fresh look's" with scenarios {
  with_archive(after_failover(), () => {
    // The tip starts out in the future, then its chain is too short, and in the end it's too old.
    scenarios.move_clock(-8m)
    process = start_watching("--rescan 1h --max-lag 5m", keep: "43m")
    var verdicts = List<Text>()
    scenarios.wait(30s)
    for _ in 0..15 {
      verdict = howfar("report --max-lag 5m", keep: "43m").stdout.lines()[1]
      expect saved_map().lines()[1] == verdict
      verdicts.push_unique(verdict)
      scenarios.wait(1m)
    }

    expect verdicts.size == 4
    told = process.stdout().lines().filter(line => line.starts_with("promise: ")).join("\n")
    expect told == verdicts.join("\n")
  })
}

test "a segment that Linux doesn't report is looked for before a stall is told" with scenarios {
  with_archive(after_failover(), () => {
    process = start_watching("--max-lag 1m")
    next = contents(with_times(segment(2, 6, place(1, 3)), 60, 61))
    main_host().edit_disk(disk => { disk.files["top/s2-6"] = copy next.bytes })
    expect not news_after(process, () => scenarios.wait(1m)).contains("promise: ")
  })
}

test "a watcher that's stopped takes its map with it" with scenarios {
  with_archive(after_failover(), () => {
    process = start_watching()
    process.signal(:term)
    expect process.wait_for_exit(1s) == 143
      and process.stderr() == ""
      and read_file("out/map") is none
  })
}

test "a watcher refuses a missing archive, or a map that would do harm" with scenarios {
  with_archive(after_failover(), () => {
    expect run_command("watch nowhere --database shop --keep 20m").exit_code == 2
    expect howfar("watch --map top/b1-3").exit_code == 2
    expect howfar("watch --map /dev/null").exit_code == 2
    expect read_file("top/b1-3") == contents(backup(1, 3))
  })
}

test "a link that takes the map's place doesn't lead the watcher into the archive" with scenarios {
  with_archive(after_failover(), () => {
    process = start_watching(map: "b1-3")
    is_folder = each(false, true)
    as_other_program(() => {
      link: Path = if is_folder { "out" } else { "out/b1-3" }
      io.rename(link, "away")
      file_details.make_symlink(if is_folder { "top" } else { "../top/b1-3" }, link)
    })

    expect news_after(process, () => remove_file("top/s2-4")).contains("missing: segment 2/4")
    process.signal(:term)
    expect process.wait_for_exit(1s) == 143
    expect read_file("top/b1-3") == contents(backup(1, 3))
  })
}

test "the map is kept up while the archive's path leads nowhere" with scenarios {
  with_archive(after_failover(), () => {
    process = start_watching()
    _ = news_after(process, () => as_other_program(() => {
      io.rename("top", "away")
      file_details.make_symlink("top", "top")
    }))

    expect saved_map().contains("promise: BROKEN")
  })
}

// Apart from its time, the saved map is what a fresh look gives.
fn expect_map_is_fresh() { expect without_time(saved_map()) == report_without_time() }

// Does something to the files, as another program on the machine would.
fn as_other_program(action: fn() fails io.Error) {
  main_host().run_function(() => action() catch e { panic("the action failed: {e}") })
}

test "the watcher outlives its archive, and picks up another in its place" with scenarios {
  with_archive(after_failover(), () => {
    process = start_watching()
    gone = news_after(process, () => as_other_program(() => io.rename("top", "away")))
    expect gone.starts_with("lost: branch 1, 00:15 to 00:50\nlost: branch 2, 00:40 to 01:00\n")
    expect gone.contains("unreadable: .: no such file or folder")
    back = news_after(process, () => as_other_program(() => io.rename("away", "top")))
    expect back.contains("promise: kept")
    expect news_after(process, () => remove_file("top/s2-5")).contains("missing: segment 2/5")
  })
}

test "a change that Linux doesn't report is found by the rescan" with scenarios {
  with_archive(after_failover(), () => {
    process = start_watching("--rescan 1m")
    main_host().edit_disk(disk => { _ = disk.files.swap_remove("top/s2-4") })
    expect news_after(process, () => scenarios.wait(1m)).contains("missing: segment 2/4")
  })
}

test "folder events don't put off renewing the watch" with scenarios {
  with_archive(after_failover(), () => {
    as_other_program(() => for count in 0..8 { io.make_folders("top/{count}") })
    process = start_watching("--rescan 1m")

    // Only a new watch needs more of them, so its failure shows when it was made.
    main_host().edit_disk(disk => disk.max_watches = 0)
    for count in 0..8 {
      scenarios.wait(9s)
      expect process.stderr().contains("can't watch for now") == (count >= 6)
      as_other_program(() => io.remove("top/{count}"))
    }
  })
}

test "with no watches left, the watcher falls back on scanning" with scenarios {
  with_archive(after_failover(), () => {
    process = start_watching()
    main_host().edit_disk(disk => disk.max_watches = 1)
    write_file("top/new/s", contents(segment(2, 6, place(1, 3))))
    expect news_after(process, () => {}).contains("tip 2/6")
    expect news_after(process, () => remove_file("top/new/s")).contains("missing: segment 2/6")
    expect process.stderr().contains("can't watch for now")
  })
}

// It's so full that removing the old map doesn't make room for a new one.
fn fill_disk() { main_host().edit_disk(disk => disk.free_bytes = -10_000) }

test "a full disk costs the map, and not the warnings" with scenarios {
  with_archive(after_failover(), () => {
    process = start_watching()
    printed = news_after(process, () => {
      remove_file("top/s2-4")
      fill_disk()
    })

    expect printed.contains("missing: segment 2/4") and read_file("out/map") is none
  })
}

test "a loss gets onto the map once its folder can be written again" with scenarios {
  with_archive(after_failover(), () => {
    process = start_watching()
    as_other_program(() => file_details.chmod("out", 0o555))
    remove_file("top/s2-4")
    scenarios.wait(6s)
    expect process.stdout().contains("lost: ") and process.stderr().contains("can't save the map")
    as_other_program(() => file_details.chmod("out", 0o755))
    expect becomes_true(10s, () => read_file("out/map") is some(map) and map.contains("BROKEN"))
  })
}

type Obstacle = read_only | full_disk | folder_away | link_in_place | folder_in_place

fn obstruct(obstacle: Obstacle) {
  match obstacle {
    :read_only => as_other_program(() => file_details.chmod("out", 0o555))
    :full_disk => fill_disk()
    :folder_away => as_other_program(() => io.rename("out", "away"))
    :link_in_place => as_other_program(() => {
      io.remove("out/map")
      file_details.make_symlink("elsewhere", "out/map")
    })
    :folder_in_place => as_other_program(() => {
      io.remove("out/map")
      io.make_folders("out/map")
    })
  }
}

fn clear(obstacle: Obstacle) {
  match obstacle {
    :read_only => as_other_program(() => file_details.chmod("out", 0o755))
    :full_disk => main_host().edit_disk(disk => disk.free_bytes = 1_000_000)
    :folder_away => as_other_program(() => io.rename("away", "out"))
    :link_in_place | :folder_in_place => as_other_program(() => io.remove("out/map"))
  }
}

test "whatever kept the map from being saved, and however long, it's right ten seconds later"
    with scenarios {
  with_archive(after_failover(), () => {
    process = start_watching()
    obstacle = each(Obstacle.all)
    obstruct(obstacle)
    remove_file("top/s2-4")
    scenarios.wait(each(1s, 6s, 100s))
    clear(obstacle)
    scenarios.wait(10s)
    expect_map_is_fresh()

    // The log isn't filled by the attempts in between.
    expect process.stderr().count("can't save the map") == 1 and process.stderr().lines().size <= 2
  })
}

type Slot = Int where 0 <= it <= 5

type Action =
  | write_slowly(Slot, content: Slot)
  | save(Slot, content: Slot)
  | cut_short(Slot)
  | remove(Slot)
  | rename(Slot, to: Slot)
  | rename_folder(is_hidden: Bool)
  | remove_folder
  | pause(Slot)

fn perform(action: Action) {
  paths: List<Path> = ["top/s1-3", "top/s2-4", "top/b1-3", "top/.part", "top/a/x", "top/a/y"]
  fork = place(1, 3)
  files = [
    segment(1, 3),
    segment(2, 4, fork),
    segment(2, 6, fork),
    backup(1, 3),
    backup(2, 5, fork),
    with_times(segment(1, 3), 30, 39),
  ]
  match action {
    :write_slowly(slot, content) => {
      io.make_folders("top/a")
      file = io.open_to_write(paths[slot])
      file.resize(0)
      for part in contents(files[content]).bytes.chunks(60) {
        file.add(part)
        _ = tasks.sleep(1500ms)
      }
    }
    :save(slot, content) => {
      io.make_folders("top/a")
      io.save(paths[slot], contents(files[content]))
    }
    :cut_short(slot) => io.open_to_write(paths[slot]).resize(100)
    :remove(slot) => io.remove(paths[slot])
    :rename(slot, to) => io.rename(paths[slot], paths[to])
    :rename_folder(is_hidden) => io.rename("top/a", if is_hidden { "top/.a" } else { "top/b" })
    :remove_folder => io.remove_tree("top/a")
    :pause(length) => { _ = tasks.sleep(700ms * length) }
  }
}

// An action may fail because of the other program's, which is part of what's being tried.
fn perform_all(actions: [Action]) {
  for action in actions.first_items(8) {
    perform(action) catch _ {}
  }
}

test "whatever two programs do at once, the map ends up as a fresh look's" (
  first: List<Action>,
  second: List<Action>,
) with scenarios {
  with_archive(after_failover(), () => {
    process = start_watching()
    main_host().run_function(() => {
      _ = tasks.all(() => perform_all(first), () => perform_all(second))
    })

    scenarios.wait(10s)
    expect_map_is_fresh()
    last_verdict = process.stdout().lines().last_where(line => line.starts_with("promise: "))
    expect last_verdict == saved_map().lines()[1] and process.exit_code() is none

    // What's wrong in the end has been told.
    for line in saved_map().lines().filter(line => line.starts_with("damaged: ")) {
      expect process.stdout().lines().has(line)
    }

    if not short(saved_map()).contains("recoverable: branch 2, 00:40 to 01:") {
      expect process.stdout().contains("\nlost: branch 2, ")
      expect ["missing: ", "replaced: "].any(word => process.stdout().contains("\n{word}"))
    }
  })
}
