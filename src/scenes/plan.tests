// What `plan` prints, when it refuses, and what it warns of.
import file_details
import io
import server/scenarios {
  CommandResult, HostProcess, main_host, remove_file, start_command, write_file,
}
import ../archive { File }
import ../samples { backup, damaged, named, place, segment, segments, trunk, with_times }
import ./machine {
  a_year, as_other_program, command_line, expect_plan_refused, howfar, land, listing, run_plan,
  with_archive,
}

// Branch 2 began after segment 1/2, and branch 1 went on and took a backup.
fn two_branches() -> List<File> {
  segments(1, [1, 2, 3, 4]) + [
    backup(1, 1),
    with_times(backup(1, 3), 32, 32),
    with_times(segment(2, 3, place(1, 2)), 30, 38),
    second_tip(),
  ]
}

fn second_tip() -> File { with_times(segment(2, 4, place(1, 2)), 38, 55) }
fn backup_in_second_tip() -> File { with_times(backup(2, 4, place(1, 2)), 40, 40) }

// Returns what's said about a moment that can't be restored.
fn no_plan(request: Str, keep: Str = "3650d") -> Text {
  failed = run_plan(request, keep)
  expect failed.exit_code == 1 and failed.stdout == ""
  failed.stderr
}

test "a plan follows the current branch back across its failover" with scenarios {
  with_archive(two_branches(), age: a_year, () => {
    expect run_plan("--to 1970-01-01T00:45:00Z") == CommandResult {
      stdout: listing("b1-1 s1-1 s1-2 s2-3 s2-4"),
      stderr: "plan: branch 2, to 1970-01-01T00:45:00Z\n",
    }
  })
}

test "a plan can be for a branch that was left behind" with scenarios {
  with_archive(two_branches(), age: a_year, () => {
    expect run_plan("--to 1970-01-01T00:40:00Z --branch 1 --null") == CommandResult {
      stdout: "top/b1-3\0top/s1-3\0",
      stderr: "plan: branch 1, to 1970-01-01T00:40:00Z\n",
    }

    alone = run_plan("--to 1970-01-01T00:32:00Z --branch 1")
    expect alone.exit_code == 0 and alone.stdout == listing("b1-3")
  })
}

test "a plan for the tip takes the first sound copies, and ends with the tip" with scenarios {
  with_archive(two_branches(), age: a_year, () => {
    for name in ["2-3", "2-4"] { remove_file("top/s{name}") }
    land(named("a/1-2", damaged(segment(1, 2), size: 2)))
    land(named("b/1-2", segment(1, 2)))
    land(with_times(segment(1, 4), 40, 40))
    land(with_times(backup(1, 2), 22, 22))
    land(damaged(backup(1, 3), size: 2))
    expect run_plan("--to tip") == CommandResult {
      stdout: listing("b1-2 b/1-2 s1-3 s1-4"),
      stderr: "plan: branch 1, to 1970-01-01T00:40:00Z\n",
    }
  })
}

test "a plan says how many of its files cleaning may remove" with scenarios {
  with_archive(two_branches(), age: a_year, () => {
    land(backup_in_second_tip())
    land(with_times(backup(1, 4), 41, 41))
    expect run_plan("--to 1970-01-01T01:25:00+01:00", keep: "5m") == CommandResult {
      stdout: listing("b1-1 s1-1 s1-2"),
      stderr: "plan: branch 2, to 1970-01-01T00:25:00Z\nwarning: cleaning may remove 3 of these files\n",
    }

    expect not run_plan("--to tip", keep: "5m").stderr.contains("warning")

    // A later backup takes over from the first, but segment 1/2 is still needed.
    remove_file("top/b2-4")
    land(with_times(backup(1, 2), 28, 28))
    some_needed = run_plan("--to 1970-01-01T00:25:00Z", keep: "5m")
    expect some_needed.stdout == listing("b1-1 s1-1 s1-2")
    expect some_needed.stderr.ends_with("\nwarning: cleaning may remove 2 of these files\n")
  })
}

test "the other branch's segment doesn't fill a gap in a plan" with scenarios {
  with_archive(two_branches(), age: a_year, () => {
    remove_file("top/s2-3")
    expect no_plan("--to 1970-01-01T00:35:00Z") == """
      howfar: branch 2 can't be restored to 1970-01-01T00:35:00Z
      earlier: 1970-01-01T00:30:00Z
      missing: segment 2/3

      """
    land(backup_in_second_tip())
    expect no_plan("--to 1970-01-01T00:35:00Z") == """
      howfar: branch 2 can't be restored to 1970-01-01T00:35:00Z
      earlier: 1970-01-01T00:30:00Z
      later: 1970-01-01T00:40:00Z
      missing: segment 2/3

      """
  })
}

test "a gap from before the period is named, though the report doesn't name it" with scenarios {
  with_archive(two_branches(), age: a_year, () => {
    remove_file("top/s1-2")
    land(backup_in_second_tip())
    expect not howfar("report", keep: "1m").stdout.contains("missing")
    expect no_plan("--to 1970-01-01T00:35:00Z", keep: "1m").ends_with("\nmissing: segment 1/2\n")
  })
}

test "a plan doesn't settle for less than a damaged tip" with scenarios {
  with_archive(two_branches(), age: a_year, () => {
    land(damaged(second_tip(), size: 2))
    expect no_plan("--to tip") == """
      howfar: branch 2 can't be restored to its tip at 1970-01-01T00:55:00Z
      earlier: 1970-01-01T00:38:00Z
      missing: segment 2/4

      """
  })
}

test "a plan uses neither of two segments that contradict each other" with scenarios {
  files = trunk(1, 8, backups: [1, 4])
  with_archive(files, age: a_year, () => {
    land(named("other/s1-6", with_times(segment(1, 6), 60, 69)))
    expect no_plan("--to tip", keep: "30m").ends_with("\nmissing: segment 1/6\n")
  })
}

test "a plan is refused for a bad moment, or a branch with no settled file" with scenarios {
  with_archive(two_branches(), age: a_year, () => {
    expect_plan_refused(each("", "--to now", "--to 1970-01-01", "--to 1970-01-01T00:25:00"), "--to")
    expect_plan_refused("--to 1970-01-01T00:25:00Z --branch 3", "branch 3 has no settled file")
    expect_plan_refused("--to tip --branch=-1", "--branch")
  })
}

test "while a file can't be read, a plan needs both a branch and a time" with scenarios {
  with_archive(two_branches(), age: a_year, () => {
    main_host().edit_disk(disk => disk.denied = ["top/s1-4"])
    for request in ["--to tip", "--to tip --branch 2", "--to 1970-01-01T00:16:00Z"] {
      expect_plan_refused(request, "can't be read")
    }

    planned = run_plan("--to 1970-01-01T00:16:00Z --branch 2")
    expect planned.exit_code == 0 and planned.stdout == listing("b1-1 s1-1")
  })
}

test "an archive with no settled file has no plan" with scenarios {
  with_archive([], () => {
    write_file("top/notes", "hello")
    expect no_plan("--to {each("tip", "1970-01-01T00:25:00Z")}").contains("nothing can be restored")
    expect_plan_refused("--to tip --branch 1", "branch 1 has no settled file")
    main_host().edit_disk(disk => disk.denied = ["top/notes"])
    expect_plan_refused("--to tip", "can't be read")
  })
}

test "a plan needs --null only if one of its own paths has a newline" with scenarios {
  with_archive(two_branches(), age: a_year, () => {
    land(named("a\nb", segment(1, 2)))
    write_file("top/empty", "")
    expect run_plan("--to 1970-01-01T00:20:00Z").stdout == listing("b1-1 s1-1")
    expect_plan_refused("--to 1970-01-01T00:21:00Z", "--null")
    expect run_plan("--to 1970-01-01T00:21:00Z -0").stdout.ends_with("1-1\0top/a\nb\0")
  })
}

// Branch 1 has segments 1 to 5, and a backup at their start.
fn one_branch() -> List<File> {
  segments(1, [1, 2, 3, 4, 5]) + [with_times(backup(1, 1), 10, 10)]
}

test "a plan warns of an empty file that may be the real tip" with scenarios {
  with_archive(one_branch(), age: a_year, () => {
    write_file("top/s1-6", "")
    expect run_plan("--to tip") == CommandResult {
      stdout: listing("b1-1 s1-1 s1-2 s1-3 s1-4 s1-5"),
      stderr: "plan: branch 1, to 1970-01-01T01:00:00Z\nwarning: passed over s1-6\n",
    }
  })
}

test "a plan warns of a file that may be a failover's" with scenarios {
  with_archive(one_branch(), age: a_year, () => {
    write_file("top/s2-4", "HFB1 segment database=shop segment=2/4 par")
    expect run_plan("--to 1970-01-01T00:45:00Z") == CommandResult {
      stdout: listing("b1-1 s1-1 s1-2 s1-3 s1-4"),
      stderr: "plan: branch 1, to 1970-01-01T00:45:00Z\nwarning: passed over s2-4\n",
    }
  })
}

test "a file that was passed over is named even if there's no plan" with scenarios {
  with_archive(one_branch(), age: a_year, () => {
    write_file("top/s1-3", "")
    expect no_plan("--to tip --branch 1")
      .ends_with("\nmissing: segment 1/3\nwarning: passed over s1-3\n")
  })
}

table Content | text: Str {
  empty       | ""
  junk        | "hello"
  bad_header  | "HFB1 segment database=shop color=red\n"
  foreign     | "HFB1 segment database=blog\n"
  cut_short   | "HFB1 backup database=shop segment=1/2 at=1970-01-01T00:20:00Z size=4\n"
  failover    | "HFB1 backup database=shop segment=2/3 parent=1/2 at=1970-01-01T00:30:00Z size=0\n"
}

table Name | text: Str {
  plain    | "x"
  nested   | "log/a b"
  forging  | "y\nplan: branch 9"
  colored  | "\u{1b}[31mz"
  hidden   | ".part"
}

data Extra { name: Name, content: Content, is_busy: Bool }

// Runs a command while the busy files keep changing, so that they never settle.
fn run_beside(extras: [Extra], command: Str) -> HostProcess {
  for extra in extras { write_file("top/{extra.name.text}", extra.content.text) }
  process = start_command(command_line(command, keep: "3650d"))
  while process.wait_for_exit(1s) is none {
    for extra in extras.filter(each => each.is_busy) {
      write_file("top/{extra.name.text}", extra.content.text)
    }
  }

  process
}

// The warning that a line of a report calls for.
fn warning_for(line: Str) -> Text? {
  if line.strip_prefix("unsettled: ") is some(name) { return "warning: passed over {name}" }
  (rest, _) = (try line.strip_prefix("ignored: ")).cut_text(": it")
  if line.ends_with("belongs to the database blog") { none } else { "warning: passed over {rest}" }
}

table Asked     | text: Str                              | is_exact: Bool {
  tip           | "--to tip"                             | false
  tip_of_branch | "--to tip --branch 1"                  | false
  time          | "--to 1970-01-01T00:35:00Z"            | false
  too_early     | "--to 1969-12-31T23:00:00Z"            | false
  only_drills   | "--to tip --drill 1 --drill 2"         | false
  no_branch     | "--to tip --branch 7"                  | false
  both          | "--to 1970-01-01T00:35:00Z --branch 1" | true
  both_early    | "--to 1969-12-31T23:00:00Z --branch 1" | true
}

test "a plan warns of just what a report calls unsettled or ignored, unless it's exact or refuses" (
  drawn: List<Extra>,
  asked: Asked,
  has_link: Bool,
) with scenarios {
  with_archive(one_branch(), age: a_year, () => {
    if has_link {
      as_other_program(() => {
        io.make_folders("top/log")
        file_details.make_symlink("log", "top/link")
      })
    }

    extras = Map.of(drawn, extra => (extra.name, extra)).values()
    expected = run_beside(extras, "report").stdout().lines().filter_map(warning_for)
    planned = run_beside(extras, "plan {asked.text}")
    warnings = planned.stderr().lines().filter(line => line.starts_with("warning: "))
    is_silent = asked.is_exact or planned.exit_code() == 2
    expect warnings.join("\n") == if is_silent { "" } else { expected.join("\n") }
  })
}
