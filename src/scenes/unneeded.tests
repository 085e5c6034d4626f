// What `unneeded` lists, and when it refuses.
import server/scenarios { CommandResult, main_host, remove_file, run_command, write_file }
import ../archive { File }
import ../samples { backup, contents, damaged, named, place, segment, segments, trunk, with_times }
import ./machine {
  a_year, after_failover, howfar, howfar_at_once, land, lines_about, listing, report_without_time,
  with_archive,
}

test "removing the unneeded files keeps the promise, and leaves nothing to remove" with scenarios {
  with_archive(after_failover(), () => {
    listed = run_command("unneeded top/ --database shop --keep 20m")
    expect listed == CommandResult { stdout: "top/s1-0\ntop/b1-1\ntop/s1-1\ntop/s1-2\n" }
    for path in listed.stdout.lines() { remove_file(path) }
    expect howfar("report").exit_code == 0
    expect howfar("unneeded") == CommandResult {}
  })
}

test "a path with a newline is only listed with --null" with scenarios {
  with_archive(after_failover(), () => {
    write_file("top/x\nb1-3", contents(segment(1, 2)))
    refused = howfar("unneeded")
    expect refused.exit_code == 2 and refused.stdout == "" and refused.stderr.contains("--null")
    expect howfar("unneeded -0").stdout.ends_with("\0top/s1-2\0top/x\nb1-3\0")
  })
}

test "nothing is unneeded while a file can't be read" with scenarios {
  with_archive(after_failover(), () => {
    main_host().edit_disk(disk => disk.denied = ["top/s1-4"])
    refused = howfar("unneeded")
    expect refused.exit_code == 2 and refused.stdout == ""
    expect report_without_time().ends_with("unreadable: s1-4: access is denied\n")
  })
}

// With a period of 30 minutes, the second backup is the one to keep.
fn eight_segments() -> List<File> { trunk(1, 8, backups: [1, 4]) }

test "each copy of the backup that the period needs stays" with scenarios {
  with_archive(eight_segments() + [named("spare/b1-4", backup(1, 4))], age: a_year, () => {
    expect howfar_at_once("unneeded --null")
      == CommandResult { stdout: "top/b1-1\0top/s1-1\0top/s1-2\0top/s1-3\0" }
  })
}

test "an old file isn't listed if it's damaged, hidden or not this database's" with scenarios {
  with_archive(eight_segments(), age: a_year, () => {
    land(damaged(segment(1, 2), size: 2))
    land(named("log/.1-1.part", segment(1, 1)))
    write_file("top/blog/1-1", contents(segment(1, 1)).replace("shop", "blog"))
    write_file("top/notes", "hello\n")
    expect howfar_at_once("unneeded") == CommandResult { stdout: listing("b1-1 s1-1 s1-3") }
  })
}

test "an old copy with a newline in its name stops the whole listing" with scenarios {
  with_archive(eight_segments() + [named("old\ncopy", segment(1, 2))], age: a_year, () => {
    expect howfar_at_once("unneeded") == CommandResult {
      exit_code: 2,
      stderr: "howfar: a path has a newline in it, so use --null\n",
    }
  })
}

test "cleaning keeps more while a branch point is missing" with scenarios {
  first = trunk(1, 4)
  second = [backup(2, 5, place(1, 4)), segment(2, 5, place(1, 4))]
  third = segments(3, [7, 8, 9, 10], place(2, 6)) + [backup(3, 10, place(2, 6))]
  with_archive(first + second + third, age: a_year, () => {
    expect howfar_at_once("unneeded") == CommandResult { stdout: listing("b1-1 s1-1 s1-2") }
    land(segment(2, 6, place(1, 4)))
    expect howfar_at_once("unneeded")
      == CommandResult { stdout: listing("b1-1 s1-1 s1-2 b1-3 s1-3 s1-4") }
  })
}

// Branch 2 began after 1/7, and has lost 2/8.
fn behind_gap() -> List<File> {
  fork = place(1, 7)
  backups = [with_times(backup(1, 5), 50, 50), with_times(backup(2, 13, fork), 130, 130)]
  segments(1, [5, 6, 7]) + segments(2, [9, 10, 11, 12, 13], fork) + backups
}

// An earlier promotion also took the number 2, and left this.
fn leftover() -> File { segment(2, 3, place(1, 2)) }

test "what lies behind a gap stays, though another promotion took the same number" with scenarios {
  with_archive(behind_gap() + [damaged(leftover(), size: 2)], age: a_year, () => {
    expect howfar_at_once("unneeded") == CommandResult {}
    expect lines_about("missing", howfar_at_once("report").stdout) == "missing: segment 2/8"
    remove_file("top/s2-9")
    expect howfar_at_once("unneeded") == CommandResult {}
  })
}

test "what lies behind a gap stays, though another promotion left a whole segment" with scenarios {
  with_archive(behind_gap() + [leftover()], age: a_year, () => {
    expect howfar_at_once("unneeded") == CommandResult { stdout: listing("s2-3") }
    expect lines_about("missing", howfar_at_once("report").stdout) == "missing: segment 2/8"
  })
}

test "another promotion's file doesn't keep what the period can do without" with scenarios {
  with_archive(behind_gap() + [damaged(leftover(), size: 2)], age: a_year, () => {
    land(segment(1, 4))
    land(with_times(backup(1, 4), 40, 40))
    expect howfar_at_once("unneeded") == CommandResult { stdout: listing("b1-4 s1-4") }

    for name in ["b1-4", "s1-4"] { remove_file("top/{name}") }
    land(with_times(backup(2, 10, place(1, 7)), 100, 100))
    expect howfar_at_once("unneeded")
      == CommandResult { stdout: listing("b1-5 s1-5 s1-6 s1-7 s2-9") }
  })
}
