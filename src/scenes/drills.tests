// What `--drill` does to each command.
import server/scenarios { CommandResult, main_host, remove_file }
import ../archive { File }
import ../samples { place, segment, short, trunk, with_times }
import ./machine {
  after_failover, expect_plan_refused, howfar_at_once, land, listing, news_after, saved_map,
  start_watching, with_archive,
}

// The database runs on branch 1. Branch 2 is a drill that began after segment 1/2.
fn rehearsed() -> List<File> {
  trunk(1, 9, backups: [1, 5]) + [
    with_times(segment(2, 3, place(1, 2)), 30, 35),
    with_times(segment(2, 4, place(1, 2)), 35, 40),
  ]
}

test "a drill is marked on the map, and isn't the current branch" with scenarios {
  with_archive(rehearsed(), age: 10m, () => {
    expect howfar_at_once("report").exit_code == 1
    reported = howfar_at_once("report --drill 2")
    expect reported.exit_code == 0
    expect short(reported.stdout).contains("""
      promise: kept
      branch 1 (current): tip 1/9 at 01:40, safe back to 00:15 from b1-1
      branch 2 after 1/2 (drill): tip 2/4 at 00:40, safe back to 00:15 from b1-1
      recoverable: branch 1, 00:15 to 01:40
      recoverable: branch 2, 00:30 to 00:40
      """)
  })
}

test "a plan is for a drill only if --branch asks for it" with scenarios {
  with_archive(rehearsed(), age: 10m, () => {
    expect howfar_at_once("plan --drill 2 --to tip") == CommandResult {
      stdout: listing("b1-5 s1-5 s1-6 s1-7 s1-8 s1-9"),
      stderr: "plan: branch 1, to 1970-01-01T01:40:00Z\n",
    }

    expect howfar_at_once("plan --drill 2 --to tip --branch 2") == CommandResult {
      stdout: listing("b1-1 s1-1 s1-2 s2-3 s2-4"),
      stderr: "plan: branch 2, to 1970-01-01T00:40:00Z\nwarning: cleaning may remove 5 of these files\n",
    }
  })
}

test "a real failover after a drill needs no change to the options" with scenarios {
  with_archive(rehearsed(), age: 10m, () => {
    land(with_times(segment(3, 9, place(1, 8)), 90, 96))
    land(with_times(segment(3, 10, place(1, 8)), 96, 105))
    expect howfar_at_once("plan --drill 2 --drill 7 --to tip") == CommandResult {
      stdout: listing("b1-5 s1-5 s1-6 s1-7 s1-8 s3-9 s3-10"),
      stderr: "plan: branch 3, to 1970-01-01T01:45:00Z\n",
    }
  })
}

test "if every branch is a drill, the promise is broken and a plan needs --branch" with scenarios {
  with_archive(rehearsed(), age: 10m, () => {
    drills = "--drill 1 --drill 2"
    reported = howfar_at_once("report {drills}")
    expect reported.exit_code == 1 and not reported.stdout.contains("(current)")
    expect reported.stdout.lines()[1] == "promise: BROKEN, every branch is a drill"
    expect howfar_at_once("plan {drills} --to tip") == CommandResult {
      exit_code: 1,
      stderr: "howfar: every branch is a drill, so choose one with --branch\n",
    }

    expect howfar_at_once("plan {drills} --to tip --branch 1").exit_code == 0
    main_host().edit_disk(disk => disk.denied = ["top/s1-4"])
    expect_plan_refused("{drills} --to tip", "can't be read")
  })
}

const old_files = "b1-1 s1-1 s1-2 s1-3 s1-4"

test "cleaning goes on past a drill, and lists the drill's files too" with scenarios {
  with_archive(rehearsed(), age: 10m, () => {
    expect howfar_at_once("unneeded {each("", "--drill 7", "--drill 1 --drill 2")}")
      == CommandResult {}
    listed = CommandResult { stdout: listing("{old_files} s2-3 s2-4") }
    expect howfar_at_once("unneeded --drill 2") == listed

    // This drill is in the period, and needs nothing that the database doesn't.
    land(with_times(segment(3, 8, place(1, 7)), 80, 85))
    expect howfar_at_once("unneeded --drill 3 --drill 2") == listed
  })
}

test "cleaning leaves a drill's moments in the period, however old its backup is" with scenarios {
  with_archive(rehearsed(), age: 10m, () => {
    land(with_times(segment(2, 5, place(1, 2)), 40, 75))
    expect howfar_at_once("unneeded --drill 2") == CommandResult { stdout: listing("s1-3 s1-4") }
    for name in ["1-3", "1-4"] { remove_file("top/s{name}") }
    expect howfar_at_once("plan --drill 2 --branch 2 --to tip") == CommandResult {
      stdout: listing("b1-1 s1-1 s1-2 s2-3 s2-4 s2-5"),
      stderr: "plan: branch 2, to 1970-01-01T01:15:00Z\n",
    }

    land(segment(1, 10))
    expect howfar_at_once("unneeded --drill 2").stdout == listing("b1-1 s1-1 s1-2 s2-3 s2-4 s2-5")
  })
}

test "each command refuses a bad drill number" with scenarios {
  with_archive(rehearsed(), age: 10m, () => {
    command = each("watch", "report", "unneeded", "plan --to tip")
    for number in ["two", "-1", "2,3", "1/2", "", "99999999999999999999"] {
      refused = howfar_at_once("{command} --drill 2 --drill={number}")
      expect refused.exit_code == 2 and refused.stdout == "" and refused.stderr.contains("--drill")
    }
  })
}

test "the watcher doesn't take a drill for a failover, but follows a real one" with scenarios {
  with_archive(after_failover(), () => {
    process = start_watching("--drill 3")
    expect news_after(process, () => land(segment(3, 4, place(1, 3)))) == """
      gained: branch 3, 00:40 to 00:50
      branch 3 after 1/3 (drill): tip 3/4 at 00:50, safe back to 00:15 from b1-1
      """
    failover = news_after(process, () => land(segment(4, 6, place(2, 5))))
    expect failover.contains("branch 4 after 2/5 (current): ") and not failover.contains("promise")
    expect saved_map().contains("promise: kept") and saved_map().contains("(drill)")
  })
}
