// What `report` prints, and how it exits.
import server/scenarios { CommandResult, main_host, remove_file, run_command, write_file }
import ../archive { File }
import ../samples { contents, damaged, named, place, segment, with_times }
import ./machine { after_failover, howfar, land, report_without_time, with_archive }

test "a report has the verdict, each branch's chain, the map and the unneeded files"
    with scenarios {
  with_archive(after_failover(), () => {
    expect report_without_time() == """
      promise: kept
      branch 1: tip 1/4 at 00:50, safe back to 00:15 from b1-1
      branch 2 after 1/3 (current): tip 2/5 at 01:00, safe back to 00:15 from b1-1
      recoverable: branch 1, 00:15 to 00:50
      recoverable: branch 2, 00:40 to 01:00
      unneeded: s1-0
      unneeded: b1-1
      unneeded: s1-1
      unneeded: s1-2

      """
    expect howfar("report").exit_code == 0
  })
}

test "a report names the missing segment, and each file that doesn't count" with scenarios {
  with_archive(after_failover(), () => {
    land(damaged(segment(2, 4, place(1, 3)), size: 1))
    land(named("rival", with_times(segment(1, 1), 10, 19)))
    write_file("top/other", contents(segment(1, 9)).replace("shop", "blog"))
    write_file("top/x\npromise: kept", "hello")
    expect report_without_time() == """
      promise: BROKEN, no backup leads to the current tip
      branch 1: tip 1/4 at 00:50, safe back to 00:35 from b1-3
      branch 2 after 1/3 (current): tip 2/5 at 01:00, NOT recoverable
      recoverable: branch 1, 00:15 only
      recoverable: branch 1, 00:35 to 00:50
      missing: segment 1/1
      missing: segment 2/4
      damaged: rival: another file differs, and is also segment 1/1
      damaged: s1-1: another file differs, and is also segment 1/1
      damaged: s2-4: its body has 1 byte, not 4
      ignored: other: it belongs to the database blog
      ignored: x�promise: kept: it has no header

      """
    expect howfar("report").exit_code == 1
  })
}

test "a report names a misfit" with scenarios {
  with_archive(after_failover(), () => {
    land(with_times(segment(2, 5, place(1, 3)), 51, 60))
    expect report_without_time().contains("\nmisfit: s2-5 doesn't follow on from s2-4\n")
  })
}

test "the promise can be broken by a short chain, or an old or future tip" with scenarios {
  with_archive(after_failover(), () => {
    too_short = howfar("report", keep: "7d")
    expect too_short.exit_code == 1 and too_short.stdout.contains("far enough")
    scenarios.wait(10m)
    expect howfar("report").exit_code == 0
    stale = howfar("report --max-lag 5m")
    expect stale.exit_code == 1 and stale.stdout.contains("too old")
    scenarios.wait(9m)
    expect howfar("report").exit_code == 0
    scenarios.wait(1m)
    expect howfar("report").exit_code == 1
    land(with_times(segment(2, 6, place(1, 3)), 60, 9_000))
    misdated = howfar("report")
    expect misdated.exit_code == 1 and misdated.stdout.contains("dated in the future")
  })
}

test "a missing folder or a bad option is trouble, and not a verdict" with scenarios {
  with_archive(after_failover(), () => {
    expect run_command("report nowhere --database shop --keep 20m")
      == CommandResult { exit_code: 2, stderr: "howfar: \"nowhere\": no such file or folder\n" }
    expect run_command("report top --database shop --keep=-1h").exit_code == 2
    expect run_command("report top --database shop").exit_code == 2
  })
}

test "a broken promise doesn't pass for kept when its branch can't be read" with scenarios {
  with_archive(after_failover(), () => {
    remove_file("top/s2-4")
    main_host().edit_disk(disk => disk.denied = ["top/s2-5"])
    expect report_without_time().starts_with("promise: BROKEN")
    expect howfar("report").exit_code == 1
  })
}
