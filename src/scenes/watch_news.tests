// What the watcher tells, and when.
import server/scenarios { becomes_true, remove_file, start_command, write_file }
import ../archive { File }
import ../header { Header }
import ../samples { contents, place, segment, short }
import ./machine {
  after_failover, command_line, howfar, land, lines_about, news_after, saved_map, start_watching,
  with_archive,
}

test "the watcher reports a loss, names the segment, and reports its return" with scenarios {
  with_archive(after_failover(), () => {
    process = start_watching()
    expect saved_map() == process.stdout()
    expect news_after(process, () => remove_file("top/s2-4")) == """
      lost: branch 2, 00:40 to 01:00
      missing: segment 2/4
      branch 2 after 1/3 (current): tip 2/5 at 01:00, NOT recoverable
      promise: BROKEN, no backup leads to the current tip
      keep: b1-1
      keep: s1-1
      keep: s1-2
      """
    expect saved_map().contains("missing: segment 2/4")
    returned = news_after(process, () => land(segment(2, 4, place(1, 3))))
    expect returned.starts_with("gained: branch 2, 00:40 to 01:00\n")
    expect returned.contains("promise: kept")
  })
}

test "a replaced file leaves the map until it settles, but raises no alarm" with scenarios {
  with_archive(after_failover(), () => {
    process = start_watching()
    printed = news_after(process, () => {
      land(segment(1, 3))
      expect becomes_true(1s, () => saved_map().contains("BROKEN"))
      expect saved_map().contains("\nunsettled: s1-3\n")
    })

    expect printed == "" and saved_map().contains("promise: kept")
  })
}

test "replacing the file beyond a gap gives no all-clear" with scenarios {
  with_archive(after_failover(), () => {
    remove_file("top/s2-4")
    process = start_watching()
    expect news_after(process, () => land(segment(2, 5, place(1, 3)))) == ""
  })
}

test "whichever file has gone, replacing another is neither an alarm nor an all-clear"
    with scenarios {
  with_archive(after_failover(), () => {
    var files = after_failover()
    remove_file("top/{files.remove(each(0..9)).name}")
    process = start_watching()
    printed = news_after(process, () => land(files[each(0..8)]))
    expect ["promise: ", "lost: ", "missing: "].all(word => not printed.contains(word))
  })
}

test "an unneeded file that's overwritten with a needed one is taken off the list" with scenarios {
  with_archive(after_failover(), () => {
    process = start_watching()
    expect process.stdout().contains("\nunneeded: s1-0\n")
    printed = news_after(process, () => {
      write_file("top/s1-0", "")
      scenarios.wait(1s)
      write_file("top/s1-0", contents(segment(2, 6, place(1, 3))))
    })

    expect printed.contains("tip 2/6") and printed.lines().has("keep: s1-0")
  })
}

// Lands a new file ten times a second, so the folder is never quiet and each look finds a change.
fn keep_busy(tenths: Int) {
  for count in 0..tenths {
    write_file("top/noise{count}", "")
    scenarios.wait(100ms)
  }
}

test "a busy folder doesn't put off bad news" with scenarios {
  with_archive(after_failover(), () => {
    process = start_watching()
    remove_file("top/s2-4")
    keep_busy(35)
    expect not process.stdout().contains("lost: ")
    keep_busy(15)
    expect short(process.stdout())
      .contains("lost: branch 2, 00:40 to 01:00\nmissing: segment 2/4\n")
  })
}

// Lands segments of a second each after 2/5, whole and in order, with a pause after each.
fn land_quickly(numbers: [Size], pause: Duration) {
  for number in numbers {
    from = samples.minute(60) + 1s * (number - 6)
    file = segment(2, number, place(1, 3))
    land(File { ..file, header: Header { ..file.header, from, to: from + 1s } })
    scenarios.wait(pause)
  }
}

test "healthy segments aren't called missing while one lands each second" with scenarios {
  with_archive(after_failover(), () => {
    process = start_watching()
    land_quickly(archive.indexes(6, 20), 1s)
    reporter = start_command(command_line("report"))
    land_quickly(archive.indexes(20, 25), 1s)
    expect reporter.exit_code() == 0 and reporter.stdout().contains("\nunsettled: ")
    expect lines_about("missing", process.stdout() + reporter.stdout()) == ""
  })
}

test "however fast segments land, the watcher's map and news name just a real gap" with scenarios {
  with_archive(after_failover(), () => {
    process = start_watching("--rescan 3s")
    pause = each(70ms, 700ms, 3s)
    count = Size(8000 / pause.ms())
    for number in archive.indexes(6, 6 + count) {
      land_quickly([number], pause)
      expect saved_map().contains("promise: kept") and not saved_map().contains("missing: ")
    }

    next = 6 + count
    land_quickly(archive.indexes(next + 1, next + 1 + count), pause)
    expect lines_about("missing", process.stdout()) == "missing: segment 2/{next}"
    expect lines_about("missing", saved_map()) == "missing: segment 2/{next}"
  })
}

test "the promise breaks as time passes with no new segment" with scenarios {
  with_archive(after_failover(), () => {
    process = start_watching("--max-lag 3m --rescan 1m")
    expect news_after(process, () => scenarios.wait(4m))
      == "promise: BROKEN, the current tip is too old"
  })
}

test "a stall is told when --max-lag runs out, and not at the next rescan" with scenarios {
  with_archive(after_failover(), () => {
    process = start_watching("--max-lag 30s")
    expect news_after(process, () => scenarios.wait(30s))
      == "promise: BROKEN, the current tip is too old"
  })
}

test "as time alone goes by, the map's verdict keeps up with a fresh look's" with scenarios {
  with_archive(after_failover(), () => {
    // The tip starts out in the future, then its chain is too short, and in the end it's too old.
    scenarios.move_clock(-8m)
    process = start_watching("--rescan 1h --max-lag 5m", keep: "43m")
    var verdicts = List<Text>()
    scenarios.wait(30s)
    for _ in 0..15 {
      verdict = howfar("report --max-lag 5m", keep: "43m").stdout.lines()[1]
      expect saved_map().lines()[1] == verdict
      verdicts.push_unique(verdict)
      scenarios.wait(1m)
    }

    expect verdicts.size == 4
    told = process.stdout().lines().filter(line => line.starts_with("promise: ")).join("\n")
    expect told == verdicts.join("\n")
  })
}
