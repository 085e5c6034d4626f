// How the watcher keeps up with the archive's folder, whatever happens to it.
import io
import tasks
import server/scenarios { main_host, remove_file, write_file }
import ../samples { backup, contents, place, segment, short, with_times }
import ./machine {
  after_failover, as_other_program, expect_map_is_fresh, news_after, saved_map, start_watching,
  with_archive,
}

test "a folder that's moved out takes its segments with it" with scenarios {
  with_archive(after_failover(), () => {
    write_file("top/late/s", contents(segment(2, 6, place(1, 3))))
    process = start_watching()
    printed = news_after(process, () => as_other_program(() => io.rename("top/late", "late")))
    expect printed.starts_with("lost: branch 2, 01:00 to 01:10\nmissing: segment 2/6\n")
  })
}

test "a segment that Linux doesn't report is looked for before a stall is told" with scenarios {
  with_archive(after_failover(), () => {
    process = start_watching("--max-lag 1m")
    next = contents(with_times(segment(2, 6, place(1, 3)), 60, 61))
    main_host().edit_disk(disk => { disk.files["top/s2-6"] = copy next.bytes })
    expect not news_after(process, () => scenarios.wait(1m)).contains("promise: ")
  })
}

test "the watcher outlives its archive, and picks up another in its place" with scenarios {
  with_archive(after_failover(), () => {
    process = start_watching()
    gone = news_after(process, () => as_other_program(() => io.rename("top", "away")))
    expect gone.starts_with("lost: branch 1, 00:15 to 00:50\nlost: branch 2, 00:40 to 01:00\n")
    expect gone.contains("unreadable: .: no such file or folder")
    back = news_after(process, () => as_other_program(() => io.rename("away", "top")))
    expect back.contains("promise: kept")
    expect news_after(process, () => remove_file("top/s2-5")).contains("missing: segment 2/5")
  })
}

test "a change that Linux doesn't report is found by the rescan" with scenarios {
  with_archive(after_failover(), () => {
    process = start_watching("--rescan 1m")
    main_host().edit_disk(disk => { _ = disk.files.swap_remove("top/s2-4") })
    expect news_after(process, () => scenarios.wait(1m)).contains("missing: segment 2/4")
  })
}

test "folder events don't put off renewing the watch" with scenarios {
  with_archive(after_failover(), () => {
    as_other_program(() => for count in 0..8 { io.make_folders("top/{count}") })
    process = start_watching("--rescan 1m")

    // Only a new watch needs more of them, so its failure shows when it was made.
    main_host().edit_disk(disk => disk.max_watches = 0)
    for count in 0..8 {
      scenarios.wait(9s)
      expect process.stderr().contains("can't watch for now") == (count >= 6)
      as_other_program(() => io.remove("top/{count}"))
    }
  })
}

test "with no watches left, the watcher falls back on scanning" with scenarios {
  with_archive(after_failover(), () => {
    process = start_watching()
    main_host().edit_disk(disk => disk.max_watches = 1)
    write_file("top/new/s", contents(segment(2, 6, place(1, 3))))
    expect news_after(process, () => {}).contains("tip 2/6")
    expect news_after(process, () => remove_file("top/new/s")).contains("missing: segment 2/6")
    expect process.stderr().contains("can't watch for now")
  })
}

type Slot = Int where 0 <= it <= 5

type Action =
  | write_slowly(Slot, content: Slot)
  | save(Slot, content: Slot)
  | cut_short(Slot)
  | remove(Slot)
  | rename(Slot, to: Slot)
  | rename_folder(is_hidden: Bool)
  | remove_folder
  | pause(Slot)

fn perform(action: Action) {
  paths: List<Path> = ["top/s1-3", "top/s2-4", "top/b1-3", "top/.part", "top/a/x", "top/a/y"]
  fork = place(1, 3)
  files = [
    segment(1, 3),
    segment(2, 4, fork),
    segment(2, 6, fork),
    backup(1, 3),
    backup(2, 5, fork),
    with_times(segment(1, 3), 30, 39),
  ]
  match action {
    :write_slowly(slot, content) => {
      io.make_folders("top/a")
      file = io.open_to_write(paths[slot])
      file.resize(0)
      for part in contents(files[content]).bytes.chunks(60) {
        file.add(part)
        _ = tasks.sleep(1500ms)
      }
    }
    :save(slot, content) => {
      io.make_folders("top/a")
      io.save(paths[slot], contents(files[content]))
    }
    :cut_short(slot) => io.open_to_write(paths[slot]).resize(100)
    :remove(slot) => io.remove(paths[slot])
    :rename(slot, to) => io.rename(paths[slot], paths[to])
    :rename_folder(is_hidden) => io.rename("top/a", if is_hidden { "top/.a" } else { "top/b" })
    :remove_folder => io.remove_tree("top/a")
    :pause(length) => { _ = tasks.sleep(700ms * length) }
  }
}

// An action may fail because of the other program's, which is part of what's being tried.
fn perform_all(actions: [Action]) {
  for action in actions.first_items(8) {
    perform(action) catch _ {}
  }
}

test "whatever two programs do at once, the map ends up as a fresh look's" (
  first: List<Action>,
  second: List<Action>,
) with scenarios {
  with_archive(after_failover(), () => {
    process = start_watching()
    main_host().run_function(() => {
      _ = tasks.all(() => perform_all(first), () => perform_all(second))
    })

    scenarios.wait(10s)
    expect_map_is_fresh()
    last_verdict = process.stdout().lines().last_where(line => line.starts_with("promise: "))
    expect last_verdict == saved_map().lines()[1] and process.exit_code() is none

    // What's wrong in the end has been told.
    for line in saved_map().lines().filter(line => line.starts_with("damaged: ")) {
      expect process.stdout().lines().has(line)
    }

    if not short(saved_map()).contains("recoverable: branch 2, 00:40 to 01:") {
      expect process.stdout().contains("\nlost: branch 2, ")
      expect ["missing: ", "replaced: "].any(word => process.stdout().contains("\n{word}"))
    }
  })
}
