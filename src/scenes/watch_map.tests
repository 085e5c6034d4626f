// How the watcher looks after its map file.
import file_details
import io
import server/scenarios { becomes_true, main_host, read_file, remove_file, run_command }
import ../samples { backup, contents, segment }
import ./machine {
  a_year, after_failover, as_other_program, expect_map_is_fresh, howfar, howfar_at_once, news_after,
  saved_map, start_watching, with_archive,
}

test "a watcher whose reader has gone takes its map with it" with scenarios {
  with_archive(after_failover(), () => {
    process = start_watching()
    process.close_output()
    remove_file("top/s2-4")
    expect process.wait_for_exit(10s) == 2 and read_file("out/map") is none
  })
}

test "a watcher that's stopped takes its map with it" with scenarios {
  with_archive(after_failover(), () => {
    process = start_watching()
    process.signal(:term)
    expect process.wait_for_exit(1s) == 143
      and process.stderr() == ""
      and read_file("out/map") is none
  })
}

test "a watcher refuses a missing archive, or a map that would do harm" with scenarios {
  with_archive(after_failover(), () => {
    expect run_command("watch nowhere --database shop --keep 20m").exit_code == 2
    expect howfar("watch --map top/b1-3").exit_code == 2
    expect howfar("watch --map /dev/null").exit_code == 2
    expect read_file("top/b1-3") == contents(backup(1, 3))
  })
}

test "a watcher that can't save its first map exits with 2, and leaves none" with scenarios {
  with_archive([segment(1, 1), backup(1, 1)], age: a_year, () => {
    (map, reason) =
      each(("top/map", "the map can't be inside the archive"), ("nowhere/map", "nowhere"))
    refused = howfar_at_once("watch --map {map}")
    expect refused.exit_code == 2 and refused.stdout == "" and refused.stderr.contains(reason)
    expect read_file(map) is none
  })
}

test "a link that takes the map's place doesn't lead the watcher into the archive" with scenarios {
  with_archive(after_failover(), () => {
    process = start_watching(map: "b1-3")
    is_folder = each(false, true)
    as_other_program(() => {
      link: Path = if is_folder { "out" } else { "out/b1-3" }
      io.rename(link, "away")
      file_details.make_symlink(if is_folder { "top" } else { "../top/b1-3" }, link)
    })

    expect news_after(process, () => remove_file("top/s2-4")).contains("missing: segment 2/4")
    process.signal(:term)
    expect process.wait_for_exit(1s) == 143
    expect read_file("top/b1-3") == contents(backup(1, 3))
  })
}

test "the map is kept up while the archive's path leads nowhere" with scenarios {
  with_archive(after_failover(), () => {
    process = start_watching()
    _ = news_after(process, () => as_other_program(() => {
      io.rename("top", "away")
      file_details.make_symlink("top", "top")
    }))

    expect saved_map().contains("promise: BROKEN")
  })
}

// It's so full that removing the old map doesn't make room for a new one.
fn fill_disk() { main_host().edit_disk(disk => disk.free_bytes = -10_000) }

test "a full disk costs the map, and not the warnings" with scenarios {
  with_archive(after_failover(), () => {
    process = start_watching()
    printed = news_after(process, () => {
      remove_file("top/s2-4")
      fill_disk()
    })

    expect printed.contains("missing: segment 2/4") and read_file("out/map") is none
  })
}

test "a loss gets onto the map once its folder can be written again" with scenarios {
  with_archive(after_failover(), () => {
    process = start_watching()
    as_other_program(() => file_details.chmod("out", 0o555))
    remove_file("top/s2-4")
    scenarios.wait(6s)
    expect process.stdout().contains("lost: ") and process.stderr().contains("can't save the map")
    as_other_program(() => file_details.chmod("out", 0o755))
    expect becomes_true(10s, () => read_file("out/map") is some(map) and map.contains("BROKEN"))
  })
}

type Obstacle = read_only | full_disk | folder_away | link_in_place | folder_in_place

fn obstruct(obstacle: Obstacle) {
  match obstacle {
    :read_only => as_other_program(() => file_details.chmod("out", 0o555))
    :full_disk => fill_disk()
    :folder_away => as_other_program(() => io.rename("out", "away"))
    :link_in_place => as_other_program(() => {
      io.remove("out/map")
      file_details.make_symlink("elsewhere", "out/map")
    })
    :folder_in_place => as_other_program(() => {
      io.remove("out/map")
      io.make_folders("out/map")
    })
  }
}

fn clear(obstacle: Obstacle) {
  match obstacle {
    :read_only => as_other_program(() => file_details.chmod("out", 0o755))
    :full_disk => main_host().edit_disk(disk => disk.free_bytes = 1_000_000)
    :folder_away => as_other_program(() => io.rename("away", "out"))
    :link_in_place | :folder_in_place => as_other_program(() => io.remove("out/map"))
  }
}

test "whatever kept the map from being saved, and however long, it's right ten seconds later"
    with scenarios {
  with_archive(after_failover(), () => {
    process = start_watching()
    obstacle = each(Obstacle.all)
    obstruct(obstacle)
    remove_file("top/s2-4")
    scenarios.wait(each(1s, 6s, 100s))
    clear(obstacle)
    scenarios.wait(10s)
    expect_map_is_fresh()

    // The log isn't filled by the attempts in between.
    expect process.stderr().count("can't save the map") == 1 and process.stderr().lines().size <= 2
  })
}
