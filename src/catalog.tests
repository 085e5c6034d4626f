import file_details
import system { Disks, FakeDisk, FileTime }
import tasks
import ./archive { File }
import ./findings { Stray }
import ./header
import ./samples { contents, landing, named, segment }

with Fs, Disk, Disks, FileInfo, FileControl = FakeDisk.new()

fn new_catalog() -> Catalog {
  io.make_folders("top")
  Catalog.new(Source { top: "top", database: "shop", settle: 2s })
}

fn Catalog.scan_after(edit self, time: Duration) -> List<Finding> {
  _ = tasks.sleep(time)
  @scan()
  @findings()
}

fn sample(flaw: archive.Flaw?) -> Finding { :file(File { ..segment(1, 1), flaw }) }

test "a file is relied on once it has been left alone" {
  var catalog = new_catalog()
  io.save("top/s1-1", contents(segment(1, 1)))
  expect catalog.scan_after(1s) == [sample(:unsettled)] and catalog.has_unsettled()
  expect catalog.scan_after(1100ms) == [sample(none)] and not catalog.has_unsettled()

  io.save("top/s1-1", contents(segment(1, 1)))
  expect catalog.scan_after(1s) == [sample(:unsettled)]
  io.remove("top/s1-1")
  expect catalog.scan_after(0s).is_empty()
}

test "a file that's open for writing hasn't settled, however long it's quiet" {
  var catalog = new_catalog()
  {
    writer = io.open_to_write("top/s1-1")
    writer.add(contents(segment(1, 1)))
    expect catalog.scan_after(1h) == [sample(:unsettled)]
    _ = writer.size()
  }

  expect catalog.scan_after(0s) == [sample(none)]
}

test "a copy that keeps its old times, as by cp -p, still has to settle" {
  var catalog = new_catalog()
  long_ago = FileTime.from_seconds(0)
  for number in [1, 2] {
    io.open_to_write("top/s").write_at(0, contents(segment(1, number)))
    file_details.set_times("top/s", long_ago, long_ago)
    landed = named("s", segment(1, number))
    expect catalog.scan_after(1s) == [Finding.file(landing(landed))]
    expect catalog.scan_after(2s) == [Finding.file(landed)]
  }
}

test "a file from a disk whose clock is ahead waits the usual time" {
  var catalog = new_catalog()
  Fs.time += 3600 * 1_000_000_000
  io.save("top/s1-1", contents(segment(1, 1)))
  expect catalog.scan_after(0s) == [sample(:unsettled)]
  expect catalog.scan_after(1s) == [sample(:unsettled)]
  expect catalog.scan_after(1100ms) == [sample(none)]
}

test "a touched file is read afresh, even if its size and times are the same" {
  var catalog = new_catalog()
  Fs.files["top/s"] = copy contents(segment(1, 1)).bytes
  _ = catalog.scan_after(3s)
  Fs.files["top/s"] = copy contents(segment(1, 2)).bytes
  catalog.touch("s")
  expect catalog.refresh() and catalog.findings() == [Finding.file(named("s", segment(1, 2)))]
}

test "the longest header is read" {
  var catalog = new_catalog()
  text = contents(segment(1, 1))
  padding = " ".repeat(header.max_bytes + "body".size - text.size)
  io.save("top/s1-1", text.replace("\n", "{padding}\n"))
  expect catalog.scan_after(3s) == [sample(none)]
}

// A file that was passed over in silence could depend on those that are then called unneeded.
test "whichever call of a scan fails, each file is found, or something is called unreadable" {
  var catalog = new_catalog()
  for path in ["s", "a/s", "a/b/s"] { Fs.files["top/{path}"] = copy contents(segment(1, 1)).bytes }
  _ = tasks.sleep(3s)
  Fs.failing_calls = [each(0..120)]
  catalog.scan() catch _ { return }
  strays = catalog.findings().filter_map(f => if f is :stray(stray) { stray } else { none })
  expect strays.all(stray => stray.reason is :unreadable(_))
  expect not strays.is_empty() or catalog.findings().size == 3
}

test "a file has to be exactly as long as its header says" {
  var catalog = new_catalog()
  body = each("", "bod", "body!")
  io.save("top/s1-1", contents(segment(1, 1)).replace("body", body))
  expect catalog.scan_after(3s) == [sample(:wrong_size(body.size))]
}

test "subfolders are searched, but not hidden names" {
  var catalog = new_catalog()
  for path in ["a/b/s", ".snapshot/s", "a/.s.partial", "lost+found/s"] {
    Fs.files["top/{path}"] = copy contents(segment(1, 1)).bytes
  }

  expect catalog.scan_after(3s) == [Finding.file(named("a/b/s", segment(1, 1)))]
}

test "whatever else is there is a stray" {
  var catalog = new_catalog()
  for path in ["empty", "private", "shut/s"] { Fs.files["top/{path}"] = [] }
  file_details.make_symlink("empty", "top/link")
  Fs.denied = ["top/private", "top/shut/s"]
  strays = catalog.scan_after(3s).filter_map(f => if f is :stray(stray) { stray } else { none })
  expect strays.sorted_by(stray => stray.name[..]) == [
    Stray { name: "empty", reason: :bad_header(:no_header) },
    Stray { name: "link", reason: :not_file },
    Stray { name: "private", reason: :unreadable(:denied) },
    Stray { name: "shut/s", reason: :unreadable(:denied) },
  ]
}

// Scans while another program moves something. The fake disk takes 2 ms to list a folder.
fn Catalog.scan_during_move(edit self, delay: Duration, from: Path, to: Path) -> List<Finding> {
  _ = tasks.all(
    () => @scan(),
    () => {
      _ = tasks.sleep(delay)
      io.rename(from, to, durable: false)
    },
  )

  @findings()
}

fn has_segment(found: [Finding], number: header.Number) -> Bool {
  found.any(each => each is :file(file) and file.header == segment(1, number).header)
}

test "a folder that's renamed during a scan isn't passed over" {
  var catalog = new_catalog()
  for number, path in ["a/s", "x", "y", "z"] {
    Fs.files["top/{path}"] = copy contents(segment(1, number)).bytes
  }

  expect has_segment(catalog.scan_during_move(1ms, "top/a", "top/b"), 0)
}

test "whatever is moved within the archive, wherever to and whenever, a scan finds every file" {
  var catalog = new_catalog()
  paths = ["b/c/s", "b/s", "m", "y/s"]
  for number, path in paths {
    Fs.files["top/{path}"] = copy contents(segment(1, number)).bytes
  }

  from = each("b/c/s", "b/c", "b", "m", "y/s", "y")
  to = each("a", "n", "z", "b/a", "b/c/z", "y/z")
  if to.starts_with("{from}/") { return }

  seen = catalog.scan_during_move(1ms * each(0..20), in_top(from), in_top(to))
  for number in 0..paths.size { expect has_segment(seen, number) }
}

fn in_top(name: Str) -> Path { system.any_path("top/{name}") }

// Lands segments 0 to 39 in order, each in the next of the folders.
fn land_in_order(folders: [Str], pause: Duration) {
  for number in 0..40 {
    io.save("top/.part", contents(segment(1, number)), durable: false)
    io.rename("top/.part", in_top("{folders[number % folders.size]}/{number}"), durable: false)
    _ = tasks.sleep(pause)
  }
}

// The segments are an unbroken run from the first, and the settled ones come first. Returns how
// many of those there are.
fn expect_no_seeming_gap(found: [Finding]) -> Size {
  files = findings.files_among(found).sorted_by(file => file.place())
  expect files.map(file => file.place().number) == List.filled_by(files.size, number => number)
  expect files.map(file => not file.is_sound()).is_sorted()
  files.count(file => file.is_sound())
}

test "however fast segments land, and wherever, no look finds a gap or leaves out a settled one" {
  for name in ["a", "b", "c", "d"] { io.make_folders("top/{name}") }
  settle = each(0ms, 3ms, 10ms)
  var catalog = Catalog.new(Source { top: "top", database: "shop", settle })
  folders = each<List<Str>>(["d"], ["a"], ["a", "b", "c", "d"], ["d", "c", "a"])
  pause = each(300us, 1ms, 4ms)
  delay = 1ms * each(0..16)
  _ = tasks.all(
    () => {
      _ = tasks.sleep(delay)
      landed = Fs.files.count((path, _) => not is_hidden(path))
      _ = tasks.sleep(settle)
      catalog.scan()
      expect expect_no_seeming_gap(catalog.findings()) >= landed
      _ = tasks.sleep(settle / 2)
      _ = catalog.refresh()
      _ = expect_no_seeming_gap(catalog.findings())
    },
    () => land_in_order(folders, pause),
  )
}
