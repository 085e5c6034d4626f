import system { Disks, FakeDisk }
import tasks
import ./archive { File }
import ./samples { contents, segment }

with Fs, Disk, Disks, FileInfo, FileControl = FakeDisk.new()

fn new_catalog() -> Catalog {
  io.make_folders("top")
  Catalog.new(Source { top: "top", database: "shop", settle: 2s })
}

fn Catalog.scan_after(edit self, time: Duration) -> List<Finding> {
  _ = tasks.sleep(time)
  @scan()
  @findings()
}

fn sample(flaw: archive.Flaw?) -> Finding { :file(File { ..segment(1, 1), flaw }) }

test "a file is relied on once it has been left alone" {
  var found = new_catalog()
  io.save("top/s1-1", contents(segment(1, 1)))
  expect found.scan_after(1s) == [sample(:unsettled)] and found.has_unsettled()
  expect found.scan_after(1100ms) == [sample(none)] and not found.has_unsettled()

  io.save("top/s1-1", contents(segment(1, 1)))
  expect found.scan_after(1s) == [sample(:unsettled)]
  io.remove("top/s1-1")
  expect found.scan_after(0s).is_empty()
}

test "a file that's open for writing hasn't settled, however long it's quiet" {
  var found = new_catalog()
  {
    writer = io.open_to_write("top/s1-1")
    writer.add(contents(segment(1, 1)))
    expect found.scan_after(1h) == [sample(:unsettled)]
    _ = writer.size()
  }

  expect found.scan_after(0s) == [sample(none)]
}

test "a file has to be exactly as long as its header says" {
  var found = new_catalog()
  body = each("", "bod", "body!")
  io.save("top/s1-1", contents(segment(1, 1)).replace("body", body))
  expect found.scan_after(3s) == [sample(:wrong_size(body.size))]
}

test "subfolders are searched, but not hidden names" {
  var found = new_catalog()
  for path in ["a/b/s", ".snapshot/s", "a/.s.partial", "lost+found/s"] {
    Fs.files["top/{path}"] = copy contents(segment(1, 1)).bytes
  }

  expect found.scan_after(3s) == [Finding.file(File { ..segment(1, 1), name: "a/b/s" })]
}

test "whatever else is there is a stray" {
  var found = new_catalog()
  for path in ["empty", "private", "shut/s"] { Fs.files["top/{path}"] = [] }
  file_details.make_symlink("empty", "top/link")
  Fs.denied = ["top/private", "top/shut/s"]
  strays = found.scan_after(3s).filter_map(f => if f is :stray(stray) { stray } else { none })
  expect strays.sorted_by(stray => stray.name[..]) == [
    Stray { name: "empty", reason: :bad_header(:no_header) },
    Stray { name: "link", reason: :not_file },
    Stray { name: "private", reason: :unreadable(:denied) },
    Stray { name: "shut/s", reason: :unreadable(:denied) },
  ]
}
