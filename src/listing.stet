// Prints paths for another program to read, as `unneeded` and `plan` do.
import io
import system
import ./archive { Archive }
import ./report

// `top` is the archive's folder, as the user wrote it.
pub fn paths_of(stored: Archive, indexes: [Size], top: Str) -> List<Text> {
  claim result.size == indexes.size
  claim every at, index in indexes {
    result[at] == top.trim_suffix("/") + "/" + stored.files[index].name
  }

  indexes.map(index => "{top.trim_suffix("/")}/{stored.files[index].name}")
}

// Prints `remarks` to standard error, and then the paths. Returns the exit code.
pub fn print(paths: [Text], null: Bool, remarks: [Text] = []) -> u8 {
  claim if succeeds { has_listed(paths, null, result) }

  // A reader would take each half of a path with a newline for a file.
  if not null and paths.any(path => path.contains("\n")) {
    return io.report(2, "howfar: a path has a newline in it, so use --null")
  }

  // These come first, since a reader that applies each file as it comes may hold up the paths.
  if not remarks.is_empty() { print_remarks(remarks) }

  io.with_stdout(add => for path in paths { add(as_listed(path, null)) })
  0
}

fn as_listed(path: Str, null: Bool) -> List<u8> {
  claim result == system.raw_name_bytes(path + if null { "\0" } else { "\n" })

  system.raw_name_bytes(path + if null { "\0" } else { "\n" })
}

pub fn print_remarks(lines: [Text]) {
  claim io.printed() == []

  io.print_error(report.as_text(lines).trim_suffix("\n"))
}

// Whether standard output has had exactly `paths`, or nothing if one would be taken for two.
pub spec fn has_listed(paths: [Text], null: Bool, exit_code: u8) -> Bool {
  if not null and paths.any(path => path.contains("\n")) {
    exit_code == 2 and io.printed() == []
  } else {
    exit_code == 0 and io.printed() == paths.flat_map(path => as_listed(path, null))
  }
}
