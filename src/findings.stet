// What a look at the archive's folder finds.
import system
import ./archive { File }
import ./header

// Why a name in the folder has no place in the history.
pub type Reason = unsettled | not_file | unreadable(system.FsError) | bad_header(header.Problem)

pub data Stray { name: Text, reason: Reason }

pub type Finding = file(File) | stray(Stray)

// The path below the archive's top.
pub fn Finding.name(self) -> Str {
  match self {
    :file(file) => file.name
    :stray(stray) => stray.name
  }
}

pub spec fn have_distinct_names(found: [Finding]) -> Bool {
  found.all_distinct(each => each.name())
}

pub fn files_among(found: [Finding]) -> List<File> {
  claim every file in result { found.has(:file(file)) }
  claim every each in found {
    if each is :file(file) { result.has(file) }
  }

  claim if have_distinct_names(found) { result.all_distinct(file => file.name) }

  var files = List<File>()
  for at, each in found {
    invariant every file in files {
      any i in 0..at { found[i] == :file(file) }
    }

    if each is :file(file) { files.push(file) }
  }

  files
}

pub fn Finding.is_unsettled(self) -> Bool {
  match self {
    :file(file) => file.flaw is some(:unsettled)
    :stray(stray) => stray.reason is :unsettled
  }
}

// Judges a file by its first bytes and its size. An unsettled file's header is never relied on, but
// it says which older files to keep for it.
pub fn classify(name: Str, start: [u8], size: Int, is_settled: Bool, database: Str) -> Finding {
  claim result.name() == name
  claim if is_settled
      and header.parse(start, database) returns (parsed, body_start)
      and size == body_start + parsed.body_size {
    result is :file(file) and file.is_sound()
  }

  claim if result is :file(file) and file.is_sound() {
    is_settled
      and header.parse(start, database) returns (parsed, body_start)
      and file.header == parsed
      and size == body_start + parsed.body_size
  }

  (parsed, body_start) = header.parse(start, database) catch problem {
    return :stray(Stray {
      name,
      reason: if is_settled { :bad_header(problem) } else { :unsettled },
    })
  }

  body_size = size - body_start
  flaw: archive.Flaw? = if not is_settled {
    :unsettled
  } else if body_size != parsed.body_size {
    :wrong_size(body_size)
  } else {
    none
  }

  :file(File { name, header: parsed, flaw })
}
