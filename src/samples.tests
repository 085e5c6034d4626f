// Files for tests. Times are in minutes, and segment N runs from 10 N to 10 N + 10.
import ./archive { Archive, File }
import ./chains
import ./findings { Finding }
import ./header { Header, Number, Place }
import ./history { History }
import ./news
import ./planning { Goal }
import ./survey { Survey }
import ./tips

// Generated values of this often collide.
pub type Small = Int where 0 <= it <= 4

pub fn minute(count: Int) -> Moment { Moment.from_seconds(count * 60) }

pub fn at_minute(count: Int) -> Goal { :at(minute(count)) }

pub fn place(branch: Number, number: Number) -> Place { Place { branch, number } }

// Its name is like s1-5.
pub fn segment(branch: Number, number: Number, parent: Place? = none) -> File {
  File {
    name: "s{branch}-{number}",
    header: Header {
      kind: :segment,
      place: place(branch, number),
      parent,
      from: minute(number * 10),
      to: minute(number * 10 + 10),
      body_size: 4,
    },
  }
}

pub fn segments(branch: Number, numbers: [Number], parent: Place? = none) -> List<File> {
  numbers.map(number => segment(branch, number, parent))
}

// A backup from the middle of a segment. Its name is like b1-5.
pub fn backup(branch: Number, number: Number, parent: Place? = none) -> File {
  at = minute(number * 10 + 5)
  File {
    name: "b{branch}-{number}",
    header: Header { ..segment(branch, number, parent).header, kind: :backup, from: at, to: at },
  }
}

// Branch 1, with its segments from `first` through `last`, and a backup in each of `backups`.
pub fn trunk(first: Size, last: Size, backups: [Number] = [1, 3]) -> List<File> {
  archive.indexes(first, last + 1).map(number => segment(1, number))
    + backups.map(number => backup(1, number))
}

// `names` has a space between each two.
pub fn without(files: [File], names: Str) -> List<File> {
  files.filter(file => not names.words().has(file.name))
}

pub fn with_times(file: File, from: Int, to: Int) -> File {
  File { ..file, header: Header { ..file.header, from: minute(from), to: minute(to) } }
}

pub fn named(name: Str, file: File) -> File { File { ..file, name } }

// Its body has been cut short, to this many bytes.
pub fn damaged(file: File, size: Size = 0) -> File { File { ..file, flaw: :wrong_size(size) } }

pub fn landing(file: File) -> File { File { ..file, flaw: :unsettled } }

pub fn as_findings(files: [File]) -> List<Finding> { files.map(file => Finding.file(file)) }

pub fn history_of(files: [File], branch: Int) -> History {
  whole = Archive.of(files)
  branch_tips = tips.find_tips(whole, chains.oldest_backups(whole))
  History.of(whole, branch_tips, tips.tip_of(branch_tips, branch) else panic("no such branch"))
}

pub fn names_of(stored: Archive, indexes: [Size]) -> Text {
  indexes.map(index => stored.files[index].name).join(" ")
}

pub fn expect_no_alarm(before: Survey, after: Survey) {
  update = news.between(before, after)
  expect not update.lines.any(line => line.starts_with("lost"))

  // A gap that's already there is named again if its bounds change.
  expect not update.is_bad or not before.missing.is_empty()
}

// The file as it would be on disk, for the database "shop".
pub fn contents(file: File) -> Text {
  header = file.header
  parent = if header.parent is some(fork) { " parent={fork}" } else { "" }
  times = if file.is_backup() { "at={header.to}" } else { "from={header.from} to={header.to}" }
  body = if file.flaw is some(:wrong_size(size)) { "body"[..size] } else { "body" }
  "HFB1 {header.kind.name} database=shop segment={header.place}{parent} {times} size=4\n{body}"
}

// The times all fall on the first day of 1970, which is left out.
pub fn short(text: Str) -> Text { text.replace("1970-01-01T", "").replace(":00Z", "") }
