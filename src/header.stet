// The line that begins each file of the archive, and says where the file belongs in the history.
import time

// The most that's read of any file. It includes the newline.
pub const max_bytes = 1024

const magic = "HFB1 "

pub type Number = Int where it >= 0

// A segment's name, written as 2/41 for number 41 on branch 2. Numbers run on across a failover.
pub data Place { branch: Number, number: Number }

pub Place is Ordered

pub Place is Shown {
  fn text(self) -> Text { "{@branch}/{@number}" }
}

// A backup comes first, because it's restored before the segment that it was taken in.
pub type Kind = backup | segment

pub data Header {
  kind: Kind,
  // A segment's own place, or that of the segment during which a backup was taken.
  place: Place,
  // The last segment before this branch began. The first branch has none.
  parent: Place?,
  // The moments that the file holds. A backup holds just one.
  from: Moment,
  to: Moment,
  body_size: Number,
}
  where from <= to,
    if kind is :backup { from == to },
    if parent is some(fork) { fork.branch < place.branch and fork.number < place.number }

// Returns the place of the segment before this one, which is on the parent branch if this is the
// first of its own.
pub fn Header.previous_place(self) -> Place? {
  number = try Number.of(@place.number - 1)
  if @parent is some(fork) and fork.number == number { fork } else { Place { ..@place, number } }
}

pub type Problem =
  | no_header
  | unfinished_line
  | unknown_kind
  | unexpected_field(Text)
  | bad_field(Text)
  | other_database(Text)
  | ends_before_start
  | parent_not_earlier

pub fn Problem.message(self) -> Text {
  match self {
    :no_header => "it has no header"
    :unfinished_line => "its header isn't a line of text of at most {max_bytes} bytes"
    :unknown_kind => "its header names neither a backup nor a segment"
    :unexpected_field(name) => "its header has an unknown or repeated field, {name}"
    :bad_field(name) => "its header has no valid {name}"
    :other_database(name) => "it belongs to the database {name}"
    :ends_before_start => "its header ends before it starts"
    :parent_not_earlier => "its header's parent isn't an earlier segment of an earlier branch"
  }
}

// Reads the header from a file's first bytes. Returns it with the offset at which the body starts.
pub fn parse(start: [u8], database: Str) -> (Header, Size) {
  if not start.starts_with(magic) { fail Problem.no_header }
  (bytes, some(_)) = start.first_items(max_bytes).cut('\n') else fail Problem.unfinished_line
  line = bytes.utf8() else fail Problem.unfinished_line
  words = line.words().list()
  kind = Kind.from_name(words.get(1) else "") else fail Problem.unknown_kind

  var fields = Fields.of(words[2..])
  owner = fields.remove("database")
  if owner != database { fail Problem.other_database(owner) }
  place = fields.place("segment")
  parent: Place? = if fields.values.has("parent") { fields.place("parent") } else { none }
  from = fields.moment(if kind is :backup { "at" } else { "from" })
  to = if kind is :backup { from } else { fields.moment("to") }
  body_size = parse_number(fields.remove("size")) else fail Problem.bad_field("size")

  // An unknown field may be a misspelled `parent`, which would change the history.
  for name, _ in fields.values { fail Problem.unexpected_field(name) }
  if to < from { fail Problem.ends_before_start }
  if parent is some(fork) and (fork.branch >= place.branch or fork.number >= place.number) {
    fail Problem.parent_not_earlier
  }

  (Header { kind, place, parent, from, to, body_size }, bytes.size + 1)
}

// The NAME=VALUE words that haven't been read yet.
type Fields { values: Map<Text, Text> }

fn Fields.of(words: [Str]) -> Fields {
  var values = Map<Text, Text>()
  for word in words {
    (name, some(value)) = word.cut('=') else fail Problem.unexpected_field(word)
    if values.has(name) { fail Problem.unexpected_field(name) }
    values[name] = value
  }

  Fields { values }
}

fn Fields.remove(edit self, name: Str) -> Text {
  @values.swap_remove(name) else fail Problem.bad_field(name)
}

fn Fields.place(edit self, name: Str) -> Place {
  parse_place(@remove(name)) else fail Problem.bad_field(name)
}

fn Fields.moment(edit self, name: Str) -> Moment {
  time.parse(@remove(name)) else fail Problem.bad_field(name)
}

fn parse_place(text: Str) -> Place? {
  (branch, number) = text.cut('/')
  Place { branch: try parse_number(branch), number: try parse_number(try number) }
}

fn parse_number(text: Str) -> Number? { Number.of(try text.parse_digits(10)) }
