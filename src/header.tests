const segment_line = "HFB1 segment database=shop segment=2/42 parent=1/41"
  + " from=1970-01-01T00:01:00Z to=1970-01-01T01:02:00+01:00 size=5\n"

fn parse_with(before: Str, after: Str) -> Header {
  parse(segment_line.replace(before, after), "shop").0
}

test "a segment's header is read, and its body isn't" {
  expected = Header {
    kind: :segment,
    place: Place { branch: 2, number: 42 },
    parent: Place { branch: 1, number: 41 },
    from: Moment.from_seconds(60),
    to: Moment.from_seconds(120),
    body_size: 5,
  }

  expect parse(concat([segment_line, [0xff, '\n']]), "shop") == (expected, segment_line.size)
}

test "a backup holds one moment, and its fields may come in any order" {
  (parsed, _) = parse("HFB1 backup size=0 at=1970-01-01T00:00:07Z segment=1/3 database=x\n", "x")
  expect parsed.kind == :backup and parsed.parent is none
  expect parsed.from == Moment.from_seconds(7) and parsed.to == parsed.from
}

test "each mistake in a header is named" {
  expect parse_with("HFB1", "HFB2") fails :no_header
  expect parse_with("\n", "") fails :unfinished_line
  expect parse_with("HFB1 segment", "HFB1 log") fails :unknown_kind
  expect parse("HFB1 \n", "shop") fails :unknown_kind
  expect parse_with("shop", "blog") fails :other_database("blog")
  expect parse_with("parent", "parnet") fails :unexpected_field("parnet")
  expect parse_with("size=5", "size=5 size=6") fails :unexpected_field("size")
  expect parse_with(" size=5", "") fails :bad_field("size")
  expect parse_with("size=5", "size=-5") fails :bad_field("size")
  expect parse_with("2/42", "2/9223372036854775808") fails :bad_field("segment")
  expect parse_with("2/42", "42") fails :bad_field("segment")
  expect parse_with("00:01:00Z", "00:01:00") fails :bad_field("from")
  expect parse_with("00:01:00Z", "00:03:00Z") fails :ends_before_start
  expect parse_with("1/41", each("2/41", "1/42")) fails :parent_not_earlier
}

test "a header may fill the limit, but not pass it" {
  padding = " ".repeat(max_bytes - segment_line.size)
  expect parse_with("\n", "{padding}\n").body_size == 5
  expect parse_with("\n", "{padding} \n") fails :unfinished_line
}

test "a damaged header is read or refused, with no panic" (position: u8, new_byte: u8?) {
  var input = copy segment_line.bytes
  index = Int(position) % input.size
  if new_byte is some(byte) { input[index] = byte } else { input.truncate(index) }
  (_, body_start) = parse(input, "shop") catch _ { return }
  expect input[body_start - 1] == '\n'
}
