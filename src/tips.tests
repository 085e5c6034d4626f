import ./samples { backup, damaged, landing, named, place, segment, trunk }

// Describes each tip as FILE<BACKUP.
fn tips_of(files: [File]) -> Text {
  stored = Archive.of(files)
  tips = find_tips(stored, chains.oldest_backups(stored))
  tips
    .map(tip => {
      source = if tip.backup is some(index) { stored.files[index].name[..] } else { "none" }
      "{stored.files[tip.file].name}<{source}"
    })
    .join(" ")
}

test "each branch's tip has the oldest backup that reaches it" {
  expect tips_of([]) == ""
  expect tips_of(trunk(1, 3) + [segment(2, 3, place(1, 2))]) == "s1-3<b1-1 s2-3<b1-1"
  expect tips_of(trunk(1, 3) + [segment(2, 4, place(1, 2))]) == "s1-3<b1-1 s2-4<none"
}

test "a file that's still landing isn't the tip yet, but a damaged one is" {
  expect tips_of(trunk(1, 3) + [landing(segment(1, 4))]) == "s1-3<b1-1"
  expect tips_of(trunk(1, 3) + [damaged(segment(1, 4))]) == "s1-4<none"
}

test "a damaged copy doesn't hide a sound one" {
  bad_copy = named(each("a", "z"), damaged(segment(1, 3)))
  expect tips_of(trunk(1, 3) + [bad_copy]) == "s1-3<b1-1"
}

test "a backup that's ahead of its segment is the tip only if nothing leads up to it" {
  expect tips_of(trunk(1, 3) + [backup(1, 4)]) == "s1-3<b1-1"
  expect tips_of(trunk(1, 3) + [backup(1, 5)]) == "b1-5<b1-5"
  expect tips_of([segment(1, 3), backup(1, 4)]) == "b1-4<b1-4"
}
