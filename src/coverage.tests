import ./archive { File }
import ./samples { backup, minute, place, segments }

fn span(branch: Number, from: Int, to: Int) -> Span {
  Span { branch, from: minute(from), to: minute(to) }
}

fn spans_of(files: [File]) -> List<Span> {
  stored = Archive.of(files)
  recoverable_spans(stored, chains.oldest_backups(stored))
}

test "coverage starts at a backup's own moment, and resumes at the first backup after a gap" {
  files = segments(1, [0, 1, 2, 4, 5]) + [backup(1, 1), backup(1, 5)]
  expect spans_of(files) == [span(1, 15, 30), span(1, 55, 60)]
}

test "a backup with no segment restores only its own moment" {
  expect spans_of([backup(1, 1)]) == [span(1, 15, 15)]
  expect spans_of(segments(1, [1, 2])).is_empty() and spans_of([]).is_empty()
}

test "each branch has its own spans" {
  files = segments(1, [1, 2, 3]) + segments(2, [2, 3], place(1, 1)) + [backup(1, 1)]
  expect spans_of(files) == [span(1, 15, 40), span(2, 20, 40)]
}

test "what's lost is what was covered and no longer is" {
  before = [span(1, 0, 50), span(1, 60, 60), span(2, 20, 40)]
  expect lost_spans(before, before).is_empty() and lost_spans(before, []) == before
  expect lost_spans(before, [span(1, 0, 10), span(1, 25, 25), span(1, 30, 70), span(3, 0, 90)])
    == [span(1, 10, 25), span(1, 25, 30), span(2, 20, 40)]
  expect lost_spans(before, [span(1, 0, 50), span(2, 0, 30)]) == [span(1, 60, 60), span(2, 30, 40)]
}

test "merged spans are in order and apart, and nothing that's still there is called lost" (
  before: List<(Bool, u8, u8)>,
  after: List<(Bool, u8, u8)>,
) {
  remaining = merge(small_spans(after))
  for i in 1..remaining.size {
    expect (remaining[i - 1].branch, remaining[i - 1].to) < (remaining[i].branch, remaining[i].from)
  }

  had = merge(small_spans(before))
  for lost in lost_spans(had, remaining) {
    middle = lost.from + (lost.to - lost.from) / 2
    expect had.any(s => s.branch == lost.branch and s.from <= lost.from and lost.to <= s.to)
    expect not remaining.any(s => s.branch == lost.branch and s.from <= middle <= s.to)
  }
}

fn small_spans(seeds: [(Bool, u8, u8)]) -> List<Span> {
  seeds.map(((is_first, start, length)) => {
    from = Int(start) % 32
    span(if is_first { 1 } else { 2 }, from, from + Int(length) % 6)
  })
}
