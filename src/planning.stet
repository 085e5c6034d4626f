// Chooses the files that restore a moment of one history.
import system
import time
import ./archive { Archive, File }
import ./chains
import ./history { History }
import ./restoring { can_follow, has_chain, is_restorable }

pub type Goal = at(Moment) | tip

pub Goal is Shown {
  fn text(self) -> Text {
    if self is :at(moment) { time.format(moment) } else { "tip" }
  }
}

pub Goal is FromText {
  misfit = "must be a time such as 2027-01-08T10:05:00Z, or the word tip"

  fn read(text: Str) -> Goal? {
    if text == "tip" { :tip } else { :at(try time.parse(text)) }
  }
}

pub fn Goal.moment(self, history: History) -> Moment {
  match self {
    :at(moment) => moment
    :tip => history.tip.header.to
  }
}

// Whether a plan may end with `file`. An earlier file can end at the tip's time, so times aren't
// enough to find the tip.
fn Goal.is_met_by(self, history: History, file: File) -> Bool {
  claim if self is :tip and file.header == history.tip.header { result }

  match self {
    :at(moment) => file.header.from <= moment <= file.header.to
    :tip => file.place() == history.tip.place()
      and file.header.kind == history.tip.header.kind
      and file.header.to == history.tip.header.to
  }
}

// Returns the files to apply, in order, as indexes into the history's files.
pub fn find_plan(history: History, goal: Goal) -> List<Size>? {
  claim if result is some(plan) { is_plan(history, goal, plan) }

  // If any chain will do, there's a plan. Its backup is newer, or it's as new and has no more
  // files.
  claim every first in 0..history.stored.files.size {
    every last in 0..history.stored.files.size {
      if leads_to(history.stored.files, goal.moment(history), first, last)
          and goal.is_met_by(history, history.stored.files[last]) {
        result is some(plan) and is_no_worse(history.stored.files, plan[0], plan.size, first, last)
      }
    }
  }

  // These don't rely on `is_met_by`. No restorable moment is turned down, and no plan stops short.
  claim if goal is :at(wanted) {
    (result is not none) == is_restorable(history.stored.files, wanted)
  }

  claim if result is some(plan) {
    end = history.stored.files[plan[plan.size - 1]]
    match goal {
      :at(wanted) => end.header.from <= wanted <= end.header.to
      :tip => end.place() == history.tip.place()
        and end.header.to == history.tip.header.to
        and end.is_backup() == history.tip.is_backup()
    }
  }

  files = history.stored.files
  moment = goal.moment(history)
  newest = newest_backups(history.stored, moment)
  ends = archive.indexes(0, files.size).filter(i => goal.is_met_by(history, files[i]))
  route = try best_route(files, newest, moment, ends)
  files_along(history.stored, newest, moment, route)
}

// The two ends of a chain, as indexes into the files.
data Route { first: Size, last: Size }

// Chooses among the chains that lead to one of `ends`.
fn best_route(files: [File], newest: [Size?], moment: Moment, ends: [Size]) -> Route? {
  proved require are_newest_backups(files, moment, newest)
  proved require every last in ends { last < files.size }

  claim if result is some(route) { ends.has(route.last) and newest[route.last] == route.first }
  claim every last in ends {
    if newest[last] is some(first) {
      result is some(route)
        and is_no_worse(
          files,
          route.first,
          chain_size(files[route.first], files[route.last]),
          first,
          last,
        )
    }
  }

  routes = ends.filter_map(last => Route { first: try newest[last], last })
  routes.min_by(route => {
    first = files[route.first]
    last = files[route.last]
    (moment - first.header.to, segment_count(first, last), path_bytes(first), path_bytes(last))
  })
}

// Returns the number of segments in a chain between these files.
fn segment_count(first: File, last: File) -> Int {
  if last.is_backup() { 0 } else { last.place().number - first.place().number + 1 }
}

// A name that isn't UTF-8 is kept in an escaped form, which sorts differently.
fn path_bytes(file: File) -> List<u8> { system.raw_name_bytes(file.name) }

// For each file, returns the index of the newest backup that leads to it and is no later than
// `moment`. Of two from the same time, the one that's further along leaves fewer segments to
// replay.
fn newest_backups(stored: Archive, moment: Moment) -> List<Size?> {
  claim are_newest_backups(stored.files, moment, result)

  var newest = List<Size?>()
  for index in 0..stored.files.size { newest.push(newest_backup(stored, moment, newest, index)) }

  newest
}

// `earlier` has the answer for each file before this one.
fn newest_backup(stored: Archive, moment: Moment, earlier: [Size?], index: Size) -> Size? {
  proved require earlier.size == index < stored.files.size
  proved require every i in 0..index { is_newest_backup(stored.files, moment, earlier[i], i) }
  claim is_newest_backup(stored.files, moment, result, index)

  file = stored.files[index]
  if file.is_backup() {
    return if file.is_sound() and file.header.to <= moment { index } else { none }
  }

  backups = chains.links_to(stored, index).filter_map(link => earlier[link])
  prove every first in backups { leads_to(stored.files, moment, first, index) }
  prove every other in 0..stored.files.size {
    if leads_to(stored.files, moment, other, index) {
      any first in backups { is_as_new(stored.files[first], stored.files[other]) }
    }
  }

  backups.min_by(i => {
    backup = stored.files[i]
    (moment - backup.header.to, -backup.place().number, path_bytes(backup))
  })
}

// Returns the route's chain, with the first path among each segment's copies.
fn files_along(stored: Archive, newest: [Size?], moment: Moment, route: Route) -> List<Size> {
  proved require are_newest_backups(stored.files, moment, newest)
  proved require route.last < newest.size and newest[route.last] == route.first

  claim is_chain(stored.files, result)
  claim result[0] == route.first and result[result.size - 1] == route.last
  claim result.size == chain_size(stored.files[route.first], stored.files[route.last])

  var backward: List<Size> = [route.last], index = route.last
  while index != route.first {
    invariant index < newest.size and newest[index] == route.first
    invariant backward.size > 0
      and backward[0] == route.last
      and backward[backward.size - 1] == index
    invariant every i in backward { i < newest.size and stored.files[i].is_sound() }
    invariant every at in 1..backward.size {
      can_follow(stored.files[backward[at]], stored.files[backward[at - 1]])
    }

    invariant backward.size + chain_size(stored.files[route.first], stored.files[index])
      == chain_size(stored.files[route.first], stored.files[route.last]) + 1

    links = chains.links_to(stored, index).filter(link => newest[link] == route.first)
    index = links.min_by(link => path_bytes(stored.files[link]))
      else panic("a segment gets its backup from one of its links")
    backward.push(index)
  }

  backward.reversed()
}

// Whether `plan` is a sound backup, and then an unbroken chain of sound segments up to the goal.
pub spec fn is_plan(history: History, goal: Goal, plan: [Size]) -> Bool {
  files = history.stored.files
  is_chain(files, plan)
    and files[plan[0]].is_backup()
    and files[plan[0]].header.to <= goal.moment(history)
    and goal.is_met_by(history, files[plan[plan.size - 1]])
}

spec fn is_chain(files: [File], chain: [Size]) -> Bool {
  chain.size > 0
    and (every index in chain { index < files.size and files[index].is_sound() })
    and every at in 1..chain.size { can_follow(files[chain[at - 1]], files[chain[at]]) }
}

// Whether `first` is a backup that's no later than `moment`, with a chain to `last`.
pub spec fn leads_to(files: [File], moment: Moment, first: Int, last: Int) -> Bool {
  0 <= first < files.size
    and files[first].is_backup()
    and files[first].header.to <= moment
    and has_chain(files, [], first, last)
}

// Whether a plan of `size` files that starts with `backup` is as good as the chain from `first` to
// `last`.
spec fn is_no_worse(files: [File], backup: Int, size: Int, first: Int, last: Int) -> Bool {
  taken = files[backup].header.to
  taken > files[first].header.to
    or (taken == files[first].header.to and size <= chain_size(files[first], files[last]))
}

// A chain has its backup, that backup's own segment, and one segment for each number after.
spec fn chain_size(first: File, last: File) -> Int {
  if last.is_backup() { 1 } else { last.place().number - first.place().number + 2 }
}

spec fn are_newest_backups(files: [File], moment: Moment, newest: [Size?]) -> Bool {
  newest.size == files.size
    and every i in 0..files.size { is_newest_backup(files, moment, newest[i], i) }
}

spec fn is_newest_backup(files: [File], moment: Moment, newest: Size?, last: Int) -> Bool {
  (if newest is some(first) { leads_to(files, moment, first, last) })
    and every other, file in files {
      if leads_to(files, moment, other, last) {
        newest is some(first) and is_as_new(files[first], file)
      }
    }
}

spec fn is_as_new(a: File, b: File) -> Bool {
  a.header.to > b.header.to or (a.header.to == b.header.to and a.place().number >= b.place().number)
}
