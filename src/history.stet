// One branch's history: its own files, then its parent's up to the branch point, and so on back.
import ./archive { Archive, File }
import ./header { Number, Place }
import ./restoring { is_in_history }
import ./tips { Tip }

// The part of a history that's on one branch. It runs from just after `parent` through `last`.
pub data Leg { branch: Number, parent: Place?, last: Number }
  where if parent is some(fork) { fork.branch < branch and fork.number < last }

// The parent has to match too, since two promotions may have chosen the same number.
pub fn Leg.holds(self, file: File) -> Bool {
  claim result == (is_on_leg(self, file.place()) and file.header.parent == @parent)

  file.place().branch == @branch and file.place().number <= @last and file.header.parent == @parent
}

pub spec fn is_on_leg(leg: Leg, place: Place) -> Bool {
  place.branch == leg.branch
    and place.number <= leg.last
    and if leg.parent is some(fork) { place.number > fork.number }
}

pub type History {
  pub readonly branch: Number,
  pub readonly tip: File,
  // The branch's own comes first, and its oldest known ancestor's last.
  pub readonly legs: List<Leg>,
  // The files that those hold.
  pub readonly stored: Archive,
}
  claim are_joined(@legs) and @legs[0].branch == @branch and @legs[0].last == Int.max_value()
  // No two of its files are from opposite sides of a branch point.
  claim every a in @stored.files {
    every b in @stored.files {
      if a.place() <= b.place() { is_in_history(a, b) }
    }
  }

// Each leg ends just where the one before it in the list began.
spec fn are_joined(legs: [Leg]) -> Bool {
  legs.size > 0
    and (every i in 1..legs.size {
      legs[i - 1].parent is some(fork)
        and fork.branch == legs[i].branch
        and fork.number == legs[i].last
    })
    and every older in 0..legs.size {
      every newer in 0..older {
        legs[newer].parent is some(fork)
          and legs[older].branch <= fork.branch
          and legs[older].last <= fork.number
      }
    }
}

// Whether the leg began where `report` says that its branch did, or else where the file that ends
// it says.
spec fn has_right_start(files: [File], branch_tips: [Tip], leg: Leg) -> Bool {
  any tip in branch_tips {
    tip.branch == leg.branch
      and (leg.parent == tip.parent or any i, file in files {
        leg.holds(file)
          and (i == tip.file or (file.is_sound_segment() and file.place().number == leg.last))
      })
  }
}

// Whether nothing shows what came before the leg. Its parent's branch has no settled file, or is
// said to have begun too late.
spec fn is_oldest_known(branch_tips: [Tip], leg: Leg) -> Bool {
  fork = leg.parent else return true
  every tip in branch_tips {
    if tip.branch == fork.branch { tip.parent is some(start) and start.number >= fork.number }
  }
}

// `tip` is one of `branch_tips`, which come from `tips.find_tips`.
pub fn History.of(whole: Archive, branch_tips: [Tip], tip: Tip) -> History {
  proved require tips.are_tips(whole.files, branch_tips) and branch_tips.has(tip)

  claim result.branch == tip.branch and result.tip == whole.files[tip.file]
  claim every leg in result.legs { has_right_start(whole.files, branch_tips, leg) }
  claim result.legs.last() is some(leg) and is_oldest_known(branch_tips, leg)
  claim every file in result.stored.files {
    whole.files.has(file) and any leg in result.legs { leg.holds(file) }
  }

  claim every file in whole.files {
    if any leg in result.legs { leg.holds(file) } { result.stored.files.has(file) }
  }

  legs = legs_from(whole, branch_tips, tip)
  History {
    branch: tip.branch,
    tip: whole.files[tip.file],
    stored: whole.only(file => is_held(legs, file)),
    legs,
  }
}

fn legs_from(whole: Archive, branch_tips: [Tip], tip: Tip) -> List<Leg> {
  proved require tips.are_tips(whole.files, branch_tips) and branch_tips.has(tip)

  claim are_joined(result) and result[0].branch == tip.branch and result[0].last == Int.max_value()
  claim every leg in result { has_right_start(whole.files, branch_tips, leg) }
  claim result.last() is some(leg) and is_oldest_known(branch_tips, leg)

  // The branch has no end, since a backup can be ahead of its tip.
  parent = branch_point(tip, whole.files[tip.file])
  var legs: List<Leg> = [Leg { branch: tip.branch, parent, last: Int.max_value() }]
  while legs.last()?.parent is some(fork) and leg_up_to(whole, branch_tips, fork) is some(leg) {
    invariant are_joined(legs) and legs[0].branch == tip.branch and legs[0].last == Int.max_value()
    invariant every each in legs { has_right_start(whole.files, branch_tips, each) }

    legs.push(leg)
  }

  legs
}

// Returns the leg that ends at `fork`, or none if nothing shows where that began.
fn leg_up_to(whole: Archive, branch_tips: [Tip], fork: Place) -> Leg? {
  proved require tips.are_tips(whole.files, branch_tips)

  tip = try tips.tip_of(branch_tips, fork.branch)
  parent = branch_point(tip, whole.files_at(fork).last_where(file => file.is_sound_segment()))
  if parent is some(start) and start.number >= fork.number { return none }
  Leg { branch: fork.branch, parent, last: fork.number }
}

// Returns where the tip's branch began. If its files disagree on that, `end` decides, since that's
// the file which a chain along this leg has to reach.
fn branch_point(tip: Tip, end: File?) -> Place? {
  if end is some(file) and file.place().branch == tip.branch {
    file.header.parent
  } else {
    tip.parent
  }
}

fn is_held(legs: [Leg], file: File) -> Bool {
  proved require are_joined(legs)

  claim result == any leg in legs { leg.holds(file) }

  at = legs.partition_point(leg => leg.branch > file.place().branch)
  legs.get(at) is some(leg) and leg.holds(file)
}
