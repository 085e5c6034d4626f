// Puts together all that's known about an archive at one moment.
import ./archive { Archive, File }
import ./breaks { Misfit }
import ./chains
import ./cleaning
import ./coverage { Span }
import ./findings { Finding, Stray }
import ./gaps { Run }
import ./header { Number, Place }
import ./restoring { can_restore, is_reached, is_reached_from }
import ./retention
import ./tips { Tip }

pub type Period = Duration where it >= 0s

pub data Promise {
  // How far back from now every moment should be recoverable.
  keep: Period,
  // How old the current tip may be, and how far ahead of our clock.
  max_lag: Period,
  // The branches that were only restore drills, which the database never ran on.
  drills: Set<Number> = Set(),
}

pub type Verdict =
  | kept
  | no_files
  | only_drills
  | tip_unreachable
  | too_short
  | too_stale
  | in_future
  | unreadable

pub type Survey {
  pub readonly at: Moment,
  pub readonly promise: Promise,
  pub readonly stored: Archive,
  pub readonly strays: List<Stray>,
  pub readonly spans: List<Span>,
  pub readonly tips: List<Tip>,
  // The tip of the highest branch that isn't a drill.
  pub readonly current: Tip?,
  pub readonly verdict: Verdict,
  // Nothing that holds a moment from here on is unneeded.
  pub readonly cutoff: Moment,
  pub readonly missing: List<Run>,
  pub readonly misfits: List<Misfit>,
  // Indexes into the archive's files.
  pub readonly unneeded: List<Size>,
}
  claim every branch: Int, moment: Moment {
    coverage.covers(@spans, branch, moment) == any index, file in @stored.files {
      file.place().branch == branch and can_restore(@stored.files, [], index, moment)
    }
  }
  claim every tip in @tips { tips.is_safe_back_to_backup(@stored.files, tip) }
  claim tips.are_tips(@stored.files, @tips)
  claim if @current is some(tip) {
    @tips.has(tip) and is_current_branch(@stored.files, @promise.drills, tip.branch)
  } else {
    has_only_drills(@stored.files, @promise.drills)
  }
  claim @cutoff <= @at - @promise.keep
  claim cleaning.keeps_period_whole(@stored.files, @unneeded, @cutoff)
  claim every i in @unneeded { i < @stored.files.size and @stored.files[i].is_sound() }
  claim every i in @unneeded {
    @promise.drills.has(@stored.files[i].place().branch)
      or not retention.may_become_base(@stored.files, @stored.files[i], @cutoff)
  }
  claim if @strays.any(stray => stray.reason is :unreadable(_)) { @unneeded.is_empty() }
  // Old files do get listed, and the cutoff keeps up with the history.
  claim every start: Place {
    if retention.is_fresh_start(@stored.files, start, @cutoff) and not hides_files(@strays) {
      every i, file in @stored.files {
        if file.is_sound() and file.place() < start { @unneeded.has(i) }
      }
    }
  }
  claim if @current is some(tip) {
    every i, file in @stored.files {
      if is_reached(@stored.files, i)
          and not @promise.drills.has(file.place().branch)
          and file.header.to <= min(@at, @stored.files[tip.file].header.to) {
        @cutoff >= file.header.to - @promise.keep
      }
    }
  }
  // A stalled archive or a wrong clock doesn't empty it.
  claim if @current is some(tip) { @cutoff <= @stored.files[tip.file].header.to - @promise.keep }
  // Nor does a drill, however recent it is. This also covers an archive with nothing recoverable.
  claim every i in @unneeded {
    @stored.files[i].header.to < @cutoff
      and is_held_outside_drills(@stored.files, @promise.drills, @cutoff + @promise.keep)
  }
  claim gaps.are_absent(@stored.files, @missing) and breaks.are_overdue(@stored.files, @missing)
  claim breaks.are_all_named(@stored.files, @cutoff, @missing, @misfits)
  claim is_right_verdict(@stored.files, @strays, @current, @promise, @at, @verdict)
  // If the promise is called kept, the period has begun by the tip, and has no hole up to there.
  claim if @verdict is :kept {
    @current is some(tip)
      and reaches_back(@stored.files, tip, @at - @promise.keep)
      and @stored.files[tip.file].header.to >= @at - @promise.keep
      and @stored.files[tip.file].header.to >= @at - @promise.max_lag
      and @stored.files[tip.file].header.to <= @at + @promise.max_lag
      and is_current_branch(@stored.files, @promise.drills, tip.branch)
  }
  // Nor is there any file that might say otherwise, if only it could be read.
  claim if @verdict is :kept { not hides_files(@strays) }

// A promise that holds is called kept. This names no tip, so a wrong choice of one can't excuse it.
pub proof fn promise_that_holds_is_kept(survey: Survey, branch: Number, last: Size) {
  require last < survey.stored.files.size and not hides_files(survey.strays)
  require is_current_branch(survey.stored.files, survey.promise.drills, branch)
  require tips.ends_branch(survey.stored.files, branch, survey.stored.files[last])
  require is_recent(survey.stored.files[last], survey.promise, survey.at)
  require is_reached_from(survey.stored.files, survey.at - survey.promise.keep, last)
  claim survey.verdict is :kept

  files = survey.stored.files
  if survey.current is some(tip) {
    prove tips.is_tip(files, tip)
    restoring.copy_is_reached(files, survey.at - survey.promise.keep, last, tip.file)
  }
}

pub spec fn is_current_branch(files: [File], drills: Set<Number>, branch: Number) -> Bool {
  not drills.has(branch)
    and (any file in files { tips.is_settled_on(file, branch) })
    and every file in files {
      if file.is_settled() and file.place().branch > branch { drills.has(file.place().branch) }
    }
}

// Whether each settled file is a drill's, if there are any.
pub spec fn has_only_drills(files: [File], drills: Set<Number>) -> Bool {
  every file in files {
    if file.is_settled() { drills.has(file.place().branch) }
  }
}

// Whether a chain leads to some file that isn't a drill's, and ends at or after `moment`.
spec fn is_held_outside_drills(files: [File], drills: Set<Number>, moment: Moment) -> Bool {
  any i, file in files {
    is_reached(files, i) and not drills.has(file.place().branch) and file.header.to >= moment
  }
}

pub spec fn is_recent(tip: File, promise: Promise, now: Moment) -> Bool {
  distance = max(now - tip.header.to, tip.header.to - now)
  distance <= promise.max_lag and distance <= promise.keep
}

spec fn is_right_verdict(
  files: [File],
  strays: [Stray],
  current: Tip?,
  promise: Promise,
  now: Moment,
  verdict: Verdict,
) -> Bool {
  tip = current else {
    return if any file in files { file.is_settled() } {
      verdict is :only_drills
    } else {
      verdict is :no_files
    }
  }

  tip.file < files.size and match verdict {
    :no_files | :only_drills => false
    :tip_unreachable => not is_reached(files, tip.file)
    :too_stale => files[tip.file].header.to < now and not is_recent(files[tip.file], promise, now)
    :in_future => files[tip.file].header.to > now and not is_recent(files[tip.file], promise, now)
    :too_short => not is_reached_from(files, now - promise.keep, tip.file)
    :unreadable => hides_files(strays)
    :kept => is_recent(files[tip.file], promise, now)
      and is_reached_from(files, now - promise.keep, tip.file)
  }
}

// Every moment from `start` to the tip can be restored, in the tip's own history.
spec fn reaches_back(files: [File], tip: Tip, start: Moment) -> Bool {
  tip.file < files.size and every moment: Moment {
    if start <= moment <= files[tip.file].header.to {
      tips.is_restorable_before(files, tip.file, moment)
    }
  }
}

// The survey relies on exactly the sound files that nothing contradicts, and neither drops nor
// invents one.
pub spec fn is_survey_of(survey: Survey, found: [Finding]) -> Bool {
  files = survey.stored.files
  (every file in files {
    if file.is_sound() { found.has(:file(file)) and not is_contradicted(file, found) }
  })
    and (every each in found {
      match each {
        :stray(stray) => survey.strays.has(stray)
        :file(file) => files.has(
          if is_contradicted(file, found) { File { ..file, flaw: :contradicted } } else { file }
        )
      }
    })
    and (every file in files {
      any each in found {
        each is :file(original) and original.name == file.name and original.header == file.header
      }
    })
    and if findings.have_distinct_names(found) { files.all_distinct(file => file.name) }
}

spec fn is_contradicted(file: File, found: [Finding]) -> Bool {
  any other in found { other is :file(rival) and archive.contradicts(file, rival) }
}

// Remove any or all of the listed names, and look again, at any time and with any promise. Each
// moment of the period that was on the map still is.
pub proof fn fresh_look_has_the_period(
  found: [Finding],
  before: Survey,
  left: [Finding],
  after: Survey,
) {
  require findings.have_distinct_names(found) and is_survey_of(before, found)
  require is_left_after_cleaning(found, before, left) and is_survey_of(after, left)
  claim every branch: Int, moment: Moment {
    if moment >= before.at - before.promise.keep and coverage.covers(before.spans, branch, moment) {
      coverage.covers(after.spans, branch, moment)
    }
  }

  prove every i, file in before.stored.files {
    if file.is_sound() and not before.unneeded.has(i) { left.has(:file(file)) }
  }

  prove every i, file in before.stored.files {
    if file.is_sound() and not before.unneeded.has(i) { after.stored.files.has(file) }
  }

  needed_files_suffice(before, after)
}

// Whether `left` is what was `found`, less any of the names that the survey lists as unneeded.
spec fn is_left_after_cleaning(found: [Finding], survey: Survey, left: [Finding]) -> Bool {
  (every each in left { found.has(each) }) and every each in found {
    left.has(each)
      or any index in survey.unneeded { survey.stored.files[index].name == each.name() }
  }
}

// If each file that was needed still has a sound copy, no moment from the cutoff on has been lost.
pub proof fn needed_files_suffice(before: Survey, after: Survey) {
  require restoring.are_copied_to(before.stored.files, before.unneeded, after.stored.files)
  claim every branch: Int, moment: Moment {
    if moment >= before.cutoff and coverage.covers(before.spans, branch, moment) {
      coverage.covers(after.spans, branch, moment)
    }
  } by {
    files = before.stored.files
    holders = range_list(0, files.size).filter(i => files[i].place().branch == branch)
    if holders.first_where(i => can_restore(files, [], i, moment)) is some(last) {
      restoring.moment_is_copied(files, before.unneeded, after.stored.files, last, moment)
    }
  }
}

pub fn Survey.of(found: [Finding], promise: Promise, now: Moment) -> Survey {
  claim result.at == now and result.promise == promise
  claim is_survey_of(result, found)

  stored = Archive.of(findings.files_among(found))
  strays = found.filter_map(each => if each is :stray(stray) { stray } else { none })
  oldest = chains.oldest_backups(stored)
  spans = coverage.recoverable_spans(stored, oldest)
  branch_tips = tips.find_tips(stored, oldest)
  current = branch_tips.last_where(tip => not promise.drills.has(tip.branch))
  cutoff = min(now, end_of_history(stored, oldest, current, promise.drills, now)) - promise.keep
  needs = retention.find_needs(stored, oldest, cutoff, promise.drills)
  (missing, misfits) = breaks.find_breaks(stored, needs.depended_on, cutoff)
  Survey {
    at: now,
    promise,
    verdict: judge(stored, strays, current, promise, now),
    unneeded: if hides_files(strays) {
      []
    } else {
      cleaning.unneeded_files(stored, needs.kept, cutoff)
    },
    stored,
    strays: strays.sorted_by(stray => stray.name[..]),
    spans,
    tips: branch_tips,
    current,
    cutoff,
    missing,
    misfits,
  }
}

// Returns the verdict at another time, if no file has changed.
pub fn Survey.verdict_at(self, now: Moment) -> Verdict {
  judge(@stored, @strays, @current, @promise, now)
}

pub fn Survey.unneeded_names(self) -> List<Text> {
  claim result.size == @unneeded.size
  claim every at, index in @unneeded { result[at] == @stored.files[index].name }

  @unneeded.map(index => @stored.files[index].name)
}

// What couldn't be read may hold part of the period, and need any of the older files.
pub fn hides_files(strays: [Stray]) -> Bool {
  // The claims about cleaning use this, so a wider test here would let them all off.
  claim result == any stray in strays { stray.reason is :unreadable(_) }

  strays.any(stray => stray.reason is :unreadable(_))
}

// Returns the moment from which cleaning counts the period back. If that were the clock's time,
// then an archive that had stopped receiving files, or a clock that jumped ahead, would leave
// nothing.
fn end_of_history(
  stored: Archive,
  oldest: [Size?],
  current: read Tip?,
  drills: Set<Number>,
  now: Moment,
) -> Moment {
  proved require chains.are_oldest_backups(stored.files, oldest)
  proved require if current is some(tip) { tip.file < stored.files.size }

  claim if current is some(tip) {
    result <= stored.files[tip.file].header.to and every i, file in stored.files {
      if is_reached(stored.files, i)
          and not file.is_on(drills)
          and file.header.to <= min(now, stored.files[tip.file].header.to) {
        file.header.to <= result
      }
    }
  }

  claim is_held_outside_drills(stored.files, drills, result)
    or every file in stored.files { result <= file.header.to }

  var newest = stored.files.map(file => file.header.to).min() else return now
  for index, file in stored.files {
    if oldest[index] is not none and not file.is_on(drills) and file.header.to <= now {
      newest = max(newest, file.header.to)
    }
  }

  // The next segment will need the current tip's chain, even if an old primary has written since.
  tip = current else return newest
  min(newest, stored.files[tip.file].header.to)
}

fn judge(
  stored: Archive,
  strays: [Stray],
  current: read Tip?,
  promise: Promise,
  now: Moment,
) -> Verdict {
  tip = current
    else return if stored.files.any(file => file.is_settled()) { :only_drills } else { :no_files }
  backup = tip.backup else return :tip_unreachable
  allowed = min(promise.max_lag, promise.keep)
  if now - stored.files[tip.file].header.to > allowed { return :too_stale }

  // Such a tip would never grow old, so it would hide a stalled archive.
  if stored.files[tip.file].header.to - now > allowed { return :in_future }
  if stored.files[backup].header.to > now - promise.keep { return :too_short }

  // What can't be read may be a newer tip or a higher branch, with no chain to it.
  if hides_files(strays) { return :unreadable }
  :kept
}
