// What happens when the files that are listed as unneeded really are removed.
import ./archive { File }
import ./coverage { covers }
import ./findings { Finding }
import ./restoring { are_copied_to, can_restore, has_chain }
import ./survey { Survey }

// Remove any or all of the listed names, and look again, at any time and with any promise. Each
// moment of the period that was on the map still is.
pub proof fn fresh_look_has_the_period(
  found: [Finding],
  before: Survey,
  left: [Finding],
  after: Survey,
) {
  require findings.have_distinct_names(found) and survey.is_survey_of(before, found)
  require is_left_after_cleaning(found, before, left) and survey.is_survey_of(after, left)
  claim every branch: Int, moment: Moment {
    if moment >= before.at - before.promise.keep and covers(before.spans, branch, moment) {
      covers(after.spans, branch, moment)
    }
  }

  prove every i, file in before.stored.files {
    if file.is_sound() and not before.unneeded.has(i) { left.has(:file(file)) }
  }

  prove every i, file in before.stored.files {
    if file.is_sound() and not before.unneeded.has(i) { after.stored.files.has(file) }
  }

  needed_files_suffice(before, after)
}

// Whether `left` is what was `found`, less any of the names that the survey lists as unneeded.
spec fn is_left_after_cleaning(found: [Finding], made: Survey, left: [Finding]) -> Bool {
  (every each in left { found.has(each) }) and every each in found {
    left.has(each) or any index in made.unneeded { made.stored.files[index].name == each.name() }
  }
}

// If each file that was needed still has a sound copy, no moment from the cutoff on has been lost.
pub proof fn needed_files_suffice(before: Survey, after: Survey) {
  require are_copied_to(before.stored.files, before.unneeded, after.stored.files)
  claim every branch: Int, moment: Moment {
    if moment >= before.cutoff and covers(before.spans, branch, moment) {
      covers(after.spans, branch, moment)
    }
  } by {
    files = before.stored.files
    holders = range_list(0, files.size).filter(i => files[i].place().branch == branch)
    if holders.first_where(i => can_restore(files, [], i, moment)) is some(last) {
      moment_is_copied(files, before.unneeded, after.stored.files, last, moment)
    }
  }
}

proof fn moment_is_copied(
  files: [File],
  removed: [Size],
  others: [File],
  last: Int,
  moment: Moment,
) {
  require are_copied_to(files, removed, others)
  require 0 <= last < files.size and can_restore(files, removed, last, moment)
  claim any twin, other in others {
    other.header == files[last].header and can_restore(others, [], twin, moment)
  }

  backups =
    range_list(0, files.size).filter(i => files[i].is_backup() and files[i].header.to <= moment)
  if backups.first_where(i => has_chain(files, removed, i, last)) is some(first) {
    if others.find_where(other => other.is_sound() and other.header == files[last].header)
        is some(twin) {
      restoring.chain_is_copied(files, removed, others, first, last, twin)
    }
  }
}
