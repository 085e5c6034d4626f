// The `plan` command: its options, when it refuses, and all that it says.
import cli
import io
import ./findings { Stray }
import ./header { Number }
import ./history { History }
import ./listing
import ./planning { Goal }
import ./report { missing_line, moment_text, unsettled_names }
import ./shortfall
import ./survey { Survey, has_only_drills, hides_files, is_current_branch }
import ./tips

pub data Request {
  to: Goal,         // a time as in the headers, or tip
  branch: Number?,  // the branch whose history to restore (default: the current one)
  null: Bool,       // end each path with a NUL, for xargs -0
}

pub Request is cli.Cli {
  to as "--to MOMENT", branch as "--branch N", null as "-0 --null"
}

// Whether it names both a branch and a time, so that no newer file could change what it means.
fn Request.is_exact(self) -> Bool { @branch is not none and @to is not :tip }

// Returns the exit code.
pub fn plan(survey: Survey, top: Str, request: Request) -> u8 {
  // It uses the history that was asked for, and doesn't guess while something is unreadable.
  claim before plan_in(_, history, _, asked) {
    asked == request
      and (if request.branch is some(branch) {
        history.branch == branch
      } else {
        is_current_branch(survey.stored.files, survey.promise.drills, history.branch)
      })
      and if hides_files(survey.strays) { request.branch is not none and request.to is not :tip }
  }

  claim before plan_in(_, history, _, _) {
    any History.of(whole, branch_tips, _) returned made {
      made == history and whole == survey.stored and branch_tips == survey.tips
    }
  }

  // Those are the only reasons not to look for a plan.
  claim if plan_in never called {
    io.printed() == []
      and succeeds
      and if hides_files(survey.strays) and (request.branch is none or request.to is :tip) {
        result == 2
      } else if request.branch is some(branch) {
        result == 2 and every file in survey.stored.files { not tips.is_settled_on(file, branch) }
      } else {
        result == 1 and has_only_drills(survey.stored.files, survey.promise.drills)
      }
  }

  if hides_files(survey.strays) and not request.is_exact() {
    return io.report(
      2,
      "howfar: part of the archive can't be read, and may hide a newer branch or tip, so give both --branch and a time",
    )
  }

  branch = request.branch else survey.current?.branch else {
    reason: Text = if survey.verdict is :only_drills {
      "howfar: every branch is a drill, so choose one with --branch"
    } else {
      "howfar: nothing can be restored, since no backup or segment has settled"
    }

    listing.print_remarks([reason] + passed_over_lines(survey, request))
    return 1
  }

  tip = tips.tip_of(survey.tips, branch)
    else return io.report(2, "howfar: branch {branch} has no settled file")
  plan_in(survey, History.of(survey.stored, survey.tips, tip), top, request)
}

fn plan_in(survey: Survey, history: History, top: Str, request: Request) -> u8 {
  claim if succeeds {
    any planning.find_plan(searched, goal) returned answer {
      searched == history
        and goal == request.to
        and if answer is some(chain) {
          any listing.print(paths, null, _) returned code {
            paths == listing.paths_of(history.stored, chain, top)
              and null == request.null
              and code == result
          }
        } else {
          result == 1 and io.printed() == []
        }
    }
  }

  warnings = passed_over_lines(survey, request)
  if planning.find_plan(history, request.to) is some(chain) {
    remarks = plan_lines(survey, history, request.to, chain) + warnings
    return listing.print(listing.paths_of(history.stored, chain, top), request.null, remarks)
  }

  listing.print_remarks(no_plan_lines(survey, history, request.to) + warnings)
  1
}

fn plan_lines(survey: Survey, history: History, goal: Goal, chain: [Size]) -> List<Text> {
  var lines: List<Text> = ["plan: branch {history.branch}, to {moment_text(goal.moment(history))}"]
  unneeded = Set.of(survey.unneeded_names())
  at_risk = chain.count(index => unneeded.has(history.stored.files[index].name))
  if at_risk > 0 {
    lines.push("warning: cleaning may remove {at_risk} of these files")
  }

  lines
}

// Any file that doesn't count yet, or has no header to go by, may be a newer tip or branch.
fn passed_over_lines(survey: Survey, request: Request) -> List<Text> {
  if request.is_exact() { return [] }
  names = survey.strays.filter(is_ignored_but_may_be_ours).map(stray => stray.name)
    + unsettled_names(survey)
  names.map(name => "warning: passed over {name}")
}

fn is_ignored_but_may_be_ours(stray: Stray) -> Bool {
  match stray.reason {
    :not_file => true
    :bad_header(problem) => problem is not :other_database(_)
    :unsettled | :unreadable(_) => false
  }
}

fn no_plan_lines(survey: Survey, history: History, goal: Goal) -> List<Text> {
  moment = goal.moment(history)
  tip = if goal is :tip { "its tip at " } else { "" }
  var lines: List<Text> = [
    "howfar: branch {history.branch} can't be restored to {tip}{moment_text(moment)}",
  ]
  nearest = shortfall.nearest_moments(history, moment)
  if nearest.earlier is some(earlier) { lines.push("earlier: {moment_text(earlier)}") }
  if nearest.later is some(later) { lines.push("later: {moment_text(later)}") }
  lines + shortfall.missing_segments(survey.stored, history, goal).map(missing_line)
}
