// Puts a survey into words. Each line starts with a word that says what it's about.
import printf
import time
import ./archive { File }
import ./coverage { Span }
import ./findings { Stray }
import ./gaps { Run }
import ./survey { Survey }
import ./tips { Tip }

pub fn full_report(survey: Survey) -> Text {
  var lines: List<Text> = [time_line(survey), promise_line(survey)]
  lines.append(branch_lines(survey))
  lines.append(survey.spans.map(span => span_line("recoverable", span)))
  lines.append(survey.missing.map(missing_line))
  lines.append(problem_lines(survey))
  lines.append(unsettled_names(survey).map(name => "unsettled: {name}"))
  lines.append(survey.unneeded_names().map(name => "unneeded: {name}"))
  as_text(lines)
}

// Whoever can write to the archive chooses names and headers, and mustn't be able to forge a line.
pub fn as_text(lines: [Text]) -> Text {
  lines.map(line => printf.replace_control_chars(line) + "\n").join("")
}

pub fn time_line(survey: Survey) -> Text { "as of: {moment_text(survey.at)}" }

pub fn moment_text(moment: Moment) -> Text { time.format(moment).replace(".000Z", "Z") }

pub fn promise_line(survey: Survey) -> Text {
  claim if survey.verdict is :kept {
    result == "promise: kept"
  } else {
    result.starts_with("promise: BROKEN")
  }

  match survey.verdict {
    :kept => "promise: kept"
    :no_files => "promise: BROKEN, there are no backups or segments"
    :only_drills => "promise: BROKEN, every branch is a drill"
    :tip_unreachable => "promise: BROKEN, no backup leads to the current tip"
    :too_short => "promise: BROKEN, the current tip's chain doesn't go back far enough"
    :too_stale => "promise: BROKEN, the current tip is too old"
    :in_future => "promise: BROKEN, the current tip is dated in the future"
    :unreadable => "promise: BROKEN, part of the archive can't be read"
  }
}

pub fn branch_lines(survey: Survey) -> List<Text> {
  survey.tips.map(tip => branch_line(survey, tip))
}

fn branch_line(survey: Survey, tip: Tip) -> Text {
  header = survey.stored.files[tip.file].header
  origin = if tip.parent is some(fork) { " after {fork}" } else { "" }
  role = if survey.current == tip {
    " (current)"
  } else if survey.promise.drills.has(tip.branch) {
    " (drill)"
  } else {
    ""
  }

  reach = if tip.backup is some(index) {
    backup = survey.stored.files[index]
    "safe back to {moment_text(backup.header.to)} from {backup.name}"
  } else {
    "NOT recoverable"
  }

  "branch {tip.branch}{origin}{role}: tip {header.place} at {moment_text(header.to)}, {reach}"
}

pub fn span_line(label: Str, span: Span) -> Text {
  start = "{label}: branch {span.branch}, {moment_text(span.from)}"
  if span.from == span.to { "{start} only" } else { "{start} to {moment_text(span.to)}" }
}

pub fn missing_line(run: Run) -> Text { "missing: {run}" }

// The lines about settled files that someone should look at.
pub fn problem_lines(survey: Survey) -> List<Text> {
  misfits =
    survey.misfits.map(misfit => "misfit: {misfit.later} doesn't follow on from {misfit.earlier}")
  misfits + survey.stored.files.filter_map(flaw_line) + survey.strays.filter_map(stray_line)
}

fn flaw_line(file: File) -> Text? {
  reason = match try file.flaw {
    :unsettled => return none
    :wrong_size(size) =>
      "its body has {size.with_noun("byte", "bytes")}, not {file.header.body_size}"
    :contradicted => "another file differs, and is also segment {file.place()}"
  }

  "damaged: {file.name}: {reason}"
}

fn stray_line(stray: Stray) -> Text? {
  match stray.reason {
    :unsettled => none
    :unreadable(error) => "unreadable: {stray.name}: {error}"
    :not_file => "ignored: {stray.name}: it isn't a regular file"
    :bad_header(problem) => "ignored: {stray.name}: {problem.message()}"
  }
}

pub fn unsettled_names(survey: Survey) -> List<Text> {
  files = survey.stored.files.filter(file => file.flaw is some(:unsettled))
  strays = survey.strays.filter(stray => stray.reason is :unsettled)
  files.map(file => file.name) + strays.map(stray => stray.name)
}
