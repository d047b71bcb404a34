// Puts the findings into words, and into an exit code.
import printf
import ./policy { Policy }
import ./survey { Finding, Outcome }
import ./verdicts { Change, Verdict }

pub data Report { findings: List<Finding> }

fn is_problem(outcome: Outcome) -> Bool { outcome is not :checked(:exact(_)) | :skipped(_) }

pub fn Report.exit_code(self) -> u8 {
  if @findings.any(finding => finding.outcome is :unreadable(_)) { return 2 }
  if @findings.any(finding => is_problem(finding.outcome)) { 1 } else { 0 }
}

pub fn Report.text(self, policy: Policy, shows_all: Bool) -> Text {
  var lines = List<Text>()
  for finding in @findings {
    if not shows_all and not is_problem(finding.outcome) { continue }
    lines.push("{finding.path}: {describe(finding.outcome, policy.licenses_for(finding.path))}")
    if finding.outcome is :checked(:altered(_, changes)) {
      for change in changes {
        lines.push("  line {change.line}: {describe_change(change)}")
      }
    }
  }

  if not lines.is_empty() { lines.push("") }
  lines.push(@summary())

  // File names and headers are other people's text, and mustn't be able to forge a line.
  lines.map(line => "{printf.replace_control_chars(line)}\n").join("")
}

fn describe(outcome: Outcome, expected: [Text]) -> Text {
  expectation = if expected.is_empty() {
    "the policy has no rule for this folder"
  } else {
    "expected {expected.join(" or ")}"
  }

  match outcome {
    :checked(:exact(license)) => "exact: {license}"
    :checked(:wrong_license(license)) => "wrong license: {license} ({expectation})"
    :checked(:altered(license, _)) if expected.has(license) => "altered: closest to {license}"
    :checked(:altered(license, _)) => "altered: closest to {license} ({expectation})"
    :checked(:unrecognized(opening)) => "unrecognized: begins \"{opening}\" ({expectation})"
    :checked(:missing) => "missing: no notice ({expectation})"
    :skipped(skip) => "skipped: {skip.reason}"
    :unreadable(reason) => "unreadable: {reason}"
  }
}

fn describe_change(change: Change) -> Text {
  place = if change.after.is_empty() { "at the start" } else { "after \"{change.after}\"" }
  if change.missing.is_empty() { return "added \"{change.added}\" {place}" }
  if change.added.is_empty() { return "missing \"{change.missing}\" {place}" }
  "\"{change.added}\" in place of \"{change.missing}\" {place}"
}

fn Report.summary(self) -> Text {
  counts = [
    (@findings.count(each => each.outcome is :checked(:exact(_))), "exact"),
    (@findings.count(each => each.outcome is :checked(:altered(_, _))), "altered"),
    (
      @findings.count(each => each.outcome is :checked(:wrong_license(_))),
      "with the wrong license",
    ),
    (@findings.count(each => each.outcome is :checked(:unrecognized(_))), "unrecognized"),
    (@findings.count(each => each.outcome is :checked(:missing)), "missing"),
    (@findings.count(each => each.outcome is :unreadable(_)), "unreadable"),
    (@findings.count(each => each.outcome is :skipped(_)), "skipped"),
  ]

  "Files: {counts.filter(count => count.0 > 0).map(count => "{count.0} {count.1}").join(", ")}."
}
