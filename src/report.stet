// Puts the findings into words, and into an exit code.
import printf
import ./omissions { Omissions }
import ./policy { Policy, Rule }
import ./survey { Finding, Outcome }
import ./verdicts { Change, Verdict }

pub data Report { findings: List<Finding>, omissions: Omissions }

fn is_problem(outcome: Outcome) -> Bool { outcome is not :checked(:exact(_)) | :skipped(_) }

pub fn Report.exit_code(self) -> u8 {
  claim (result == 0)
    == (@omissions.holders.is_empty()
      and @omissions.libraries.is_empty()
      and @omissions.libraries_with_no_notice.is_empty()
      and every finding in @findings { finding.outcome is :checked(:exact(_)) | :skipped(_) })
  claim (result == 2) == any finding in @findings { finding.outcome is :unreadable(_) }

  if @findings.any(finding => finding.outcome is :unreadable(_)) { return 2 }
  if @findings.any(finding => is_problem(finding.outcome)) or not @omissions.is_empty() {
    1
  } else {
    0
  }
}

pub fn Report.text(self, policy: Policy, shows_all: Bool) -> Text {
  var lines = List<Text>()
  for finding in @findings {
    if not shows_all and not is_problem(finding.outcome) { continue }
    lines.push("{finding.path}: {describe(finding.outcome, policy.licenses_for(finding.path))}")
    if finding.outcome is :checked(:altered(_, changes)) {
      for change in changes {
        lines.push("  line {change.line}: {describe_change(change)}")
      }
    }
  }

  lines.append(describe_omissions(@omissions))
  if not lines.is_empty() { lines.push("") }
  lines.push(@summary())
  lines.push(summarize_omissions(@omissions))

  // File names and headers are other people's text, and mustn't be able to forge a line.
  lines.map(line => "{printf.replace_control_chars(line)}\n").join("")
}

fn describe(outcome: Outcome, expected: [Text]) -> Text {
  expectation = if expected.is_empty() {
    "the policy has no rule for this folder"
  } else {
    "expected {expected.join(" or ")}"
  }

  match outcome {
    :checked(:exact(license)) => "exact: {license}"
    :checked(:wrong_license(license)) => "wrong license: {license} ({expectation})"
    :checked(:altered(license, _)) if expected.has(license) => "altered: closest to {license}"
    :checked(:altered(license, _)) => "altered: closest to {license} ({expectation})"
    :checked(:unrecognized(opening)) => "unrecognized: begins \"{opening}\" ({expectation})"
    :checked(:missing) => "missing: no notice ({expectation})"
    :skipped(skip) => "skipped: {skip.reason}"
    :unreadable(reason) => "unreadable: {reason}"
  }
}

fn describe_change(change: Change) -> Text {
  place = if change.after.is_empty() { "at the start" } else { "after \"{change.after}\"" }
  if change.missing.is_empty() { return "added \"{change.added}\" {place}" }
  if change.added.is_empty() { return "missing \"{change.missing}\" {place}" }
  "\"{change.added}\" in place of \"{change.missing}\" {place}"
}

// A holder gets one line, at the first file that names them.
fn describe_omissions(omissions: Omissions) -> List<Text> {
  var lines = List<Text>()
  for rule in omissions.libraries_with_no_notice {
    lines.push("{folder_name(rule)}: missing: the library has no license file or source file")
  }

  for rule in omissions.libraries {
    if rule.library is some(name) {
      lines.push("{folder_name(rule)}: not in the notices: library \"{name}\"")
    }
  }

  for _, mentions in omissions.holders.group_by(mention => mention.key) {
    first = mentions[0]
    others = Set.of(mentions.map(mention => mention.path)).size - 1
    elsewhere = if others == 0 {
      ""
    } else {
      " (and in {others.with_noun("other file", "other files")})"
    }

    lines.push("{first.path}:{first.line}: not in the notices: holder \"{first.name}\"{elsewhere}")
  }

  lines
}

fn folder_name(rule: Rule) -> Text {
  if rule.folder.is_empty() { "./" } else { rule.folder }
}

fn summarize_omissions(omissions: Omissions) -> Text {
  holders =
    Set.of(omissions.holders.map(mention => mention.key)).size.with_noun("holder", "holders")
  libraries = omissions.libraries.size.with_noun("library", "libraries")
  bare = omissions.libraries_with_no_notice.size
  more = if bare == 0 { "" } else { " Libraries with no notice of their own: {bare}." }
  "Left out of the notices: {holders}, {libraries}.{more}"
}

fn Report.summary(self) -> Text {
  counts = [
    (@findings.count(each => each.outcome is :checked(:exact(_))), "exact"),
    (@findings.count(each => each.outcome is :checked(:altered(_, _))), "altered"),
    (
      @findings.count(each => each.outcome is :checked(:wrong_license(_))),
      "with the wrong license",
    ),
    (@findings.count(each => each.outcome is :checked(:unrecognized(_))), "unrecognized"),
    (@findings.count(each => each.outcome is :checked(:missing)), "missing"),
    (@findings.count(each => each.outcome is :unreadable(_)), "unreadable"),
    (@findings.count(each => each.outcome is :skipped(_)), "skipped"),
  ]

  "Files: {counts.filter(count => count.0 > 0).map(count => "{count.0} {count.1}").join(", ")}."
}
