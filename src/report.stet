// Puts the findings into words, and into an exit code.
import printf
import ./acceptance
import ./alterations
import ./changes { Change }
import ./omissions { Mention, Omissions }
import ./policy { Policy, Rule }
import ./references { Reference }
import ./review
import ./survey { Finding, Outcome }
import ./verdicts { Verdict }

pub data Report { findings: List<Finding>, omissions: Omissions }

fn is_problem(outcome: Outcome) -> Bool {
  outcome is not :checked(:exact(_) | :accepted(_, _) | :covered(_)) | :skipped(_)
}

pub fn Report.exit_code(self) -> u8 {
  claim (result == 0)
    == (@omissions.holders.is_empty()
      and @omissions.libraries.is_empty()
      and @omissions.libraries_with_no_notice.is_empty()
      and every finding in @findings {
        finding.outcome is :checked(:exact(_) | :accepted(_, _) | :covered(_)) | :skipped(_)
      })

  claim (result == 2) == any finding in @findings { finding.outcome is :unreadable(_) }

  if @findings.any(finding => finding.outcome is :unreadable(_)) { return 2 }
  if @findings.any(finding => is_problem(finding.outcome)) or not @omissions.is_empty() {
    1
  } else {
    0
  }
}

pub fn Report.text(self, policy: Policy, shows_all: Bool) -> Text {
  claim any lines: List<Text> { tells_all(lines, self) and is_page_of(result, lines) }

  var lines = List<Text>()
  for at, finding in @findings {
    invariant every done in @findings[..at] { tells_if_problem(lines, done) }

    if not shows_all and not is_problem(finding.outcome) { continue }
    lines.append(describe_finding(finding, policy.licenses_for(finding.path)))
  }

  lines.append(describe_libraries(@omissions))
  lines.append(describe_holders(@omissions.holders))
  lines.append(acceptance.unused_lines(@findings, policy).map(line => "policy line {line}: unused"))
  if not lines.is_empty() { lines.push("") }
  lines.push(@summary())
  lines.push(summarize_omissions(@omissions))
  prove tells_all(lines, self)
  page_of(lines)
}

// Returns entries and comments, which can be pasted into the policy as they are.
pub fn Report.review_text(self, policy: Policy, known: [Reference]) -> Text {
  var lines = review.lines(@findings, policy, known)
  lines.push("# {@summary()}")
  lines.push("# {summarize_omissions(@omissions)}")
  page_of(lines)
}

// Returns whether the lines tell of every file that fails, every change and every omission.
spec fn tells_all(lines: [Text], report: Report) -> Bool {
  tells_libraries(lines, report.omissions)
    and tells_holders(lines, report.omissions.holders)
    and every finding in report.findings { tells_if_problem(lines, finding) }
}

spec fn tells_if_problem(lines: [Text], finding: Finding) -> Bool {
  finding.outcome is :checked(:exact(_) | :accepted(_, _) | :covered(_)) | :skipped(_)
    or any at in 0..lines.size { tells_at(lines, at, finding) }
}

// Returns whether the line at `at` is the file's, and is followed by one for each of its changes.
spec fn tells_at(lines: [Text], at: Int, finding: Finding) -> Bool {
  lines.get(at) is some(first)
    and first.starts_with(finding.path)
    and if finding.outcome is :checked(:altered(_, changes)) {
      every index, change in changes {
        lines.get(at + 1 + index) is some(line)
          and line.contains(change.added)
          and line.contains(change.missing)
      }
    }
}

spec fn tells_libraries(lines: [Text], omissions: Omissions) -> Bool {
  (every rule in omissions.libraries {
    if rule.library is some(name) {
      any line in lines { begins_with_folder(line, rule) and line.contains(name) }
    }
  })
    and every rule in omissions.libraries_with_no_notice {
      any line in lines {
        begins_with_folder(line, rule) and line.contains("no license file")
      }
    }
}

spec fn begins_with_folder(line: Str, rule: Rule) -> Bool {
  line.starts_with(if rule.folder.is_empty() { "./" } else { "{rule.folder}/" })
}

// A holder may be spelled as in any of the files that name them.
spec fn tells_holders(lines: [Text], mentions: [Mention]) -> Bool {
  every mention in mentions {
    any other in mentions, line in lines { other.key == mention.key and tells_mention(line, other) }
  }
}

spec fn tells_mention(line: Str, mention: Mention) -> Bool {
  line.starts_with(mention.path) and line.contains(mention.name)
}

spec fn is_page_of(page: [u8], lines: [Text]) -> Bool {
  page == lines.flat_map(line => printf.replace_control_chars(line).bytes + ['\n'])
}

// File names and headers are other people's text, and mustn't be able to forge a line.
fn page_of(lines: [Text]) -> Text {
  claim is_page_of(result, lines)

  var page = ""
  for line in lines { page.add("{printf.replace_control_chars(line)}\n") }
  page
}

fn describe_finding(finding: Finding, expected: [Text]) -> List<Text> {
  claim tells_at(result, 0, finding)

  var lines: List<Text> = ["{finding.path}: {describe(finding.outcome, expected)}"]
  lines.append(finding.outcome.changes().map(describe_change))
  lines
}

fn describe(outcome: Outcome, expected: [Text]) -> Text {
  expectation = if expected.is_empty() {
    "the policy has no rule for this folder"
  } else {
    "expected {expected.join(" or ")}"
  }

  match outcome {
    :checked(:exact(license)) => "exact: {license}"
    :checked(:accepted(license, _)) => "accepted: {license}"
    :checked(:covered(license_file)) => "covered: by {license_file}"
    :checked(:wrong_license(license)) => "wrong license: {license} ({expectation})"
    :checked(:altered(license, _)) if expected.has(license) => "altered: closest to {license}"
    :checked(:altered(license, _)) => "altered: closest to {license} ({expectation})"
    :checked(:unrecognized(opening)) => "unrecognized: begins \"{opening}\" ({expectation})"
    :checked(:missing) => "missing: no notice ({expectation})"
    :skipped(skip) => "skipped: {skip.reason}"
    :unreadable(reason) => "unreadable: {reason}"
  }
}

fn describe_change(change: Change) -> Text {
  claim result.contains(change.added) and result.contains(change.missing)

  mark = if change.is_accepted { " (accepted)" } else { "" }
  "  line {change.line}: {alterations.describe(change.added, change.missing, change.after)}{mark}"
}

fn describe_libraries(omissions: Omissions) -> List<Text> {
  claim tells_libraries(result, omissions)

  var lines = List<Text>()
  for rule in omissions.libraries_with_no_notice {
    lines.push("{folder_name(rule)}: missing: the library has no license file or source file")
  }

  for rule in omissions.libraries {
    if rule.library is some(name) {
      lines.push("{folder_name(rule)}: not in the notices: library \"{name}\"")
    }
  }

  lines
}

fn describe_holders(mentions: [Mention]) -> List<Text> {
  claim tells_holders(result, mentions)

  mentions.group_by(mention => mention.key).values().map(describe_holder)
}

// A holder gets one line, at the first file that names them.
fn describe_holder(mentions: [Mention]) -> Text {
  claim mentions.first() is some(first) and tells_mention(result, first)

  first = mentions[0]
  others = Set.of(mentions.map(mention => mention.path)).size - 1
  elsewhere = if others == 0 {
    ""
  } else {
    " (and in {others.with_noun("other file", "other files")})"
  }

  "{first.path}:{first.line}: not in the notices: holder \"{first.name}\"{elsewhere}"
}

fn folder_name(rule: Rule) -> Text {
  if rule.folder.is_empty() { "./" } else { "{rule.folder}/" }
}

fn summarize_omissions(omissions: Omissions) -> Text {
  holders =
    Set.of(omissions.holders.map(mention => mention.key)).size.with_noun("holder", "holders")
  libraries = omissions.libraries.size.with_noun("library", "libraries")
  empty = omissions.libraries_with_no_notice.size
  more = if empty == 0 { "" } else { " Libraries with no notice of their own: {empty}." }
  "Left out of the notices: {holders}, {libraries}.{more}"
}

fn Report.summary(self) -> Text {
  counts = [
    (@findings.count(each => each.outcome is :checked(:exact(_))), "exact"),
    (@findings.count(each => each.outcome is :checked(:accepted(_, _))), "accepted"),
    (@findings.count(each => each.outcome is :checked(:covered(_))), "covered"),
    (@findings.count(each => each.outcome is :checked(:altered(_, _))), "altered"),
    (
      @findings.count(each => each.outcome is :checked(:wrong_license(_))),
      "with the wrong license",
    ),
    (@findings.count(each => each.outcome is :checked(:unrecognized(_))), "unrecognized"),
    (@findings.count(each => each.outcome is :checked(:missing)), "missing"),
    (@findings.count(each => each.outcome is :unreadable(_)), "unreadable"),
    (@findings.count(each => each.outcome is :skipped(_)), "skipped"),
  ]

  "Files: {counts.filter(count => count.0 > 0).map(count => "{count.0} {count.1}").join(", ")}."
}
