// Lets through what the policy's "accept" entries name.
import ./changes { Change }
import ./policy { Policy, Subject }
import ./survey { Finding }
import ./tree_paths { is_within, parent_of }

spec fn has_entry(policy: Policy, subject: Subject, file: Str) -> Bool {
  policy.accepted.get(subject) is some(entries)
    and any entry in entries { is_within(file, entry.path) }
}

// Returns whether the file is closest to an expected license, with an entry for each change.
pub spec fn may_accept(finding: Finding, policy: Policy) -> Bool {
  finding.outcome is :checked(:altered(license, changes))
    and policy.expects(license, finding.path)
    and every change in changes {
      any reading in change.readings(policy.changes) {
        has_entry(policy, :change(reading), finding.path)
      }
    }
}

spec fn is_license_in(folder: Str, finding: Finding) -> Bool {
  finding.is_license_file() and parent_of(finding.path) == folder
}

// Returns whether the file is bare and has an entry, and its library has license files that all
// pass.
pub spec fn may_cover(finding: Finding, findings: [Finding], policy: Policy) -> Bool {
  finding.is_bare
    and has_entry(policy, :no_notice, finding.path)
    and policy.rule_for(finding.path) is some(rule)
    and rule.library is not none
    and (any other in findings { is_license_in(rule.folder, other) })
    and every other in findings {
      if is_license_in(rule.folder, other) {
        other.outcome is :checked(:exact(_)) or may_accept(other, policy)
      }
    }
}

// Returns whether only the verdict is new, other than further holders.
spec fn is_same_file(after: Finding, before: Finding) -> Bool {
  after.path == before.path
    and (every name in before.holders { after.holders.has(name) })
    and match after.outcome {
      :checked(:accepted(_, _)) => every name in before.doubtful_holders { after.holders.has(name) }
      :checked(:covered(_)) => before.is_bare
      :checked(:altered(license, marked)) => before.outcome is :checked(:altered(was, changes))
        and was == license
        and marked.size == changes.size
        and every at, change in changes {
          marked[at] == Change { ..change, is_accepted: marked[at].is_accepted }
        }
      else => after.outcome == before.outcome
    }
}

// Returns the findings, which are sorted by path, as they stand under the entries.
pub fn apply(findings: [Finding], policy: Policy) -> List<Finding> {
  proved require every finding in findings { survey.is_as_judged(finding) }

  claim result.size == findings.size
  claim every at, finding in findings { is_same_file(result[at], finding) }
  claim every at, finding in findings {
    (result[at].outcome is :checked(:accepted(_, _))) == may_accept(finding, policy)
  }

  claim every at, finding in findings {
    (result[at].outcome is :checked(:covered(_))) == may_cover(finding, findings, policy)
  }

  accepted = findings.map(finding => accept_changes(finding, policy))
  covers = covers_by_folder(accepted)
  accepted.map(finding => cover(finding, covers, policy))
}

fn accept_changes(finding: Finding, policy: Policy) -> Finding {
  proved require survey.is_as_judged(finding)

  claim is_same_file(result, finding) and result.is_bare == finding.is_bare
  claim result.outcome is not :checked(:covered(_))
  claim (result.outcome is :checked(:accepted(_, _))) == may_accept(finding, policy)

  :checked(:altered(license, changes)) = finding.outcome else return finding
  if not policy.licenses_for(finding.path).has(license) { return finding }
  marked = changes.map(change => Change {
    ..change,
    is_accepted: change.readings(policy.changes)
      .any(reading => policy.accepts(:change(reading), finding.path)),
  })

  if not marked.all(change => change.is_accepted) {
    return Finding { ..finding, outcome: :checked(:altered(license, marked)) }
  }

  Finding {
    ..finding,
    outcome: :checked(:accepted(license, marked)),
    holders: finding.holders + finding.doubtful_holders,
  }
}

// Returns the license files that are directly in each folder.
pub fn license_files_by_folder(findings: [Finding]) -> Map<Text, List<Finding>> {
  claim every folder: Text {
    result.has(folder) == any finding in findings { is_license_in(folder, finding) }
  }

  claim every folder, files in result {
    not files.is_empty() and every file: Finding {
      files.has(file) == (findings.has(file) and is_license_in(folder, file))
    }
  }

  findings
    .filter(finding => finding.is_license_file())
    .group_by(finding => copy parent_of(finding.path))
}

// Returns the first license file of each folder in which they all pass.
fn covers_by_folder(findings: [Finding]) -> Map<Text, Text> {
  claim every folder: Text {
    result.has(folder)
      == ((any finding in findings { is_license_in(folder, finding) })
        and every finding in findings {
          if is_license_in(folder, finding) {
            finding.outcome is :checked(:exact(_) | :accepted(_, _))
          }
        })
  }

  var covers = Map<Text, Text>()
  for folder, files in license_files_by_folder(findings) {
    if files.all(file => file.outcome is :checked(:exact(_) | :accepted(_, _))) {
      covers[folder] = files[0].path
    }
  }

  covers
}

fn cover(finding: Finding, covers: Map<Text, Text>, policy: Policy) -> Finding {
  if not finding.is_bare or not policy.accepts(:no_notice, finding.path) { return finding }

  rule = policy.rule_for(finding.path) else return finding
  if rule.library is none { return finding }
  license_file = covers.get(rule.folder) else return finding
  Finding { ..finding, outcome: :checked(:covered(license_file)) }
}

// Returns the lines of the entries that did nothing for these findings, which `apply` returned.
pub fn unused_lines(findings: [Finding], policy: Policy) -> List<Int> {
  var used = Set<Int>()
  for finding in findings {
    if finding.outcome is :checked(:covered(_)) {
      used.extend(policy.lines_accepting(:no_notice, finding.path))
    }

    for change in finding.outcome.changes() {
      if not change.is_accepted { continue }
      for reading in change.readings(policy.changes) {
        used.extend(policy.lines_accepting(:change(reading), finding.path))
      }
    }
  }

  lines = Set.of(policy.accepted.values().flat_map(entries => entries.map(entry => entry.line)))
  lines.difference(used).keys().sorted()
}
