// Lets through what the policy's "accept" entries name.
import ./policy { Policy }
import ./survey { Finding }
import ./verdicts { Change }

// Returns the findings, which are sorted by path, as they stand under the entries.
pub fn apply(findings: [Finding], policy: Policy) -> List<Finding> {
  accepted = findings.map(finding => accept_changes(finding, policy))
  covers = covers_by_folder(accepted)
  accepted.map(finding => cover(finding, covers, policy))
}

fn accept_changes(finding: Finding, policy: Policy) -> Finding {
  :checked(:altered(license, changes)) = finding.outcome else return finding
  if not policy.licenses_for(finding.path).has(license) { return finding }
  marked = changes.map(change => Change {
    ..change,
    is_accepted: policy.accepts(:change(change.alteration), finding.path),
  })

  if not marked.all(change => change.is_accepted) {
    return Finding { ..finding, outcome: :checked(:altered(license, marked)) }
  }

  Finding {
    ..finding,
    outcome: :checked(:accepted(license, marked)),
    holders: finding.holders + finding.doubtful_holders,
  }
}

// Returns the license files that are directly in each folder, which is spelled as in a Rule.
pub fn license_files_by_folder(findings: [Finding]) -> Map<Text, List<Finding>> {
  findings.filter(finding => finding.is_license_file()).group_by(finding => folder_of(finding.path))
}

fn folder_of(path: Str) -> Text {
  (folder, some(_)) = path.cut_last('/') else return ""
  "{folder}/"
}

// Returns the first license file of each folder in which they all pass.
fn covers_by_folder(findings: [Finding]) -> Map<Text, Text> {
  var covers = Map<Text, Text>()
  for folder, files in license_files_by_folder(findings) {
    if files.all(file => file.outcome is :checked(:exact(_) | :accepted(_, _))) {
      covers[folder] = files[0].path
    }
  }

  covers
}

fn cover(finding: Finding, covers: Map<Text, Text>, policy: Policy) -> Finding {
  if not finding.is_bare or not policy.accepts(:no_notice, finding.path) { return finding }

  rule = policy.rule_for(finding.path) else return finding
  if rule.library is none { return finding }
  license_file = covers.get(rule.folder) else return finding
  Finding { ..finding, outcome: :checked(:covered(license_file)) }
}

// Returns the lines of the entries that did nothing for these findings, which `apply` returned.
pub fn unused_lines(findings: [Finding], policy: Policy) -> List<Int> {
  var used = Set<Int>()
  for finding in findings {
    if finding.outcome is :checked(:covered(_)) {
      used.extend(policy.lines_accepting(:no_notice, finding.path))
    }

    for change in finding.outcome.changes() {
      if change.is_accepted {
        used.extend(policy.lines_accepting(:change(change.alteration), finding.path))
      }
    }
  }

  lines = Set.of(policy.accepted.values().flat_map(entries => entries.map(entry => entry.line)))
  lines.difference(used).keys().sorted()
}
