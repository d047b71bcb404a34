// Lets through what the policy's "accept" entries name.
import ./policy { Policy }
import ./survey { Finding }
import ./verdicts { Change }

// Returns the findings as they stand under the entries, in the same order.
pub fn apply(findings: [Finding], policy: Policy) -> List<Finding> {
  findings.map(finding => accept_changes(finding, policy))
}

fn accept_changes(finding: Finding, policy: Policy) -> Finding {
  :checked(:altered(license, changes)) = finding.outcome else return finding
  if not policy.licenses_for(finding.path).has(license) { return finding }
  marked = changes.map(change => Change {
    ..change,
    is_accepted: not policy.lines_accepting(change.alteration, finding.path).is_empty(),
  })

  if not marked.all(change => change.is_accepted) {
    return Finding { ..finding, outcome: :checked(:altered(license, marked)) }
  }

  Finding {
    ..finding,
    outcome: :checked(:accepted(license, marked)),
    holders: finding.holders + finding.doubtful_holders,
  }
}

// Returns the lines of the entries that did nothing for these findings, which `apply` returned.
pub fn unused_lines(findings: [Finding], policy: Policy) -> List<Int> {
  var used = Set<Int>()
  for finding in findings {
    for change in finding.outcome.changes() {
      if change.is_accepted {
        used.extend(policy.lines_accepting(change.alteration, finding.path))
      }
    }
  }

  lines = Set.of(policy.accepted.values().flat_map(entries => entries.map(entry => entry.line)))
  lines.difference(used).keys().sorted()
}
