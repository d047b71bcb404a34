// Proposes the entries that would accept what the policy doesn't yet.
import printf
import ./acceptance
import ./alterations { Alteration }
import ./policy { Policy, is_within }
import ./references { Reference }
import ./survey { Finding }

// A change that no entry matches in these files. `added` is spelled as in the first of them.
data Proposal { alteration: Alteration, added: Text, files: List<Text> }

// `findings` are sorted by path, and are as they stand under the policy's entries.
pub fn lines(findings: [Finding], policy: Policy, known: [Reference]) -> List<Text> {
  var written = List<Text>()
  for proposal in proposals(findings, policy) {
    reference = known[proposal.alteration.reference]
    change = alterations.write(proposal.alteration, proposal.added, reference)
    written.append(
      entry_lines(proposal.files, common_path(proposal.files), "{reference.name}: {change}")
    )
  }

  for (folder, files) in bare_files_by_library(findings, policy) {
    written.append(entry_lines(files, folder, "no notice"))
  }

  written
}

fn proposals(findings: [Finding], policy: Policy) -> List<Proposal> {
  var by_alteration = Map<Alteration, Proposal>()
  for finding in findings {
    :checked(:altered(license, changes)) = finding.outcome else continue
    if not policy.licenses_for(finding.path).has(license) { continue }
    for change in changes {
      if change.is_accepted { continue }
      first = Proposal { alteration: change.alteration, added: change.added, files: [] }
      by_alteration.get_or_insert(change.alteration, first).files.push(finding.path)
    }
  }

  // They're in order of first file and then of place already, and ties stay that way.
  by_alteration.values().sorted_by(proposal => -proposal.files.size)
}

// Returns the bare files that no entry applies to, for each library that has a license file.
fn bare_files_by_library(findings: [Finding], policy: Policy) -> List<(Text, List<Text>)> {
  license_files = acceptance.license_files_by_folder(findings)
  var by_library = Map<Text, List<Text>>()
  for finding in findings {
    if not finding.is_bare or policy.accepts(:no_notice, finding.path) { continue }
    rule = policy.rule_for(finding.path) else continue
    if rule.library is none or not license_files.has(rule.folder) { continue }
    by_library.get_or_insert(rule.folder.trim_suffix("/"), []).push(finding.path)
  }

  by_library.map((folder, files) => (copy folder, copy files)).sorted()
}

fn entry_lines(files: [Text], path: Str, subject: Str) -> List<Text> {
  [
    "# {files.size.with_noun("file", "files")}, first {files[0]}",
    "accept {write_path(path)} = {subject}",
  ]
}

// Returns the only file, or else the deepest folder that holds them all.
fn common_path(files: [Text]) -> Str {
  var path = files[0][..]
  while not files.all(file => is_within(file, path)) { path = parent_of(path) }
  path
}

// Spells the path so that the policy reads it back. A name that would be changed as it's printed
// can't be, so the folder above it has to do.
fn write_path(path: Str) -> Text {
  var printable = path
  while printf.replace_control_chars(printable) != printable { printable = parent_of(printable) }
  if printable.is_empty() { return "." }
  start = if printable.starts_with(" ") { "./" } else { "" }
  end = if printable.ends_with(" ") { "/" } else { "" }
  "{start}{printable}{end}"
}

fn parent_of(path: Str) -> Str {
  (folder, some(_)) = path.cut_last('/') else return ""
  folder
}
