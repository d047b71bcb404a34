// Proposes the entries that would accept what the policy doesn't yet.
import printf
import ./acceptance
import ./alterations { Alteration }
import ./changes { Change }
import ./policy { Policy }
import ./references { Reference }
import ./survey { Finding }
import ./tree_paths { is_within, parent_of }

// A change that no entry matches in the file at `path`.
data Unmatched { change: Change, path: Text }

// `findings` are sorted by path, and are as they stand under the policy's entries.
pub fn lines(findings: [Finding], policy: Policy, known: [Reference]) -> List<Text> {
  var written = List<Text>()
  for group in grouped(unmatched_changes(findings, policy)) {
    reference = known[group[0].change.alteration.site.reference]
    change = write_change(group.map(each => each.change), reference)
    files = group.map(each => each.path)
    written.append(entry_lines(files, common_path(files), "{reference.name}: {change}"))
  }

  for (folder, files) in bare_files_by_library(findings, policy) {
    written.append(entry_lines(files, folder, "no notice"))
  }

  written
}

// Returns them in order of file, and then of place.
fn unmatched_changes(findings: [Finding], policy: Policy) -> List<Unmatched> {
  claim every finding in findings {
    if finding.outcome is :checked(:altered(license, changes))
        and policy.expects(license, finding.path) {
      every change in changes {
        change.is_accepted or result.has(Unmatched { change, path: finding.path })
      }
    }
  }

  var unmatched = List<Unmatched>()
  for finding in findings {
    :checked(:altered(license, changes)) = finding.outcome else continue
    if not policy.licenses_for(finding.path).has(license) { continue }
    for change in changes {
      if not change.is_accepted { unmatched.push(Unmatched { change, path: finding.path }) }
    }
  }

  unmatched
}

// Returns a group for each distinct change, the largest first. Ties keep their order.
fn grouped(unmatched: [Unmatched]) -> List<List<Unmatched>> {
  claim any unbroken: alterations.Index {
    every each in unmatched {
      any group in result {
        group.has(each)
          and reading_of(group[0].change, unbroken) == reading_of(each.change, unbroken)
      }
    }
  }

  var unbroken = alterations.Index()
  for each in unmatched {
    if each.change.hyphenated is none { unbroken.add(each.change.alteration) }
  }

  groups = unmatched.group_by(each => reading_of(each.change, unbroken))
  groups.values().sorted_by(group => -group.size)
}

// A hyphen is taken for a break, unless another file has the parts apart.
fn reading_of(change: Change, unbroken: alterations.Index) -> Alteration {
  written = change.hyphenated else return change.alteration
  if unbroken.readings_of(written).first() is some(reading) { return reading }
  if unbroken.has(change.alteration) { change.alteration } else { written.closed_up() }
}

// Spells a group's change so that it matches in every file, however its words are broken there.
fn write_change(group: [Change], reference: Reference) -> Text {
  first = group.first_where(change => change.hyphenated is none) else group[0]
  written =
    first.hyphenated else return alterations.write(first.alteration.site, first.added, reference)
  is_alike = group.all(change => change.hyphenated == written)
  added = if is_alike { first.added } else { written.closed_up().added.join(" ") }
  alterations.write(written.site, added, reference)
}

// Returns the bare files that no entry applies to, for each library that has a license file.
fn bare_files_by_library(findings: [Finding], policy: Policy) -> List<(Text, List<Text>)> {
  license_files = acceptance.license_files_by_folder(findings)
  var by_library = Map<Text, List<Text>>()
  for finding in findings {
    if not finding.is_bare or policy.accepts(:no_notice, finding.path) { continue }
    rule = policy.rule_for(finding.path) else continue
    if rule.library is none or not license_files.has(rule.folder) { continue }
    by_library.get_or_insert(rule.folder, []).push(finding.path)
  }

  by_library.map((folder, files) => (copy folder, copy files)).sorted()
}

fn entry_lines(files: [Text], path: Str, subject: Str) -> List<Text> {
  [
    "# {files.size.with_noun("file", "files")}, first {files[0]}",
    "accept {write_path(path)} = {subject}",
  ]
}

// Returns the only file, or else the deepest folder that holds them all.
fn common_path(files: [Text]) -> Str {
  claim every file in files { is_within(file, result) }

  var path = files[0][..]
  while not files.all(file => is_within(file, path)) { path = parent_of(path) }
  path
}

// Spells the path so that the policy reads it back. A name that would be changed as it's printed
// can't be, so the folder above it has to do.
fn write_path(path: Str) -> Text {
  var printable = path
  while printf.replace_control_chars(printable) != printable { printable = parent_of(printable) }
  if printable.is_empty() { return "." }
  start = if printable.starts_with(" ") { "./" } else { "" }
  end = if printable.ends_with(" ") { "/" } else { "" }
  "{start}{printable}{end}"
}
