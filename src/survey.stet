// Walks a tree, and finds out what each of its files carries.
import cores
import io
import ./decoding
import ./headers { Header }
import ./inputs { BadInput, Inputs }
import ./languages
import ./matching
import ./verdicts { Verdict }

// Why something needs no notice.
pub table Skip | reason: Str {
  ignored      | "ignored by the policy"
  input        | "one of the check's own inputs"
  document     | "a document or data"
  binary       | "a binary file"
  link         | "a link that leads to nothing outside the tree"
  special      | "not a regular file"
}

pub type Outcome = checked(Verdict) | skipped(Skip) | unreadable(reason: Text)

// `path` is relative to the top of the tree.
pub data Finding { path: Text, outcome: Outcome }

// Returns a finding for each file, and for each folder that wasn't entered, sorted by path.
pub fn survey(top: Path, inputs: Inputs) -> List<Finding> {
  var findings = List<Finding>()
  entries = io.walk(
    top,
    enter: folder => not inputs.policy.ignores(folder, true),
    on_failure: (folder, e) => findings.push(Finding {
      path: folder,
      outcome: :unreadable(e.unquoted()),
    }),
  )

  // A misspelled folder would otherwise get its parent's rule without a word.
  for rule in inputs.policy.rules {
    if rule.folder.is_empty() { continue }
    if not entries.any(
      entry => entry.stat.kind is :folder and entry.name == rule.folder.trim_suffix("/")
    ) {
      fail BadInput {
        message: "the policy has a rule for {rule.folder}, which isn't a folder in {top}",
      }
    }
  }

  listed = entries.filter(
    entry => entry.stat.kind is not :folder or inputs.policy.ignores(entry.name, true)
  )
  findings.append(cores.map(listed, entry => Finding {
    path: entry.name,
    outcome: examine(entry, inputs) catch e { :unreadable(e.unquoted()) },
  }))

  findings.sort_by(finding => finding.path[..])
  findings
}

fn examine(entry: io.WalkEntry, inputs: Inputs) -> Outcome {
  if inputs.policy.ignores(entry.name, entry.stat.kind is :folder) { return :skipped(:ignored) }
  if inputs.files.any(file => file.is_same_file(entry.stat)) { return :skipped(:input) }
  if entry.stat.kind is :link {
    // What's inside the tree is checked where it is.
    _ = io.stat(entry.path) catch io.Error { reason: :denied, .. } {
      return :unreadable("a link that may lead out of the tree, and isn't followed")
    }

    return :skipped(:link)
  }

  if entry.stat.kind is not :file { return :skipped(:special) }
  header = match languages.kind_of(entry.name.cut_last('/').1 else entry.name) {
    :document => return :skipped(:document)
    :license_text => headers.of_plain_text(decoding.decode(io.read(entry.path)))
    :source(styles) => headers.of_source(decoding.decode(io.read(entry.path)), styles)
    :unknown => {
      bytes = io.read(entry.path)
      if decoding.is_binary(bytes) { return :skipped(:binary) }
      headers.of_source(decoding.decode(bytes), languages.common_styles)
    }
  }

  expected = inputs.policy.licenses_for(entry.name)
  closest = matching.closest(header, inputs.references, expected)
  :checked(verdicts.judge(header, closest, inputs.references, expected))
}
