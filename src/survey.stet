// Walks a tree, and finds out what each of its files carries.
import cores
import io
import ./decoding
import ./headers { Header }
import ./holders
import ./inputs { BadInput, Inputs }
import ./languages
import ./verdicts { Verdict }

// Why something needs no notice.
pub table Skip | reason: Str {
  ignored      | "ignored by the policy"
  input        | "one of the check's own inputs"
  document     | "a document or data"
  binary       | "a binary file"
  link         | "a link that leads to nothing outside the tree"
  special      | "not a regular file"
}

pub type Outcome = checked(Verdict) | skipped(Skip) | unreadable(reason: Text)

// `path` is relative to the top of the tree.
pub data Finding { path: Text, outcome: Outcome, holders: List<holders.Name> = [] }

// Returns a finding for each file, and for each folder that wasn't entered, sorted by path.
pub fn survey(top: Path, inputs: Inputs) -> List<Finding> {
  var findings = List<Finding>()
  entries = io.walk(
    top,
    enter: folder => not inputs.policy.ignores(folder, true),
    on_failure: (folder, e) => findings.push(Finding {
      path: folder,
      outcome: :unreadable(e.unquoted()),
    }),
  )

  // A misspelled folder would otherwise get its parent's rule without a word.
  for rule in inputs.policy.rules {
    if rule.folder.is_empty() { continue }
    if not entries.any(
      entry => entry.stat.kind is :folder and entry.name == rule.folder.trim_suffix("/")
    ) {
      fail BadInput {
        message: "the policy has a rule for {rule.folder}, which isn't a folder in {top}",
      }
    }
  }

  listed = entries.filter(
    entry => entry.stat.kind is not :folder or inputs.policy.ignores(entry.name, true)
  )
  findings.append(cores.map(listed, entry => examine(entry, inputs)))
  findings.sort_by(finding => finding.path[..])
  findings
}

fn examine(entry: io.WalkEntry, inputs: Inputs) -> Finding {
  path = entry.name
  header = read_header(entry, inputs) catch e {
    outcome: Outcome = match e {
      Skip(skip) => :skipped(skip)
      LinkLeadsOut(_) => :unreadable("a link that may lead out of the tree, and isn't followed")
      io.Error(error) => :unreadable(error.unquoted())
    }

    return Finding { path, outcome }
  }

  judgment = verdicts.judge(header, inputs.references, inputs.policy.licenses_for(path))
  Finding { path, outcome: :checked(judgment.verdict), holders: judgment.holders }
}

data LinkLeadsOut {}

// Fails with a Skip if the entry needs no notice.
fn read_header(entry: io.WalkEntry, inputs: Inputs) -> Header {
  if inputs.policy.ignores(entry.name, entry.stat.kind is :folder) { fail Skip.ignored }
  if inputs.files.any(file => file.is_same_file(entry.stat)) { fail Skip.input }
  if entry.stat.kind is :link {
    _ = io.stat(entry.path) catch io.Error { reason: :denied, .. } { fail LinkLeadsOut {} }
    fail Skip.link  // What's inside the tree is checked where it is.
  }

  if entry.stat.kind is not :file { fail Skip.special }
  match languages.kind_of(entry.name.cut_last('/').1 else entry.name) {
    :document => fail Skip.document
    :license_text => headers.of_plain_text(decoding.decode(io.read(entry.path)))
    :source(styles) => read_comments(io.open(entry.path), styles)
    :unknown => {
      file = io.open(entry.path)
      if decoding.is_binary(read_start(file, first_read_bytes)) { fail Skip.binary }
      read_comments(file, languages.common_styles)
    }
  }
}

const first_read_bytes = 8192

// Reads little more than the header, since a file such as a database dump may be huge.
fn read_comments(file: io.File, styles: [languages.Style]) -> Header {
  var wanted = first_read_bytes
  loop {
    bytes = read_start(file, wanted)
    text = decoding.decode(bytes)
    if bytes.size < wanted { return headers.of_source(text, styles) }
    if headers.of_source_start(text, styles) is some(header) { return header }
    wanted *= 4
  }
}

fn read_start(file: io.File, max_bytes: Size) -> List<u8> {
  var bytes = List<u8>()
  file.read_with(max_bytes: max_bytes, chunk => bytes.extend(chunk))
  bytes
}
