// Walks a tree, and finds out what each of its files carries.
import cores
import io
import ./changes { Change }
import ./decoding
import ./headers
import ./holders
import ./inputs { BadInput, Inputs }
import ./inspection { Comments }
import ./languages
import ./signs
import ./verdicts { Verdict }
import ./vocabulary

// Why something needs no notice.
pub table Skip | reason: Str {
  ignored      | "ignored by the policy"
  input        | "one of the check's own inputs"
  document     | "a document or data"
  binary       | "a binary file"
  link         | "a link that leads to nothing outside the tree"
  special      | "not a regular file"
}

pub type Outcome = checked(Verdict) | skipped(Skip) | unreadable(reason: Text)

pub fn Outcome.changes(self) -> [Change] {
  :checked(:altered(_, changes) | :accepted(_, changes)) = self else return []
  changes
}

// `path` is relative to the top of the tree.
pub data Finding {
  path: Text,
  outcome: Outcome,
  holders: List<holders.Name> = [],
  doubtful_holders: List<holders.Name> = [],
  is_bare: Bool = false,  // whether a library's license file could stand in for its notice
}

// One that was skipped doesn't count.
pub fn Finding.is_license_file(self) -> Bool {
  @outcome is not :skipped(_) and languages.kind_of(@path) is :license_text
}

// Returns whether the finding is the entry's, and lets it off only as the rules allow.
pub spec fn is_finding_of(finding: Finding, entry: io.WalkEntry, inputs: Inputs) -> Bool {
  finding.path == entry.name and match finding.outcome {
    :checked(:exact(license)) => inputs.policy.expects(license, entry.name)
    :checked(:wrong_license(license)) => not inputs.policy.expects(license, entry.name)
    :checked(:altered(_, _) | :unrecognized(_) | :missing) | :unreadable(_) => true
    :checked(:accepted(_, _) | :covered(_)) => false
    :skipped(skip) => may_skip(skip, entry, inputs)
  }
}

// Returns whether no entry of the policy has been applied to the finding.
pub spec fn is_as_judged(finding: Finding) -> Bool {
  finding.outcome is not :checked(:accepted(_, _) | :covered(_))
    and if finding.is_bare { finding.outcome is :checked(:missing | :unrecognized(_)) }
}

spec fn may_skip(skip: Skip, entry: io.WalkEntry, inputs: Inputs) -> Bool {
  match skip {
    :ignored => inputs.policy.ignores(entry.name, entry.stat.kind is :folder)
    :input => any file in inputs.files { file.is_same_file(entry.stat) }
    :document => languages.kind_of(entry.name, is_binary: true) is :document
    :binary => languages.kind_of(entry.name, is_binary: true) is :unknown
    :link => entry.stat.kind is :link
    :special => entry.stat.kind is not :file | :link
  }
}

// Returns a finding for each file, and for each folder that wasn't entered, sorted by path.
pub fn survey(top: Path, inputs: Inputs) -> List<Finding> {
  claim if succeeds {
    every finding in result { is_as_judged(finding) }
  }

  claim if succeeds {
    any io.walk(folder, _, _) returned entries {
      folder == top and has_one_each(result, entries, inputs)
    }
  }

  var unread = List<Finding>()
  entries = io.walk(
    top,
    enter: folder => not inputs.policy.ignores(folder, true),
    on_failure: (folder, e) => {
      invariant every finding in unread {
        finding.outcome is :unreadable(_) and not finding.is_bare
      }

      unread.push(Finding { path: folder, outcome: :unreadable(e.unquoted()) })
    },
  )

  // A misspelled folder would otherwise get its parent's rule without a word.
  for rule in inputs.policy.rules {
    if rule.folder.is_empty() { continue }
    if not entries.any(
      entry => entry.stat.kind is :folder and entry.name == rule.folder.trim_suffix("/")
    ) {
      reason =
        why_unreached(rule.folder, entries, unread, inputs) else "which isn't a folder in {top}"
      fail BadInput { message: "the policy has a rule for {rule.folder}, {reason}" }
    }
  }

  examine_all(entries, unread, inputs)
}

// Returns none if the walk entered every folder above this one.
fn why_unreached(folder: Str, entries: [io.WalkEntry], unread: [Finding], inputs: Inputs) -> Text? {
  for above in entries {
    if above.stat.kind is not :folder or not folder.starts_with("{above.name}/") { continue }
    if inputs.policy.ignores(above.name, true) { return "but ignores {above.name}/" }
    if unread.any(finding => finding.path == above.name) {
      return "but {above.name}/ can't be read"
    }
  }

  none
}

// `unread` has the folders that couldn't be listed.
fn examine_all(entries: [io.WalkEntry], unread: [Finding], inputs: Inputs) -> List<Finding> {
  proved require every finding in unread {
    finding.outcome is :unreadable(_) and not finding.is_bare
  }

  claim has_one_each(result, entries, inputs)
  claim every finding in unread { result.has(finding) }
  claim every finding in result { is_as_judged(finding) }

  listed = entries.filter(
    entry => entry.stat.kind is not :folder or inputs.policy.ignores(entry.name, true)
  )
  examined = cores.map(listed, entry => examine(entry, inputs))
  prove every at, entry in listed { is_finding_of(examined[at], entry, inputs) }
  prove every path: Text {
    examined.count(finding => finding.path == path and finding.outcome is not :unreadable(_))
      <= listed.count(entry => entry.name == path)
  }

  var findings = unread + examined
  prove has_one_each(findings, entries, inputs)
  findings.sort_by(finding => finding.path[..])
  findings
}

// Returns whether every file has a finding, and none is checked or skipped twice.
pub spec fn has_one_each(findings: [Finding], entries: [io.WalkEntry], inputs: Inputs) -> Bool {
  (every entry in entries {
    entry.stat.kind is :folder or any finding in findings { is_finding_of(finding, entry, inputs) }
  })
    and every path: Text {
      findings.count(finding => finding.path == path and finding.outcome is not :unreadable(_))
        <= entries.count(entry => entry.name == path)
    }
}

fn examine(entry: io.WalkEntry, inputs: Inputs) -> Finding {
  claim is_finding_of(result, entry, inputs) and is_as_judged(result)
  claim if read_header failed io.Error(_) | LinkLeadsOut(_) { result.outcome is :unreadable(_) }

  // A link never hides a file.
  claim if result.outcome is :skipped(:link) {
    any io.stat(link) returned target { link == entry.path and not is_to_check(target, inputs) }
  }

  // The verdict and the holders are those of the file's own comments, under its own folder's rule.
  claim if result.outcome is :checked(verdict) {
    any read_header(from, _) returned comments {
      expected = inputs.policy.licenses_for(entry.name)
      judgment = comments.judge(inputs.references, expected)
      from.path == entry.path
        and verdict == judgment.verdict
        and result.holders == judgment.holders
        and if result.is_bare { comments.are_bare(judgment) }
    }
  }

  // Neither a license file nor a header with a legal word or a holder is ever bare.
  claim if result.is_bare {
    not result.is_license_file()
      and result.holders.is_empty()
      and any read_header(from, _) returned comments {
        from.path == entry.path and every at, word in comments.top.words {
          not vocabulary.is_legal_word(word) and not signs.is_copyright_sign(comments.top.words, at)
        }
      }
  }

  path = entry.name
  comments = read_header(entry, inputs) catch e {
    outcome: Outcome = match e {
      Skip(skip) => :skipped(skip)
      LinkLeadsOut(_) => :unreadable("a link that may lead out of the tree, and isn't followed")
      io.Error(error) => :unreadable(error.unquoted())
    }

    return Finding { path, outcome }
  }

  judgment = comments.judge(inputs.references, inputs.policy.licenses_for(path))
  Finding {
    path,
    outcome: :checked(judgment.verdict),
    holders: judgment.holders,
    doubtful_holders: judgment.doubtful_holders,
    is_bare: comments.are_bare(judgment) and languages.kind_of(path) is not :license_text,
  }
}

// Returns whether a link's target is a regular file other than one of the check's inputs.
spec fn is_to_check(target: io.Stat?, inputs: Inputs) -> Bool {
  target is some(stat)
    and stat.kind is :file
    and every file in inputs.files { not file.is_same_file(stat) }
}

data LinkLeadsOut {}

// Fails with a Skip if the entry needs no notice.
fn read_header(entry: io.WalkEntry, inputs: Inputs) -> Comments {
  claim if fails Skip(skip) { may_skip(skip, entry, inputs) }
  claim if fails Skip(:binary)
      or fails Skip(:document) and languages.kind_of(entry.name) is not :document {
    any read_start returned bytes { bytes.has(0) }
  }

  claim if fails Skip(:link) {
    any io.stat(link) returned target { link == entry.path and not is_to_check(target, inputs) }
  }

  claim before io.read(path, _) { path == entry.path }
  claim before io.open(path) { path == entry.path }

  // No failure to read is passed over.
  claim if io.read failed _ or io.open failed _ or io.File.read_with failed _ { fails io.Error }
  claim if io.stat failed _ { fails io.Error or fails LinkLeadsOut }

  if inputs.policy.ignores(entry.name, entry.stat.kind is :folder) { fail Skip.ignored }
  if inputs.has_file(entry.stat) { fail Skip.input }
  if entry.stat.kind is :link {
    // The runtime denies a path that leaves the tree, here and when the file is opened.
    found = io.stat(entry.path) catch io.Error { reason: :denied, .. } { fail LinkLeadsOut {} }
    target = found else fail Skip.link
    if target.kind is not :file or inputs.has_file(target) { fail Skip.link }
  } else if entry.stat.kind is not :file {
    fail Skip.special
  }

  kind = languages.kind_of(entry.name)
  if kind is :document { fail Skip.document }
  file = io.open(entry.path)
  is_binary = kind is not :source(_) and decoding.is_binary(read_start(file, first_read_bytes))
  match if is_binary { languages.kind_of(entry.name, is_binary) } else { kind } {
    :document => fail Skip.document
    :license_text => Comments { top: headers.of_plain_text(decoding.decode(io.read(entry.path))) }
    :source(styles) => read_comments(file, styles)
    :unknown => {
      if is_binary { fail Skip.binary }
      read_comments(file, languages.common_styles)
    }
  }
}

const first_read_bytes = 8192

fn read_comments(file: io.File, styles: [languages.Style]) -> Comments {
  claim if io.File.read_with failed _ { fails io.Error }

  top = read_enough(file, text => headers.scan_top(text, styles))
  if not inspection.lacks_notice(top) { return Comments { top } }
  Comments { top, runs: read_enough(file, text => headers.scan_runs(text, styles)) }
}

// Reads little more than `scan` needs, since a file such as a database dump may be huge.
fn read_enough<T: Owned>(file: io.File, scan: fn(Str) -> headers.Scanned<T>) -> T {
  claim if io.File.read_with failed _ { fails io.Error }

  var wanted = first_read_bytes
  loop {
    bytes = read_start(file, wanted)
    scanned = scan(decoding.decode(bytes))
    if scanned.is_complete or bytes.size < wanted { return take scanned.found }
    wanted *= 4
  }
}

fn read_start(file: io.File, max_bytes: Size) -> List<u8> {
  var bytes = List<u8>()
  file.read_with(max_bytes: max_bytes, chunk => bytes.extend(chunk))
  bytes
}
