// Walks a tree, and finds out what each of its files carries.
import cores
import io
import ./changes { Change }
import ./holders
import ./inputs { BadInput, Inputs }
import ./languages
import ./signs
import ./tree_files { LinkLeadsOut, Skip }
import ./tree_paths
import ./verdicts { Verdict }
import ./vocabulary

pub type Outcome = checked(Verdict) | skipped(Skip) | unreadable(reason: Text)

pub fn Outcome.changes(self) -> [Change] {
  :checked(:altered(_, changes) | :accepted(_, changes)) = self else return []
  changes
}

// `path` is relative to the top of the tree.
pub data Finding {
  path: Text,
  outcome: Outcome,
  holders: List<holders.Name> = [],
  doubtful_holders: List<holders.Name> = [],
  is_bare: Bool = false,  // whether a library's license file could stand in for its notice
}

// One that was skipped doesn't count.
pub fn Finding.is_license_file(self) -> Bool {
  @outcome is not :skipped(_) and languages.kind_of(@path) is :license_text
}

// Returns whether the finding is the entry's, and lets it off only as the rules allow.
pub spec fn is_finding_of(finding: Finding, entry: io.WalkEntry, inputs: Inputs) -> Bool {
  finding.path == entry.name and match finding.outcome {
    :checked(:exact(license)) => inputs.policy.expects(license, entry.name)
    :checked(:wrong_license(license)) => not inputs.policy.expects(license, entry.name)
    :checked(:altered(_, _) | :unrecognized(_) | :missing) | :unreadable(_) => true
    :checked(:accepted(_, _) | :covered(_)) => false
    :skipped(skip) => tree_files.may_skip(skip, entry, inputs)
  }
}

// Returns whether no entry of the policy has been applied to the finding.
pub spec fn is_as_judged(finding: Finding) -> Bool {
  finding.outcome is not :checked(:accepted(_, _) | :covered(_))
    and if finding.is_bare { finding.outcome is :checked(:missing | :unrecognized(_)) }
}

// Returns a finding for each file, and for each folder that wasn't entered, sorted by path.
pub fn survey(top: Path, inputs: Inputs) -> List<Finding> {
  claim if succeeds {
    every finding in result { is_as_judged(finding) }
  }

  claim if succeeds {
    any io.walk(folder, _, _) returned entries {
      folder == top and has_one_each(result, entries, inputs)
    }
  }

  var unread = List<Finding>()
  entries = io.walk(
    top,
    enter: folder => not inputs.policy.ignores(folder, true),
    on_failure: (folder, e) => {
      invariant every finding in unread {
        finding.outcome is :unreadable(_) and not finding.is_bare
      }

      unread.push(Finding { path: folder, outcome: :unreadable(e.unquoted()) })
    },
  )

  // A misspelled folder would otherwise get its parent's rule without a word.
  for rule in inputs.policy.rules {
    if rule.folder.is_empty() { continue }
    if not entries.any(entry => entry.stat.kind is :folder and entry.name == rule.folder) {
      reason =
        why_unreached(rule.folder, entries, unread, inputs) else "which isn't a folder in {top}"
      fail BadInput { message: "the policy has a rule for {rule.folder}/, {reason}" }
    }
  }

  examine_all(entries, unread, inputs)
}

// Returns none if the walk entered every folder above this one.
fn why_unreached(folder: Str, entries: [io.WalkEntry], unread: [Finding], inputs: Inputs) -> Text? {
  for above in entries {
    if above.stat.kind is not :folder or not tree_paths.is_inside(folder, above.name) { continue }
    if inputs.policy.ignores(above.name, true) { return "but ignores {above.name}/" }
    if unread.any(finding => finding.path == above.name) {
      return "but {above.name}/ can't be read"
    }
  }

  none
}

// `unread` has the folders that couldn't be listed.
fn examine_all(entries: [io.WalkEntry], unread: [Finding], inputs: Inputs) -> List<Finding> {
  proved require every finding in unread {
    finding.outcome is :unreadable(_) and not finding.is_bare
  }

  claim has_one_each(result, entries, inputs)
  claim every finding in unread { result.has(finding) }
  claim every finding in result { is_as_judged(finding) }

  listed = entries.filter(
    entry => entry.stat.kind is not :folder or inputs.policy.ignores(entry.name, true)
  )
  examined = cores.map(listed, entry => examine(entry, inputs))
  prove every at, entry in listed { is_finding_of(examined[at], entry, inputs) }
  prove every path: Text {
    examined.count(finding => finding.path == path and finding.outcome is not :unreadable(_))
      <= listed.count(entry => entry.name == path)
  }

  var findings = unread + examined
  prove has_one_each(findings, entries, inputs)
  findings.sort_by(finding => finding.path[..])
  findings
}

// Returns whether every file has a finding, and none is checked or skipped twice.
pub spec fn has_one_each(findings: [Finding], entries: [io.WalkEntry], inputs: Inputs) -> Bool {
  (every entry in entries {
    entry.stat.kind is :folder or any finding in findings { is_finding_of(finding, entry, inputs) }
  })
    and every path: Text {
      findings.count(finding => finding.path == path and finding.outcome is not :unreadable(_))
        <= entries.count(entry => entry.name == path)
    }
}

fn examine(entry: io.WalkEntry, inputs: Inputs) -> Finding {
  claim is_finding_of(result, entry, inputs) and is_as_judged(result)
  claim if tree_files.read_comments failed io.Error(_) | LinkLeadsOut(_) {
    result.outcome is :unreadable(_)
  }

  // A link never hides a file.
  claim if result.outcome is :skipped(:link) {
    any io.stat(link) returned target {
      link == entry.path and not tree_files.is_to_check(target, inputs)
    }
  }

  // The verdict and the holders are those of the file's own comments, under its own folder's rule.
  claim if result.outcome is :checked(verdict) {
    any tree_files.read_comments(from, _) returned comments {
      expected = inputs.policy.licenses_for(entry.name)
      inspected = comments.inspect(inputs.references, expected)
      from.path == entry.path
        and verdict == inspected.verdict
        and result.holders == inspected.holders.sure
        and if result.is_bare { comments.are_bare(inspected) }
    }
  }

  // Neither a license file nor a header with a legal word or a holder is ever bare.
  claim if result.is_bare {
    not result.is_license_file()
      and result.holders.is_empty()
      and any tree_files.read_comments(from, _) returned comments {
        from.path == entry.path and every at, word in comments.top.words {
          not vocabulary.is_legal_word(word) and not signs.is_copyright_sign(comments.top.words, at)
        }
      }
  }

  path = entry.name
  comments = tree_files.read_comments(entry, inputs) catch e {
    outcome: Outcome = match e {
      Skip(skip) => :skipped(skip)
      LinkLeadsOut(_) => :unreadable("a link that may lead out of the tree, and isn't followed")
      io.Error(error) => :unreadable(error.unquoted())
    }

    return Finding { path, outcome }
  }

  inspected = comments.inspect(inputs.references, inputs.policy.licenses_for(path))
  Finding {
    path,
    outcome: :checked(inspected.verdict),
    holders: inspected.holders.sure,
    doubtful_holders: inspected.holders.doubtful,
    is_bare: comments.are_bare(inspected) and languages.kind_of(path) is not :license_text,
  }
}
