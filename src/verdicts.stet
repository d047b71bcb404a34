// Judges one file's header against the references and its folder's rule.
import ./alignment { Alignment }
import ./changes { Change, changes_in, has_all_runs, shows_all }
import ./headers { Header }
import ./matching { Match }
import ./references { Reference }
import ./words

// Only the policy's entries make a file accepted or covered, after it's been judged
// (src/acceptance.stet).
pub type Verdict =
  | exact(license: Text)
  | accepted(license: Text, changes: List<Change>)
  | covered(license_file: Text)
  | wrong_license(license: Text)  // word for word, but not expected in this folder
  | altered(license: Text, changes: List<Change>)
  | unrecognized(opening: Text)
  | missing

const opening_words = 8

// `closest` is none if the header is missing or unrecognized.
pub data Judgment { verdict: Verdict, closest: Match? = none }

pub fn judge(header: Header, references: [Reference], expected: [Text]) -> Judgment {
  claim result.verdict is not :accepted(_, _) | :covered(_)
  claim (result.verdict is :missing) == header.words.is_empty()
  claim if result.verdict is :exact(license) {
    expected.has(license) and has_notice(header, references, license)
  }

  claim if result.verdict is :wrong_license(license) {
    not expected.has(license) and has_notice(header, references, license)
  }

  // A header never goes for a shorter license than one that it has word for word.
  claim if result.verdict is :exact(license) | :wrong_license(license) {
    any reference in references, start: Int, end: Int {
      reference.name == license
        and matching.carries(header, reference, start, end)
        and matching.has_none_longer(header, references, end - start)
    }
  }

  // The changes show every difference of a true alignment with the license that's named, which is
  // near enough, and no reference has an alignment with fewer.
  claim if result.verdict is :altered(license, changes) {
    any reference in references, found: Alignment {
      reference.name == license
        and matching.is_notice(found, header, reference)
        and 1 <= found.differences() <= max(reference.word_count / 2, 1)
        and shows_all(changes, found.steps, reference.parts, header.words)
        and has_none_closer(header, references, found.differences())
    }
  }

  // What an entry has to match is all of a run of differences, at its own place in that reference.
  claim if result.verdict is :altered(license, changes) {
    any index in 0..references.size, found: Alignment {
      references[index].name == license
        and matching.is_notice(found, header, references[index])
        and has_all_runs(changes, index, found.steps, found.steps.size, header.words)
    }
  }

  claim if result.verdict is :unrecognized(_) {
    every reference in references, other: Alignment {
      not matching.is_near(other, header, reference)
    }
  }

  // A true copy of an expected license is only refused for a longer copy of another.
  claim every reference in references, other: Alignment {
    if matching.is_near(other, header, reference)
        and other.differences() == 0
        and expected.has(reference.name) {
      result.verdict is :exact(_)
        or result.verdict is :wrong_license(license) and any longer in references {
          longer.name == license and matching.has_longer_copy(header, longer, reference)
        }
    }
  }

  claim keeps_exact_match(result, header, references)

  if header.words.is_empty() { return Judgment { verdict: :missing } }
  found = matching.closest(header, references, expected) else {
    opening = words.phrase(header.words.first_items(opening_words))
    return Judgment { verdict: :unrecognized(opening) }
  }

  reference = references[found.reference]
  if found.alignment.differences() == 0 {
    proof matching.best_copy_is_longest(found, header, references, expected)
  }

  steps = found.alignment.steps
  verdict: Verdict = if found.alignment.differences() > 0 {
    :altered(reference.name, changes_in(steps, found.reference, reference.parts, header.words))
  } else if expected.has(reference.name) {
    :exact(reference.name)
  } else {
    :wrong_license(reference.name)
  }

  Judgment { verdict, closest: found }
}

// Returns whether an exact judgment comes with the match that made it so.
pub spec fn keeps_exact_match(judgment: Judgment, header: Header, references: [Reference]) -> Bool {
  if judgment.verdict is :exact(license) {
    judgment.closest is some(found)
      and matching.is_true_match(found, header, references)
      and references[found.reference].name == license
      and found.alignment.differences() == 0
  }
}

spec fn has_notice(header: Header, references: [Reference], license: Str) -> Bool {
  any reference in references {
    reference.name == license
      and any start: Int, end: Int { matching.carries(header, reference, start, end) }
  }
}

spec fn has_none_closer(header: Header, references: [Reference], differences: Int) -> Bool {
  every reference in references, other: Alignment {
    if matching.is_near(other, header, reference) { differences <= other.differences() }
  }
}
