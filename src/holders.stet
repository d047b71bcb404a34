// Finds the copyright holders that a header names.
part name_ends

import ./alignment { Step }
import ./blanks { Blank }
import ./names
import ./references { Part }
import ./signs
import ./vocabulary
import ./words { Word }
import ./years

// The words of a holder's name.
pub type Name = List<Word> where it.size > 0

// The words that stand between names, and are no part of one.
spec fn is_lead_in(words: [Word], at: Int) -> Bool {
  0 <= at < words.size
    and (signs.introduces_holders(words, at) or years.is_year(words, at) or is_filler(words[at]))
}

// Returns whether a name begins at `at`, with only years and the like between it and a sign.
spec fn is_signed_name(words: [Word], sign: Int, at: Int) -> Bool {
  0 <= sign < at < words.size
    and signs.introduces_holders(words, sign)
    and (every between in sign..at { is_lead_in(words, between) })
    and not is_lead_in(words, at)
    and blanks.can_begin(:name, words, at)
    and (has_year_in(words, sign, at)
      or not words[at].is_lower_case() and not vocabulary.follows_copyright_in_prose(words[at]))
}

spec fn has_year_in(words: [Word], start: Int, end: Int) -> Bool {
  any at in 0..words.size {
    start <= at < end and years.is_year(words, at) and not signs.introduces_holders(words, at)
  }
}

pub spec fn has_signed_names(names: [Name], words: [Word]) -> Bool {
  every at in 0..words.size, sign in 0..at {
    if is_signed_name(words, sign, at) {
      any name in names { name[0] == words[at] }
    }
  }
}

spec fn is_accounted_for(names: [Name], words: [Word], at: Int) -> Bool {
  is_lead_in(words, at) or words.get(at) is some(word) and any name in names { name.has(word) }
}

// Returns whether the names have all the words in the holders' blanks, other than years and the
// like.
pub spec fn has_filled_names(names: [Name], words: [Word], steps: [Step], parts: [Part]) -> Bool {
  every step in steps {
    if fills_holder(step, parts) {
      every at in step.start..min(step.end, words.size) { is_accounted_for(names, words, at) }
    }
  }
}

spec fn fills_holder(step: Step, parts: [Part]) -> Bool {
  step.move is :filled and parts.get(step.part) is some(part) and part.blank is some(:holder)
}

// Returns the names in the {holder} blanks that `steps` fill, and those in any other copyright
// line. With no steps, as for a header that's unrecognized, it still finds the latter. A blank that
// comes right after a difference only counts if it `trusts_blanks`.
pub fn find(
  words: [Word],
  steps: [Step],
  parts: [Part],
  trusts_blanks: Bool = false,
) -> List<Name> {
  claim has_signed_names(result, words)
  claim if not steps.any(step => step.is_difference()) {
    has_filled_names(result, words, steps, parts)
  }

  fills = holder_fills(steps, parts)
  var names = List<Name>(), at = 0
  var has_sign = false, has_year = false  // in the run of signs and years just before `at`
  var is_after_name = false  // whether that run comes right after a name
  var is_in_list = false  // whether a dated name has begun a list, as in "© 2019 Ann, 2020 Bo"
  var uncut_end = 0  // of the last name, if no reference ended it, as that mustn't end its list
  while at < words.size {
    invariant every sign in 0..at {
      if signs.introduces_holders(words, sign)
          and every between in sign..at { is_lead_in(words, between) } {
        has_sign and (has_year or not has_year_in(words, sign, at))
      }
    }

    invariant every done in 0..at, sign in 0..done {
      if is_signed_name(words, sign, done) {
        any name in names { name[0] == words[done] }
      }
    }

    invariant if fills.all(fill => fill.is_sure) {
      every fill in fills, done in fill.start..min(fill.end, at) {
        is_accounted_for(names, words, done)
      }
    }

    if signs.introduces_holders(words, at) {
      has_sign = true
    } else if years.is_year(words, at) {
      has_year = true
      if words[at].trail.has('.') { is_in_list = false }
    } else if not is_filler(words[at]) {
      fill = fills.first_where(fill => fill.start <= at < fill.end)

      // These count in a reference's own words too, since it may write the holder's line out.
      is_introduced = if has_year {
        begins_name(words, at, has_year)
          and (has_sign
            or goes_on_list(words, at, is_in_list, is_after_name)
              and not resumes_terms(at, fills, steps))
      } else {
        has_sign and begins_name(words, at, has_year)
          or begins_undated_name(words, at)
            and not follows_mentioned_sign(words, at)
            and (has_sign or follows_weak_sign(words, at))
      }

      is_name = is_introduced or fill is some(blank) and (blank.is_sure or trusts_blanks)
      if is_name {
        start = at
        limit = name_limit(words, start, fill, is_introduced, steps, parts)
        at = name_end(words, start, limit) - 1
        names.push(copy words[start..at + 1])
        uncut_end = name_end(words, start, words.size)
      }

      is_after_name = at < uncut_end
      is_in_list = if is_after_name {
        is_in_list or has_year
      } else {
        is_in_list and not ends_list(words[at])
      }

      has_sign = false
      has_year = false
    }

    at += 1
  }

  names
}

// Returns the further names in the {holder} blanks of an altered header, which `find` didn't list
// among those `known` because they come right after a difference. A header that passes mustn't
// hide them. With no sign ahead of them, or as a sample's "<name>", they're still no holders.
pub fn find_doubtful(words: [Word], steps: [Step], parts: [Part], known: [Name]) -> List<Name> {
  has_doubt = holder_fills(steps, parts).any(
    fill => not fill.is_sure
      and words[..fill.start].any(signs.is_sign_word)
      and begins_undated_name(words, fill.start)
  )
  if not has_doubt { return [] }
  find(words, steps, parts, trusts_blanks: true)
    .filter(name => not known.any(other => other.has(name[0])))
}

// These may come between a sign and its name, as in "Copyright 2020 (C) by Ann Lee".
fn is_filler(word: Word) -> Bool { word.key == "by" or word.is_circled_c() }

// Returns whether the word at `at`, which follows a year, may be the next holder of a list.
fn goes_on_list(words: [Word], at: Size, is_in_list: Bool, is_after_name: Bool) -> Bool {
  if is_in_list and is_after_name { return true }

  // The list either had a remark, as in "© 2019 Ann (the parser) 2020 Bo", or has its years last,
  // as in "© Ann 2019, Bo 2020".
  words[at].has_capital()
    and blanks.can_begin(:name, words, at)
    and (is_in_list or is_after_name and words[at - 1].trail.has(','))
}

// Returns whether the reference's words go on here, right after a holder's blank. Any years at the
// end of that blank then belong to the name ahead of them.
fn resumes_terms(at: Size, fills: [Fill], steps: [Step]) -> Bool {
  fills.any(fill => fill.end == at) and steps.any(step => step.move is :same and step.start == at)
}

fn ends_list(word: Word) -> Bool {
  vocabulary.is_legal_word(word) or word.ends_sentence() and word.key != "reserved"
}

// As in "put the © symbol on it".
fn follows_mentioned_sign(words: [Word], at: Size) -> Bool {
  words.get(at - 2)?.key == "the" and words[at - 1].is_circled_c()
}

// Returns whether a "copyright" that could be prose introduces a name here, as in "Portions
// copyright Ann Lee", "Copyright by Ann Lee" and "Copyright the curl authors".
fn follows_weak_sign(words: [Word], at: Size) -> Bool {
  has_by = words.get(at - 1)?.key == "by"
  sign = words.get(if has_by { at - 2 } else { at - 1 }) else return false
  if sign.key is not "copyright" | "copyrighted" or sign.is_address { return false }
  if sign.trail.has('.') or sign.trail.has(',') { return false }
  name = words[at..name_end(words, at, words.size)]
  first = if name[0].key == "the" and name.size > 1 { name[1] } else { name[0] }
  if vocabulary.follows_copyright_in_prose(first) or signs.is_sign_word(first) { return false }
  first.has_capital() or sign.has_capital() and name.any(vocabulary.names_a_group)
}

// The words in a holder's blank. One that comes right after a difference isn't sure to be a name.
// It may be a description, in a header that has no copyright line.
data Fill { start: Size, end: Size, is_sure: Bool }

fn holder_fills(steps: [Step], parts: [Part]) -> List<Fill> {
  claim steps.any(step => step.is_difference()) or result.all(fill => fill.is_sure)
  claim every step in steps {
    if fills_holder(step, parts) {
      any fill in result { fill.start == step.start and fill.end == step.end }
    }
  }

  var fills = List<Fill>()
  for at, step in steps {
    if step.move is not :filled or parts[step.part].blank is not some(:holder) { continue }
    is_sure = at == 0 or not steps[at - 1].is_difference()
    fills.push(Fill { start: step.start, end: step.end, is_sure })
  }

  fills
}

// Takes a name in lower case too, as in "© npm, Inc.", but not a sample's "<name>" or "yyyy".
fn begins_undated_name(words: [Word], at: Size) -> Bool {
  word = words[at]
  names.can_begin_holder(words, at) and not word.has_opening() and not word.key.ends_with("yy")
}

// Without a year, this may be a license's own sample, such as "Copyright (C) <year> <name>".
fn begins_name(words: [Word], at: Size, has_year: Bool) -> Bool {
  if not has_year {
    return names.can_begin_holder(words, at) and not words[at].is_lower_case()
  }

  // The second case is a name like "No Starch Press", which no blank would take.
  blanks.can_begin(:name, words, at)
    or at + 1 < words.size
      and names.continues_name(words, at + 1)
      and not words[at + 1].is_lower_case()
}
