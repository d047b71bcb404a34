// Finds the copyright holders that a header names.
import ./blanks
import ./lineups { Fill, Lineup }
import ./name_ends
import ./names
import ./signs
import ./vocabulary
import ./words { Word }
import ./years

// The words of a holder's name.
pub type Name = List<Word> where it.size > 0

// The words that stand between names, and are no part of one.
spec fn is_lead_in(words: [Word], at: Int) -> Bool {
  0 <= at < words.size
    and (signs.introduces_holders(words, at) or years.is_year(words, at) or is_filler(words[at]))
}

// Returns whether a name begins at `at`, with only years and the like between it and a sign.
spec fn is_signed_name(words: [Word], sign: Int, at: Int) -> Bool {
  0 <= sign < at < words.size
    and signs.introduces_holders(words, sign)
    and (every between in sign..at { is_lead_in(words, between) })
    and not is_lead_in(words, at)
    and blanks.can_begin(:name, words, at)
    and (has_year_in(words, sign, at)
      or not words[at].is_lower_case() and not vocabulary.follows_copyright_in_prose(words[at]))
}

spec fn has_year_in(words: [Word], start: Int, end: Int) -> Bool {
  any at in 0..words.size {
    start <= at < end and years.is_year(words, at) and not signs.introduces_holders(words, at)
  }
}

pub spec fn has_signed_names(found: [Name], words: [Word]) -> Bool {
  every at in 0..words.size, sign in 0..at {
    if is_signed_name(words, sign, at) {
      any name in found { name[0] == words[at] }
    }
  }
}

spec fn is_accounted_for(found: [Name], words: [Word], at: Int) -> Bool {
  is_lead_in(words, at) or words.get(at) is some(word) and any name in found { name.has(word) }
}

// Returns whether the names have all the words in the holders' blanks, other than years and the
// like.
pub spec fn has_filled_names(found: [Name], lineup: Lineup) -> Bool {
  every step in lineup.steps {
    if lineup.fills_holder(step) {
      every at in step.start..min(step.end, lineup.words.size) {
        is_accounted_for(found, lineup.words, at)
      }
    }
  }
}

// Returns the names in the header's copyright lines, and in the {holder} blanks that it fills.
pub fn find(lineup: Lineup) -> List<Name> {
  claim has_signed_names(result, lineup.words)
  claim if not lineup.steps.any(step => step.is_difference()) { has_filled_names(result, lineup) }

  scan(lineup.words, lineup, lineup.holder_fills())
}

// Returns the names in the header's copyright lines, each as long as its words allow.
pub fn find_without_reference(words: [Word]) -> List<Name> {
  claim has_signed_names(result, words)

  scan(words, lineup: none, fills: [])
}

// Returns the further names in the {holder} blanks of an altered header, which `find` didn't list
// among those `known` because they come right after a difference. A header that passes mustn't
// hide them. With no sign ahead of them, or as a sample's "<name>", they're still no holders.
pub fn find_doubtful(lineup: Lineup, known: [Name]) -> List<Name> {
  fills = lineup.holder_fills()
  has_doubt = fills.any(
    fill => not fill.is_sure
      and lineup.words[..fill.start].any(signs.is_sign_word)
      and begins_undated_name(lineup.words, fill.start)
  )
  if not has_doubt { return [] }
  scan(lineup.words, lineup, fills.map(fill => Fill { ..fill, is_sure: true }))
    .filter(name => not known.any(other => other.has(name[0])))
}

// Any name in one of the sure `fills` is a holder's, and the `lineup` says where each name ends.
fn scan(words: [Word], lineup: Lineup?, fills: [Fill]) -> List<Name> {
  claim has_signed_names(result, words)
  claim if fills.all(fill => fill.is_sure) {
    every fill in fills, at in fill.start..min(fill.end, words.size) {
      is_accounted_for(result, words, at)
    }
  }

  var found = List<Name>(), list = HolderList {}, at = 0
  while at < words.size {
    // No sign is still waiting for its name.
    invariant every sign in 0..at {
      if signs.introduces_holders(words, sign) {
        any between in sign..at { not is_lead_in(words, between) }
      }
    }

    invariant every done in 0..at, sign in 0..done {
      if is_signed_name(words, sign, done) {
        any name in found { name[0] == words[done] }
      }
    }

    invariant if fills.all(fill => fill.is_sure) {
      every fill in fills, done in fill.start..min(fill.end, at) {
        is_accounted_for(found, words, done)
      }
    }

    lead_in = lead_in_from(words, at) else break
    start = lead_in.end
    fill = fills.first_where(fill => fill.start <= start < fill.end)
    is_introduced = introduces_name(words, lead_in, list, fills)
    at = start + 1
    if is_introduced or fill is some(blank) and blank.is_sure {
      name = name_ends.uncut(words, start)
      at = lineup.map(lined => name_ends.cut(name, lined, fill, is_introduced)) else name.end
      found.push(copy words[start..at])
      list.name_end = name.end
    }

    list.pass(words, lead_in)
  }

  found
}

// The signs, years and fillers from `start` up to `end`, where a name may begin. There may be none.
data LeadIn {
  start: Size,
  end: Size,
  has_sign: Bool = false,
  has_year: Bool = false,
  has_full_stop: Bool = false,  // after a year
}

// Returns whether the lead-in has noted each sign among these words, and any year after it.
spec fn tells_signs(lead_in: LeadIn, words: [Word], start: Size, end: Size) -> Bool {
  every sign in start..min(end, words.size) {
    if signs.introduces_holders(words, sign) {
      lead_in.has_sign and (lead_in.has_year or not has_year_in(words, sign, end))
    }
  }
}

// Returns none if there are only such words left.
fn lead_in_from(words: [Word], start: Size) -> LeadIn? {
  claim every at in start..(result?.end else words.size) { is_lead_in(words, at) }
  claim if result is some(found) {
    start <= found.end < words.size
      and not is_lead_in(words, found.end)
      and tells_signs(found, words, start, found.end)
  }

  var lead_in = LeadIn { start, end: start }
  for at in start..words.size {
    invariant tells_signs(lead_in, words, start, at)

    if signs.introduces_holders(words, at) {
      lead_in.has_sign = true
    } else if years.is_year(words, at) {
      lead_in.has_year = true
      if words[at].trail.has('.') { lead_in.has_full_stop = true }
    } else if not is_filler(words[at]) {
      return LeadIn { ..lead_in, end: at }
    }
  }

  none
}

// These may come between a sign and its name, as in "Copyright 2020 (C) by Ann Lee".
fn is_filler(word: Word) -> Bool { word.key == "by" or word.is_circled_c() }

// Returns whether a holder's name comes after the lead-in. That counts in a reference's own words
// too, since it may write the holder's line out.
fn introduces_name(words: [Word], lead_in: LeadIn, list: HolderList, fills: [Fill]) -> Bool {
  at = lead_in.end
  if lead_in.has_year {
    // Years at the end of a holder's blank belong to the name ahead of them, and not to the terms.
    return begins_dated_name(words, at)
      and (lead_in.has_sign
        or list.goes_on(words, lead_in)
          and not fills.any(fill => fill.end == at and fill.meets_terms))
  }

  // A word in lower case is less sure, as in a license's own "Copyright (C) <year> <name>".
  if lead_in.has_sign and names.can_begin_holder(words, at) and not words[at].is_lower_case() {
    return true
  }

  begins_undated_name(words, at)
    and not follows_mentioned_sign(words, at)
    and (lead_in.has_sign or follows_weak_sign(words, at))
}

// One sign may serve several holders, as in "© 2019 Ann, 2020 Bo".
data HolderList {
  is_open: Bool = false,  // whether a dated name has begun a list, and nothing has ended it
  name_end: Size = 0,     // of the last name, uncut, since a reference mustn't end its list
}

fn HolderList.reaches(self, lead_in: LeadIn) -> Bool { @is_open and not lead_in.has_full_stop }

// Returns whether the word after the lead-in, which has years but no sign, may be the next holder.
fn HolderList.goes_on(self, words: [Word], lead_in: LeadIn) -> Bool {
  is_after_name = 0 < lead_in.start <= @name_end
  if @reaches(lead_in) and is_after_name { return true }

  // The list either had a remark, as in "© 2019 Ann (the parser) 2020 Bo", or has its years last,
  // as in "© Ann 2019, Bo 2020".
  at = lead_in.end
  words[at].has_capital()
    and blanks.can_begin(:name, words, at)
    and (@reaches(lead_in) or is_after_name and words[at - 1].trail.has(','))
}

// Moves on past the lead-in, and the name or other word that comes after it.
fn HolderList.pass(edit self, words: [Word], lead_in: LeadIn) {
  @is_open = if lead_in.end < @name_end {
    @reaches(lead_in) or lead_in.has_year
  } else {
    @reaches(lead_in) and not ends_list(words[lead_in.end])
  }
}

fn ends_list(word: Word) -> Bool {
  vocabulary.is_legal_word(word) or word.ends_sentence() and word.key != "reserved"
}

// As in "put the © symbol on it".
fn follows_mentioned_sign(words: [Word], at: Size) -> Bool {
  words.get(at - 2)?.key == "the" and words[at - 1].is_circled_c()
}

// Returns whether a "copyright" that could be prose introduces a name here, as in "Portions
// copyright Ann Lee", "Copyright by Ann Lee" and "Copyright the curl authors".
fn follows_weak_sign(words: [Word], at: Size) -> Bool {
  has_by = words.get(at - 1)?.key == "by"
  sign = words.get(if has_by { at - 2 } else { at - 1 }) else return false
  if sign.key is not "copyright" | "copyrighted" or sign.is_address { return false }
  if sign.trail.has('.') or sign.trail.has(',') { return false }
  name = words[at..name_ends.uncut(words, at).end]
  first = if name[0].key == "the" and name.size > 1 { name[1] } else { name[0] }
  if vocabulary.follows_copyright_in_prose(first) or signs.is_sign_word(first) { return false }
  first.has_capital() or sign.has_capital() and name.any(vocabulary.names_a_group)
}

// Takes a name in lower case too, as in "© npm, Inc.", but not a sample's "<name>" or "yyyy".
fn begins_undated_name(words: [Word], at: Size) -> Bool {
  word = words[at]
  names.can_begin_holder(words, at) and not word.has_opening() and not word.key.ends_with("yy")
}

fn begins_dated_name(words: [Word], at: Size) -> Bool {
  // The second case is a name like "No Starch Press", which no blank would take.
  blanks.can_begin(:name, words, at)
    or at + 1 < words.size
      and names.continues_name(words, at + 1)
      and not words[at + 1].is_lower_case()
}
