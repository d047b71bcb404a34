import ./alterations { Alteration, Hyphenated, Site }
import ./samples

fn verdict_of(source: Str, known: [Reference] = samples.all()) -> Verdict {
  samples.inspect_source(source, :hash, known, ["MIT"]).verdict
}

fn verdict_of_notice(notice: Str) -> Verdict { verdict_of(samples.commented("#", notice)) }

test "each verdict" {
  mit = samples.notice("MIT")
  expect verdict_of_notice(mit) == :exact("MIT")
  expect verdict_of_notice(samples.notice("Apache-2.0")) == :wrong_license("Apache-2.0")
  expect verdict_of_notice("Do as you like.") == :unrecognized("Do as you like")
  expect verdict_of("# ---\ncode()\n# Do as you like.") == :missing
  expect headers.scan_top("# ---\ncode()\n# {mit}", [:hash]).found.words.is_empty()
  expect verdict_of_notice(
    mit.replace("free of charge", "for a fee").replace("(c) 2019-2021", "(c)")
  )
    == :altered("MIT", [
      Change {
        line: 1,
        missing: `{year}`,
        added: "",
        after: "Copyright (c)",
        alteration: Alteration {
          site: Site { reference: 3, spot: 2, missing_count: 1 },
          added: [],
        },
      },
      Change {
        line: 3,
        missing: "free of charge",
        added: "for a fee",
        after: "Permission is hereby granted",
        alteration: Alteration {
          site: Site { reference: 3, spot: 8, missing_count: 3 },
          added: ["for", "a", "fee"],
        },
      },
    ])
}

// The words of a sample's header, and whether each is outside the blanks.
fn filled_words(reference: Reference) -> List<(Text, Bool)> {
  reference.parts.map(part => match part.blank {
    some(:year) => ("2020", false)
    some(_) => ("Acme", false)
    none => (copy part.word.text, true)
  })
}

// Returns the one change that's found in these words.
fn only_change(texts: [Text], reference: Reference) -> Change? {
  :altered(_, [change]) = verdict_of("# {texts.join(" ")}", [reference]) else return none
  change
}

test "any one word that's dropped or added outside the blanks is shown" {
  set_time_limit(120s)
  reference = samples.all()[each(0..4)]
  filled = filled_words(reference)
  texts = filled.map(word => word.0)
  for at in 0..=texts.size {
    with_extra = texts[..at] + ["never"] + texts[at..]
    expect only_change(with_extra, reference) is some(Change { missing: "", added: "never", .. })
    if at == texts.size or not filled[at].1 { continue }
    change = only_change(texts[..at] + texts[at + 1..], reference)
    expect change?.added == ""
    expect words.keys(words.split(change?.missing else "")) == [reference.parts[at].word.key]
  }
}

// Ways for a reference to begin, each with a header's copy.
table Opening  | in_reference: Str                         | in_header: Str {
  usual        | `Copyright {year} {holder}`               | "Copyright 2020 Ann Lee"
  two_lines    | `Copyright {year} {holder}`               | "Copyright 2019 Bo\nCopyright 2020 Ann"
  both_signs   | `Copyright (c) {year} {holder}`           | "Copyright © 2019-21 Acme, Inc."
  circled      | `© {year} by {holder}`                    | "(c) 2020 by Ann Lee"
  no_year      | `Copyright {holder}`                      | "Copyright Ann Lee"
  lower_case   | `Copyright {holder}`                      | "Copyright the curl authors\n© 2020 Bo"
  no_sure_sign | `Copyright {holder}`                      | "Copyright the curl authors"
  role         | `Copyright {holder}`                      | "Copyright Authors of Cilium\n© 2020 Bo"
  year_last    | `Copyright {holder} {year}`               | "Copyright Ann Lee 2020"
  any_name     | `Copyright {year} {name}`                 | "Copyright 2020 Acme"
  later_name   | `Copyright {year} {holder}. This {name}`  | "Copyright 2020 Ann. This Tool"
  far_holder   | `Copyright {year}, all owned by {holder}` | "Copyright 2020, all owned by Ann"
}

// Most of these could fill a blank, or stand for a word of the reference.
table TitlePart | text: Str {
  name          | "Internal Evaluation Build"
  years         | "2017 2018 2019"
  address       | "<ann@big-shop.example>"
  connector     | "by"
  plain         | "quick parser"
  clause        | "You may not"
  term          | "Copyright notice"
}

type TitleParts = List<TitlePart> where 1 <= it.size <= 8

test "words ahead of a whole copyright line are shown as added, and nothing else is" (
  opening: Opening,
  parts: TitleParts,
) {
  terms = """
    You may use and share this file, provided that this notice is kept in all copies, and that you
    tell those who get it from you where to find the original and what you have changed.
    """
  reference = references.parse("MIT", "{opening.in_reference}\n{terms}")
  notice = samples.commented("#", "{opening.in_header}\n{terms}")
  expect verdict_of(notice, [reference]) == :exact("MIT")

  title = parts.map(part => part.text).join(" ")
  verdict = verdict_of("# {title}\n{notice}", [reference])
  if 2 * words.split(title).size > reference.word_count {
    expect verdict is :unrecognized(_)
  } else {
    added = words.keys(words.split(title))
    site = Site { reference: 0, spot: 0, missing_count: 0 }
    alteration = Alteration { site, added }
    with_hyphens = added.join(" ").replace("big shop", "big-shop")
    chains = with_hyphens.words().map(chain => chain.split('-').map(key => "{key}"))
    hyphenated = if parts.has(:address) { Hyphenated { site, chains } } else { none }
    change = Change { line: 1, missing: "", added: title, after: "", alteration, hyphenated }
    expect verdict == :altered("MIT", [change])
  }
}

table Sample   | license: Str {
  mit          | "MIT"
  apache       | "Apache-2.0"
  two_clause   | "BSD-2-Clause"
  three_clause | "BSD-3-Clause"
}

// The words of a sample's terms, with no copyright line and no blanks.
fn terms_of(sample: Sample) -> List<Text> {
  words.keys(words.split(samples.notice(sample.license).cut('\n').1 else ""))
}

// The fewest words to add and drop, by the textbook's longest common subsequence.
fn distance(left: [Text], right: [Text]) -> Int {
  var common = List.filled(right.size + 1, 0)
  for word in left {
    above = copy common
    for at, other in right {
      common[at + 1] = if word == other { above[at] + 1 } else { max(common[at], above[at + 1]) }
    }
  }

  left.size + right.size - 2 * common[right.size]
}

// Puts some of a sample's words in place of some of the header's.
data Splice { at: u8, dropped: RunSize, source: Sample, from: u8, added: RunSize }
type RunSize = u8 where it <= 80
type Splices = List<Splice> where it.size <= 3

test "real licenses with spliced clauses get the verdict that a plain word count gives" (
  sample: Sample,
  splices: Splices,
) {
  set_time_limit(120s)
  var header = terms_of(sample)
  for splice in splices {
    at = Int(splice.at) % (header.size + 1)
    source = terms_of(splice.source)
    added = source[Int(splice.from) % source.size..].first_items(splice.added)
    header = header[..at] + added + header[min(at + splice.dropped, header.size)..]
  }

  terms = Sample.all.map(terms_of)
  known = Sample.all.map(each => references.parse(each.license, terms[Int(each)].join(" ")))
  verdict = verdict_of("# {header.join(" ")}", known)
  distances = terms.map(each => distance(header, each))
  near = Sample.all.filter(each => 2 * distances[Int(each)] <= terms[Int(each)].size)
  closest = near.min_by(each => distances[Int(each)]) else {
    expect if header.is_empty() { verdict is :missing } else { verdict is :unrecognized(_) }
    return
  }

  if distances[Int(closest)] == 0 {
    expect verdict == if closest is :mit { :exact("MIT") } else { :wrong_license(closest.license) }
    return
  }

  // Undoing the changes gives the reference's words, and no word is shown that needn't be.
  :altered(license, shown) = verdict else panic("expected an altered verdict")
  added = shown.flat_map(change => words.keys(words.split(change.added)))
  missing = shown.flat_map(change => words.keys(words.split(change.missing)))
  expect license == closest.license
  expect added.size + missing.size == distances[Int(closest)]
  expect (header + missing).sorted() == (terms[Int(closest)] + added).sorted()
}

test "half of a real license's words may be missing or added, and no more" {
  reference = samples.all()[each(0..4)]
  filled = filled_words(reference)
  half = reference.word_count / 2
  differences = each(half, half + 1)

  // The words that are dropped are the last outside the blanks.
  var kept = List<Text>(), to_drop = each(0, 20, differences)
  extra = " never".repeat(differences - to_drop)
  for (text, is_word) in reverse filled {
    if is_word and to_drop > 0 { to_drop -= 1 } else { kept.insert(0, text) }
  }

  verdict = verdict_of("# {kept.join(". ")}{extra}", [reference])
  expect if differences == half { verdict is :altered(_, _) } else { verdict is :unrecognized(_) }
}

// Ways to write a copyright line, around its holder's name.
table CopyrightLine | before: Str            | after: Str {
  word              | "Copyright"            | ""
  word_years_last   | "Copyright"            | ", 2020"
  both_signs        | "Copyright (c)"        | ""
  both_reversed     | "(C) Copyright"        | " 2020"
  wide_brackets     | "Copyright （C） 2020" | ""
  symbol            | "©"                    | ""
  circled_capital   | "Ⓒ"                    | ""
  circled_small     | "ⓒ 2020"               | ""
  brackets          | "(c)"                  | ""
  brackets_dated    | "(c) 2020"             | ""
  years_last        | "(C)"                  | ", 1999, 2011"
  years_first       | "2014 (C)"             | ""
  portions          | "Portions are (c)"     | ""
  plural            | "Copyrights 2020"      | ""
  participle        | "Copyrighted 2020 by"  | ""
  abbreviated       | "Copr. 2020"           | ""
}

table Stranger | text: Str {
  person       | "Bo Roe"
  initials     | "H.J. Lu <hj@lu.example>"
  company      | "UNIX System Laboratories, Inc"
  project      | "Project Jupyter"
  team         | "Team Kodi"
  group        | "Authors of Cilium"
}

// What a header has ahead of a copyright line, and after it.
fn surroundings() -> List<(Text, Text)> {
  mit = samples.commented("#", samples.notice("MIT"))
  (first_line, terms) = mit.cut('\n')
  [
    ("", ""),
    ("", "\n{mit}"),
    ("{mit}\n", ""),
    (copy mit, ""),
    ("{first_line}\n", copy (terms else "")),
    ("# You may (a) copy it, (b) change it and (c) sell it.\n", "# Do as you like.\n"),
  ]
}

test "a holder is found wherever their copyright line is, and however it's written" {
  set_time_limit(120s)
  (line, holder) = (each(CopyrightLine.all), each(Stranger.all))
  known = samples.all()
  for (above, below) in surroundings() {
    source = "{above}# {line.before} {holder.text}{line.after}.\n{below}"
    found =
      samples.inspect_source(source, :hash, known, []).holders.sure.map(name => words.phrase(name))
    expect found.filter(name => name != "Acme, Inc") == ["{holder.text}"]
  }
}

// The legal words, in each form that a notice might use.
const legal_words = `
  license licenses licensed licensing licensee licensees licensor licensors licensable
  licence licences licenced licencing unlicense unlicensed relicense relicensed
  sublicense sublicensed sublicensing @license copyright copyrights copyrighted uncopyrighted
  warranty warranties liable liability liabilities patent patents patented unpatented
  redistribute redistributed redistributing redistribution redistributable nonredistributable
  commercial commercially noncommercial noncommercially confidential confidentiality
  royalty royalties proprietary spdx hereby prohibited forbidden
  `

fn verdict_beside(comment: Str, is_above: Bool) -> Verdict {
  mit = samples.commented("#", samples.notice("MIT"))
  verdict_of(if is_above { "# {comment}\n\n{mit}" } else { "{mit}\n# {comment}\n" })
}

test "a comment with any form of a legal word is never left aside" {
  set_time_limit(120s)
  word = each(legal_words.words().list())
  for comment in ["{word} Zeta", "See Zeta {word.upper_ascii()}"] {
    verdict = verdict_beside(comment, each(true, false))
    expect verdict is :altered("MIT", [change]) and change.added.contains("Zeta")
  }
}

table Gpl | text: Str {
  plain   | "gpl"
  lesser  | "lgpl"
  affero  | "agpl"
}

test "a comment with a word that begins with GPL, LGPL or AGPL is never left aside" (
  gpl: Gpl,
  ending: Text,
  capitals: u8,
  broken_at: u8?,
  is_above: Bool,
) {
  set_time_limit(120s)
  size = gpl.text.size
  cut = Int(capitals) % (size + 1)
  var word = "{gpl.text[..cut].upper_ascii()}{gpl.text[cut..]}"
  if broken_at is some(at) { word.insert(1 + Int(at) % (size - 1), "-\n# ") }
  for c in ending.first_bytes(8).chars {
    if c is 'a'..='z' | 'A'..='Z' | '0'..='9' | '+' | '.' | '-' { word.push_char(c) }
  }

  verdict = verdict_beside("See {word} Zeta", is_above)
  expect verdict is :altered("MIT", [change]) and change.added.contains("Zeta")
}

test "a description that only resembles a legal word is left aside" {
  comment = each(
    "Reliable queues",
    "Royal Mail rates",
    "Patch lists",
    "@preserve Parses options",
    "GNU eggplants",
  )
  expect verdict_beside(comment, each(true, false)) == :exact("MIT")
}

// Two references, and a header that's word for word the longer. TERMS stands for what they share.
// Where the shorter one's blank could take in the rest, the header begins a comment with "|".
table Pair     | shorter: Str         | longer: Str                | header: Str {
  clause_below | "TERMS"              | "TERMS Keep our name"      | "TERMS Keep our name"
  clause_above | "TERMS"              | "For tests only TERMS"     | "For tests only TERMS"
  other_sides  | "TERMS Enjoy"        | "For tests only TERMS"     | "For tests only TERMS |Enjoy"
  blank_below  | "TERMS"              | `TERMS Ask {name}`         | "TERMS Ask Bo Roe"
  longer_name  | "TERMS Ask Acme"     | `TERMS Ask {name}`         | "TERMS Ask Acme Labs"
  name_above   | "Widget TERMS"       | `{name} TERMS`             | "Big Widget TERMS"
  past_a_blank | `TERMS Ask {holder}` | `TERMS Ask {holder} Trial` | "TERMS Ask Bo Roe |Trial"
  ahead_of_one | `{name} TERMS`       | `Trial {name} TERMS`       | "Trial |Widget TERMS"
}

type Expected = neither | shorter | longer | both

test "a header is named after the longer of two licenses, however it's split into comments" (
  pair: Pair,
  begins_comment: [Bool; 16],
  descriptions: (Bool, Bool),
  expected: Expected,
  is_longer_first: Bool,
) {
  terms = `Copyright {year} {holder}. You may share this file.`
  var known: List<Reference> = [
    references.parse("Shorter", pair.shorter.replace("TERMS", terms)),
    references.parse("Longer", pair.longer.replace("TERMS", terms)),
  ]
  if is_longer_first { known.reverse() }
  accepted: List<Text> = match expected {
    :neither => []
    :shorter => ["Shorter"]
    :longer => ["Longer"]
    :both => ["Shorter", "Longer"]
  }

  notice = pair.header.replace("TERMS", "Copyright 2020 Ann Lee. You may share this file.")
  var source = if descriptions.0 { "# It is a parser.\n\n#" } else { "#" }
  for at, word in notice.words().list() {
    source.add(if begins_comment[at] or word.starts_with("|") { "\n\n# {word}" } else { " {word}" })
  }

  if descriptions.1 { source.add("\n\n# It is fast.") }
  expect samples.inspect_source(source, :hash, known, accepted).verdict
    == if expected is :longer | :both { :exact("Longer") } else { :wrong_license("Longer") }
}

// What may stand where a name belongs.
table Filling  | text: Str              | names_someone: Bool {
  lone_by      | "by"                   | false
  capitals     | "BY:"                  | false
  twice        | "by by"                | false
  more_years   | "by 2021"              | false
  sign         | "by (c)"               | false
  another_line | "by\nCopyright 2021"   | false
  person       | "by Ann Lee"           | true
  lower_case   | "by\nthe curl authors" | true
  first_word   | "By Design Ltd"        | true
  last_word    | "Ann By"               | true
  address      | "by@roe.example"       | true
  by_address   | "by <ann@a.example>"   | true
}

test "a name's blank is filled just by words that name someone" {
  (filling, blank) = (each(Filling.all), each(`{holder}`, `{name}`))

  // The second of these begins with a word that could be a name.
  terms = each("You may share this file as it is.", "Anyone may share this file as it is.")
  for opening in [`Copyright {year}`, `© {year} by`, "Made for"] {
    reference = references.parse("MIT", "{opening} {blank}\n{terms}")
    notice = "{opening.replace(`{year}`, "2020")} {filling.text}\n{terms}"
    verdict = verdict_of(samples.commented("#", notice), [reference])
    expect if filling.names_someone { verdict == :exact("MIT") } else { verdict is :altered(_, _) }
  }
}
