import server/scenarios { CommandResult, write_file }
import ./inspection
import ./sample_tree { none_left_out, notice, run_check, with_policy, write_source }
import ./samples
import ./verdicts { Verdict }

// Shows the words of a C file's header as they're compared.
fn mended(source: Str) -> Text {
  header = mend(headers.scan_top(source, [:slash_star, :slashes]).found, samples.all(), [])
  words.keys(header.words).join(" ")
}

test mended {
  "// MERCHANTABIL-\n// ity"                   => "merchantability"
  "// dis-\n// trib-\n// ute"                  => "distribute"
  "/* dis\u{2010}\n   tribute */"              => "distribute"
  "/*|dis-|\n  |tribute|*/"                    => "distribute"
  "/** dis- */\n// tribute"                    => "distribute"
  "// dis-tribute dis- tribute"                => "distribute distribute"
  "// dis\n// tribute dis -\n// tribute"       => "dis tribute dis tribute"
  "// dis-\n//\n// tribute"                    => "dis tribute"
  "// dis--\n// tribute dis-\n// (tribute)"    => "dis tribute dis tribute"
  "// dis-"                                    => "dis"
  "// third-\n// party 2019-\n// 21"           => "third party 2019 21"
  "// self-\n// dis-\n// tribute"              => "self distribute"
  "// con-\n// fiden-\n// tial"                => "confidential"
  "// li-\n// cense-free copy-right-able-ness" => "license free copyright able ness"
  "// GPL-\n// licensed Copyright-\n// Ann"    => "gpl licensed copyright ann"
  "// SPDX-\n// FileCopy-\n// rightText: Ann"  => "spdx filecopyrighttext ann"
}

const broken = """
  Copyright 2020 Ann Lee.
  You may use and share this file, pro-
  vided that this notice is kept in all cop-
  ies.

  """

test "a broken word is read as one, in a header and in a license file" with scenarios {
  with_policy("folder . = Tiny", () => {
    write_file("tree/LICENSE", broken)
    write_source("a.c", broken)
    write_file(
      "tree/box.c",
      """
        /****************************************************/
        /* Copyright 2020 Ann Lee.                          */
        /* You may use and share this file, pro-            */
        /* vided that this notice is kept in all cop-       */
        /* ies.                                             */
        /****************************************************/
        int x;
        """,
    )
    write_file(
      "tree/caps.py",
      "# Copyright 2020 Ann Lee.\r\n"
        + "# YOU MAY USE AND SHARE THIS FILE, PROVIDED THAT THIS NO-  \r\n"
        + "#     TICE IS KEPT IN ALL COPIES.\r\nx = 1\r\n",
    )
    twice = notice().replace("provided that\n", "pro-\nvid-\ned that ")
    write_file("tree/twice.js", "/*\n{samples.commented(" *", twice)} */\nlet x;\n")
    expect run_check() == CommandResult { stdout: "Files: 5 exact.\n{none_left_out}" }

    write_file("policy", "folder . = Other")
    expect run_check().stdout.contains("\na.c: wrong license: Tiny (expected Other)\n")
  })
}

test "other parts are still a change, on the file's own line" with scenarios {
  with_policy("folder . = Tiny", () => {
    write_source("a.c", notice().replace("copies", "cop-\niers"))
    write_source("b.c", broken.replace(" all cop-\nies", "\nsome copies"))
    write_source("c.c", notice().replace("provided that\n", "pro\nvided that "))
    write_source("d.c", notice().replace("provided that\n", "pro -\nvided that "))
    write_source("e.c", broken.replace("vided that", "vided"))
    expect run_check() == CommandResult {
      exit_code: 1,
      stdout: """
        a.c: altered: closest to Tiny
          line 3: "cop-iers" in place of "copies" after "is kept in all"
        b.c: altered: closest to Tiny
          line 4: "some" in place of "all" after "notice is kept in"
        c.c: altered: closest to Tiny
          line 2: "pro vided" in place of "provided" after "and share this file"
        d.c: altered: closest to Tiny
          line 2: "pro vided" in place of "provided" after "and share this file"
        e.c: altered: closest to Tiny
          line 3: missing "that" after "share this file, pro-vided"

        Files: 5 altered.
        {none_left_out}
        """,
    }
  })
}

test "an entry that only excused a break is unused, and a review proposes none" with scenarios {
  policy =
    "folder . = Tiny\naccept . = Tiny: \"pro-vided\" in place of \"provided\" after \"this file\""
  with_policy(policy, () => {
    write_source("a.c", broken)
    expect run_check("--all") == CommandResult {
      stdout: "a.c: exact: Tiny\npolicy line 2: unused\n\nFiles: 1 exact.\n{none_left_out}",
    }

    write_file("policy", "folder . = Tiny")
    write_source("a.c", broken.replace("Lee.", "Lee. All Rights Reserved."))
    write_source("b.c", notice("Ann Lee. All Rights Reserved"))
    expect run_check("--review") == CommandResult {
      exit_code: 1,
      stdout: """
        # 2 files, first a.c
        accept . = Tiny: added "All Rights Reserved" after "Copyright \{year} \{holder}"
        # Files: 2 altered.
        # {none_left_out}
        """,
    }
  })
}

test "a legal word keeps a file from being covered, whether it's broken or a part" with scenarios {
  with_policy("folder . = Tiny\nlibrary pad = Tiny\naccept pad = no notice", () => {
    write_file("tree/pad/LICENSE", broken)
    write_source("pad/a.c", "Pads a string with lead-\ning spaces")
    write_source("pad/b.c", "Strictly propri-\netary")
    write_source("pad/c.c", "GPL-\nlicensed")
    expect run_check("--all") == CommandResult {
      exit_code: 1,
      stdout: """
        pad/LICENSE: exact: Tiny
        pad/a.c: covered: by pad/LICENSE
        pad/b.c: unrecognized: begins "Strictly propri-etary" (expected Tiny)
        pad/c.c: unrecognized: begins "GPL-licensed" (expected Tiny)

        Files: 1 exact, 1 covered, 2 unrecognized.
        {none_left_out}
        """,
    }
  })
}

test "a holder is found after a broken sign, and their name keeps its hyphen" with scenarios {
  with_policy("folder . = Tiny", () => {
    write_file("notices", "Acme Developers, Ann Any-one")
    write_source("a.c", notice("Acme Devel-\nopers"))
    write_source("b.c", notice("Ann Any-\none"))
    write_source("c.c", "Copy-\nright 2020 Cy Doe")
    expect run_check().stdout == """
      c.c: unrecognized: begins "Copy-right 2020 Cy Doe" (expected Tiny)
      a.c:1: not in the notices: holder "Acme Devel-opers"
      c.c:2: not in the notices: holder "Cy Doe"

      Files: 2 exact, 1 unrecognized.
      Left out of the notices: 2 holders, 0 libraries.

      """
  })
}

fn verdict_of(text: Str, known: [Reference], expected: [Text]) -> Verdict {
  samples.inspect_license_file(text, known, expected).verdict
}

test "of two references that spell a word differently, the rest of the header decides" {
  known = [
    references.parse("Whole", "You may sublicense it to anyone."),
    references.parse("Apart", "You may sub-license it to anyone."),
    references.parse("Longer", "You may sub-license it to any one for a fee."),
  ]
  name = each("Whole", "Apart")
  text = "You may sub-\nli-\ncense it to any-\none"
  expect verdict_of(text, known, [name]) == :exact(name)
  expect verdict_of("{text} for a fee", known, [name]) == :wrong_license("Longer")
  expect verdict_of("You may subli-\ncense it to anyone", known, ["Apart"])
    == :wrong_license("Whole")
}

// Words that have the same letters as one another, or as two in a row.
table Token  | in_reference: Str | in_header: Str {
  whole      | "sublicense"      | "sublicense"
  hyphenated | "sub-license"     | "sub-license"
  other_cut  | "subli-cense"     | "subli-cense"
  spaced     | "any one"         | "any-one"
  closed     | "anyone"          | "ANYONE"
  first_half | "any"             | "any"
  legal      | "non-commercial"  | "non-commercial"
  version    | "1.0"             | "1-0"
  number     | "10"              | "10"
  accent     | "Straße"          | "Straße"
}

type Tokens = List<Token> where it.size <= 6

// Breaks the text at the hyphens and between the letters that `breaks` picks, as it's gone round.
fn with_breaks(text: Str, breaks: [Bool], wrap: Wrap) -> Text {
  var written = ""
  chars = text.char_list()
  for at, c in chars {
    written.push_char(c)
    if not breaks[at % breaks.size] or chars.get(at + 1) is not some(next) { continue }
    if c == '-' {
      written.add(wrap.text)
    } else if words.split("{c}{next}").any(word => word.text == "{c}{next}") {
      written.add("-{wrap.text}")
    }
  }

  written
}

test "a copy stays exact, wherever its words are broken or its own hyphens end a line" (
  texts: [Tokens; 3],
  breaks: [Bool; 13],
  wrap: Wrap,
) {
  known = List.filled_by(
    3,
    at => references.parse("{at}", "Terms {texts[at].map(token => token.in_reference).join(" ")}"),
  )
  for at, text in texts {
    header = with_breaks("Terms {text.map(token => token.in_header).join(" ")}", breaks, wrap)
    expect verdict_of(header, known, ["{at}"]) == :exact("{at}")
  }
}

// A verdict, without the way that its words were written.
fn gist(verdict: Verdict) -> Text {
  :altered(license, changes) = verdict else return "{verdict}"
  "{license} {changes.map(change => copy change.alteration)}"
}

test "breaking the words of a real license changes neither its verdict nor its changes" (
  license: u8,
  breaks: [Bool; 61],
  wrap: Wrap,
  dropped: u8?,
) {
  set_time_limit(120s)
  known = samples.all()
  name = known[Int(license) % known.size].name
  text = samples.notice(name, "X").replace("THE AUTHORS", "THE COPYRIGHT HOLDERS AND CONTRIBUTORS")
  var chunks = text.words().list()
  if dropped is some(at) { _ = chunks.remove(Int(at) % chunks.size) }
  whole = chunks.join(" ")
  expect gist(verdict_of(with_breaks(whole, breaks, wrap), known, ["MIT"]))
    == gist(verdict_of(whole, known, ["MIT"]))
}

table Spelling | in_entry: Str             | in_header: Str                 | is_accepted: Bool {
  known        | "other copies"            | "other cop-\nies"              | true
  known_apart  | "other cop-ies"           | "other cop-\nies"              | true
  unknown      | "copiers"                 | "cop-\ni-\ners"                | true
  real_hyphen  | "third-party"             | "third-\nparty"                | true
  both_kinds   | "third-party copiers"     | "third-\nparty cop-\niers"     | true
  address      | "www.big-example.example" | "www.big-\nexam-\nple.example" | true
  on_one_line  | "copiers"                 | "cop-iers"                     | true
  not_broken   | "cop-iers"                | "copiers"                      | false
  other_place  | "copi ers"                | "cop-\niers"                   | false
  other_words  | "notable copiers"         | "not able cop-\niers"          | false
  first_part   | "cop"                     | "cop-\niers"                   | false
}

test "an entry may have a broken word whole or with its hyphens, and in no other way"
    with scenarios {
  spelling = each(Spelling.all)
  entry = "accept . = Tiny: added \"{spelling.in_entry}\" after \"use and share\""
  with_policy("folder . = Tiny\n{entry}", () => {
    write_source("a.c", notice().replace("share", "share {spelling.in_header}"))
    result = run_check()
    if spelling.is_accepted {
      expect result == CommandResult { stdout: "Files: 1 accepted.\n{none_left_out}" }
    } else {
      expect result.exit_code == 1 and result.stdout.contains("policy line 2: unused")
    }
  })
}

// Returns the changes that are reported in a copy of a short license.
fn shown(text: Str) -> Text {
  known = [references.parse("R", "Use is limited to royalty-free copies, and is at your own risk")]
  :altered(_, changes) = verdict_of(text.replace("…", "at your own risk"), known, []) else return ""
  changes.map(change => "{change.line}: {change.added} / {change.missing}").join("; ")
}

test shown {
  "Use is un-\nlimited to royalty-free copies and is …"            => "1: un-limited / limited"
  "Use is lim-\nited-\nly to royalty-free copies and is …"         => "1: lim-ited-ly / limited"
  "Use is limited to royalty-free copies and-\nor-\nis …"          => "1: and-or-is / and is"
  "Use is non-\nlimited to royalty-free copies and is …"           => "1: non / "
  "Use is 2-\nlimited to royalty-free copies and is …"             => "1: 2 / "
  "Use is limited to royalty-\nbearing copies and is …"            => "2: bearing / free"
  "Use is un-\nlimited for royalty-free copies and is …"           => "1: un / ; 2: for / to"
  "Re-\nuse is limited to royalty-free copies and is …-\ns"        => "1: Re-use / Use; 2: risk-s / risk"
  "Use is limited to royalty-free copies and is at your own-\nish" => "1: own-ish / own risk"
}

test "a word of which one part matches is accepted whole, or as it is on one line" with scenarios {
  change = each(`"unkept" in place of "kept"`, `"un-kept" in place of "kept"`, `added "un"`)
  with_policy("folder . = Tiny", () => {
    write_source("a.c", notice().replace("kept", "un-\nkept"))
    expect run_check("--review").stdout
      .contains(`accept a.c = Tiny: "un-kept" in place of "kept" after "that this notice is"`)
    write_file("policy", "folder . = Tiny\naccept . = Tiny: {change} after \"notice is\"")
    expect run_check() == CommandResult { stdout: "Files: 1 accepted.\n{none_left_out}" }
  })
}

test "a hyphen inside a line is read as if the line ended there" with scenarios {
  policy = """
    folder . = Tiny
    library pad = Tiny
    accept pad = no notice
    accept a.c = Tiny: "pro-vided" in place of "provided" after "this file"
    """
  with_policy(policy, () => {
    write_source("a.c", notice().replace("provided", "pro-vided"))
    write_source("b.c", notice().replace("provided", "pro- vided"))
    write_source("c.c", notice().replace("copies", "cop-iers"))
    write_source("d.c", notice().replace("provided", "pro - vided"))
    write_source("e.c", notice().replace("provided that", "pro-vid-ed"))
    write_file("tree/pad/LICENSE", notice())
    write_source("pad/a.c", "For com- mercial use")
    write_source("pad/b.c", "A re-usable pad")
    expect run_check("--all") == CommandResult {
      exit_code: 1,
      stdout: """
        a.c: exact: Tiny
        b.c: exact: Tiny
        c.c: altered: closest to Tiny
          line 3: "cop-iers" in place of "copies" after "is kept in all"
        d.c: altered: closest to Tiny
          line 2: "pro vided" in place of "provided" after "and share this file"
        e.c: altered: closest to Tiny
          line 2: missing "that" after "share this file, pro-vid-ed"
        pad/LICENSE: exact: Tiny
        pad/a.c: unrecognized: begins "For com-mercial use" (expected Tiny)
        pad/b.c: covered: by pad/LICENSE
        policy line 4: unused

        Files: 3 exact, 1 covered, 3 altered, 1 unrecognized.
        {none_left_out}
        """,
    }
  })
}

test "NON-INFRINGEMENT is MIT's word, however it's wrapped" {
  word = "NON-{each("", " ", "\n")}INFRINGEMENT"
  text = samples.notice("MIT").replace("NONINFRINGEMENT", word)
  expect text.contains(word) and verdict_of(text, samples.all(), ["MIT"]) == :exact("MIT")
}

// What may follow a hyphen with no space, ahead of the next word.
table Sequel | text: Str {
  nothing    | ""
  slash      | "/"
  colon      | ":"
  quote      | "\""
  bracket    | "("
  angle      | "<"
}

table Piece   | text: Str {
  start       | "pro"
  rest        | "vided"
  prefix      | "non"
  legal_start | "com"
  legal_rest  | "mercial"
  year        | "2019"
  short_year  | "21"
  name        | "Bo"
  sign        | "c) Cy"
  address     | "bo@roe.example>"
  whole       | "share"
}

table Wrap | text: Str {
  tight    | ""
  space    | " "
  new_line | "\n * "
}

type Pieces = List<(Piece, Sequel, Wrap)> where 1 <= it.size <= 4

// The verdict with its changes, the holders, and whether the header is bare.
fn inspected(text: Str) -> Text {
  known = [references.parse("Tiny", sample_tree.tiny_reference)]
  comments = inspection.Comments { top: headers.scan_top("/* {text} */", [:slash_star]).found }
  found = comments.inspect(known, ["Tiny"])
  verdict = match found.verdict {
    :altered(_, changes) => "{changes.map(change => (change.alteration, change.hyphenated))}"
    :unrecognized(_) => "unrecognized"
    other => "{other}"
  }

  names = found.holders.sure.map(name => words.keys(name).join(" "))
  "{verdict} {names} {comments.are_bare(found)}"
}

test "whether a line, a space or nothing follows a hyphen changes no verdict, change or holder" (
  pieces: Pieces,
  last: Piece,
  place: u8,
) {
  slot = ["Copyright", "2020", "Ann Lee", "provided", "copies", notice()][Int(place) % 6]
  tight = pieces.map(((piece, sequel, _)) => "{piece.text}-{sequel.text}").join("")
  loose = pieces.map(((piece, sequel, wrap)) => "{piece.text}-{wrap.text}{sequel.text}").join("")
  expect inspected(notice().replace(slot, "{loose}{last.text}"))
    == inspected(notice().replace(slot, "{tight}{last.text}"))
}
