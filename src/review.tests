// These tests run the real main on a simulated machine.
import server/scenarios { CommandResult, read_file, write_file }
import ./sample_tree { none_left_out, notice, run_check, with_policy, write_source }
import ./samples

// Adds all that the review prints to the policy, and returns its entries.
fn paste_review() -> List<Text> {
  printed = run_check("--review").stdout
  write_file("policy", "{read_file("policy") else ""}\n{printed}")
  printed.lines().filter(line => not line.starts_with("#")).map(line => "{line}")
}

test "a place has as many words as it takes, and no double quotes" with scenarios {
  terms = """
    Copies of the source must keep this list of terms.
    Copies of a binary must keep this list of terms.
    The work comes "as is" with no warranty.
    """
  policy =
    "folder . = Twice\naccept . = Twice: \"conditions\" in place of \"terms\" after \"list of\""
  with_policy(policy, () => {
    write_file("licenses/Twice.txt", "Copyright \{year} \{holder}\n{terms}")
    write_source("a.c", notice(terms: terms.replace("terms.\nCopies", "conditions.\nCopies")))
    write_source("b.c", notice(terms: terms.replace("terms.\nThe", "conditions.\nThe")))
    write_source("c.c", notice(terms: terms.replace("no warranty", "a warranty")))
    expect run_check("--review") == CommandResult {
      exit_code: 1,
      stdout: """
        # 1 file, first b.c
        accept b.c = Twice: "conditions" in place of "terms" after "binary must keep this list of"
        # 1 file, first c.c
        accept c.c = Twice: "a" in place of "no" after "comes 'as is' with"
        # Files: 1 accepted, 2 altered.
        # {none_left_out}
        """,
    }

    _ = paste_review()
    expect run_check("--review --all")
      == CommandResult { stdout: "# Files: 3 accepted.\n# {none_left_out}" }
  })
}

test "a review leaves out a license that isn't expected, and keeps the exit code" with scenarios {
  with_policy("folder . = Tiny", () => {
    write_source("a.c", notice("Cy Doe. All Rights Reserved", sample_tree.other_terms))
    expect run_check("--review") == CommandResult {
      exit_code: 1,
      stdout: "# Files: 1 altered.\n# Left out of the notices: 1 holder, 0 libraries.\n",
    }
  })
}

table OddPath    | path: Str                         | written: Str {
  signs          | `a = Tiny: "b" #c/d=e.c`          | `a = Tiny: "b" #c/d=e.c`
  like_cover     | "a = no notice"                   | "a = no notice"
  leading_space  | " a/b.c"                          | "./ a/b.c"
  trailing_space | "a/b "                            | "a/b /"
  line_break     | "a/b\naccept . = no notice\n/c.c" | "a"
  tab            | "\ta.c"                           | "."
}

test "an entry is read back, whatever the file's name" with scenarios {
  odd = each(OddPath.all)
  with_policy("folder . = Tiny", () => {
    write_source(odd.path, notice().replace("use and", "use, sell and"))
    expect paste_review() == [
      `accept PATH = Tiny: added "sell" after "{holder} You may use"`.replace("PATH", odd.written),
    ]
    expect run_check() == CommandResult { stdout: "Files: 1 accepted.\n{none_left_out}" }
  })
}

test "a blank has both its braces, even where it touches the word before" with scenarios {
  with_policy("folder . = Tiny", () => {
    write_file("licenses/Tiny.txt", "Copyright (c)\{year},\{holder}\n{sample_tree.tiny_terms}")
    write_source("a.c", notice().replace("2020", "(c)"))
    write_source("b.c", notice().replace("2020", "(c) 2020").replace("use and", "use \"\{x}\" and"))
    expect paste_review() == [
      `accept a.c = Tiny: missing "{year}" after "Copyright (c)"`,
      `accept b.c = Tiny: added "'{x}'" after "{holder} You may use"`,
    ]
    expect run_check() == CommandResult { stdout: "Files: 2 accepted.\n{none_left_out}" }
  })
}

test "a review has the commonest change first, and then the libraries" with scenarios {
  policy = """
    folder . = Tiny
    library vendor/pad = Tiny
    library vendor/ring = Tiny
    accept old = Tiny: added "All Rights Reserved" after "\{holder}"
    """
  with_policy(policy, () => {
    write_file("notices", "pad and ring, by Ann Lee and Bo Roe")
    reserved = notice("Ann Lee. All Rights Reserved")
    write_source("old/z.c", reserved)
    write_source("src/a/x.c", reserved.replace("kept", "retained"))
    write_source("src/b/y.c", notice("Bo Roe. All rights reserved"))
    write_source("src/z.c", reserved)
    undated = notice().replace("2020 ", "").replace("kept", "retained")
    write_file("tree/vendor/pad/LICENSE", "Tiny License\n\n{undated}")
    write_source("vendor/pad/a.c", "")
    write_source("vendor/pad/b.c", "Pads a string.")
    write_source("vendor/ring/c.c", "")
    expect run_check("--review") == CommandResult {
      exit_code: 1,
      stdout: """
        # 3 files, first src/a/x.c
        accept src = Tiny: added "All Rights Reserved" after "Copyright \{year} \{holder}"
        # 2 files, first src/a/x.c
        accept . = Tiny: "retained" in place of "kept" after "that this notice is"
        # 1 file, first vendor/pad/LICENSE
        accept vendor/pad/LICENSE = Tiny: added "Tiny License" at the start
        # 1 file, first vendor/pad/LICENSE
        accept vendor/pad/LICENSE = Tiny: missing "\{year}" after "Copyright"
        # 2 files, first vendor/pad/a.c
        accept vendor/pad = no notice
        # Files: 1 accepted, 4 altered, 1 unrecognized, 2 missing.
        # {none_left_out}
        """,
    }

    _ = paste_review()
    expect run_check().stdout == """
      vendor/ring/c.c: missing: no notice (expected Tiny)

      Files: 5 accepted, 2 covered, 1 missing.
      {none_left_out}
      """
  })
}

test "a library is proposed for its own bare files that have no entry, even if its license fails"
    with scenarios {
  policy = """
    library . = Tiny as pad
    library pad = Tiny
    library pad-tools = Tiny as pad
    folder pad/own = Tiny
    accept pad/a.c = no notice
    """
  with_policy(policy, () => {
    for folder in [".", "pad", "pad-tools"] { write_file("tree/{folder}/LICENSE", "") }
    for path in ["pad-tools/a.c", "pad/a.c", "pad/lib/b.c", "pad/own/c.c", "z.c"] {
      write_source(path, "")
    }

    expect run_check("--review").stdout == """
      # 1 file, first z.c
      accept . = no notice
      # 1 file, first pad/lib/b.c
      accept pad = no notice
      # 1 file, first pad-tools/a.c
      accept pad-tools = no notice
      # Files: 8 missing.
      # {none_left_out}
      """
  })
}

test "a change gets one entry, however its words are broken" with scenarios {
  with_policy("folder . = Tiny", () => {
    for at, added in [
      "Re-\nserved", "Reserved", "third-\nparty", "third-party", "Cop-\niers", "Copi-\ners",
      "lead-\ning",
    ] {
      write_source("{at}.c", notice().replace("share", "share {added}"))
    }

    expect paste_review() == [
      `accept . = Tiny: added "Reserved" after "may use and share"`,
      `accept . = Tiny: added "third-party" after "may use and share"`,
      `accept . = Tiny: added "copiers" after "may use and share"`,
      `accept 6.c = Tiny: added "lead-ing" after "may use and share"`,
    ]
    expect run_check() == CommandResult { stdout: "Files: 7 accepted.\n{none_left_out}" }
  })
}

test "a change's entry is for the deepest folder that has all its files, and pad is before pad-tools"
    with scenarios {
  with_policy("folder . = Tiny\nlibrary pad-tools = Tiny\nlibrary pad = Tiny", () => {
    write_file("notices", "pad and pad-tools, by Ann Lee\n")
    for library in ["pad", "pad-tools"] { write_file("tree/{library}/LICENSE", notice()) }
    for path in ["pad/a.c", "pad-tools/a.c", "pad-tools/b.c"] { write_source(path, "") }
    write_source("src/ui/a.c", notice().replace("kept", "re-\ntained"))
    write_source("src/ui2/b.c", notice().replace("kept", "retai-ned"))
    expect run_check("--review") == CommandResult {
      exit_code: 1,
      stdout: """
        # 2 files, first src/ui/a.c
        accept src = Tiny: "retained" in place of "kept" after "that this notice is"
        # 1 file, first pad/a.c
        accept pad = no notice
        # 2 files, first pad-tools/a.c
        accept pad-tools = no notice
        # Files: 2 exact, 2 altered, 3 missing.
        # {none_left_out}
        """,
    }
  })
}

// With so few words, a reference repeats itself, and a place needs many of them.
table Token | text: Str {
  keep      | "keep"
  list      | "LIST"
  broken    | "ke-\nep"
  prefixed  | "un-\nLIST"
  quoted    | `"as is"`
  version   | "2.0+"
  symbol    | "©"
  accent    | "Straße"
  chinese   | "版权"
  entry     | `= no notice: added "a" at the start`
  year      | `{year}`
  name      | `<{name}>`
}

table Gap        | text: Str {
  space          | " "
  nothing        | ""
  comma          | ","
  hyphen         | "-\n"
  inner_hyphen   | "-"
  loose_hyphen   | "- "
  hyphen_bracket | "-("
  plus           | "+"
  control        | "\u{1b} "
  tagged_comment | "\n\n@license:"
}

type Phrase = List<(Token, Gap)> where it.size <= 12
data Splice { at: u8, dropped: DroppedSize, added: ShortPhrase }
type DroppedSize = u8 where it <= 3
type ShortPhrase = List<(Token, Gap)> where it.size <= 3
type Splices = List<Splice> where it.size <= 4

fn spelled(phrase: [(Token, Gap)]) -> Text {
  phrase.map(((token, gap)) => "{token.text}{gap.text}").join("")
}

fn expect_review_to_suffice(phrase: [(Token, Gap)], splices: [Splice]) {
  with_policy("folder . = Tiny", () => {
    twice = phrase + phrase
    write_file("licenses/Tiny.txt", "{sample_tree.tiny_terms.repeat(2)}{spelled(twice)}")
    write_source("a.c", "")
    for index, splice in splices {
      at = Int(splice.at) % (twice.size + 1)
      kept = spelled(twice[..at]).replace(`{year}`, "2020").replace(`{name}`, "Zed")
      rest = spelled(twice[min(at + splice.dropped, twice.size)..]).replace(`{year}`, "2020")
      header = "{sample_tree.tiny_terms.repeat(2)}{kept}{spelled(splice.added)}{rest}"
      comments = header.split_text("\n\n").map(comment => samples.commented("//", comment))
      write_file("tree/{index % 2}/{index}.c", comments.join("\n"))
    }

    altered = run_check().stdout.count(": altered: ")
    _ = paste_review()
    result = run_check("--all")
    expect result.exit_code == 1
    expect result.stdout.count(": accepted: ") == altered
    expect not result.stdout.contains(": altered: ") and not result.stdout.contains(": unused")
    expect paste_review() == []
  })
}

test "once a review is pasted in, every altered file passes" (phrase: Phrase, splices: Splices)
    with scenarios {
  set_time_limit(120s)
  expect_review_to_suffice(phrase, splices)
}

test "added words stay apart where the next comment begins with a tag" with scenarios {
  with_policy("folder . = Tiny", () => {
    write_file("tree/a.c", "{samples.commented("//", "{notice()}See")}/* @license:Zeta */")
    expect paste_review() == [`accept a.c = Tiny: added "See Zeta" after "kept in all copies"`]
    expect run_check() == CommandResult { stdout: "Files: 1 accepted.\n{none_left_out}" }
  })
}
