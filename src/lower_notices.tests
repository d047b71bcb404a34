// These tests run the real main on files whose notice is below some code.
import server/scenarios { CommandResult, write_file }
import ./sample_tree { none_left_out, notice, other_terms, run_check, with_policy }
import ./samples { commented }

const library = "folder . = Tiny\nlibrary pad = Tiny\naccept pad = no notice"

test "a notice below a little code is the header, and isn't covered" with scenarios {
  with_policy(library, () => {
    write_file("tree/pad/LICENSE", notice())
    other = commented("//", notice("Cy Poe", other_terms))
    write_file("tree/pad/guard.h", "#ifndef GUARD_H\n#define GUARD_H\n{other}int x;\n#endif\n")
    write_file(
      "tree/pad/plain.c",
      "#include <a.h>\n// Checks the license key\nchar *s = \"// Copyright 2020 Di Doe\";\n",
    )
    write_file("tree/pad/spdx.h", "#pragma once\n// SPDX-License-Identifier: MIT\nint x;\n")
    write_file("tree/pad/strict.js", "'use strict';\n/*\n{notice()}*/\nlet x;\n")
    expect run_check("--all") == CommandResult {
      exit_code: 1,
      stdout: """
        pad/LICENSE: exact: Tiny
        pad/guard.h: wrong license: Other (expected Tiny)
        pad/plain.c: covered: by pad/LICENSE
        pad/spdx.h: unrecognized: begins "SPDX-License-Identifier: MIT" (expected Tiny)
        pad/strict.js: exact: Tiny
        pad/guard.h:3: not in the notices: holder "Cy Poe"

        Files: 2 exact, 1 covered, 1 with the wrong license, 1 unrecognized.
        Left out of the notices: 1 holder, 0 libraries.

        """,
    }
  })
}

test "a notice may begin on any of the first 50 lines, unless one is above it" with scenarios {
  with_policy("folder . = Tiny", () => {
    tiny = commented("//", notice())
    write_file("tree/at50.c", "{"int x;\n".repeat(49)}{tiny}int x;\n")
    write_file("tree/at51.c", "{"int x;\n".repeat(50)}{tiny}int x;\n")
    write_file(
      "tree/described.c",
      "// Pads strings\n#include <a.h>\n// Sizes\nint y;\n{tiny.replace(" all ", " some ")}int x;\n",
    )
    write_file("tree/top.c", "{tiny}int x;\n// Copyright 2021 Cy Poe.\nint x;\n")
    expect run_check("--all") == CommandResult {
      exit_code: 1,
      stdout: """
        at50.c: exact: Tiny
        at51.c: missing: no notice (expected Tiny)
        described.c: altered: closest to Tiny
          line 7: "some" in place of "all" after "notice is kept in"
        top.c: exact: Tiny

        Files: 2 exact, 1 altered, 1 missing.
        {none_left_out}
        """,
    }
  })
}

// `tricky` is code with marks that don't begin a comment.
table Language | file: Str | open: Str | left: Str | close: Str | tricky: Str {
  slashes      | "a.c"     | ""        | "//"      | ""         | `s = "/* © 2020 Di"; // © 2020 Di`
  stars        | "a.js"    | "/*"      | " *"      | "*/"       | "s = 1; /* © 2020 Di\n * Doe */"
  hashes       | "a.py"    | ""        | "#"       | ""         | "s = '''\n# a\n'''\nt = '© 2020 Di'"
  docstring    | "a.py"    | "\"\"\""  | ""        | "\"\"\""   | "s = \"\"\"a\\\"\"\"\n\"\"\"\nt = '© 2020 Di'"
  after_quotes | "a.py"    | "r\"\"\"" | ""        | "\"\"\""   | "s = '\"\"\"'  # \"\"\" '''"
  hash_bangs   | "a.yml"   | ""        | "#!"      | ""         | "a: b # © 2020 Di"
  markup       | "a.xml"   | "<!--"    | ""        | "-->"      | "<a><!-- © 2020 Di --></a>"
  batch        | "a.bat"   | ""        | "REM"     | ""         | "remove © 2020 Di"
  unknown      | "a.xyz"   | ""        | ";"       | ""         | "it's \"a"
}

fn Language.comment(self, text: Str) -> Text {
  lines = commented(@left, text)
  if @open.is_empty() { lines } else { "{@open}\n{lines}{@close}\n" }
}

// What may be above a notice. Each ends with code.
type Above = code | long_code | tricky_code | description | gap(u8)
type Aboves = List<Above> where it.size <= 6

fn Above.text(self, language: Language) -> Text {
  match self {
    :code => "x\n"
    :long_code => "{"x = 1; ".repeat(1170)}\n"
    :tricky_code => "{language.tricky}\n"
    :description => "{language.comment("Pads a string.")}x\n"
    :gap(lines) => "{"\n".repeat(Int(lines) % 52)}x\n"
  }
}

table Terms | text: Str {
  other     | "Copyright 2020 Cy Poe.\nAnyone may run this program for any purpose."
  symbol    | "Pads a string.\n\n© Cy Poe"
  broken    | "Copy-\nright 2020 Cy Poe"
  no_holder | "(c) 2020"
  tag       | "spdx-\nlicense-identifier: MIT"
}

test "code above a notice changes nothing, so long as the notice begins in the first 50 lines" (
  language: Language,
  above: Aboves,
  terms: Terms,
  is_indented: Bool,
  ends_lines_with_return: Bool,
) with scenarios {
  set_time_limit(120s)
  code = "x\n{above.map(each => each.text(language)).join("")}"
  lower = "{if is_indented { " \t" } else { "" }}{language.comment(terms.text)}x\n"
  line = code.count("\n") + 1
  with_policy(library, () => {
    write_file("tree/pad/LICENSE", notice())
    line_end = if ends_lines_with_return { "\r\n" } else { "\n" }
    write_file("tree/pad/{language.file}", "{code}{lower}".replace("\n", line_end))
    result = run_check("--all")
    expect result.stdout.contains("{language.file}: covered") == (line > 50)
    if line > 50 { return }

    // At the top of a file, "#!" begins no comment.
    write_file("tree/pad/{language.file}", "{"\n".repeat(line - 1)}{lower.replace("#!", "#")}")
    expect result == run_check("--all")
  })
}

test "a lower comment that names a holder with no sign is no header, but keeps its file uncovered"
    with scenarios {
  line = each("Copyright by Cy Poe", "SPDX-FileCopyrightText: 2020 Cy Poe")
  with_policy(library, () => {
    write_file("tree/pad/LICENSE", notice())
    write_file("tree/pad/a.c", "#pragma once\n// {line}\n")
    write_file("tree/pad/b.c", "#pragma once\n// Finds a copyright or an SPDX license identifier\n")
    expect run_check() == CommandResult {
      exit_code: 1,
      stdout: """
        pad/a.c: missing: no notice (expected Tiny)

        Files: 1 exact, 1 covered, 1 missing.
        {none_left_out}
        """,
    }
  })
}

test "a header with a legal word or a holder doesn't give way to a lower notice" with scenarios {
  top = each("Not for com-\n// mercial use", "FileCopyrightText: Bo Roe")
  with_policy("folder . = Tiny", () => {
    write_file("tree/a.c", "// {top}\nint x;\n{commented("//", notice())}")
    expect run_check().stdout.starts_with("a.c: unrecognized: ")
  })
}

test "a docstring below code may be the header, but quotes that close a string begin none"
    with scenarios {
  with_policy(library, () => {
    write_file("tree/pad/LICENSE", notice())
    write_file("tree/pad/c.py", "s = \"\"\"a\n\"\"\"\nt = \"Copyright 2020 Cy Poe\"\n")
    write_file("tree/pad/d.py", "import os\n\"\"\"\n{notice()}\"\"\"\nx = 1\n")
    expect run_check("--all") == CommandResult {
      stdout: """
        pad/LICENSE: exact: Tiny
        pad/c.py: covered: by pad/LICENSE
        pad/d.py: exact: Tiny

        Files: 2 exact, 1 covered.
        {none_left_out}
        """,
    }
  })
}
