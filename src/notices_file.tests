// These tests run the real main, to see which holders and libraries the notices file has to credit.
import server/scenarios { CommandResult, write_file }
import ./sample_tree {
  free, none_left_out, notice, run_check, tiny, tiny_terms, with_passing_tree, with_policy,
  write_source,
}
import ./samples { commented }

fn free_by(holder: Str) -> Text { "// {free.replace("Acme", holder)}" }

test "holders and libraries that the notices leave out are reported" with scenarios {
  with_passing_tree(() => {
    write_file(
      "policy",
      """
        folder . = Free
        library zlib-1.3 = Free as zlib
        library pad = Free
        owner Acme
        """,
    )
    write_file("tree/zlib-1.3/a.c", free_by("Ann Lee"))
    write_file("tree/pad/a.c", free_by("Ann Lee.\n// Copyright 2021 Bo Roe"))
    write_file("tree/pad/b.c", free_by("BO ROE <bo@b.example>"))
    write_file("tree/pasted.c", free_by("Acme Rivals"))
    expect run_check() == CommandResult {
      exit_code: 1,
      stdout: """
        pad/: not in the notices: library "pad"
        pad/a.c:2: not in the notices: holder "Bo Roe" (and in 1 other file)
        pasted.c:1: not in the notices: holder "Acme Rivals"

        Files: 5 exact.
        Left out of the notices: 2 holders, 1 library.

        """,
    }

    write_file("notices", "zlib and pad, by Ann Lee, Bo\nRoe and Acme Rivals")
    expect run_check() == CommandResult { stdout: "Files: 5 exact.\n{none_left_out}" }
  })
}

test "a holder gets one line however they're spelled, and an owner has to match the whole name"
    with scenarios {
  with_policy("folder . = Tiny\nowner Acme, Inc.", () => {
    write_file("notices", "Cy\nPoe\n")
    write_source(
      "a.c",
      "Copyright 2019-present Bo Roe <bo@roe.example>, 2021 Cy Poe.\n{tiny_terms}",
    )
    write_source("b.c", notice("BO ROE"))
    write_source("c.c", notice("Bo Roe"))
    write_source("d.c", notice("Acme, Inc"))
    write_source("e.c", notice("Acme Rockets"))
    expect run_check() == CommandResult {
      exit_code: 1,
      stdout: """
        a.c:1: not in the notices: holder "Bo Roe <bo@roe.example>" (and in 2 other files)
        e.c:1: not in the notices: holder "Acme Rockets"

        Files: 5 exact.
        Left out of the notices: 2 holders, 0 libraries.

        """,
    }
  })
}

test "the holder of an unrecognized header needs a credit too" with scenarios {
  with_passing_tree(() => {
    write_file("tree/a.c", "// (c) 2020 Cy Doe. Do whatever you like with it, and buy me a beer.")
    expect run_check().stdout.contains("a.c:1: not in the notices: holder \"Cy Doe\"\n")
  })
}

test "a holder after a (c) with no year, or a rarer sign, needs a credit" with scenarios {
  with_policy("folder . = Tiny", () => {
    write_file("tree/a.c", "{commented("//", tiny)}\n// (c) Bo Roe <bo@roe.example>\n")
    write_file("tree/b.c", "// ⓒ 2020 Cy Doe\n\n{commented("//", tiny)}")
    write_file("tree/LICENSE", "Copyright (c) Project Jupyter. Do as you like.")
    result = run_check()
    expect result.exit_code == 1
    expect result.stdout.lines().filter(line => line.contains("not in the notices")) == [
      `LICENSE:1: not in the notices: holder "Project Jupyter"`,
      `a.c:5: not in the notices: holder "Bo Roe <bo@roe.example>"`,
      `b.c:1: not in the notices: holder "Cy Doe"`,
    ]
  })
}

test "a name that a reference writes out ends before that reference's next line" with scenarios {
  with_policy("folder . = Tiny", () => {
    terms = "Unauthorized copying of this file is strictly prohibited."
    write_file("licenses/Own.txt", "Copyright \{year} Acme\n{terms}\n")
    write_file("policy", "folder . = Own\nowner Acme\n")
    write_file("tree/a.c", "// Copyright 2020 Acme\n// {terms}\nint x;\n")
    write_file("tree/b.c", "// Copyright 2020 Acme {terms}\nint x;\n")
    write_file("tree/c.c", "// Copyright 2020 Acme\n// {terms.replace("strictly ", "")}\nint x;\n")
    write_file("tree/d.c", "// Copyright 2020 Acme\n// Labs {terms}\nint x;\n")
    expect run_check("--all") == CommandResult {
      exit_code: 1,
      stdout: """
        a.c: exact: Own
        b.c: exact: Own
        c.c: altered: closest to Own
          line 2: missing "strictly" after "of this file is"
        d.c: altered: closest to Own
          line 2: added "Labs" after "Copyright 2020 Acme"
        d.c:1: not in the notices: holder "Acme Labs"

        Files: 2 exact, 2 altered.
        Left out of the notices: 1 holder, 0 libraries.

        """,
    }
  })
}

test "a name that no blank takes needs a reference that writes it out" with scenarios {
  with_policy("folder . = Tiny", () => {
    name = each("Evan You", "Contributors to the X Project")
    write_file("notices", name)
    write_file("tree/LICENSE", tiny.replace("Ann Lee", name))
    expect run_check().stdout.starts_with("LICENSE: altered: closest to Tiny\n")

    write_file("licenses/Own.txt", "Copyright \{year} {name}\n{tiny_terms}")
    write_file("policy", "folder . = Own")
    expect run_check() == CommandResult { stdout: "Files: 1 exact.\n{none_left_out}" }
  })
}

test "a name with no sign is no holder, and an e-mail address is no credit" with scenarios {
  with_policy("folder . = Tiny", () => {
    write_file("notices", "Ann Lee <ann@globex.example>\n")
    write_file("tree/a.c", "{commented("//", tiny)}\n// Written by Bo Roe\nint x;\n")
    write_file("tree/b.c", commented("//", tiny.replace("Ann Lee", "Globex")))
    expect run_check() == CommandResult {
      exit_code: 1,
      stdout: """
        b.c:1: not in the notices: holder "Globex"

        Files: 2 exact.
        Left out of the notices: 1 holder, 0 libraries.

        """,
    }
  })
}

test "a holder who goes by an address isn't credited by the words around it" with scenarios {
  with_policy("folder . = Tiny", () => {
    write_file("notices", "zed, by Zed, Inc. and contributors")
    write_file("tree/LICENSE", tiny.replace("Ann Lee", "bo@roe.example and contributors"))
    write_file("tree/COPYING", tiny.replace("Ann Lee", "www.doe.example, Inc."))
    expect run_check() == CommandResult {
      exit_code: 1,
      stdout: """
        COPYING:1: not in the notices: holder "www.doe.example, Inc"
        LICENSE:1: not in the notices: holder "bo@roe.example and contributors"

        Files: 2 exact.
        Left out of the notices: 2 holders, 0 libraries.

        """,
    }
  })
}

test "a name is credited in a table that has no spaces" with scenarios {
  with_policy("folder . = Tiny", () => {
    write_file("notices", "|Holder|Contact|\n|Ann Lee|ann@a.example|")
    write_file("tree/LICENSE", tiny)
    expect run_check() == CommandResult { stdout: "Files: 1 exact.\n{none_left_out}" }
  })
}

test "a library isn't credited by another whose name has its own in it" with scenarios {
  with_policy("library serde = Tiny\nlibrary libc++ = Tiny\nlibrary pad = Tiny", () => {
    write_file("notices", "serde_json, libc and left\u{2011}pad, by Ann Lee")
    for library in ["serde", "libc++", "pad"] { write_file("tree/{library}/LICENSE", tiny) }
    expect run_check() == CommandResult {
      exit_code: 1,
      stdout: """
        serde/: not in the notices: library "serde"
        libc++/: not in the notices: library "libc++"
        pad/: not in the notices: library "pad"

        Files: 3 exact.
        Left out of the notices: 0 holders, 3 libraries.

        """,
    }
  })
}

test "a library isn't credited by the longer name of another in the policy" with scenarios {
  with_policy("folder . = Tiny", () => {
    write_file(
      "policy",
      """
        library v/lodash = Tiny
        library v/lodash.merge = Tiny
        library v/pad = Tiny
        library v/tools = Tiny as Pad Tools
        """,
    )
    for library in ["lodash", "lodash.merge", "pad", "tools"] {
      write_file("tree/v/{library}/LICENSE", tiny)
    }

    write_file("notices", "lodash.merge 4.6.2 and Pad Tools, by Ann Lee\n")
    expect run_check() == CommandResult {
      exit_code: 1,
      stdout: """
        v/lodash/: not in the notices: library "lodash"
        v/pad/: not in the notices: library "pad"

        Files: 4 exact.
        Left out of the notices: 0 holders, 2 libraries.

        """,
    }

    write_file("notices", "lodash.merge 4.6.2\nlodash 4.17.21\nPad Tools\npad.js\nAll by Ann Lee\n")
    expect run_check() == CommandResult { stdout: "Files: 4 exact.\n{none_left_out}" }
  })
}

test "a library has to carry a notice, even if it has no source" with scenarios {
  with_passing_tree(() => {
    write_file("policy", "folder . = Free\nlibrary zlib = Free\nowner Acme")
    write_file("tree/zlib/libz.a", "\0")
    expect run_check() == CommandResult {
      exit_code: 1,
      stdout: """
        zlib/: missing: the library has no license file or source file

        Files: 1 exact, 1 skipped.
        Left out of the notices: 0 holders, 0 libraries. Libraries with no notice of their own: 1.

        """,
    }

    write_file("tree/zlib/COPYING", free)
    expect run_check().exit_code == 0
  })
}

test "a library's files count as its own, even in a folder that has another rule" with scenarios {
  with_passing_tree(() => {
    write_file("policy", "folder . = Free\nlibrary zlib = Kept\nfolder zlib/src = Free\nowner Acme")
    write_file("tree/zlib/src/a.c", "// {free}")
    expect run_check() == CommandResult { stdout: "Files: 2 exact.\n{none_left_out}" }

    // Those of another library inside it don't.
    write_file("policy", "folder . = Free\nlibrary zlib = Kept\nlibrary zlib/src = Free as zlib")
    expect run_check().stdout.starts_with("zlib/: missing: the library has no license file")
  })
}
