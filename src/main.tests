// These tests run the real main on a simulated machine.
import server/scenarios { CommandResult, write_file }
import ./sample_tree {
  free, kept, none_left_out, refusal, run_check, tiny, tiny_reference, tiny_terms,
  with_passing_tree, with_policy,
}
import ./samples { commented }

test "a tree that's in order passes" with scenarios {
  with_passing_tree(() => {
    write_file("tree/LICENSE", free)
    write_file("tree/run", "#!/bin/sh\n# {free}\n")
    write_file("tree/README.md", "Hello")
    write_file("tree/logo.png", "PNG\0")
    write_file("tree/build/out.c", "")
    expect run_check() == CommandResult { stdout: "Files: 3 exact, 3 skipped.\n{none_left_out}" }
    expect run_check("--all").stdout == """
      LICENSE: exact: Free
      README.md: skipped: a document or data
      build: skipped: ignored by the policy
      logo.png: skipped: a binary file
      main.c: exact: Free
      run: exact: Free

      Files: 3 exact, 3 skipped.
      Left out of the notices: 0 holders, 0 libraries.

      """
  })
}

test "each kind of problem is reported" with scenarios {
  with_passing_tree(() => {
    write_file("tree/a.py", "# Copyright 2020 Acme.\n# Anyone may not copy file,\n# free of cost.")
    write_file("tree/b.c", "int b;")
    write_file("tree/c.c", "// {kept}")
    write_file("tree/d.c", "// Parses the options.")
    write_file("tree/e.c", "// Sole {kept}")
    expect run_check() == CommandResult {
      exit_code: 1,
      stdout: """
        a.py: altered: closest to Free
          line 2: added "not" after "2020 Acme. Anyone may"
          line 2: missing "this" after "Anyone may not copy"
          line 3: "cost" in place of "charge" after "copy file, free of"
        b.c: missing: no notice (expected Free)
        c.c: wrong license: Kept (expected Free)
        d.c: unrecognized: begins "Parses the options" (expected Free)
        e.c: altered: closest to Kept (expected Free)
          line 1: added "Sole" at the start

        Files: 1 exact, 2 altered, 1 with the wrong license, 1 unrecognized, 1 missing.
        Left out of the notices: 0 holders, 0 libraries.

        """,
    }
  })
}

test "a file's name can't forge a line of the report" with scenarios {
  with_passing_tree(() => {
    write_file("tree/a\nb.c", "")
    expect run_check().stdout.starts_with("a\u{fffd}b.c: missing")
  })
}

test "a mistake in what's supplied stops the check" with scenarios {
  with_passing_tree(() => {
    write_file("policy", "folder . = GPL")
    expect run_check() == refusal(`policy: line 1: no reference text is named "GPL"`)
    write_file("policy", "folder vendr = Free")
    expect run_check() == refusal("the policy has a rule for vendr/, which isn't a folder in tree")
    write_file("policy", "folder . = Free\nignore *.c")
    expect run_check() == refusal("tree: there are no source files to check")
    write_file("licenses/Bad", "---")
    expect run_check() == refusal("licenses/Bad: it has no words outside its blanks")
  })
}

fn free_by(holder: Str) -> Text { "// {free.replace("Acme", holder)}" }

test "holders and libraries that the notices leave out are reported" with scenarios {
  with_passing_tree(() => {
    write_file(
      "policy",
      """
        folder . = Free
        library zlib-1.3 = Free as zlib
        library pad = Free
        owner Acme
        """,
    )
    write_file("tree/zlib-1.3/a.c", free_by("Ann Lee"))
    write_file("tree/pad/a.c", free_by("Ann Lee.\n// Copyright 2021 Bo Roe"))
    write_file("tree/pad/b.c", free_by("BO ROE <bo@b.example>"))
    write_file("tree/pasted.c", free_by("Acme Rivals"))
    expect run_check() == CommandResult {
      exit_code: 1,
      stdout: """
        pad/: not in the notices: library "pad"
        pad/a.c:2: not in the notices: holder "Bo Roe" (and in 1 other file)
        pasted.c:1: not in the notices: holder "Acme Rivals"

        Files: 5 exact.
        Left out of the notices: 2 holders, 1 library.

        """,
    }

    write_file("notices", "zlib and pad, by Ann Lee, Bo\nRoe and Acme Rivals")
    expect run_check() == CommandResult { stdout: "Files: 5 exact.\n{none_left_out}" }
  })
}

test "the holder of an unrecognized header needs a credit too" with scenarios {
  with_passing_tree(() => {
    write_file("tree/a.c", "// (c) 2020 Cy Doe. Do whatever you like with it, and buy me a beer.")
    expect run_check().stdout.contains("a.c:1: not in the notices: holder \"Cy Doe\"\n")
  })
}

test "a library has to carry a notice, even if it has no source" with scenarios {
  with_passing_tree(() => {
    write_file("policy", "folder . = Free\nlibrary zlib = Free\nowner Acme")
    write_file("tree/zlib/libz.a", "\0")
    expect run_check() == CommandResult {
      exit_code: 1,
      stdout: """
        zlib/: missing: the library has no license file or source file

        Files: 1 exact, 1 skipped.
        Left out of the notices: 0 holders, 0 libraries. Libraries with no notice of their own: 1.

        """,
    }

    write_file("tree/zlib/COPYING", free)
    expect run_check().exit_code == 0
  })
}

test "a setting is passed over, whatever marks its line has" with scenarios {
  with_policy("folder . = Tiny", () => {
    write_file("tree/a.py", "# -*- coding: utf-8 -*- #\n{commented("#", tiny)}x = 1\n")
    write_file("tree/b.py", "#!/bin/python\n## -*- coding: utf-8 -*-\n{commented("##", tiny)}x = 1")
    write_file("tree/c.el", ";;; -*- lexical-binding: t -*-\n{commented(";;;", tiny)}(x)\n")
    write_file("tree/d.c", "/* -*- Mode: C -*-\n{commented(" *", tiny)} */\nint x;\n")
    write_file("tree/e.rb", "## encoding: utf-8\n{commented("##", tiny)}x = 1\n")
    expect run_check() == CommandResult { stdout: "Files: 5 exact.\n{none_left_out}" }
  })
}

test "the words after a setting belong to the header" with scenarios {
  with_policy("folder . = Tiny", () => {
    write_file("tree/a.py", "# -*- coding: utf-8 -*- not for resale\n{commented("#", tiny)}x = 1\n")
    altered = tiny.replace("and share", "and never share")
    write_file("tree/b.py", "# -*- coding: utf-8 -*- #\n{commented("#", altered)}x = 1\n")
    expect run_check() == CommandResult {
      exit_code: 1,
      stdout: """
        a.py: altered: closest to Tiny
          line 1: added "not for resale" at the start
        b.py: altered: closest to Tiny
          line 3: added "never" after "You may use and"

        Files: 2 altered.
        {none_left_out}
        """,
    }
  })
}

test "a title above the copyright line is shown" with scenarios {
  with_policy("folder . = Tiny", () => {
    write_file("tree/a.c", commented("//", "Internal Evaluation Build\n{tiny}"))
    write_file(
      "tree/b.c",
      commented("//", "Internal Evaluation Build\nCopyright 2019 Bo Roe\n{tiny}"),
    )
    expect run_check() == CommandResult {
      exit_code: 1,
      stdout: """
        a.c: altered: closest to Tiny
          line 1: added "Internal Evaluation Build" at the start
        b.c: altered: closest to Tiny
          line 1: added "Internal Evaluation Build" at the start
        b.c:2: not in the notices: holder "Bo Roe"

        Files: 2 altered.
        Left out of the notices: 1 holder, 0 libraries.

        """,
    }
  })
}

test "a long enough title makes a header unrecognized" with scenarios {
  with_policy("folder . = Tiny", () => {
    title = "Acme Widget Toolkit Internal Evaluation Build Third Edition"
    write_file("tree/a.c", commented("//", "{title}\n{tiny}"))
    write_file("tree/b.c", commented("//", "{title} Draft\n{tiny}"))
    expect run_check() == CommandResult {
      exit_code: 1,
      stdout: """
        a.c: altered: closest to Tiny
          line 1: added "{title}" at the start
        b.c: unrecognized: begins "{title}" (expected Tiny)

        Files: 1 altered, 1 unrecognized.
        {none_left_out}
        """,
    }
  })
}

test "a holder after a (c) with no year, or a rarer sign, needs a credit" with scenarios {
  with_policy("folder . = Tiny", () => {
    write_file("tree/a.c", "{commented("//", tiny)}\n// (c) Bo Roe <bo@roe.example>\n")
    write_file("tree/b.c", "// ⓒ 2020 Cy Doe\n\n{commented("//", tiny)}")
    write_file("tree/LICENSE", "Copyright (c) Project Jupyter. Do as you like.")
    result = run_check()
    expect result.exit_code == 1
    expect result.stdout.lines().filter(line => line.contains("not in the notices")) == [
      `LICENSE:1: not in the notices: holder "Project Jupyter"`,
      `a.c:5: not in the notices: holder "Bo Roe <bo@roe.example>"`,
      `b.c:1: not in the notices: holder "Cy Doe"`,
    ]
  })
}

test "other terms in a comment of their own are shown, if it has a legal word" with scenarios {
  with_policy("folder . = Tiny", () => {
    write_file("tree/a.js", "/** @license GPL-3.0 */\n{commented("//", tiny)}")
    write_file("tree/b.js", "{commented("//", tiny)}\n// UNLICENSED\n")
    write_file("tree/c.js", "{commented("//", tiny)}\n// Other licenses apply.\n")
    expect run_check() == CommandResult {
      exit_code: 1,
      stdout: """
        a.js: altered: closest to Tiny
          line 1: added "GPL-3.0" at the start
        b.js: altered: closest to Tiny
          line 5: added "UNLICENSED" after "kept in all copies"
        c.js: altered: closest to Tiny
          line 5: added "Other licenses apply" after "kept in all copies"

        Files: 3 altered.
        {none_left_out}
        """,
    }
  })
}

test "a holder who goes by an address isn't credited by the words around it" with scenarios {
  with_policy("folder . = Tiny", () => {
    write_file("notices", "zed, by Zed, Inc. and contributors")
    write_file("tree/LICENSE", tiny.replace("Ann Lee", "bo@roe.example and contributors"))
    write_file("tree/COPYING", tiny.replace("Ann Lee", "www.doe.example, Inc."))
    expect run_check() == CommandResult {
      exit_code: 1,
      stdout: """
        COPYING:1: not in the notices: holder "www.doe.example, Inc"
        LICENSE:1: not in the notices: holder "bo@roe.example and contributors"

        Files: 2 exact.
        Left out of the notices: 2 holders, 0 libraries.

        """,
    }
  })
}

test "a library isn't credited by another whose name has its own in it" with scenarios {
  with_policy("library serde = Tiny\nlibrary libc++ = Tiny\nlibrary pad = Tiny", () => {
    write_file("notices", "serde_json, libc and left\u{2011}pad, by Ann Lee")
    for library in ["serde", "libc++", "pad"] { write_file("tree/{library}/LICENSE", tiny) }
    expect run_check() == CommandResult {
      exit_code: 1,
      stdout: """
        serde/: not in the notices: library "serde"
        libc++/: not in the notices: library "libc++"
        pad/: not in the notices: library "pad"

        Files: 3 exact.
        Left out of the notices: 0 holders, 3 libraries.

        """,
    }
  })
}

test "a name is credited in a table that has no spaces" with scenarios {
  with_policy("folder . = Tiny", () => {
    write_file("notices", "|Holder|Contact|\n|Ann Lee|ann@a.example|")
    write_file("tree/LICENSE", tiny)
    expect run_check() == CommandResult { stdout: "Files: 1 exact.\n{none_left_out}" }
  })
}

test "a library's files count as its own, even in a folder that has another rule" with scenarios {
  with_passing_tree(() => {
    write_file("policy", "folder . = Free\nlibrary zlib = Kept\nfolder zlib/src = Free\nowner Acme")
    write_file("tree/zlib/src/a.c", "// {free}")
    expect run_check() == CommandResult { stdout: "Files: 2 exact.\n{none_left_out}" }

    // Those of another library inside it don't.
    write_file("policy", "folder . = Free\nlibrary zlib = Kept\nlibrary zlib/src = Free as zlib")
    expect run_check().stdout.starts_with("zlib/: missing: the library has no license file")
  })
}

test "a notice is found in Pascal's braces, and in other languages' block comments" with scenarios {
  with_policy("folder . = Tiny", () => {
    write_file("tree/a.pas", "\{\n{tiny}}\n\{$mode objfpc}\nunit a;")
    write_file("tree/a.nim", "#[\n{tiny}]#\necho 1")
    write_file("tree/a.cmake", "#[====[\n{tiny}]====]\nproject(a)")
    write_file("tree/a.py", "r\"\"\"\n{tiny}\"\"\"\nx = 1")
    write_file("tree/a.hs", "\{-# LANGUAGE GADTs #-}\n\{-\n{tiny}-}\nmodule A")
    expect run_check() == CommandResult { stdout: "Files: 5 exact.\n{none_left_out}" }
  })
}

test "a longer license doesn't pass as a shorter one, if its last clause is a comment of its own"
    with scenarios {
  with_policy("folder . = Tiny", () => {
    clause = "Our name may not appear in advertising."
    write_file("licenses/TinyPlus.txt", "{tiny_reference}{clause}\n")
    write_file("policy", "folder . = Tiny\nfolder both = Tiny, TinyPlus\n")
    notice = commented("//", tiny)
    write_file("tree/a.c", "{notice}\n// {clause}\nint x;\n")
    write_file("tree/b.c", "{notice}\n// Parses the options.\nint x;\n")
    write_file("tree/both/c.c", "{notice}/* {clause}\n*/\nint x;\n")
    write_file("tree/d.c", "{notice}\n// {clause}\n\n// Parses the options.\nint x;\n")
    expect run_check("--all") == CommandResult {
      exit_code: 1,
      stdout: """
        a.c: wrong license: TinyPlus (expected Tiny)
        b.c: exact: Tiny
        both/c.c: exact: TinyPlus
        d.c: wrong license: TinyPlus (expected Tiny)

        Files: 2 exact, 2 with the wrong license.
        {none_left_out}
        """,
    }
  })
}

test "a library isn't credited by the longer name of another in the policy" with scenarios {
  with_policy("folder . = Tiny", () => {
    write_file(
      "policy",
      """
        library v/lodash = Tiny
        library v/lodash.merge = Tiny
        library v/pad = Tiny
        library v/tools = Tiny as Pad Tools
        """,
    )
    for library in ["lodash", "lodash.merge", "pad", "tools"] {
      write_file("tree/v/{library}/LICENSE", tiny)
    }

    write_file("notices", "lodash.merge 4.6.2 and Pad Tools, by Ann Lee\n")
    expect run_check() == CommandResult {
      exit_code: 1,
      stdout: """
        v/lodash/: not in the notices: library "lodash"
        v/pad/: not in the notices: library "pad"

        Files: 4 exact.
        Left out of the notices: 0 holders, 2 libraries.

        """,
    }

    write_file("notices", "lodash.merge 4.6.2\nlodash 4.17.21\nPad Tools\npad.js\nAll by Ann Lee\n")
    expect run_check() == CommandResult { stdout: "Files: 4 exact.\n{none_left_out}" }
  })
}

test "a name that a reference writes out ends before that reference's next line" with scenarios {
  with_policy("folder . = Tiny", () => {
    terms = "Unauthorized copying of this file is strictly prohibited."
    write_file("licenses/Own.txt", "Copyright \{year} Acme\n{terms}\n")
    write_file("policy", "folder . = Own\nowner Acme\n")
    write_file("tree/a.c", "// Copyright 2020 Acme\n// {terms}\nint x;\n")
    write_file("tree/b.c", "// Copyright 2020 Acme {terms}\nint x;\n")
    write_file("tree/c.c", "// Copyright 2020 Acme\n// {terms.replace("strictly ", "")}\nint x;\n")
    write_file("tree/d.c", "// Copyright 2020 Acme\n// Labs {terms}\nint x;\n")
    expect run_check("--all") == CommandResult {
      exit_code: 1,
      stdout: """
        a.c: exact: Own
        b.c: exact: Own
        c.c: altered: closest to Own
          line 2: missing "strictly" after "of this file is"
        d.c: altered: closest to Own
          line 2: added "Labs" after "Copyright 2020 Acme"
        d.c:1: not in the notices: holder "Acme Labs"

        Files: 2 exact, 2 altered.
        Left out of the notices: 1 holder, 0 libraries.

        """,
    }
  })
}

test "a copyright line with a lone by is altered" with scenarios {
  with_policy("folder . = Tiny", () => {
    write_file("tree/a.c", commented("//", tiny.replace("Ann Lee", "by")))
    write_file("tree/b.c", commented("//", tiny.replace("Ann Lee", "by Ann Lee")))
    write_file("tree/c.c", commented("//", tiny.replace("Ann Lee", "by\nAnn Lee")))
    expect run_check("--all") == CommandResult {
      exit_code: 1,
      stdout: """
        a.c: altered: closest to Tiny
          line 1: "by" in place of "\{holder}" after "Copyright 2020"
        b.c: exact: Tiny
        c.c: exact: Tiny

        Files: 2 exact, 1 altered.
        {none_left_out}
        """,
    }
  })
}

test "a name with no sign is no holder, and an e-mail address is no credit" with scenarios {
  with_policy("folder . = Tiny", () => {
    write_file("notices", "Ann Lee <ann@globex.example>\n")
    write_file("tree/a.c", "{commented("//", tiny)}\n// Written by Bo Roe\nint x;\n")
    write_file("tree/b.c", commented("//", tiny.replace("Ann Lee", "Globex")))
    expect run_check() == CommandResult {
      exit_code: 1,
      stdout: """
        b.c:1: not in the notices: holder "Globex"

        Files: 2 exact.
        Left out of the notices: 1 holder, 0 libraries.

        """,
    }
  })
}

test "a name that no blank takes needs a reference that writes it out" with scenarios {
  with_policy("folder . = Tiny", () => {
    name = each("Evan You", "Contributors to the X Project")
    write_file("notices", name)
    write_file("tree/LICENSE", tiny.replace("Ann Lee", name))
    expect run_check().stdout.starts_with("LICENSE: altered: closest to Tiny\n")

    write_file("licenses/Own.txt", "Copyright \{year} {name}\n{tiny_terms}")
    write_file("policy", "folder . = Own")
    expect run_check() == CommandResult { stdout: "Files: 1 exact.\n{none_left_out}" }
  })
}

test "\"Copyright Header\" is a copyright line, and a dash on a line's last word is a hyphen"
    with scenarios {
  with_policy("folder . = Tiny", () => {
    write_file("tree/a.c", commented("//", "Copyright Header\n{tiny}"))
    write_file("tree/b.c", commented("//", tiny.replace("Ann Lee", "Bo-\njun")))
    expect run_check() == CommandResult {
      exit_code: 1,
      stdout: """
        a.c: altered: closest to Tiny
          line 1: missing "\{year}" after "Copyright"
        a.c:1: not in the notices: holder "Header"
        b.c:1: not in the notices: holder "Bo-jun"

        Files: 1 exact, 1 altered.
        Left out of the notices: 2 holders, 0 libraries.

        """,
    }
  })
}

test "a mention of the GPL is shown beside a notice, and keeps a file from being covered"
    with scenarios {
  with_policy("folder . = Tiny\nlibrary pad = Tiny\naccept pad = no notice\n", () => {
    write_file("notices", "pad, by Ann Lee\n")
    write_file("tree/a.c", "{commented("//", tiny)}\n// Or under the GPL.\nint x;\n")
    write_file("tree/pad/LICENSE", tiny)
    write_file("tree/pad/a.c", "// Released under the GNU GPL v3.\nint x;\n")
    write_file("tree/pad/b.c", "// Released under the lgplv3\nint x;\n")
    write_file("tree/pad/c.c", "// Built with GNU make\nint x;\n")
    expect run_check("--all") == CommandResult {
      exit_code: 1,
      stdout: """
        a.c: altered: closest to Tiny
          line 5: added "Or under the GPL" after "kept in all copies"
        pad/LICENSE: exact: Tiny
        pad/a.c: unrecognized: begins "Released under the GNU GPL v3" (expected Tiny)
        pad/b.c: unrecognized: begins "Released under the lgplv3" (expected Tiny)
        pad/c.c: covered: by pad/LICENSE

        Files: 1 exact, 1 covered, 1 altered, 2 unrecognized.
        {none_left_out}
        """,
    }
  })
}

test "GPLv2 doesn't pass as GPLv2+" with scenarios {
  with_policy("folder . = Later\n", () => {
    for (license, version) in [("Later", "GPLv2+"), ("Only", "GPLv2")] {
      terms = "Licensed under the {version}, see COPYING."
      write_file("licenses/{license}.txt", "Copyright \{year} \{holder}\n{terms}\n")
      write_file(
        "tree/{license.lower_ascii()}.c",
        "// Copyright 2020 Ann Lee.\n// {terms}\nint x;\n",
      )
    }

    expect run_check("--all") == CommandResult {
      exit_code: 1,
      stdout: """
        later.c: exact: Later
        only.c: wrong license: Only (expected Later)

        Files: 1 exact, 1 with the wrong license.
        {none_left_out}
        """,
    }
  })
}
