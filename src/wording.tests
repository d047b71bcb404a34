// These tests run the real main, to see which words of a header decide its verdict.
import server/scenarios { CommandResult, write_file }
import ./sample_tree { none_left_out, notice, run_check, tiny, tiny_reference, with_policy }
import ./samples { commented }

test "a notice is found in Pascal's braces, and in other languages' block comments" with scenarios {
  with_policy("folder . = Tiny", () => {
    write_file("tree/a.pas", "\{\n{tiny}}\n\{$mode objfpc}\nunit a;")
    write_file("tree/a.nim", "#[\n{tiny}]#\necho 1")
    write_file("tree/a.cmake", "#[====[\n{tiny}]====]\nproject(a)")
    write_file("tree/a.py", "r\"\"\"\n{tiny}\"\"\"\nx = 1")
    write_file("tree/a.hs", "\{-# LANGUAGE GADTs #-}\n\{-\n{tiny}-}\nmodule A")
    expect run_check() == CommandResult { stdout: "Files: 5 exact.\n{none_left_out}" }
  })
}

test "a preamble or an @license tag may come ahead of the notice" with scenarios {
  with_policy("folder . = Tiny", () => {
    write_file("tree/a.bat", "@echo off\n{commented("REM", notice())}exit\n")
    write_file("tree/b.php", "<?php\n{commented("#", notice())}echo 1;\n")
    altered = notice().replace(" all ", " some ")
    write_file("tree/c.xml", "<?xml version=\"1.0\"?>\n<!--\n{altered}-->\n<a/>\n")
    write_file("tree/d.js", "/** @license\n{commented(" *", notice())} */\nlet x;\n")
    write_file("tree/e.js", "/** @license Zeta */\n\n{commented("//", notice())}int x;\n")
    expect run_check() == CommandResult {
      exit_code: 1,
      stdout: """
        c.xml: altered: closest to Tiny
          line 5: "some" in place of "all" after "notice is kept in"
        e.js: altered: closest to Tiny
          line 1: added "Zeta" at the start

        Files: 3 exact, 2 altered.
        {none_left_out}
        """,
    }
  })
}

test "a setting is passed over, whatever marks its line has" with scenarios {
  with_policy("folder . = Tiny", () => {
    write_file("tree/a.py", "# -*- coding: utf-8 -*- #\n{commented("#", tiny)}x = 1\n")
    write_file("tree/b.py", "#!/bin/python\n## -*- coding: utf-8 -*-\n{commented("##", tiny)}x = 1")
    write_file("tree/c.el", ";;; -*- lexical-binding: t -*-\n{commented(";;;", tiny)}(x)\n")
    write_file("tree/d.c", "/* -*- Mode: C -*-\n{commented(" *", tiny)} */\nint x;\n")
    write_file("tree/e.rb", "## encoding: utf-8\n{commented("##", tiny)}x = 1\n")
    expect run_check() == CommandResult { stdout: "Files: 5 exact.\n{none_left_out}" }
  })
}

test "the words after a setting belong to the header" with scenarios {
  with_policy("folder . = Tiny", () => {
    write_file("tree/a.py", "# -*- coding: utf-8 -*- not for resale\n{commented("#", tiny)}x = 1\n")
    altered = tiny.replace("and share", "and never share")
    write_file("tree/b.py", "# -*- coding: utf-8 -*- #\n{commented("#", altered)}x = 1\n")
    expect run_check() == CommandResult {
      exit_code: 1,
      stdout: """
        a.py: altered: closest to Tiny
          line 1: added "not for resale" at the start
        b.py: altered: closest to Tiny
          line 3: added "never" after "You may use and"

        Files: 2 altered.
        {none_left_out}
        """,
    }
  })
}

test "a title above the copyright line is shown" with scenarios {
  with_policy("folder . = Tiny", () => {
    write_file("tree/a.c", commented("//", "Internal Evaluation Build\n{tiny}"))
    write_file(
      "tree/b.c",
      commented("//", "Internal Evaluation Build\nCopyright 2019 Bo Roe\n{tiny}"),
    )
    expect run_check() == CommandResult {
      exit_code: 1,
      stdout: """
        a.c: altered: closest to Tiny
          line 1: added "Internal Evaluation Build" at the start
        b.c: altered: closest to Tiny
          line 1: added "Internal Evaluation Build" at the start
        b.c:2: not in the notices: holder "Bo Roe"

        Files: 2 altered.
        Left out of the notices: 1 holder, 0 libraries.

        """,
    }
  })
}

test "a long enough title makes a header unrecognized" with scenarios {
  with_policy("folder . = Tiny", () => {
    title = "Acme Widget Toolkit Internal Evaluation Build Third Edition"
    write_file("tree/a.c", commented("//", "{title}\n{tiny}"))
    write_file("tree/b.c", commented("//", "{title} Draft\n{tiny}"))
    expect run_check() == CommandResult {
      exit_code: 1,
      stdout: """
        a.c: altered: closest to Tiny
          line 1: added "{title}" at the start
        b.c: unrecognized: begins "{title}" (expected Tiny)

        Files: 1 altered, 1 unrecognized.
        {none_left_out}
        """,
    }
  })
}

test "\"Copyright Header\" is a copyright line, and a dash on a line's last word is a hyphen"
    with scenarios {
  with_policy("folder . = Tiny", () => {
    write_file("tree/a.c", commented("//", "Copyright Header\n{tiny}"))
    write_file("tree/b.c", commented("//", tiny.replace("Ann Lee", "Bo-\njun")))
    expect run_check() == CommandResult {
      exit_code: 1,
      stdout: """
        a.c: altered: closest to Tiny
          line 1: missing "\{year}" after "Copyright"
        a.c:1: not in the notices: holder "Header"
        b.c:1: not in the notices: holder "Bo-jun"

        Files: 1 exact, 1 altered.
        Left out of the notices: 2 holders, 0 libraries.

        """,
    }
  })
}

test "a copyright line with a lone by is altered" with scenarios {
  with_policy("folder . = Tiny", () => {
    write_file("tree/a.c", commented("//", tiny.replace("Ann Lee", "by")))
    write_file("tree/b.c", commented("//", tiny.replace("Ann Lee", "by Ann Lee")))
    write_file("tree/c.c", commented("//", tiny.replace("Ann Lee", "by\nAnn Lee")))
    expect run_check("--all") == CommandResult {
      exit_code: 1,
      stdout: """
        a.c: altered: closest to Tiny
          line 1: "by" in place of "\{holder}" after "Copyright 2020"
        b.c: exact: Tiny
        c.c: exact: Tiny

        Files: 2 exact, 1 altered.
        {none_left_out}
        """,
    }
  })
}

test "other terms in a comment of their own are shown, if it has a legal word" with scenarios {
  with_policy("folder . = Tiny", () => {
    write_file("tree/a.js", "/** @license GPL-3.0 */\n{commented("//", tiny)}")
    write_file("tree/b.js", "{commented("//", tiny)}\n// UNLICENSED\n")
    write_file("tree/c.js", "{commented("//", tiny)}\n// Other licenses apply.\n")
    expect run_check() == CommandResult {
      exit_code: 1,
      stdout: """
        a.js: altered: closest to Tiny
          line 1: added "GPL-3.0" at the start
        b.js: altered: closest to Tiny
          line 5: added "UNLICENSED" after "kept in all copies"
        c.js: altered: closest to Tiny
          line 5: added "Other licenses apply" after "kept in all copies"

        Files: 3 altered.
        {none_left_out}
        """,
    }
  })
}

test "a mention of the GPL is shown beside a notice, and keeps a file from being covered"
    with scenarios {
  with_policy("folder . = Tiny\nlibrary pad = Tiny\naccept pad = no notice\n", () => {
    write_file("notices", "pad, by Ann Lee\n")
    write_file("tree/a.c", "{commented("//", tiny)}\n// Or under the GPL.\nint x;\n")
    write_file("tree/pad/LICENSE", tiny)
    write_file("tree/pad/a.c", "// Released under the GNU GPL v3.\nint x;\n")
    write_file("tree/pad/b.c", "// Released under the lgplv3\nint x;\n")
    write_file("tree/pad/c.c", "// Built with GNU make\nint x;\n")
    expect run_check("--all") == CommandResult {
      exit_code: 1,
      stdout: """
        a.c: altered: closest to Tiny
          line 5: added "Or under the GPL" after "kept in all copies"
        pad/LICENSE: exact: Tiny
        pad/a.c: unrecognized: begins "Released under the GNU GPL v3" (expected Tiny)
        pad/b.c: unrecognized: begins "Released under the lgplv3" (expected Tiny)
        pad/c.c: covered: by pad/LICENSE

        Files: 1 exact, 1 covered, 1 altered, 2 unrecognized.
        {none_left_out}
        """,
    }
  })
}

test "GPLv2 doesn't pass as GPLv2+" with scenarios {
  with_policy("folder . = Later\n", () => {
    for (license, version) in [("Later", "GPLv2+"), ("Only", "GPLv2")] {
      terms = "Licensed under the {version}, see COPYING."
      write_file("licenses/{license}.txt", "Copyright \{year} \{holder}\n{terms}\n")
      write_file(
        "tree/{license.lower_ascii()}.c",
        "// Copyright 2020 Ann Lee.\n// {terms}\nint x;\n",
      )
    }

    expect run_check("--all") == CommandResult {
      exit_code: 1,
      stdout: """
        later.c: exact: Later
        only.c: wrong license: Only (expected Later)

        Files: 1 exact, 1 with the wrong license.
        {none_left_out}
        """,
    }
  })
}

test "a longer license doesn't pass as a shorter one, if its last clause is a comment of its own"
    with scenarios {
  with_policy("folder . = Tiny", () => {
    clause = "Our name may not appear in advertising."
    write_file("licenses/TinyPlus.txt", "{tiny_reference}{clause}\n")
    write_file("policy", "folder . = Tiny\nfolder both = Tiny, TinyPlus\n")
    shorter = commented("//", tiny)
    write_file("tree/a.c", "{shorter}\n// {clause}\nint x;\n")
    write_file("tree/b.c", "{shorter}\n// Parses the options.\nint x;\n")
    write_file("tree/both/c.c", "{shorter}/* {clause}\n*/\nint x;\n")
    write_file("tree/d.c", "{shorter}\n// {clause}\n\n// Parses the options.\nint x;\n")
    expect run_check("--all") == CommandResult {
      exit_code: 1,
      stdout: """
        a.c: wrong license: TinyPlus (expected Tiny)
        b.c: exact: Tiny
        both/c.c: exact: TinyPlus
        d.c: wrong license: TinyPlus (expected Tiny)

        Files: 2 exact, 2 with the wrong license.
        {none_left_out}
        """,
    }
  })
}
