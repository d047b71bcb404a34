// These tests run the real main on a simulated machine.
import server/scenarios { CommandResult, write_file }
import ./sample_tree { none_left_out, notice, run_check, with_policy, write_source }

const reserved = `added "All Rights Reserved" after "{holder}"`

test "a file passes if all of its changes are accepted" with scenarios {
  policy = """
    folder . = Tiny
    accept . = Tiny: added "all rights reserved." after "\{holder}"
    accept d.c = Tiny: "retained" in place of "kept" after "notice is"
    """
  with_policy(policy, () => {
    write_file("notices", "Ann Lee and Bo Roe")
    write_source("a.c", notice("Ann Lee. All Rights Reserved"))
    write_file(
      "tree/b.py",
      """
        # Copyright 1999-2004 Bo Roe. All rights
        # reserved. You may use and share this file, provided that this
        # notice is kept in all copies.
        x = 1
        """,
    )
    write_source("c.c", notice())
    write_source("d.c", notice("Ann Lee. All Rights Reserved").replace("kept", "retained"))
    totals = "Files: 1 exact, 3 accepted.\n{none_left_out}"
    expect run_check() == CommandResult { stdout: totals }
    expect run_check("--all") == CommandResult {
      stdout: """
        a.c: accepted: Tiny
          line 1: added "All Rights Reserved" after "Copyright 2020 Ann Lee" (accepted)
        b.py: accepted: Tiny
          line 1: added "All rights reserved" after "1999-2004 Bo Roe" (accepted)
        c.c: exact: Tiny
        d.c: accepted: Tiny
          line 1: added "All Rights Reserved" after "Copyright 2020 Ann Lee" (accepted)
          line 3: "retained" in place of "kept" after "that this notice is" (accepted)

        {totals}
        """,
    }
  })
}

test "an entry matches one whole change, at its own place and in its own path" with scenarios {
  with_policy("folder . = Tiny\naccept src = Tiny: missing \"this\" after \"share\"", () => {
    shorter = notice().replace("this file", "file")
    write_source("src/a.c", shorter)
    write_source("src/b.c", notice().replace("this notice", "notice"))
    write_source("src/c.c", shorter.replace("all copies", "some copies"))
    write_source("src/d.c", notice().replace(" this file", ""))
    write_source("src2/e.c", shorter)
    expect run_check() == CommandResult {
      exit_code: 1,
      stdout: """
        src/b.c: altered: closest to Tiny
          line 2: missing "this" after "this file, provided that"
        src/c.c: altered: closest to Tiny
          line 2: missing "this" after "may use and share" (accepted)
          line 3: "some" in place of "all" after "notice is kept in"
        src/d.c: altered: closest to Tiny
          line 2: missing "this file" after "may use and share"
        src2/e.c: altered: closest to Tiny
          line 2: missing "this" after "may use and share"

        Files: 1 accepted, 4 altered.
        {none_left_out}
        """,
    }
  })
}

test "an entry excuses neither an unexpected license nor a holder, and may be unused"
    with scenarios {
  policy = """
    folder . = Tiny
    # Reviewed in January.
    accept . = Tiny: {reserved}
    accept . = Other: {reserved}
    accept gone = Tiny: missing "\{year}" after "Copyright"
    """
  with_policy(policy, () => {
    write_source("a.c", notice("Bo Roe. All Rights Reserved"))
    write_source("b.c", notice("Ann Lee. All Rights Reserved", sample_tree.other_terms))
    expect run_check("--all") == CommandResult {
      exit_code: 1,
      stdout: """
        a.c: accepted: Tiny
          line 1: added "All Rights Reserved" after "Copyright 2020 Bo Roe" (accepted)
        b.c: altered: closest to Other (expected Tiny)
          line 1: added "All Rights Reserved" after "Copyright 2020 Ann Lee"
        a.c:1: not in the notices: holder "Bo Roe"
        policy line 4: unused
        policy line 5: unused

        Files: 1 accepted, 1 altered.
        Left out of the notices: 1 holder, 0 libraries.

        """,
    }
  })
}

test "entries that overlap are all used, and an unused one leaves the exit code alone"
    with scenarios {
  entries = [".", "a.c", "b.c", "a.c"].map(path => "accept {path} = Tiny: {reserved}\n")
  with_policy("folder . = Tiny\n{entries.join("")}", () => {
    write_source("a.c", notice("Ann Lee. All Rights Reserved"))
    write_source("b.c", notice())
    expect run_check() == CommandResult {
      stdout: "policy line 4: unused\n\nFiles: 1 exact, 1 accepted.\n{none_left_out}",
    }
  })
}

test "an entry whose words the reference doesn't have there stops the check" with scenarios {
  with_policy("folder . = Tiny\n\naccept . = Tiny: missing \"notice\" after \"share this\"", () => {
    write_source("a.c", notice())
    expect run_check() == CommandResult {
      exit_code: 2,
      stderr: "noticecheck: policy: line 3: Tiny doesn't have the missing words at that place\n",
    }
  })
}

// Changes that come right before the holder's blank, and the holder whom each header names.
table Lead    | line: Str                                     | change: Str                                  | holder: Str {
  remark      | "Copyright 2020. All rights reserved. Cy Doe" | `added "All rights reserved" after "{year}"` | "Cy Doe"
  no_year     | "Copyright Cy Doe"                            | `missing "{year}" after "Copyright"`         | "Cy Doe"
  lower_case  | "Copyright cy doe"                            | `missing "{year}" after "Copyright"`         | "cy doe"
  odd_name    | "Copyright 2020 No Starch Press"              | `added "No" after "{year}"`                  | "No Starch Press"
  sample      | `Copyright {yyyy} {name}`                     | `missing "{year}" after "Copyright"`         | ""
  description | "String Padding"                              | `missing "Copyright {year}" at the start`    | ""
}

test "an accepted change doesn't hide the holder who comes after it" with scenarios {
  lead = each(Lead.all)
  with_policy("folder . = Tiny\naccept . = Tiny: {lead.change}", () => {
    write_source("a.c", "{lead.line}\n{sample_tree.tiny_terms}")
    expect run_check()
      == if lead.holder.is_empty() {
        CommandResult { stdout: "Files: 1 accepted.\n{none_left_out}" }
      } else {
        CommandResult {
          exit_code: 1,
          stdout: """
            a.c:1: not in the notices: holder "{lead.holder}"

            Files: 1 accepted.
            Left out of the notices: 1 holder, 0 libraries.

            """,
        }
      }
  })
}

test "a library's license file covers its bare files, and no others" with scenarios {
  policy = """
    folder . = Tiny
    library vendor/pad = Tiny
    library vendor/pad/ring = Tiny
    accept . = no notice
    accept vendor = Tiny: added "Tiny License" at the start
    """
  with_policy(policy, () => {
    write_file("notices", "pad and ring, by Ann Lee and Bo Roe")
    write_source("main.c", "")
    write_file("tree/vendor/pad/LICENSE", "Tiny License\n\n{notice()}")
    write_source("vendor/pad/a.c", "")
    write_source("vendor/pad/lib/b.c", "Pads a string.")
    write_source("vendor/pad/lib/c.c", "Not for commercial use.")
    write_source("vendor/pad/lib/d.c", "© 2021 Bo Roe")
    write_source("vendor/pad/ring/e.c", "")
    expect run_check("--all") == CommandResult {
      exit_code: 1,
      stdout: """
        main.c: missing: no notice (expected Tiny)
        vendor/pad/LICENSE: accepted: Tiny
          line 1: added "Tiny License" at the start (accepted)
        vendor/pad/a.c: covered: by vendor/pad/LICENSE
        vendor/pad/lib/b.c: covered: by vendor/pad/LICENSE
        vendor/pad/lib/c.c: unrecognized: begins "Not for commercial use" (expected Tiny)
        vendor/pad/lib/d.c: unrecognized: begins "© 2021 Bo Roe" (expected Tiny)
        vendor/pad/ring/e.c: missing: no notice (expected Tiny)

        Files: 1 accepted, 2 covered, 2 unrecognized, 2 missing.
        {none_left_out}
        """,
    }
  })
}

test "a file is only covered if its deepest rule is a library's whose license files all pass"
    with scenarios {
  policy = """
    library pad = Tiny
    library ring = Tiny
    folder ring/extra = Other
    accept pad = no notice
    accept ring = no notice
    """
  with_policy(policy, () => {
    write_file("tree/pad/COPYING", notice(terms: sample_tree.other_terms))
    for path in ["pad/LICENSE", "ring/COPYING", "ring/LICENSE"] {
      write_file("tree/{path}", notice())
    }

    write_source("pad/a.c", "")
    write_file("tree/ring/b.c", "")
    write_source("ring/extra/c.c", "")
    expect run_check("--all") == CommandResult {
      exit_code: 1,
      stdout: """
        pad/COPYING: wrong license: Other (expected Tiny)
        pad/LICENSE: exact: Tiny
        pad/a.c: missing: no notice (expected Tiny)
        ring/COPYING: exact: Tiny
        ring/LICENSE: exact: Tiny
        ring/b.c: covered: by ring/COPYING
        ring/extra/c.c: missing: no notice (expected Other)
        policy line 4: unused

        Files: 3 exact, 1 covered, 1 with the wrong license, 2 missing.
        {none_left_out}
        """,
    }
  })
}

const whole_library = "library . = Tiny as pad\naccept . = no notice\nignore COPYING.old\n"

test "a header with a legal word, a sign or a holder in any comment isn't covered" with scenarios {
  comment =
    each("// UNLICENSED", "// © 2021", "/** @license Zeta */", "// FileCopyrightText: Ann Lee")
  with_policy(whole_library, () => {
    write_file("tree/LICENSE", notice())
    write_file("tree/a.c", "// Pads a string.\n\n{comment}\nint x;")
    expect run_check().stdout.starts_with("a.c: unrecognized")
  })
}

test "a license file is never covered, and only counts if it's checked and directly in the folder"
    with scenarios {
  with_policy(whole_library, () => {
    write_source("a.c", "")
    write_file("tree/COPYING.old", notice())
    write_file("tree/LICENSES/Tiny.txt", notice())
    expect run_check().stdout.starts_with("a.c: missing")

    write_file("tree/LICENSE", notice())
    write_file("tree/LICENSE.pyc", "\0")
    write_file("tree/LICENSES/.gitkeep", "")
    expect run_check() == CommandResult {
      exit_code: 1,
      stdout: """
        LICENSES/.gitkeep: missing: no notice (expected Tiny)

        Files: 2 exact, 1 covered, 1 missing, 2 skipped.
        {none_left_out}
        """,
    }
  })
}

test "no file is covered if any one call to the disk for its library's license fails"
    with scenarios {
  with_policy(whole_library, () => {
    write_source("a.c", "")
    for name in ["COPYING", "LICENSE"] { write_file("tree/{name}", notice()) }
    (result, has_failed) = sample_tree.run_with_each_call_failing("--all")
    expect result.exit_code == if has_failed { 2 } else { 0 }
    expect result.stdout.contains("a.c: covered: by COPYING") == not has_failed
  })
}
