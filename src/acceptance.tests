// These tests run the real main on a simulated machine.
import server/scenarios { CommandResult, write_file }
import ./sample_tree { none_left_out, notice, run_check, with_policy, write_source }

const reserved = `added "All Rights Reserved" after "{holder}"`

test "a file passes if all of its changes are accepted" with scenarios {
  policy = """
    folder . = Tiny
    accept . = Tiny: added "all rights reserved." after "\{holder}"
    accept d.c = Tiny: "retained" in place of "kept" after "notice is"
    """
  with_policy(policy, () => {
    write_source("a.c", notice("Ann Lee. All Rights Reserved"))
    write_file(
      "tree/b.py",
      """
        # Copyright 1999-2004 Bo Roe. All rights
        # reserved. You may use and share this file, provided that this
        # notice is kept in all copies.
        x = 1
        """,
    )
    write_source("c.c", notice())
    write_source("d.c", notice("Ann Lee. All Rights Reserved").replace("kept", "retained"))
    totals = "Files: 1 exact, 3 accepted.\n{none_left_out}"
    expect run_check() == CommandResult { stdout: totals }
    expect run_check("--all") == CommandResult {
      stdout: """
        a.c: accepted: Tiny
          line 1: added "All Rights Reserved" after "Copyright 2020 Ann Lee" (accepted)
        b.py: accepted: Tiny
          line 1: added "All rights reserved" after "1999-2004 Bo Roe" (accepted)
        c.c: exact: Tiny
        d.c: accepted: Tiny
          line 1: added "All Rights Reserved" after "Copyright 2020 Ann Lee" (accepted)
          line 3: "retained" in place of "kept" after "that this notice is" (accepted)

        {totals}
        """,
    }
  })
}

test "an entry matches one whole change, at its own place and in its own path" with scenarios {
  with_policy("folder . = Tiny\naccept src = Tiny: missing \"this\" after \"share\"", () => {
    shorter = notice().replace("this file", "file")
    write_source("src/a.c", shorter)
    write_source("src/b.c", notice().replace("this notice", "notice"))
    write_source("src/c.c", shorter.replace("all copies", "some copies"))
    write_source("src/d.c", notice().replace(" this file", ""))
    write_source("src2/e.c", shorter)
    expect run_check() == CommandResult {
      exit_code: 1,
      stdout: """
        src/b.c: altered: closest to Tiny
          line 2: missing "this" after "this file, provided that"
        src/c.c: altered: closest to Tiny
          line 2: missing "this" after "may use and share" (accepted)
          line 3: "some" in place of "all" after "notice is kept in"
        src/d.c: altered: closest to Tiny
          line 2: missing "this file" after "may use and share"
        src2/e.c: altered: closest to Tiny
          line 2: missing "this" after "may use and share"

        Files: 1 accepted, 4 altered.
        {none_left_out}
        """,
    }
  })
}

test "an entry excuses neither an unexpected license nor a holder, and may be unused"
    with scenarios {
  policy = """
    folder . = Tiny
    # Reviewed in January.
    accept . = Tiny: {reserved}
    accept . = Other: {reserved}
    accept gone = Tiny: missing "\{year}" after "Copyright"
    """
  with_policy(policy, () => {
    write_file("notices", "Ann Lee\n")
    write_source("a.c", notice("Bo Roe. All Rights Reserved"))
    write_source("b.c", notice("Ann Lee. All Rights Reserved", sample_tree.other_terms))
    expect run_check("--all") == CommandResult {
      exit_code: 1,
      stdout: """
        a.c: accepted: Tiny
          line 1: added "All Rights Reserved" after "Copyright 2020 Bo Roe" (accepted)
        b.c: altered: closest to Other (expected Tiny)
          line 1: added "All Rights Reserved" after "Copyright 2020 Ann Lee"
        a.c:1: not in the notices: holder "Bo Roe"
        policy line 4: unused
        policy line 5: unused

        Files: 1 accepted, 1 altered.
        Left out of the notices: 1 holder, 0 libraries.

        """,
    }
  })
}

test "entries that overlap are all used, and an unused one leaves the exit code alone"
    with scenarios {
  entries = [".", "a.c", "b.c", "a.c"].map(path => "accept {path} = Tiny: {reserved}\n")
  with_policy("folder . = Tiny\n{entries.join("")}", () => {
    write_source("a.c", notice("Ann Lee. All Rights Reserved"))
    write_source("b.c", notice())
    expect run_check() == CommandResult {
      stdout: "policy line 4: unused\n\nFiles: 1 exact, 1 accepted.\n{none_left_out}",
    }
  })
}

test "an entry whose words the reference doesn't have there stops the check" with scenarios {
  with_policy("folder . = Tiny\n\naccept . = Tiny: missing \"notice\" after \"share this\"", () => {
    write_source("a.c", notice())
    expect run_check() == CommandResult {
      exit_code: 2,
      stderr: "noticecheck: policy: line 3: Tiny doesn't have the missing words at that place\n",
    }
  })
}

// Changes that come right before the holder's blank, and the holder whom each header names.
table Lead    | line: Str                                     | change: Str                                  | holder: Str {
  remark      | "Copyright 2020. All rights reserved. Cy Doe" | `added "All rights reserved" after "{year}"` | "Cy Doe"
  no_year     | "Copyright Cy Doe"                            | `missing "{year}" after "Copyright"`         | "Cy Doe"
  lower_case  | "Copyright cy doe"                            | `missing "{year}" after "Copyright"`         | "cy doe"
  odd_name    | "Copyright 2020 No Starch Press"              | `added "No" after "{year}"`                  | "No Starch Press"
  sample      | `Copyright {yyyy} {name}`                     | `missing "{year}" after "Copyright"`         | ""
  description | "String Padding"                              | `missing "Copyright {year}" at the start`    | ""
}

test "an accepted change doesn't hide the holder who comes after it" with scenarios {
  lead = each(Lead.all)
  with_policy("folder . = Tiny\naccept . = Tiny: {lead.change}", () => {
    write_source("a.c", "{lead.line}\n{sample_tree.tiny_terms}")
    expect run_check()
      == if lead.holder.is_empty() {
        CommandResult { stdout: "Files: 1 accepted.\n{none_left_out}" }
      } else {
        CommandResult {
          exit_code: 1,
          stdout: """
            a.c:1: not in the notices: holder "{lead.holder}"

            Files: 1 accepted.
            Left out of the notices: 1 holder, 0 libraries.

            """,
        }
      }
  })
}
