// These tests run the real main on files whose notice is below some code.
import server/scenarios { CommandResult, write_file }
import ./sample_tree { none_left_out, notice, other_terms, run_check, with_policy }
import ./samples { commented }

const library = "folder . = Tiny\nlibrary pad = Tiny\naccept pad = no notice"

test "a notice below a little code is the header, and isn't covered" with scenarios {
  with_policy(library, () => {
    write_file("tree/pad/LICENSE", notice())
    other = commented("//", notice("Cy Poe", other_terms))
    write_file("tree/pad/guard.h", "#ifndef GUARD_H\n#define GUARD_H\n{other}int x;\n#endif\n")
    write_file(
      "tree/pad/plain.c",
      "#include <a.h>\n// Checks the license key\nchar *s = \"// Copyright 2020 Di Doe\";\n",
    )
    write_file("tree/pad/spdx.h", "#pragma once\n// SPDX-License-Identifier: MIT\nint x;\n")
    write_file("tree/pad/strict.js", "'use strict';\n/*\n{notice()}*/\nlet x;\n")
    expect run_check("--all") == CommandResult {
      exit_code: 1,
      stdout: """
        pad/LICENSE: exact: Tiny
        pad/guard.h: wrong license: Other (expected Tiny)
        pad/plain.c: covered: by pad/LICENSE
        pad/spdx.h: unrecognized: begins "SPDX-License-Identifier: MIT" (expected Tiny)
        pad/strict.js: exact: Tiny
        pad/guard.h:3: not in the notices: holder "Cy Poe"

        Files: 2 exact, 1 covered, 1 with the wrong license, 1 unrecognized.
        Left out of the notices: 1 holder, 0 libraries.

        """,
    }
  })
}

test "a notice may begin on any of the first 50 lines, unless one is above it" with scenarios {
  with_policy("folder . = Tiny", () => {
    tiny = commented("//", notice())
    write_file("tree/at50.c", "{"int x;\n".repeat(49)}{tiny}int x;\n")
    write_file("tree/at51.c", "{"int x;\n".repeat(50)}{tiny}int x;\n")
    write_file(
      "tree/described.c",
      "// Pads strings\n#include <a.h>\n// Sizes\nint y;\n{tiny.replace(" all ", " some ")}int x;\n",
    )
    write_file("tree/top.c", "{tiny}int x;\n// Copyright 2021 Cy Poe.\nint x;\n")
    expect run_check("--all") == CommandResult {
      exit_code: 1,
      stdout: """
        at50.c: exact: Tiny
        at51.c: missing: no notice (expected Tiny)
        described.c: altered: closest to Tiny
          line 7: "some" in place of "all" after "notice is kept in"
        top.c: exact: Tiny

        Files: 2 exact, 1 altered, 1 missing.
        {none_left_out}
        """,
    }
  })
}
