// These tests run the real main on a simulated machine. The tests of each topic, such as links or
// license files, have a file of their own.
import server/scenarios { CommandResult, write_file }
import ./sample_tree { free, kept, none_left_out, refusal, run_check, with_passing_tree }

test "a tree that's in order passes" with scenarios {
  with_passing_tree(() => {
    write_file("tree/LICENSE", free)
    write_file("tree/run", "#!/bin/sh\n# {free}\n")
    write_file("tree/README.md", "Hello")
    write_file("tree/logo.png", "PNG\0")
    write_file("tree/build/out.c", "")
    expect run_check() == CommandResult { stdout: "Files: 3 exact, 3 skipped.\n{none_left_out}" }
    expect run_check("--all").stdout == """
      LICENSE: exact: Free
      README.md: skipped: a document or data
      build: skipped: ignored by the policy
      logo.png: skipped: a binary file
      main.c: exact: Free
      run: exact: Free

      Files: 3 exact, 3 skipped.
      Left out of the notices: 0 holders, 0 libraries.

      """
  })
}

test "each kind of problem is reported" with scenarios {
  with_passing_tree(() => {
    write_file("tree/a.py", "# Copyright 2020 Acme.\n# Anyone may not copy file,\n# free of cost.")
    write_file("tree/b.c", "int b;")
    write_file("tree/c.c", "// {kept}")
    write_file("tree/d.c", "// Parses the options.")
    write_file("tree/e.c", "// Sole {kept}")
    expect run_check() == CommandResult {
      exit_code: 1,
      stdout: """
        a.py: altered: closest to Free
          line 2: added "not" after "2020 Acme. Anyone may"
          line 2: missing "this" after "Anyone may not copy"
          line 3: "cost" in place of "charge" after "copy file, free of"
        b.c: missing: no notice (expected Free)
        c.c: wrong license: Kept (expected Free)
        d.c: unrecognized: begins "Parses the options" (expected Free)
        e.c: altered: closest to Kept (expected Free)
          line 1: added "Sole" at the start

        Files: 1 exact, 2 altered, 1 with the wrong license, 1 unrecognized, 1 missing.
        Left out of the notices: 0 holders, 0 libraries.

        """,
    }
  })
}

test "a file's name can't forge a line of the report" with scenarios {
  with_passing_tree(() => {
    write_file("tree/a\nb.c", "")
    expect run_check().stdout.starts_with("a\u{fffd}b.c: missing")
  })
}

test "a mistake in what's supplied stops the check" with scenarios {
  with_passing_tree(() => {
    write_file("policy", "folder . = GPL")
    expect run_check() == refusal(`policy: line 1: no reference text is named "GPL"`)
    write_file("policy", "folder vendr = Free")
    expect run_check() == refusal("the policy has a rule for vendr/, which isn't a folder in tree")
    write_file("policy", "folder . = Free\nignore *.c")
    expect run_check() == refusal("tree: there are no source files to check")
    write_file("licenses/Bad", "---")
    expect run_check() == refusal("licenses/Bad: it has no words outside its blanks")
  })
}
