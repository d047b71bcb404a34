// These tests run the real main, to see that no reference or entry excuses a holder.
import server/scenarios { CommandResult, write_file }
import ./sample_tree { run_check, tiny_terms, with_policy, write_source }

table Written | line: Str                                  | holder: Str {
  lower_case  | "Copyright (c) npm, Inc. and Contributors" | "npm, Inc. and Contributors"
  by          | "Copyright by The HDF Group."              | "The HDF Group"
  project     | "Copyright libuv project contributors."    | "libuv project contributors"
  prose       | "It is copyrighted by the Regents of the University of California" | "the Regents of the University of California"
  blank       | `Copyright the {name} contributors.`       | "the Velero contributors"
  second      | `Copyright {year} Ann Lee, {year} Cy Poe`  | "Cy Poe"
}

fn filled(reference: Str) -> Text {
  reference.replace(`{year}`, "2020").replace(`{name}`, "Velero").replace(`{holder}`, "Ann Lee")
}

test "a holder whose line a reference writes out needs a credit, up to that line's end"
    with scenarios {
  written = each(Written.all)
  with_policy("folder . = Own", () => {
    reference = "{written.line}\nAnyone Else may use and share this file."
    write_file("licenses/Own.txt", reference)
    write_file("tree/LICENSE", filled(reference).replace("\n", each("\n", " ")))
    expect run_check() == CommandResult {
      exit_code: 1,
      stdout: """
        LICENSE:1: not in the notices: holder "{written.holder}"

        Files: 1 exact.
        Left out of the notices: 1 holder, 0 libraries.

        """,
    }
  })
}

// Copyright lines, as a header and its own reference have them. WHO stands for a name.
table Line     | in_header: Str                    | in_reference: Str {
  dated        | "Copyright 2020 WHO."             | `Copyright {year} WHO.`
  undated      | "© WHO."                          | "© WHO."
  by           | "Copyright by WHO."               | "Copyright by WHO."
  weak         | "Portions copyright WHO."         | "Portions copyright WHO."
  prose        | "It is copyrighted by the WHO."   | `It is copyrighted by the {name}.`
  group        | "Copyright the WHO contributors." | `Copyright the {name} contributors.`
  lower_case   | "Copyright (c) npm WHO."          | "Copyright (c) npm WHO."
  list         | "© 2019 Ann Lee, 2020 WHO."       | `© {year} Ann Lee, {year} WHO.`
  years_last   | "© Ann Lee 2019, WHO 2020."       | `© Ann Lee {year}, WHO {year}.`
  wrapped_list | "© 2019 Ann Lee Inc. 2020 WHO."   | "© 2019 Ann Lee\nInc. 2020 WHO."
  broken_sign  | "Copy-\nright 2020 WHO."          | "Copy-\nright 2020 WHO."
  partner      | "© 2020 Ann Lee and WHO."         | `© {year} {holder} and WHO.`
  comma        | "© 2020 Ann Lee, WHO."            | `© {year} {holder}, WHO.`
  no_sign      | "Made by Ann Lee."                | `Made by {holder}.`
}

type Lines = List<Line> where 1 <= it.size <= 3

// Returns the holders that the check reports.
fn reported() -> List<Text> {
  run_check().stdout.lines().filter_map(line => line.cut_text(": holder ").1.map(name => "{name}"))
}

test "a holder who is reported with no reference still is with one, and with its changes accepted" (
  lines: Lines,
  is_altered: Bool,
  has_lower_notice: Bool,
) with scenarios {
  set_time_limit(120s)
  var header = "", reference = ""
  for at, line in lines {
    header.add("{line.in_header.replace("WHO", "Zed{at} Works")}\n")
    reference.add("{line.in_reference.replace("WHO", "Zed{at} Works")}\n")
  }

  terms = "Do what you like with it, but never blame us for anything."
  lower = if has_lower_notice { "// © 2020 Zed3 Works\n" } else { "" }
  with_policy("folder . = Tiny", () => {
    write_file("tree/a.c", "/* {header}{terms} */\nint x;\n{lower}")
    before = reported()
    write_file("licenses/Own.txt", "{reference}{if is_altered { "Enjoy. " } else { "" }}{terms}")
    write_file("policy", "folder . = Own\n")
    write_file("policy", "folder . = Own\n{run_check("--review").stdout}")
    expect run_check().stdout
      .contains(if is_altered { "Files: 1 accepted" } else { "Files: 1 exact" })
    after = reported()
    for name in List.filled_by(4, at => "Zed{at} Works") {
      expect if before.any(holder => holder.contains(name)) {
        after.any(holder => holder.contains(name))
      }
    }
  })
}

test "a reference's words after a holder's blank are no part of the name, unless they're another"
    with scenarios {
  line = each(`{holder} and contributors.`, `{holder}, MIT License.`, `{holder} Anyone may.`)
  with_policy("folder . = Own\nowner Ann Lee", () => {
    reference = "Copyright \{year} {line}\nPut the © symbol on it. {tiny_terms}"
    write_file("licenses/Own.txt", reference)
    write_file("tree/LICENSE", filled(reference))
    expect run_check().exit_code == 0
  })
}

const free = "\{name} is free software: you can share it and change it as you like."

test "a holder ahead of a name's blank keeps their whole name" with scenarios {
  with_policy("folder . = Free\nowner Acme Rockets", () => {
    write_file("licenses/Free.txt", "Copyright \{year} \{holder}\n{free}")
    write_file("notices", "Ann Lee, Bo Roe, Cy Poe, John Doe")
    for (file, lines, name) in [
      ("a.c", "Copyright 2020 John Smith", "Foobar"),
      ("b.c", "Copyright 2020 Ann Lee\nCopyright 2021 Bo Roe", "Foobar"),
      ("c.c", "Copyright 2020 Cy Poe.", "GNU Emacs"),
      ("d.c", "Copyright 2020 Acme Rockets", "Foobar"),
      ("e.c", "Copyright 2020 John Smith", "GNU Emacs"),
    ] {
      write_source(file, "{lines}\n{free.replace(`{name}`, name)}")
    }

    expect run_check() == CommandResult {
      exit_code: 1,
      stdout: """
        a.c:1: not in the notices: holder "John Smith"
        e.c:1: not in the notices: holder "John Smith GNU"

        Files: 5 exact.
        Left out of the notices: 2 holders, 0 libraries.

        """,
    }
  })
}

test "an accepted change between two blanks doesn't cut a holder short" with scenarios {
  entry = `accept . = Part: missing "This file is part of" after "Copyright {year} {holder}"`
  with_policy("folder . = Part\n{entry}", () => {
    write_file(
      "licenses/Part.txt",
      "Copyright \{year} \{holder}\nThis file is part of \{name}.\n{free}",
    )
    write_file("notices", "free software")
    write_source("a.c", "Copyright 2020 Free Software Foundation, Inc.\n{filled(free)}")
    expect run_check() == CommandResult {
      exit_code: 1,
      stdout: """
        a.c:1: not in the notices: holder "Free Software Foundation, Inc"

        Files: 1 accepted.
        Left out of the notices: 1 holder, 0 libraries.

        """,
    }
  })
}

test "a name in a reference's prose ends with that line, and the whole name credits it"
    with scenarios {
  with_policy("folder . = Split, Whole", () => {
    split = "This work is copyrighted by the Free\nRange Society. You may share it."
    whole = "That book is copyrighted by the Open Door Guild.\nNobody else can print it."
    write_file("licenses/Split.txt", split)
    write_file("licenses/Whole.txt", whole)
    write_source("a.c", split.replace("\n", " "))
    write_source("b.c", whole.replace("Open ", "Open\n"))
    expect run_check("--all") == CommandResult {
      exit_code: 1,
      stdout: """
        a.c: exact: Split
        b.c: exact: Whole
        a.c:1: not in the notices: holder "the Free"
        b.c:1: not in the notices: holder "the Open Door Guild"

        Files: 2 exact.
        Left out of the notices: 2 holders, 0 libraries.

        """,
    }

    write_file("notices", "the Free Range Society and the Open Door Guild")
    expect run_check().exit_code == 0
  })
}
