// These tests run the real main, to see that no reference or entry excuses a holder.
import server/scenarios { CommandResult, write_file }
import ./sample_tree { run_check, tiny_terms, with_policy }

table Written | line: Str                                  | holder: Str {
  lower_case  | "Copyright (c) npm, Inc. and Contributors" | "npm, Inc. and Contributors"
  by          | "Copyright by The HDF Group."              | "The HDF Group"
  project     | "Copyright libuv project contributors."    | "libuv project contributors"
  prose       | "It is copyrighted by the Regents of the University of California" | "the Regents of the University of California"
  blank       | `Copyright the {name} contributors.`       | "the Velero contributors"
  second      | `Copyright {year} Ann Lee, {year} Cy Poe`  | "Cy Poe"
}

fn filled(reference: Str) -> Text {
  reference.replace(`{year}`, "2020").replace(`{name}`, "Velero").replace(`{holder}`, "Ann Lee")
}

test "a holder whose line a reference writes out needs a credit, up to that line's end"
    with scenarios {
  written = each(Written.all)
  with_policy("folder . = Own", () => {
    reference = "{written.line}\nAnyone Else may use and share this file."
    write_file("licenses/Own.txt", reference)
    write_file("tree/LICENSE", filled(reference).replace("\n", each("\n", " ")))
    expect run_check() == CommandResult {
      exit_code: 1,
      stdout: """
        LICENSE:1: not in the notices: holder "{written.holder}"

        Files: 1 exact.
        Left out of the notices: 1 holder, 0 libraries.

        """,
    }
  })
}
