// A simulated machine with two short licenses, for the tests of the policy's entries.
import server/scenarios { CommandResult, run_command, write_file }
import ./main
import ./samples

pub const tiny_terms =
  "You may use and share this file, provided that\nthis notice is kept in all copies.\n"

pub const other_terms =
  "Anyone may run this program for any purpose,\nwith no warranty of any kind.\n"

pub const none_left_out = "Left out of the notices: 0 holders, 0 libraries.\n"

// The tree has no files yet.
pub fn with_policy(policy: Str, scene: fn()) {
  tiny = "Copyright \{year} \{holder}\n{tiny_terms}"
  other = "Copyright \{year} \{holder}\n{other_terms}"
  files: List<(Str, [u8])> = [
    ("licenses/Tiny.txt", tiny),
    ("licenses/Other.txt", other),
    ("policy", policy),
    ("notices", "Ann Lee\nBo Roe\npad\nring\n"),
  ]
  scenarios.run(main.main, autostart: false, files: files, scene)
}

pub fn run_check(more: Str = "") -> CommandResult {
  run_command("tree --licenses licenses --policy policy --notices notices {more}".trim())
}

pub fn notice(holder: Str = "Ann Lee", terms: Str = tiny_terms) -> Text {
  "Copyright 2020 {holder}.\n{terms}"
}

pub fn write_source(path: Str, header: Str) {
  write_file("tree/{path}", "{samples.commented("//", header)}int x;\n")
}
