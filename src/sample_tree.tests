// Simulated machines for the tests that run the real main, and the texts that go on them.
import server/scenarios { CommandResult, main_host, run_command, write_file }
import ./main
import ./samples

pub const tiny_terms =
  "You may use and share this file, provided that\nthis notice is kept in all copies.\n"

pub const other_terms =
  "Anyone may run this program for any purpose,\nwith no warranty of any kind.\n"

pub const tiny_reference = "Copyright \{year} \{holder}\n{tiny_terms}"

// No full stop ends this holder's name, as one does in a `notice`.
pub const tiny = "Copyright 2020 Ann Lee\n{tiny_terms}"

pub fn notice(holder: Str = "Ann Lee", terms: Str = tiny_terms) -> Text {
  "Copyright 2020 {holder}.\n{terms}"
}

// A machine with the licenses Tiny and Other, whose tree has no files yet.
pub fn with_policy(policy: Str, scene: fn()) {
  other = "Copyright \{year} \{holder}\n{other_terms}"
  files: List<(Str, [u8])> = [
    ("licenses/Tiny.txt", tiny_reference),
    ("licenses/Other.txt", other),
    ("policy", policy),
    ("notices", "Ann Lee\npad\nring\n"),
  ]
  scenarios.run(main.main, autostart: false, files: files, scene)
}

pub const free = "Copyright 2020 Acme. Anyone may copy this file, free of charge."
pub const kept = "Property of Acme, and not to be shared with anyone."

// A machine with the one-line licenses Free and Kept, whose tree has one file and is in order.
pub fn with_passing_tree(scene: fn()) {
  files: List<(Str, [u8])> = [
    ("licenses/Free.txt", `Copyright {year} {holder}. Anyone may copy this file, free of charge.`),
    ("licenses/Kept", `Property of {name}, and not to be shared with anyone.`),
    ("policy", "folder . = Free\nowner Acme\nignore build/\n"),
    ("notices", "This product includes zlib, by Ann Lee."),
    ("tree/main.c", "/* {free} */\nint main;\n"),
  ]
  scenarios.run(main.main, autostart: false, files: files, scene)
}

pub fn write_source(path: Str, header: Str) {
  write_file("tree/{path}", "{samples.commented("//", header)}int x;\n")
}

pub fn run_check(more: Str = "") -> CommandResult {
  run_command("tree --licenses licenses --policy policy --notices notices {more}".trim())
}

// Runs the check once for each call that it makes to the disk, with that call failing. A run makes
// fewer calls than are tried, so it also returns whether one failed.
pub fn run_with_each_call_failing(more: Str = "") -> (CommandResult, Bool) {
  call = each(0..=60)
  main_host().edit_disk(disk => disk.failing_calls = [call])
  result = run_check(more)
  has_failed = main_host().edit_disk(disk => disk.failing_calls.is_empty())
  expect call < 60 or not has_failed
  (result, has_failed)
}

pub const none_left_out = "Left out of the notices: 0 holders, 0 libraries.\n"

pub fn refusal(message: Str) -> CommandResult {
  CommandResult { exit_code: 2, stderr: "noticecheck: {message}\n" }
}
