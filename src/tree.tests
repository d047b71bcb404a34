// These tests run the real main, to see that each file is reached and gets its folder's rule.
import server/scenarios { CommandResult, main_host, write_file }
import ./sample_tree {
  free, kept, none_left_out, notice, refusal, run_check, with_passing_tree, with_policy,
  write_source,
}

test "a file that no rule covers doesn't pass" with scenarios {
  with_passing_tree(() => {
    write_file("policy", "folder own = Free, Kept\nowner Acme")
    write_file("tree/own/a.c", "// {kept}")
    expect run_check() == CommandResult {
      exit_code: 1,
      stdout: "main.c: wrong license: Free (the policy has no rule for this folder)\n\nFiles: 1 exact, 1 with the wrong license.\n{none_left_out}",
    }
  })
}

test "a rule is for its own folder however that's spelled, and not one that begins like it"
    with scenarios {
  policy = "folder ./src/ = Tiny\nlibrary vendor/pad = Tiny\nignore *.min.js\nignore build/"
  with_policy(policy, () => {
    for path in ["main.c", "src/a.c"] { write_source(path, notice()) }
    for path in ["src/a.min.js", "src/build/out.c", "src2/b.c"] { write_source(path, "") }
    write_file("tree/vendor/pad/README", "Pads strings.\n")
    expect run_check("--all") == CommandResult {
      exit_code: 1,
      stdout: """
        main.c: wrong license: Tiny (the policy has no rule for this folder)
        src/a.c: exact: Tiny
        src/a.min.js: skipped: ignored by the policy
        src/build: skipped: ignored by the policy
        src2/b.c: missing: no notice (the policy has no rule for this folder)
        vendor/pad/README: skipped: a document or data
        vendor/pad/: missing: the library has no license file or source file

        Files: 1 exact, 1 with the wrong license, 1 missing, 3 skipped.
        Left out of the notices: 0 holders, 0 libraries. Libraries with no notice of their own: 1.

        """,
    }
  })
}

test "a folder that can't be read fails the check, and the rest are still checked" with scenarios {
  with_passing_tree(() => {
    write_file("tree/secret/a.c", "// {free}")
    main_host().edit_disk(disk => disk.denied = ["tree/secret/a.c"])
    expect run_check() == CommandResult {
      exit_code: 2,
      stdout: "secret: unreadable: tree/secret: access is denied\n\nFiles: 1 exact, 1 unreadable.\n{none_left_out}",
    }
  })
}

test "a rule for a folder that's there but wasn't reached is refused for that reason"
    with scenarios {
  with_passing_tree(() => {
    write_file("tree/build/pad/a.c", "// {free}")
    write_file("policy", "folder . = Free\nlibrary build/pad = Free\nignore build/")
    expect run_check() == refusal("the policy has a rule for build/pad/, but ignores build/")

    write_file("policy", "folder . = Free\nlibrary build/pad = Free")
    main_host().edit_disk(disk => disk.denied = ["tree/build/pad"])
    expect run_check() == refusal("the policy has a rule for build/pad/, but build/ can't be read")
  })
}

// `unentered` is the folder on the way that the check doesn't go into, if there is one.
pub table Folder | path: Str        | license: Str | unentered: Str {
  top            | ""               | "Free"       | ""
  own            | "own/"           | "Kept"       | ""
  below_own      | "own/deep/"      | "Kept"       | ""
  in_library     | "own/zlib/src/"  | "Free"       | ""
  like_own       | "owned/"         | "Free"       | ""
  same_name      | "src/own/"       | "Free"       | ""
  hidden         | ".github/"       | "Free"       | ""
  like_file      | "docs.md/"       | "Free"       | ""
  like_build     | "builder/"       | "Free"       | ""
  build          | "own/build/out/" | ""           | "own/build"
  git            | "own/zlib/.git/" | ""           | "own/zlib/.git"
  mercurial      | ".hg/"           | ""           | ".hg"
  subversion     | "src/.svn/"      | ""           | "src/.svn"
}

// A file has its notice between `top` and `bottom`. It's checked unless it has a reason to `skip`.
pub table File | file_name: Str   | top: Str | bottom: Str | skip: Str {
  source       | "a.c"            | "// "    | "\nint a;"  | ""
  with_zero    | "zero.c"         | "// "    | "\n\0"      | ""
  script       | "run"            | "# "     | ""          | ""
  dot_file     | ".profile"       | "# "     | ""          | ""
  unknown      | "a.md.in"        | "# "     | ""          | ""
  cmake        | "CMakeLists.txt" | "# "     | ""          | ""
  like_build   | "build"          | "# "     | ""          | ""
  license      | "LICENSE.md"     | ""       | ""          | ""
  like_input   | "policy"         | "# "     | ""          | ""
  document     | "a.txt"          | ""       | ""          | "a document or data"
  readme       | "README"         | ""       | ""          | "a document or data"
  settings     | "a.json"         | ""       | ""          | "a document or data"
  binary       | "a.png"          | "\0"     | ""          | "a binary file"
  ignored      | "a.min.js"       | "// "    | ""          | "ignored by the policy"
}

pub type Carried = free | kept | nothing
type Placements = List<(Folder, File, Carried)> where it.size <= 12

test "each file of a tree gets one line, by its own folder's rule" (placements: Placements)
    with scenarios {
  with_passing_tree(() => {
    write_file(
      "policy",
      "folder own = Kept\nlibrary own/zlib = Free\nfolder . = Free\nowner Acme\nignore build/\nignore *.min.js",
    )
    write_file("tree/own/zlib/COPYING", free)
    var model = Map<Text, Text>()
    model["main.c"] = "exact: Free"
    model["own/zlib/COPYING"] = "exact: Free"
    for (folder, file, carried) in placements {
      path = "{folder.path}{file.file_name}"
      if path == "own/build" { continue }  // This is a folder's path.
      (license, notice) = match carried {
        :free => ("Free", free)
        :kept => ("Kept", kept)
        :nothing => ("", "")
      }

      write_file("tree/{path}", "{file.top}{notice}{file.bottom}")
      if not folder.unentered.is_empty() {
        model[folder.unentered] = "skipped: ignored by the policy"
      } else if not file.skip.is_empty() {
        model[path] = "skipped: {file.skip}"
      } else if carried is :nothing {
        model[path] = "missing: no notice (expected {folder.license})"
      } else if license == folder.license {
        model[path] = "exact: {license}"
      } else {
        model[path] = "wrong license: {license} (expected {folder.license})"
      }
    }

    lines = model.keys().sorted().map(path => "{path}: {model[path]}\n")
    problems = lines.filter(line => not line.contains(": exact") and not line.contains(": skipped"))
    expect run_check("--all").stdout.starts_with("{lines.join("")}\nFiles: ")
    result = run_check()
    expect result.stdout.cut_text("Files: ").0.trim() == problems.join("").trim()
    expect result.exit_code == if problems.is_empty() { 0 } else { 1 }
  })
}

test "the check never passes if any one call to the disk fails" with scenarios {
  with_passing_tree(() => {
    write_file("tree/deep/LICENSE", free)
    write_file("tree/deep/run", "# {free}")
    write_file("tree/logo.png", "PNG\0")
    (result, has_failed) = sample_tree.run_with_each_call_failing()
    expect result.exit_code == if has_failed { 2 } else { 0 }
  })
}

test "a word that's added where the first read of a file ends is shown" with scenarios {
  with_passing_tree(() => {
    // The last comment begins ahead of the 8,192nd byte, on it, or after it.
    padding = "-".repeat(8192 - free.size - each(-3..30))
    write_file("tree/main.c", "// {free}{padding}\n\n/* Café only */\n// proprietary\nint main;")
    expect run_check().stdout.starts_with(
      "main.c: altered: closest to Free\n  line 3: added \"Café only proprietary\" after"
    )
  })
}
