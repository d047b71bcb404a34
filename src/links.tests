// These tests run the real main on trees that have symbolic links.
import file_details
import io
import system
import server/scenarios { CommandResult, main_host, run_command, write_file }
import ./sample_tree { free, kept, none_left_out, run_check, tiny, with_passing_tree, with_policy }
import ./tree { Carried, File, Folder }

// `target` is relative to the link's folder.
fn write_link(path: Str, target: Str) {
  main_host().run_function(() => {
    io.make_folders(system.any_path(path.cut_last('/').0))
    file_details.make_symlink(system.any_path(target), system.any_path(path))
  })
}

test "a link to a document is checked under its own name" with scenarios {
  with_policy("folder . = Tiny", () => {
    write_file("tree/docs/terms.md", tiny.replace("Ann Lee", "Bo Roe"))
    write_link("tree/LICENSE", "docs/terms.md")
    expect run_check("--all") == CommandResult {
      exit_code: 1,
      stdout: """
        LICENSE: exact: Tiny
        docs/terms.md: skipped: a document or data
        LICENSE:1: not in the notices: holder "Bo Roe"

        Files: 1 exact, 1 skipped.
        Left out of the notices: 1 holder, 0 libraries.

        """,
    }
  })
}

test "a link to an ignored file is checked, unless it's ignored too" with scenarios {
  with_policy("folder . = Tiny\nignore gen", () => {
    write_file("tree/LICENSE", tiny)
    write_file("tree/gen/b.c", "int x;")
    write_link("tree/b.c", "gen/b.c")
    expect run_check() == CommandResult {
      exit_code: 1,
      stdout: "b.c: missing: no notice (expected Tiny)\n\nFiles: 1 exact, 1 missing, 1 skipped.\n{none_left_out}",
    }

    write_file("policy", "folder . = Tiny\nignore gen\nignore b.c")
    expect run_check() == CommandResult { stdout: "Files: 1 exact, 2 skipped.\n{none_left_out}" }
  })
}

test "a link can be a library's license file" with scenarios {
  with_policy("folder . = Tiny\nlibrary vendor/pad = Tiny", () => {
    write_file("tree/LICENSE", tiny)
    write_link("tree/vendor/pad/LICENSE", "../../LICENSE")
    expect run_check() == CommandResult { stdout: "Files: 2 exact.\n{none_left_out}" }
  })
}

test "a link to a file in the tree gets the report that a copy would" (
  link: (Folder, File),
  target: (Folder, File),
  contents: File,
  carried: Carried,
  is_indirect: Bool,
) with scenarios {
  with_passing_tree(() => {
    write_file(
      "policy",
      "folder own = Kept\nlibrary own/zlib = Free\nfolder . = Free\nignore build/\nignore *.min.js",
    )
    write_file("tree/own/zlib/README", "")
    notice = match carried {
      :free => free
      :kept => kept
      :nothing => ""
    }

    text = "{contents.top}{notice}{contents.bottom}"
    original = "{target.0.path}originals/{target.1.file_name}"
    write_file("tree/{original}", text)
    write_link("tree/step.md", original)

    path = "tree/{link.0.path}sub/{link.1.file_name}"
    to_top = "../".repeat(path.count("/") - 1)
    write_link(path, if is_indirect { "{to_top}step.md" } else { "{to_top}{original}" })
    with_link = run_check("--all")
    main_host().run_function(() => io.remove(system.any_path(path)))
    write_file(path, text)
    expect with_link == run_check("--all")
  })
}

test "a link to a folder, nothing or an input is skipped, and one that leaves the tree is unreadable"
    with scenarios {
  with_passing_tree(() => {
    write_file("tree/own/policy.c", "folder . = Free\nowner Acme")
    write_file("outside.c", "// {free}")
    write_link("tree/a.c", "own")
    write_link("tree/b.c", "nothing.c")
    write_link("tree/c.c", "own/policy.c")
    write_link("tree/d.c", "../outside.c")
    write_link("tree/e.md", "d.c")
    result = run_command("tree --licenses licenses --policy tree/own/policy.c --notices notices -a")
    expect result.exit_code == 2
    expect result.stdout == """
      a.c: skipped: a link that leads to nothing outside the tree
      b.c: skipped: a link that leads to nothing outside the tree
      c.c: skipped: a link that leads to nothing outside the tree
      d.c: unreadable: a link that may lead out of the tree, and isn't followed
      e.md: unreadable: a link that may lead out of the tree, and isn't followed
      main.c: exact: Free
      own/policy.c: skipped: one of the check's own inputs

      Files: 1 exact, 2 unreadable, 4 skipped.
      {none_left_out}
      """
  })
}

test "a link's file is never passed over if any one call to the disk fails" with scenarios {
  with_passing_tree(() => {
    write_file("tree/terms.md", kept)
    write_link("tree/LICENSE", "terms.md")
    whole = run_check("--all")
    expect whole.stdout.starts_with("LICENSE: wrong license: Kept")

    // The runtime gets past some failures as it follows a link, and then still reads the file.
    (result, has_failed) = sample_tree.run_with_each_call_failing("--all")
    expect result == whole or has_failed and result.exit_code == 2
  })
}
