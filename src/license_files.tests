// These tests run the real main, to see which files it reads as licenses.
import server/scenarios { CommandResult, run_command, write_file }
import ./sample_tree { none_left_out, run_check, tiny, tiny_reference, with_policy }
import ./samples { commented }

test "a library's MIT-LICENSE.txt is read, and its holder needs a credit" with scenarios {
  with_policy("library vendor/jq = Tiny\n", () => {
    write_file("notices", "jq, by Ann Lee\n")
    write_file("tree/vendor/jq/jq.js", "{commented("//", tiny)}x = 1\n")
    altered = tiny.replace("Ann Lee", "Bo Roe").replace("and share", "and never share")
    write_file("tree/vendor/jq/MIT-LICENSE.txt", altered)
    expect run_check("--all") == CommandResult {
      exit_code: 1,
      stdout: """
        vendor/jq/MIT-LICENSE.txt: altered: closest to Tiny
          line 2: added "never" after "You may use and"
        vendor/jq/jq.js: exact: Tiny
        vendor/jq/MIT-LICENSE.txt:1: not in the notices: holder "Bo Roe"

        Files: 1 exact, 1 altered.
        Left out of the notices: 1 holder, 0 libraries.

        """,
    }
  })
}

test "a name that ends with LICENSE or COPYING makes a license file only in capitals"
    with scenarios {
  with_policy("folder . = Tiny\nlibrary vendor/pad = Tiny\n", () => {
    write_file("tree/MIT-LICENSE", tiny)
    write_file("tree/about-license.md", "Some prose.\n")
    write_file("tree/check-license", "#!/bin/sh\n{commented("#", tiny)}exit 0\n")
    write_file("tree/vendor/pad/pad.COPYING.md", tiny)
    expect run_check("--all") == CommandResult {
      stdout: """
        MIT-LICENSE: exact: Tiny
        about-license.md: skipped: a document or data
        check-license: exact: Tiny
        vendor/pad/pad.COPYING.md: exact: Tiny

        Files: 3 exact, 1 skipped.
        {none_left_out}
        """,
    }
  })
}

test "a license file's name may have an s or digits after its word" with scenarios {
  with_policy("folder . = Tiny", () => {
    write_file("tree/COPYING3", tiny)
    write_file("tree/LICENSE2.txt", tiny)
    write_file("tree/LICENSES.txt", tiny.replace("Ann Lee", "Bo Roe"))
    write_file("tree/THIRD_PARTY_LICENSES.txt", tiny.replace("Ann Lee", "Cy Poe"))
    write_file("tree/about-licenses.md", "Some prose.\n")
    write_file("tree/copying.cpython-312.pyc", "\0\0Copyright 2020 Dee Low\n")
    write_file("tree/licenses.cpython-312.pyc", "\0\0Copyright 2020 Dee Low\n")
    write_file("tree/licenses.py", "{commented("#", tiny)}x = 1\n")
    expect run_check("--all") == CommandResult {
      exit_code: 1,
      stdout: """
        COPYING3: exact: Tiny
        LICENSE2.txt: exact: Tiny
        LICENSES.txt: exact: Tiny
        THIRD_PARTY_LICENSES.txt: exact: Tiny
        about-licenses.md: skipped: a document or data
        copying.cpython-312.pyc: skipped: a binary file
        licenses.cpython-312.pyc: skipped: a binary file
        licenses.py: exact: Tiny
        LICENSES.txt:1: not in the notices: holder "Bo Roe"
        THIRD_PARTY_LICENSES.txt:1: not in the notices: holder "Cy Poe"

        Files: 5 exact, 3 skipped.
        Left out of the notices: 2 holders, 0 libraries.

        """,
    }
  })
}

test "the files in a LICENSES folder are license files" with scenarios {
  with_policy("folder . = Tiny", () => {
    write_file("tree/LICENSES/README.md", "Some prose.\n")
    write_file("tree/LICENSES/Tiny.txt", tiny.replace("Ann Lee", "Bo Roe"))
    write_file("tree/LICENSES/index.json", "\{}\n")
    write_file("tree/LICENSES/list.py", "{commented("#", tiny)}x = 1\n")
    write_file("tree/LICENSES/old/notes.txt", "Some prose.\n")
    write_file("tree/lib/licences/Tiny-1.0", tiny.replace("and share", "and never share"))
    expect run_check("--all") == CommandResult {
      exit_code: 1,
      stdout: """
        LICENSES/README.md: skipped: a document or data
        LICENSES/Tiny.txt: exact: Tiny
        LICENSES/index.json: skipped: a document or data
        LICENSES/list.py: exact: Tiny
        LICENSES/old/notes.txt: skipped: a document or data
        lib/licences/Tiny-1.0: altered: closest to Tiny
          line 2: added "never" after "You may use and"
        LICENSES/Tiny.txt:1: not in the notices: holder "Bo Roe"

        Files: 2 exact, 1 altered, 3 skipped.
        Left out of the notices: 1 holder, 0 libraries.

        """,
    }
  })
}

test "references in the tree's own LICENSES folder are still skipped" with scenarios {
  with_policy("folder . = Tiny", () => {
    write_file("tree/LICENSES/Tiny.txt", tiny_reference)
    write_file("tree/LICENSE", tiny)
    result = run_command("tree --licenses tree/LICENSES --policy policy --notices notices")
    expect result == CommandResult { stdout: "Files: 1 exact, 1 skipped.\n{none_left_out}" }
  })
}

// The parts of a file's path. A stem is a license's with any extension, or only with a plain one.
table Parent | path: Str       | holds_licenses: Bool {
  top        | ""              | false
  capitals   | "LICENSES/"     | true
  british    | "lib/Licences/" | true
  below      | "licenses/old/" | false
  singular   | "license/"      | false
  longer     | "all-licenses/" | false
}

type Naming = license | license_if_plain | other | about_the_folder

table Stem     | text: Str              | naming: Naming {
  word         | "License"              | :license
  plural       | "licences"             | :license
  plural_first | "COPYRIGHTS-lib"       | :license
  numbered     | "COPYING3"             | :license
  versioned    | "UNLICENSE20_old"      | :license
  word_last    | "MIT-LICENSE"          | :license_if_plain
  plural_last  | "THIRD_PARTY_LICENCES" | :license_if_plain
  number_last  | "libCOPYING21"         | :license_if_plain
  small_s      | "MIT-LICENSEs"         | :other
  lower_case   | "about-licenses"       | :other
  two_endings  | "LICENSES2"            | :other
  other_ending | "LICENSE2b"            | :other
  no_word      | "MIT"                  | :other
  read_me      | "ReadMe-first"         | :about_the_folder
  notices      | "NOTICES"              | :about_the_folder
  authors      | "AUTHORS_2020"         | :about_the_folder
}

table Extension | text: Str | is_plain: Bool | is_prose: Bool {
  nothing       | ""        | true           | false
  txt           | ".TXT"    | true           | true
  md            | ".md"     | true           | true
  rst           | ".rst"    | false          | true
  unknown       | ".pyc"    | false          | false
  source        | ".py"     | false          | false
  json          | ".json"   | false          | false
}

test "a file is read as a license just if its name or its folder says so" with scenarios {
  set_time_limit(120s)
  with_policy("folder . = Tiny", () => {
    (parent, is_binary) = (each(Parent.all), each(false, true))
    write_file("tree/a.c", commented("//", tiny))
    var model: List<Text> = ["a.c: exact: Tiny"]
    for stem in Stem.all {
      for extension in Extension.all {
        path = "{parent.path}{stem.text}{extension.text}"
        write_file("tree/{path}", if is_binary { "{tiny}\0" } else { tiny })
        is_named = stem.naming is :license
          or stem.naming is :license_if_plain and extension.is_plain
          or stem.naming is not :about_the_folder and parent.holds_licenses
        outcome = if extension is :source {
          "missing: no notice (expected Tiny)"
        } else if is_named and extension is not :json and (extension.is_plain or not is_binary) {
          "exact: Tiny"
        } else if extension is :json or extension.is_prose {
          "skipped: a document or data"
        } else if is_binary {
          "skipped: a binary file"
        } else {
          "missing: no notice (expected Tiny)"
        }

        model.push("{path}: {outcome}")
      }
    }

    lines = run_check("--all").stdout.lines()
    expect model.first_where(line => not lines.has(line)) == none
  })
}

table NameStart | text: Str {
  nothing       | ""
  hyphen        | "MIT-"
  attached      | "lib"
  version       | "apache_2.0."
  script        | "main.js."
  readme        | "README."
}

table LicenseWord | text: Str {
  license         | "LICENSE"
  licence         | "LICENCE"
  copying         | "COPYING"
}

table NameEnd | text: Str {
  nothing     | ""
  txt         | ".txt"
  md          | ".md"
}

table Wording | text: Str {
  exact       | "You may use and share this file, provided that this notice is kept in all copies."
  altered     | "You may use and share this file, provided that this notice is kept in most copies."
  unknown     | "Do as you like."
}

// What comes before each of two holders, who have a line each.
table Credit | first: Str           | second: Str {
  dated      | "Copyright 2019"     | "Copyright 2020"
  undated    | "Copyright (c)"      | "©"
  listed     | "Copyright (c) 2019" | "    2020-21"
  mixed      | "(c) 2019 by"        | "Portions Copyright (C)"
}

table Holder | text: Str {
  person     | "Bo Roe"
  company    | "Acme Co., Ltd"
  lower_case | "npm, Inc"
  group      | "the curl authors"
}

test "every holder in a license file is reported, whatever its name and wording" (
  start: NameStart,
  word: LicenseWord,
  end: NameEnd,
  credit: Credit,
  holder: Holder,
  wording: Wording,
) with scenarios {
  with_policy("folder . = Tiny", () => {
    name = "{start.text}{word.text}{end.text}"
    write_file("tree/a.c", commented("//", tiny))
    lines = "{credit.first} Cy Doe\n{credit.second} {holder.text}."
    write_file("tree/{name}", "{lines}\n\n{wording.text}")
    result = run_check()
    expect result.exit_code == 1
    expect result.stdout.lines().filter(line => line.contains("not in the notices")) == [
      "{name}:1: not in the notices: holder \"Cy Doe\"",
      "{name}:2: not in the notices: holder \"{holder.text}\"",
    ]
  })
}
