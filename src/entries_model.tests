// Compares the real main with a plain model of the policy's entries, on generated trees.
import server/scenarios { write_file }
import ./sample_tree { notice, run_check, with_policy, write_source }

// Changes to Tiny that come close to one another. A header has `to` in place of `from`. They're in
// order of place, and a header has at most one of the first five and one of the rest.
table Edit      | from: Str         | to: Str              | words: Str                 | after: Str {
  one_word      | "share this"      | "share our this"     | `added "our"`              | "may use and share"
  two_words     | "share this"      | "share our own this" | `added "our own"`          | "may use and share"
  replaced      | "share this"      | "share our"          | `"our" in place of "this"` | "may use and share"
  dropped       | "share this"      | "share"              | `missing "this"`           | "may use and share"
  two_dropped   | "share this file" | "share"              | `missing "this file"`      | "may use and share"
  later_word    | "this notice"     | "our this notice"    | `added "our"`              | "this file, provided that"
  later_dropped | "this notice"     | "notice"             | `missing "this"`           | "this file, provided that"
}

fn Edit.text(self) -> Text { "{@words} after \"{@after}\"" }

// `library` is the folder of the deepest rule, if that's a library's.
table File | path: Str      | library: Str | expected: Str | is_license: Bool {
  top      | "a.c"          | ""           | "Tiny"        | false
  copying  | "pad/COPYING"  | "pad"        | "Tiny"        | true
  license  | "pad/LICENSE"  | "pad"        | "Tiny"        | true
  source   | "pad/a.c"      | "pad"        | "Tiny"        | false
  longer   | "pad/a.cc"     | "pad"        | "Tiny"        | false
  deep     | "pad/lib/a.c"  | "pad"        | "Tiny"        | false
  own      | "pad/own/a.c"  | ""           | "Other"       | false
  inner    | "pad/ring/a.c" | "pad/ring"   | "Tiny"        | false
  sibling  | "pad2/a.c"     | ""           | "Tiny"        | false
}

const rules = """
  folder . = Tiny
  library pad = Tiny
  folder pad/own = Other
  library pad/ring = Tiny

  """

table Scope | path: Str {
  top       | "."
  library   | "pad"
  below     | "pad/lib"
  source    | "pad/a.c"
  license   | "pad/LICENSE"
  own       | "pad/own"
  absent    | "pa"
}

type Content = edited(Edit?, Edit?) | empty | described | restricted | absent

// Twin is another license, which has the words of Tiny at the same places.
type Accepted = change(Edit) | twin_change(Edit) | no_notice
type Entries = List<(Scope, Accepted)> where it.size <= 8

// The `broken` files have words that are broken at the end of a line, which changes nothing.
data Model { files: List<(File, Content)>, entries: Entries, broken: List<File> = [] }

fn with_breaks(header: Str) -> Text {
  var text = copy header
  for word in ["Copy-right", "sha-re", "pro-vid-ed", "no-tice", "com-mercial", "str-ing"] {
    text = text.replace(word.replace("-", ""), word.replace("-", "-\n"))
  }

  text
}

fn edits_of(content: Content) -> List<Edit> {
  :edited(first, second) = content else return []
  var edits = List<Edit>()
  if first is some(change) and change.from.starts_with("share") { edits.push(change) }
  if second is some(change) and change.from.ends_with("notice") { edits.push(change) }
  edits
}

fn header_of(content: Content) -> Text {
  match content {
    :empty | :absent => ""
    :described => "Pads a string."
    :restricted => "Not for commercial use."
    :edited(_, _) => {
      var header = notice()
      for change in edits_of(content) { header = header.replace(change.from, change.to) }
      header
    }
  }
}

fn holds(path: Str, file: File) -> Bool { path == "." or "{file.path}/".starts_with("{path}/") }

fn applies(entry: (Scope, Accepted), accepted: Accepted, file: File) -> Bool {
  entry.1 == accepted and holds(entry.0.path, file) and file.expected == "Tiny"
}

fn Model.has_entry(self, accepted: Accepted, file: File) -> Bool {
  @entries.any(entry => applies(entry, accepted, file))
}

fn Model.has_own_notice(self, file: File, content: Content) -> Bool {
  content is :edited(_, _)
    and file.expected == "Tiny"
    and edits_of(content).all(change => @has_entry(:change(change), file))
}

fn Model.license_files(self) -> List<(File, Content)> {
  @files.filter(((file, _)) => file.is_license)
}

// Only pad may have license files.
fn Model.is_coverable(self, file: File, content: Content) -> Bool {
  content is :empty | :described
    and not file.is_license
    and file.library == "pad"
    and not @license_files().is_empty()
}

fn Model.is_covered(self, file: File, content: Content) -> Bool {
  @is_coverable(file, content)
    and @has_entry(:no_notice, file)
    and @license_files().all(((other, text)) => @has_own_notice(other, text))
}

fn Model.verdict(self, file: File, content: Content) -> Text {
  if @is_covered(file, content) { return "covered: by {@license_files()[0].0.path}" }
  if content is :empty { return "missing" }
  if content is not :edited(_, _) { return "unrecognized" }
  is_exact = edits_of(content).is_empty()
  if @has_own_notice(file, content) {
    return if is_exact { "exact" } else { "accepted" }
  }

  if is_exact { "wrong license" } else { "altered" }
}

fn Model.is_used(self, entry: (Scope, Accepted)) -> Bool {
  @files.any(
    ((file, content)) => edits_of(content).any(change => applies(entry, :change(change), file))
      or applies(entry, :no_notice, file) and @is_covered(file, content)
  )
}

fn proposal(files: [File], path: Str, subject: Str) -> Text {
  count = if files.size == 1 { "1 file" } else { "{files.size} files" }
  "# {count}, first {files[0].path}\naccept {path} = {subject}\n"
}

fn Model.review(self) -> Text {
  var ranked = List<(Int, Int, Int, Text)>()
  for change in Edit.all {
    files = @files
      .filter(
        ((file, content)) => file.expected == "Tiny"
          and edits_of(content).has(change)
          and not @has_entry(:change(change), file)
      )
      .map(pair => pair.0)
    first = files.first() else continue
    path = if files.size == 1 {
      first.path
    } else if files.all(file => holds("pad", file)) {
      "pad"
    } else {
      "."
    }

    ranked.push(
      (-files.size, Int(first), Int(change), proposal(files, path, "Tiny: {change.text()}"))
    )
  }

  bare = @files
    .filter(((file, content)) => @is_coverable(file, content) and not @has_entry(:no_notice, file))
    .map(pair => pair.0)
  cover = if bare.is_empty() { "" } else { proposal(bare, "pad", "no notice") }
  "{ranked.sorted().map(row => copy row.3).join("")}{cover}"
}

fn Model.write(self) {
  write_file("licenses/Twin.txt", "{sample_tree.tiny_reference}Enjoy it.")
  for folder in ["pad/own", "pad/ring"] { write_file("tree/{folder}/README", "") }
  for (file, content) in @files {
    header = if @broken.has(file) { with_breaks(header_of(content)) } else { header_of(content) }
    if file.is_license {
      write_file("tree/{file.path}", header)
    } else {
      write_source(file.path, header)
    }
  }

  lines = @entries.map(((scope, accepted)) => match accepted {
    :change(change) => "accept {scope.path} = Tiny: {change.text()}\n"
    :twin_change(change) => "accept {scope.path} = Twin: {change.text()}\n"
    :no_notice => "accept {scope.path} = no notice\n"
  })

  write_file("policy", "{rules}{lines.join("")}")
}

fn expect_agreement(model: Model) {
  model.write()
  result = run_check("--all")
  lines = result.stdout.lines()
  for (file, content) in model.files {
    at = lines.find_where(line => line.starts_with("{file.path}: ")) else panic("no line")
    expect lines[at].starts_with("{file.path}: {model.verdict(file, content)}")
    for index, change in edits_of(content) {
      expect lines[at + 1 + index].contains(change.words)
      expect lines[at + 1 + index].ends_with(" (accepted)")
        == model.has_entry(:change(change), file)
    }
  }

  for index, entry in model.entries {
    expect lines.has("policy line {5 + index}: unused") == not model.is_used(entry)
  }

  passes = model.files.all(
    ((file, content)) => model.has_own_notice(file, content) or model.is_covered(file, content)
  )
  expect result.exit_code == if passes { 0 } else { 1 }

  review = run_check("--review")
  totals = lines.last_items(2).map(line => "# {line}\n").join("")
  expect review.stdout == "{model.review()}{totals}"
  expect review.exit_code == result.exit_code
}

test "verdicts, unused entries and reviews agree with a plain model" (
  contents: [Content; 9],
  entries: Entries,
  broken: List<File>,
) with scenarios {
  set_time_limit(120s)

  // Each library has a file of its own, so that only the verdicts decide the exit code.
  files = File.all.filter_map(file => match contents[Int(file)] {
    :absent if file is :source | :inner => (file, Content.edited(none, none))
    :absent => none
    content => (file, content)
  })

  with_policy(rules, () => expect_agreement(Model { files, entries, broken }))
}

test "the model agrees on each change under each entry" with scenarios {
  (change, accepted) = (each(Edit.all), each(Edit.all))
  content: Content = :edited(change, change)
  files = File.all.map(file => (file, if file is :deep { Content.empty } else { content }))
  entries: Entries = [
    (:library, :change(accepted)),
    (:top, :twin_change(change)),
    (:top, :no_notice),
  ]
  with_policy(rules, () => expect_agreement(Model { files, entries }))
}
