fn known() -> List<Reference> {
  [
    references.parse("MIT", `Copyright (c){year} {holder}. Keep this list, and keep this holder.`),
    references.parse("Zlib", "Use it as you like."),
  ]
}

const sample = """
  # The order of the rules doesn't matter.
  library vendor/z lib-1.3/ = Zlib, MIT as zlib
  folder  . = MIT
  library ./vendor/pad=MIT

  owner   Acme, Inc.
  ignore  *.min.js
  ignore  /build/
  """

test "the deepest folder's rule applies" {
  policy = parse(sample, known())
  top = Rule { folder: "", licenses: ["MIT"] }
  expect policy.rule_for("main.c") == top
  expect policy.rule_for("vendor/padding/a.c") == top
  expect policy.rule_for("vendor/pad/src/a.c")
    == Rule { folder: "vendor/pad", licenses: ["MIT"], library: "pad" }
  expect policy.rule_for("vendor/z lib-1.3/a.c")
    == Rule { folder: "vendor/z lib-1.3", licenses: ["Zlib", "MIT"], library: "zlib" }
  expect parse("folder src = MIT", known()).rule_for("main.c") is none
}

test "owners and ignored files are read" {
  policy = parse(sample, known())
  expect policy.owners == ["Acme, Inc."]
  expect policy.ignores("web/app.min.js", false) and policy.ignores("build", true)
  expect policy.ignores("vendor/pad/.git", true)
  expect not policy.ignores("src/build", true)
}

test "a mistake is refused, with its line" {
  mistake = each(
    "folders a = MIT",
    "owner",
    "folder a MIT",
    "folder = MIT",
    "folder /a = MIT",
    "folder ../a = MIT",
    "folder a =",
    "folder a = GPL",
    "folder a = MIT as b",
    "library . = MIT",
    "library src/ = Zlib",
  )
  expect parse("folder src = MIT\n{mistake}", known()) fails BadPolicy { line: 2, .. }
}

// Returns the spot, the number of missing words and the added ones, or why the entry is refused.
fn read_change(change: Str) -> Text {
  policy = parse("accept src = MIT: {change}", known()) catch BadPolicy(e) {
    return e.message.cut(',').0
  }

  [:change(read)] = policy.accepted.keys() else panic("expected one alteration")
  "{read.site.spot} -{read.site.missing_count} +{read.added.join(" ")}"
}

test read_change {
  `added "The MIT-License." at the start`            => "0 -0 +the mit license"
  `added "© {year} a=b:c" after "COPYRIGHT"`         => "1 -0 +c year a b c"
  `added "at the start" after "{holder}"`            => "4 -0 +at the start"
  `added "x" after "holder"`                         => "11 -0 +x"
  `added "x" after "keep this"`                      => "6 -0 +x"
  `added "x" after "and keep this"`                  => "10 -0 +x"
  `missing "{year}{holder}"   after  "©"`            => "2 -2 +"
  `"Copr." in place of "Copyright (c)" at the start` => "0 -2 +copr"
  `added "x" after "year"`                           => "MIT has no such place"
  `added "x" after "keep list"`                      => "MIT has no such place"
  `missing "holder" after "keep this"`               => "MIT doesn't have the missing words at that place"
  `missing "holder" after "{year}"`                  => "MIT doesn't have the missing words at that place"
  `missing "holder too" after "and keep this"`       => "MIT doesn't have the missing words at that place"
  `added "x" after "{yyyy}"`                         => `only {year}`
  `added "..." at the start`                         => "there are no words between a pair of quotes"
  `added "x" after ""`                               => "there are no words between a pair of quotes"
}

test "a malformed entry is refused, with its line" {
  mistake = each(
    "",
    "a",
    "a = MIT",
    "a = MIT:",
    "no notice",
    "= no notice",
    "../a = no notice",
    "a = no notices",
    "a = MIT: no notice",
    `a = MIT added "x" at the start`,
    `a MIT: added "x" at the start`,
    `= MIT: added "x" at the start`,
    `/a = MIT: added "x" at the start`,
    `a/.. = MIT: added "x" at the start`,
    `a = GPL: added "x" at the start`,
    `a = MIT, Zlib: added "x" at the start`,
    `a = MIT: added "x"`,
    `a = MIT: added x at the start`,
    `a = MIT: added "x at the start`,
    `a = MIT: added "an "x" too" at the start`,
    `a = MIT: "x" at the start`,
    `a = MIT: in place of "Copyright" at the start`,
    `a = MIT: added "x" in place of "Copyright" at the start`,
    `a = MIT: added "x" before "Copyright"`,
    `a = MIT: added "x" after "Copyright" (accepted)`,
  )
  expect parse("folder . = MIT\naccept {mistake}", known()) fails BadPolicy { line: 2, .. }
}

fn missing_one(reference: Size, spot: Size) -> Alteration {
  Alteration { site: Site { reference, spot, missing_count: 1 }, added: [] }
}

test "entries add up, and each applies to its own file or folder" {
  paths = [".", "./src/", "src/a.c", `a = "b": c`]
  text = paths.map(path => "accept {path} = Zlib: missing \"Use\" at the start").join("\n")
  policy = parse(text, known())
  change = missing_one(reference: 1, spot: 0)
  expect policy.lines_accepting(:change(change), "src/a.c") == [1, 2, 3]
  expect policy.lines_accepting(:change(change), "src/a.cc") == [1, 2]
  expect policy.lines_accepting(:change(change), each("src2/a.c", "lib/src/a.c", "sr")) == [1]
  expect policy.lines_accepting(:change(change), `a = "b": c/d`) == [1, 4]
  expect policy.lines_accepting(:change(missing_one(reference: 0, spot: 0)), "src/a.c") == []
  expect policy.lines_accepting(:no_notice, "src/a.c") == []
}

test "an entry applies to each reference of its name, at that one's own spot" {
  texts = ["Keep this list", "Keep nothing", "Please keep this list"]
  twins = texts.map(text => references.parse("MIT", text))
  policy = parse(`accept . = MIT: missing "list" after "this"`, twins)
  expect policy.accepted.keys()
    == [:change(missing_one(reference: 0, spot: 2)), :change(missing_one(reference: 2, spot: 3))]
}
