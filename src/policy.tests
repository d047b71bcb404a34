const known: List<Text> = ["MIT", "Zlib"]

const sample = """
  # The order of the rules doesn't matter.
  library vendor/z lib-1.3/ = Zlib, MIT as zlib
  folder  . = MIT
  library ./vendor/pad=MIT

  owner   Acme, Inc.
  ignore  *.min.js
  ignore  /build/
  """

test "the deepest folder's rule applies" {
  policy = parse(sample, known)
  top = Rule { folder: "", licenses: ["MIT"] }
  expect policy.rule_for("main.c") == top
  expect policy.rule_for("vendor/padding/a.c") == top
  expect policy.rule_for("vendor/pad/src/a.c")
    == Rule { folder: "vendor/pad/", licenses: ["MIT"], library: "pad" }
  expect policy.rule_for("vendor/z lib-1.3/a.c")
    == Rule { folder: "vendor/z lib-1.3/", licenses: ["Zlib", "MIT"], library: "zlib" }
  expect parse("folder src = MIT", known).rule_for("main.c") is none
}

test "owners and ignored files are read" {
  policy = parse(sample, known)
  expect policy.owners == ["Acme, Inc."]
  expect policy.ignores("web/app.min.js", false) and policy.ignores("build", true)
  expect policy.ignores("vendor/pad/.git", true)
  expect not policy.ignores("src/build", true)
}

test "a mistake is refused, with its line" {
  mistake = each(
    "folders a = MIT",
    "owner",
    "folder a MIT",
    "folder = MIT",
    "folder /a = MIT",
    "folder ../a = MIT",
    "folder a =",
    "folder a = GPL",
    "folder a = MIT as b",
    "library . = MIT",
    "library src/ = Zlib",
  )
  expect parse("folder src = MIT\n{mistake}", known) fails BadPolicy { line: 2, .. }
}
