// What the release manager expects in each folder.
import glob

// The licenses that are accepted in a folder, and in those below it that have no rule of their own.
// `folder` is empty for the top of the tree, and otherwise ends with a slash. If the folder holds a
// borrowed library, `library` is the name by which the notices file has to mention it.
pub data Rule { folder: Text, licenses: List<Text>, library: Text? = none }

pub type Policy {
  pub readonly rules: List<Rule>,
  pub readonly owners: List<Text>,  // holders who need no credit
  ignored: glob.Gitignore,
}

pub data BadPolicy { line: Int, message: Text }

BadPolicy is Shown {
  fn text(self) -> Text { "line {@line}: {@message}" }
}

pub fn parse(text: Str, known_licenses: [Text]) -> Policy {
  var rules = List<Rule>(), owners = List<Text>(), patterns = ".git\n.hg\n.svn\n"
  for index, written in text.lines() {
    line = index + 1
    entry = written.trim()
    if entry.is_empty() or entry.starts_with("#") { continue }
    match entry.words_n(2) {
      ["owner", name] => owners.push(name)
      ["ignore", pattern] => patterns.add("{pattern}\n")
      [kind, rest] if kind is "folder" | "library" => {
        rule = parse_rule(rest, kind == "library", known_licenses, line)
        if rules.any(other => other.folder == rule.folder) {
          fail BadPolicy { line, message: "this folder already has a rule" }
        }

        rules.push(rule)
      }
      else => fail BadPolicy {
        line,
        message: "expected folder, library, owner or ignore, and then a value",
      }
    }
  }

  Policy { rules, owners, ignored: glob.parse_gitignore(patterns) }
}

// Reads "PATH = LICENSE, LICENSE", which for a library may end with "as NAME".
fn parse_rule(text: Str, is_library: Bool, known_licenses: [Text], line: Int) -> Rule {
  (path, some(value)) = text.cut_last('=')
    else fail BadPolicy { line, message: "expected PATH = LICENSE" }
  names = path.trim().split('/').filter(name => name is not "" | ".")
  if path.is_blank() or path.starts_with("/") or names.has("..") {
    fail BadPolicy { line, message: "expected a path inside the tree, or . for its top" }
  }

  (listed, alias) = if is_library { value.cut_text(" as ") } else { (value, none) }
  var licenses = List<Text>()
  for name in listed.split(',') {
    license = known_licenses.first_where(known => known == name.trim())
      else fail BadPolicy { line, message: "no reference text is named \"{name.trim()}\"" }
    licenses.push(license)
  }

  folder = names.map(name => "{name}/").join("")
  if not is_library { return Rule { folder, licenses } }
  library = alias
    else names.last()
    else fail BadPolicy { line, message: "name this library, with \"as NAME\"" }
  Rule { folder, licenses, library: library.trim() }
}

// Returns the rule of the deepest folder that the file is in.
pub fn Policy.rule_for(self, path: Str) -> Rule? {
  claim (result is none) == not @rules.any(rule => path.starts_with(rule.folder))
  claim if result is some(chosen) {
    @rules.has(chosen) and path.starts_with(chosen.folder) and every rule in @rules {
      if path.starts_with(rule.folder) { rule.folder.size <= chosen.folder.size }
    }
  }

  @rules.filter(rule => path.starts_with(rule.folder)).max_by(rule => rule.folder.size)
}

// Returns whether the file is in the library's folder, and not in another library inside that.
pub fn Policy.is_in_library(self, path: Str, library: Rule) -> Bool {
  path.starts_with(library.folder)
    and not @rules.any(
      inner => inner.library is not none
        and inner.folder.size > library.folder.size
        and path.starts_with(inner.folder)
    )
}

pub fn Policy.ignores(self, path: Str, is_folder: Bool) -> Bool {
  @ignored.ignores(path, is_folder)
}

pub spec fn Policy.expects(self, license: Str, path: Str) -> Bool {
  @rule_for(path) is some(rule) and rule.licenses.has(license)
}

// No license is accepted where no rule applies.
pub fn Policy.licenses_for(self, path: Str) -> List<Text> {
  claim every license: Text { result.has(license) == @expects(license, path) }

  @rule_for(path)?.licenses else []
}
