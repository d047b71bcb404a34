// What the release manager expects in each folder.
import glob
import ./alterations { Alteration, BadWording, Site }
import ./references { BadReference, Reference }
import ./tree_paths { is_inside, is_within }

// The licenses that are accepted in a folder, and in those below it that have no rule of their own.
// If the folder holds a borrowed library, `library` is the name by which the notices file has to
// mention it.
pub data Rule { folder: Text, licenses: List<Text>, library: Text? = none }

// An "accept" entry, for a file or a folder.
pub data Entry { line: Int, path: Text }

// What an entry accepts.
pub type Subject = change(Alteration) | no_notice

pub type Policy {
  pub readonly rules: List<Rule>,
  pub readonly owners: List<Text>,  // holders who need no credit
  pub readonly accepted: Map<Subject, List<Entry>>,
  pub readonly changes: alterations.Index,  // those that are subjects of `accepted`
  ignored: glob.Gitignore,
}

pub data BadPolicy { line: Int, message: Text }

BadPolicy is Shown {
  fn text(self) -> Text { "line {@line}: {@message}" }
}

pub fn parse(text: Str, known: [Reference]) -> Policy {
  known_licenses = known.map(reference => reference.name)
  var accepted = Map<Subject, List<Entry>>(), changes = alterations.Index()
  var rules = List<Rule>(), owners = List<Text>(), patterns = ".git\n.hg\n.svn\n"
  for index, written in text.lines() {
    line = index + 1
    entry = written.trim()
    if entry.is_empty() or entry.starts_with("#") { continue }
    match entry.words_n(2) {
      ["owner", name] => owners.push(name)
      ["ignore", pattern] => patterns.add("{pattern}\n")
      ["accept", rest] => {
        (path, subjects) = parse_entry(rest, known, line)
        for subject in subjects {
          accepted.get_or_insert(subject, []).push(Entry { line, path })
          if subject is :change(alteration) { changes.add(alteration) }
        }
      }
      [kind, rest] if kind is "folder" | "library" => {
        rule = parse_rule(rest, kind == "library", known_licenses, line)
        if rules.any(other => other.folder == rule.folder) {
          fail BadPolicy { line, message: "this folder already has a rule" }
        }

        rules.push(rule)
      }
      else => fail BadPolicy {
        line,
        message: "expected folder, library, owner, ignore or accept, and then a value",
      }
    }
  }

  Policy { rules, owners, accepted, changes, ignored: glob.parse_gitignore(patterns) }
}

// Reads "PATH = LICENSE, LICENSE", which for a library may end with "as NAME".
fn parse_rule(text: Str, is_library: Bool, known_licenses: [Text], line: Int) -> Rule {
  (folder, value) = cut_path(text, line)
  (listed, alias) = if is_library { value.cut_text(" as ") } else { (value, none) }
  var licenses = List<Text>()
  for name in listed.split(',') {
    license = known_licenses.first_where(known => known == name.trim())
      else fail unknown_license(name.trim(), line)
    licenses.push(license)
  }

  if not is_library { return Rule { folder, licenses } }
  if alias is none and folder.is_empty() {
    fail BadPolicy { line, message: "name this library, with \"as NAME\"" }
  }

  library = alias else tree_paths.last_name(folder)
  Rule { folder, licenses, library: library.trim() }
}

// Reads "PATH = VALUE", and spells the path as the walk does.
fn cut_path(text: Str, line: Int) -> (Text, Str) {
  (path, some(value)) = text.cut_last('=')
    else fail BadPolicy { line, message: "expected PATH = LICENSE" }
  names = path.trim().split('/').filter(name => name is not "" | ".")
  if path.is_blank() or path.starts_with("/") or names.has("..") {
    fail BadPolicy { line, message: "expected a path inside the tree, or . for its top" }
  }

  (names.join("/"), value)
}

fn unknown_license(name: Str, line: Int) -> BadPolicy {
  BadPolicy { line, message: "no reference text is named \"{name}\"" }
}

// Reads "PATH = no notice" or "PATH = LICENSE: CHANGE PLACE". Two references may have one name, as
// MIT and MIT.txt do, so it returns the alteration of each that has the place and the missing
// words.
fn parse_entry(text: Str, known: [Reference], line: Int) -> (Text, List<Subject>) {
  if text.cut_last('=').1?.trim() == "no notice" { return (cut_path(text, line).0, [:no_notice]) }

  (head, wording) = alterations.cut_wording(text) catch e {
    fail BadPolicy {
      line,
      message: match e {
        BadWording(bad) => "{bad}"
        BadReference(_) => `only {year}, {holder} and {name} are blanks`
      },
    }
  }

  (path, value) = cut_path(head, line)
  license = value.trim()
  if not known.any(reference => reference.name == license) { fail unknown_license(license, line) }
  var named = List<Alteration>(), has_place = false
  for index, reference in known {
    if reference.name != license { continue }
    spot = reference.spot_after(wording.after) else continue
    has_place = true
    if not reference.has_at(wording.missing, spot) { continue }
    site = Site { reference: index, spot, missing_count: wording.missing.size }
    named.push(Alteration { site, added: wording.added })
  }

  if not has_place {
    fail BadPolicy { line, message: "{license} has no such place" }
  }

  if named.is_empty() {
    fail BadPolicy { line, message: "{license} doesn't have the missing words at that place" }
  }

  (path, named.map(alteration => Subject.change(alteration)))
}

pub fn Policy.accepts(self, subject: Subject, file: Str) -> Bool {
  @accepted.get(subject) is some(entries) and entries.any(entry => is_within(file, entry.path))
}

// Returns the lines of the entries that accept this in the file.
pub fn Policy.lines_accepting(self, subject: Subject, file: Str) -> List<Int> {
  entries = @accepted.get(subject) else return []
  entries.filter_map(entry => if is_within(file, entry.path) { entry.line } else { none })
}

// Returns the rule of the deepest folder that the file is in.
pub fn Policy.rule_for(self, path: Str) -> Rule? {
  claim (result is none) == not @rules.any(rule => is_inside(path, rule.folder))
  claim if result is some(chosen) {
    @rules.has(chosen) and is_inside(path, chosen.folder) and every rule in @rules {
      if is_inside(path, rule.folder) { rule.folder.size <= chosen.folder.size }
    }
  }

  @rules.filter(rule => is_inside(path, rule.folder)).max_by(rule => rule.folder.size)
}

// Returns whether the file is in the library's folder, and not in another library inside that.
pub fn Policy.is_in_library(self, path: Str, library: Rule) -> Bool {
  is_inside(path, library.folder)
    and not @rules.any(
      inner => inner.library is not none
        and inner.folder.size > library.folder.size
        and is_inside(path, inner.folder)
    )
}

pub fn Policy.ignores(self, path: Str, is_folder: Bool) -> Bool {
  @ignored.ignores(path, is_folder)
}

pub spec fn Policy.expects(self, license: Str, path: Str) -> Bool {
  @rule_for(path) is some(rule) and rule.licenses.has(license)
}

// No license is accepted where no rule applies.
pub fn Policy.licenses_for(self, path: Str) -> List<Text> {
  claim every license: Text { result.has(license) == @expects(license, path) }

  @rule_for(path)?.licenses else []
}
