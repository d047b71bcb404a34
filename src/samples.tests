// Real license texts for the tests.
import ./references { Reference }

const files = embed "../example/licenses/"

pub fn all() -> List<Reference> {
  files.map(((file, bytes)) => references.parse(file.trim_suffix(".txt"), bytes.utf8_lossy()))
}

// Returns the license's text with its blanks filled.
pub fn notice(license: Str, holder: Str = "Acme, Inc.") -> Text {
  (_, bytes) = files.first_where(file => file.0 == "{license}.txt") else panic("no such sample")
  bytes.utf8_lossy()
    .replace(`{year}`, "2019-2021")
    .replace(`{holder}`, holder)
    .replace(`{name}`, "THE AUTHORS")
}

pub fn commented(mark: Str, text: Str) -> Text {
  text.lines().map(line => "{mark} {line}\n").join("")
}
