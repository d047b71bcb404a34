// Real license texts for the tests, and a way to inspect a file with no disk.
import ./headers
import ./inspection { Comments, Inspection }
import ./languages { Style }
import ./references { Reference }

const files = embed "../example/licenses/"

pub fn all() -> List<Reference> {
  files.map(((file, bytes)) => references.parse(file.trim_suffix(".txt"), bytes.utf8_lossy()))
}

// Returns the license's text with its blanks filled.
pub fn notice(license: Str, holder: Str = "Acme, Inc.") -> Text {
  (_, bytes) = files.first_where(file => file.0 == "{license}.txt") else panic("no such sample")
  bytes.utf8_lossy()
    .replace(`{year}`, "2019-2021")
    .replace(`{holder}`, holder)
    .replace(`{name}`, "THE AUTHORS")
}

pub fn commented(mark: Str, text: Str) -> Text {
  text.lines().map(line => "{mark} {line}\n").join("")
}

// These inspect a file just as main does once it has read it.
pub fn inspect_source(
  source: Str,
  style: Style,
  known: [Reference],
  expected: [Text],
) -> Inspection {
  comments = Comments {
    top: headers.scan_top(source, [style]).found,
    runs: headers.scan_runs(source, [style]).found,
  }

  comments.inspect(known, expected)
}

pub fn inspect_license_file(text: Str, known: [Reference], expected: [Text]) -> Inspection {
  Comments { top: headers.of_plain_text(text) }.inspect(known, expected)
}
