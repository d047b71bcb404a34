// Reads the files that the release manager supplies.
import io
import ./credits { Credits }
import ./decoding
import ./policy { Policy }
import ./references { Reference }

// `files` identifies the inputs themselves, which aren't checked if they're inside the tree.
pub data Inputs {
  references: List<Reference>,
  policy: Policy,
  notices: Credits,
  files: List<io.Stat>,
}

pub fn Inputs.has_file(self, stat: io.Stat) -> Bool { @files.any(file => file.is_same_file(stat)) }

// A mistake in what was supplied, which keeps the check from starting.
pub data BadInput { message: Text }

pub fn read(licenses: Path, policy_file: Path, notices_file: Path) -> Inputs {
  var known = List<Reference>(), files = List<io.Stat>()
  for name in io.list_names(licenses) {
    if name.starts_with(".") { continue }
    path: Path = "{licenses}/{name}"
    text = read_text(path, edit files)
    reference = references.parse(name.trim_suffix(".txt"), text) catch e {
      fail BadInput { message: "{path}: {e}" }
    }

    known.push(reference)
  }

  if known.is_empty() {
    fail BadInput { message: "{licenses}: there are no reference texts here" }
  }

  policy_text = read_text(policy_file, edit files)
  parsed = policy.parse(policy_text, known) catch e {
    fail BadInput { message: "{policy_file}: {e}" }
  }

  notices = Credits(read_text(notices_file, edit files))
  Inputs { references: known, policy: parsed, notices, files }
}

fn read_text(path: Path, edit files: List<io.Stat>) -> Text {
  file = io.open(path)
  files.push(file.stat())
  decoding.decode(file.read_all())
}
