// Reads the comments of one file in the tree, or says why it needs no notice.
import io
import ./decoding
import ./headers { Scanned }
import ./inputs { Inputs }
import ./inspection { Comments }
import ./languages

// Why something needs no notice.
pub table Skip | reason: Str {
  ignored      | "ignored by the policy"
  input        | "one of the check's own inputs"
  document     | "a document or data"
  binary       | "a binary file"
  link         | "a link that leads to nothing outside the tree"
  special      | "not a regular file"
}

pub spec fn may_skip(skip: Skip, entry: io.WalkEntry, inputs: Inputs) -> Bool {
  match skip {
    :ignored => inputs.policy.ignores(entry.name, entry.stat.kind is :folder)
    :input => any file in inputs.files { file.is_same_file(entry.stat) }
    :document => languages.kind_of(entry.name, is_binary: true) is :document
    :binary => languages.kind_of(entry.name, is_binary: true) is :unknown
    :link => entry.stat.kind is :link
    :special => entry.stat.kind is not :file | :link
  }
}

// Returns whether a link's target is a regular file other than one of the check's inputs.
pub spec fn is_to_check(target: io.Stat?, inputs: Inputs) -> Bool {
  target is some(stat)
    and stat.kind is :file
    and every file in inputs.files { not file.is_same_file(stat) }
}

pub data LinkLeadsOut {}

// Fails with a Skip if the entry needs no notice.
pub fn read_comments(entry: io.WalkEntry, inputs: Inputs) -> Comments {
  claim if fails Skip(skip) { may_skip(skip, entry, inputs) }
  claim if fails Skip(:binary)
      or fails Skip(:document) and languages.kind_of(entry.name) is not :document {
    any read_start returned bytes { bytes.has(0) }
  }

  claim if fails Skip(:link) {
    any io.stat(link) returned target { link == entry.path and not is_to_check(target, inputs) }
  }

  claim before io.read(path, _) { path == entry.path }
  claim before io.open(path) { path == entry.path }

  // No failure to read is passed over.
  claim if io.read failed _ or io.open failed _ or io.File.read_with failed _ { fails io.Error }
  claim if io.stat failed _ { fails io.Error or fails LinkLeadsOut }

  if inputs.policy.ignores(entry.name, entry.stat.kind is :folder) { fail Skip.ignored }
  if inputs.has_file(entry.stat) { fail Skip.input }
  if entry.stat.kind is :link {
    // The runtime denies a path that leaves the tree, here and when the file is opened.
    found = io.stat(entry.path) catch io.Error { reason: :denied, .. } { fail LinkLeadsOut {} }
    target = found else fail Skip.link
    if target.kind is not :file or inputs.has_file(target) { fail Skip.link }
  } else if entry.stat.kind is not :file {
    fail Skip.special
  }

  kind = languages.kind_of(entry.name)
  if kind is :document { fail Skip.document }
  file = io.open(entry.path)
  is_binary = kind is not :source(_) and decoding.is_binary(read_start(file, first_read_bytes))
  match if is_binary { languages.kind_of(entry.name, is_binary) } else { kind } {
    :document => fail Skip.document
    :license_text => Comments { top: headers.of_plain_text(decoding.decode(io.read(entry.path))) }
    :source(styles) => read_source(file, styles)
    :unknown => {
      if is_binary { fail Skip.binary }
      read_source(file, languages.common_styles)
    }
  }
}

const first_read_bytes = 8192

fn read_source(file: io.File, styles: [languages.Style]) -> Comments {
  claim if io.File.read_with failed _ { fails io.Error }

  top = read_enough(file, text => headers.scan_top(text, styles))
  if not inspection.lacks_notice(top) { return Comments { top } }
  Comments { top, runs: read_enough(file, text => headers.scan_runs(text, styles)) }
}

// Reads little more than `scan` needs, since a file such as a database dump may be huge.
fn read_enough<T: Owned>(file: io.File, scan: fn(Str) -> Scanned<T>) -> T {
  claim if io.File.read_with failed _ { fails io.Error }

  var wanted = first_read_bytes
  loop {
    bytes = read_start(file, wanted)
    scanned = scan(decoding.decode(bytes))
    if scanned.is_complete or bytes.size < wanted { return take scanned.found }
    wanted *= 4
  }
}

fn read_start(file: io.File, max_bytes: Size) -> List<u8> {
  var bytes = List<u8>()
  file.read_with(max_bytes: max_bytes, chunk => bytes.extend(chunk))
  bytes
}
