// Tells from a file's path what kind of file it is, and how it marks its comments.
import ./tree_paths { last_name, parent_of }

// A way to mark a comment. One with no `close` runs to the end of its line. The first style that
// fits is used, so a mark has to come before any shorter one that it begins with.
pub table Style | open: Str | close: Str {
  slash_star    | "/*"      | "*/"
  slashes       | "//"      | ""
  julia_block   | "#="      | "=#"
  lisp_block    | "#|"      | "|#"
  cmake_block   | "#[["     | "]]"
  nim_block     | "#["      | "]#"
  nim_doc_block | "##["     | "]##"
  hash          | "#"       | ""
  lua_block     | "--[["    | "]]"
  dashes        | "--"      | ""
  semicolon     | ";"       | ""
  matlab_block  | "%\{"     | "%}"
  percent       | "%"       | ""
  markup        | "<!--"    | "-->"
  server_page   | "<%--"    | "--%>"
  powershell    | "<#"      | "#>"
  paren_star    | "(*"      | "*)"
  brace_dash    | "\{-"     | "-}"
  brace_hash    | "\{#"     | "#}"
  braces        | "\{"      | "}"
  double_quotes | "\"\"\""  | "\"\"\""
  single_quotes | "'''"     | "'''"
  raw_double    | "r\"\"\"" | "\"\"\""
  raw_single    | "r'''"    | "'''"
  u_double      | "u\"\"\"" | "\"\"\""
  u_single      | "u'''"    | "'''"
  ruby_block    | "=begin"  | "=end"
  apostrophe    | "'"       | ""
  quote         | "\""      | ""
  bang          | "!"       | ""
  colons        | "::"      | ""
  roff          | ".\\\""   | ""
  rem           | "rem"     | ""
  quiet_rem     | "@rem"    | ""
  dnl           | "dnl"     | ""
}

// A mark that's a word, such as REM, may be in either case, and can't be the start of a longer
// word.
pub fn is_opened_by(text: Str, mark: Str) -> Bool {
  if not text.first_bytes(mark.size).equals_no_case_ascii(mark) { return false }
  not (mark[mark.size - 1].is_letter() and text.get(mark.size) is some(next) and next.is_letter())
}

pub type Kind =
  | source(List<Style>)
  | unknown       // checked as source if it holds text
  | license_text  // all of it is the notice
  | document      // prose or data, with no place for a header

// The styles that are tried in a file of an unknown language.
pub const common_styles: List<Style> = [
  :slash_star,
  :slashes,
  :hash,
  :dashes,
  :semicolon,
  :percent,
  :markup,
  :paren_star,
  :brace_dash,
  :brace_hash,
  :double_quotes,
  :roff,
  :rem,
  :dnl,
]

// `path` is relative to the top of the tree. `is_binary` only matters to what may be a license
// file.
pub fn kind_of(path: Str, is_binary: Bool = false) -> Kind {
  file_name = last_name(path)
  name = file_name.lower_ascii()
  extension = name.cut_last('.').1 else ""
  if name == "cmakelists.txt" { return :source(styles_for("cmake")) }
  styles = styles_for(extension)
  if not styles.is_empty() { return :source(styles) }
  if extension is "json" | "jsonl" | "csv" | "tsv" | "lock" | "sum" | "map" | "svg" | "pdf" {
    return :document
  }

  may_be_license = not is_binary or extension is "" | "txt" | "md"
  is_named_as_license =
    begins_like_license(name) or ends_like_license(file_name, extension) or is_among_licenses(path)
  if may_be_license and is_named_as_license { return :license_text }
  if extension is "md" | "markdown" | "rst" | "txt" | "adoc" { return :document }
  if name is "readme" | "notice" | "authors" | "contributors" | "changelog" | "news" | "version"
      | "patents" | ".gitignore" | ".gitattributes" | ".gitmodules" | ".gitkeep" {
    return :document
  }

  :unknown
}

fn begins_like_license(name: Str) -> Bool {
  separators = ascii_set(".-_")
  word = without_ending(name.cut_in(separators).0, "s")
  word is "license" | "licence" | "unlicense" | "copying" | "copyright"
}

// Only capitals count here, since a name such as check-license is more likely a script's.
fn ends_like_license(file_name: Str, extension: Str) -> Bool {
  stem = if extension is "txt" | "md" { file_name.cut_last('.').0 } else { file_name }
  start = without_ending(stem, "S")
  start.ends_with("LICENSE") or start.ends_with("LICENCE") or start.ends_with("COPYING")
}

// Drops the plural or the number of a name such as LICENSES or COPYING3.
fn without_ending(stem: Str, plural: Str) -> Str {
  digits = ascii_set("0123456789")
  stem.strip_suffix(plural) else stem.trim_end_chars(digits)
}

// Returns whether the file is directly in a LICENSES folder, and isn't one that tells about it.
fn is_among_licenses(path: Str) -> Bool {
  lower = path.lower_ascii()
  name = last_name(lower)
  last_name(parent_of(lower)) is "licenses" | "licences"
    and not ["readme", "notice", "authors"].any(start => name.starts_with(start))
}

// Returns no styles if the language isn't known.
fn styles_for(extension: Str) -> List<Style> {
  match extension {
    "c" | "h" | "cc" | "cpp" | "cxx" | "hh" | "hpp" | "hxx" | "cu" | "mm" | "cs" | "java" | "kt"
      | "kts" | "scala" | "groovy" | "gradle" | "go" | "rs" | "swift" | "dart" | "zig" | "stet"
      | "js" | "mjs" | "cjs" | "jsx" | "ts" | "tsx" | "css" | "scss" | "less" | "proto" | "sol"
      | "glsl" | "sv" => [:slash_star, :slashes]
    "m" => [:slash_star, :slashes, :matlab_block, :percent]  // Objective-C or MATLAB
    "php" | "tf" | "nix" => [:slash_star, :slashes, :hash]
    "sh" | "bash" | "zsh" | "pl" | "pm" | "r" | "tcl" | "awk" | "mk" | "yml" | "yaml" | "toml"
      | "ex" | "exs" => [:hash]
    "nim" => [:nim_block, :nim_doc_block, :hash]
    "py" | "pyi" | "pyx" | "bzl" => [
      :hash,
      :double_quotes,
      :single_quotes,
      :raw_double,
      :raw_single,
      :u_double,
      :u_single,
    ]
    "rb" => [:hash, :ruby_block]
    "jl" => [:julia_block, :hash]
    "cmake" => [:cmake_block, :hash]
    "ps1" | "psm1" => [:hash, :powershell]
    "m4" | "ac" => [:hash, :dnl]
    "sql" => [:slash_star, :hash, :dashes]
    "lua" => [:lua_block, :dashes]
    "hs" | "elm" => [:dashes, :brace_dash]
    "adb" | "ads" | "vhd" | "vhdl" => [:dashes]
    "lisp" | "el" | "scm" | "rkt" | "clj" => [:lisp_block, :semicolon]
    "erl" | "hrl" | "tex" | "sty" => [:percent]
    "html" | "htm" | "xml" | "xsl" | "xsd" | "vue" | "svelte" | "jsp" => [
      :markup,
      :server_page,
      :brace_hash,
    ]
    "ml" | "mli" | "fs" => [:slashes, :paren_star]
    "pas" => [:slashes, :paren_star, :braces]
    "vb" | "vbs" | "bas" => [:apostrophe, :rem]
    "vim" => [:quote]
    "f90" | "f95" => [:bang]
    "bat" | "cmd" => [:colons, :rem, :quiet_rem]
    else => []
  }
}
