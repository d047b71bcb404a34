// Tells from a file's name what kind of file it is, and how it marks its comments.

// A way to mark a comment. One with no `close` runs to the end of its line. The first style that
// fits is used, so a mark has to come before any shorter one that it begins with.
pub table Style | open: Str | close: Str {
  slash_star    | "/*"      | "*/"
  slashes       | "//"      | ""
  julia_block   | "#="      | "=#"
  lisp_block    | "#|"      | "|#"
  cmake_block   | "#[["     | "]]"
  nim_block     | "#["      | "]#"
  nim_doc_block | "##["     | "]##"
  hash          | "#"       | ""
  lua_block     | "--[["    | "]]"
  dashes        | "--"      | ""
  semicolon     | ";"       | ""
  matlab_block  | "%\{"     | "%}"
  percent       | "%"       | ""
  markup        | "<!--"    | "-->"
  server_page   | "<%--"    | "--%>"
  powershell    | "<#"      | "#>"
  paren_star    | "(*"      | "*)"
  brace_dash    | "\{-"     | "-}"
  brace_hash    | "\{#"     | "#}"
  braces        | "\{"      | "}"
  double_quotes | "\"\"\""  | "\"\"\""
  single_quotes | "'''"     | "'''"
  raw_double    | "r\"\"\"" | "\"\"\""
  raw_single    | "r'''"    | "'''"
  u_double      | "u\"\"\"" | "\"\"\""
  u_single      | "u'''"    | "'''"
  ruby_block    | "=begin"  | "=end"
  apostrophe    | "'"       | ""
  quote         | "\""      | ""
  bang          | "!"       | ""
  colons        | "::"      | ""
  roff          | ".\\\""   | ""
  rem           | "rem"     | ""
  quiet_rem     | "@rem"    | ""
  dnl           | "dnl"     | ""
}

pub type Kind =
  | source(List<Style>)
  | unknown       // checked as source if it holds text
  | license_text  // all of it is the notice
  | document      // prose or data, with no place for a header

// The styles that are tried in a file of an unknown language.
pub const common_styles: List<Style> = [
  :slash_star,
  :slashes,
  :hash,
  :dashes,
  :semicolon,
  :percent,
  :markup,
  :paren_star,
  :brace_dash,
  :brace_hash,
  :double_quotes,
  :roff,
  :rem,
  :dnl,
]

pub fn kind_of(file_name: Str) -> Kind {
  name = file_name.lower_ascii()
  extension = name.cut_last('.').1 else ""
  if name == "cmakelists.txt" { return :source(styles_for("cmake")) }
  styles = styles_for(extension)
  if not styles.is_empty() { return :source(styles) }
  if extension is "json" | "jsonl" | "csv" | "tsv" | "lock" | "sum" | "map" | "svg" | "pdf" {
    return :document
  }

  if begins_like_license(name) or ends_like_license(file_name, extension) { return :license_text }
  if extension is "md" | "markdown" | "rst" | "txt" | "adoc" { return :document }
  if name is "readme" | "notice" | "authors" | "contributors" | "changelog" | "news" | "version"
      | "patents" | ".gitignore" | ".gitattributes" | ".gitmodules" | ".gitkeep" {
    return :document
  }

  :unknown
}

fn begins_like_license(name: Str) -> Bool {
  separators = ascii_set(".-_")
  name.cut_in(separators).0 is "license" | "licence" | "unlicense" | "copying" | "copyright"
}

// Only capitals count here, since a name such as check-license is more likely a script's.
fn ends_like_license(file_name: Str, extension: Str) -> Bool {
  stem = if extension is "txt" | "md" { file_name.cut_last('.').0 } else { file_name }
  stem.ends_with("LICENSE") or stem.ends_with("LICENCE") or stem.ends_with("COPYING")
}

// Returns no styles if the language isn't known.
fn styles_for(extension: Str) -> List<Style> {
  match extension {
    "c" | "h" | "cc" | "cpp" | "cxx" | "hh" | "hpp" | "hxx" | "cu" | "mm" | "cs" | "java" | "kt"
      | "kts" | "scala" | "groovy" | "gradle" | "go" | "rs" | "swift" | "dart" | "zig" | "stet"
      | "js" | "mjs" | "cjs" | "jsx" | "ts" | "tsx" | "css" | "scss" | "less" | "proto" | "sol"
      | "glsl" | "sv" => [:slash_star, :slashes]
    "m" => [:slash_star, :slashes, :matlab_block, :percent]  // Objective-C or MATLAB
    "php" | "tf" | "nix" => [:slash_star, :slashes, :hash]
    "sh" | "bash" | "zsh" | "pl" | "pm" | "r" | "tcl" | "awk" | "mk" | "yml" | "yaml" | "toml"
      | "ex" | "exs" => [:hash]
    "nim" => [:nim_block, :nim_doc_block, :hash]
    "py" | "pyi" | "pyx" | "bzl" => [
      :hash,
      :double_quotes,
      :single_quotes,
      :raw_double,
      :raw_single,
      :u_double,
      :u_single,
    ]
    "rb" => [:hash, :ruby_block]
    "jl" => [:julia_block, :hash]
    "cmake" => [:cmake_block, :hash]
    "ps1" | "psm1" => [:hash, :powershell]
    "m4" | "ac" => [:hash, :dnl]
    "sql" => [:slash_star, :hash, :dashes]
    "lua" => [:lua_block, :dashes]
    "hs" | "elm" => [:dashes, :brace_dash]
    "adb" | "ads" | "vhd" | "vhdl" => [:dashes]
    "lisp" | "el" | "scm" | "rkt" | "clj" => [:lisp_block, :semicolon]
    "erl" | "hrl" | "tex" | "sty" => [:percent]
    "html" | "htm" | "xml" | "xsl" | "xsd" | "vue" | "svelte" | "jsp" => [
      :markup,
      :server_page,
      :brace_hash,
    ]
    "ml" | "mli" | "fs" => [:slashes, :paren_star]
    "pas" => [:slashes, :paren_star, :braces]
    "vb" | "vbs" | "bas" => [:apostrophe, :rem]
    "vim" => [:quote]
    "f90" | "f95" => [:bang]
    "bat" | "cmd" => [:colons, :rem, :quiet_rem]
    else => []
  }
}
