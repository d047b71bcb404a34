// Shows the words of each comment, with a bar between comments.
fn comments(file_name: Str, source: Str) -> Text {
  styles = if languages.kind_of(file_name) is :source(own) { own } else { languages.common_styles }
  header = of_source(source, styles)
  var shown = List<Text>(), start = 0
  for end in header.comment_ends {
    shown.push(words.keys(header.words[start..end]).join(" "))
    start = end
  }

  shown.join(" | ")
}

test comments {
  "a.c", ""                                         => ""
  "a.c", "/*\n * One\n *\n * two\n */\nint three; // four" => "one two"
  "a.c", "/*******/\n/* One */\n/* two */\n/*******/" => "one two"
  "a.c", "// One\r\n//\r\n// two\r\n\r\n// three\r\n" => "one two | three"
  "a.c", "/**/ /* One"                              => "one"
  "a.c", "#include <one.h>\n/* two */"              => ""
  "a.java", "/* One */\n/** Two */"                 => "one | two"
  "a.js", "/** @license One */"                     => "one"
  "a.rs", "// One\n//! Two\n#![three]"              => "one | two"
  "a.rs", "#![one]\n// two"                         => ""
  "a.go", "//go:build linux\n\n// One\npackage two" => "one"
  "a.py", "#!/bin/python\n# -*- coding: utf-8 -*-\n# One\n\"\"\"Two\"\"\"" => "one | two"
  "a.py", "# One\n# coding: two"                    => "one coding two"
  "a.sh", "# One\n#!two three\n# four"              => "one two three four"
  "a.php", "<?php // One"                           => "one"
  "a.html", "<?xml version='1.0'?>\n<!DOCTYPE html>\n<!-- One -->" => "one"
  "a.lua", "--[[ One\ntwo ]]\nthree()"              => "one two"
  "a.bat", "@ECHO OFF\nREM One\nrem rem\nremove two" => "one rem"
  "a.xyz", "; One\n; two\nthree"                    => "one two"
}

test "words keep the lines that they have in the file" {
  header =
    of_source("#!/bin/php\n<?php\n\n/* a\n b */ /* c */\n\n// d\n// e", [:slash_star, :slashes])
  expect header.words.map(word => word.line) == [4, 5, 5, 7, 8]
}

test "the start of a file gives its whole header, or none" {
  source = "<?xml version='1.0' ?>\n<!-- a long enough comment -->\n\nREM b\n<!-- c -->\n<code>and some more of it"
  styles: List<Style> = [:markup, :rem]
  whole = of_source(source, styles)
  expect of_source_start(source, styles) == whole
  for size in 0..source.size {
    if of_source_start(source[..size], styles) is some(header) { expect header == whole }
  }
}
