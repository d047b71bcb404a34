// Shows the words of each comment, with a bar between comments.
fn comments(file_name: Str, source: Str) -> Text {
  styles = if languages.kind_of(file_name) is :source(own) { own } else { languages.common_styles }
  header = scan_top(source, styles).found
  var shown = List<Text>(), start = 0
  for end in header.comment_ends {
    shown.push(words.keys(header.words[start..end]).join(" "))
    start = end
  }

  shown.join(" | ")
}

test comments {
  "a.c", ""                                         => ""
  "a.c", "/*\n * One\n *\n * two\n */\nint three; // four" => "one two"
  "a.c", "/*******/\n/* One */\n/* two */\n/*******/" => "one two"
  "a.c", "// One\r\n//\r\n// two\r\n\r\n// three\r\n" => "one two | three"
  "a.c", "/**/ /* One"                              => "one"
  "a.c", "#include <one.h>\n/* two */"              => ""
  "a.java", "/* One */\n/** Two */"                 => "one | two"
  "a.js", "/** @license One */"                     => "one"
  "a.rs", "// One\n//! Two\n#![three]"              => "one | two"
  "a.rs", "#![one]\n// two"                         => ""
  "a.go", "//go:build linux\n\n// One\npackage two" => "one"
  "a.py", "#!/bin/python\n# -*- coding: utf-8 -*-\n# One\n\"\"\"Two\"\"\"" => "one | two"
  "a.py", "# One\n# coding: two"                    => "one coding two"
  "a.py", "# -*- coding: one\n# two -*-"            => "coding one two"
  "a.py", "# -*- C -*- one -*- two -*-"             => "one two"
  "a.py", "# One -*- two -*-"                       => "one two"
  "a.c", "/* vim: ts=4 */ /* One */"                => "one"
  "a.js", "/** @license\n * -*- js -*-\n * One */"  => "one"
  "a.xml", "<!--*-nxml-*-->\n<!-- One -->"          => "one"
  "a.m4", "dnl dnl -*- Autoconf -*- dnl\ndnl One"   => "one"
  "a.sh", "# One\n#!two three\n# four"              => "one two three four"
  "a.php", "<?php // One"                           => "one"
  "a.html", "<?xml version='1.0'?>\n<!DOCTYPE html>\n<!-- One -->" => "one"
  "a.lua", "--[[ One\ntwo ]]\nthree()"              => "one two"
  "a.bat", "@ECHO OFF\nREM One\nrem rem\nremove two" => "one rem"
  "a.xyz", "; One\n; two\nthree"                    => "one two"
}

test "words keep the lines that they have in the file" {
  header = scan_top("#!/bin/php\n<?php\n\n/* a\n b */ /* c */\n\n// d\n// e", [
    :slash_star,
    :slashes,
  ]).found
  expect header.words.map(word => word.line) == [4, 5, 5, 7, 8]
}

test "the start of a file gives its whole header, or isn't complete" {
  source = "<?xml version='1.0' ?>\n<!-- a long enough comment -->\n\nREM b\n<!-- c -->\n<code>and some more of it"
  styles: List<Style> = [:markup, :rem]
  whole = scan_top(source, styles).found
  expect scan_top(source, styles).is_complete
  for size in 0..source.size {
    start = scan_top(source[..size], styles)
    if start.is_complete { expect start.found == whole }
  }
}

// Shows the first line and the words of each run.
fn runs(source: Str) -> Text {
  scan_runs(source, [:slash_star, :slashes, :hash, :double_quotes]).found
    .map(run => "{run.words[0].line} {words.keys(run.words).join(" ")}")
    .join(" | ")
}

test runs {
  "// a\nx\n\n \t/* b */\n\n// c\ny\n// d"     => "1 a | 4 b c | 8 d"
  "x // a\n/* b */ y // c\n// d"               => "2 b | 3 d"
  "x\n/* a\n// b\n*/\n//\nx\n//\nx"            => "2 a b"
  "x\n#! a\n<?php\n# b"                        => "2 a | 4 b"
  "x = \"\"\"a\n# b\n\"\"\"\nc\n\"\"\"d\"\"\"" => "2 b | 5 d"
  "x = '\"\"\"' # \"\"\"\n\"\"\"a\"\"\""       => "2 a"
  "{"x\n".repeat(49)}// a\n\n// b\nx\n// c"    => "50 a b"
  "x{"\n".repeat(50)}// a"                     => ""
}

test "the start of a file gives all of its runs, or isn't complete" {
  code = each("x\n", "\n").repeat(each(46, 47, 48))
  source =
    "x\n<!-- a -->{code} <!-- b -->\n\n<!-- a long enough comment -->\n<code>and some more of it"
  styles: List<Style> = [:markup]
  whole = scan_runs(source, styles).found
  expect scan_runs("{source}\n{source}", styles) == Scanned { found: whole, is_complete: true }
  for size in 0..source.size {
    start = scan_runs(source[..size], styles)
    if start.is_complete { expect start.found == whole }
  }
}

table Setting | text: Str {
  emacs       | "-*- Mode: C; tab-width: 4 -*-"
  tight_emacs | "-*-nxml-*-"
  coding      | "coding: utf-8"
  coding_is   | "coding=utf-8"
  encoding    | "encoding: utf-8"
  vim         | "vim: set ts=4:"
  go          | "go:build linux"
  old_go      | "+build linux"
  docker      | "syntax=docker/dockerfile:1"
  ruby        | "frozen_string_literal: true"
}

// What a line may have on either side of its text, beside the marks that make it a comment.
table Marks | text: Str {
  nothing   | ""
  space     | " "
  hashes    | "## "
  semis     | ";; "
  stars     | " ** "
  dashes    | " -- "
  bang      | "! "
  drawn_box | " ║ "
}

data MarkedSetting { before: Marks, setting: Setting?, after: Marks }
type MarkedSettings = List<MarkedSetting> where it.size <= 3

// Makes one block of the lines, or gives each its own marks.
fn in_style(style: Style, lines: [Text], is_one_block: Bool) -> Text {
  if is_one_block and not style.close.is_empty() {
    return "{style.open}{lines.join("\n")}{style.close}"
  }

  gap = if style.open[style.open.size - 1].is_letter() { " " } else { "" }
  lines.map(line => "{style.open}{gap}{line}{style.close}").join("\n")
}

test "a header has every word but those of its opening settings, whatever their marks" (
  style: Style,
  is_one_block: Bool,
  opening: MarkedSettings,
  has_words_after: Bool,
) {
  var lines = List<Text>(), expected = List<(Text, Int)>()
  for at, line in opening {
    var text = copy (line.setting?.text else "")
    if has_words_after and at == opening.size - 1 and text.starts_with("-*-") {
      text.add(" resale")
      expected.push(("resale", at + 1))
    }

    lines.push(" {line.before.text}{text}{line.after.text}")
  }

  // After the first word, nothing is a setting.
  lines.append([" one", " coding: two"])
  expected.append([("one", lines.size - 1), ("coding", lines.size), ("two", lines.size)])
  header = scan_top(in_style(style, lines, is_one_block), [style]).found
  expect header.words.map(word => (word.key, word.line)) == expected
}
