// Passes over what may come ahead of a notice and is no part of it: a preamble such as a "#!" line,
// and the settings for an editor or a compiler.
import ./languages { Style }
import ./words

// What has to come first in a file, even ahead of its notice, and how each ends.
const preambles: List<(Text, Text)> = [
  ("#!", "\n"),
  ("<?xml", ">"),
  ("<!doctype", ">"),
  ("<?php", ""),
  ("@echo off", ""),
  ("@charset", ";"),
]

// Returns what follows the preamble, if the text begins with one.
pub fn skip_preamble(text: Str) -> Str? {
  if text.starts_with("#![") or text.starts_with("#!\n") { return none }
  (open, close) = try preambles.first_where(preamble => languages.is_opened_by(text, preamble.0))
  rest = text[open.size..]
  if close.is_empty() { rest } else { rest.cut_text(close).1 else "" }
}

// How each setting for an editor or a compiler begins, other than one between two "-*-".
const settings: List<Text> = [
  "coding:", "coding=", "encoding:", "vim:", "go:build", "+build", "syntax=",
  "frozen_string_literal:",
]

// Returns what follows the setting, if a comment's line has one with only marks ahead of it, and
// otherwise the whole line. A line break at its end is always kept.
pub fn skip_setting(line: Str, style: Style) -> Str {
  line_break = line[line.find_or_end('\n')..]
  if line.cut_text("-*-") is (before, some(inside)) and is_just_marks(before, style) {
    after = inside.cut_text("-*-").1 else return line
    return if is_just_marks(after, style) { line_break } else { after }
  }

  has_setting = settings.any(
    setting => line.find_bytes(setting) is some(at) and is_just_marks(line[..at], style)
  )
  if has_setting { line_break } else { line }
}

// Around a setting, even a mark that's a word, such as REM, may be doubled or close the line.
fn is_just_marks(text: Str, style: Style) -> Bool {
  words.split_comment(text).all(word => word.key == style.open.trim_prefix("@"))
}
