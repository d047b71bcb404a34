// Finds the comments at the top of a file, and below its first code, and strips their marks.
import ./languages { Style }
import ./words { Word }

// The words of a run of comments, up to the next code, and where each comment ends among them. A
// comment ends at an empty line outside the marks, or where the marks change. None is without
// words.
pub type Header { pub readonly words: List<Word> = [], pub readonly comment_ends: List<Size> = [] }
  claim (@comment_ends.last() else 0) == @words.size
  claim every at, end in @comment_ends {
    0 < end <= @words.size and every before in 0..at { @comment_ends[before] < end }
  }

// Reads a text that has no comment marks, such as a license file.
pub fn of_plain_text(text: Str) -> Header {
  var header = Header {}
  header.add_comment(text, 1)
  header
}

fn Header.add_comment(edit self, text: Str, line: Int) {
  found = comment_words(text, line)
  if found.is_empty() { return }
  @words.append(found)
  @comment_ends.push(@words.size)
}

// Makes one word of each run of parts. `joins` has, for each word, whether it's to be joined to the
// one before, if it may be. A comment that ends inside a word becomes one with the next.
pub fn Header.joined(self, joins: [Bool]) -> Header {
  require joins.size == @words.size

  claim words.is_reading(result.words, @words, @words.size)

  var found = List<Word>(), comment_ends = List<Size>(), start = 0
  ends = Set.of(@comment_ends)
  for at in 0..@words.size {
    invariant start <= at and words.is_reading(found, @words, start)
    invariant start == at or at < @words.size
    invariant every inner in start + 1..at + 1 { @words[inner].may_continue(@words[inner - 1]) }
    invariant at < @words.size or (comment_ends.last() else 0) == found.size

    end = at + 1
    if end < @words.size and joins[end] and @words[end].may_continue(@words[at]) { continue }
    found.push(words.whole(@words[start..end]))
    if ends.has(end) { comment_ends.push(found.size) }
    start = end
  }

  Header { words: found, comment_ends }
}

fn comment_words(text: Str, line: Int = 1) -> List<Word> {
  var found = words.split(text, line)
  if found.first() is some(first) and is_keep_tag(first) {
    tag = found.remove(0)
    if not found.is_empty() { found[0].follows_license_tag = tag.key == "license" }
  }

  found
}

// These tags belong to the comment's marks: they tell a minifier to keep it.
fn is_keep_tag(word: Word) -> Bool {
  word.lead.ends_with("@") and word.key is "license" | "preserve"
}

// One line comment, or one pair of block marks. A special one is documentation, or a pragma.
data Piece { style: Style, is_special: Bool, body: Str, rest: Str }

fn Piece.is_marked_like(self, other: Piece) -> Bool {
  @style == other.style and @is_special == other.is_special
}

pub fn of_source(source: Str, styles: [Style]) -> Header { scan(source, styles).0 }

// Reads just the start of a file, and returns none if the header might go on past it.
pub fn of_source_start(start: Str, styles: [Style]) -> Header? {
  (header, code) = scan(start, styles)
  if code.size > longest_mark { header } else { none }
}

// No opening mark or preamble needs more bytes than this to be told from code.
const longest_mark = 16

// Returns each run of comments that begins one of the file's first lines, spaces aside.
pub fn runs_of_source(source: Str, styles: [Style]) -> List<Header> { scan_runs(source, styles).0 }

// Reads just the start of a file, and returns none if those runs might go on past it.
pub fn runs_of_source_start(start: Str, styles: [Style]) -> List<Header>? {
  (runs, rest) = scan_runs(start, styles)
  if rest.size > longest_mark { runs } else { none }
}

const first_lines = 50

// Returns the runs and what follows the last line that was looked at.
fn scan_runs(source: Str, styles: [Style]) -> (List<Header>, Str) {
  var runs = List<Header>(), rest = source, line = 1
  while line <= first_lines and not rest.is_empty() {
    start = rest.trim_start()
    line += rest[..rest.size - start.size].count("\n")
    if line > first_lines { break }

    // The quotes that close a string often begin a line, as those that open a docstring do.
    above = source[..source.size - start.size]
    is_in_string =
      styles.any(is_quoted) and next_piece(start, styles) is not none and ends_inside_string(above)
    usable = styles.filter(style => not (is_in_string and is_quoted(style)))
    (run, code) = scan(start, usable, first_line: line, has_preamble: false)
    if not run.words.is_empty() { runs.push(run) }
    line += start[..start.size - code.size].count("\n") + 1
    rest = if line > first_lines { code } else { code.cut('\n').1 else "" }
  }

  (runs, rest)
}

const triple_quotes: List<Text> = [`"""`, "'''"]

fn is_quoted(style: Style) -> Bool { triple_quotes.any(quotes => style.close == quotes) }

// Returns whether the code, read as Python, leaves a string in triple quotes open.
fn ends_inside_string(code: [u8]) -> Bool {
  var at = 0, close: [u8] = []  // the quotes of the string that's open
  while at < code.size {
    rest = code[at..]
    var size = 1
    if close.is_empty() {
      if triple_quotes.any(quotes => rest.starts_with(quotes)) { size = 3 }
      if rest[0] is '"' | '\'' { close = rest[..size] }
      if rest[0] == '#' { size = rest.find_or_end('\n') }
    } else if rest[0] == '\\' {
      size = 2
    } else if rest.starts_with(close) or rest[0] == '\n' and close.size == 1 {
      size = close.size
      close = []
    }

    at += size
  }

  close.size == 3
}

// Returns the run of comments that the text begins with, and the code that follows it.
fn scan(
  source: Str,
  styles: [Style],
  first_line: Int = 1,
  has_preamble: Bool = true,
) -> (Header, Str) {
  var header = Header {}, rest = source, line = first_line
  var comment = "", comment_line = first_line
  var previous: Piece? = none  // the comment's last piece
  var has_word = false
  loop {
    start = rest.trim_start()
    line_breaks = rest[..rest.size - start.size].count("\n")
    line += line_breaks
    if has_preamble and previous is none and skip_preamble(start) is some(after) {
      line += start[..start.size - after.size].count("\n")
      rest = after
      continue
    }

    piece = next_piece(start, styles) else break
    if previous is some(last) and piece.is_marked_like(last) and line_breaks < 2 {
      comment.add(if line_breaks == 0 { " " } else { "\n" })
    } else {
      header.add_comment(comment, comment_line)
      comment.clear()
      comment_line = line
    }

    for text in piece.body.split_inclusive('\n') {
      kept = if has_word { text } else { skip_setting(text, piece.style) }
      has_word = has_word or not comment_words(kept).is_empty()
      comment.add(kept)
    }

    line += piece.body.count("\n")
    rest = piece.rest
    previous = piece
  }

  header.add_comment(comment, comment_line)
  (header, rest.trim_start())
}

fn next_piece(text: Str, styles: [Style]) -> Piece? {
  style =
    try Style.all.first_where(style => styles.has(style) and delimiters_at(text, style) is not none)
  marks = try delimiters_at(text, style)
  inside = text[marks.open_size..]
  end = inside.find_bytes(if marks.close.is_empty() { "\n" } else { marks.close })
  body = inside[..end else inside.size]
  is_special = match style {
    :slashes => body.starts_with("!") or body.starts_with("/") and not body.starts_with("//")
    :slash_star => body.starts_with("!") or body.starts_with("*") and not body.starts_with("**")
    :brace_dash => body.starts_with("#")
    :braces => body.starts_with("$")
    else => false
  }

  // A setting may share a dash with the marks, as in <!--*-nxml-*-->.
  var from = marks.open_size, to = from + body.size
  if style.open.ends_with("-") and body.starts_with("*-") { from -= 1 }
  if body.ends_with("-*") and text.get(to) == '-' and text[from..to].contains("-*-") { to += 1 }
  rest = inside[body.size..].trim_prefix(marks.close)
  Piece { style, is_special, body: text[from..to], rest }
}

data Delimiters { open_size: Size, close: Text }

// Returns none if the text doesn't begin with a comment of this style.
fn delimiters_at(text: Str, style: Style) -> Delimiters? {
  if style is not :lua_block | :cmake_block {
    if not is_opened_by(text, style.open) { return none }
    return Delimiters { open_size: style.open.size, close: style.close }
  }

  // A long bracket, as in --[==[, is closed by one with as many equals signs.
  inside = try text.strip_prefix(style.open.trim_suffix("["))
  level = inside.size - inside.trim_start_chars("=").size
  if inside.get(level) != '[' { return none }
  Delimiters { open_size: style.open.size + level, close: "]{"=".repeat(level)}]" }
}

// A mark that's a word, such as REM, may be in either case, and can't be the start of a longer
// word.
fn is_opened_by(text: Str, mark: Str) -> Bool {
  if not text.first_bytes(mark.size).equals_no_case_ascii(mark) { return false }
  not (mark[mark.size - 1].is_letter() and text.get(mark.size) is some(next) and next.is_letter())
}

// What has to come first in a file, even ahead of its notice, and how each ends.
const preambles: List<(Text, Text)> = [
  ("#!", "\n"),
  ("<?xml", ">"),
  ("<!doctype", ">"),
  ("<?php", ""),
  ("@echo off", ""),
  ("@charset", ";"),
]

// Returns what follows the preamble, if the text begins with one.
fn skip_preamble(text: Str) -> Str? {
  if text.starts_with("#![") or text.starts_with("#!\n") { return none }
  (open, close) = try preambles.first_where(preamble => is_opened_by(text, preamble.0))
  rest = text[open.size..]
  if close.is_empty() { rest } else { rest.cut_text(close).1 else "" }
}

// How each setting for an editor or a compiler begins, other than one between two "-*-".
const settings: List<Text> = [
  "coding:", "coding=", "encoding:", "vim:", "go:build", "+build", "syntax=",
  "frozen_string_literal:",
]

// Returns what follows the setting, if a comment's line has one with only marks ahead of it, and
// otherwise the whole line. A line break at its end is always kept.
fn skip_setting(line: Str, style: Style) -> Str {
  line_break = line[line.find_or_end('\n')..]
  if line.cut_text("-*-") is (before, some(inside)) and is_just_marks(before, style) {
    after = inside.cut_text("-*-").1 else return line
    return if is_just_marks(after, style) { line_break } else { after }
  }

  has_setting = settings.any(
    setting => line.find_bytes(setting) is some(at) and is_just_marks(line[..at], style)
  )
  if has_setting { line_break } else { line }
}

// Around a setting, even a mark that's a word, such as REM, may be doubled or close the line.
fn is_just_marks(text: Str, style: Style) -> Bool {
  comment_words(text).all(word => word.key == style.open.trim_prefix("@"))
}
