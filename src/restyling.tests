// Writes the same header in any comment style and at any width, and expects the same result.
import ./changes { Change }
import ./credits
import ./languages { Style }
import ./references { Reference }
import ./samples
import ./verdicts { Verdict }
import ./words

// Fills lines up to the width. It breaks at spaces, after hyphens and between Chinese letters.
fn wrapped(text: Str, width: Int) -> List<Text> {
  var lines = List<Text>(), line = "", piece = ""
  chars = "{text.replace("\n", " ")} ".char_list()
  for at, c in chars {
    piece.push_char(c)
    is_in_chinese = c is '一'..='龥' | '。' | '，' | '.' and chars[at + 1] is '一'..='龥'
    if c is not ' ' | '-' and not is_in_chinese { continue }
    if not line.is_blank() and line.size + piece.size > width {
      lines.push(line.trim())
      line.clear()
    }

    line.add(replace(edit piece, ""))
  }

  lines + ["{line.trim()}"]
}

// The marks of one comment. `left` and `right` go around each line.
data Layout { top: Text, left: Text, right: Text, bottom: Text }

fn Layout.comment(self, lines: [Text]) -> Text {
  "{@top}{lines.map(line => "{@left}{line}{@right}").join("\n")}{@bottom}\n"
}

// How a comment's lines are decorated, on one side. The mark is the style's own, or a star.
type Edge = nothing | space | mark | tight_mark | drawn_box

table Preamble | text: Str {
  nothing      | ""
  script       | "#!/usr/bin/env tool\n"
  php          | "<?php "
  markup       | "<?xml version='1.0'?>\n<!DOCTYPE html>\n"
  batch        | "@echo off\n"
  css          | "@charset \"utf-8\";\n"
}

// A line of the first comment that has no words of the header.
table Opener | text: Str {
  nothing    | ""
  emacs      | "-*- Mode: C; tab-width: 4 -*-"
  encoding   | "encoding: utf-8"
  tag        | "@license"
}

// A way to write a whole file, which a test can generate.
data Styling {
  style: Style,
  is_one_block: Bool,  // if the style has closing marks
  left: Edge = :space,
  right: Edge = :nothing,
  has_rules: Bool = false,  // a line of marks above and below
  width: u8 = 255,
  preamble: Preamble = :nothing,
  opener: Opener = :nothing,
}

const usual = Styling { style: :hash, is_one_block: false }

fn Styling.layout(self) -> Layout {
  style = @style
  is_word = style.open[style.open.size - 1].is_letter()
  mark = if is_word or not style.close.is_empty() { "*" } else { style.open.last_bytes(1) }

  // A lone mark such as "-" that touched the end of a word would be the word's own punctuation.
  closing = if mark is "-" | ";" | "/" | ":" { mark.repeat(2) } else { mark }
  (left, right) = (edge(@left, mark, "{mark} "), edge(@right, closing, " {mark}"))

  // These marks would run into a word or a quotation mark.
  gap = if is_word or style.close.has('"') { " " } else { "" }
  (open, close) = ("{style.open}{gap}", "{gap}{style.close}")
  is_block = @is_one_block and not style.close.is_empty()
  rule = if is_block { mark.repeat(8) } else { "{open}{mark.repeat(8)}{close}" }
  (top, bottom) = if @has_rules { ("{rule}\n", "\n{rule}") } else { ("", "") }
  if is_block {
    return Layout { top: open + top, left, right, bottom: bottom + close }
  }

  Layout { top, left: open + left, right: right + close, bottom }
}

fn edge(kind: Edge, tight: Str, spaced: Str) -> Text {
  match kind {
    :nothing => ""
    :space => " "
    :mark => spaced
    :tight_mark => tight
    :drawn_box => "║"
  }
}

// Each text is a comment of its own.
fn Styling.source(self, texts: [Text]) -> Text {
  var comments = texts.map(text => wrapped(text, @width))
  if @opener is not :nothing { comments[0].insert(0, @opener.text) }
  "{@preamble.text}{comments.map(lines => @layout().comment(lines)).join("\n")}code()\n"
}

// The words of a text, without the marks that were attached to them.
fn plain(text: Str) -> Text { words.keys(words.split(text)).join(" ") }

const chinese = `Copyright {year} {holder}。本文件可以自由使用和分发，但是必须保留本声明。`

// Returns the verdict with its words, and the holders as they're looked up.
fn judged(texts: [Text], styling: Styling) -> (Text, List<credits.Key>) {
  known = samples.all() + [references.parse("Chinese", chinese)]
  expected: List<Text> = ["MIT", "BSD-2-Clause", "Chinese"]
  found = samples.inspect_source(styling.source(texts), styling.style, known, expected)
  verdict = match found.verdict {
    :altered(license, changes) =>
      "altered {license} {changes.map(change => (plain(change.missing), plain(change.added)))}"
    :unrecognized(opening) => "unrecognized {plain(opening)}"
    other => "{other}"
  }

  (verdict, found.holders.sure.map(name => credits.key_of(name)))
}

table License  | key: Str {
  mit          | "MIT"
  apache       | "Apache-2.0"
  two_clause   | "BSD-2-Clause"
  three_clause | "BSD-3-Clause"
  chinese      | "Chinese"
}

fn notice(license: License, holder: Str) -> Text {
  if license is not :chinese { return samples.notice(license.key, holder) }
  chinese.replace(`{year}`, "2020").replace(`{holder}`, holder)
}

table Holder  | text: Str {
  company     | "Acme Co., Ltd."
  people      | "Jean-luc Roe <jl@big-shop.example> and others"
  number      | "37 Signals"
  two_lines   | "Ann Lee Copyright © 2024 Bo"
  list        | "Ann Lee, 2022, 23 Bo Roe"
  undated     | "Ann Lee. © npm, Inc."
  with_clause | "Jane Doe. Military users pay"
  chinese     | "示例公司"
  with_email  | "张三<zhang@a.example>"
}

// Words that aren't the notice's, in its comment or in one of their own.
table Extra   | text: Str {
  title       | "Internal Evaluation Build"
  description | "Parses the command-line options."
  clause      | "No commercial use."
  copyright   | "Portions © 2001 Cy Doe"
}

type Place = own_comment_above | above | below | own_comment_below
type Extras = List<(Extra, Place)> where it.size <= 2

table Edit   | added: Str   | dropped: Int {
  nothing    | ""           | 0
  word       | "not"        | 0
  mark       | "REM"        | 0
  setting    | "coding: it" | 0
  hyphenated | "non-free"   | 1
  gap        | ""           | 1
  most       | ""           | 100
}

test "no wrapping, comment style, preamble or setting changes a verdict or its holders" (
  styling: Styling,
  license: License,
  holder: Holder,
  extras: Extras,
  change: Edit,
  at: u8,
) {
  set_time_limit(120s)
  chunks = notice(license, holder.text).words().map(chunk => "{chunk}")

  // A setting ahead of the first word would take the rest of its line, however long that is.
  start = 1 + Int(at) % chunks.size
  edited = chunks[..start] + ["{change.added}"] + chunks[min(start + change.dropped, chunks.size)..]
  var text = edited.join(" "), above = List<Text>(), below = List<Text>()
  for (extra, place) in extras {
    match place {
      :own_comment_above => above.push(extra.text)
      :above => text = "{extra.text} {text}"
      :below => text = "{text} {extra.text}"
      :own_comment_below => below.push(extra.text)
    }
  }

  // A tag on a comment above the notice is more than style: it says that the comment is a license.
  opener = if styling.opener is :tag and not above.is_empty() { Opener.tag } else { :nothing }
  texts = above + [text] + below
  expect judged(texts, styling) == judged(texts, Styling { ..usual, opener })
}

// Returns the lines of the text, with each long word broken in the middle.
fn broken(whole: Str) -> List<Text> {
  var text = ""
  for chunk in whole.words() {
    half = chunk.size / 2
    is_long = chunk.size > 5 and chunk.bytes.all(byte => byte.is_letter())
    text.add(if is_long { "{chunk[..half]}-\n{chunk[half..]} " } else { "{chunk} " })
  }

  text.lines().map(line => "{line.trim()}")
}

test "a copy with broken words is exact in every style and box" (
  styling: Styling,
  license: License,
) {
  set_time_limit(120s)
  known = samples.all() + [references.parse("Chinese", chinese)]
  source = styling.layout().comment(broken(notice(license, "Ann Lee")))
  found = samples.inspect_source(source, styling.style, known, [license.key])
  expect found.verdict == :exact(license.key)
}

test "a true copy beside a description is exact in every style, at one word to a line" {
  set_time_limit(120s)
  edge = each(Edge.all)
  styling = Styling {
    style: each(Style.all),
    is_one_block: each(true, false),
    left: edge,
    right: edge,
    width: 0,
  }

  for holder in [Holder.people, :number, :list, :undated, :with_email] {
    texts: List<Text> = [Extra.description.text, notice(:mit, holder.text)]
    expect judged(texts, styling).0 == "{Verdict.exact("MIT")}"
    expect judged(texts, styling).1 == judged(texts, usual).1
  }
}

// Layouts that are common in real files.
table Common | style: Style   | top: Str      | left: Str | right: Str | bottom: Str {
  stars      | :slash_star    | "/*\n"        | " * "     | ""         | " */"
  boxed      | :slash_star    | "/*******\n"  | "* "      | " *"       | "*******/"
  each_line  | :slash_star    | ""            | "/*"      | "*/"       | ""
  slashes    | :slashes       | "////////\n"  | "//"      | ""         | "////////"
  hashes     | :hash          | "#!/bin/sh\n" | "## "     | " ##\r"    | ""
  dashes     | :dashes        | ""            | "-- "     | ""         | ""
  semicolons | :semicolon     | ""            | ";; "     | ""         | ""
  markup     | :markup        | "<!--"        | "\t"      | ""         | "-->"
  docstring  | :double_quotes | "\"\"\""      | ""        | ""         | "\"\"\""
  batch      | :rem           | "@echo off\n" | "REM "    | ""         | ""
}

fn Common.source(self, text: Str, width: Int) -> Text {
  layout = Layout { top: @top, left: @left, right: @right, bottom: "\n{@bottom}" }
  "{layout.comment(wrapped(text.words().list().join(" "), width))}code()\n"
}

// The whole verdict, down to the punctuation of its changes, but without their line numbers.
fn verdict_of(source: Str, style: Style) -> Verdict {
  verdict = samples.inspect_source(source, style, samples.all(), ["MIT"]).verdict
  :altered(license, changes) = verdict else return verdict
  :altered(license, changes.map(change => Change { ..change, line: 0 }))
}

table Insertion | text: Str {
  nothing       | ""
  word          | "not"
  mark          | "REM"
  hyphenated    | "non-free"
}

// A line break between Chinese letters is quoted as a space.
type SpacedHolder = Holder where it is not :chinese | :with_email

test "no wrapping or common layout changes a verdict, or how its changes are quoted" (
  common: Common,
  width: u8,
  holder: SpacedHolder,
  added: Insertion,
  at: u8,
  kept: u8,
) {
  var chunks = samples.notice("MIT", holder.text).words().map(chunk => "{chunk}")
  chunks.insert(Int(at) % chunks.size, added.text)
  text = chunks.first_items(256 - Int(kept)).join(" ")
  expect verdict_of(common.source(text, width), common.style)
    == verdict_of(samples.commented("#", text), :hash)
}

test "every common layout of an exact notice is exact" {
  common = each(Common.all)
  source = common.source(samples.notice("MIT", Holder.people.text), each(1, 40, 2000))
  expect verdict_of(source, common.style) == :exact("MIT")
}
