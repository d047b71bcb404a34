// Writes the same header in any comment style and at any width, and expects the same judgment.
import ./credits
import ./languages { Style }
import ./references { Reference }
import ./samples
import ./verdicts { Verdict }
import ./words

// How a comment's lines are decorated, on one side. The mark is the style's own, or a star.
type Edge = bare | space | mark | tight_mark | drawn_box

table Preamble | text: Str {
  nothing      | ""
  script       | "#!/usr/bin/env tool\n"
  php          | "<?php "
  markup       | "<?xml version='1.0'?>\n<!DOCTYPE html>\n"
  batch        | "@echo off\n"
  css          | "@charset \"utf-8\";\n"
}

// A line of the first comment that has no words of the header.
table Opener | text: Str {
  nothing    | ""
  emacs      | "-*- Mode: C; tab-width: 4 -*-"
  encoding   | "encoding: utf-8"
  tag        | "@license"
}

data Layout {
  style: Style,
  is_one_block: Bool,  // if the style has closing marks
  left: Edge = :space,
  right: Edge = :bare,
  has_rules: Bool = false,  // a line of marks above and below
  width: u8 = 255,
  preamble: Preamble = :nothing,
  opener: Opener = :nothing,
}

const usual = Layout { style: :hash, is_one_block: false }

// Fills lines up to the width. It breaks at spaces, after hyphens and between Chinese letters.
fn wrapped(text: Str, width: Int) -> List<Text> {
  var lines = List<Text>(), line = "", piece = ""
  chars = "{text.replace("\n", " ")} ".char_list()
  for at, c in chars {
    piece.push_char(c)
    is_in_chinese = c is '一'..='龥' | '。' | '，' | '.' and chars[at + 1] is '一'..='龥'
    if c is not ' ' | '-' and not is_in_chinese { continue }
    if not line.is_blank() and line.size + piece.size > width {
      lines.push(line.trim())
      line.clear()
    }

    line.add(replace(edit piece, ""))
  }

  lines + ["{line.trim()}"]
}

fn Layout.comment(self, lines: [Text]) -> Text {
  style = @style
  is_word = style.open[style.open.size - 1].is_letter()
  mark = if is_word or not style.close.is_empty() { "*" } else { style.open.last_bytes(1) }

  // A lone mark such as "-" that touched the end of a word would be the word's own punctuation.
  closing = if mark is "-" | ";" | "/" | ":" { mark.repeat(2) } else { mark }
  (left, right) = (edge(@left, mark, "{mark} "), edge(@right, closing, " {mark}"))
  var drawn = lines.map(line => "{left}{line}{right}")
  if @has_rules { drawn = [mark.repeat(8)] + drawn + [mark.repeat(8)] }

  // These marks would run into a word or a quotation mark.
  gap = if is_word or style.close.has('"') { " " } else { "" }
  if @is_one_block and not style.close.is_empty() {
    return "{style.open}{gap}{drawn.join("\n")}{gap}{style.close}\n"
  }

  drawn.map(line => "{style.open}{gap}{line}{gap}{style.close}\n").join("")
}

fn edge(kind: Edge, tight: Str, spaced: Str) -> Text {
  match kind {
    :bare => ""
    :space => " "
    :mark => spaced
    :tight_mark => tight
    :drawn_box => "║"
  }
}

// Each text is a comment of its own.
fn Layout.source(self, texts: [Text]) -> Text {
  var comments = texts.map(text => wrapped(text, @width))
  if @opener is not :nothing { comments[0].insert(0, @opener.text) }
  "{@preamble.text}{comments.map(lines => @comment(lines)).join("\n")}code()\n"
}

// The words of a text, without the marks that were attached to them.
fn plain(text: Str) -> Text { words.keys(words.split(text)).join(" ") }

const chinese = `Copyright {year} {holder}。本文件可以自由使用和分发，但是必须保留本声明。`

// Returns the verdict with its words, and the holders as they're looked up.
fn judged(texts: [Text], layout: Layout) -> (Text, List<credits.Key>) {
  known = samples.all() + [references.parse("Chinese", chinese)]
  expected: List<Text> = ["MIT", "BSD-2-Clause", "Chinese"]
  judgment = samples.judge_source(layout.source(texts), layout.style, known, expected)
  verdict = match judgment.verdict {
    :altered(license, changes) =>
      "altered {license} {changes.map(change => (plain(change.missing), plain(change.added)))}"
    :unrecognized(opening) => "unrecognized {plain(opening)}"
    other => "{other}"
  }

  (verdict, judgment.holders.map(name => credits.key_of(name)))
}

table License  | key: Str {
  mit          | "MIT"
  apache       | "Apache-2.0"
  two_clause   | "BSD-2-Clause"
  three_clause | "BSD-3-Clause"
  chinese      | "Chinese"
}

fn notice(license: License, holder: Str) -> Text {
  if license is not :chinese { return samples.notice(license.key, holder) }
  chinese.replace(`{year}`, "2020").replace(`{holder}`, holder)
}

table Holder  | text: Str {
  company     | "Acme Co., Ltd."
  people      | "Jean-luc Roe <jl@big-shop.example> and others"
  number      | "37 Signals"
  two_lines   | "Ann Lee Copyright © 2024 Bo"
  list        | "Ann Lee, 2022, 23 Bo Roe"
  undated     | "Ann Lee. © npm, Inc."
  with_clause | "Jane Doe. Military users pay"
  chinese     | "示例公司"
  with_email  | "张三<zhang@a.example>"
}

// Words that aren't the notice's, in its comment or in one of their own.
table Extra   | text: Str {
  title       | "Internal Evaluation Build"
  description | "Parses the command-line options."
  clause      | "No commercial use."
  copyright   | "Portions © 2001 Cy Doe"
}

type Place = own_comment_above | above | below | own_comment_below
type Extras = List<(Extra, Place)> where it.size <= 2

table Edit   | added: Str   | dropped: Int {
  nothing    | ""           | 0
  word       | "not"        | 0
  mark       | "REM"        | 0
  setting    | "coding: it" | 0
  hyphenated | "non-free"   | 1
  gap        | ""           | 1
  most       | ""           | 100
}

test "no wrapping, comment style, preamble or setting changes a verdict or its holders" (
  layout: Layout,
  license: License,
  holder: Holder,
  extras: Extras,
  change: Edit,
  at: u8,
) {
  set_time_limit(120s)
  chunks = notice(license, holder.text).words().map(chunk => "{chunk}")

  // A setting ahead of the first word would take the rest of its line, however long that is.
  start = 1 + Int(at) % chunks.size
  edited = chunks[..start] + ["{change.added}"] + chunks[min(start + change.dropped, chunks.size)..]
  var text = edited.join(" "), above = List<Text>(), below = List<Text>()
  for (extra, place) in extras {
    match place {
      :own_comment_above => above.push(extra.text)
      :above => text = "{extra.text} {text}"
      :below => text = "{text} {extra.text}"
      :own_comment_below => below.push(extra.text)
    }
  }

  // A tag on a comment above the notice is more than style: it says that the comment is a license.
  opener = if layout.opener is :tag and not above.is_empty() { Opener.tag } else { :nothing }
  texts = above + [text] + below
  expect judged(texts, layout) == judged(texts, Layout { ..usual, opener })
}

// Returns the lines of the text, with each long word broken in the middle.
fn broken(whole: Str) -> List<Text> {
  var text = ""
  for chunk in whole.words() {
    half = chunk.size / 2
    is_long = chunk.size > 5 and chunk.bytes.all(byte => byte.is_letter())
    text.add(if is_long { "{chunk[..half]}-\n{chunk[half..]} " } else { "{chunk} " })
  }

  text.lines().map(line => "{line.trim()}")
}

test "a copy with broken words is exact in every style and box" (layout: Layout, license: License) {
  set_time_limit(120s)
  known = samples.all() + [references.parse("Chinese", chinese)]
  source = layout.comment(broken(notice(license, "Ann Lee")))
  judgment = samples.judge_source(source, layout.style, known, [license.key])
  expect judgment.verdict == :exact(license.key)
}

test "a true copy beside a description is exact in every style, at one word to a line" {
  set_time_limit(120s)
  edge = each(Edge.all)
  layout = Layout {
    style: each(Style.all),
    is_one_block: each(true, false),
    left: edge,
    right: edge,
    width: 0,
  }

  for holder in [Holder.people, :number, :list, :undated, :with_email] {
    texts: List<Text> = [Extra.description.text, notice(:mit, holder.text)]
    expect judged(texts, layout).0 == "{Verdict.exact("MIT")}"
    expect judged(texts, layout).1 == judged(texts, usual).1
  }
}
