// Finds the comments at the top of a file, and below its first code, and strips their marks.
import ./languages { Style }
import ./preambles
import ./python_strings
import ./words { Word }

// The words of a run of comments, up to the next code, and where each comment ends among them. A
// comment ends at an empty line outside the marks, or where the marks change. None is without
// words.
pub type Header { pub readonly words: List<Word> = [], pub readonly comment_ends: List<Size> = [] }
  claim (@comment_ends.last() else 0) == @words.size
  claim every at, end in @comment_ends {
    0 < end <= @words.size and every before in 0..at { @comment_ends[before] < end }
  }

// Reads a text that has no comment marks, such as a license file.
pub fn of_plain_text(text: Str) -> Header {
  var header = Header {}
  header.add_comment(text, 1)
  header
}

fn Header.add_comment(edit self, text: Str, line: Int) {
  found = words.split_comment(text, line)
  if found.is_empty() { return }
  @words.append(found)
  @comment_ends.push(@words.size)
}

// Makes one word of each run of parts. `joins` has, for each word, whether it's to be joined to the
// one before, if it may be. A comment that ends inside a word becomes one with the next.
pub fn Header.joined(self, joins: [Bool]) -> Header {
  require joins.size == @words.size

  claim words.is_reading(result.words, @words, @words.size)

  var found = List<Word>(), comment_ends = List<Size>(), start = 0
  ends = Set.of(@comment_ends)
  for at in 0..@words.size {
    invariant start <= at and words.is_reading(found, @words, start)
    invariant start == at or at < @words.size
    invariant every inner in start + 1..at + 1 { @words[inner].may_continue(@words[inner - 1]) }
    invariant at < @words.size or (comment_ends.last() else 0) == found.size

    end = at + 1
    if end < @words.size and joins[end] and @words[end].may_continue(@words[at]) { continue }
    found.push(words.whole(@words[start..end]))
    if ends.has(end) { comment_ends.push(found.size) }
    start = end
  }

  Header { words: found, comment_ends }
}

// One line comment, or one pair of block marks. A special one is documentation, or a pragma.
data Piece { style: Style, is_special: Bool, body: Str, rest: Str }

fn Piece.is_marked_like(self, other: Piece) -> Bool {
  @style == other.style and @is_special == other.is_special
}

// What was found in a file's text, or in just its start. Unless it `is_complete`, more of the file
// could add to it.
pub data Scanned<T> { found: T, is_complete: Bool }

// `rest` is the text that wasn't looked at.
fn scanned<T>(take found: T, rest: Str) -> Scanned<T> {
  Scanned { found, is_complete: rest.size > longest_mark }
}

// No opening mark or preamble needs more bytes than this to be told from code.
const longest_mark = 16

// Finds the comments ahead of the first code.
pub fn scan_top(source: Str, styles: [Style]) -> Scanned<Header> {
  (header, code) = scan_run(source, styles)
  scanned(header, code)
}

const first_lines = 50

// Finds each run of comments that begins one of the file's first lines, spaces aside.
pub fn scan_runs(source: Str, styles: [Style]) -> Scanned<List<Header>> {
  var runs = List<Header>(), rest = source, line = 1
  while line <= first_lines and not rest.is_empty() {
    start = rest.trim_start()
    line += rest[..rest.size - start.size].count("\n")
    if line > first_lines { break }

    // The quotes that close a string often begin a line, as those that open a docstring do.
    above = source[..source.size - start.size]
    is_in_string = styles.any(python_strings.is_docstring)
      and next_piece(start, styles) is not none
      and python_strings.is_left_open(above)
    usable = styles.filter(style => not (is_in_string and python_strings.is_docstring(style)))
    (run, code) = scan_run(start, usable, first_line: line, has_preamble: false)
    if not run.words.is_empty() { runs.push(run) }
    line += start[..start.size - code.size].count("\n") + 1
    rest = if line > first_lines { code } else { code.cut('\n').1 else "" }
  }

  scanned(runs, rest)
}

// Returns the run of comments that the text begins with, and the code that follows it.
fn scan_run(
  source: Str,
  styles: [Style],
  first_line: Int = 1,
  has_preamble: Bool = true,
) -> (Header, Str) {
  var header = Header {}, rest = source, line = first_line
  var comment = "", comment_line = first_line
  var previous: Piece? = none  // the comment's last piece
  var has_word = false
  loop {
    start = rest.trim_start()
    line_breaks = rest[..rest.size - start.size].count("\n")
    line += line_breaks
    if has_preamble and previous is none and preambles.skip_preamble(start) is some(after) {
      line += start[..start.size - after.size].count("\n")
      rest = after
      continue
    }

    piece = next_piece(start, styles) else break
    if previous is some(last) and piece.is_marked_like(last) and line_breaks < 2 {
      comment.add(if line_breaks == 0 { " " } else { "\n" })
    } else {
      header.add_comment(comment, comment_line)
      comment.clear()
      comment_line = line
    }

    for text in piece.body.split_inclusive('\n') {
      kept = if has_word { text } else { preambles.skip_setting(text, piece.style) }
      has_word = has_word or not words.split_comment(kept).is_empty()
      comment.add(kept)
    }

    line += piece.body.count("\n")
    rest = piece.rest
    previous = piece
  }

  header.add_comment(comment, comment_line)
  (header, rest.trim_start())
}

fn next_piece(text: Str, styles: [Style]) -> Piece? {
  style =
    try Style.all.first_where(style => styles.has(style) and delimiters_at(text, style) is not none)
  marks = try delimiters_at(text, style)
  inside = text[marks.open_size..]
  end = inside.find_bytes(if marks.close.is_empty() { "\n" } else { marks.close })
  body = inside[..end else inside.size]
  is_special = match style {
    :slashes => body.starts_with("!") or body.starts_with("/") and not body.starts_with("//")
    :slash_star => body.starts_with("!") or body.starts_with("*") and not body.starts_with("**")
    :brace_dash => body.starts_with("#")
    :braces => body.starts_with("$")
    else => false
  }

  // A setting may share a dash with the marks, as in <!--*-nxml-*-->.
  var from = marks.open_size, to = from + body.size
  if style.open.ends_with("-") and body.starts_with("*-") { from -= 1 }
  if body.ends_with("-*") and text.get(to) == '-' and text[from..to].contains("-*-") { to += 1 }
  rest = inside[body.size..].trim_prefix(marks.close)
  Piece { style, is_special, body: text[from..to], rest }
}

data Delimiters { open_size: Size, close: Text }

// Returns none if the text doesn't begin with a comment of this style.
fn delimiters_at(text: Str, style: Style) -> Delimiters? {
  if style is not :lua_block | :cmake_block {
    if not languages.is_opened_by(text, style.open) { return none }
    return Delimiters { open_size: style.open.size, close: style.close }
  }

  // A long bracket, as in --[==[, is closed by one with as many equals signs.
  inside = try text.strip_prefix(style.open.trim_suffix("["))
  level = inside.size - inside.trim_start_chars("=").size
  if inside.get(level) != '[' { return none }
  Delimiters { open_size: style.open.size + level, close: "]{"=".repeat(level)}]" }
}
