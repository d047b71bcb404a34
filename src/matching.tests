import ./samples

// Returns the closest license to a script's header, and the number of differences.
fn identify(source: Str, known: [Reference] = samples.all(), expected: [Text] = []) -> Text {
  found = closest(headers.scan_top(source, [:hash]).found, known, expected) else return "none"
  "{known[found.reference].name} {found.alignment.differences()}"
}

fn header(license: Str) -> Text { samples.commented("#", samples.notice(license)) }

test "each license is told from the others" {
  license = each("MIT", "Apache-2.0", "BSD-2-Clause", "BSD-3-Clause")
  expect identify(header(license)) == "{license} 0"
  expect identify(header(license).replace("OF ANY", "OF").replace("FOR ANY DIRECT", "FOR DIRECT"))
    == "{license} 1"
}

test "a header that's far from every reference has no match" {
  expect identify(each("", "# Parses the options.", "# Copyright 2020 Acme. Do as you like."))
    == "none"
}

test "half of a reference's words may differ, and no more" {
  known = [references.parse("R", "a b c d e f")]
  expect identify("# a b c", known) == "R 3"
  expect identify("# a b c x", known) == "none"
}

test "an expected license wins a tie, but not otherwise" {
  known = [references.parse("A", "a b c d"), references.parse("B", "a b c e")]
  expect identify("# a b c", known) == "A 1"
  expect identify("# a b c", known, ["B"]) == "B 1"
  expect identify("# a b c d", known, ["B"]) == "A 0"
}

test "of two that the header has word for word, the one that leaves fewer words aside wins" {
  known = [references.parse("A", "use"), references.parse("B", `{year} use`)]
  expect identify("# 2020\n\n# use", known, ["A"]) == "B 0"
}

test "a description counts only if it's in the notice's own comment" {
  mit = header("MIT")
  expect identify("# Tool.\n\n{mit}\n# Parses options.") == "MIT 0"
  expect identify("# Tool.\n{mit}#\n# Parses options.") == "MIT 3"
}

test "a clause can't hide in a comment of its own" {
  mit = header("MIT")
  expect identify("{mit}\n# No commercial use.") == "MIT 3"
  expect identify("{mit}\n# Tool.\n\n# © 2001 Bo") == "MIT 4"

  // This reads as a first copyright line that lacks the word "Copyright".
  expect identify("# © 2001 Bo\n\n{mit}") == "MIT 1"
}

test "a notice may span several comments" {
  expect identify(header("MIT").replace("# \n", "\n")) == "MIT 0"
}

table Token   | in_reference: Str | in_header: Str {
  clause      | "use"             | "use"
  plain       | "copy"            | "copy"
  legal       | "license"         | "license"
  year        | `{year}`          | "2020"
  holder      | `{holder}`        | "Jane Doe"
  new_comment | "not"             | "\n\n#"
}

type Tokens = List<Token> where it.size <= 8

// Tries every way to fill the blanks.
fn is_word_for_word(parts: [Part], found: [Word], start: Size, end: Size) -> Bool {
  part = parts.first() else return start == end
  any next in start + 1..end + 1 {
    is_match = if part.blank is some(blank) {
      blanks.can_begin(blank, found, start)
        and every inner in start + 1..next { blanks.can_continue(blank, found, inner) }
    } else {
      next == start + 1 and found[start].key == part.word.key
    }

    is_match and is_word_for_word(parts[1..], found, next, end)
  }
}

test "ruling references out early doesn't change the answer" (
  texts: [Tokens; 3],
  extra: Tokens,
  at: u8,
) {
  known = texts.map(
    text => references.parse("{text}", "{text.map(token => token.in_reference).join(" ")} use")
  )

  // The header is a near copy of the first reference.
  split = Int(at) % (texts[0].size + 1)
  tokens = texts[0][..split] + extra + texts[0][split..]
  found = headers.scan_top("# {tokens.map(token => token.in_header).join(" ")} use", [:hash]).found
  bounds = bounds_of(found)
  var near = List<(Int, Int, Int, Size)>()
  for index, reference in known {
    aligned = alignment.align(reference, found.words, bounds)
    differences = aligned.differences()
    if differences == 0 {
      fewest_aside = bounds.starts
          .flat_map(
            start => bounds.ends
              .filter(end => is_word_for_word(reference.parts, found.words, start, end))
              .map(end => start + found.words.size - end)
          )
          .min()
        else panic("the alignment is a copy")
      near.push((0, fewest_aside, aligned.start + found.words.size - aligned.end, index))
    } else if differences == 1
        or 2 * differences <= reference.parts.count(part => part.blank is none) {
      near.push((differences, 0, 0, index))
    }
  }

  expect closest(found, known, []).map(each => (each.alignment.differences(), each.reference))
    == near.min().map(best => (best.0, best.3))
}
