fn parts_of(reference: Str) -> List<Part> { references.parse("R", reference).parts }

// Shows the alignment of a whole header, with each fill in brackets.
fn marked(reference: Str, header: Str) -> Text {
  parts = parts_of(reference)
  found = words.split(header)
  steps = align(parts, found, Bounds { starts: [0], ends: [found.size] }).steps
  shown = steps.map(step => match step.move {
    :same => found[step.start].text
    :filled => "[{words.phrase(found[step.start..step.end])}]"
    :missing => "-{parts[step.part].word.text}"
    :added => "+{found[step.start].text}"
  })

  shown.join(" ")
}

test marked {
  "a b c", "A, b. C"                                => "A b C"
  "a b c", "x a c y"                                => "+x a -b c +y"
  "a b c", "a x c"                                  => "a -b +x c"
  "a b", ""                                         => "-a -b"
  "a b c the d e the f", "a the f"                  => "a -b -c -the -d -e the f"
  `by {year} {holder} ok`, "by 2019-21 Jane Doe ok" => "by [2019-21] [Jane Doe] ok"
  `by {year} {holder} ok`, "by Jane Doe not ok"     => "by -year [Jane Doe] +not ok"
  `by {year} {holder} ok`, "by 2019, 2020 ok"       => "by [2019, 2020] -holder ok"
  `of {name} and its`, "of Ann and Bo and its"      => "of [Ann and Bo] and its"
}

test "a blank leaves the comments beside the notice alone" {
  found = words.split("Parser Acme by Jane Parser")
  alignment = align(parts_of(`{name} by {holder}`), found, Bounds { starts: [0, 1], ends: [4, 5] })
  expect (alignment.start, alignment.end, alignment.differences()) == (1, 4, 0)
}

// With so few, a generated reference and header often share words.
table Token | in_reference: Str | in_header: Str {
  clause    | "use"             | "use"
  plain     | "copy"            | "copy"
  connector | "and"             | "and"
  year      | `{year}`          | "2020"
  name      | `{name}`          | "Acme."
  holder    | `{holder}`        | "Jane"
}

type Tokens = List<Token> where it.size <= 5

// Tries every way to align the parts with `found[at..end]`.
fn fewest_differences(parts: [Part], found: [Word], at: Size, end: Size) -> Int {
  part = parts.first() else return end - at
  var fewest = 1 + fewest_differences(parts[1..], found, at, end)
  if at == end { return fewest }
  fewest = min(fewest, 1 + fewest_differences(parts, found, at + 1, end))
  for next in at + 1..=end {
    is_match = if part.blank is some(blank) {
      blanks.can_begin(blank, found, at)
        and every inner in at + 1..next { blanks.can_continue(blank, found, inner) }
    } else {
      next == at + 1 and found[at].key == part.word.key
    }

    if is_match {
      fewest = min(fewest, fewest_differences(parts[1..], found, next, end))
    }
  }

  fewest
}

test "no alignment has fewer differences" (
  reference: Tokens,
  before: Tokens,
  header: Tokens,
  after: Tokens,
) {
  parts = parts_of("{reference.map(token => token.in_reference).join(" ")} use")
  found = words.split((before + header + after).map(token => token.in_header).join(" "))
  bounds = Bounds { starts: [0, before.size], ends: [before.size + header.size, found.size] }
  costs = bounds.starts.flat_map(
    start => bounds.ends.map(end => fewest_differences(parts, found, start, end))
  )
  expect align(parts, found, bounds).differences() == costs.min()
}
