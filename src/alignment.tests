fn parsed(reference: Str) -> Reference { references.parse("R", reference) }

// Shows the alignment of a whole header, with each fill in brackets.
fn marked(reference: Str, header: Str) -> Text {
  parts = parsed(reference).parts
  found = words.split(header)
  steps = align(parsed(reference), found, Bounds { starts: [0], ends: [found.size] }).steps
  shown = steps.map(step => match step.move {
    :same => found[step.start].text
    :filled => "[{words.phrase(found[step.start..step.end])}]"
    :missing => "-{parts[step.part].word.text}"
    :added => "+{found[step.start].text}"
  })

  shown.join(" ")
}

test marked {
  "a b c", "A, b. C"                                => "A b C"
  "a b c", "x a c y"                                => "+x a -b c +y"
  "a b c", "a x c"                                  => "a -b +x c"
  "a b", ""                                         => "-a -b"
  "a b c the d e the f", "a the f"                  => "a -b -c -the -d -e the f"
  `by {year} {holder} ok`, "by 2019-21 Jane Doe ok" => "by [2019-21] [Jane Doe] ok"
  `by {year} {holder} ok`, "by Jane Doe not ok"     => "by -year [Jane Doe] +not ok"
  `by {year} {holder} ok`, "by 2019, 2020 ok"       => "by [2019, 2020] -holder ok"
  `of {name} and its`, "of Ann and Bo and its"      => "of [Ann and Bo] and its"
}

test "a title stays out of the copyright line" {
  line = `© {year} {holder} ok`
  expect marked(line, "Big New Tool © 2020 Ann ok") == "+Big +New +Tool © [2020] [Ann] ok"
  expect marked(line, "2016 2017 2018 2019 © 2020 Ann ok")
    == "+2016 +2017 +2018 +2019 © [2020] [Ann] ok"
  expect marked(`Copyright {year} {holder} ok`, "Copyright information Copyright 2020 Ann ok")
    == "+Copyright +information Copyright [2020] [Ann] ok"
  expect marked(`Copyright {holder} ok`, "Copyright notice Copyright Authors ok")
    == "+Copyright +notice Copyright [Authors] ok"
}

test "the words ahead of a sign aren't always a title" {
  expect marked(`© {year} {holder} ok`, "Big New Tool ok") == "-© -year [Big New Tool] ok"
  expect marked(`{name} © {year} {holder}`, "Big Tool © 2020 Ann") == "[Big Tool] © [2020] [Ann]"
  expect marked(`{holder} © {year}`, "Ann Lee © 2020") == "[Ann Lee] © [2020]"
  expect marked(`By {holder}`, "By Ann © 2020 Bo") == "By [Ann © 2020 Bo]"
  expect marked(`© {year} you may use {name} as is`, "you may use Big Tool as is © 2020")
    == "-© -year you may use [Big Tool] as is +© +2020"
}

test "a blank leaves the comments beside the notice alone" {
  found = words.split("Parser Acme by Jane Parser")
  alignment = align(parsed(`{name} by {holder}`), found, Bounds { starts: [0, 1], ends: [4, 5] })
  expect (alignment.start, alignment.end, alignment.differences()) == (1, 4, 0)
}

// With so few, a generated reference and header often share words.
table Token | in_reference: Str | in_header: Str {
  clause    | "use"             | "use"
  plain     | "copy"            | "copy"
  connector | "and"             | "and"
  by        | "by"              | "by"
  year      | `{year}`          | "2020"
  name      | `{name}`          | "Acme."
  holder    | `{holder}`        | "Jane"
  sign      | "©"               | "©"
}

type Tokens = List<Token> where it.size <= 5

// Tries every way to align the parts with `found[at..end]`. A part that `is_barred` can't
// take a word that's ahead of the header's first sign.
fn fewest_differences(parts: [Part], is_barred: [Bool], found: [Word], at: Size, end: Size) -> Int {
  part = parts.first() else return end - at
  var fewest = 1 + fewest_differences(parts[1..], is_barred[1..], found, at, end)
  if at == end { return fewest }
  fewest = min(fewest, 1 + fewest_differences(parts, is_barred, found, at + 1, end))
  if is_barred[0] and found.find_where(word => word.text == "©") is some(sign) and at < sign {
    return fewest
  }

  for next in at + 1..=end {
    is_match = if part.blank is some(blank) {
      blanks.can_begin(blank, found, at)
        and found[at..next].any(word => word.text != "by")
        and every inner in at + 1..next { blanks.can_continue(blank, found, inner) }
    } else {
      next == at + 1 and found[at].key == part.word.key
    }

    if is_match {
      fewest = min(fewest, fewest_differences(parts[1..], is_barred[1..], found, next, end))
    }
  }

  fewest
}

// Bars those of the parts from the reference's first sign on that `bars` picks.
fn fewest_within(bounds: Bounds, parts: [Part], found: [Word], bars: fn(Part) -> Bool) -> Int? {
  is_barred = List.filled_by(
    parts.size,
    at => bars(parts[at]) and parts[..at + 1].any(part => part.word.text == "©"),
  )
  costs = bounds.starts.flat_map(
    start => bounds.ends.map(end => fewest_differences(parts, is_barred, found, start, end))
  )
  costs.min()
}

test "no alignment has fewer differences, unless it hides a title in a blank" (
  tokens: Tokens,
  before: Tokens,
  header: Tokens,
  after: Tokens,
) {
  reference = parsed("{tokens.map(token => token.in_reference).join(" ")} use")
  parts = reference.parts
  found = words.split((before + header + after).map(token => token.in_header).join(" "))
  bounds = Bounds { starts: [0, before.size], ends: [before.size + header.size, found.size] }
  differences = align(reference, found, bounds).differences()
  fewest = fewest_within(bounds, parts, found, part => part.blank is some(:holder))
  if differences != fewest {
    // Only a year's or a name's blank after the sign can have hidden some of the title.
    expect tokens.find(:sign) is some(sign) and tokens[sign..].any(token => token is :year | :name)
    expect differences == fewest_within(bounds, parts, found, _ => true)
  }
}
