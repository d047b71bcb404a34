import ./references

// Returns the names of those libraries of a policy that the notices leave out.
fn left_out(libraries: [Text], notices: Str) -> List<Text> {
  rules = List.filled_by(libraries.size, at => "library v{at} = MIT as {libraries[at]}\n")
  known = [references.parse("MIT", "Free")]
  found = find([], policy.parse(rules.join(""), known), Credits(notices))
  found.libraries.filter_map(rule => rule.library)
}

fn left_out_of(libraries: Str, notices: Str) -> Text {
  left_out(libraries.split('|').map(name => "{name}"), notices).join("|")
}

test left_out_of {
  "pad|pad.js", "https://a.example/pad.js"               => "pad"
  "pad|pad.js", "pad.js@1.3.0"                           => "pad"
  "pad|pad.js", "pad.js, at https://a.example/pad"       => ""
  "pad|Pad Tools", "Pad <https://a.example> Tools"       => "pad"
  "pad|Pad Tools", "Pad <https://pad.example> Tools"     => ""
  "pad|www.pad.example", "See www.pad.example"           => "pad"
  "pad|Pad and bo@roe.example", "Pad and bo@roe.example" => "pad"
  "pad|Pad <bo@roe.example>", "pad"                      => ""
  "core|@babel/core", "@babel/core"                      => "core"
  "zlib|zlib-1.3", "zlib-1.3"                            => "zlib"
  "示例|示例工具", "本产品使用示例工具"                  => "示例"
}

// With so few words, names often hold one another, and mentions overlap.
type Token = pad | js | tools

table Gap  | text: Str {
  dot      | "."
  space    | " "
  new_line | "\n * "
  address  | " <bo@roe.example> "
}

type Name = List<Token> where 1 <= it.size <= 3
type Libraries = List<Name> where it.size <= 4

// A name that's written in the notices, as a library's or not, with this after each word.
type Entries = List<(Name, Gap)> where it.size <= 4

fn is_at(name: [Token], listed: [Token], at: Size) -> Bool {
  listed[at..].first_items(name.size) == name
}

test "a library is credited just if it has a mention that's no part of a longer library's" (
  libraries: Libraries,
  entries: Entries,
) {
  listed = entries.flat_map(entry => entry.0)
  is_credited = libraries.map(name => any at in 0..listed.size {
    is_at(name, listed, at) and not libraries.any(other => any start in 0..=at {
      other.size > name.size
        and is_at(other, listed, start)
        and at + name.size <= start + other.size
    })
  })

  names = libraries.map(name => name.map(token => token.name).join("."))
  var notices = "", expected = List<Text>()
  for (name, gap) in entries {
    for token in name { notices.add("{token.name.upper_ascii()}{gap.text}") }
  }

  for at, name in names {
    if not is_credited[at] { expected.push(name) }
  }

  expect left_out(names, notices) == expected
}
