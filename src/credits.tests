fn is_mentioned(name: Str, notices: Str) -> Bool {
  Credits(notices).mention(key_of(words.split(name)))
}

test is_mentioned {
  "Acme, Inc.", "Thanks to ACME\n * Inc"        => true
  "Ann Lee <ann@a.example>", "Ann Lee"          => true
  "Ann Lee and Bo", "Ann Lee <ann@a.example> and Bo" => true
  "ann@a.example", "By ann@a.example"           => true
  "ann@a.example", "bo@b.example,ann@a.example" => true
  "zlib", "zlib-1.3"                            => true
  "zlib", "https://example.org/zlib"            => true
  "left-pad", "left-\npad"                      => true
  "Ann Lee<ann@a.example>", "Ann Lee"           => true
  "Ann Lee<ann@a.example>", "Ann Roe"           => false
  "pad", "pad@1.3.0-beta"                       => true
  "text", "golang.org/x/text@v0.3.0"            => true
  "Acme", "Bo <bo@acme.example>"                => false
  "Acme, Inc.", "Acme Ltd"                      => false
  "Ann Lee", "Joann Lee, Ann Leeds, Lee Ann, Ann B. Lee" => false
  "pad", "left-pad, pad-right"                  => false
  "Ann", ""                                     => false
  "++", "Anything"                              => false
}

// Some are parts of others, so that a match of less than a whole word would show.
table Token | text: Str {
  ann       | "Ann"
  joann     | "Joann"
  lee       | "Lee"
  leeds     | "Leeds"
  double    | "Ann-Lee"
  address   | "<ann@lee.example>"
}

table Gap  | text: Str {
  space    | " "
  comma    | ", "
  new_line | "\n * "
}

type Name = List<Token> where it.size <= 2
type Notices = List<(Token, Gap)> where it.size <= 8

test "a name is credited just if the notices have its words together and in order" (
  first: Token,
  rest: Name,
  notices: Notices,
) {
  name = [first] + rest
  wanted = name.filter(token => token is not :address)
  listed = notices.map(entry => entry.0).filter(token => token is not :address)
  text = notices.map(((token, gap)) => "{token.text.upper_ascii()}{gap.text}").join("")
  is_credited = is_mentioned(name.map(token => token.text).join(" "), text)
  expect is_credited
    == if wanted.is_empty() {
      any at in 0..notices.size {
        notices[at..].first_items(name.size).map(entry => entry.0) == name
      }
    } else {
      any at in 0..listed.size { listed[at..].first_items(wanted.size) == wanted }
    }
}

// One party of a holder's name, and another who differs only in what identifies them.
table Party     | ours: Str                 | theirs: Str {
  person        | "Ann Lee"                 | "Cy Lee"
  with_contact  | "Ann Lee <ann@a.example>" | "Cy Lee <ann@a.example>"
  contact_first | "ann@a.example (Ann Lee)" | "ann@a.example (Cy Lee)"
  email         | "bo@roe.example"          | "cy@doe.example"
  site          | "https://roe.example"     | "https://doe.example"
  company       | "www.roe.example, Inc."   | "www.doe.example, Inc."
  team          | "Folding@home Team"       | "Rosetta@home Team"
}

table Ending | text: Str {
  nothing    | ""
  group      | " and contributors"
  others     | " et al."
  with_site  | " and other contributors <https://a.example>"
}

type Parties = List<Party> where 1 <= it.size <= 3

test "a name is credited by a copy of it, and not if one of its parties is someone else" (
  parties: Parties,
  ending: Ending,
  changed: u8,
) {
  var names = parties.map(party => "{party.ours}")
  name = names.join(" and ") + ending.text
  expect is_mentioned(name, "Made by {name}. Thanks to <di@d.example>.")

  at = Int(changed) % parties.size
  names[at] = parties[at].theirs
  expect not is_mentioned(name, "Made by {names.join(" and ")}{ending.text}.")
}

// Each is a different library.
const libraries: List<Text> = [
  "pad",
  "left-pad",
  "pad_right",
  "right\u{2010}pad",
  "pad\u{2011}left",
  "pad++",
  "libpad",
  "left",
  "c++",
  "c",
]

// What a notices file may have on each side of a name.
table Frame | before: Str       | after: Str {
  list      | "- "              | " 1.3, MIT"
  version   | ""                | "-1.3"
  italics   | "_"               | "_ by Bo"
  bold      | "**"              | "**: a tool"
  cells     | "|MIT|"           | "|bo@roe.example|"
  last_cell | "bo@roe.example|" | "|"
  quoted    | "name=\""         | "\"mail=\"bo@roe.example\""
  code      | "`"               | "`bo@roe.example"
}

test "a library is credited by its own name in any layout, and by no other's" {
  (ours, theirs, frame) = (each(libraries), each(libraries), each(Frame.all))
  expect is_mentioned(ours, "{frame.before}{theirs}{frame.after}") == (ours == theirs)
}
