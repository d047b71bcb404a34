fn spaced_keys(text: Str) -> Text { keys(split(text)).join(" ") }

test spaced_keys {
  ""                            => ""
  " * --- * "                   => ""
  "Provided \"AS IS\", v2.0"    => "provided as is v2 0"
  "“as\u{a0}is”"                => "as is"
  "Copyright ©2020 (C)"         => "copyright c 2020 c"
  "Mu\u{308}ller MÜLLER Straße" => "müller müller strasse"
  "+ GPL-2.0+ a+"               => "gpl 2 0+ a"
  "war\u{ad}ranty"              => "warranty"
  "版权\n所有 Acme"             => "版 权 所 有 acme"
}

test "each word knows its line" {
  expect split("a b\n\nc", 7).map(word => word.line) == [7, 7, 9]
}

test "a break after a hyphen leaves an address whole" {
  words = split("Jo <jo@big-\n * shop.example> at www.example.org today")
  expect keys(words.filter(word => not word.is_address)) == ["jo", "at", "today"]
}

test "a phrase keeps its inner punctuation, and drops the decoration" {
  expect phrase(split("* (c) Acme,\n * Inc. and/or non-\n * free.  *"))
    == "(c) Acme, Inc. and/or non-free"
}

test "the kind of space between two texts changes only line numbers" (left: Text, right: Text) {
  on_one_line = split("{left} {right}").map(word => Word { ..word, line: 0 })
  wrapped = split("{left}\t\r\n * {right}").map(word => Word { ..word, line: 0 })
  expect wrapped == on_one_line
}

fn outside_addresses(text: Str) -> Text {
  keys(split(text).filter(word => not word.is_address)).join(" ")
}

test outside_addresses {
  "Ann Lee<ann@a.example>"               => "ann lee"
  "Ann Lee(https://a.example/x?y=z),Bo"  => "ann lee bo"
  "(c)2020,ann.lee+x@a.example;not free" => "c 2020 not free"
  "张三zhang@a.example禁止商用"          => "张 三 禁 止 商 用"
  "Ann（ann@a.example）Bo"               => "ann bo"
}

test "any run of words is read back from its phrase" (text: Text, other: Text, from: u8) {
  all = split(text) + split("@tag:{other}")[1..]
  run = all[Int(from) % (all.size + 1)..]
  expect keys(split(phrase(run))) == keys(run)
}

table Stem | text: Str {
  nothing  | ""
  letters  | "GPLv"
  dotted   | "v2."
  accent   | "é"
}

test "a plus counts just after a digit, and changes no other word" (
  before: Text,
  stem: Stem,
  number: u8?,
  after: Text,
) {
  start = "{before} {stem.text}{number.map(digits => "{digits}") else "x"}"
  var expected = keys(split(start))
  if number is not none { expected[expected.size - 1].add("+") }
  found = split("{start}+{after}")
  expect keys(found) == expected + keys(split(after))
  expect keys(split(phrase(found))) == keys(found)
}
