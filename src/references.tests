test "braces make a blank, wherever they stand" {
  reference = parse("R", `(c){Year} "{holder}", the year of {name}. {}`)
  expect reference.parts.map(part => part.blank) == [none, :year, :holder, none, none, none, :name]
  expect reference.word_count == 4
}

test "a misspelled blank is refused" {
  expect parse("R", "Copyright\n\{yyyy}") fails :unknown_blank(2, "yyyy")
  expect parse("R", "Copyright \{name of owner}") fails :unknown_blank(1, "name")
}

test "a reference needs a word of its own" {
  expect parse("R", each("", "---", "\{year} \{holder}")) fails :no_words
}
