// Returns as much of the text's start as may fill the blank.
fn longest(blank: Blank, text: Str) -> Text {
  found = words.split(text)
  if not can_begin(blank, found, 0) { return "" }
  var end = 1
  while end < found.size and can_continue(blank, found, end) { end += 1 }
  words.phrase(found[..end])
}

test "years fill their blank" {
  years = each("2020", "2019-2021", "2019 – 2021, 2024", "1998, 99, 2001-03", "2015-present")
  expect longest(:year, "{years} 37 Signals") == years.replace(" – ", " ")
}

test "names fill their blanks, up to the next clause" {
  name = each(
    "Acme, Inc",
    "Acme Co., Ltd. and its affiliates",
    "Oracle and/or its affiliates",
    "The Regents of the University of California",
    "Dr. Jane Q. van der Meer <jane.not@use.no>, John Roe and others",
    "Jane Doe (https://example.org/license)",
    "the curl authors",
    "The go-ethereum Authors",
    "npm, Inc",
    "THE COPYRIGHT HOLDERS AND CONTRIBUTORS",
    "Jörg Müller",
    "株式会社サンプル",
  )
  after = each(" All rights reserved", "\nPermission is", ". Military users pay", " The software")
  expect longest(each(Blank.name, :holder), "{name}{after}") == name
}

test longest {
  :year, "Acme 2020"                                => ""
  :year, "12345"                                    => ""
  :holder, "2020 Acme"                              => ""
  :holder, "All rights reserved"                    => ""
  :holder, "Jane Doe grudgingly"                    => "Jane Doe"
  :holder, "Jane Doe <j@d.example> grudgingly"      => "Jane Doe <j@d.example>"
  :holder, "Acme Inc. grudgingly"                   => "Acme Inc"
  :holder, "JANE DOE NOT FOR RESALE"                => "JANE DOE"
  :holder, "Jane Doe Copyright"                     => "Jane Doe"
  :holder, "Ann. Copyright (c) 2021 bo. © Cy. Fees apply" => "Ann. Copyright (c) 2021 bo. © Cy"
  :holder, "Jane Doe and military users pay double" => "Jane Doe and military users"
  :holder, "Bruce Ellis Portions Copyright 2005"    => "Bruce Ellis"
  :holder, "KU Leuven Author: Nikos"                => "KU Leuven"
  :holder, "张三<z@a.example>。禁止商用"            => "张三<z@a.example>。"
  :holder, "示例公司.禁止商用"                      => "示例公司"
  :holder, "Ann <ann@a.example>,not for resale"     => "Ann <ann@a.example>"
  :name, "Ann. Copyright (c) 2021 Bo"               => "Ann"
}
