import ./alignment { Bounds }
import ./references

fn shown(found: [Name]) -> Text { found.map(name => words.phrase(name)).join(" | ") }

fn with_no_reference(header: Str) -> Text { shown(find_without_reference(words.split(header))) }

test with_no_reference {
  "Copyright 2020 Acme, Inc. All rights reserved."               => "Acme, Inc"
  "© 2019-21 by Ann Lee (c) 2022 bo\nThis file is free."         => "Ann Lee | bo"
  "Copyright The Go Authors. Use it."                            => "The Go Authors"
  "Copyright (C) Acme Ltd 2020"                                  => "Acme Ltd"
  "Copyright 2020 No Starch Press"                               => "No Starch Press"
  "Copyright 2019 Ann Lee\n  2020-21 Bo Roe, 2022 cy"            => "Ann Lee | Bo Roe | cy"
  "Copyright (c) npm, Inc. and Contributors"                     => "npm, Inc. and Contributors"
  "Copyright 2019 Ann Lee 2020. Parses options"                  => "Ann Lee"
  "Copyright (C) Acme Ltd 2020 Parses options"                   => "Acme Ltd"
  "Copyright (C) yyyy name of author. © [dates] [owner]"         => ""
  "Copyright 2002 (C) The Werken Company"                        => "The Werken Company"
  "SPDX-FileCopyrightText: 2021 Ann Lee"                         => "Ann Lee"
  "Copyright by Ann Lee. Portions copyright Bo Roe"              => "Ann Lee | Bo Roe"
  "Copyright libuv project contributors. Use it"                 => "libuv project contributors"
  "It is copyrighted by the University of Cambridge"             => "the University of Cambridge"
  "the copyright of the authors, any copyright, Trade Mark or copyright. Ann" => ""
  "Copyright remains with us. Copyright by the Copyright Holder" => ""
  "(a) Copies, (b) Changes and (c) Sales. (c) Bo Roe"            => "Bo Roe"
  "isalpha(c) Tests a letter. (c) and so on"                     => ""
  "Copyright 2020. All Rights Reserved."                         => ""
  "The above copyright notice. IN NO EVENT SHALL THE COPYRIGHT HOLDERS BE LIABLE" => ""
  "Copyright (C) <year> <name of author>. (c) You must. Written in 2020 by Ann" => ""
}

fn with_reference(reference: Str, header: Str) -> Text {
  parsed = references.parse("R", reference)
  found = words.split(header)
  steps = alignment.align(parsed, found, Bounds { starts: [0], ends: [found.size] }).steps
  shown(find(Lineup { words: found, steps, parts: parsed.parts }))
}

test with_reference {
  `Copyright {year} {holder} Anyone may`, "Copyright 2020 Ann Lee Anyone may"  => "Ann Lee"
  `© {year} {holder} Part of {name}. {name} is free`, "© 2020 Bo Roe All Rights Reserved Pad is free" => "Bo Roe"
  `© {year} {holder} Part of {name}. It is free`, "© 2020 Bo Roe, all rights reserved. It is free" => "Bo Roe"
  `© {year} {holder} Part of {name} is free`, "© 2020 Bo Roe Pad only is free" => "Bo Roe"
  `© {year} {holder} Free`, "© 2019 Ann, 2020 Bo. Copyright 2021 Cy Free"      => "Ann | Bo | Cy"
  `© {year} {holder} Anyone may`, "© 2019 Ann, 2020 Anyone may"                => "Ann"
  `Put the © symbol on it`, "Put the © symbol on it"                           => ""
  `{name} is by {holder}`, "Tool is by ann"                                    => "ann"
  `Copyright {year} The Go Authors.`, "Copyright 2020 The Go Authors."         => "The Go Authors"
  "© \{year} \{name}\nAnyone may", "© 2020 Ann Lee Anyone may"                 => "Ann Lee"
  `Copyright {year} {holder} Free`, "Declarations for Big Math Copyright 2020 Ann Free" => "Ann"
}

test "a list of holders ends with its sentence, or at a legal word" {
  expect with_no_reference("© 2019 Ann (the parser). In 2020 Bo left") == "Ann"
  expect with_no_reference("© 2019 Ann, under the License of 2004 Apache") == "Ann"
  expect with_no_reference("© 2019 Ann (the parser) 2020 saw changes") == "Ann"
}

table Sign    | text: Str {
  word        | "Copyright"
  capitals    | "COPYRIGHT (C)"
  colon       | "Copyright:"
  symbol      | "©"
  portions    | "Portions copyright ©"
  spdx        | "SPDX-FileCopyrightText:"
  circle_last | "Copyright 2001 (C)"
}

table Years | text: Str {
  one       | "2019"
  range     | "2019-21"
  list      | "1998, 99, 2001,"
  open      | "2015-present"
  with_by   | "2019 by"
}

table Holder | text: Str {
  person     | "Ann Lee"
  initial    | "Kevin B. Knapp"
  company    | "Acme Co., Ltd"
  group      | "The go-ethereum Authors"
  address    | "Bo Roe<bo@roe.example>"
  accents    | "Jörg van der Müller"
}

// What may follow a name, ahead of the next line.
table Remark | text: Str {
  nothing    | ""
  comma      | ","
  full_stop  | "."
  aside      | " (original code)"
  reserved   | ". All rights reserved."
}

// A line with no sign goes on with the list that's above it.
data Line { sign: Sign?, years: Years, holder: Holder, remark: Remark }
type Lines = List<Line> where 1 <= it.size <= 5

test "every holder of some copyright lines is found, whatever they're aligned with" (lines: Lines) {
  var header = ""
  for at, line in lines {
    sign = line.sign?.text else if at == 0 { "(c)" } else { "" }
    header.add("{sign} {line.years.text} {line.holder.text}{line.remark.text}\n")
  }

  terms = "Permission is hereby granted to use it."
  header.add(terms)
  expected = lines.map(line => line.holder.text).join(" | ")
  expect with_no_reference(header) == expected
  for opening in [`Copyright (c) {year} {holder}`, `Copyright {holder}`, `© {year} {name}`, ""] {
    expect with_reference("{opening} {terms}", header) == expected
  }
}

test "every holder is found if each has their years after them" {
  expect with_no_reference("Copyright (c) Ann Lee 2019, Bo Roe 2020-21, Cy Doe 2022")
    == "Ann Lee | Bo Roe | Cy Doe"
}

// A reference's lines down to a name that it writes out, with NAME for the name.
table Lead   | text: Str                            | others: Str {
  dated      | `Copyright {year} NAME`              | ""
  fixed_year | "© 2019 by NAME"                     | ""
  undated    | "Copyright (c) NAME"                 | ""
  own_line   | "Copyright \{year}\nNAME"            | ""
  titled     | "Big Tool\n\nCopyright \{year} NAME" | ""
  second     | "© \{year} Globex\n© \{year} NAME"   | "Globex | "
}

// How the reference's next line begins, and the header's copy of that. Each could go on with a
// name.
table NextLine | in_reference: Str        | in_header: Str {
  capital      | "Unauthorized copying"   | "Unauthorized copying"
  capitals     | "INTERNAL TOOLING"       | "INTERNAL TOOLING"
  connector    | "For internal purposes"  | "For internal purposes"
  address      | "www.a.example Copying"  | "www.a.example Copying"
  blank        | `{name} software`        | "Widget software"
  after_a_gap  | "\nUnauthorized copying" | "Unauthorized copying"
  first_gone   | "Unauthorized Copying"   | "Copying"
  interrupted  | "Unauthorized copying"   | "Unauthorized Bulk copying"
}

// Words that a header adds to the name.
table Addition | before: Str | after: Str {
  nothing      | ""          | ""
  ahead        | "Cy and "   | ""
  behind       | ""          | " Labs"
}

test "a name that a reference writes out ends with its line, however the header is wrapped" (
  lead: Lead,
  holder: Holder,
  next: NextLine,
  addition: Addition,
  breaks_line: [Bool; 8],
  is_altered_later: Bool,
) {
  terms = "is not allowed without our consent."
  reference = "{lead.text.replace("NAME", holder.text)}\n{next.in_reference} {terms}"
  name = "{addition.before}{holder.text}{addition.after}"
  opening = lead.text.replace("NAME", name).replace(`{year}`, "2020")
  rest = if is_altered_later { terms.replace("not ", "") } else { terms }
  var header = ""
  for at, word in "{opening} {next.in_header} {rest}".words().list() {
    header.add(if breaks_line[at % 8] { "{word}\n" } else { "{word} " })
  }

  // A blank that begins the next line takes in what's added ahead of it, if that's a name.
  expected = if next is :blank and addition is :behind { holder.text } else { name }
  expect with_reference(reference, header) == "{lead.others}{expected}"
}

// What a reference has between a holder's blank and a name's, and the header leaves out.
table Dropped | text: Str {
  nothing     | ""
  sentence    | "This file is ours.\n"
  with_name   | "This file is part of \{name}.\n"
  with_words  | "This software is part of the work of a university.\n"
}

table Maker   | text: Str {
  one_word    | "Acme"
  person      | "John Smith"
  company     | "Free Software Foundation, Inc"
  common_word | "Acme Software"
  school      | "University of Cambridge"
  address     | "Bo Roe <bo@roe.example>"
}

type Makers = List<Maker> where 1 <= it.size <= 3

test "a holder runs to the end of their sentence, but for the last word of a name's blank" (
  makers: Makers,
  dropped: Dropped,
  has_full_stop: Bool,
  has_long_product: Bool,
  is_in_name_blank: Bool,
) {
  terms = "is free: you can share it and change it as you like."
  is_alone = makers.size == 1 and dropped is not :with_words
  blank = if is_in_name_blank and is_alone { `{name}` } else { `{holder}` }
  reference = "Copyright \{year} {blank}\n{dropped.text}\{name} {terms}"
  var names = makers.map(maker => "{maker.text}")
  lines = names.map(name => "Copyright 2020 {name}").join("\n")
  product = if has_long_product { "GNU Emacs" } else { "Foobar" }
  header = "{lines}{if has_full_stop { "." } else { "" }}\n{product} {terms}"
  if has_long_product and not has_full_stop { names[names.size - 1].add(" GNU") }
  expect with_reference(reference, header) == names.join(" | ")
}
