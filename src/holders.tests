import ./alignment { Bounds }

fn shown(names: [Name]) -> Text { names.map(name => words.phrase(name)).join(" | ") }

fn with_no_reference(header: Str) -> Text { shown(find(words.split(header), [], [])) }

test with_no_reference {
  "Copyright 2020 Acme, Inc. All rights reserved."               => "Acme, Inc"
  "© 2019-21 by Ann Lee (c) 2022 bo\nThis file is free."         => "Ann Lee | bo"
  "Copyright The Go Authors. Use it."                            => "The Go Authors"
  "Copyright (C) Acme Ltd 2020"                                  => "Acme Ltd"
  "Copyright 2020 No Starch Press"                               => "No Starch Press"
  "Copyright 2019 Ann Lee\n  2020-21 Bo Roe, 2022 cy"            => "Ann Lee | Bo Roe | cy"
  "Copyright (c) npm, Inc. and Contributors"                     => "npm, Inc. and Contributors"
  "Copyright 2019 Ann Lee 2020. Parses options"                  => "Ann Lee"
  "Copyright (C) Acme Ltd 2020 Parses options"                   => "Acme Ltd"
  "Copyright (C) yyyy name of author. © [dates] [owner]"         => ""
  "Copyright 2002 (C) The Werken Company"                        => "The Werken Company"
  "SPDX-FileCopyrightText: 2021 Ann Lee"                         => "Ann Lee"
  "Copyright by Ann Lee. Portions copyright Bo Roe"              => "Ann Lee | Bo Roe"
  "Copyright libuv project contributors. Use it"                 => "libuv project contributors"
  "It is copyrighted by the University of Cambridge"             => "the University of Cambridge"
  "the copyright of the authors, any copyright, Trade Mark or copyright. Ann" => ""
  "Copyright remains with us. Copyright by the Copyright Holder" => ""
  "Copyright 2020. All Rights Reserved."                         => ""
  "The above copyright notice. IN NO EVENT SHALL THE COPYRIGHT HOLDERS BE LIABLE" => ""
  "Copyright (C) <year> <name of author>. (c) You must. Written in 2020 by Ann" => ""
}

fn with_reference(reference: Str, header: Str) -> Text {
  parsed = references.parse("R", reference)
  found = words.split(header)
  steps = alignment.align(parsed, found, Bounds { starts: [0], ends: [found.size] }).steps
  shown(find(found, steps, parsed.parts))
}

test with_reference {
  `Copyright {year} {holder} Anyone may`, "Copyright 2020 Ann Lee Anyone may" => "Ann Lee"
  `© {year} {holder} Free`, "© 2019 Ann, 2020 Bo. Copyright 2021 Cy Free"     => "Ann | Bo | Cy"
  `© {year} {holder} Anyone may`, "© 2019 Ann, 2020 Anyone may"               => "Ann"
  `Put the © symbol on it`, "Put the © symbol on it"                          => ""
  `{name} is by {holder}`, "Tool is by ann"                                   => "ann"
  `Copyright {year} The Go Authors.`, "Copyright 2020 The Go Authors."        => "The Go Authors"
  `Copyright {year} {holder} Free`, "Declarations for Big Math Copyright 2020 Ann Free" => "Ann"
}
