fn is_mentioned(name: Str, notices: Str) -> Bool {
  Credits(notices).mention(key_of(words.split(name)))
}

test is_mentioned {
  "Acme, Inc.", "Thanks to ACME\n * Inc" => true
  "Ann Lee <ann@a.example>", "Ann Lee"   => true
  "Ann Lee and Bo", "Ann Lee <ann@a.example> and Bo" => true
  "ann@a.example", "By ann@a.example"    => true
  "zlib", "zlib-1.3"                     => true
  "zlib", "https://example.org/zlib"     => true
  "left-pad", "left-\npad"               => true
  "Ann Lee<ann@a.example>", "Ann Lee"    => true
  "Ann Lee<ann@a.example>", "Ann Roe"    => false
  "Acme, Inc.", "Acme Ltd"               => false
  "Ann Lee", "Joann Lee, Ann Leeds, Lee Ann, Ann B. Lee" => false
  "pad", "left-pad, pad-right"           => false
  "Ann", ""                              => false
  "++", "Anything"                       => false
}
