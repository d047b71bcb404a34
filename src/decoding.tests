test decode {
  []                                     => ""
  "\u{feff}© a\r\nb\rc\n".bytes          => "© a\nb\nc\n"
  ['J', 0xf6, 'r', 'g', ' ', 0xc2, 0xa9] => "Jörg ©"
  [0xff, 0xfe, 'a', 0, 0xa9, 0]          => "a©"
  [0xfe, 0xff, 0, 'a', 0, 0xa9, 0]       => "a©"
}

test is_binary {
  [0x7f, 'E', 'L', 'F', 0] => true
  [0xff, 0xfe, 'a', 0]     => false
  ['a', 0xf6]              => false
}
