test is_inside {
  "a.c", ""            => true
  "src/ui/a.c", "src"  => true
  "src", "src"         => false
  "src2/a.c", "src"    => false
  "lib/src/a.c", "src" => false
}

test parent_of {
  "src/ui/a.c" => "src/ui"
  "a.c"        => ""
}
