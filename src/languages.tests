test kind_of {
  "Main.C"          => :source([:slash_star, :slashes])
  "CMakeLists.txt"  => :source([:cmake_block, :hash])
  "license.go"      => :source([:slash_star, :slashes])
  "LICENSE"         => :license_text
  "LICENSE-MIT.txt" => :license_text
  "COPYING.LESSER"  => :license_text
  "README.md"       => :document
  "license.json"    => :document
  "Makefile"        => :unknown
  "licensed.xyz"    => :unknown
}

test "no mark is hidden by a shorter one before it" {
  for at, style in Style.all {
    expect not Style.all[..at].any(earlier => style.open.starts_with(earlier.open))
  }
}
