test kind_of {
  "Main.C"             => :source([:slash_star, :slashes])
  "CMakeLists.txt"     => :source([:cmake_block, :hash])
  "license.go"         => :source([:slash_star, :slashes])
  "LICENSE"            => :license_text
  "LICENSE-MIT.txt"    => :license_text
  "COPYING.LESSER"     => :license_text
  "MIT-LICENSE.TXT"    => :license_text
  "MIT-License.txt"    => :document
  "MIT-LICENSE.rst"    => :document
  "MIT-LICENSE.md.txt" => :document
  "MIT-LICENSE.go"     => :source([:slash_star, :slashes])
  "MIT-LICENSES"       => :unknown
  "README.md"          => :document
  "license.json"       => :document
  "Makefile"           => :unknown
  "licensed.xyz"       => :unknown
}

test "no mark is hidden by a shorter one before it" {
  for at, style in Style.all {
    expect not Style.all[..at].any(earlier => style.open.starts_with(earlier.open))
  }
}
