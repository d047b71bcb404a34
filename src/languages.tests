import ./headers
import ./words

test kind_of {
  "Main.C"                  => :source([:slash_star, :slashes])
  "CMakeLists.txt"          => :source([:cmake_block, :hash])
  "license.go"              => :source([:slash_star, :slashes])
  "LICENSE"                 => :license_text
  "LICENSE-MIT.txt"         => :license_text
  "COPYING.LESSER"          => :license_text
  "MIT-LICENSE.TXT"         => :license_text
  "MIT-License.txt"         => :document
  "MIT-LICENSE.rst"         => :document
  "MIT-LICENSE.md.txt"      => :document
  "MIT-LICENSE.go"          => :source([:slash_star, :slashes])
  "MIT-LICENSES"            => :license_text
  "LICENSES/CMakeLists.txt" => :source([:cmake_block, :hash])
  "LICENSES/PATENTS"        => :license_text
  "README.md"               => :document
  "license.json"            => :document
  "Makefile"                => :unknown
  "licensed.xyz"            => :unknown
}

test "no mark is hidden by a shorter one before it" {
  for at, style in Style.all {
    expect not Style.all[..at].any(earlier => style.open.starts_with(earlier.open))
  }
}

// Each line has some extensions, and then the kinds of comment that their languages have.
const comments_by_extension = `
  c h cc cpp cxx hh hpp hxx cu mm cs java kt kts scala groovy gradle go rs swift dart|/* a */|// a
  zig stet|// a
  js mjs cjs jsx ts tsx scss less proto sol glsl sv|/* a */|// a
  css|/* a */
  m|/* a */|// a|% a|%{ a %}
  php tf|/* a */|// a|# a
  nix|/* a */|# a
  sh bash zsh pl pm r tcl awk mk yml yaml toml ex exs|# a
  nim|# a|#[ a ]#|##[ a ]##
  py pyi pyx bzl|# a|"""a"""|'''a'''|r"""a"""|R'''a'''|u"""a"""|u'''a'''
  rb|# a|=begin a =end
  jl|# a|#= a =#
  cmake|# a|#[[ a ]]|#[=[ a ]=]|#[======[ a ]======]
  ps1 psm1|# a|<# a #>
  m4 ac|# a|dnl a
  sql|-- a|/* a */
  lua|-- a|--[[ a ]]|--[=[ a ]=]|--[==[ ]] a ]==]
  hs elm|-- a|{- a -}
  adb ads vhd vhdl|-- a
  lisp el scm rkt clj|;; a
  erl hrl tex sty|% a
  html htm xml xsl xsd vue svelte|<!-- a -->
  jsp|<%-- a --%>
  ml mli fs|(* a *)
  pas|(* a *)|{ a }|// a
  vb vbs bas|' a|REM a
  vim|" a
  f90 f95|! a
  bat cmd|REM a|@rem a|:: a
  `

test "each language's own comments are read, and its files are never skipped" {
  for row in comments_by_extension.lines().map(line => line.split('|').list()) {
    for extension in row[0].words() {
      :source(styles) = kind_of("README.{extension}") else panic("{extension} isn't source")
      for comment in row[1..] {
        expect words.keys(headers.scan_top("{comment}\ncode", styles).found.words) == ["a"]

        // A block comment's words may be on a later line than its opening mark.
        if not comment.ends_with("a") {
          block = comment.replace("a", "\na\n")
          expect words.keys(headers.scan_top("{block}\ncode", styles).found.words) == ["a"]
        }
      }
    }
  }
}

test "only the documents and data that NOTES.md lists are skipped by name" {
  extensions = "md markdown rst txt adoc json jsonl csv tsv lock sum map svg pdf"
  for extension in extensions.words() {
    expect kind_of("a.{extension}") == :document
    expect kind_of("a.{extension}.in") == :unknown and kind_of(extension) == :unknown
  }

  names = "README NOTICE AUTHORS CONTRIBUTORS CHANGELOG NEWS VERSION PATENTS"
  for name in "{names} .gitignore .gitattributes .gitmodules .gitkeep".words() {
    expect kind_of(name) == :document
    expect kind_of("{name}.in") == :unknown and kind_of("make-{name}") == :unknown
  }
}
