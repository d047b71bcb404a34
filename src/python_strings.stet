// Tells the triple quotes that close a string from those that open a docstring.
import ./languages { Style }

const triple_quotes: List<Text> = [`"""`, "'''"]

pub fn is_docstring(style: Style) -> Bool { triple_quotes.any(quotes => style.close == quotes) }

// Returns whether the code, read as Python, leaves a string in triple quotes open.
pub fn is_left_open(code: [u8]) -> Bool {
  var at = 0, close: [u8] = []  // the quotes of the string that's open
  while at < code.size {
    rest = code[at..]
    var size = 1
    if close.is_empty() {
      if triple_quotes.any(quotes => rest.starts_with(quotes)) { size = 3 }
      if rest[0] is '"' | '\'' { close = rest[..size] }
      if rest[0] == '#' { size = rest.find_or_end('\n') }
    } else if rest[0] == '\\' {
      size = 2
    } else if rest.starts_with(close) or rest[0] == '\n' and close.size == 1 {
      size = close.size
      close = []
    }

    at += size
  }

  close.size == 3
}
