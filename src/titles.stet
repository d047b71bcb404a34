// Finds a header's title: the words that it has ahead of its first copyright sign. They often look
// like a name, and a blank that took them in would hide them.
import ./references { Sign }
import ./signs
import ./words { Word }

pub spec fn is_in_title(words: [Word], at: Int, sign: Sign) -> Bool {
  (any other in 0..words.size { ends_title(words, other, sign) }) and every other in 0..words.size {
    if ends_title(words, other, sign) { at < other }
  }
}

// `sign` is the reference's. A header with no sign has no title.
pub fn size(words: [Word], sign: Sign) -> Size {
  claim every at in 0..words.size { is_in_title(words, at, sign) == (at < result) }

  for at in 0..words.size {
    if ends_title(words, at, sign) { return at }
  }

  0
}

fn ends_title(words: [Word], at: Size, sign: Sign) -> Bool {
  signs.is_copyright_sign(words, at) or sign.is_undated and signs.may_be_undated_sign(words, at)
}
