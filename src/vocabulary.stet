// Lists of the words that have a meaning of their own in a notice or a name.
import ./words { Word }

// A word that is rare outside a license, in any of its forms.
pub fn is_legal_word(word: Word) -> Bool {
  if word.key is "spdx" | "proprietary" | "hereby" | "prohibited" | "forbidden" { return true }
  if ["gpl", "lgpl", "agpl"].any(start => word.key.starts_with(start)) { return true }
  unprefixed = word.key.trim_prefix("un").trim_prefix("non").trim_prefix("sub")
  legal_stems.any(stem => unprefixed.starts_with(stem))
}

const legal_stems: List<Text> = [
  "licens", "licenc", "relicens", "relicenc", "copyright", "warranty", "warranties", "liable",
  "liabilit", "redistribut", "commercial", "confidential", "royalty", "royalties", "patent",
]

// A word that is common in clauses, and rare in names.
pub fn is_clause_word(word: Word) -> Bool {
  word.key is "all" | "rights" | "reserved" | "permission" | "permitted" | "this" | "you"
    | "everyone" | "no" | "not" | "never" | "only" | "except" | "unless" | "without" | "is" | "are"
    | "be" | "shall" | "must" | "use" | "used" | "portions" | "revisions" | "written"
    | "contributed" | "please"
}

pub fn is_connector(word: Word) -> Bool {
  word.key is "and" | "or" | "the" | "of" | "for" | "at" | "by" | "its" | "other" | "individual"
    | "et" | "al" | "de" | "del" | "della" | "di" | "da" | "do" | "dos" | "du" | "des" | "la" | "le"
    | "van" | "von" | "der" | "den" | "ter" | "und" | "für" | "zur" | "y" | "bin"
}

// A word that many names share, and that tells nobody apart.
pub fn is_generic(word: Word) -> Bool { is_connector(word) or names_a_group(word) }

pub fn names_a_group(word: Word) -> Bool { is_role(word) or is_company_form(word) }

pub fn is_role(word: Word) -> Bool {
  word.key is "holder" | "holders" | "owner" | "owners" | "author" | "authors" | "contributors"
    | "developers" | "maintainers" | "affiliates" | "others" | "project" | "team" | "community"
}

pub fn is_company_form(word: Word) -> Bool {
  word.key is "inc" | "ltd" | "limited" | "llc" | "co" | "corp" | "gmbh" | "kg" | "plc" | "pty"
    | "jr"
}

// A word that names nobody after "Copyright", as in "copyright notice" or a license's own sample.
pub fn follows_copyright_in_prose(word: Word) -> Bool {
  word.key is "holder" | "holders" | "owner" | "owners" | "author" | "notice" | "notices"
    | "statement" | "law" | "laws" | "act" | "treaty" | "and" | "or" | "year"
}
