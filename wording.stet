// Decides when two wordings are the same name.

import unicode

// Returns the form in which wordings are compared. It ignores what a reader can't see or wouldn't
// count as a difference, since such a wording would otherwise slip past an exclusion.
pub fn key_of(wording: Str) -> Text {
  var visible = ""
  for c in wording.chars {
    if unicode.is_default_ignorable(c) { continue }
    visible.push_char(if c is '\u{2018}' | '\u{2019}' { '\'' } else { c })
  }

  folded = unicode.name_key(unicode.nfkc(visible))
  var key = ""
  for word in unicode.words(folded) {
    is_joined =
      key.ends_with("/") or key.ends_with("&") or word.starts_with("/") or word.starts_with("&")
    if not key.is_empty() and not is_joined { key.push(' ') }
    key.add(word)
  }

  key
}
