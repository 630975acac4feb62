// Decides when two wordings are the same name, and where a pairing's names begin and end.

import unicode
import ./rules { Bond }

// Returns the form in which wordings are compared. It ignores what a reader can't see or wouldn't
// count as a difference, since such a wording would otherwise slip past an exclusion.
pub fn key_of(wording: Str) -> Text {
  var visible = ""
  for c in wording.chars {
    if unicode.is_default_ignorable(c) { continue }
    visible.push_char(if c is '\u{2018}' | '\u{2019}' { '\'' } else { c })
  }

  folded = unicode.name_key(unicode.nfkc(visible))
  var key = ""
  for word in unicode.words(folded) {
    is_joined =
      key.ends_with("/") or key.ends_with("&") or word.starts_with("/") or word.starts_with("&")
    if not key.is_empty() and not is_joined { key.push(' ') }
    key.add(word)
  }

  key
}

// Splits a wording where it has the bond's sign, and leaves out blank parts. A sign in parentheses
// belongs to a name, as in "Saber (Fate/Zero)".
pub fn split_at(wording: Str, bond: Bond) -> List<Str> {
  // A parenthesis that's never closed, as in a sad face, doesn't hide the rest.
  var last_close = 0
  for (at, c) in unicode.char_indices(wording) {
    if c is ')' | '）' { last_close = at }
  }

  var parts = List<Str>(), start = 0, depth = 0
  for (at, c) in unicode.char_indices(wording) {
    if c is '(' | '（' and at < last_close { depth += 1 }
    if c is ')' | '）' and depth > 0 { depth -= 1 }
    if depth == 0 and is_sign_of(bond, c) {
      parts.push(wording[start..at])
      start = at + c.utf8_size()
    }
  }

  if parts.is_empty() { return [unicode.trim(wording)] }
  parts.push(wording[start..])
  parts.map(part => unicode.trim(part)).filter(part => not key_of(part).is_empty())
}

fn is_sign_of(bond: Bond, c: Char) -> Bool {
  match bond {
    :romantic => c is '/' | '\u{ff0f}'
    :platonic => c is '&' | '＆'
  }
}
