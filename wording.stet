// Decides when two wordings are the same name, and where a pairing's names begin and end.

import unicode
import ./rules { Bond }

// Returns the form in which wordings are compared. It ignores what a reader can't see or wouldn't
// count as a difference, since such a wording would otherwise slip past an exclusion.
pub fn key_of(wording: Str) -> Text {
  var visible = ""
  for c in wording.chars {
    if unicode.is_default_ignorable(c) { continue }
    visible.push_char(if c is '\u{2018}' | '\u{2019}' { '\'' } else { c })
  }

  folded = unicode.name_key(unicode.nfkc(visible))
  var key = ""
  for word in unicode.words(folded) {
    is_joined =
      key.ends_with("/") or key.ends_with("&") or word.starts_with("/") or word.starts_with("&")
    if not key.is_empty() and not is_joined { key.push(' ') }
    key.add(word)
  }

  key
}

// Returns a key for some joined names that's the same in any order.
pub fn joined_key(bond: Bond, keys: [Text]) -> Text {
  keys.sorted().join(if bond is :romantic { "/" } else { "&" })
}

// Splits a wording where it has the bond's sign, and leaves out blank parts. A sign in parentheses
// belongs to a name, as in "Saber (Fate/Zero)". A wording with no sign has no parts.
pub fn split_at(wording: Str, bond: Bond) -> List<Str> {
  signs = signs_in(wording, bond)
  if signs.is_empty() { return [] }
  var parts = List<Str>(), start = 0
  for (at, sign) in signs {
    parts.push(wording[start..at])
    start = at + sign.utf8_size()
  }

  parts.push(wording[start..])
  parts.map(part => unicode.trim(part)).filter(part => not key_of(part).is_empty())
}

// Returns the signs that are outside parentheses, each with its position. A sign is only dropped
// when its parenthesis closes, so one that never does, as in a sad face, hides nothing.
fn signs_in(wording: Str, bond: Bond) -> List<(Int, Char)> {
  var signs = List<(Int, Char)>(), counts_when_opened = List<Size>()
  for (at, c) in unicode.char_indices(wording) {
    if is_opening(c) { counts_when_opened.push(signs.size) }
    if is_closing(c) and counts_when_opened.pop() is some(count) { signs.truncate(count) }
    if is_sign_of(bond, c) { signs.push((at, c)) }
  }

  signs
}

// These have every character that `key_of` takes for a parenthesis or a sign.
fn is_opening(c: Char) -> Bool {
  c is '(' | '（' | '\u{207d}' | '\u{208d}' | '\u{fe35}' | '\u{fe59}'
}

fn is_closing(c: Char) -> Bool {
  c is ')' | '）' | '\u{207e}' | '\u{208e}' | '\u{fe36}' | '\u{fe5a}'
}

fn is_sign_of(bond: Bond, c: Char) -> Bool {
  match bond {
    :romantic => c is '/' | '\u{ff0f}'
    :platonic => c is '&' | '＆' | '\u{fe60}'
  }
}
