// Decides when two wordings are the same name, and where a pairing's names begin and end.

import unicode
import ./name_indexes { Compounds }
import ./rules { Bond }

// Returns the form in which wordings are compared. It ignores what a reader can't see or wouldn't
// count as a difference, since such a wording would otherwise slip past an exclusion.
pub fn key_of(wording: Str) -> Text {
  folded = unicode.name_key(plain_text(wording))
  var key = ""
  for word in unicode.words(folded) {
    if not needs_no_space(key, word) { key.push(' ') }
    key.add(word)
  }

  key
}

// A key has no space at its start, or beside a sign.
pub fn needs_no_space(key: Str, word: Str) -> Bool {
  key.is_empty()
    or key.ends_with("/")
    or key.ends_with("&")
    or word.starts_with("/")
    or word.starts_with("&")
}

// Returns the characters that can be seen, each in its usual form.
pub fn plain_text(wording: Str) -> Text {
  var visible = ""
  for c in wording.chars {
    if not is_invisible(c) { visible.push_char(c) }
  }

  // This comes after NFKC, which turns the other forms of a dash into the ones that are listed.
  var plain = ""
  for c in unicode.nfkc(visible).chars { plain.push_char(plain_form(c)) }

  plain
}

table plain_form(c: Char) -> Char {
  '\u{2018}' or '\u{2019}'              => '\''
  '\u{201c}'..='\u{201f}'               => '"'
  '\u{2010}'..='\u{2015}' or '\u{2212}' => '-'
  '\u{2800}'                            => ' '  // It's a Braille cell with no dots.
  else                                  => c
}

// Unicode's list of ignorable characters leaves out the controls, including those that lay out
// annotations and hieroglyphs.
fn is_invisible(c: Char) -> Bool {
  is_control = c is '\u{0}'..='\u{1f}' | '\u{7f}'..='\u{9f}'
    or c is '\u{fff9}'..='\u{fffb}' | '\u{13430}'..='\u{1343f}'
  unicode.is_default_ignorable(c) or (is_control and not c.is_space())
}

pub fn has_sign(key: Str) -> Bool { key.has('/') or key.has('&') }

// A stretch of a wording, and the sign that follows it. Only the last one has none.
data Piece { start: Int, end: Int, sign: Bond? }

// Splits a wording where it has the bond's sign, and leaves out blank parts. A sign in parentheses
// or in a compound belongs to a name, as in "Saber (Fate/Zero)". With no other, there are no parts.
pub fn split_at(wording: Str, bond: Bond, compounds: Compounds) -> List<Str> {
  joined_between(pieces_with_compounds(wording, compounds), bond)
    .map(part => unicode.trim(wording[part.start..part.end]))
    .filter(part => not key_of(part).is_empty())
}

// Cuts a key at each of the bond's signs, even one in a compound, and leaves out empty parts.
pub fn split_key(key: Str, bond: Bond) -> List<Text> {
  joined_between(pieces_of(key), bond)
    .filter(part => part.start < part.end)
    .map(part => copy key[part.start..part.end])
}

// Returns whether `split_at` leaves one of the bond's signs uncut because it's in a compound.
pub fn keeps_a_sign(wording: Str, bond: Bond, compounds: Compounds) -> Bool {
  cut = joined_between(pieces_of(wording), bond)
  not cut.is_empty() and cut != joined_between(pieces_with_compounds(wording, compounds), bond)
}

// Returns the keys among `wanted` that a wording has, but that `split_at` leaves in no one part.
pub fn names_cut(wording: Str, bond: Bond, compounds: Compounds, wanted: Compounds) -> List<Text> {
  pieces = pieces_of(wording)
  parts = joined_between(pieces_with_compounds(wording, compounds), bond)
  var keys = Set<Text>()
  for at in 0..pieces.size {
    for name in compounds_from(wording, pieces[at..], wanted) {
      // Of the parts that start in time, the last one reaches furthest.
      earlier = parts[..parts.partition_point(part => part.start <= name.start)]
      if earlier.last() is some(part) and part.end < name.end {
        keys.add(key_of(wording[name.start..name.end]))
      }
    }
  }

  keys.keys()
}

// Puts together the pieces from each of the bond's signs to the next, or returns none of them if
// there's no such sign.
fn joined_between(pieces: [Piece], bond: Bond) -> List<Piece> {
  var parts = List<Piece>(), first = 0
  for at, piece in pieces {
    if piece.sign == bond or (piece.sign is none and not parts.is_empty()) {
      parts.push(Piece { ..piece, start: pieces[first].start })
      first = at + 1
    }
  }

  parts
}

// Returns the pieces, with those of each compound put back together. Two compounds can share a
// piece, and then both count, since choosing one would let the other slip past an exclusion.
fn pieces_with_compounds(wording: Str, compounds: Compounds) -> List<Piece> {
  pieces = pieces_of(wording)
  var names = List<Piece>()
  for at in 0..pieces.size {
    name = compounds_from(wording, pieces[at..], compounds).last() else pieces[at]
    if names.last() is some(last) and name.end <= last.end { continue }
    names.push(name)
  }

  names
}

// Returns the compounds that the pieces begin with, shortest first.
fn compounds_from(wording: Str, pieces: [Piece], compounds: Compounds) -> List<Piece> {
  var found = List<Piece>()
  start = pieces[0].start
  for at in 1..pieces.size {
    if not compounds.has_beginning(key_of(wording[start..pieces[at - 1].end])) { break }
    name = Piece { ..pieces[at], start }
    if compounds.has(key_of(wording[start..name.end])) { found.push(name) }
  }

  found
}

// Returns each sign that's outside parentheses, with its position.
pub fn signs_in(wording: Str) -> List<(Int, Bond)> {
  pieces_of(wording).filter_map(piece => (piece.end, try piece.sign))
}

// Cuts at each sign that's outside parentheses. A cut is only undone when its parenthesis closes,
// so one that never does, as in a sad face, hides nothing.
fn pieces_of(wording: Str) -> List<Piece> {
  var pieces = List<Piece>(), start = 0, when_opened = List<(Size, Int)>()
  for (at, c) in unicode.char_indices(wording) {
    if is_opening(c) { when_opened.push((pieces.size, start)) }
    if is_closing(c) and when_opened.pop() is some((count, earlier_start)) {
      pieces.truncate(count)
      start = earlier_start
    }

    sign = Bond.all.first_where(bond => is_sign_of(bond, c)) else continue
    pieces.push(Piece { start, end: at, sign })
    start = at + c.utf8_size()
  }

  pieces.push(Piece { start, end: wording.size, sign: none })
  pieces
}

// These have every character that `key_of` takes for a parenthesis or a sign.
fn is_opening(c: Char) -> Bool {
  c is '(' | '（' | '\u{207d}' | '\u{208d}' | '\u{fe35}' | '\u{fe59}'
}

fn is_closing(c: Char) -> Bool {
  c is ')' | '）' | '\u{207e}' | '\u{208e}' | '\u{fe36}' | '\u{fe5a}'
}

fn is_sign_of(bond: Bond, c: Char) -> Bool {
  match bond {
    :romantic => c is '/' | '\u{ff0f}'
    :platonic => c is '&' | '＆' | '\u{fe60}'
  }
}
