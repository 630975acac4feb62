// Decides when two wordings are the same name, and where a pairing's names begin and end.

import unicode
import ./rules { Bond }

// Returns the form in which wordings are compared. It ignores what a reader can't see or wouldn't
// count as a difference, since such a wording would otherwise slip past an exclusion.
pub fn key_of(wording: Str) -> Text {
  folded = unicode.name_key(plain_text(wording))
  var key = ""
  for word in unicode.words(folded) {
    if not needs_no_space(key, word) { key.push(' ') }
    key.add(word)
  }

  key
}

// A key has no space at its start, or beside a sign.
pub fn needs_no_space(key: Str, word: Str) -> Bool {
  key.is_empty()
    or key.ends_with("/")
    or key.ends_with("&")
    or word.starts_with("/")
    or word.starts_with("&")
}

// Returns the characters that can be seen, each in its usual form.
pub fn plain_text(wording: Str) -> Text {
  var visible = ""
  for c in wording.chars {
    if not is_invisible(c) { visible.push_char(c) }
  }

  // This comes after NFKC, which turns the other forms of a dash into the ones that are listed.
  var plain = ""
  for c in unicode.nfkc(visible).chars { plain.push_char(plain_form(c)) }

  plain
}

table plain_form(c: Char) -> Char {
  '\u{2018}' or '\u{2019}'              => '\''
  '\u{201c}'..='\u{201f}'               => '"'
  '\u{2010}'..='\u{2015}' or '\u{2212}' => '-'
  '\u{2800}'                            => ' '  // It's a Braille cell with no dots.
  else                                  => c
}

// Unicode's list of ignorable characters leaves out the controls, including those that lay out
// annotations and hieroglyphs.
fn is_invisible(c: Char) -> Bool {
  is_control = c is '\u{0}'..='\u{1f}' | '\u{7f}'..='\u{9f}'
    or c is '\u{fff9}'..='\u{fffb}' | '\u{13430}'..='\u{1343f}'
  unicode.is_default_ignorable(c) or (is_control and not c.is_space())
}

// Returns a key for some joined names that's the same in any order.
pub fn joined_key(bond: Bond, keys: [Text]) -> Text {
  keys.sorted().join(if bond is :romantic { "/" } else { "&" })
}

// Each resolved name doubles a pairing's mixes, so 40 in one short tag would fill any index.
pub const most_mixed = 8

// `typed` has the keys of some joined names, and `meant` has those of their meanings. Returns the
// joined key of each mix that uses a meaning. If there are too many, the crowd's key stands for
// those that use only some.
pub fn mixed_keys(bond: Bond, typed: [Text], meant: [Text]) -> List<Text> {
  require typed.size == meant.size

  resolved = List.filled_by(typed.size, at => at).filter(at => typed[at] != meant[at])
  if resolved.size > most_mixed {
    return [joined_key(bond, meant), crowd_key(bond, meant.size)]
  }

  var keys = List<Text>()
  for mask in 1..(1 << resolved.size) {
    var mix = copy typed
    for bit, at in resolved {
      if (mask >> bit) % 2 == 1 { mix[at] = meant[at] }
    }

    keys.push(joined_key(bond, mix))
  }

  keys
}

// Returns a key for any `size` names that are joined. Its capital keeps it from being a wording's.
pub fn crowd_key(bond: Bond, size: Int) -> Text { "Any {size} {bond.name} names" }

pub fn has_sign(key: Str) -> Bool { key.has('/') or key.has('&') }

// The keys of names that have a sign in them, such as "Y/N", for finding in a longer wording.
pub type Compounds {
  keys: Set<Text> = Set(),
  beginnings: Set<Text> = Set(),  // Each key as far as each of its signs.
}

pub const no_compounds = Compounds {}

// Keeps those of the keys that have a sign.
pub fn Compounds.among(keys: [Text]) -> Compounds {
  var compounds = Compounds {}
  for key in keys {
    for piece in pieces_of(key).filter(piece => piece.sign is not none) {
      compounds.keys.add(key)
      compounds.beginnings.add(key[..piece.end])
    }
  }

  compounds
}

pub fn Compounds.has(self, key: Str) -> Bool { @keys.has(key) }

// Some keys, for giving up early on words that begin none of them.
pub type Beginnings { sorted: List<Text> }

pub fn Beginnings.of(take keys: List<Text>) -> Beginnings {
  keys.sort()
  Beginnings { sorted: keys }
}

pub fn Beginnings.has(self, start: Str) -> Bool {
  @sorted.get(@sorted.partition_point(key => key < start)) is some(key) and key.starts_with(start)
}

// The keys of names that have a sign in them, by their parts.
pub type Orders {
  keys: Map<Parts, List<Text>> = Map(),
  positions_by_part: Map<Text, List<Int>> = Map(),
  pub readonly part_beginnings: Beginnings = Beginnings.of([]),
}

// `keys` is sorted. Even a compound is cut up here, so that its own parts can be in any order.
data Parts { bond: Bond, keys: List<Text> }

fn Parts.of(key: Str, bond: Bond) -> Parts {
  parts = joined_between(pieces_of(key), bond).filter(part => part.start < part.end)
  Parts { bond, keys: parts.map(part => copy key[part.start..part.end]).sorted() }
}

// Keeps those of the keys that have two or more parts.
pub fn Orders.among(keys: [Text]) -> Orders {
  var orders = Orders {}
  for key in keys {
    for bond in Bond.all {
      parts = Parts.of(key, bond)
      if parts.keys.size >= 2 { orders.keys.get_or_insert(parts, []).push(key) }
    }
  }

  for at in 0..orders.keys.size {
    for part in orders.keys.key_at(at).keys {
      orders.positions_by_part.get_or_insert(part, []).push(at)
    }
  }

  orders.part_beginnings = Beginnings.of(orders.positions_by_part.keys())
  orders
}

// Returns the keys that have just these parts, which are sorted.
pub fn Orders.made_of(self, parts: [Text], bond: Bond) -> List<Text> {
  @keys.get(Parts { bond, keys: parts }) else []
}

// Returns the keys that have just this key's parts, in any order.
pub fn Orders.like(self, key: Str, bond: Bond) -> List<Text> {
  @made_of(Parts.of(key, bond).keys, bond)
}

// Returns whether any key has all of these parts, which are sorted, and perhaps others.
pub fn Orders.can_have(self, parts: [Text]) -> Bool {
  rarest = parts.min_by(part => @positions_by_part.get(part)?.size else 0) else return true
  positions = @positions_by_part.get(rarest) else return false
  positions.any(at => are_among(parts, @keys.key_at(at).keys))
}

// Both lists are sorted, and a repeat needs a repeat.
fn are_among(wanted: [Text], all: [Text]) -> Bool {
  var count = 0
  for each in all {
    if count < wanted.size and wanted[count] == each { count += 1 }
  }

  count == wanted.size
}

// Returns the keys that have just this key's parts, in another order. "Y/N/" isn't another order of
// "Y/N", and a guess at it would bring back the meanings that the story had ruled out.
pub fn Orders.others_of(self, key: Str, bond: Bond) -> List<Text> {
  @like(key, bond).filter(other => not key.contains(other))
}

// A stretch of a wording, and the sign that follows it. Only the last one has none.
data Piece { start: Int, end: Int, sign: Bond? }

// Splits a wording where it has the bond's sign, and leaves out blank parts. A sign in parentheses
// or in a compound belongs to a name, as in "Saber (Fate/Zero)". With no other, there are no parts.
pub fn split_at(wording: Str, bond: Bond, compounds: Compounds) -> List<Str> {
  joined_between(pieces_with_compounds(wording, compounds), bond)
    .map(part => unicode.trim(wording[part.start..part.end]))
    .filter(part => not key_of(part).is_empty())
}

// Returns whether `split_at` leaves one of the bond's signs uncut because it's in a compound.
pub fn keeps_a_sign(wording: Str, bond: Bond, compounds: Compounds) -> Bool {
  cut = joined_between(pieces_of(wording), bond)
  not cut.is_empty() and cut != joined_between(pieces_with_compounds(wording, compounds), bond)
}

// Returns the keys among `wanted` that a wording has, but that `split_at` leaves in no one part.
pub fn names_cut(wording: Str, bond: Bond, compounds: Compounds, wanted: Compounds) -> List<Text> {
  pieces = pieces_of(wording)
  parts = joined_between(pieces_with_compounds(wording, compounds), bond)
  var keys = Set<Text>()
  for at in 0..pieces.size {
    for name in compounds_from(wording, pieces[at..], wanted) {
      // Of the parts that start in time, the last one reaches furthest.
      earlier = parts[..parts.partition_point(part => part.start <= name.start)]
      if earlier.last() is some(part) and part.end < name.end {
        keys.add(key_of(wording[name.start..name.end]))
      }
    }
  }

  keys.keys()
}

// Puts together the pieces from each of the bond's signs to the next, or returns none of them if
// there's no such sign.
fn joined_between(pieces: [Piece], bond: Bond) -> List<Piece> {
  var parts = List<Piece>(), first = 0
  for at, piece in pieces {
    if piece.sign == bond or (piece.sign is none and not parts.is_empty()) {
      parts.push(Piece { ..piece, start: pieces[first].start })
      first = at + 1
    }
  }

  parts
}

// Returns the pieces, with those of each compound put back together. Two compounds can share a
// piece, and then both count, since choosing one would let the other slip past an exclusion.
fn pieces_with_compounds(wording: Str, compounds: Compounds) -> List<Piece> {
  pieces = pieces_of(wording)
  var names = List<Piece>()
  for at in 0..pieces.size {
    name = compounds_from(wording, pieces[at..], compounds).last() else pieces[at]
    if names.last() is some(last) and name.end <= last.end { continue }
    names.push(name)
  }

  names
}

// Returns the compounds that the pieces begin with, shortest first.
fn compounds_from(wording: Str, pieces: [Piece], compounds: Compounds) -> List<Piece> {
  var found = List<Piece>()
  start = pieces[0].start
  for at in 1..pieces.size {
    if not compounds.beginnings.has(key_of(wording[start..pieces[at - 1].end])) { break }
    name = Piece { ..pieces[at], start }
    if compounds.keys.has(key_of(wording[start..name.end])) { found.push(name) }
  }

  found
}

// Returns each sign that's outside parentheses, with its position.
pub fn signs_in(wording: Str) -> List<(Int, Bond)> {
  pieces_of(wording).filter_map(piece => (piece.end, try piece.sign))
}

// Cuts at each sign that's outside parentheses. A cut is only undone when its parenthesis closes,
// so one that never does, as in a sad face, hides nothing.
fn pieces_of(wording: Str) -> List<Piece> {
  var pieces = List<Piece>(), start = 0, when_opened = List<(Size, Int)>()
  for (at, c) in unicode.char_indices(wording) {
    if is_opening(c) { when_opened.push((pieces.size, start)) }
    if is_closing(c) and when_opened.pop() is some((count, earlier_start)) {
      pieces.truncate(count)
      start = earlier_start
    }

    sign = Bond.all.first_where(bond => is_sign_of(bond, c)) else continue
    pieces.push(Piece { start, end: at, sign })
    start = at + c.utf8_size()
  }

  pieces.push(Piece { start, end: wording.size, sign: none })
  pieces
}

// These have every character that `key_of` takes for a parenthesis or a sign.
fn is_opening(c: Char) -> Bool {
  c is '(' | '（' | '\u{207d}' | '\u{208d}' | '\u{fe35}' | '\u{fe59}'
}

fn is_closing(c: Char) -> Bool {
  c is ')' | '）' | '\u{207e}' | '\u{208e}' | '\u{fe36}' | '\u{fe5a}'
}

fn is_sign_of(bond: Bond, c: Char) -> Bool {
  match bond {
    :romantic => c is '/' | '\u{ff0f}'
    :platonic => c is '&' | '＆' | '\u{fe60}'
  }
}
