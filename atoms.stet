// Cuts a wording wherever a qualifier could begin or end: anywhere but between letters or digits.
//
// The key of any run of atoms is a slice of the whole key, so trying one costs only a lookup.

import unicode
import ./rules { Bond }
import ./wording { key_of, needs_no_space, plain_text, signs_in }

// A word, or any other character that can be seen. It has a `sign` if a tag can be split there.
pub data Atom { start: Int, end: Int, key_start: Int = 0, key_end: Int = 0, sign: Bond? }

pub data Atoms { key: Text, all: List<Atom> }

pub fn Atoms.of(wording: Str) -> Atoms {
  var key = "", all = List<Atom>()
  for (atom, is_spaced) in cut(wording) {
    word = key_of(wording[atom.start..atom.end])
    if is_spaced and not needs_no_space(key, word) { key.push(' ') }
    all.push(Atom { ..atom, key_start: key.size, key_end: key.size + word.size })
    key.add(word)
  }

  Atoms { key, all }
}

// Returns the key of the atoms from `start` up to `end`.
pub fn Atoms.key_between(self, start: Int, end: Int) -> Str {
  @key[@all[start].key_start..@all[end - 1].key_end]
}

// Returns whether the key has a space before the atom at this position.
pub fn Atoms.is_spaced_at(self, at: Int) -> Bool {
  0 < at < @all.size and @all[at - 1].key_end < @all[at].key_start
}

// Returns each atom, and whether there's a space before it.
fn cut(wording: Str) -> List<(Atom, Bool)> {
  signs = Map.of_pairs(signs_in(wording))
  var atoms = List<(Atom, Bool)>(), is_spaced = false, is_in_word = false, is_open = false
  for (start, c) in unicode.char_indices(wording) {
    end = start + c.utf8_size()
    form = plain_text(wording[start..end])
    shown = unicode.trim(form).char_list()
    [first, ..] = shown else {
      is_spaced = is_spaced or not form.is_empty()
      if is_open and not is_spaced { atoms[atoms.size - 1].0.end = end }
      continue
    }

    // A mark belongs to the character that it's on.
    sign: Bond? = signs.get(start)
    if is_open and not is_spaced and (is_mark(first) or (is_in_word and is_in_a_word(first))) {
      atoms[atoms.size - 1].0.end = end
    } else {
      atoms.push((Atom { start, end, sign }, is_spaced))
      is_in_word = false
    }

    if shown.last_where(each => not is_mark(each)) is some(last) { is_in_word = is_in_a_word(last) }
    is_spaced = false
    is_open = sign is none
  }

  atoms
}

pub fn is_in_a_word(c: Char) -> Bool { unicode.is_letter(c) or unicode.is_digit(c) }

fn is_mark(c: Char) -> Bool { unicode.category(c).label is "Mn" | "Mc" | "Me" }
