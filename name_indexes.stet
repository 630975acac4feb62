// The indexes of known names that a vocabulary keeps, for finding one that isn't typed as a whole
// tag: inside a longer one, by how it begins, or by its parts in any order.

import ./rules { Bond }
import ./wording { signs_in, split_key }

// The keys of names that have a sign in them, such as "Y/N", for finding in a longer wording.
pub type Compounds {
  keys: Set<Text> = Set(),
  beginnings: Set<Text> = Set(),  // Each key as far as each of its signs.
}

pub const no_compounds = Compounds {}

// Keeps those of the keys that have a sign.
pub fn Compounds.among(keys: [Text]) -> Compounds {
  var compounds = Compounds {}
  for key in keys {
    for (at, _) in signs_in(key) {
      compounds.keys.add(key)
      compounds.beginnings.add(key[..at])
    }
  }

  compounds
}

pub fn Compounds.has(self, key: Str) -> Bool { @keys.has(key) }

// Returns whether one of the keys begins with these words and then a sign.
pub fn Compounds.has_beginning(self, key: Str) -> Bool { @beginnings.has(key) }

// Some keys, for giving up early on words that begin none of them.
pub type Beginnings { sorted: List<Text> }

pub fn Beginnings.of(take keys: List<Text>) -> Beginnings {
  keys.sort()
  Beginnings { sorted: keys }
}

pub fn Beginnings.has(self, start: Str) -> Bool {
  @sorted.get(@sorted.partition_point(key => key < start)) is some(key) and key.starts_with(start)
}

// The keys of names that have a sign in them, by their parts.
pub type Orders {
  keys: Map<Parts, List<Text>> = Map(),
  positions_by_part: Map<Text, List<Int>> = Map(),
  pub readonly part_beginnings: Beginnings = Beginnings.of([]),
}

// `keys` is sorted. Even a compound is cut up here, so that its own parts can be in any order.
data Parts { bond: Bond, keys: List<Text> }

fn Parts.of(key: Str, bond: Bond) -> Parts { Parts { bond, keys: split_key(key, bond).sorted() } }

// Keeps those of the keys that have two or more parts.
pub fn Orders.among(keys: [Text]) -> Orders {
  var orders = Orders {}
  for key in keys {
    for bond in Bond.all {
      parts = Parts.of(key, bond)
      if parts.keys.size >= 2 { orders.keys.get_or_insert(parts, []).push(key) }
    }
  }

  for at in 0..orders.keys.size {
    for part in orders.keys.key_at(at).keys {
      orders.positions_by_part.get_or_insert(part, []).push(at)
    }
  }

  orders.part_beginnings = Beginnings.of(orders.positions_by_part.keys())
  orders
}

// Returns the keys that have just these parts, which are sorted.
pub fn Orders.made_of(self, parts: [Text], bond: Bond) -> List<Text> {
  @keys.get(Parts { bond, keys: parts }) else []
}

// Returns the keys that have just this key's parts, in any order.
pub fn Orders.like(self, key: Str, bond: Bond) -> List<Text> {
  @made_of(Parts.of(key, bond).keys, bond)
}

// Returns whether any key has all of these parts, which are sorted, and perhaps others.
pub fn Orders.can_have(self, parts: [Text]) -> Bool {
  rarest = parts.min_by(part => @positions_by_part.get(part)?.size else 0) else return true
  positions = @positions_by_part.get(rarest) else return false
  positions.any(at => are_among(parts, @keys.key_at(at).keys))
}

// Both lists are sorted, and a repeat needs a repeat.
fn are_among(wanted: [Text], all: [Text]) -> Bool {
  var count = 0
  for each in all {
    if count < wanted.size and wanted[count] == each { count += 1 }
  }

  count == wanted.size
}

// Returns the keys that have just this key's parts, in another order. "Y/N/" isn't another order of
// "Y/N", and a guess at it would bring back the meanings that the story had ruled out.
pub fn Orders.others_of(self, key: Str, bond: Bond) -> List<Text> {
  @like(key, bond).filter(other => not key.contains(other))
}
