// Makes the keys that the search index files a typed pairing under, whether or not it's declared.
//
// The claims take these functions as given, so they're kept apart from the proved code that uses
// them.

import ./rules { Bond }

// Returns a key for some joined names that's the same in any order.
pub fn joined_key(bond: Bond, keys: [Text]) -> Text {
  keys.sorted().join(if bond is :romantic { "/" } else { "&" })
}

// Each resolved name doubles a pairing's mixes, so 40 in one short tag would fill any index.
pub const most_mixed = 8

// `typed` has the keys of some joined names, and `meant` has those of their meanings. Returns the
// joined key of each mix that uses a meaning. If there are too many, the crowd's key stands for
// those that use only some.
pub fn mixed_keys(bond: Bond, typed: [Text], meant: [Text]) -> List<Text> {
  require typed.size == meant.size

  resolved = List.filled_by(typed.size, at => at).filter(at => typed[at] != meant[at])
  if resolved.size > most_mixed {
    return [joined_key(bond, meant), crowd_key(bond, meant.size)]
  }

  var keys = List<Text>()
  for mask in 1..(1 << resolved.size) {
    var mix = copy typed
    for bit, at in resolved {
      if (mask >> bit) % 2 == 1 { mix[at] = meant[at] }
    }

    keys.push(joined_key(bond, mix))
  }

  keys
}

// Returns a key for any `size` names that are joined. Its capital keeps it from being a wording's.
pub fn crowd_key(bond: Bond, size: Int) -> Text { "Any {size} {bond.name} names" }
