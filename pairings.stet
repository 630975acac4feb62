// Finds the declared pairings that some characters make up.

import ./choices { can_choose }
import ./lists { in_order }
import ./rules { Bond }

// `members` is sorted and has no repeats, so a pairing is the same in whatever order it's written.
data Pairing { bond: Bond, members: List<Text> }

pub type Pairings {
  tags: Map<Pairing, Text> = Map(),
  positions_by_tag: Map<Text, Int> = Map(),
  positions_by_member: Map<Text, List<Int>> = Map(),
}

pub fn Pairings.new() -> Pairings { Pairings {} }

// Returns false if the tag already has other members, or these members already have another tag.
pub fn Pairings.add(edit self, tag: Str, bond: Bond, members: [Text]) -> Bool {
  pairing = Pairing { bond, members: in_order(members) }
  if @tags.get(pairing) is some(known) { return known == tag }
  if @positions_by_tag.has(tag) { return false }
  for member in pairing.members {
    @positions_by_member.get_or_insert(member, []).push(@tags.size)
  }

  @positions_by_tag[tag] = @tags.size
  @tags[pairing] = tag
  true
}

// `places` has a set for each name in a typed pairing, of the characters that it could mean.
// Returns the pairings that have one of those from each place, and nobody else.
pub fn Pairings.matching(self, bond: Bond, places: [Set<Text>]) -> List<Text> {
  if places.all(place => place.size == 1) {
    tag = @tags.get(Pairing { bond, members: in_order(places.map(place => copy place.key_at(0))) })
      else return []
    return [tag]
  }

  // A popular character is in thousands of pairings, so search those of the least popular place.
  rarest =
    places.min_by(place => place.map(member => @positions_of(member).size).sum()) else return []
  var named = Set<Text>(), found = List<Text>()
  for place in places { named.add_all(place) }
  for member in rarest {
    for at in @positions_of(member) {
      if @tags.key_at(at).fits(bond, places, named) { found.push(@tags.value_at(at)) }
    }
  }

  in_order(found)
}

fn Pairings.positions_of(self, member: Str) -> [Int] {
  positions = @positions_by_member.get(member) else return []
  positions
}

// `named` is everyone in `places`. It turns most pairings away without a look at each place.
fn Pairing.fits(self, bond: Bond, places: [Set<Text>], named: Set<Text>) -> Bool {
  @bond == bond and @members.all(member => named.has(member)) and can_choose(places, @members)
}
