// Finds the declared pairings that some characters make up.

import ./choices { are_same_people, can_choose, is_choice }
import ./lists { in_order }
import ./rules { Bond }

// `members` is sorted and has no repeats, so a pairing is the same in whatever order it's written.
data Pairing { bond: Bond, members: List<Text> }

pub type Pairings {
  tags: Map<Pairing, Text> = Map(),
  positions_by_tag: Map<Text, Int> = Map(),
  positions_by_member: Map<Text, List<Int>> = Map(),
}
  claim every pairing, _ in @tags {
    every at in 1..pairing.members.size { pairing.members[at - 1] < pairing.members[at] }
  }
  // The index leaves out none of a member's pairings.
  claim every at in 0..@tags.size {
    every member in @tags.key_at(at).members { is_indexed(@positions_by_member, member, at) }
  }

spec fn is_indexed(index: Map<Text, List<Int>>, member: Text, at: Int) -> Bool {
  index.has(member) and index[member].has(at)
}

// `tag` is the pairing of just these people, whatever their order and repeats.
pub spec fn Pairings.declares(self, tag: Str, bond: Bond, people: [Text]) -> Bool {
  any pairing, declared in @tags {
    declared == tag and pairing.bond == bond and are_same_people(people, pairing.members)
  }
}

pub spec fn Pairings.has_all_of(self, before: Pairings) -> Bool {
  every tag: Text {
    every bond: Bond {
      every people: List<Text> {
        if before.declares(tag, bond, people) { @declares(tag, bond, people) }
      }
    }
  }
}

pub fn Pairings.new() -> Pairings {
  claim every tag: Text {
    every bond: Bond {
      every people: List<Text> { not result.declares(tag, bond, people) }
    }
  }

  Pairings {}
}

pub fn Pairings.has(self, tag: Str) -> Bool { @positions_by_tag.has(tag) }

// Returns false if the tag already has other members, or these members already have another tag.
pub fn Pairings.add(edit self, tag: Str, bond: Bond, members: [Text]) -> Bool {
  claim every other: Text {
    every its_bond: Bond {
      every people: List<Text> {
        @declares(other, its_bond, people)
          == ((old self).declares(other, its_bond, people)
            or (result and other == tag and its_bond == bond and are_same_people(people, members)))
      }
    }
  }

  pairing = Pairing { bond, members: in_order(members) }
  if @tags.get(pairing) is some(known) { return known == tag }
  if @has(tag) { return false }
  add_to_index(edit @positions_by_member, pairing.members, @tags.size)
  @positions_by_tag[tag] = @tags.size
  @tags[pairing] = tag
  true
}

fn add_to_index(edit index: Map<Text, List<Int>>, members: [Text], position: Int) {
  claim every member in members { is_indexed(index, member, position) }
  claim every member, positions in old index {
    every at in positions { is_indexed(index, member, at) }
  }

  for member in members { index.get_or_insert(member, []).push(position) }
}

// `places` has a set for each name in a typed pairing, of the characters that it could mean.
// Returns the pairings that have one of those from each place, and nobody else.
pub fn Pairings.matching(self, bond: Bond, places: [Set<Text>]) -> List<Text> {
  claim every tag: Text { result.has(tag) == @can_be(tag, bond, places) }

  if places.all(place => place.size == 1) { @look_up(bond, places) } else { @search(bond, places) }
}

pub spec fn Pairings.can_be(self, tag: Str, bond: Bond, places: [Set<Text>]) -> Bool {
  any choice: List<Text> { is_choice(places, choice) and @declares(tag, bond, choice) }
}

fn Pairings.look_up(self, bond: Bond, places: [Set<Text>]) -> List<Text> {
  proved require every place in places { place.size == 1 }
  claim every tag: Text { result.has(tag) == @can_be(tag, bond, places) }

  people = places.map(place => copy place.key_at(0))

  // There's no other choice, so one lookup is enough.
  prove every choice: List<Text> {
    if is_choice(places, choice) { choice == people }
  }

  members = in_order(people)
  prove every pairing, _ in @tags {
    if are_same_people(people, pairing.members) { pairing.members == members }
  } by {
    same_members_sorted(pairing.members, members, (a, b) => a < b)
  }

  tag = @tags.get(Pairing { bond, members }) else return []
  [tag]
}

fn Pairings.search(self, bond: Bond, places: [Set<Text>]) -> List<Text> {
  proved require places.size > 0
  claim every tag: Text { result.has(tag) == @can_be(tag, bond, places) }

  var named = Set<Text>()
  for at, place in places {
    invariant every done in places[..at] {
      every each in done { named.has(each) }
    }

    named.add_all(place)
  }

  fitting = @candidates(places).filter(at => @tags.key_at(at).fits(bond, places, named))
  prove every at in 0..@tags.size { fitting.has(at) == @tags.key_at(at).is_made_of(bond, places) }
  found = fitting.map(at => copy @tags.value_at(at))
  in_order(found)
}

// A popular character is in thousands of pairings, so this returns the positions of those of the
// least popular place.
fn Pairings.candidates(self, places: [Set<Text>]) -> List<Int> {
  proved require places.size > 0
  claim any place in places {
    every member in place {
      every at in 0..@tags.size {
        if @tags.key_at(at).members.has(member) { result.has(at) }
      }
    }
  }

  rarest =
    places.min_by(place => place.map(member => @positions_of(member).size).sum()) else return []
  var positions = List<Int>()
  for member in rarest {
    invariant every done in rarest {
      _rest.has(done) or every at in @positions_of(done) { positions.has(at) }
    }

    positions.extend(@positions_of(member))
  }

  positions
}

fn Pairings.positions_of(self, member: Str) -> [Int] {
  positions = @positions_by_member.get(member) else return []
  positions
}

spec fn Pairing.is_made_of(self, bond: Bond, places: [Set<Text>]) -> Bool {
  @bond == bond and any choice: List<Text> {
    is_choice(places, choice) and are_same_people(choice, @members)
  }
}

// `named` is everyone in `places`. It turns most pairings away without a look at each place.
fn Pairing.fits(self, bond: Bond, places: [Set<Text>], named: Set<Text>) -> Bool {
  claim if every place in places {
    every each in place { named.has(each) }
  } {
    result == @is_made_of(bond, places)
  }

  @bond == bond and @members.all(member => named.has(member)) and can_choose(places, @members)
}
