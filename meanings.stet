// Decides which meanings of an ambiguous name a story's worlds leave.
//
// A resolved name can bring in a new world, which may settle a second name or give a third one a
// rival meaning. So there are two sets of worlds. The `certain` ones support a meaning. The
// `suggested` ones also have all that would follow if every meaning that fits were taken, and a
// rival is only ruled out if its world isn't even among those.

import ./chains { Chains }
import ./vocabulary { Meaning }

pub fn fitting(meanings: [Meaning], worlds: Chains) -> List<Meaning> {
  meanings.filter(meaning => worlds.has(meaning.world))
}

// Returns the meanings that settle the name, or none at all if it's still ambiguous. There's more
// than one if several of the story's worlds agree on the tag.
pub fn settled(meanings: [Meaning], certain: Chains, suggested: Chains) -> List<Meaning> {
  rivals = fitting(meanings, suggested)
  fitting(meanings, certain).filter(meaning => rivals.all(rival => rival.tag == meaning.tag))
}

// Returns the meanings that the story doesn't rule out. If it's in none of the name's worlds for
// certain, it rules out nothing.
pub fn remaining(meanings: [Meaning], certain: Chains, suggested: Chains) -> List<Meaning> {
  if fitting(meanings, certain).is_empty() { meanings } else { fitting(meanings, suggested) }
}

// `possible` has each meaning whose world is suggested, or all of them if no world is certain.
pub spec fn keeps_open(
  meanings: [Meaning],
  certain: Chains,
  suggested: Chains,
  possible: Chains,
) -> Bool {
  every meaning in meanings {
    possible.has(meaning.tag)
      or (not suggested.has(meaning.world) and any other in meanings { certain.has(other.world) })
  }
}
