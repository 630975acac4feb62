// Decides which meanings of an ambiguous name a story's worlds leave.
//
// A resolved name can bring in a new world, which may settle a second name or give a third one a
// rival meaning. So there are two sets of worlds. The `certain` ones support a meaning. The
// `suggested` ones also have all that would follow if every meaning that fits were taken, and a
// rival is only ruled out if its world isn't even among those.

import ./chains { Chains }
import ./vocabulary { Meaning }

// Which of an ambiguous name's meanings count, given the tags that have been found so far.
pub type Reading =
  | all
  // Those whose worlds have been found.
  | fitting
  // Those whose worlds have been found, and that have no rival. There's more than one if several
  // of the story's worlds agree on the tag.
  | settled(suggested: read Chains)
  // Those that the story doesn't rule out. If it's in none of the name's worlds for certain, it
  // rules out nothing.
  | remaining(certain: read Chains, suggested: read Chains)

pub spec fn Reading.counts(self, found: Chains, meanings: [Meaning], meaning: Meaning) -> Bool {
  match self {
    :all => true
    :fitting => found.has(meaning.world)
    :settled(suggested) => found.has(meaning.world) and every rival in meanings {
      if suggested.has(rival.world) { rival.tag == meaning.tag }
    }
    :remaining(certain, suggested) => suggested.has(meaning.world)
      or every other in meanings { not certain.has(other.world) }
  }
}

pub fn Reading.choose(self, found: Chains, meanings: [Meaning]) -> List<Meaning> {
  claim every meaning in result { meanings.has(meaning) and @counts(found, meanings, meaning) }
  claim every meaning in meanings {
    if @counts(found, meanings, meaning) { result.has(meaning) }
  }

  match self {
    :all => meanings
    :fitting => fitting(meanings, found)
    :settled(suggested) => {
      rivals = fitting(meanings, suggested)
      fitting(meanings, found).filter(meaning => rivals.all(rival => rival.tag == meaning.tag))
    }
    :remaining(certain, suggested) => if fitting(meanings, certain).is_empty() {
      meanings
    } else {
      fitting(meanings, suggested)
    }
  }
}

fn fitting(meanings: [Meaning], worlds: Chains) -> List<Meaning> {
  meanings.filter(meaning => worlds.has(meaning.world))
}
