// Reads the library's answers as the site would.

import ../../storytags { Exclusion, Resolution }

// The site hides a story that's filed under any of the exclusion's terms.
pub fn hides(exclusion: Exclusion, story: Resolution) -> Bool {
  exclusion.terms.any(term => story.terms.has(term))
}
