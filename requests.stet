// Reads the wording that a reader excludes. Unlike a story's tag, it counts only as a whole.

import ./drafts { Draft, cannot_be_qualified, is_known }
import ./outlines { Outline, are_qualified, outlines_of }
import ./phrases { Phrase, phrase_of }
import ./scans { Scan }
import ./vocabulary { Vocabulary }

// Returns the phrases that a reader excludes by a wording.
pub fn phrases_excluded(vocabulary: Vocabulary, wording: Str) -> List<Phrase> {
  claim every phrase in result { phrase.is_from(vocabulary) }
  claim if drafts_for_reader(vocabulary, wording).is_empty() {
    result is [phrase] and phrase.name.text == wording and phrase.is_plain(vocabulary)
  }

  drafts = drafts_for_reader(vocabulary, wording)
  if drafts.is_empty() { return [phrase_of(vocabulary, wording)] }
  drafts.map(draft => Phrase { ..phrase_of(vocabulary, draft.text), stance: draft.stance })
}

// Returns what a reader asks to exclude, or none of it if their wording has no qualifiers.
pub fn drafts_for_reader(vocabulary: Vocabulary, wording: Str) -> List<Draft> {
  claim if vocabulary.qualifiers.is_empty() or is_known(vocabulary, wording) { result.is_empty() }

  if cannot_be_qualified(vocabulary, wording) { return [] }
  scan = Scan.of(vocabulary, wording) else return []
  outlines = outlines_of(vocabulary, scan)
  if not are_qualified(outlines) { return [] }
  outlines.flat_map(outline => request_of(vocabulary, scan, outline))
}

fn request_of(vocabulary: Vocabulary, scan: Scan, outline: Outline) -> List<Draft> {
  labels = outline.labels
  text = scan.text_without(scan.whole(), labels)
  if labels.size < outline.qualifiers.size and not is_known(vocabulary, text) {
    return [Draft { text, stance: :literal }]
  }

  // A label is still in `text` if it's also part of a known name that overlaps this one.
  names = outline.names
    .filter(found => found.extent == scan.whole() and found.effect() is :label)
    .map(found => Draft { text: scan.text_of(found.name), stance: :stated })
  names + [Draft { text, stance: :stated }]
}
