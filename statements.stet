// Drafts what one outline of a tag says of each of its names and typed pairings.

import ./drafts { Draft, Quote }
import ./outlines { Outline, outlines_of }
import ./reach { stances_of }
import ./scans { Found, Scan, Span }
import ./typed_pairings { TypedPairing, pairings_meant, typed_pairings_in }
import ./vocabulary { Vocabulary }

pub data Statement { names: List<Draft>, pairings: List<(TypedPairing, Draft)> }

pub fn Statement.of(vocabulary: Vocabulary, scan: Scan, outline: Outline) -> Statement {
  typed = typed_pairings_in(vocabulary, scan, outline)
  declared = typed.filter(pairing => {
    pairing.ends.effect.reaches() and not pairings_meant(vocabulary, pairing.joined).is_empty()
  })

  stances = stances_of(outline.names, declared.map(pairing => pairing.ends))
  names = List.filled_by(stances.size, at => {
    Found { name, extent, .. } = outline.names[at]
    Draft { text: scan.text_of(name), stance: stances[at], quote: quote_of(scan, extent, name) }
  })

  var pairings = List<(TypedPairing, Draft)>()
  for pairing in take typed {
    draft = Draft {
      text: scan.text_without(pairing.span, outline.qualifiers),
      stance: pairing.ends.stance(outline.names, stances),
      joined: pairing.joined,
      quote: quote_of(scan, pairing.span, pairing.inner),
    }

    pairings.push((pairing, draft))
  }

  Statement { names, pairings }
}

fn quote_of(scan: Scan, outer: Span, inner: Span) -> Quote {
  typed: Text = if outer == scan.whole() { scan.wording } else { scan.text_of(outer) }
  Quote { outer: typed, inner: if inner == outer { typed } else { scan.text_of(inner) } }
}

// Returns what's said of the known names that a qualifier's sign would cut, and of their pairings,
// when the tag is read as if that qualifier weren't declared.
pub fn statements_uncut(vocabulary: Vocabulary, loose: Scan, scan: Scan) -> List<Statement> {
  loose.uncut(vocabulary, scan).flat_map(uncut => {
    outlines_of(vocabulary, uncut.scan).map(outline => {
      is_cut = outline.names.map(found => uncut.names.has(found.name))
      Statement.of(vocabulary, uncut.scan, outline).only_about(is_cut)
    })
  })
}

// Keeps the names that are wanted, and the pairings that have one of them.
fn Statement.only_about(take self, is_wanted: [Bool]) -> Statement {
  var names = List<Draft>(), pairings = take @pairings
  for at, name in @names {
    if is_wanted[at] { names.push(name) }
  }

  pairings.retain(((pairing, _)) => {
    is_wanted[pairing.ends.names.start..pairing.ends.names.end].has(true)
  })

  Statement { names, pairings }
}
