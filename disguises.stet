// Finds the known names that a tag might mean, and that its outline doesn't show. One search is for
// a name's parts in any order, and the other is for a name in its own order.

import ./attempts { Remainder, Walk }
import ./guesses { pairings_lost }
import ./rules { Bond }
import ./scans { Span }
import ./wording { key_of, names_cut }

// Returns the keys of the names whose parts a stretch can have, in any order.
pub fn names_in_any_order(walk: Walk, span: Span, bond: Bond) -> List<Text> {
  if walk.loose.signs_in(span).all(at => walk.loose.sign_at(at) != bond) { return [] }
  orders = walk.vocabulary.orders
  keys = search_any_order(walk, span, bond)
    .filter(each => not each.is_denied)
    .flat_map(each => orders.made_of(each.attempt.all_parts(), bond))
  if keys.is_empty() { return [] }
  shown = orders.like(bare_key(walk, span), bond)
  keys.filter(key => not shown.has(key))
}

// Returns what can be left of the whole stretch, if each of the bond's signs ends a part and the
// parts might be one known name's.
fn search_any_order(walk: Walk, span: Span, bond: Bond) -> List<Remainder> {
  orders = walk.vocabulary.orders
  walk.through(span, divides: _ => false, keeping: (attempt, left, at) => {
    if walk.loose.sign_at(at) != bond {
      return walk.adding(attempt, left, at, orders.part_beginnings)
    }

    next = try attempt.with_part_ended()
    if orders.can_have(next.ended_parts) { (next, left) } else { none }
  })
}

// Returns the keys of the names that have qualifiers in their middle, as in "Y/#N", and of the
// pairings' short names that the tag cuts up.
pub fn names_in_own_order(walk: Walk) -> List<Text> {
  remainders = search_own_order(walk)
  names_interrupted(walk, remainders) + short_names_cut(walk, remainders)
}

// Returns what can be left between any two of the tag's signs or ends, if it begins like a known
// name. A sign is just one more atom of the key.
fn search_own_order(walk: Walk) -> List<Remainder> {
  walk.through(
    walk.loose.whole(),
    divides: at => walk.loose.sign_at(at) is not none,
    keeping: (attempt, left, at) => walk.adding(attempt, left, at, walk.vocabulary.beginnings),
  )
}

fn names_interrupted(walk: Walk, remainders: [Remainder]) -> List<Text> {
  remainders
    .filter(each => each.attempt.is_interrupted() and not each.is_denied)
    .map(each => each.attempt.key)
    .filter(key => walk.vocabulary.sense_of(key) is not :unknown)
    .filter(key => not walk.vocabulary.pairing_names.has(key))
}

// A denial may not be of such a name, as it may not in "No H/D/Angst".
fn short_names_cut(walk: Walk, remainders: [Remainder]) -> List<Text> {
  wholes = Set.of(walk.outline.groups.map(group => group.span) + [walk.loose.whole()])
  keys = remainders
    .filter(each => not (each.is_denied and wholes.has(each.extent)))
    .map(each => each.attempt.key)
    .filter(key => walk.vocabulary.pairing_names.has(key))
  if keys.is_empty() { return [] }
  shown = pairing_names_shown(walk)
  Set.of(keys).keys().filter(key => {
    not shown.has(key) and not pairings_lost(walk.vocabulary, key).is_empty()
  })
}

fn pairing_names_shown(walk: Walk) -> Set<Text> {
  (compounds, wanted) = (walk.vocabulary.compounds, walk.vocabulary.pairing_names)
  in_groups = walk.outline.groups
    .filter(group => not group.span.is_empty())
    .flat_map(group => names_cut(bare_key(walk, group.span), :romantic, compounds, wanted))
  Set.of(in_groups + names_cut(bare_key(walk, walk.loose.whole()), :platonic, compounds, wanted))
}

fn bare_key(walk: Walk, span: Span) -> Text {
  key_of(walk.loose.text_without(span, walk.outline.qualifiers))
}
