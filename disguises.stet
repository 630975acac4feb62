// Finds the known names that a tag might mean, and that its outline doesn't show.
//
// An outline takes each qualifier off or leaves it on, once and for all. But "Graphic Non-Con/Rape"
// only has the parts of Rape/Non-Con if the first comes off and the second stays. So this tries
// each both ways, atom by atom, and drops an attempt as soon as no known name begins like it.

import ./guesses { pairings_lost }
import ./outlines { Outline }
import ./qualifiers { Effect, effect_of }
import ./reach { covered }
import ./rules { Bond }
import ./scans { Qualifier, Scan, Span, add_apart }
import ./vocabulary { Vocabulary }
import ./wording { key_of, names_cut, needs_no_space }

pub type Search {
  vocabulary: read Vocabulary,
  loose: read Scan,
  outline: read Outline,
  removable: List<Qualifier>,  // Sorted by where they start.
}

// Returns none if there's nothing to try. A denial that's part of a known name always stays on,
// since "Hurt/No Comfort" is no way to write Hurt/Comfort.
pub fn Search.of(vocabulary: Vocabulary, loose: Scan, outline: Outline) -> Search? {
  all = loose.all_qualifiers(vocabulary.qualifiers)
  if all.size == 1 and loose.pieces().size == 1 { return none }
  removed = Set.of(outline.qualifiers)
  removable = all.filter(each => each.kind is not :denial or removed.has(each))
  Search { vocabulary, loose, outline, removable }
}

// Returns the keys of the names whose parts a stretch can have, in any order.
pub fn Search.names_reordered(self, span: Span, bond: Bond) -> List<Text> {
  if @loose.signs_in(span).all(at => @loose.sign_at(at) != bond) { return [] }
  orders = @vocabulary.orders
  keys = @remainders(span, bond)
    .filter(each => not each.is_denied)
    .flat_map(each => orders.made_of(each.parts, bond))
  if keys.is_empty() { return [] }
  shown = orders.like(@bare_key(span), bond)
  keys.filter(key => not shown.has(key))
}

// Returns the keys of the names that have qualifiers in their middle, as in "Y/#N", and of the
// pairings' short names that the tag cuts up.
pub fn Search.names_in_order(self) -> List<Text> {
  remainders = @remainders(@loose.whole(), none)
  interrupted = remainders
    .filter(each => each.is_interrupted and not each.is_denied)
    .map(each => each.parts[0])
    .filter(key => @vocabulary.sense_of(key) is not :unknown)
    .filter(key => not @vocabulary.pairing_names.has(key))
  interrupted + @short_names_among(remainders)
}

// A denial may not be of such a name, as it may not in "No H/D/Angst".
fn Search.short_names_among(self, remainders: [Remainder]) -> List<Text> {
  wholes = Set.of(@outline.groups.map(group => group.span) + [@loose.whole()])
  keys = remainders
    .filter(each => not (each.is_denied and wholes.has(each.extent)))
    .map(each => each.parts[0])
    .filter(key => @vocabulary.pairing_names.has(key))
  if keys.is_empty() { return [] }
  shown = @pairing_names_shown()
  Set.of(keys).keys().filter(key => {
    not shown.has(key) and not pairings_lost(@vocabulary, key).is_empty()
  })
}

fn Search.pairing_names_shown(self) -> Set<Text> {
  (compounds, wanted) = (@vocabulary.compounds, @vocabulary.pairing_names)
  in_groups = @outline.groups
    .filter(group => not group.span.is_empty())
    .flat_map(group => names_cut(@bare_key(group.span), :romantic, compounds, wanted))
  Set.of(in_groups + names_cut(@bare_key(@loose.whole()), :platonic, compounds, wanted))
}

fn Search.bare_key(self, span: Span) -> Text {
  key_of(@loose.text_without(span, @outline.qualifiers))
}

// What's left of a stretch so far, with some of its qualifiers removed.
data Attempt {
  parts: List<Text> = [],  // In any order, these are the finished ones, sorted.
  key: Text = "",
  is_spaced: Bool = false,
  needs_a_name: Bool = false,
  // What was removed between the atoms that are left, and since the last of them.
  middle: Effect? = none,
  latest: Effect? = none,
}

fn Attempt.is_blank(self) -> Bool { @parts.is_empty() and @key.is_empty() }

fn Attempt.has_begun_a_part(self) -> Bool {
  not (@key.is_empty() or @key.ends_with("/") or @key.ends_with("&"))
}

fn Attempt.all_parts(self) -> List<Text> {
  if @key.is_empty() { @parts } else { (@parts + [@key]).sorted() }
}

// A finished attempt. In a name's own order, its whole key is the one part.
data Remainder { parts: List<Text>, extent: Span, is_interrupted: Bool, is_denied: Bool }

// Returns what can be left that begins like a known name. With a `bond`, it's of the whole stretch,
// as parts in any order. Otherwise it's in its own order, from any sign to any other.
fn Search.remainders(self, span: Span, bond: Bond?) -> List<Remainder> {
  // Each position has its attempts, with the span of the atoms that they leave.
  var waiting = List.filled(span.end - span.start + 1, Map<Attempt, Span>())
  var found = List<Remainder>()
  var next = @removable.partition_point(each => each.span.start < span.start)
  for at in span.start..=span.end {
    var here = replace(edit waiting[at - span.start], Map())
    can_start = at == span.start or (bond is none and @loose.sign_at(at - 1) is not none)
    can_end = at == span.end or (bond is none and @loose.sign_at(at) is not none)
    if can_start { here[Attempt {}] = Span { start: at, end: at } }
    first = next
    while @removable.get(next) is some(each) and each.span.start == at { next += 1 }

    for attempt, left in here {
      if can_end and @finished(attempt, left) is some(remainder) { found.push(remainder) }
      if at < span.end and @keeping(attempt, at, bond) is some(longer) {
        start = if attempt.is_blank() { at } else { left.start }
        end = if @loose.sign_at(at) is some(sign) and sign == bond { left.end } else { at + 1 }
        merge(edit waiting[at + 1 - span.start], longer, Span { start, end })
      }

      for each in @removable[first..next] {
        if each.span.end <= span.end and @removing(attempt, each) is some(shorter) {
          merge(edit waiting[each.span.end - span.start], shorter, left)
        }
      }
    }
  }

  found
}

// Thousands of like qualifiers in a row can leave the same words in millions of ways.
fn merge(edit attempts: Map<Attempt, Span>, attempt: Attempt, left: Span) {
  edit both = attempts.get_or_insert(attempt, left)
  both = Span { start: min(both.start, left.start), end: max(both.end, left.end) }
}

fn Search.keeping(self, attempt: Attempt, at: Int, bond: Bond?) -> Attempt? {
  sign = @loose.sign_at(at)
  if sign is not none and attempt.needs_a_name { return none }

  // A denial only comes off at the edge of a part, or "No No Comfort" would be in doubt.
  if sign is none and attempt.has_begun_a_part() and attempt.latest is some(:denial | :doubt) {
    return none
  }

  middle = if attempt.is_blank() { none } else { together(attempt.middle, attempt.latest) }
  orders = @vocabulary.orders
  if sign is not none and sign == bond {
    parts = attempt.all_parts()
    return if orders.can_have(parts) { Attempt { parts, middle } } else { none }
  }

  word = @loose.key_of(Span { start: at, end: at + 1 })
  var key = attempt.key
  if attempt.is_spaced and not needs_no_space(key, word) { key.push(' ') }
  add_apart(edit key, word)
  beginnings = if bond is none { @vocabulary.beginnings } else { orders.part_beginnings }
  if not beginnings.has(key) { return none }
  Attempt { parts: attempt.parts, key, is_spaced: @loose.atoms.is_spaced_at(at + 1), middle }
}

// A qualifier has to leave a name on its own side, or "A/B/past" would pass for A/B.
fn Search.removing(self, attempt: Attempt, qualifier: Qualifier) -> Attempt? {
  latest = together(attempt.latest, effect_of(qualifier.kind))
  if qualifier.side is :before { return Attempt { ..attempt, needs_a_name: true, latest } }
  if attempt.needs_a_name or attempt.key.is_empty() { return none }
  Attempt { ..attempt, is_spaced: @loose.atoms.is_spaced_at(qualifier.span.end), latest }
}

fn together(first: Effect?, second: Effect?) -> Effect? {
  if first is some(one) and second is some(other) { covered(one, other) } else { first else second }
}

// Returns none if it's just one of the outline's known names, or lies inside one.
fn Search.finished(self, attempt: Attempt, left: Span) -> Remainder? {
  if attempt.is_blank() or attempt.needs_a_name { return none }
  whole = @loose.found_at(left)
  parts = attempt.all_parts()
  names = @outline.names
  first = names.partition_point(found => found.name.end <= left.start)
  last = names.partition_point(found => found.name.start < left.end)
  for found in names[first..last] {
    key = @loose.key_of(found.name)
    is_covered = found.name.has(left) or (found.extent.has(left) and parts == [key])
    if is_covered and @vocabulary.sense_of(key) is not :unknown { return none }
  }

  ends = whole.effect()
  is_denied = ends is :denial and together(ends, attempt.middle) == :denial
  Remainder { parts, extent: whole.extent, is_interrupted: attempt.middle is not none, is_denied }
}
