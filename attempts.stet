// Walks through a tag with each of its qualifiers both taken off and left on.
//
// An outline decides that once and for all. But "Graphic Non-Con/Rape" only has the parts of
// Rape/Non-Con if the first comes off and the second stays. So a walk tries each both ways, atom by
// atom. The searches in disguises.stet say which attempts are worth going on with.

import ./name_indexes { Beginnings }
import ./outlines { Outline }
import ./qualifiers { Effect, effect_of }
import ./reach { covered }
import ./scans { Qualifier, Scan, Span, add_apart }
import ./vocabulary { Vocabulary }
import ./wording { needs_no_space }

pub type Walk {
  pub readonly vocabulary: read Vocabulary,
  pub readonly loose: read Scan,
  pub readonly outline: read Outline,
  removable: List<Qualifier>,  // Sorted by where they start.
}

// Returns none if there's nothing to try. A denial that's part of a known name always stays on,
// since "Hurt/No Comfort" is no way to write Hurt/Comfort.
pub fn Walk.of(vocabulary: Vocabulary, loose: Scan, outline: Outline) -> Walk? {
  all = loose.all_qualifiers(vocabulary.qualifiers)
  if all.size == 1 and loose.pieces().size == 1 { return none }
  removed = Set.of(outline.qualifiers)
  removable = all.filter(each => each.kind is not :denial or removed.has(each))
  Walk { vocabulary, loose, outline, removable }
}

// What's left of a stretch so far, with some of its qualifiers removed.
pub type Attempt {
  pub readonly ended_parts: List<Text> = [],  // Their keys, sorted.
  pub readonly key: Text = "",                // Of the atoms that are left since those parts.
  is_spaced: Bool = false,
  needs_a_name: Bool = false,
  // What was removed between the atoms that are left, and since the last of them.
  middle: Effect? = none,
  latest: Effect? = none,
}

fn Attempt.is_blank(self) -> Bool { @ended_parts.is_empty() and @key.is_empty() }

fn Attempt.has_begun_a_part(self) -> Bool {
  not (@key.is_empty() or @key.ends_with("/") or @key.ends_with("&"))
}

// Returns whether a qualifier was removed between two of the atoms that are left.
pub fn Attempt.is_interrupted(self) -> Bool { @middle is not none }

pub fn Attempt.all_parts(self) -> List<Text> {
  if @key.is_empty() { @ended_parts } else { (@ended_parts + [@key]).sorted() }
}

// Returns what `middle` becomes if the attempt goes on.
fn Attempt.next_middle(self) -> Effect? {
  if @is_blank() { none } else { together(@middle, @latest) }
}

fn together(first: Effect?, second: Effect?) -> Effect? {
  if first is some(one) and second is some(other) { covered(one, other) } else { first else second }
}

// Returns none if a qualifier is still waiting for its name.
pub fn Attempt.with_part_ended(self) -> Attempt? {
  if @needs_a_name { return none }
  Attempt { ended_parts: @all_parts(), middle: @next_middle() }
}

// A finished attempt. `extent` includes the qualifiers at its two ends.
pub data Remainder { attempt: Attempt, extent: Span, is_denied: Bool }

// Returns the attempts that get from one edge to a later one. The span's ends are edges, and so is
// each side of an atom that `divides` it. `keeping` takes an attempt past the atom at a position,
// along with the span of the atoms that it leaves, or drops it.
pub fn Walk.through(
  self,
  span: Span,
  divides: fn(Int) -> Bool,
  keeping: fn(Attempt, Span, Int) -> (Attempt, Span)?,
) -> List<Remainder> {
  // Each position has its attempts, with the span of the atoms that they leave.
  var waiting = List.filled(span.end - span.start + 1, Map<Attempt, Span>())
  var found = List<Remainder>()
  var next = @removable.partition_point(each => each.span.start < span.start)
  for at in span.start..=span.end {
    var here = replace(edit waiting[at - span.start], Map())
    if at == span.start or divides(at - 1) { here[Attempt {}] = Span { start: at, end: at } }
    can_end = at == span.end or divides(at)
    first = next
    while @removable.get(next) is some(each) and each.span.start == at { next += 1 }

    for attempt, left in here {
      if can_end and @finished(attempt, left) is some(remainder) { found.push(remainder) }
      if at < span.end and keeping(attempt, left, at) is some((longer, its_left)) {
        merge(edit waiting[at + 1 - span.start], longer, its_left)
      }

      for each in @removable[first..next] {
        if each.span.end <= span.end and @removing(attempt, each) is some(shorter) {
          merge(edit waiting[each.span.end - span.start], shorter, left)
        }
      }
    }
  }

  found
}

// Thousands of like qualifiers in a row can leave the same words in millions of ways.
fn merge(edit attempts: Map<Attempt, Span>, attempt: Attempt, left: Span) {
  edit both = attempts.get_or_insert(attempt, left)
  both = Span { start: min(both.start, left.start), end: max(both.end, left.end) }
}

// Adds the atom at a position to the attempt's key. Returns none if it can't come next, or if the
// key would then begin none of those that are `wanted`.
pub fn Walk.adding(
  self,
  attempt: Attempt,
  left: Span,
  at: Int,
  wanted: Beginnings,
) -> (Attempt, Span)? {
  sign = @loose.sign_at(at)
  if sign is not none and attempt.needs_a_name { return none }

  // A denial only comes off at the edge of a part, or "No No Comfort" would be in doubt.
  if sign is none and attempt.has_begun_a_part() and attempt.latest is some(:denial | :doubt) {
    return none
  }

  word = @loose.key_of(Span { start: at, end: at + 1 })
  var key = attempt.key
  if attempt.is_spaced and not needs_no_space(key, word) { key.push(' ') }
  add_apart(edit key, word)
  if not wanted.has(key) { return none }
  longer = Attempt {
    ended_parts: attempt.ended_parts,
    key,
    is_spaced: @loose.atoms.is_spaced_at(at + 1),
    middle: attempt.next_middle(),
  }

  (longer, Span { start: if attempt.is_blank() { at } else { left.start }, end: at + 1 })
}

// A qualifier has to leave a name on its own side, or "A/B/past" would pass for A/B.
fn Walk.removing(self, attempt: Attempt, qualifier: Qualifier) -> Attempt? {
  latest = together(attempt.latest, effect_of(qualifier.kind))
  if qualifier.side is :before { return Attempt { ..attempt, needs_a_name: true, latest } }
  if attempt.needs_a_name or attempt.key.is_empty() { return none }
  Attempt { ..attempt, is_spaced: @loose.atoms.is_spaced_at(qualifier.span.end), latest }
}

// Returns none if it's just one of the outline's known names, or lies inside one.
fn Walk.finished(self, attempt: Attempt, left: Span) -> Remainder? {
  if attempt.is_blank() or attempt.needs_a_name { return none }
  whole = @loose.found_at(left)
  names = @outline.names
  first = names.partition_point(found => found.name.end <= left.start)
  last = names.partition_point(found => found.name.start < left.end)
  for found in names[first..last] {
    key = @loose.key_of(found.name)
    is_covered = found.name.has(left) or (found.extent.has(left) and attempt.all_parts() == [key])
    if is_covered and @vocabulary.sense_of(key) is not :unknown { return none }
  }

  ends = whole.effect()
  is_denied = ends is :denial and together(ends, attempt.middle) == :denial
  Remainder { attempt, extent: whole.extent, is_denied }
}
