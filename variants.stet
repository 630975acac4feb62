// Finds the pairings that a typed one might be, if a known name in it is a variant of another.

import ./phrases { meanings_of }
import ./rules { Bond }
import ./scans { Scan, Span }
import ./vocabulary { Vocabulary }
import ./wording { key_of, most_mixed, split_at }

// A name that can be in a pairing. It `has_lost_a_variant` if more than labels came off to leave
// it.
data Form { text: Text, has_lost_a_variant: Bool = false }

// The names that can be in one place of a pairing, from the one that's typed to the barest.
pub type Place { forms: List<Form> }

pub fn Place.typed(self) -> Text { @forms[0].text }

// A known name such as "Dark!Harry" can give its place to each known name that its labels and
// variants leave, and to what's left without them all, even if no rule knows that.
pub fn Place.of(vocabulary: Vocabulary, scan: Scan, name: Span) -> Place {
  var reached = Set.of([(name, false)]), forms = Map<Text, Form>(), at = 0
  while at < reached.size {
    (span, has_lost_a_variant) = reached.key_at(at)
    inner = scan.qualifiers_on(vocabulary.qualifiers, span)
      .filter(((_, kind)) => kind is :label | :variant)
      .map(((edge, kind)) => (span.without(edge), has_lost_a_variant or kind is :variant))
    key = scan.key_of(span)
    if span == name or inner.is_empty() or vocabulary.sense_of(key) is not :unknown {
      forms[key] = Form { text: scan.text_of(span), has_lost_a_variant }
    }

    reached.extend(inner)
    at += 1
  }

  Place { forms: forms.values().sorted_by(form => -form.text.size) }
}

// A couple's place in a list can be taken by any of its mixes.
pub fn Place.of_couple(take typed: Text, places: [Place]) -> Place {
  others = mixes(places).map(mix => Form {
    text: written(:romantic, mix.map(form => form.text)),
    has_lost_a_variant: mix.any(form => form.has_lost_a_variant),
  })

  Place { forms: [Form { text: typed }] + others }
}

pub fn written(bond: Bond, names: [Text]) -> Text {
  names.join(if bond is :romantic { "/" } else { " & " })
}

// Returns each other way to fill the places, with the barest last. Each variant doubles them, so if
// there are too many it returns just that one.
fn mixes(places: [Place]) -> List<List<Form>> {
  if has_too_many(places) {
    return [places.map(place => place.forms[place.forms.size - 1])]
  }

  var all: List<List<Form>> = [[]]
  for place in places {
    if place.forms is [form] {
      for edit mix in all { mix.push(form) }
    } else {
      all = all.flat_map(mix => place.forms.map(form => mix + [form]))
    }
  }

  all[1..]
}

fn has_too_many(places: [Place]) -> Bool {
  var count = 1
  for place in places {
    count *= place.forms.size
    if count > 1 << most_mixed { return true }
  }

  false
}

// Returns the names of each other pairing that the places can make. A denial still denies one that
// has only lost labels. One of mere synonyms is the same, and a guess would hide a mention of it.
pub fn other_pairings(
  vocabulary: Vocabulary,
  bond: Bond,
  places: [Place],
  is_denied: Bool,
) -> List<List<Text>> {
  if places.size < 2 { return [] }
  mixes(places)
    .filter(mix => not is_denied or mix.any(form => form.has_lost_a_variant))
    .filter(mix => any at, form in mix { not are_same(vocabulary, form.text, places[at].typed()) })
    .map(mix => mix.flat_map(form => parts_of(vocabulary, bond, form.text)))
}

fn are_same(vocabulary: Vocabulary, one: Str, other: Str) -> Bool {
  one == other
    or (vocabulary.sense_of(key_of(one)) is :standard(tag) | :synonym(tag)
      and vocabulary.sense_of(key_of(other)) is :standard(its_tag) | :synonym(its_tag)
      and tag == its_tag)
}

// "Past Abuse/Trauma" is one name, but leaves two.
fn parts_of(vocabulary: Vocabulary, bond: Bond, name: Text) -> List<Text> {
  parts = split_at(name, bond, vocabulary.compounds).map(part => copy part)
  if parts.is_empty() { [name] } else { parts }
}

// Returns the declared pairings among any mixes that are too many to list.
pub fn pairings_unlisted(vocabulary: Vocabulary, bond: Bond, places: [Place]) -> List<Text> {
  if not has_too_many(places) { return [] }
  people =
    places.map(place => Set.of(place.forms.flat_map(form => meanings_of(vocabulary, form.text))))
  vocabulary.pairings.matching(bond, people)
}
