// Finds the pairings that a typed one might be, if a known name in it is a variant of another.

import ./rules { Bond }
import ./scans { Scan, Span }
import ./senses { meanings_of }
import ./vocabulary { Vocabulary }
import ./wording { key_of, split_at }

// A name that can be in a pairing. It `has_lost_a_variant` if more than labels came off to leave
// it.
data Form { text: Text, has_lost_a_variant: Bool = false }

// The forms of one of a typed pairing's names, from the one that's typed to the barest.
pub type Forms { all: List<Form> }

pub fn Forms.typed(self) -> Text { @all[0].text }

// The other forms of a known name such as "Dark!Harry" are each known name that its labels and
// variants leave, and what's left without them all, even if no rule knows that.
pub fn Forms.of(vocabulary: Vocabulary, scan: Scan, name: Span) -> Forms {
  var reached = Set.of([(name, false)]), forms = Map<Text, Form>(), at = 0
  while at < reached.size {
    (span, has_lost_a_variant) = reached.key_at(at)
    inner = scan.qualifiers_on(vocabulary.qualifiers, span)
      .filter(((_, kind)) => kind is :label | :variant)
      .map(((edge, kind)) => (span.without(edge), has_lost_a_variant or kind is :variant))
    key = scan.key_of(span)
    if span == name or inner.is_empty() or vocabulary.sense_of(key) is not :unknown {
      forms[key] = Form { text: scan.text_of(span), has_lost_a_variant }
    }

    reached.extend(inner)
    at += 1
  }

  Forms { all: forms.values().sorted_by(form => -form.text.size) }
}

// The other forms of a couple in a list are its mixes.
pub fn Forms.of_couple(take typed: Text, names: [Forms]) -> Forms {
  others = mixes(names).map(mix => Form {
    text: written(:romantic, mix.map(form => form.text)),
    has_lost_a_variant: mix.any(form => form.has_lost_a_variant),
  })

  Forms { all: [Form { text: typed }] + others }
}

pub fn written(bond: Bond, names: [Text]) -> Text {
  names.join(if bond is :romantic { "/" } else { " & " })
}

// Each name such as "Dark!Harry" doubles a pairing's mixes, and each mix is a guess with index
// terms of its own. This allows for eight such names.
const most_mixes = 256

// Returns each other way to pick a form of each name, with the barest last. If there are too many,
// it returns just that one.
fn mixes(names: [Forms]) -> List<List<Form>> {
  if has_too_many(names) { return [names.map(name => name.all[name.all.size - 1])] }

  var all: List<List<Form>> = [[]]
  for name in names {
    if name.all is [form] {
      for edit mix in all { mix.push(form) }
    } else {
      all = all.flat_map(mix => name.all.map(form => mix + [form]))
    }
  }

  all[1..]
}

fn has_too_many(names: [Forms]) -> Bool {
  var count = 1
  for name in names {
    count *= name.all.size
    if count > most_mixes { return true }
  }

  false
}

// Returns the names of each other pairing that the forms can make. A denial still denies one that
// has only lost labels. One of mere synonyms is the same, and a guess would hide a mention of it.
pub fn other_pairings(
  vocabulary: Vocabulary,
  bond: Bond,
  names: [Forms],
  is_denied: Bool,
) -> List<List<Text>> {
  if names.size < 2 { return [] }
  mixes(names)
    .filter(mix => not is_denied or mix.any(form => form.has_lost_a_variant))
    .filter(mix => any at, form in mix { not are_same(vocabulary, form.text, names[at].typed()) })
    .map(mix => mix.flat_map(form => parts_of(vocabulary, bond, form.text)))
}

fn are_same(vocabulary: Vocabulary, one: Str, other: Str) -> Bool {
  one == other
    or (vocabulary.sense_of(key_of(one)) is :standard(tag) | :synonym(tag)
      and vocabulary.sense_of(key_of(other)) is :standard(its_tag) | :synonym(its_tag)
      and tag == its_tag)
}

// "Past Abuse/Trauma" is one name, but leaves two.
fn parts_of(vocabulary: Vocabulary, bond: Bond, name: Text) -> List<Text> {
  parts = split_at(name, bond, vocabulary.compounds).map(part => copy part)
  if parts.is_empty() { [name] } else { parts }
}

// Returns the declared pairings among any mixes that are too many to list.
pub fn pairings_unlisted(vocabulary: Vocabulary, bond: Bond, names: [Forms]) -> List<Text> {
  if not has_too_many(names) { return [] }
  people = names.map(name => Set.of(name.all.flat_map(form => meanings_of(vocabulary, form.text))))
  vocabulary.pairings.matching(bond, people)
}
