// Decides how far a mention or a denial reaches among a tag's names.

import ./qualifiers { Effect, combined }
import ./scans { Found, Span }

// What a story says of a name or a typed pairing.
pub type Stance =
  | stated
  | mentioned
  // The story might have it, so whatever it can mean is only possible.
  | guessed
  | denied
  // A pairing that's denied, though some of its names aren't.
  | denied_as_a_whole
  // Just some words with their qualifiers, for a reader who excludes those words.
  | literal

pub fn Stance.is_denied(self) -> Bool { self is :denied | :denied_as_a_whole }

table stance_for(effect: Effect) -> Stance {
  :label or :variant => :stated
  :mention           => :mentioned
  :denial            => :denied
  :doubt             => :guessed
}

// What the qualifiers at the very start and end of a typed pairing come to. `names` are the
// positions, among the tag's names, of those that lie between them.
pub data Ends { effect: Effect, names: Span }

// Returns the stance of each name. `declared` has the ends of each typed pairing whose names can
// mean a declared one.
pub fn stances_of(names: [Found], declared: [Ends]) -> List<Stance> {
  claim result.size == names.size

  // A name that's mentioned or denied is never stated.
  claim every at, found in names {
    if found.effect().reaches() { result[at] is not :stated }
  }

  // A name only gets past an exclusion if it's plainly denied, or its declared pairing is.
  claim every at, found in names {
    if result[at] is not :stated | :mentioned | :guessed { is_denied(found, at, declared) }
  }

  var effects = names.map(found => found.effect())
  for ends in declared.filter(ends => ends.effect.reaches()) {
    invariant are_covered(names, declared, effects)

    for at in ends.names.start..ends.names.end { effects[at] = covered(effects[at], ends.effect) }
  }

  first = names.find_where(found => found.before.reaches()) else names.size
  last = names.find_last_where(found => found.after.reaches()) else 0
  List.filled_by(names.size, at => {
    is_beyond = first < at or at < last
    if is_beyond and not effects[at].reaches() { Stance.guessed } else { stance_for(effects[at]) }
  })
}

spec fn is_denied(found: Found, at: Int, declared: [Ends]) -> Bool {
  found.effect() is :denial or any ends in declared {
    ends.effect is :denial and ends.names.start <= at < ends.names.end
  }
}

spec fn are_covered(names: [Found], declared: [Ends], effects: [Effect]) -> Bool {
  effects.size == names.size and every at, found in names {
    (if found.effect().reaches() { effects[at].reaches() })
      and if effects[at] is :denial { is_denied(found, at, declared) }
  }
}

// "No Harry/No Draco" says the same of Draco twice over, and doesn't deny a denial.
pub fn covered(own: Effect, cover: Effect) -> Effect {
  if own == cover { own } else { combined(own, cover) }
}

// Returns the stance of the pairing that has these ends.
pub fn Ends.stance(self, all_names: [Found], all_stances: [Stance]) -> Stance {
  stances = all_stances[@names.start..@names.end]
  match @effect {
    :label | :variant => if stances.all(stance => stance is :stated) { :stated } else { :guessed }
    :mention | :doubt => stance_for(@effect)
    :denial => {
      names = all_names[@names.start..@names.end]
      if names.any(found => covered(found.effect(), :denial) is :doubt) { return :guessed }
      if stances.all(stance => stance is :denied) { :denied } else { :denied_as_a_whole }
    }
  }
}
