// The wordings that writers put before or after a name, such as "tw:" and "(mentioned)".

import ./rules { Kind, Side }

pub type Qualifiers {
  before: Map<Text, Kind> = Map(),  // By each wording's key.
  after: Map<Text, Kind> = Map(),
  pub readonly longest: Size = 0,  // The size of the longest key.
}

pub fn Qualifiers.new() -> Qualifiers {
  claim result.is_empty()

  Qualifiers {}
}

pub fn Qualifiers.is_empty(self) -> Bool { @before.is_empty() and @after.is_empty() }

pub fn Qualifiers.kind_of(self, side: Side, key: Str) -> Kind? {
  if side is :before { @before.get(key) } else { @after.get(key) }
}

// Returns false if the wording already has another kind on this side.
pub fn Qualifiers.add(edit self, side: Side, key: Str, kind: Kind) -> Bool {
  claim result == (@kind_of(side, key) == kind)
  claim every its_side: Side {
    every other: Text {
      @kind_of(its_side, other)
        == if its_side == side and other == key {
          (old self).kind_of(side, key) else kind
        } else {
          (old self).kind_of(its_side, other)
        }
    }
  }

  @longest = max(@longest, key.size)
  edit kinds = if side is :before { @before } else { @after }
  kinds.get_or_insert(key, kind) == kind
}

// What some qualifiers come to together. A denial with more than labels leaves its name in `doubt`.
pub type Effect = label | variant | mention | denial | doubt

pub table effect_of(kind: Kind) -> Effect {
  :label   => :label
  :variant => :variant
  :mention => :mention
  :denial  => :denial
}

pub table combined(first: Effect, second: Effect) -> Effect {
  :label               | _                    => second
  _                    | :label               => first
  :variant             | :variant             => :variant
  :variant or :mention | :variant or :mention => :mention
  _                    | _                    => :doubt
}

// The qualifiers' order makes no difference.
claim every first: Effect {
  every second: Effect {
    combined(first, second) == combined(second, first) and every third: Effect {
      combined(combined(first, second), third) == combined(first, combined(second, third))
    }
  }
}

// No further qualifier undoes a mention or a denial, and only a label leaves a name denied.
claim every first: Effect {
  every second: Effect {
    combined(first, second).reaches() == (first.reaches() or second.reaches())
      and if combined(first, second) is :denial {
        (first, second) is (:denial, :label) | (:label, :denial)
      }
  }
}

// Returns whether there's a mention or a denial, which may be about more than its own name.
pub fn Effect.reaches(self) -> Bool { self is :mention | :denial | :doubt }
