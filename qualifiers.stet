// The wordings that writers put before or after a name, such as "tw:" and "(mentioned)".

import ./rules { Kind, Side }

pub type Qualifiers {
  before: Map<Text, Kind> = Map(),  // By each wording's key.
  after: Map<Text, Kind> = Map(),
  pub readonly longest: Size = 0,  // The size of the longest key.
}

pub fn Qualifiers.new() -> Qualifiers {
  claim result.is_empty()

  Qualifiers {}
}

pub fn Qualifiers.is_empty(self) -> Bool { @before.is_empty() and @after.is_empty() }

pub fn Qualifiers.kind_of(self, side: Side, key: Str) -> Kind? {
  if side is :before { @before.get(key) } else { @after.get(key) }
}

// Returns false if the wording already has another kind on this side.
pub fn Qualifiers.add(edit self, side: Side, key: Str, kind: Kind) -> Bool {
  claim result == (@kind_of(side, key) == kind)
  claim every its_side: Side {
    every other: Text {
      @kind_of(its_side, other)
        == if its_side == side and other == key {
          (old self).kind_of(side, key) else kind
        } else {
          (old self).kind_of(its_side, other)
        }
    }
  }

  @longest = max(@longest, key.size)
  edit kinds = if side is :before { @before } else { @after }
  kinds.get_or_insert(key, kind) == kind
}
