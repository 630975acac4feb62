// What it means for a vocabulary to have nothing that the volunteers' rules don't say.

part of vocabulary

pub spec fn Vocabulary.is_from(self, rules: [Rule]) -> Bool {
  (every key, sense in @senses { gives_sense(rules, key, sense) })
    and (every from, edges in @edges {
      every edge in edges { gives_edge(rules, from, edge.link, edge.to) }
    })
    and (every side: Side {
      every key: Text {
        if @qualifiers.kind_of(side, key) is some(kind) { gives_qualifier(rules, side, key, kind) }
      }
    })
    and every tag: Text {
      every bond: Bond {
        every people: List<Text> {
          if @pairings.declares(tag, bond, people) { gives_pairing(rules, tag, bond, people) }
        }
      }
    }
}

// The rules declare the standard tag `tag`, and `name` is a spelling of it.
pub spec fn spells(rules: [Rule], name: Str, tag: Str) -> Bool {
  gives_tag(rules, key_of(name), tag)
}

pub spec fn gives_sense(rules: [Rule], key: Str, sense: Sense) -> Bool {
  match sense {
    :standard(tag) => gives_tag(rules, key, tag)
    :synonym(tag) => gives_synonym(rules, key, tag)
    :ambiguous(meanings) => (any rule in rules {
      rule is :meaning(name, _, _) and key_of(name) == key
    }) and every meaning in meanings { gives_meaning(rules, key, meaning) }
    :unknown => false
  }
}

pub spec fn gives_tag(rules: [Rule], key: Str, tag: Str) -> Bool {
  any rule in rules {
    rule is :tag(declared) and declared == tag and key_of(declared) == key
  }
}

pub spec fn gives_synonym(rules: [Rule], key: Str, tag: Str) -> Bool {
  any rule in rules {
    rule is :synonym(name, meant) and key_of(name) == key and spells(rules, meant, tag)
  }
}

pub spec fn gives_meaning(rules: [Rule], key: Str, meaning: Meaning) -> Bool {
  any rule in rules {
    rule is :meaning(name, world, meant)
      and key_of(name) == key
      and spells(rules, world, meaning.world)
      and spells(rules, meant, meaning.tag)
  }
}

pub spec fn gives_qualifier(rules: [Rule], side: Side, key: Str, kind: Kind) -> Bool {
  any rule in rules {
    rule is :qualifier(wording, its_side, its_kind)
      and key_of(wording) == key
      and its_side == side
      and its_kind == kind
  }
}

pub spec fn gives_edge(rules: [Rule], from: Str, link: Link, to: Str) -> Bool {
  any rule in rules {
    match rule {
      :broader(tag, broader) =>
        link is :broader and spells(rules, tag, from) and spells(rules, broader, to)
      :pairing(tag, _, members) => link is :member
        and spells(rules, tag, from)
        and any member in members { spells(rules, member, to) }
      else => false
    }
  }
}

pub spec fn gives_pairing(rules: [Rule], tag: Str, bond: Bond, people: [Text]) -> Bool {
  any rule in rules {
    rule is :pairing(name, its_bond, members)
      and spells(rules, name, tag)
      and its_bond == bond
      and (every member in members {
        any person in people { spells(rules, member, person) }
      })
      and every person in people {
        any member in members { spells(rules, member, person) }
      }
  }
}
