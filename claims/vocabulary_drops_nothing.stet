// What it means for a vocabulary to have recorded a rule.

part of vocabulary

pub spec fn Vocabulary.records(self, rule: Rule) -> Bool {
  match rule {
    :tag(tag) => @sense_of(key_of(tag)) is :standard(spelling) and spelling == tag
    :synonym(name, tag) => @sense_of(key_of(tag)) is :standard(meant)
      and @sense_of(key_of(name)) is :standard(found) | :synonym(found)
      and found == meant
    :meaning(name, world, tag) => @sense_of(key_of(tag)) is :standard(meant)
      and @sense_of(key_of(world)) is :standard(its_world)
      and has_meaning(@sense_of(key_of(name)), meant, its_world)
    :broader(tag, broader) => @connects(tag, broader)
    :pairing(tag, bond, members) => (every member in members { @connects(tag, member) })
      and @sense_of(key_of(tag)) is :standard(meant)
      and any people: List<Text> {
        @are_spelled(members, people) and @pairings.declares(meant, bond, people)
      }
    :qualifier(wording, side, kind) => @qualifiers.kind_of(side, key_of(wording)) == kind
  }
}

// It's a pairing of three or more, and two of them are the same name.
spec fn repeats_a_member(rule: Rule) -> Bool {
  rule is :pairing(_, _, members) and members.size >= 3 and any later in 0..members.size {
    any earlier in 0..later { key_of(members[earlier]) == key_of(members[later]) }
  }
}

// `tags` are the declared spellings of `names`, in the same order.
spec fn Vocabulary.are_spelled(self, names: [Text], tags: [Text]) -> Bool {
  names.size == tags.size and every at in 0..names.size {
    @sense_of(key_of(names[at])) is :standard(tag) and tag == tags[at]
  }
}

spec fn has_meaning(sense: Sense, tag: Str, world: Str) -> Bool {
  sense is :ambiguous(meanings) and any each in meanings { each.tag == tag and each.world == world }
}

spec fn Vocabulary.connects(self, first: Str, second: Str) -> Bool {
  @sense_of(key_of(first)) is :standard(from)
    and @sense_of(key_of(second)) is :standard(to)
    and @has_edge(from, to)
}

spec fn Vocabulary.has_edge(self, from: Str, to: Str) -> Bool {
  any edge in @edges_from(from) { edge.to == to }
}

// Nothing that `before` had recorded is lost.
spec fn Vocabulary.keeps(self, before: Vocabulary) -> Bool {
  (every key, sense in before.senses { @senses.has(key) and is_kept(sense, @senses[key]) })
    and (every from, edges in before.edges {
      every edge in edges { @has_edge(from, edge.to) }
    })
    and @pairings.has_all_of(before.pairings)
    and every side: Side {
      every key: Text {
        if before.qualifiers.kind_of(side, key) is some(kind) {
          @qualifiers.kind_of(side, key) == kind
        }
      }
    }
}

spec fn is_kept(before: Sense, after: Sense) -> Bool {
  :ambiguous(meanings) = before else return after == before
  every each in meanings { has_meaning(after, each.tag, each.world) }
}

proof fn stays_recorded(before: Vocabulary, after: Vocabulary, rule: Rule) {
  require after.keeps(before) and before.records(rule)
  claim after.records(rule)
}

proof fn all_stay_recorded(before: Vocabulary, after: Vocabulary, rules: [Rule]) {
  claim every rule in rules {
    if after.keeps(before) and before.records(rule) { after.records(rule) }
  } by {
    if after.keeps(before) and before.records(rule) { stays_recorded(before, after, rule) }
  }
}
