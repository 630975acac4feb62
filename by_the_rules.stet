// Rules that go all the way from what the volunteers wrote to the answers.

part of proved

// Each step of each chain is something that a volunteer wrote, or a name in the author's tag.
pub proof fn chains_follow_the_rules(rules: [Rule], tags: [Text]) {
  claim if Vocabulary.compile(rules) returns vocabulary {
    if resolve(vocabulary, tags) returns story {
      every each in story.implied {
        every step in each.chain { is_by_rule(rules, vocabulary, step) }
      }
    }
  }

  if Vocabulary.compile(rules) returns vocabulary {
    prove every step: Step {
      if is_backed(vocabulary, :all, Chains(), step) { is_by_rule(rules, vocabulary, step) }
    } by {
      backed_by_rule(rules, vocabulary, step)
    }
  }
}

// If the volunteers' rules lead from a name in the story to the one that a reader excludes, by
// synonyms, broader tags and pairings' members, the story is hidden.
pub proof fn exclusion_follows_the_rules(
  rules: [Rule],
  excluded: Text,
  tags: [Text],
  typed: Text,
  path: [Text],
) {
  require path.size > 0
  claim if Vocabulary.compile(rules) returns vocabulary {
    if resolve(vocabulary, tags) returns story {
      if exclude(vocabulary, excluded) returns exclusion {
        if is_in_story(vocabulary, tags, typed)
            and gives_name(rules, key_of(typed), path[0])
            and gives_path(rules, path)
            and gives_name(rules, key_of(excluded), path[path.size - 1]) {
          hides(exclusion, story)
        }
      }
    }
  }

  if Vocabulary.compile(rules) returns vocabulary {
    has_what_is_given(rules, vocabulary)
    if resolve(vocabulary, tags) returns story {
      if gives_path(rules, path) { follows_the_path(vocabulary, story, path, path.size - 1) }
    }
  }
}

spec fn is_by_rule(rules: [Rule], vocabulary: Vocabulary, step: Step) -> Bool {
  match step.link {
    :spelling => gives_tag(rules, key_of(step.from), step.to)
    :synonym => gives_synonym(rules, key_of(step.from), step.to)
    :meaning(world) => any meaning: Meaning {
      meaning.tag == step.to
        and meaning.world == world
        and gives_meaning(rules, key_of(step.from), meaning)
    }
    :broader | :member => gives_edge(rules, step.from, step.link, step.to)
    :part => is_name_in(vocabulary, step.from, step.to)
    :pairing => bond_of(vocabulary, step.from) is some(bond) and any people: List<Text> {
      gives_pairing(rules, step.to, bond, people)
        and gives_names(rules, vocabulary, step.from, bond, people)
    }
  }
}

// Each of the names that `text` joins can mean the person in the same position.
spec fn gives_names(
  rules: [Rule],
  vocabulary: Vocabulary,
  text: Str,
  bond: Bond,
  people: [Text],
) -> Bool {
  names = split_at(text, bond, vocabulary.compounds)
  names.size == people.size and every at in 0..names.size { can_name(rules, names[at], people[at]) }
}

spec fn can_name(rules: [Rule], name: Str, tag: Str) -> Bool {
  gives_name(rules, key_of(name), tag) or any meaning: Meaning {
    meaning.tag == tag and gives_meaning(rules, key_of(name), meaning)
  }
}

spec fn gives_name(rules: [Rule], key: Str, tag: Str) -> Bool {
  gives_tag(rules, key, tag) or gives_synonym(rules, key, tag)
}

spec fn gives_path(rules: [Rule], path: [Text]) -> Bool {
  every at in 1..path.size {
    gives_edge(rules, path[at - 1], :broader, path[at])
      or gives_edge(rules, path[at - 1], :member, path[at])
  }
}
