// Rules that go all the way from what the volunteers wrote to the answers.

part of proved

// Each step of each chain is something that a volunteer wrote, or a name in the author's tag.
pub proof fn chains_follow_the_rules(rules: [Rule], tags: [Text]) {
  claim if Vocabulary.compile(rules) returns vocabulary {
    if resolve(vocabulary, tags) returns story {
      every each in story.implied + story.mentioned {
        every step in each.chain { is_by_rule(rules, vocabulary, each.chain[0].from, step) }
      }
    }
  }

  if Vocabulary.compile(rules) returns vocabulary {
    backed_by_rules(rules, vocabulary)

    // The answer's chains are sound, so the vocabulary backs each step.
    if resolve(vocabulary, tags) returns story {
      prove every each in story.implied + story.mentioned {
        is_sound(vocabulary, :all, Chains(), each.tag, each.chain)
      }
    }
  }
}

// If the volunteers' rules lead from a name in the story to the one that a reader excludes, by
// synonyms, broader tags and pairings' members, the story is hidden.
pub proof fn exclusion_follows_the_rules(
  rules: [Rule],
  excluded: Text,
  tags: [Text],
  typed: Phrase,
  path: [Text],
) {
  require path.size > 0
  claim if Vocabulary.compile(rules) returns vocabulary {
    if resolve(vocabulary, tags) returns story {
      if exclude(vocabulary, excluded) returns exclusion {
        if is_in_story(vocabulary, tags, typed)
            and typed.stance is :stated | :mentioned | :guessed
            and typed.joined is none
            and gives_name(rules, key_of(typed.name.text), path[0])
            and gives_path(rules, path)
            and gives_name(rules, key_of(excluded), path[path.size - 1]) {
          hides(exclusion, story)
        }
      }
    }
  }

  if Vocabulary.compile(rules) returns vocabulary {
    has_what_is_given(rules, vocabulary)
    if resolve(vocabulary, tags) returns story {
      if gives_path(rules, path) { follows_the_path(vocabulary, story, path, path.size - 1) }
      if exclude(vocabulary, excluded) returns exclusion { sharing(exclusion.terms, story.terms) }
    }
  }
}

spec fn is_by_rule(rules: [Rule], vocabulary: Vocabulary, wording: Str, step: Step) -> Bool {
  match step.link {
    :spelling => gives_tag(rules, key_of(step.from), step.to)
    :synonym => gives_synonym(rules, key_of(step.from), step.to)
    :meaning(world) => any meaning: Meaning {
      meaning.tag == step.to
        and meaning.world == world
        and gives_meaning(rules, key_of(step.from), meaning)
    }
    :broader | :member => gives_edge(rules, step.from, step.link, step.to)
    :part | :qualifier => picks_out(vocabulary, wording, step)
    :pairing => any phrase: Phrase {
      is_phrase_in(vocabulary, wording, phrase)
        and phrase.bare() == step.from
        and pairs_by_rule(rules, phrase, step.to)
    }
  }
}

// Each of the names that the phrase joins can mean one of the members of `tag`.
spec fn pairs_by_rule(rules: [Rule], phrase: Phrase, tag: Str) -> Bool {
  Joined { bond, names } = phrase.joined else return false
  any people: List<Text> {
    gives_pairing(rules, tag, bond, people)
      and names.size == people.size
      and every at in 0..names.size { can_name(rules, names[at].text, people[at]) }
  }
}

spec fn can_name(rules: [Rule], name: Str, tag: Str) -> Bool {
  gives_name(rules, key_of(name), tag) or any meaning: Meaning {
    meaning.tag == tag and gives_meaning(rules, key_of(name), meaning)
  }
}

spec fn gives_name(rules: [Rule], key: Str, tag: Str) -> Bool {
  gives_tag(rules, key, tag) or gives_synonym(rules, key, tag)
}

spec fn gives_path(rules: [Rule], path: [Text]) -> Bool {
  every at in 1..path.size {
    gives_edge(rules, path[at - 1], :broader, path[at])
      or gives_edge(rules, path[at - 1], :member, path[at])
  }
}
