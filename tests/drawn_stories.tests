// Tries the library on thousands of small, crowded archives, against the slow model and against the
// harms that it must never do.

import random
import ../chains { Step }
import ../rules { Bond, Rule }
import ../storytags { exclude, resolve }
import ../vocabulary { Vocabulary }
import ../wording { key_of }
import ./helpers/answers { hides }
import ./helpers/model { Case, Join, Tag, ambiguous, draw_case, pairings, plain, with_signs }

fn Case.allows(self, step: Step, certain: Set<Text>) -> Bool {
  match step.link {
    :spelling => step.from == step.to and @rules.has(:tag(step.to))
    :synonym => @rules.has(:synonym(step.from, step.to))
    :meaning(world) => @rules.has(:meaning(step.from, world, step.to)) and certain.has(world)
    :part => @story.any(tag => {
      tag.wording() == step.from
        and (tag.names().has(step.to) or tag.joins().any(join => join.wording() == step.to))
    })
    :qualifier => false
    :pairing => @story.flat_map(tag => tag.joins()).any(join => {
      join.wording() == step.from
        and @pairings_of(join, name => @senses(name, certain)).has(step.to)
    })
    :broader => @rules.has(:broader(step.from, step.to))
    :member => @rules.any(rule => {
      rule is :pairing(tag, _, members) and tag == step.from and members.has(step.to)
    })
  }
}

const case_count = 3000

test "answers agree with the model, and every step of a chain is a rule" {
  set_time_limit(120s)
  for seed in 0..case_count {
    case = draw_case(seed)
    resolution = resolve(Vocabulary.compile(case.rules), case.wordings())
    (certain, possible) = case.model()
    expect resolution.implied.map(each => each.tag) == certain.keys().sorted()
    expect resolution.possible == possible.difference(certain).keys().sorted()
    for implied in resolution.implied {
      chain = implied.chain
      expect case.wordings().has(chain[0].from) and chain[chain.size - 1].to == implied.tag
      for at in 1..chain.size { expect chain[at].from == chain[at - 1].to }
      expect chain.all(step => case.allows(step, certain))
    }
  }
}

test "no chain could be shorter, from where it starts or from a name that needs no world" {
  set_time_limit(120s)
  for seed in 0..case_count {
    case = draw_case(seed)
    sure = case.story.flat_map(tag => tag.names()
      .flat_map(name => { case.senses(name, Set<Text>()).keys() }))

    for implied in resolve(Vocabulary.compile(case.rules), case.wordings()).implied {
      steps = implied.chain.count(step => step.link is :broader | :member)
      start = implied.chain[implied.chain.size - steps - 1].to
      expect not case.reached(Set.of(sure + [start]), steps - 1).has(implied.tag)
    }
  }
}

test "exactly the names that aren't settled are reported, with the meanings that are left" {
  set_time_limit(120s)
  for seed in 0..case_count {
    case = draw_case(seed)
    reported = resolve(Vocabulary.compile(case.rules), case.wordings()).ambiguous
    suggested = case.closure((name, found) => case.senses(name, found))
    (certain, _) = case.model()
    var expected = Set<(Text, Text, List<Text>)>()
    for tag in case.story {
      for name in tag.names().filter(name => ambiguous.has(name)) {
        has_world = not case.senses(name, certain).is_empty()
        left = if has_world { case.senses(name, suggested) } else { case.senses(name, none) }
        if left.size > 1 or not has_world {
          expected.add((tag.wording(), name, left.keys().sorted()))
        }
      }
    }

    expect reported.map(each => (each.wording, each.name, each.meanings)).sorted()
      == expected.keys().sorted()
  }
}

test "exactly the unknown names and undeclared pairings are reported, once for each tag" {
  set_time_limit(120s)
  for seed in 0..case_count {
    case = draw_case(seed)
    var expected = Set<(Text, Text)>()
    for tag in case.story {
      if tag.names().has("who") { expected.add((tag.wording(), "who")) }
      for join in tag.joins() {
        if join.names.any(name => case.senses(name, none).is_empty()) { continue }
        if case.pairings_of(join, name => case.senses(name, none)).is_empty() {
          expected.add((tag.wording(), join.wording()))
        }
      }
    }

    reported = resolve(Vocabulary.compile(case.rules), case.wordings()).unknown
    expect reported.map(each => (each.wording, each.name)).sorted() == expected.keys().sorted()
  }
}

test "a story is hidden exactly when it might have a tag that the reader means" {
  set_time_limit(120s)
  for seed in 0..case_count {
    case = draw_case(seed)
    vocabulary = Vocabulary.compile(case.rules)
    story = resolve(vocabulary, case.wordings())
    (_, possible) = case.model()
    for name in plain + ambiguous + ["s", "t"] + List.filled_by(pairings.size, at => "P{at}") {
      expect hides(exclude(vocabulary, name), story) == possible.has_any(case.senses(name, none))
    }
  }
}

// Returns each way to write the joined names, with each as itself or as one of its senses.
fn Join.forms(self, senses: fn(Str) -> Set<Text>) -> List<Join> {
  var forms = Set.of([List<Text>()])
  for name in @names {
    ways = senses(name).keys() + [name]
    forms = Set.of(forms.keys().flat_map(form => ways.map(way => (form + [way]).sorted())))
  }

  forms.map(form => Join { ..self, names: form })
}

// Puts the names in order, and spells out those that have one sense in any world.
fn Case.spelled_out(self, join: Join) -> Join {
  spelled = join.names.map(name => @senses(name, Set<Text>()).keys().first() else name)
  Join { ..join, names: spelled.sorted() }
}

test "a typed pairing hides exactly the stories that might have it, or that join the same names" {
  set_time_limit(120s)
  for seed in 0..case_count {
    case = draw_case(seed)
    vocabulary = Vocabulary.compile(case.rules)
    story = resolve(vocabulary, case.wordings())
    suggested = case.closure((name, found) => case.senses(name, found))
    (certain, possible) = case.model()
    typed = case.story.flat_map(tag => tag.joins())

    // A name that's resolved is also the same name as its meaning.
    same = typed
      .flat_map(join => join.forms(name => {
        if case.senses(name, suggested).size == 1 {
          case.senses(name, certain)
        } else {
          Set<Text>()
        }
      }))
      .map(join => case.spelled_out(join))

    reversed = typed.map(join => Join { ..join, names: join.names.reversed() })
    reworded = typed.flat_map(join => join.forms(name => case.senses(name, none)))
    unrelated = draw_case(seed + 1).story.flat_map(tag => tag.joins())
    for join in pairings + reversed + reworded + unrelated {
      meant = case.pairings_of(join, name => case.senses(name, none))
      exclusion = exclude(vocabulary, join.wording())
      expect exclusion.tags == meant
      expect hides(exclusion, story)
        == (meant.any(tag => possible.has(tag)) or same.has(case.spelled_out(join)))
    }
  }
}

test "however many of a pairing's names are resolved, any mix of them and their meanings hides it" {
  set_time_limit(120s)
  var rng = random.new(1), rules: List<Rule> = [:tag("World")]
  for at in 0..40 {
    rules.extend([:tag("Full {at}"), :meaning("Short {at}", "World", "Full {at}")])
  }

  vocabulary = Vocabulary.compile(rules)
  for size in 2..=40 {
    typed = Join { bond: Bond.all[rng.below(2)], names: List.filled_by(size, at => "Short {at}") }
    story = resolve(vocabulary, [typed.wording(), "World"])
    for full_count in 0..=size {
      var is_full = List.filled_by(size, at => at < full_count)
      rng.shuffle(edit is_full)
      var mix = List.filled_by(size, at => if is_full[at] { "Full {at}" } else { "Short {at}" })
      rng.shuffle(edit mix)
      exclusion = exclude(vocabulary, Join { ..typed, names: mix }.wording())
      expect hides(exclusion, story)
    }
  }
}

test "neither the order of the tags nor of the rules matters" {
  set_time_limit(120s)
  for seed in 0..case_count {
    case = draw_case(seed)
    var rng = random.new(u64(seed)), rules = case.rules + case.rules, tags = case.wordings()
    tags.push(tags[0])
    rng.shuffle(edit rules)
    rng.shuffle(edit tags)
    expect resolve(Vocabulary.compile(rules), tags)
      == resolve(Vocabulary.compile(case.rules), case.wordings())
  }
}

fn Tag.with_name(self, replaced: Str, replacement: Text) -> Tag {
  Tag {
    groups: @groups.map(group => group.map(name => if name == replaced {
      replacement
    } else {
      name
    })),
  }
}

test "when a name is resolved, the story's other tags leave it just one meaning" {
  set_time_limit(120s)
  var resolved_count = 0
  for seed in 0..case_count {
    case = draw_case(seed)
    vocabulary = Vocabulary.compile(case.rules)
    resolution = resolve(vocabulary, case.wordings())
    for name in ambiguous.filter(name => case.story.any(tag => tag.names().has(name))) {
      if resolution.ambiguous.any(each => each.name == name) { continue }
      others = case.story.map(tag => tag.with_name(name, "who").wording())
      worlds = Set.of(resolve(vocabulary, others).implied.map(each => each.tag))
      expect case.senses(name, worlds).size == 1

      // The world that a chain gives as its reason doesn't come from the name either.
      for step in resolution.implied.flat_map(each => each.chain) {
        if step.from == name and step.link is :meaning(world) { expect worlds.has(world) }
      }

      resolved_count += 1
    }
  }

  expect resolved_count > 300
}

test "whichever meaning an author had in mind, nothing comes of it that wasn't called possible" {
  set_time_limit(120s)
  for seed in 0..case_count {
    case = draw_case(seed)
    vocabulary = Vocabulary.compile(case.rules)
    resolution = resolve(vocabulary, case.wordings())
    for open in resolution.ambiguous {
      for meant in open.meanings {
        spelled_out = case.story.map(tag => tag.with_name(open.name, meant).wording())
        clear = resolve(vocabulary, spelled_out)
        expect clear.implied.all(each => resolution.terms.has(each.tag))
      }
    }
  }
}

test "any text at all is quoted as it was typed, and hidden by its own wording" (tags: List<Text>) {
  vocabulary = Vocabulary.compile(draw_case(0).rules)
  resolution = resolve(vocabulary, tags)
  expect resolution.unknown.all(each => tags.has(each.wording) and each.wording.contains(each.name))
  for tag in tags.filter(tag => key_of(tag) != "") {
    expect hides(exclude(vocabulary, tag), resolution)
  }
}

test "a name with signs in it does just what a plain name would, wherever it's typed" {
  set_time_limit(120s)
  for seed in 0..case_count {
    case = draw_case(seed)
    signed = case.with_signs(seed)
    expected = resolve(Vocabulary.compile(case.rules), case.wordings())
    resolution = resolve(Vocabulary.compile(signed.rules), signed.wordings())
    expect resolution.implied.map(each => each.tag)
      == expected.implied.map(each => with_signs(each.tag, seed))
    expect resolution.possible == expected.possible.map(tag => with_signs(tag, seed))
    expect resolution.ambiguous.map(each => each.name).sorted()
      == expected.ambiguous.map(each => with_signs(each.name, seed)).sorted()
    expect resolution.unknown.size == expected.unknown.size
  }
}
