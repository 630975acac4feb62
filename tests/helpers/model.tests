// Draws small, crowded archives, and works out what their stories give by a slow model. The model
// reads the rules as they were written, and calls none of the library's code.

import random
import ../../rules { Bond, Rule }

pub const plain: List<Text> = ["A", "B", "C", "D", "E", "F", "G", "H"]
pub const ambiguous: List<Text> = ["x", "y", "z"]
const names: List<Text> = plain + ambiguous + ambiguous + ambiguous + ["s", "t", "P0", "who"]
const castable: List<Text> = plain[..3] + ambiguous + ["s"]

// A story's tag is kept as its names, so that the model needn't parse it. The names in a group are
// joined with "/", and the groups with "&".
pub data Tag { groups: List<List<Text>> }
pub data Join { bond: Bond, names: List<Text> }
pub data Case { rules: List<Rule>, story: List<Tag> }

pub fn Join.wording(self) -> Text {
  @names.join(if @bond is :romantic { "/" } else { " & " })
}

pub fn Tag.wording(self) -> Text { @groups.map(group => group.join("/")).join(" & ") }

pub fn Tag.names(self) -> List<Text> { @groups.flat_map(group => group) }

pub fn Tag.joins(self) -> List<Join> {
  couples = @groups.map(group => Join { bond: :romantic, names: group })
  whole = Join { bond: :platonic, names: couples.map(couple => couple.wording()) }
  (couples + [whole]).filter(join => join.names.size > 1)
}

pub fn Case.wordings(self) -> List<Text> { @story.map(tag => tag.wording()) }

pub fn pick(edit rng: random.Rng, texts: [Text]) -> Text { texts[rng.below(texts.size)] }

pub const pairings: List<Join> = [
  Join { bond: :romantic, names: ["A", "B"] },
  Join { bond: :romantic, names: ["A", "C"] },
  Join { bond: :romantic, names: ["B", "B"] },
  Join { bond: :platonic, names: ["A", "B"] },
  Join { bond: :romantic, names: ["C", "A", "B"] },
  Join { bond: :platonic, names: ["A", "B", "C"] },
  Join { bond: :romantic, names: ["A", "B", "C", "D"] },
]

// Most tags are one name. The rest join up to five, with either sign or both.
fn draw_tag(edit rng: random.Rng) -> Tag {
  var groups: List<List<Text>> = [[pick(edit rng, names)]]
  if rng.below(3) > 0 { return Tag { groups } }
  for _ in 0..[1, 1, 1, 2, 2, 3, 4][rng.below(7)] {
    if rng.below(4) == 0 { groups.push([]) }
    name = if rng.below(8) == 0 { "who" } else { pick(edit rng, castable) }
    groups[groups.size - 1].push(name)
  }

  Tag { groups }
}

pub fn draw_case(seed: Int) -> Case {
  var rng = random.new(u64(seed))
  var rules = plain.map(tag => Rule.tag(tag))

  // Broader tags come later in the alphabet, and pairings' members first, so there are no cycles.
  for _ in 0..rng.below(8) {
    at = rng.below(plain.size - 1)
    rules.push(:broader(plain[at], pick(edit rng, plain[at + 1..])))
  }

  for at, pairing in pairings {
    rules.push(:tag("P{at}"))
    rules.push(:pairing("P{at}", pairing.bond, pairing.names))
    if rng.below(2) == 0 { rules.push(:broader("P{at}", pick(edit rng, plain))) }
  }

  for name in ["s", "t"] {
    rules.push(:synonym(name, pick(edit rng, plain[..4] + ["P1"])))
  }

  for name in ambiguous {
    for _ in 0..=rng.below(3) {
      world = pick(edit rng, plain + ["P0", "P4"])
      rules.push(:meaning(name, world, pick(edit rng, plain[..5])))
    }
  }

  var story = List<Tag>()
  for _ in 0..=rng.below(5) { story.push(draw_tag(edit rng)) }

  Case { rules, story }
}

// The model. It applies every rule again and again, until nothing changes.

// Returns the tags that `name` can stand for in `worlds`, or in any world if that's none.
pub fn Case.senses(self, name: Str, worlds: Set<Text>?) -> Set<Text> {
  var tags = Set<Text>()
  for rule in @rules {
    if rule is :tag(tag) and tag == name { tags.add(tag) }
    if rule is :synonym(other, tag) and other == name { tags.add(tag) }
    if rule is :meaning(other, world, tag) and other == name {
      if worlds.map(known => known.has(world)) else true { tags.add(tag) }
    }
  }

  tags
}

// Returns the pairings that the joined names make, by trying every choice of their senses.
pub fn Case.pairings_of(self, join: Join, senses: fn(Str) -> Set<Text>) -> List<Text> {
  var choices: List<List<Text>> = [[]]
  for name in join.names {
    tags = senses(name)
    choices = choices.flat_map(choice => tags.map(tag => choice + [tag]))
  }

  @rules.filter_map(rule => {
    :pairing(tag, bond, members) = rule else return none
    if bond != join.bond { return none }
    if choices.any(choice => Set.of(choice) == Set.of(members)) { tag } else { none }
  })
}

pub fn Case.closure(self, senses: fn(Str, Set<Text>) -> Set<Text>) -> Set<Text> {
  var tags = Set<Text>()
  loop {
    before = copy tags
    for typed in @story {
      for name in typed.names() { tags.add_all(senses(name, before)) }
      for join in typed.joins() {
        tags.extend(@pairings_of(join, name => senses(name, before)))
      }
    }

    for rule in @rules {
      if rule is :broader(tag, broader) and before.has(tag) { tags.add(broader) }
      if rule is :pairing(tag, _, members) and before.has(tag) { tags.extend(members) }
    }

    if tags == before { return tags }
  }
}

// Returns the tags that the story certainly has, and all that it might have.
pub fn Case.model(self) -> (Set<Text>, Set<Text>) {
  suggested = @closure((name, found) => @senses(name, found))
  certain = @closure((name, found) => {
    if @senses(name, suggested).size == 1 { @senses(name, found) } else { Set<Text>() }
  })

  possible = @closure((name, _) => {
    if @senses(name, certain).is_empty() { @senses(name, none) } else { @senses(name, suggested) }
  })

  (certain, possible)
}

// Returns the tags that these lead to by at most `steps` rules.
pub fn Case.reached(self, tags: Set<Text>, steps: Int) -> Set<Text> {
  if steps < 0 { return Set<Text>() }
  before = @reached(tags, steps - 1)
  var reached = copy tags
  for rule in @rules {
    if rule is :broader(tag, broader) and before.has(tag) { reached.add(broader) }
    if rule is :pairing(tag, _, members) and before.has(tag) { reached.extend(members) }
  }

  reached
}

// Respells the plain and the ambiguous names. Each new name has a piece that's a standard tag too.
pub fn with_signs(name: Str, seed: Int) -> Text {
  at = (plain + ambiguous).find(name) else return name
  ["{name}/Scrap", "{name} & Scrap", "{name} / Scrap&Co", "{name}/{name}/Scrap"][(seed + at) % 4]
}

pub fn Case.with_signs(self, seed: Int) -> Case {
  rules = @rules.map(rule => match rule {
    :tag(tag) => Rule.tag(with_signs(tag, seed))
    :synonym(name, tag) => :synonym(name, with_signs(tag, seed))
    :broader(tag, broader) => :broader(with_signs(tag, seed), with_signs(broader, seed))
    :pairing(tag, bond, members) => :pairing(tag, bond, members.map(each => with_signs(each, seed)))
    :meaning(name, world, tag) =>
      :meaning(with_signs(name, seed), with_signs(world, seed), with_signs(tag, seed))
    :qualifier(_, _, _) => rule
  })

  story = @story.map(tag => Tag {
    groups: tag.groups.map(group => group.map(name => with_signs(name, seed))),
  })

  Case { rules: rules + [:tag("Scrap")], story }
}
