// Checks volunteers' rules, and arranges them for looking up.

part claims/vocabulary_drops_nothing, claims/vocabulary_adds_nothing

import graph
import ./lists { are_different, first_repeat }
import ./name_indexes { Beginnings, Compounds, Orders }
import ./pairings { Pairings }
import ./qualifiers { Qualifiers }
import ./rules { BadRules, Bond, Kind, Problem, Rule, Side }
import ./wording { has_sign, key_of }

pub data Meaning { tag: Text, world: Text }

// What a name stands for. Here and everywhere else, a standard tag is in its declared spelling.
// A common name has hundreds of meanings, so a lookup shares them and doesn't copy them.
pub type Sense = standard(Text) | synonym(Text) | ambiguous(Frozen<List<Meaning>>) | unknown

// Why one step of a chain leads where it does.
pub type Link =
  // It's the standard tag itself, give or take case and spacing.
  | spelling
  | synonym
  // It's what an ambiguous name means in this world, which the story is in.
  | meaning(world: Text)
  // It's one of the names that the author joined with "/" or "&". This step and the next are the
  // only ones that lead to the author's words and not to a standard tag.
  | part
  // It's what's left without the qualifiers around it.
  | qualifier
  // It's the standard pairing of the names that the author joined.
  | pairing
  | broader
  // It's one of the members of a standard pairing.
  | member

// One standard tag that another implies directly.
pub data Edge { link: Link, to: Text } where link is :broader | :member

// Compiled rules. They never change, so any number of threads can share them.
pub type Vocabulary {
  senses: Map<Text, Sense> = Map(),      // By each name's key.
  edges: Map<Text, List<Edge>> = Map(),  // By the tag that they leave.
  pub readonly pairings: Pairings = Pairings.new(),
  pub readonly qualifiers: Qualifiers = Qualifiers.new(),
  // The names that a longer tag keeps whole, and the pairings' names, which it doesn't.
  pub readonly compounds: Compounds = Compounds.among([]),
  pub readonly pairing_names: Compounds = Compounds.among([]),
  pub readonly orders: Orders = Orders.among([]),
  pub readonly beginnings: Beginnings = Beginnings.of([]),  // Only qualifiers need them.
  pub readonly longest_key: Size = 0,
}

// Compiles the rules, or fails with a problem for each bad rule and each cycle. Leaving a bad rule
// out could show readers what they had excluded, so it's all or nothing.
export fn Vocabulary.compile(rules: [Rule]) -> Vocabulary fails BadRules {
  // No rule is dropped.
  claim if succeeds {
    every rule in rules { result.records(rule) }
  }

  // Nothing is added.
  claim if succeeds { result.is_from(rules) }

  // Only a couple lists a member twice, so no pairing is made up by fewer names than it lists.
  claim if succeeds {
    every rule in rules { not repeats_a_member(rule) }
  }

  var vocabulary = Vocabulary {}, problems = List<Problem>()

  // Tags are declared first, since a rule may come before a tag that it mentions.
  for at, rule in rules {
    invariant if problems.is_empty() {
      every done in rules[..at] {
        if done is :tag(_) { vocabulary.records(done) }
      }
    }

    invariant if problems.is_empty() { vocabulary.is_from(rules) }

    spec before = vocabulary
    vocabulary.declare(at, rule) catch problem { problems.push(problem) }
    proof all_stay_recorded(before, vocabulary, rules)
  }

  for at, rule in rules {
    invariant if problems.is_empty() {
      every i, done in rules {
        if i < at or done is :tag(_) { vocabulary.records(done) }
      }
    }

    invariant if problems.is_empty() { vocabulary.is_from(rules) }
    invariant if problems.is_empty() {
      every done in rules[..at] { not repeats_a_member(done) }
    }

    spec before = vocabulary
    vocabulary.relate(at, rule) catch problem { problems.push(problem) }
    proof all_stay_recorded(before, vocabulary, rules)
  }

  for tags in vocabulary.cycles() { problems.push(:cycle(tags)) }
  if not problems.is_empty() { fail BadRules { problems } }

  spec unsorted = vocabulary
  vocabulary.sort()
  vocabulary.index_names_with_signs()
  if not vocabulary.qualifiers.is_empty() {
    vocabulary.beginnings = Beginnings.of(vocabulary.senses.keys())
  }

  vocabulary.longest_key = vocabulary.senses.map((key, _) => key.size).max() else 0
  proof all_stay_recorded(unsorted, vocabulary, rules)
  vocabulary
}

pub fn Vocabulary.sense_of(self, key: Str) -> Sense { @senses.get(key) else :unknown }

pub fn Vocabulary.edges_from(self, tag: Str) -> [Edge] {
  edges = @edges.get(tag) else return []
  edges
}

fn Vocabulary.declare(edit self, at: Size, rule: Rule) fails Problem {
  claim if succeeds { @keeps(old self) }
  claim if succeeds and rule is :tag(_) { @records(rule) }
  claim every rules: List<Rule> {
    if succeeds and (old self).is_from(rules) and rules.has(rule) { @is_from(rules) }
  }

  :tag(tag) = rule else return
  if @sense_to_define(at, tag, :standard(tag)) != :standard(tag) { fail :clash(at, tag) }
}

fn Vocabulary.relate(edit self, at: Size, rule: Rule) fails Problem {
  claim if succeeds { @keeps(old self) }
  claim if succeeds and rule is not :tag(_) { @records(rule) }
  claim if succeeds { not repeats_a_member(rule) }
  claim every rules: List<Rule> {
    if succeeds and (old self).is_from(rules) and rules.has(rule) { @is_from(rules) }
  }

  match rule {
    :tag(_) => {}
    :synonym(name, tag) => @add_synonym(at, name, @standard_tag(at, tag))
    :meaning(name, world, tag) => {
      meaning = Meaning { tag: @standard_tag(at, tag), world: @standard_tag(at, world) }
      @add_meaning(at, name, meaning)
    }
    :broader(tag, broader) =>
      @add_edge(@standard_tag(at, tag), :broader, @standard_tag(at, broader))
    :pairing(tag, bond, members) =>
      @add_pairing(at, @standard_tag(at, tag), bond, @standard_tags(at, members))
    :qualifier(wording, side, kind) => @add_qualifier(at, wording, side, kind)
  }
}

fn Vocabulary.add_synonym(edit self, at: Size, name: Str, tag: Text) fails Problem {
  claim if succeeds { @keeps(old self) }
  claim if succeeds {
    @sense_of(key_of(name)) is :standard(found) | :synonym(found) and found == tag
  }

  claim every rules: List<Rule> {
    if succeeds and (old self).is_from(rules) and gives_synonym(rules, key_of(name), tag) {
      @is_from(rules)
    }
  }

  // A name that only differs from its tag in case, say, already means it.
  sense = @sense_to_define(at, name, :synonym(tag))
  if sense != :synonym(tag) and sense != :standard(tag) { fail :clash(at, name) }
}

fn Vocabulary.add_meaning(edit self, at: Size, name: Str, take meaning: Meaning) fails Problem {
  claim if succeeds { @keeps(old self) }
  claim if succeeds {
    has_meaning(@sense_of(key_of(name)), meaning.tag, meaning.world)
  }

  claim every rules: List<Rule> {
    if succeeds and (old self).is_from(rules) and gives_meaning(rules, key_of(name), meaning) {
      @is_from(rules)
    }
  }

  edit sense = @sense_to_define(at, name, :ambiguous(Frozen.of(List<Meaning>())))
  if edit sense is :ambiguous(meanings) {
    meanings.edit_value(all => all.push(meaning))
  } else {
    fail :clash(at, name)
  }
}

fn Vocabulary.add_pairing(edit self, at: Size, tag: Text, bond: Bond, members: [Text])
    fails Problem {
  claim if succeeds {
    @keeps(old self) and every member in members { @has_edge(tag, member) }
  }

  claim if succeeds { @pairings.declares(tag, bond, members) }
  claim if succeeds { members.size == 2 or are_different(members) }
  claim every rules: List<Rule> {
    if succeeds and (old self).is_from(rules) and gives_pairing(rules, tag, bond, members) {
      @is_from(rules)
    }
  }

  if members.size < 2 { fail :too_few_members(at) }
  if members.size > 2 and first_repeat(members) is some(name) { fail :repeated_member(at, name) }
  spec before = self
  if not @pairings.add(tag, bond, members) { fail :clash(at, tag) }
  prove every rules: List<Rule> {
    if before.is_from(rules) and gives_pairing(rules, tag, bond, members) { @is_from(rules) }
  }

  for member in members { @add_edge(tag, :member, member) }
}

fn Vocabulary.add_qualifier(edit self, at: Size, wording: Str, side: Side, kind: Kind)
    fails Problem {
  claim if succeeds {
    @keeps(old self) and @qualifiers.kind_of(side, key_of(wording)) == kind
  }

  claim every rules: List<Rule> {
    if succeeds
        and (old self).is_from(rules)
        and gives_qualifier(rules, side, key_of(wording), kind) {
      @is_from(rules)
    }
  }

  key = key_of(wording)
  if key.is_empty() { fail :blank(at) }
  if not @qualifiers.add(side, key, kind) { fail :clash(at, wording) }
}

fn Vocabulary.add_edge(edit self, from: Text, link: Link, to: Text) {
  claim @keeps(old self) and @has_edge(from, to)
  claim every rules: List<Rule> {
    if (old self).is_from(rules) and gives_edge(rules, from, link, to) { @is_from(rules) }
  }

  @edges.get_or_insert(from, []).push(Edge { link, to })
}

// Returns the sense that `name` has, after giving it `if_new` if it had none.
fn Vocabulary.sense_to_define(edit self, at: Size, name: Str, take if_new: Sense) -> edit Sense
    fails Problem {
  key = key_of(name)
  if key.is_empty() { fail :blank(at) }
  @senses.get_or_insert(key, if_new)
}

fn Vocabulary.standard_tag(self, at: Size, name: Str) -> Text fails Problem {
  :standard(tag) = @sense_of(key_of(name)) else fail :not_standard(at, name)
  tag
}

fn Vocabulary.standard_tags(self, at: Size, names: [Text]) -> List<Text> fails Problem {
  claim if succeeds {
    every name in names {
      @sense_of(key_of(name)) is :standard(tag) and result.has(tag)
    }
  }

  claim if succeeds { @are_spelled(names, result) }

  var tags = List<Text>()
  for name in names { tags.push(@standard_tag(at, name)) }

  tags
}

// Keeps the order of the rules from showing in any answer.
fn Vocabulary.sort(edit self) {
  claim @keeps(old self)
  claim every rules: List<Rule> {
    if (old self).is_from(rules) { @is_from(rules) }
  }

  for _, edit edges in @edges { sort_edges(edit edges) }

  for _, edit sense in @senses { sense.sort() }
}

fn sort_edges(edit edges: List<Edge>) {
  claim every edge in old edges { edges.has(edge) }
  claim every edge in edges { (old edges).has(edge) }

  edges.sort_by(edge => (edge.to[..], edge.link is :broader))
  edges.dedup()
}

fn Sense.sort(edit self) {
  claim is_kept(old self, self) and is_kept(self, old self)

  if edit self is :ambiguous(meanings) {
    meanings.edit_value(all => {
      all.sort_by(meaning => (meaning.tag[..], meaning.world[..]))
      all.dedup()
    })
  }
}

// Pairings' names are set apart, since "A/B/C" is three people and not the couple A/B with C.
fn Vocabulary.index_names_with_signs(edit self) {
  keys: List<Text> = @senses.filter_map((key, _) => if has_sign(key) { key } else { none })
  @compounds = Compounds.among(keys.filter(key => not @can_be_pairing(@sense_of(key))))
  @pairing_names = Compounds.among(keys.filter(key => @can_be_pairing(@sense_of(key))))
  @orders = Orders.among(keys)
}

pub fn Vocabulary.can_be_pairing(self, sense: Sense) -> Bool {
  match sense {
    :standard(tag) | :synonym(tag) => @pairings.has(tag)
    :ambiguous(meanings) => meanings.any(meaning => @pairings.has(meaning.tag))
    :unknown => false
  }
}

// Returns each group of tags that imply one another.
fn Vocabulary.cycles(self) -> List<List<Text>> {
  // A tag that no edge leaves can't be on a cycle.
  successors = @edges.map((_, edges) => edges.filter_map(edge => @edges.position(edge.to)))
  graph.Graph.of_lists(successors)
    .strongly_connected_components()
    .to_lists()
    .filter(members => members.size > 1)
    .map(members => members.map(at => copy @edges.key_at(at)).sorted())
    .sorted()
}
