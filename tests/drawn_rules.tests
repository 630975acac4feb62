// Checks which rules compile, against the list of refusals in NOTES.md.

import random
import ../rules { Bond, Kind, Rule, Side }
import ../storytags { resolve }
import ../vocabulary { Vocabulary }

const declared: List<Text> = ["A", "B", "C", "D"]
const others: List<Text> = ["a", "x", "X", "y", " "]

// Most names suit their place in a rule, so that many lists have just one mistake, or none.
fn draw_name(edit rng: random.Rng, suitable: [Text]) -> Text {
  names = if rng.below(12) == 0 { declared + others } else { copy suitable }
  names[rng.below(names.size)]
}

fn draw_rule(edit rng: random.Rng) -> Rule {
  tag = draw_name(edit rng, declared)
  name = draw_name(edit rng, others[..4])
  match rng.below(6) {
    0 => :tag(tag)
    1 => :synonym(name, tag)
    2 => :meaning(name, draw_name(edit rng, declared), tag)
    3 => :broader(tag, draw_name(edit rng, declared))
    else => {
      var members = List<Text>()
      for _ in 0..[0, 1, 2, 2, 2, 2, 2, 3][rng.below(8)] {
        members.push(draw_name(edit rng, ["a", "A", "B"]))
      }

      :pairing(draw_name(edit rng, declared[1..]), Bond.all[rng.below(2)], members)
    }
  }
}

fn key(name: Str) -> Text { name.trim().lower_ascii() }

// Returns the name that the rule defines, and what it says that the name is.
fn definition(rule: Rule) -> (Text, Text)? {
  match rule {
    :tag(name) => (key(name), key(name))
    :synonym(name, tag) => (key(name), key(tag))
    :meaning(name, _, _) => (key(name), "ambiguous")
    else => none
  }
}

fn references(rule: Rule) -> List<Text> {
  match rule {
    :tag(_) | :qualifier(_, _, _) => []
    :synonym(_, tag) => [key(tag)]
    :meaning(_, first, second) | :broader(first, second) => [key(first), key(second)]
    :pairing(tag, _, members) => [key(tag)] + members.map(member => key(member))
  }
}

fn is_wrong_alone(rules: [Rule], rule: Rule) -> Bool {
  (definition(rule) is some((name, _)) and name == "")
    or (rule is :qualifier(wording, _, _) and key(wording) == "")
    or (rule is :pairing(_, _, members) and members.size < 2)
    or (rule is :pairing(_, _, members)
      and members.size >= 3
      and Set.of(references(rule)[1..]).size < members.size)
    or references(rule).any(name => not rules.any(other => other is :tag(tag) and key(tag) == name))
}

fn disagree(first: Rule, second: Rule) -> Bool {
  if first is :tag(one) and second is :tag(other) { return key(one) == key(other) and one != other }
  if first is :qualifier(one, side, kind) and second is :qualifier(other, other_side, other_kind) {
    return key(one) == key(other) and side == other_side and kind != other_kind
  }

  if first is :pairing(tag, bond, _) and second is :pairing(other_tag, other_bond, _) {
    has_same_members = Set.of(references(first)[1..]) == Set.of(references(second)[1..])
    return (key(tag) == key(other_tag)) != (bond == other_bond and has_same_members)
  }

  definition(first) is some(one)
    and definition(second) is some(other)
    and one.0 == other.0
    and one.1 != other.1
}

fn has_cycle(rules: [Rule]) -> Bool {
  var implies = Set<(Text, Text)>()
  for rule in rules.filter(rule => rule is :broader(_, _) | :pairing(_, _, _)) {
    tags = references(rule)
    for to in tags[1..] { implies.add((tags[0], to)) }
  }

  for _ in rules {
    pairs = implies.keys()
    for (from, middle) in pairs {
      implies.extend(pairs.filter(pair => pair.0 == middle).map(pair => (from, pair.1)))
    }
  }

  implies.any(((from, to)) => from != to and implies.has((to, from)))
}

fn compiles(rules: [Rule]) -> Bool {
  _ = Vocabulary.compile(rules) catch _ { return false }
  true
}

test "rules compile exactly when nothing is wrong with them, in any order" {
  set_time_limit(120s)
  var accepted_count = 0
  for seed in u64(0)..10_000 {
    var rng = random.new(seed), rules = declared.map(tag => Rule.tag(tag))
    for _ in 0..=rng.below(5) { rules.push(draw_rule(edit rng)) }

    for _ in 0..rng.below(3) {
      wording = draw_name(edit rng, others[..4])
      rules.push(:qualifier(wording, Side.all[rng.below(2)], Kind.all[rng.below(4)]))
    }

    rng.shuffle(edit rules)
    is_bad = has_cycle(rules)
      or rules.any(rule => is_wrong_alone(rules, rule) or rules.any(other => disagree(rule, other)))
    expect compiles(rules) == not is_bad
    if not is_bad { accepted_count += 1 }
  }

  expect 2000 < accepted_count < 8000
}

fn draw_names(edit rng: random.Rng) -> List<Text> {
  var names = List<Text>()
  for _ in 0..2 + rng.below(3) { names.push(["A", "a", "B", "C", "D"][rng.below(5)]) }

  names
}

test "no story is given a pairing that lists more members than the names that it joins" {
  set_time_limit(120s)
  var given_count = 0
  for seed in u64(0)..10_000 {
    var rng = random.new(seed)
    (members, typed) = (draw_names(edit rng), draw_names(edit rng))
    rules = declared.map(tag => Rule.tag(tag))
      + [Rule.tag("Group"), Rule.pairing("Group", :romantic, members)]
    vocabulary = Vocabulary.compile(rules) catch _ { continue }
    story = resolve(vocabulary, [typed.join("/")])
    if story.implied.any(each => each.tag == "Group") {
      expect typed.size >= members.size
      given_count += 1
    }
  }

  expect given_count > 100
}
