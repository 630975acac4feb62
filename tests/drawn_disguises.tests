// Draws known names that have qualifiers' words in them, and types them under further qualifiers.
// Each story is built from a name, so what it should give is known without reading it.

import random
import ../rules { Bond, Kind, Rule, Side }
import ../storytags { exclude, exclude_allowing_mentions, resolve }
import ../vocabulary { Vocabulary }
import ./helpers/answers { hides }
import ./helpers/model { Join, pick }

data Word { text: Text, side: Side, kind: Kind }

const words: List<Word> = [
  Word { text: "tw: ", side: :before, kind: :label },
  Word { text: "w/", side: :before, kind: :label },
  Word { text: " & co", side: :after, kind: :label },
  Word { text: "past ", side: :before, kind: :variant },
  Word { text: "Dark!", side: :before, kind: :variant },
  Word { text: " Jr.", side: :after, kind: :variant },
  Word { text: "Implied/Referenced ", side: :before, kind: :mention },
  Word { text: " (mentioned)", side: :after, kind: :mention },
  Word { text: "No ", side: :before, kind: :denial },
  Word { text: "Non-", side: :before, kind: :denial },
  Word { text: "-free", side: :after, kind: :denial },
]

const affirming: List<Kind> = [:label, :variant, :mention]

fn Word.on(self, name: Str) -> Text {
  if @side is :before { "{@text}{name}" } else { "{name}{@text}" }
}

fn Word.rule(self) -> Rule { :qualifier(@text, @side, @kind) }

// Puts up to two qualifiers of these kinds on a name.
fn dressed(edit rng: random.Rng, name: Text, kinds: [Kind]) -> Text {
  suitable = words.filter(word => kinds.has(word.kind))
  var text = name
  for _ in 0..rng.below(3) { text = suitable[rng.below(suitable.size)].on(text) }

  text
}

fn Join.dressed(self, edit rng: random.Rng, kinds: [Kind]) -> Join {
  var names = List<Text>()
  for name in @names { names.push(dressed(edit rng, name, kinds)) }

  Join { ..self, names }
}

fn Join.rotated(self) -> Join { Join { ..self, names: @names[1..] + @names[..1] } }

fn draw_name(edit rng: random.Rng) -> Join {
  letters: List<Text> = ["A", "B", "C"]
  Join { bond: Bond.all[rng.below(2)], names: letters[..2 + rng.below(2)] }.dressed(
    edit rng,
    Kind.all,
  )
}

// Makes tags of some of the names.
fn draw_tags(edit rng: random.Rng, names: [Text]) -> List<Rule> {
  var tags = List<Rule>()
  for _ in 0..rng.below(3) { tags.push(:tag(pick(edit rng, names))) }

  tags
}

fn compiled(rules: [Rule]) -> Vocabulary {
  cast: List<Rule> = [
    :tag("Theme"),
    :tag("Harry"),
    :tag("Draco"),
    :tag("Couple"),
    :pairing("Couple", :romantic, ["Harry", "Draco"]),
    :qualifier("Without", :before, :denial),  // No drawn name has this one.
  ]
  Vocabulary.compile(cast + words.map(word => word.rule()) + rules)
}

type Status = implied | possible | mentioned | absent

// Returns the list that a story has the tag in, and checks that it's hidden accordingly.
fn status_of(vocabulary: Vocabulary, tag: Str, wording: Text) -> Status {
  story = resolve(vocabulary, [wording])
  status: Status = if story.implied.any(each => each.tag == tag) {
    :implied
  } else if story.possible.has(tag) {
    :possible
  } else if story.mentioned.any(each => each.tag == tag) {
    :mentioned
  } else {
    :absent
  }

  expect hides(exclude(vocabulary, tag), story) == (status != :absent)
  expect hides(exclude_allowing_mentions(vocabulary, tag), story)
    == (status is :implied | :possible)
  status
}

const trial_count = 3000

test "any known name in another order is possible, unless it's denied or a part is missing" {
  set_time_limit(120s)
  for seed in 0..trial_count {
    var rng = random.new(u64(seed))
    name = draw_name(edit rng)
    typed = name.rotated().dressed(edit rng, affirming)
    others = draw_tags(edit rng, name.names + typed.names)
    vocabulary = compiled(others + [:synonym(name.wording(), "Theme")])
    expect status_of(vocabulary, "Theme", typed.wording()) == :possible
    expect status_of(vocabulary, "Theme", typed.wording().replace("A", "X")) == :absent
    labeled = name.rotated().dressed(edit rng, [:label])
    expect status_of(vocabulary, "Theme", "Without {labeled.wording()}") == :absent
  }
}

test "any pairing's short name is possible in a longer tag, but not in another order" {
  set_time_limit(120s)
  for seed in 0..trial_count {
    var rng = random.new(u64(seed))
    name = draw_name(edit rng)
    var typed = copy name
    typed.names.insert([0, name.names.size][rng.below(2)], "X")
    typed = typed.dressed(edit rng, affirming)
    others = draw_tags(edit rng, name.names + typed.names)
    vocabulary = compiled(others + [:synonym(name.wording(), "Couple")])
    expect status_of(vocabulary, "Couple", typed.wording()) == :possible
    reversed = Join { ..typed, names: typed.names.reversed() }
    expect status_of(vocabulary, "Couple", reversed.wording()) == :absent
  }
}

// Returns some ways to write a name, from the barest to the one that's typed.
fn draw_layers(edit rng: random.Rng, name: Text) -> List<Text> {
  inner = dressed(edit rng, name, [:label, :variant])
  [name, inner, dressed(edit rng, inner, [:label, :variant])]
}

test "making tags of qualified names loses no pairing of the names inside, and implies none" {
  set_time_limit(120s)
  for seed in 0..trial_count {
    var rng = random.new(u64(seed)), cast: List<Text> = ["Harry", "Draco", "who"]
    cast.truncate(2 + rng.below(2))
    bond = Bond.all[rng.below(2)]
    var typed = Join { bond, names: [] }, meant = Join { bond, names: [] }, rules = List<Rule>()
    var is_bare = true
    for name in cast {
      layers = draw_layers(edit rng, name)
      known = layers.filter(_ => rng.below(2) == 0)
      is_bare = is_bare and known.all(tag => tag == name)
      rules.extend(known.map(tag => Rule.tag(tag)))
      typed.names.push(layers[2])
      meant.names.push(pick(edit rng, known + [name]))
    }

    is_declared = rng.below(2) == 0 and meant.names.all(name => rules.has(:tag(name)))
    if is_declared and meant.names != ["Harry", "Draco"] {
      rules.extend([:tag("Meant"), :pairing("Meant", bond, meant.names)])
    }

    vocabulary = compiled(rules)
    wording = typed.rotated().wording()
    story = resolve(vocabulary, [wording])
    exclusion = exclude_allowing_mentions(vocabulary, meant.wording())
    expect hides(exclusion, story)

    couple: Status = if is_bare { :implied } else { :possible }
    expect status_of(vocabulary, "Couple", wording)
      == if bond is :romantic and cast.size == 2 { couple } else { :absent }
  }
}

test "any known name with qualifiers in its middle is possible, whatever names are around it" {
  set_time_limit(120s)
  for seed in 0..trial_count {
    var rng = random.new(u64(seed))
    name = draw_name(edit rng)
    var typed = name.dressed(edit rng, affirming)
    typed.names[1] = "{pick(edit rng, ["tw: ", "Dark!", "Implied/Referenced "])}{typed.names[1]}"
    last = typed.names[typed.names.size - 1]
    overlapping = [
      Join { ..name, names: ["X", name.names[0]] }.wording(),
      Join { ..name, names: [name.names[name.names.size - 1], "Y"] }.wording(),
      Join { ..name, names: [last, "Y"] }.wording(),
    ]
    others = draw_tags(edit rng, name.names + typed.names + overlapping)
    vocabulary = compiled(others + [:synonym(name.wording(), "Theme")])
    longer = Join { ..typed, names: ["X"] + typed.names + ["Y"] }
    expect status_of(vocabulary, "Theme", longer.wording()) == :possible
    expect status_of(vocabulary, "Theme", longer.wording().replace("B", "Z")) == :absent
  }
}

test "any known name that a qualifier's sign would cut counts as if that weren't declared" {
  set_time_limit(120s)
  for seed in 0..trial_count {
    var rng = random.new(u64(seed))
    sign = pick(edit rng, ["/", " & "])
    side = Side.all[rng.below(2)]
    text: Text = if side is :before { "Very{sign}Quite " } else { " Very{sign}Quite" }
    cutter = Word { text, side, kind: Kind.all[rng.below(4)] }
    rest = pick(edit rng, ["Harry", "who", "Y/N"])
    name: Text = if side is :before { "Quite {rest}" } else { "{rest} Very" }
    var typed = Join { bond: Bond.all[rng.below(2)], names: [cutter.on(rest)] }
    for _ in 0..rng.below(3) {
      other = pick(edit rng, ["Draco", "X", cutter.on("X")])
      typed.names.insert([0, typed.names.size][rng.below(2)], other)
    }

    wording = typed.dressed(edit rng, Kind.all).wording()
    named: List<Rule> = [
      :tag(name),
      :broader(name, "Theme"),
      :tag("Pair"),
      :pairing("Pair", typed.bond, [name, "Draco"]),
    ]
    vocabulary = compiled(named + [cutter.rule()])
    (undeclared, unnamed) = (compiled(named), compiled([cutter.rule()]))
    for tag in [name, "Theme", "Pair"] {
      expect status_of(vocabulary, tag, wording) == status_of(undeclared, tag, wording)
    }

    // What the qualifier leaves still counts too.
    if rest == "Harry" {
      expect status_of(vocabulary, "Harry", wording) == status_of(unnamed, "Harry", wording)
    }
  }
}
