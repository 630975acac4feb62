// Jumbles names, signs and qualifiers that overlap in awkward ways, and looks for any harm.

import random
import ../rules { Rule }
import ../storytags { Resolution, exclude, exclude_allowing_mentions, resolve }
import ../vocabulary { Vocabulary }
import ../wording { key_of }
import ./helpers/answers { hides }
import ./helpers/model { pick }

const scraps: List<Text> = [
  "A",
  "B",
  "Y",
  "N",
  "w",
  "who",
  "no",
  "big",
  "Jr.",
  "#",
  "-free",
  "/",
  "/",
  "/",
  "&",
  "&",
  " ",
  " ",
  " ",
  "(",
  ")",
  "o",
  "\u{200b}",
  "\u{301}",
  "\u{ff0f}",
  "A/B",
  "Y/N",
  "no ",
  "big ",
]

fn names() -> List<Rule> {
  tags: List<Text> = [
    "A", "B", "A/B", "Y/N", "N & B", "B/w", "no A", "big Y", "A Jr.", "B-free", "Y/", "A & B",
  ]

  pairings: List<Rule> = [
    :pairing("A/B", :romantic, ["A", "B"]),
    :pairing("A & B", :platonic, ["A", "B"]),
  ]
  tags.map(tag => Rule.tag(tag)) + pairings
}

const qualifiers: List<Rule> = [
  :qualifier("#", :before, :label),
  :qualifier("#", :after, :mention),
  :qualifier("(", :before, :label),
  :qualifier(")", :after, :label),
  :qualifier("w/", :before, :label),
  :qualifier("w/o", :before, :denial),
  :qualifier("no", :before, :denial),
  :qualifier("no big", :before, :mention),
  :qualifier("big", :before, :variant),
  :qualifier("Jr.", :after, :variant),
  :qualifier("& who", :after, :mention),
  :qualifier("/", :after, :label),
  :qualifier("-free", :after, :denial),
]

fn draw_wording(seed: Int) -> Text {
  var rng = random.new(u64(seed)), wording = ""
  for _ in 0..=rng.below(12) { wording.add(pick(edit rng, scraps)) }

  wording
}

const wording_count = 20_000

test "any jumble is hidden by its own wording, and its chains quote it as it was typed" {
  set_time_limit(120s)
  vocabulary = Vocabulary.compile(names() + qualifiers)
  for seed in 0..wording_count {
    wording = draw_wording(seed)
    resolution = resolve(vocabulary, [wording])
    expect hides(exclude(vocabulary, wording), resolution) == (key_of(wording) != "")
    for each in resolution.implied + resolution.mentioned {
      expect each.chain[0].from == wording
      expect each.chain.count(step => step.link is :qualifier) <= 1
      expect each.chain.all(
        step => step.link is not :part | :qualifier or step.from.contains(step.to)
      )
    }
  }
}

test "with mentions allowed, a jumble is hidden by its own wording and all that it might have" {
  set_time_limit(120s)
  vocabulary = Vocabulary.compile(names() + qualifiers)
  for seed in 0..wording_count {
    wording = draw_wording(seed)
    if key_of(wording) == "" { continue }
    resolution = resolve(vocabulary, [wording])
    for excluded in [wording] + resolution.implied.map(each => each.tag) + resolution.possible {
      allowing = exclude_allowing_mentions(vocabulary, excluded)
      expect hides(allowing, resolution)
      expect Set.of(exclude(vocabulary, excluded).terms).has_all(Set.of(allowing.terms))
    }
  }
}

fn gist(resolution: Resolution) -> List<List<Text>> {
  unknown = Set.of(resolution.unknown.map(each => key_of(each.name))).keys().sorted()
  [resolution.implied.map(each => each.tag), resolution.possible, unknown, resolution.terms]
}

test "a label at either end of any jumble changes nothing, for a story or a reader" {
  set_time_limit(120s)
  plain = Vocabulary.compile(names())
  labels: List<Rule> = [:qualifier("tw/cw:", :before, :label), :qualifier("!", :after, :label)]
  vocabulary = Vocabulary.compile(names() + labels)
  for seed in 0..wording_count {
    wording = "{["A", "Y", "who"][seed % 3]}{draw_wording(seed)}{["B", "N"][seed % 2]}"
    expected = resolve(plain, [wording])
    expect resolve(vocabulary, [wording]) == expected
    for labeled in ["tw/cw: {wording}", "{wording}!"] {
      expect gist(resolve(vocabulary, [labeled])) == gist(expected)
      expect exclude(vocabulary, labeled) == exclude(plain, wording)
    }
  }
}

test "any text at all can have qualifiers around it" (text: Text) {
  vocabulary = Vocabulary.compile(names() + qualifiers)
  wording = "big #{text}/A Jr./no {text})"
  story = resolve(vocabulary, [wording])
  expect hides(exclude(vocabulary, wording), story)
}
