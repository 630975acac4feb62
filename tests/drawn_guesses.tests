// Adds known names with signs to the model's archives, and types them in other orders and among
// other names. What such a tag might mean is worked out from the rules as they were written.

import random
import ../rules { Bond, Rule }
import ../storytags { Exclusion, exclude, resolve }
import ../terms { terms_for }
import ../vocabulary { Vocabulary }
import ./helpers/answers { hides }
import ./helpers/model { Case, Join, Tag, draw_case, pick }

const pieces: List<Text> = ["A", "B", "C", "A", "B", "C", "x", "s", "who", "what"]
const couples: List<Text> = ["P0", "P1", "P3", "P4", "P5"]

// `case` has the story's plain tags, and `known` the names with signs that its rules define. The
// story also has `typed`, as a whole tag or as a couple in a list.
data Trial { case: Case, known: List<Join>, typed: Join, is_in_list: Bool }

fn draw_rules_for(edit rng: random.Rng, name: Text) -> List<Rule> {
  match rng.below(4) {
    0 => [:tag(name), :broader(name, pick(edit rng, ["G", "H"]))]
    1 => [:synonym(name, pick(edit rng, ["D", "E", "F"]))]
    2 => [:synonym(name, pick(edit rng, couples))]
    else => [
      :meaning(name, "G", pick(edit rng, ["D", "E", "F"])),
      :meaning(name, "H", pick(edit rng, couples + ["D", "E", "F"])),
    ]
  }
}

fn draw_trial(seed: Int) -> Trial {
  var rng = random.new(u64(seed)), case = draw_case(seed), known = List<Join>()
  case.story.retain(tag => tag.groups.size == 1 and tag.groups[0].size == 1)
  for _ in 0..=rng.below(5) {
    var join = Join { bond: if rng.below(4) == 0 { :platonic } else { :romantic }, names: [] }
    for _ in 0..[2, 2, 3][rng.below(3)] { join.names.push(pick(edit rng, pieces)) }
    if known.has(join) { continue }
    case.rules.extend(draw_rules_for(edit rng, join.wording()))
    known.push(join)
  }

  var typed = known[rng.below(known.size)]
  if rng.below(2) == 0 { rng.shuffle(edit typed.names) }
  for _ in 0..[0, 0, 1, 1, 2][rng.below(5)] {
    typed.names.insert([0, typed.names.size][rng.below(2)], pick(edit rng, pieces + [""]))
  }

  if rng.below(8) == 0 { typed.bond = Bond.all[rng.below(2)] }
  Trial { case, known, is_in_list: typed.bond is :romantic and rng.below(3) == 0, typed }
}

fn Trial.wordings(self) -> List<Text> {
  @case.wordings() + [@typed.wording() + if @is_in_list { " & other" } else { "" }]
}

fn Trial.senses(self, name: Str) -> Set<Text> { @case.senses(name, none) }

fn Trial.members_of(self, tag: Str) -> List<Text>? {
  @case.rules
    .filter_map(rule => if rule is :pairing(it, _, members) and it == tag { members } else { none })
    .first()
}

data Run { from: Int, to: Int }

fn Run.is_in(self, other: Run) -> Bool { other.from <= @from and @to <= other.to }

fn part_of(join: Join, run: Run) -> Join { Join { ..join, names: join.names[run.from..run.to] } }

fn runs_of(join: Join) -> List<Run> {
  size = join.names.size
  List
    .filled_by(size, from => List.filled_by(size - from, at => Run { from, to: from + at + 1 }))
    .flat_map(runs => runs)
}

// Returns the longest runs that are one piece, or a known name that's never a pairing's.
fn Trial.kept_whole(self, join: Join) -> List<Run> {
  whole = runs_of(join).filter(run => {
    senses = @senses(part_of(join, run).wording())
    run.to == run.from + 1 or (senses.size > 0 and senses.all(tag => @members_of(tag) is none))
  })

  whole.filter(run => whole.count(other => run.is_in(other)) == 1)
}

fn Trial.cut(self, join: Join) -> Join {
  names = @kept_whole(join).map(run => part_of(join, run).wording())
  Join { ..join, names: names.filter(name => name != "") }
}

// Returns the tag as the model reads it, which is with no guesses.
fn Trial.as_tag(self) -> Tag {
  names: List<Text> = if @known.has(@typed) { [@typed.wording()] } else { @cut(@typed).names }
  Tag { groups: if @typed.bond is :romantic { [names] } else { names.map(name => [name]) } }
}

fn Trial.cut_everywhere(self) -> Join {
  Join { ..@typed, names: @typed.names.filter(name => name != "") }
}

fn Trial.by_another_order(self) -> List<Text> {
  if @known.has(@typed) { return [] }
  typed = @cut_everywhere()
  @known
    .filter(name => name.bond == typed.bond and name.names.sorted() == typed.names.sorted())
    .filter(name => name.names != typed.names)
    .flat_map(name => @senses(name.wording()).keys())
}

// A run that's inside a name that was kept whole is one of that name's parts, so it doesn't count.
fn Trial.by_a_short_name(self) -> List<Text> {
  if @known.has(@typed) { return [] }
  kept = @kept_whole(@typed)
  runs_of(@typed).filter(run => not kept.any(name => run.is_in(name))).flat_map(run => {
    name = part_of(@typed, run)
    spelled_out = Bond.all.flat_map(bond => {
      @case.pairings_of(Join { ..@cut(name), bond }, part => @senses(part))
    })

    @senses(name.wording())
      .keys()
      .filter(tag => @members_of(tag) is not none and not spelled_out.has(tag))
  })
}

fn Trial.by_an_overlap(self) -> List<Text> {
  if @known.has(@typed) or @kept_whole(@typed).all(run => run.to == run.from + 1) { return [] }
  @case.pairings_of(@cut_everywhere(), name => @senses(name))
}

fn Trial.reader_guesses(self) -> List<Text> { @by_another_order() + @by_an_overlap() }

fn Trial.story_guesses(self) -> List<Text> { @reader_guesses() + @by_a_short_name() }

const trial_count = 6000

test "what a tag might mean is possible and can be excluded, and changes nothing that's certain" {
  set_time_limit(120s)
  for seed in 0..trial_count {
    trial = draw_trial(seed)
    unguessed = Case { ..trial.case, story: trial.case.story + [trial.as_tag()] }
    (certain, open) = unguessed.model()
    possible = open.union(unguessed.reached(Set.of(trial.story_guesses()), 12))
    vocabulary = Vocabulary.compile(trial.case.rules)
    resolution = resolve(vocabulary, trial.wordings())
    expect resolution.implied.map(each => each.tag) == certain.keys().sorted()
    expect resolution.possible == possible.difference(certain).keys().sorted()
    for tag in possible { expect hides(exclude(vocabulary, tag), resolution) }

    expect resolve(Vocabulary.compile(trial.case.rules.reversed()), trial.wordings().reversed())
      == resolution
  }
}

test "a reader excludes just what their wording means or might mean" {
  set_time_limit(120s)
  for seed in 0..trial_count {
    trial = draw_trial(seed)
    var meant = trial.senses(trial.typed.wording())
    cut = trial.cut(trial.typed)
    if meant.is_empty() and cut.names.size >= 2 {
      meant.extend(trial.case.pairings_of(cut, name => trial.senses(name)))
    }

    meant.extend(trial.reader_guesses())
    exclusion = exclude(Vocabulary.compile(trial.case.rules), trial.typed.wording())
    expect exclusion.tags == meant.keys().sorted()
    expect meant.all(tag => exclusion.terms.has(tag))
  }
}

test "a variant changes no guess, and a mention hides the story for all that the name would" {
  set_time_limit(120s)
  qualifiers: List<Rule> = [
    :qualifier("Dark!", :before, :variant),
    :qualifier("Implied/Referenced", :before, :mention),
  ]
  for seed in 0..trial_count {
    trial = draw_trial(seed)

    // A qualifier has to leave a name.
    if trial.typed.names[0] == "" { continue }
    vocabulary = Vocabulary.compile(trial.case.rules + qualifiers)
    wording = trial.typed.wording()
    alone = resolve(vocabulary, [wording])
    varied = resolve(vocabulary, ["Dark!{wording}"])
    expect varied.implied.map(each => each.tag) == alone.implied.map(each => each.tag)
    expect varied.possible == alone.possible
    mentioned = resolve(vocabulary, ["Implied/Referenced {wording}"])
    expect mentioned.implied == []

    // A mention settles no name, so its pairing isn't filed under a name's meaning.
    needs_a_world = trial.as_tag().groups.any(names => {
      names.any(name => trial.case.senses(name, Set<Text>()) != trial.senses(name))
    })

    tags = alone.implied.map(each => each.tag) + alone.possible
    for subject in if needs_a_world { tags } else { alone.terms } {
      expect hides(Exclusion { tags: [], terms: terms_for([subject], [subject]) }, mentioned)
    }
  }
}

test "each kind of guess is drawn often" {
  set_time_limit(120s)
  trials = List.filled_by(trial_count, seed => draw_trial(seed))
  expect trials.count(trial => not trial.by_another_order().is_empty()) > 100
  expect trials.count(trial => not trial.by_a_short_name().is_empty()) > 100
  expect trials.count(trial => not trial.by_an_overlap().is_empty()) > 100
}
