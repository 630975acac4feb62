// Puts qualifiers on the names in the model's stories, and works out from the owner's rules what
// each story should give.

import random
import ../rules { Kind, Rule }
import ../storytags { exclude, exclude_allowing_mentions, resolve }
import ../vocabulary { Vocabulary }
import ./helpers/answers { hides }
import ./helpers/model { Case, Join, draw_case, pick, with_signs }

table before(kind: Kind) -> Str {
  :label   => "#"
  :variant => "Dark!"
  :mention => "Implied/Referenced "
  :denial  => "No "
}

table after(kind: Kind) -> Str {
  :label   => " & co"
  :variant => " (old/new)"
  :mention => " (mentioned)"
  :denial  => "-free"
}

fn qualifier_rules() -> List<Rule> {
  Kind.all.map(kind => Rule.qualifier(before(kind), :before, kind))
    + Kind.all.map(kind => Rule.qualifier(after(kind), :after, kind))
}

// One name in a tag. Those of one `group` are joined with "/", and the groups with "&".
data Word { name: Text, group: Int, before: List<Kind>, after: List<Kind> }
data Trial { case: Case, tags: List<List<Word>> }

fn draw_kinds(edit rng: random.Rng) -> List<Kind> {
  var kinds = List<Kind>()
  while rng.below(4) == 0 { kinds.push(Kind.all[rng.below(4)]) }

  kinds
}

fn draw_trial(seed: Int) -> Trial {
  case = draw_case(seed)
  var rng = random.new(u64(seed + 1)), tags = List<List<Word>>()
  for tag in case.story {
    var words = List<Word>()
    for group, names in tag.groups {
      for name in names {
        words.push(Word { name, group, before: draw_kinds(edit rng), after: draw_kinds(edit rng) })
      }
    }

    tags.push(words)
  }

  Trial { case, tags }
}

fn written(words: [Word], spell: fn(Word) -> Text) -> Text {
  words
    .chunks_by(word => word.group)
    .map(group => group.map(word => spell(word)).join("/"))
    .join(" & ")
}

fn Word.typed(self) -> Text {
  @before.map(kind => before(kind)).join("") + @name + @after.map(kind => after(kind)).join("")
}

fn Trial.wordings(self) -> List<Text> { @tags.map(words => written(words, word => word.typed())) }

// The model.

type Status = stated | mentioned | guessed | denied

// A single name is a join of one.
data Said { join: Join, status: Status }

fn reaches(kinds: [Kind]) -> Bool { kinds.has(:mention) or kinds.has(:denial) }

fn status_of(kinds: [Kind]) -> Status {
  if not kinds.has(:denial) {
    return if kinds.has(:mention) { :mentioned } else { :stated }
  }

  if kinds.count(kind => kind is not :label) == 1 { :denied } else { :guessed }
}

// A typed pairing, of the words from `first` to `last`.
data Run { first: Int, last: Int, join: Join }

fn runs_in(words: [Word]) -> List<Run> {
  var runs = List<Run>(), first = 0
  for group in words.chunks_by(word => word.group) {
    join = Join { bond: :romantic, names: group.map(word => word.name) }
    runs.push(Run { first, last: first + group.size - 1, join })
    first += group.size
  }

  join = Join { bond: :platonic, names: runs.map(run => run.join.wording()) }
  (runs + [Run { first: 0, last: words.size - 1, join }]).filter(run => run.join.names.size > 1)
}

fn Run.ends(self, words: [Word]) -> List<Kind> { words[@first].before + words[@last].after }

// Returns a word's qualifiers, with those of a pairing that covers it. Two plain denials agree.
fn Word.under(self, cover: [Kind]) -> List<Kind> {
  own = @before + @after
  if status_of(own) is :denied and status_of(cover) is :denied { own } else { own + cover }
}

fn Trial.said_in(self, words: [Word]) -> List<Said> {
  covers = runs_in(words).filter(run => {
    reaches(run.ends(words))
      and @case.pairings_of(run.join, name => @case.senses(name, none)).size > 0
  })

  names = List.filled_by(words.size, at => {
    kinds = words[at].under(
      covers.filter(run => run.first <= at <= run.last).flat_map(run => run.ends(words))
    )
    is_beyond = words[..at].any(word => reaches(word.before))
      or words[at + 1..].any(word => reaches(word.after))
    status: Status = if is_beyond and not reaches(kinds) { :guessed } else { status_of(kinds) }
    Said { join: Join { bond: :romantic, names: [words[at].name] }, status }
  })

  names + runs_in(words).map(run => {
    ends = run.ends(words)
    is_unsure = match status_of(ends) {
      :stated => names[run.first..run.last + 1].any(name => name.status is not :stated)
      :denied => words[run.first..run.last + 1].any(word => status_of(word.under(ends)) is :guessed)
      else => false
    }

    Said { join: run.join, status: if is_unsure { :guessed } else { status_of(ends) } }
  })
}

fn Trial.said(self) -> List<Said> { @tags.flat_map(words => @said_in(words)) }

fn Case.tags_of(self, join: Join, senses: fn(Str) -> Set<Text>) -> List<Text> {
  if join.names is [name] { senses(name).keys() } else { @pairings_of(join, senses) }
}

fn Case.implied_by(self, tags: [Text]) -> Set<Text> { @reached(Set.of(tags), 12) }

fn Case.grown(self, joins: [Join], senses: fn(Str, Set<Text>) -> Set<Text>) -> Set<Text> {
  var tags = Set<Text>()
  loop {
    more = @implied_by(joins.flat_map(join => @tags_of(join, name => senses(name, tags))))
    if more == tags { return tags }
    tags = more
  }
}

data Worlds { suggested: Set<Text>, certain: Set<Text> }

fn Case.settled(self, name: Str, worlds: Worlds) -> Set<Text> {
  if @senses(name, worlds.suggested).size == 1 { @senses(name, worlds.certain) } else { Set() }
}

fn Case.remaining(self, name: Str, worlds: Worlds) -> Set<Text> {
  if @senses(name, worlds.certain).is_empty() {
    @senses(name, none)
  } else {
    @senses(name, worlds.suggested)
  }
}

data Expected {
  implied: Set<Text>,
  possible: Set<Text>,
  mentioned: Set<Text>,
  ambiguous: Set<Text>,
}

fn having(said: [Said], status: Status) -> List<Join> {
  said.filter(each => each.status == status).map(each => each.join)
}

fn Trial.model(self) -> Expected {
  (case, said) = (@case, @said())
  (stated, mentions) = (having(said, :stated), having(said, :mentioned))
  suggested = case.grown(stated, (name, found) => case.senses(name, found))
  implied =
    case.grown(stated, (name, found) => case.settled(name, Worlds { suggested, certain: found }))
  worlds = Worlds { suggested, certain: implied }

  var maybe =
    having(said, :guessed).flat_map(join => case.tags_of(join, name => case.senses(name, none)))
  var touched = List<Text>(), ambiguous = Set<Text>()
  for join in stated + mentions {
    sure = case.tags_of(join, name => case.settled(name, worlds))
    left = case.tags_of(join, name => case.remaining(name, worlds))
    if sure.is_empty() { maybe.extend(left) } else { touched.extend(sure) }
    if sure.is_empty() and not left.is_empty() and join.names is [name] { ambiguous.add(name) }
  }

  possible = case.implied_by(maybe).difference(implied)
  mentioned = case.implied_by(touched).difference(implied).difference(possible)
  Expected { implied, possible, mentioned, ambiguous }
}

const trial_count = 4000

test "qualified stories agree with the model, and are hidden for just the tags that are listed" {
  set_time_limit(120s)
  for seed in 0..trial_count {
    trial = draw_trial(seed)
    vocabulary = Vocabulary.compile(trial.case.rules + qualifier_rules())
    resolution = resolve(vocabulary, trial.wordings())
    Expected { implied, possible, mentioned, ambiguous } = trial.model()
    expect resolution.implied.map(each => each.tag) == implied.keys().sorted()
    expect resolution.possible == possible.keys().sorted()
    expect resolution.mentioned.map(each => each.tag) == mentioned.keys().sorted()
    expect Set.of(resolution.ambiguous.map(each => each.name)) == ambiguous
    for rule in trial.case.rules {
      :tag(tag) = rule else continue
      expect hides(exclude(vocabulary, "#{tag}"), resolution)
        == (implied.has(tag) or possible.has(tag) or mentioned.has(tag))
      allowing = exclude_allowing_mentions(vocabulary, "#{tag}")
      expect hides(allowing, resolution) == (implied.has(tag) or possible.has(tag))
    }
  }
}

test "an unknown name or its pairing hides a story, but for denials and allowed mentions" {
  set_time_limit(120s)
  for seed in 0..trial_count {
    trial = draw_trial(seed)
    vocabulary = Vocabulary.compile(qualifier_rules())
    resolution = resolve(vocabulary, trial.wordings())
    said = Trial { ..trial, case: Case { rules: [], story: [] } }.said()
    for each in said {
      same = said.filter(
        other => other.join.bond == each.join.bond
          and other.join.names.sorted() == each.join.names.sorted()
      )
      expect hides(exclude(vocabulary, each.join.wording()), resolution)
        == same.any(other => other.status is not :denied)
      allowing = exclude_allowing_mentions(vocabulary, each.join.wording())
      expect hides(allowing, resolution) == same.any(other => other.status is :stated | :guessed)
    }

    expected = trial.tags.flat_map(
      words => words.map(word => (written(words, each => each.typed()), word.name))
    )
    expect resolution.unknown.map(each => (each.wording, each.name))
      == Set.of(expected).keys().sorted()
  }
}

test "allowing mentions reads a wording as usual, and changes nothing if it has more than labels" {
  set_time_limit(120s)
  for seed in 0..trial_count {
    trial = draw_trial(seed)
    vocabulary = Vocabulary.compile(trial.case.rules + qualifier_rules())
    for words in trial.tags {
      wording = written(words, word => word.typed())
      ordinary = exclude(vocabulary, wording)
      allowing = exclude_allowing_mentions(vocabulary, wording)
      expect allowing.tags == ordinary.tags
      expect (allowing == ordinary)
        == words.any(word => (word.before + word.after).any(kind => kind is not :label))
    }
  }
}

test "a qualified name with signs in it does just what a plain name would" {
  set_time_limit(120s)
  for seed in 0..trial_count {
    trial = draw_trial(seed)
    vocabulary = Vocabulary.compile(trial.case.with_signs(seed).rules + qualifier_rules())
    wordings = trial.tags.map(words => {
      written(words, word => Word { ..word, name: with_signs(word.name, seed) }.typed())
    })

    resolution = resolve(vocabulary, wordings)
    Expected { implied, possible, mentioned, .. } = trial.model()
    expect [
      resolution.implied.map(each => each.tag),
      resolution.possible,
      resolution.mentioned.map(each => each.tag),
    ] == [implied, possible, mentioned].map(tags => tags.map(tag => with_signs(tag, seed)).sorted())
    for tag in mentioned {
      allowing = exclude_allowing_mentions(vocabulary, with_signs(tag, seed))
      expect not hides(allowing, resolution)
    }
  }
}

test "a tag that just denies a name changes nothing, but for a reader who excludes that denial" {
  set_time_limit(120s)
  var rng = random.new(1)
  for seed in 0..trial_count {
    trial = draw_trial(seed)
    vocabulary = Vocabulary.compile(trial.case.rules + qualifier_rules())
    name = pick(edit rng, ["a", "b", "h", "s", "x", "y", "p0", "p4", "who"])
    denial = pick(edit rng, ["no {name}", "{name}-free"])
    without = resolve(vocabulary, trial.wordings())
    var with_it = resolve(vocabulary, trial.wordings() + ["#{denial} "])
    with_it.unknown.retain(each => each.wording != "#{denial} ")
    with_it.terms.retain(term => term != denial or without.terms.has(term))
    expect with_it == without
  }
}
