// A call may copy a long tag for each place where its answer quotes it, but not for each meaning,
// world, pairing or broader tag that it considers on the way.

import tasks
import ../rules { Rule }
import ../storytags { exclude, resolve }
import ../vocabulary { Vocabulary }

const count = 1000

// Sam is someone else in each world, and is paired with Reader. Hero is the same in all of them.
fn crowded() -> Vocabulary {
  var rules: List<Rule> = [:tag("Reader"), :tag("The Hero"), :tag("Multiverse"), :tag("Gate")]
  rules.push(:meaning("Portal", "Gate", "Multiverse"))
  rules.push(:meaning("Portal", "Gate", "The Hero"))
  for at in 0..count {
    rules.extend([
      :tag("World {at}"),
      :tag("Sam {at}"),
      :tag("Couple {at}"),
      :broader("Sam {at}", "World {at}"),
      :broader("Multiverse", "World {at}"),
      :pairing("Couple {at}", :romantic, ["Sam {at}", "Reader"]),
      :meaning("Sam", "World {at}", "Sam {at}"),
      :meaning("Hero", "World {at}", "The Hero"),
    ])
  }

  Vocabulary.compile(rules)
}

test "a long tag takes little memory if the answer seldom quotes it" {
  set_time_limit(120s)
  vocabulary = crowded()

  // A copy for each of the worlds would be six times the limit.
  limits = tasks.Limits { memory: 32 << 20 }
  padding = " ".repeat(200_000)
  name = each("Sam", "Hero", "Portal")
  wording = each("{name}{padding}", "{name}{padding}/Reader", "{name} &{padding}OC")
  world = each("Nowhere", "World 7", "Multiverse", "Gate")
  expect tasks.isolated(limits: limits, () => resolve(vocabulary, [wording, world]).terms.size) > 0
  expect tasks.isolated(limits: limits, () => exclude(vocabulary, wording).terms.size) > 0
}

test "a long tag isn't copied for each thing that a name in it might mean" {
  set_time_limit(120s)
  var rules = List<Rule>()
  for at in 0..1000 {
    rules.extend([:tag("World {at}"), :tag("Sam {at}"), :meaning("Sam", "World {at}", "Sam {at}")])
  }

  vocabulary = Vocabulary.compile(rules)
  wording = "Sam/" + "x".repeat(200_000)
  limits = tasks.Limits { memory: 32 << 20 }
  expect tasks.isolated(limits: limits, () => resolve(vocabulary, [wording]).possible.size) == 1000
}
