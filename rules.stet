// What volunteers write, and what can be wrong with it.

// Writers join a romantic pairing's names with "/", and a platonic one's with "&".
pub type Bond = romantic | platonic

// Which side of a name a qualifier goes on.
pub type Side = before | after

// What a qualifier says about its name.
pub type Kind =
  // Nothing, as with "tw:". A reader's labels are ignored.
  | label
  // The story has some form of it, as with "Dark!".
  | variant
  // The story only touches on it, as with "Implied/Referenced".
  | mention
  // The story doesn't have it, as with "No".
  | denial

// One decision by a volunteer. Rules can come in any order, and can be repeated.
pub type Rule =
  // Declares a standard tag, in the spelling that answers will use.
  | tag(Text)
  // `name` is another way to write the standard tag `tag`.
  | synonym(name: Text, tag: Text)
  // Any story with the standard tag `tag` also has the standard tag `broader`.
  | broader(tag: Text, broader: Text)
  // The standard tag `tag` pairs the standard tags `members`, and implies each of them.
  | pairing(tag: Text, bond: Bond, members: List<Text>)
  // `name` is ambiguous, and can mean the standard tag `tag` in a story that has the standard tag
  // `world`. Write one of these for each of its meanings.
  | meaning(name: Text, world: Text, tag: Text)
  // Writers put `wording` before or after any name.
  | qualifier(wording: Text, side: Side, kind: Kind)

// A mistake in the rules. `rule` is a position in the list that was compiled, counting from 0.
pub type Problem =
  // The rule has a name with nothing visible in it.
  | blank(rule: Size)
  // The rule needs a standard tag, and no rule declares `name` as one.
  | not_standard(rule: Size, name: Text)
  // Another rule gives `name` a different spelling, sense, members or kind, or gives its members
  // to another pairing.
  | clash(rule: Size, name: Text)
  // The pairing lists fewer than two members.
  | too_few_members(rule: Size)
  // Each of these tags implies all the others, so some rule is the wrong way round.
  | cycle(tags: List<Text>)
  // The pairing lists three or more members, and `name` more than once. Nobody can tell whether
  // that's one person or two.
  | repeated_member(rule: Size, name: Text)

Problem is Shown {
  fn text(self) -> Text {
    match self {
      :blank(rule) => "rule {rule} has a blank name"
      :not_standard(rule, name) => "rule {rule}: \"{name}\" isn't a standard tag"
      :clash(rule, name) => "rule {rule}: another rule says something else about \"{name}\""
      :too_few_members(rule) => "rule {rule}: a pairing needs at least two members"
      :cycle(tags) => "these tags imply each other: {tags.join(", ")}"
      :repeated_member(rule, name) => "rule {rule}: a pairing of three or more can't repeat \"{name}\", who may be one person or two"
    }
  }
}

// The rules weren't compiled, because of these problems.
pub data BadRules { problems: List<Problem> }

BadRules is Shown {
  fn text(self) -> Text { @problems.map(problem => "{problem}").join("\n") }
}
