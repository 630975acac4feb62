# Story Tag Synonyms
A library for a fan fiction site in Rust. It compiles volunteers' synonyms, broader tags, pairings,
qualifiers and names that depend on the fictional world. Then it says which standard tags a story's
freely typed tags imply or mention, by what chain, and what's still ambiguous. The site keeps the
stories and the index.

## Try it
Build the crate, and run the demo in hosts/rust, which is a tiny site with five stories.
```sh
stet build --lib rust storytags.stet -o dist/rust   # To ship it, write `release` for `build`.
cd hosts/rust
cargo run -q -- explain Batman robin mcd "fluff (mentioned)" "i'm so sorry"
cargo run -q -- without "Robin Buckley"
```
```
Batman: "Batman" is Batman
Death: "mcd" means Major Character Death > implies Death
Dick Grayson: "robin" in Batman means Dick Grayson
Major Character Death: "mcd" means Major Character Death
mentions Fluff: "fluff (mentioned)" qualifies fluff > is Fluff
unknown: "i'm so sorry"
The Last Patrol [batman, Robin, mcd, i'm so sorry]
Night Off [Batman, Robin, Fluff]
```
`--allow-mentions` before an excluded tag shows the stories that only mention that one tag.
```console
$ cargo run -q -- without Death Fluff
Gotham, Indiana [Batman, Stranger Things, Robin]
$ cargo run -q -- without --allow-mentions Death Fluff
Gotham, Indiana [Batman, Stranger Things, Robin]
The Empty Chair [Robin Buckley, MCD (mentioned), i'm so sorry]
```

## Use it
Add `stet_storytags = { path = "dist/rust" }` to your dependencies.
```rust
use stet_storytags::{exclude, exclude_allowing_mentions, resolve, Kind, Rule, Side, Vocabulary};

fn main() -> Result<(), Box<dyn std::error::Error>> {
    let vocabulary = Vocabulary::compile(&[
        Rule::Tag("Death".into()),
        Rule::Tag("Major Character Death".into()),
        Rule::Synonym { name: "MCD".into(), tag: "Major Character Death".into() },
        Rule::Broader { tag: "Major Character Death".into(), broader: "Death".into() },
        Rule::Qualifier { wording: "(mentioned)".into(), side: Side::After, kind: Kind::Mention },
    ])?;

    // When a story is saved, file it in your index under each of its terms.
    let story = resolve(&vocabulary, &["mcd (mentioned)".into()])?;

    // When a reader excludes a tag, hide the stories that are filed under any of its terms.
    let exclusion = exclude(&vocabulary, "death")?;
    assert!(exclusion.terms.iter().any(|term| story.terms.contains(term)));

    // If they allow mentions of that tag, do the same with these terms.
    let exclusion = exclude_allowing_mentions(&vocabulary, "death")?;
    assert!(!exclusion.terms.iter().any(|term| story.terms.contains(term)));
    Ok(())
}
```

| Rule | Says |
|-|-|
| `Tag` | This is a standard tag. Other rules refer only to standard tags, apart from the `name` that they define. |
| `Synonym` | "MCD" is another name for Major Character Death. |
| `Broader` | Major Character Death implies Death. |
| `Pairing` | This tag pairs these characters and implies each. Writers can type it in any order and by any of their names, with "/" if it's romantic and "&" if it's platonic. |
| `Meaning` | "Robin" means Dick Grayson in a story that has the tag Batman. |
| `Qualifier` | Writers put "tw:" before any name, and it's a label. |

`compile` refuses bad rules with a list of their problems. `resolve` returns the `implied` tags with
their chains, the tags that are only `possible`, those that are only `mentioned` with their chains,
the `ambiguous` and `unknown` names, and the index `terms`. Threads can share a `Vocabulary`.
NOTES.md has the finer rules.

- **When the rules change, resolve every story again** before you use the new vocabulary for
  exclusions, as `Archive::set_vocabulary` does in the demo.
- **Volunteers: a plain tag such as "Steve/OC" needs a rule to Steve.** A known name doesn't count
  as its parts, so without a `Broader` or `Pairing` rule that tag gets past an exclusion of Steve.
- **Volunteers: only a couple can repeat a member,** as OC and OC do. Nobody can tell whether a
  repeated name is one person or two, so a pairing of Steve, OC and OC is refused. Make
  "Steve/OC/OC" a plain tag instead, with `Broader` rules to Steve and OC.
- **The library sets no limits,** so limit a tag's length on your site. An answer quotes the whole
  tag for each name in it, so its size can grow with the square of that length. A pairing with eight
  resolved names has 256 terms, each as long as the pairing. One with eight names such as
  "Dark!Harry" that are tags themselves has 256 guesses, each with terms of its own.
- A million rules compile in about 2 seconds. A story of 20 tags then takes about a millisecond,
  even with names that have 1,000 meanings each, if it's in one of their worlds. If it's in none, a
  couple of two such names takes 10 to 50 ms, and 500 of those couples take 4 seconds. So limit the
  number of tags too. A tag with 100,000 qualifiers takes one to three seconds.

## Allowing mentions
A reader chooses `exclude` or `exclude_allowing_mentions` for each tag. Both read the wording in the
same way, report the same `tags`, and use the same index.

| The story's tags | Excluding Death | With mentions allowed |
|-|-|-|
| "MCD", "tw: MCD" or "past MCD" | hides it | hides it |
| "MCD (mentioned)" | hides it | shows it |
| both "MCD (mentioned)" and "Suicide" | hides it | hides it |
| "MCD & Angst (mentioned)", where MCD is `possible` | hides it | hides it |
| "No MCD" | shows it | shows it |

- That goes for pairings too, declared or not, and for unknown names, as in "spiders (mentioned)".
- **A `possible` tag always hides its story,** even if it comes from a mention. So excluding Dick
  Grayson still hides "Robin (mentioned)", unless the story's other tags say which Robin it is.
- If the reader's wording has a qualifier other than a label, both ways hide the same stories.

**To start offering it,** the site has to do these in order, since a mention now has its own terms.
1. Use this version wherever you call `exclude`, and work out again any exclusion's terms that
   you've saved. An older version's exclusion misses the mentions in a story that this one filed.
2. Resolve every story again, and replace its terms in the index. Until then, either way hides a
   story as an ordinary exclusion did. The exception is a standard tag that begins with "%Term",
   whose term has changed, so rebuild the index before you switch if you have one.
3. Keep each reader's choice with each tag that they exclude, as `Excluded` does in the demo.

## Choosing a qualifier's kind
A qualifier is declared once, with its wording, its side and its kind, and then works for every name.
```rust
Rule::Qualifier { wording: "tw:".into(), side: Side::Before, kind: Kind::Label }
```
Think of a story that has it on the name X, and take the first row that's always true.

| The story | Kind | Such as | X is | Excluding X |
|-|-|-|-|-|
| has X, and the qualifier adds nothing | `Label` | "tw:", "#" | implied | hides it |
| has some form of X | `Variant` | "Dark!", "past", "Graphic" | implied | hides it |
| has no X at all | `Denial` | "No", "-free" | in no list | shows it |
| may only touch on X | `Mention` | "Implied/Referenced", "(mentioned)" | mentioned | hides it, unless mentions are allowed |

- **A wrong denial shows readers what they excluded.** If in doubt, as with "Almost no", choose a
  mention.
- **Label or variant?** Ask what a reader who excludes the whole wording wants. Excluding "tw: death"
  excludes Death, but excluding "Dark!Harry" doesn't exclude Harry.
- **A known name is never cut.** If "No Powers" is a theme of its own, make it a tag or a synonym.
  But a synonym such as "Implied/Referenced Suicide" goes on implying its tag until you remove it.
  And with a tag Referenced Suicide, that wording implies it, as well as mentioning Suicide.

Their limits:
- A qualifier has to be on its own side of a name, and can't meet it or another between two letters
  or digits. So "MCD past" and "pastMCD" are unknown, as is such a tag in a script with no spaces.
- A denial with more than labels, as in "No Graphic Violence", only makes its name `possible`.
- Nobody can tell how far a mention or a denial reaches among joined names. It covers its own name.
  At the very start or end of a typed pairing it covers that too, and all of its names if they can
  mean a declared one. So "No Harry/Draco" gives nothing.
- Other names beyond it are only `possible`, unless they have a mention or a denial of their own. So
  "No Angst & MCD" is hidden by excluding Death, and "No Angst & No MCD" isn't. Any other pairing
  with such a name is only `possible` too, as in "Harry (mentioned)/Draco".
- A mention settles no name. In "Steve/Eddie (mentioned)", Eddie doesn't tell us which Steve it is.
- Nor does it hold one up. Where Ronance pairs Robin Buckley with Nancy, excluding it hides
  ["Batman", "Robin/Nancy"], since Nancy's world leaves Robin ambiguous. But it shows
  ["Batman", "Robin/Nancy (mentioned)"], where Robin is resolved as Dick Grayson.
- A qualifier in the middle of a known name leaves that name only `possible`. It has to be beside a
  sign or another qualifier, as in "Hurt/#Comfort", and not between two plain words.
- A known name is no guess at another. If you make "Rape/Graphic Non-Con" or "Dark!Harry/Draco" a
  tag, give it a rule to Rape/Non-Con or Drarry.
- A reader who types more than labels excludes no standard tag, and just that wording. Excluding
  "Dark!Harry" hides "#Dark!Harry" and "Dark!Harry/Draco", but shows "Dark!Harry Potter",
  "past Dark!Harry" and "Dark!Harry (mentioned)". To do better, make "Dark!Harry" a tag.

## How far an exclusion reaches
A story is also hidden for these wordings. The last four are *guesses*: what they might mean is
`possible`, and is never implied for that reason.

- **An undeclared pairing with resolved names.** In Stranger Things, "Steve/Eddie" is hidden by
  excluding "Steve Harrington/Eddie". A name that's still ambiguous, or that the reader types,
  matches only the same name. As one item of a list, a couple matches only by its own wording, so
  excluding "Steve Harrington/Eddie & Robin" shows "Steve/Eddie & Robin". With more than eight
  resolved names, a story can be hidden too often. That's by design, and NOTES.md has the rule.
- **Another order.** "Non-Con/Rape" might mean Rape/Non-Con. The tag, or a part of it, needs just
  the same parts and sign. So it isn't found with a synonym for a part, in "Non-Con & Rape", or in
  "Non-Con/Rape/Angst".
- **A pairing's short name.** "H/D/Angst" might mean the pairing whose synonym is "H/D". It isn't
  found in another order, as in "D/H/Angst", inside parentheses or a known name, or if its parts can
  mean the members, as in "Harry/Draco/Ron". If the name is ambiguous, only its pairings count. A
  reader who excludes "H/D/Angst" doesn't exclude the pairing.
- **An overlap.** With a plain tag "Steve/OC", "Steve/OC/Bucky" might mean a declared trio. It's cut
  at every "/" or at every "&", so a second known name with that sign, such as "Y/N", is cut too and
  the pairing is missed. If it gives no declared pairing, excluding Steve still shows the story.
- **A variant that's a tag itself.** With a tag Dark!Harry, "Dark!Harry/Draco" might mean
  "Harry/Draco", declared or not. A tag that merely implies Harry doesn't do that. With several such
  names, each mix is a guess. Beyond 256 mixes, only the declared pairings and the barest mix are.

In a story, a guess survives labels, variants and mentions, even if the known name has a qualifier's
words in it. So "Graphic Non-Con/Rape" might mean Rape/Non-Con, though "Non-" is a denial.

A reader's wording is only guessed at as a whole, so "Non-Con/Rape & Angst" doesn't exclude
Rape/Non-Con. Nor does "Non-Con/Rape" once "Non-" is a denial, and "Dark!Harry/Draco" doesn't
exclude Drarry.

## What's proved
These hold for all rules and stories, whenever the calls return. A story's *names* are its tags and
the parts that they're split into, such as MCD in "OC/MCD". A *typed pairing* is a name that's split
into two or more. Each name is *stated*, mentioned, guessed or denied. A story is *hidden* if it
shares a term with the exclusion.

**Reading a wording is only tested,** whether it's a writer's or a reader's. The proofs begin with
what was found in it, so they don't rule out a story being shown because something was missed.
Reading means:
- deciding which wordings are the same name, and where a tag is split
- finding the qualifiers, the names that they leave, and which are mentioned, guessed or denied
- finding the known names and pairings that a guess rests on, such as Rape/Non-Con for
  "Non-Con/Rape", or "Harry/Draco" for "Dark!Harry/Draco"
- working out the words that a qualified wording or an undeclared pairing is matched by

Two things about it are proved. A whole tag that a rule defines is never split or stripped of a
qualifier. And in a tag where no qualifier is found, even inside a known name, every name is stated.

**Ordinary exclusions**
- A story is hidden if one of its names that isn't denied leads to the excluded tag, through the
  volunteers' synonyms, broader tags and pairings' members.
- That includes a declared pairing that's typed in any order and by any of its members' names, and
  each guess that's found.
- It includes each meaning of an ambiguous name, unless the story is in another meaning's world and
  not in this one's.
- The reader can also type an ambiguous name, a pairing, or a wording that's guessed at.
- Excluding some words hides a story that has them as a name and doesn't deny it, even if no rule
  knows them.
- Nothing else hides a story. It must have, possibly have or mention a tag that the reader could
  mean, or else match the reader's words. Those are matched with its names that aren't denied, its
  wordings with their qualifiers, and its typed or guessed pairings with resolved names as their
  meanings. A pairing of more than eight names can also match any other of that size and sign.
- Filing mentions under their own terms changes none of this, however a standard tag is spelled.

**With mentions allowed**
- The same standard tags are reported, and no story is hidden that the ordinary exclusion shows.
- A story is hidden if a tag that it has or might have leads to the excluded one, whatever else it
  mentions.
- If a qualifier other than a label is found in the reader's wording, both ways hide the same
  stories.
- Otherwise a story is hidden exactly as by the ordinary exclusion, but with its `mentioned` list
  and the words of its mentioned names and pairings left out.

**Answers**
- The `implied`, `possible` and `mentioned` tags are exactly those that follow from the names and
  guesses that were found, and no tag is in two of those lists. A guess adds only `possible` tags.
- The `ambiguous` list has exactly the stated or mentioned names that aren't resolved, each with the
  meanings that are left.
- Every implied tag follows from stated names alone, so none is there just for a mention or a denial.
- Adding a tag whose names are all denied changes none of the three lists' tags, and loses no term.
  That needs any typed pairing in it to be denied too. It's only tested that the terms it adds are
  just for its own wording, so that "No MCD" isn't hidden by excluding MCD.
- When a stated name is resolved, the story with that name struck out is still in the meaning's
  world, and in no world where the name means something else. When a chain resolves a mentioned one,
  the story's implied tags have the meaning's world, and no rival's.
- Guesses aside, a typed pairing gives a declared one exactly when the sign is the same, and its
  names, as the story leaves their meanings, can be all of the members and nobody else.
- Each implied or mentioned tag has an unbroken chain that begins with one of the author's tags.
  Each step is a volunteer's rule, or picks a name out of a joined tag or out of its qualifiers.
- Where an answer quotes a whole tag, it's the author's, byte for byte.
- The order of a story's tags, and any repeats, make no difference to the answer.

**Rules**
- A vocabulary that compiles has every rule's tag, synonym, meaning, broader tag, pairing or
  qualifier, and none that no rule gives.
- None of its pairings of three or more lists the same name twice.

The claims are on the four exported functions, and in claims/. None of them relies on a check at
run time.

## What's only tested
- The functions in wording.stet, which the claims share with the code. They decide which wordings
  are the same name, where a tag is cut into parts, and which undeclared pairings are the same. So
  it's only tested that a part is quoted as it was typed, and that a known name with a sign in it,
  such as "Y/N", is kept whole in a longer tag. They also find a known name in another order or cut
  up by a longer tag, and list the mixes of resolved names and their meanings. So it's only tested
  that each such mix hides the story.
- Reading a tag that has qualifiers, in drafts.stet and what it calls, which the claims take as
  given. That's where the qualifiers are, which names they leave, how far a mention or a denial
  reaches, which known names and pairings they might disguise, what's left of a reader's wording
  without its labels, and whether it has any others.
- That an index from before mentions were filed apart still works.
- That compiling indexes each known name with a sign for those functions, and which are pairings.
- That the calls return, and don't panic.
- The list of unknown names, the order of each list, and that nothing is listed twice.
- That a chain is a shortest one in the sense of NOTES.md, and that the world it names didn't itself
  come from that name.
- That good rules compile, bad ones are refused, and their order is ignored.
- That a long tag isn't copied for each meaning of a name in it.
- The Rust caller. The times above were only measured.

tests/model.tests compares thousands of small archives with a slow model. tests/guesses.tests does
that for guesses, tests/stances.tests for qualifiers and allowed mentions, and tests/refusals.tests
for bad rules. tests/jumbles.tests tries qualifiers and names that overlap, and
tests/disguises.tests known names that have a qualifier's words. test/hosts.sh runs the Rust tests,
which include the large inputs.
