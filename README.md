# Story Tag Synonyms
A library for a fan fiction site in Rust. It compiles volunteers' synonyms, broader tags, pairings
and names that depend on the fictional world. Then it says which standard tags a story's freely typed
tags imply, by what chain, and what's still ambiguous. The site keeps the stories and the index.

## Try it
Build the crate, and run the demo in hosts/rust, which is a tiny site with four stories.
```sh
stet build --lib rust storytags.stet -o dist/rust   # To ship it, write `release` for `build`.
cd hosts/rust
cargo run -q -- explain Batman robin mcd "i'm so sorry"
cargo run -q -- without "Robin Buckley"
```
```
Batman: "Batman" is Batman
Death: "mcd" means Major Character Death > implies Death
Dick Grayson: "robin" in Batman means Dick Grayson
Major Character Death: "mcd" means Major Character Death
unknown: "i'm so sorry"
The Last Patrol [batman, Robin, mcd, i'm so sorry]
Night Off [Batman, Robin, Fluff]
```

## Use it
Add `stet_storytags = { path = "dist/rust" }` to your dependencies.
```rust
use stet_storytags::{exclude, resolve, Rule, Vocabulary};

fn main() -> Result<(), Box<dyn std::error::Error>> {
    let vocabulary = Vocabulary::compile(&[
        Rule::Tag("Death".into()),
        Rule::Tag("Major Character Death".into()),
        Rule::Synonym { name: "MCD".into(), tag: "Major Character Death".into() },
        Rule::Broader { tag: "Major Character Death".into(), broader: "Death".into() },
    ])?;

    // When a story is saved, file it in your index under each of its terms.
    let story = resolve(&vocabulary, &["mcd".into()])?;

    // When a reader excludes a tag, hide the stories that are filed under any of its terms.
    let exclusion = exclude(&vocabulary, "death")?;
    assert!(exclusion.terms.iter().any(|term| story.terms.contains(term)));
    Ok(())
}
```

| Rule | Says |
|-|-|
| `Tag` | This is a standard tag. Other rules refer only to standard tags, apart from the `name` that they define. |
| `Synonym` | "MCD" is another name for Major Character Death. |
| `Broader` | Major Character Death implies Death. |
| `Pairing` | This tag pairs these characters and implies each. Writers can type it in any order and by any of their names, with "/" if it's romantic and "&" if it's platonic. |
| `Meaning` | "Robin" means Dick Grayson in a story that has the tag Batman. |

`compile` refuses bad rules with a list of their problems. `resolve` returns the `implied` tags with
their chains, the `ambiguous` and `unknown` names, the tags that are only `possible`, and the index
`terms`. Threads can share a `Vocabulary`. NOTES.md has the finer rules.

- **When the rules change, resolve every story again** before you use the new vocabulary for
  exclusions, as `Archive::set_vocabulary` does in the demo.
- **The library sets no limits,** so limit a tag's length on your site. An answer quotes the whole
  tag for each name in it, so its size can grow with the square of that length.
- A million rules compile in about 2 seconds. A story of 20 tags then takes about a millisecond, even
  with names that have 1,000 meanings each.

## What's proved
For every vocabulary and story, whenever the calls return:
- If a reader excludes a tag by any of its names, a story shares a term with that exclusion when it
  has that tag, a synonym of it, or anything that implies it through broader tags and pairings'
  members. So it does when one of its tags is an ambiguous name, and such a meaning isn't ruled out.
  Only being in another meaning's world, and not in this one's, can rule it out.
- Each implied tag has an unbroken chain that begins with one of the author's tags. Each step through
  a spelling, a synonym, a meaning, a broader tag or a member is in the vocabulary.
- A chain only takes a meaning if the story is in that meaning's world, and in no world where the name
  means something else. This relies on one fact that's checked on every call: that the worlds that
  were searched for rivals include all of the story's.
- Where an answer quotes a whole tag, it's the author's, byte for byte.
- The order of a story's tags, and any repeats, make no difference to the answer.
- A vocabulary that compiles has every rule's tag, synonym, meaning, broader tag or members.

## What's only tested
- Which wordings count as the same name, and excluding a tag that no rule mentions.
- Splitting a typed pairing such as "robin/nancy", and finding the standard pairing that it names.
- That a name does get resolved when one meaning is left, and what's listed as ambiguous or unknown.
- That no more stories are hidden than should be.
- That good rules compile, bad ones are refused, nothing is added to them, and their order is ignored.
- The Rust caller. The times above were only measured.

tests/model.tests compares thousands of small archives with a slow model. test/hosts.sh runs the Rust
tests, which include the large inputs.
