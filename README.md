# Story Tag Synonyms
Writers on a fan fiction site tag their stories however they like, and readers need a dependable way
to avoid certain themes. This library connects the two. Volunteers write rules, such as that "MCD"
means Major Character Death, which implies Death. The library then works out what each story's tags
come to, and how to find the stories to hide from a reader who excludes Death.

It's written in Stet for a site in Rust. The site keeps the stories and the search index.

## Try it
You need `stet` and `cargo`. Build the library, and go to the small demo site that calls it.
```sh
stet build --lib rust storytags.stet -o dist/rust
cd hosts/rust
```
Then ask it to explain one story's tags.
```console
$ cargo run -q -- explain Batman robin mcd "fluff (mentioned)" "i'm so sorry"
Batman: "Batman" is Batman
Death: "mcd" means Major Character Death > implies Death
Dick Grayson: "robin" in Batman means Dick Grayson
Major Character Death: "mcd" means Major Character Death
mentions Fluff: "fluff (mentioned)" qualifies fluff > is Fluff
unknown: "i'm so sorry"
```
The demo has five stories, and `without` lists those that are left once a reader excludes some tags.
With `--allow-mentions` before a tag, the reader also sees the stories that only mention that one.
```console
$ cargo run -q -- without Death Fluff
Gotham, Indiana [Batman, Stranger Things, Robin]
$ cargo run -q -- without --allow-mentions Death Fluff
Gotham, Indiana [Batman, Stranger Things, Robin]
The Empty Chair [Robin Buckley, MCD (mentioned), i'm so sorry]
```

## Use it
Add `stet_storytags = { path = "dist/rust" }` to your dependencies. To ship the library, build it
with `stet release` in place of `stet build`.

The library gives each story some *terms*, which are strings to file it under in your index. It
gives each exclusion some terms too, and your site hides any story that shares one.
```rust
use stet_storytags::{exclude, exclude_allowing_mentions, resolve, Kind, Rule, Side, Vocabulary};

fn main() -> Result<(), Box<dyn std::error::Error>> {
    // Compile the volunteers' rules once. Bad ones are refused with a list of their problems.
    let vocabulary = Vocabulary::compile(&[
        Rule::Tag("Death".into()),
        Rule::Tag("Major Character Death".into()),
        Rule::Synonym { name: "MCD".into(), tag: "Major Character Death".into() },
        Rule::Broader { tag: "Major Character Death".into(), broader: "Death".into() },
        Rule::Qualifier { wording: "(mentioned)".into(), side: Side::After, kind: Kind::Mention },
    ])?;

    // When a story is saved, file it in your index under each of its terms.
    let story = resolve(&vocabulary, &["mcd (mentioned)".into()])?;

    // When a reader excludes a tag, hide the stories that are filed under any of its terms.
    let exclusion = exclude(&vocabulary, "death")?;
    assert!(exclusion.terms.iter().any(|term| story.terms.contains(term)));

    // If they allow mentions of that tag, do the same with these terms.
    let exclusion = exclude_allowing_mentions(&vocabulary, "death")?;
    assert!(!exclusion.terms.iter().any(|term| story.terms.contains(term)));
    Ok(())
}
```

## Rules and answers
A *wording* is any text that a writer or a reader types. A story's *names* are its tags and the
parts that "/" or "&" joins in them, such as MCD in "OC/MCD". A name is *known* if a rule defines
it.

| Rule | What it says |
|-|-|
| `Tag` | This is a *standard tag*. Answers list only those, and other rules refer only to those. |
| `Synonym` | "MCD" is another name for Major Character Death. |
| `Broader` | Major Character Death implies Death. |
| `Pairing` | Drarry pairs Harry with Draco, and implies each. Writers can type it in any order and by any of their names, with "/" if it's romantic and "&" if it's platonic. Names that are joined with no such rule are an *undeclared* pairing. |
| `Meaning` | The *ambiguous* name "Robin" means Dick Grayson in a story that has the tag Batman. Batman is that meaning's *world*. The name is *resolved* when a story's worlds leave just one meaning. |
| `Qualifier` | Writers put this wording before or after any name. It's a *label* such as "tw:", a *variant* such as "Dark!", a *mention* such as "(mentioned)" or a *denial* such as "No". |

`resolve` sorts a story's standard tags into three lists.
- The story certainly has the `implied` tags. Each has a *chain* of steps from the writer's own tag.
- It might have the `possible` tags. They come from a name that's still ambiguous, or from a *guess*
  at what a wording means, as "Non-Con/Rape" might mean Rape/Non-Con.
- It only touches on the `mentioned` tags, which have chains too.

It also lists the `ambiguous` and `unknown` names, for volunteers to look at. An exclusion hides a
story for a tag in any of the three lists. If the reader allows mentions, the third doesn't count.

## What's proved
Stet has proved these for all rules and stories, whenever the calls return. **Reading a wording is
only tested,** whether it's a writer's or a reader's. The proofs begin with the names, qualifiers
and guesses that were found in it, so they don't rule out a story being shown because one was
missed.

- **An excluded story is hidden.** That's so if any of its names that isn't denied leads to the
  excluded tag, by synonyms, broader tags, declared pairings or guesses. Each meaning of an
  ambiguous name counts, unless the story is in another meaning's world and not in this one's.
  Excluding a name that no rule knows hides a story that has it and doesn't deny it.
- **No other story is hidden.** It has to have, possibly have or mention a tag that the reader could
  mean, or else match the reader's words. A pairing of more than eight names can match any other of
  that size and sign.
- **Allowing mentions only lets mentions through.** It reports the same tags, and hides just what
  the ordinary exclusion would without the story's mentioned tags and words. If the reader types a
  qualifier other than a label, both ways hide the same stories.
- **The answer is exact.** The three lists have just the tags that follow from the story's names and
  guesses, and no tag is in two of them. No tag is implied just for a guess, a mention or a denial.
  The `ambiguous` list has just the names that aren't resolved, denied or guessed, with the meanings
  that are left.
- **An ambiguous name is resolved only by other tags,** which put the story in that meaning's world
  and in no rival's.
- **Each chain is unbroken,** and begins with one of the writer's tags, byte for byte. Each step is
  a volunteer's rule, or picks a name out of a joined tag or out of its qualifiers.
- **The order of a story's tags makes no difference,** and nor do repeats.
- **A tag that only denies takes nothing away.** Adding one whose names and pairings are all denied
  changes none of the three lists' tags, and loses no term.
- **Compiling drops no rule and adds none,** and accepts no pairing of three or more that repeats a
  name. A whole tag that a rule defines is never split or stripped of a qualifier.

The claims are on the exported functions and in claims/. None relies on a check at run time.

## What's only tested
- Reading a wording is only tested. That covers which wordings are the same name, where a tag is
  split, where its qualifiers are and how far they reach, which known names a guess rests on, and
  which words an undeclared pairing or a qualified wording is matched by. So it's only tested that
  excluding MCD shows "No MCD", and that a part of a tag is quoted as it was typed.
- Tests check the list of unknown names, the order of each list, and that nothing is listed twice.
  They check that a chain is a shortest one, and that a name's world didn't come from that name.
- Tests check that good rules compile, that bad ones are refused, and that their order is ignored.
- Tests check the Rust caller, the use of an older index, that the calls return without a panic, and
  that a long tag isn't copied for each meaning of a name in it. The times below were only measured.

The tests try thousands of random rules and stories against slow models, and large inputs in Rust.
To run everything, use `stet prove --thorough` and then `stet test --thorough --scripts`.

## Advice for the site
- **When the rules change, resolve every story again** before you use the new vocabulary for
  exclusions, as `Archive::set_vocabulary` does in the demo.
- **Threads can share a `Vocabulary`.** A call on a thread with too small a stack returns an error.
- **Tell a reader if an exclusion's `tags` is empty,** since then only their wording is hidden.
- **Limit the length and the number of a story's tags,** since the library doesn't. An answer quotes
  the whole tag for each name in it, so it can grow with the square of that length. Eight resolved
  names in a pairing give 256 terms, and eight tags such as "Dark!Harry" in one give 256 guesses
  with terms of their own.
- A million rules compile in about 2 seconds, and a story of 20 tags then takes about a millisecond.
  A couple of two names with 1,000 meanings each takes 10 to 50 ms if the story is in none of their
  worlds, and 500 of those take 4 seconds. One tag of a megabyte that's full of qualifiers can take
  as long.

If your index is from before mentions had terms of their own, do these in order to offer them.
1. Use this version wherever you call `exclude`, and work out any saved exclusion's terms again. An
   older version's exclusion misses the mentions in a story that this one filed.
2. Resolve every story again. Until then, either way hides a story as an ordinary exclusion did. If
   a standard tag begins with "%Term", its term has changed, so rebuild the index before you switch.
3. Keep each reader's choice with each tag that they exclude, as `Excluded` does in the demo.

## Advice for volunteers
To choose a qualifier's kind, think of a story that has it on the name X, and take the first row
that's always true.

| The story | Kind | Such as | X is | Excluding X |
|-|-|-|-|-|
| has X, and the qualifier adds nothing | `Label` | "tw:", "#" | implied | hides it |
| has some form of X | `Variant` | "Dark!", "past", "Graphic" | implied | hides it |
| has no X at all | `Denial` | "No", "-free" | in no list | shows it |
| may only touch on X | `Mention` | "Implied/Referenced", "(mentioned)" | mentioned | hides it, unless mentions are allowed |

- **A wrong denial shows readers what they excluded.** If in doubt, as with "Almost no", choose a
  mention.
- **To choose between a label and a variant,** ask what a reader who excludes the whole wording
  wants. Excluding "tw: death" excludes Death, but excluding "Dark!Harry" doesn't exclude Harry.
- **A known name is never cut.** If "No Powers" is a theme of its own, make it a tag or a synonym.
  But a synonym such as "Implied/Referenced Suicide" goes on implying its tag until you remove it.
- **A known name means only what you say.** It doesn't count as its parts, and it's no guess at
  another. So a tag "Steve/OC" needs a rule to Steve, a tag "Rape/Graphic Non-Con" needs one to
  Rape/Non-Con, and a tag "Dark!Harry/Draco" needs one to Drarry.
- **Declare a couple's tag as a pairing too.** Excluding "Ron Weasley/OC" hides "Ron/OC" and
  "OC/Ron". Once it's a plain tag, it shows both, and hides "OC/Ron Weasley". As a pairing it hides
  them again. A plain tag only escapes this if its parts are standard tags in alphabetical order.
- **Don't make a tag of a name with a mention on it.** Excluding Drarry hides
  "Harry (mentioned)/Draco", but shows it once "Harry (mentioned)" is a tag.
- **Only a couple can repeat a member,** since nobody can tell whether a repeated name is one person
  or two. A pairing of Steve, OC and OC is refused, so make "Steve/OC/OC" a plain tag, with
  `Broader` rules to Steve and OC.

## Limits
In most of these cases a reader sees a story that they meant to exclude, and a synonym often mends
it. NOTES.md has the finer rules behind them.

**Spelling and splitting**
- Case and extra spaces are ignored, so "robin  (dcu)" is Robin (DCU). But "Robin(DCU)" isn't, and
  "#MajorCharacterDeath" and "tw : suicide" are unknown too. Turkish capitals aren't matched, so
  "intihar" isn't İntihar, and "KAYIP" isn't Kayıp.
- No name is found in a sentence, after a comma or inside parentheses. So excluding Death shows
  "Angst, Suicide", "Angst (MCD)" and "sad :(/MCD/happy :)", whose two faces make a pair.
- A qualifier has to be on its own side, and can't meet a name or another qualifier between two
  letters or digits. So "MCD past" and "pastMCD" are unknown, as is such a tag in a script with no
  spaces.

**Pairings**
- One more part makes another pairing, so excluding Drarry shows "Harry/Draco/Angst".
- A repeated name is ignored only in a declared pairing. Excluding Drarry hides "Harry/Draco/Harry",
  but excluding the undeclared "Harry/Ron" shows "Harry/Ron/Harry", though it hides "Ron/Harry".
- In an undeclared pairing, a name that's still ambiguous or that the reader types matches only the
  same name. So excluding "Steve/Eddie" shows "Steve Harrington/Eddie", and so does the reverse in a
  story with no world. With more than eight resolved names, a story can be hidden too often.
- As one item of an undeclared list, a couple matches only by the same names in the same order. So
  excluding "Steve Harrington/Eddie & Robin" shows "Steve/Eddie & Robin".

**Guesses**
- Another order needs just the same parts and sign, with no synonyms. So Rape/Non-Con isn't found in
  "Non-Con & Rape" or "Non-Con/Rape/Angst".
- "H/D/Angst" might mean the pairing whose synonym is "H/D", but "D/H/Angst" doesn't. If such a name
  is ambiguous, only its pairings count. So once "H/C" can mean a pairing in any world, "H/C/Angst"
  no longer means Hurt/Comfort in another.
- With a plain tag "Steve/OC", "Steve/OC/Bucky" might mean a declared trio. If there's none, or a
  second known name such as "Y/N" is cut up on the way, excluding Steve shows the story.
- With a tag Dark!Harry, "Dark!Harry/Draco" might mean "Harry/Draco". Each such name doubles the
  mixes, and beyond 256 only the declared pairings and the barest mix are guesses.
- "Hurt/#Comfort" might mean Hurt/Comfort, but a qualifier between two plain words isn't in a name's
  middle. So "Implied Graphic Character Death" is unknown.

**Mentions and denials**
- Nobody can tell how far one reaches among joined names, so those beyond it are only possible.
  Excluding Death hides "No Angst & MCD".
- A possible tag always hides its story, even if mentions are allowed. So excluding Dick Grayson
  hides "Robin (mentioned)" in a story with no world, and excluding Drarry hides "D/H (mentioned)".
  Excluding "Alcohol" hides "Implied/Referenced Drugs/Alcohol", though excluding "Drugs" shows it.
- A denial covers a declared pairing even by a meaning that the story rules out. Where Ronance pairs
  Robin Buckley with Nancy, excluding Nancy shows a Batman story with "No Robin/Nancy".
- A mention brings in no world. Excluding Ronance hides a Batman story with "Robin/Nancy", since
  Nancy's world leaves Robin ambiguous. It shows one with "Robin/Nancy (mentioned)".

**A reader's wording**
- With a qualifier other than a label, it excludes no standard tag, and just those words. Excluding
  "Dark!Harry" hides "#Dark!Harry" and "Dark!Harry/Draco". It shows "Dark!Harry Potter",
  "Dark! Harry", "past Dark!Harry" and "Dark!Harry (mentioned)", so it's better to make it a tag.
  Likewise, excluding "past Draco/Harry" shows "past Harry/Draco".
- A reader's own word can pass for a qualifier. Once "Non-" is a denial, excluding "Non-Con/Rape"
  reports no tag. It hides that wording, but shows "Rape/Non-Con" and its synonyms.
- It's only guessed at as a whole. So "Non-Con/Rape & Angst" doesn't exclude Rape/Non-Con, and
  neither "H/D/Angst" nor "Dark!Harry/Draco" excludes Drarry.

**The demo**
- Its `explain` doesn't list the possible tags. So it prints nothing for "No Dark!MCD", though
  excluding Death hides that story.
