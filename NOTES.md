# Notes

## Rules that must always hold
1. If I exclude a tag, I never get a story that has it, a synonym of it, or anything that implies
   it, nor one that might mean it by these rules. That includes a story that has or mentions it
   under any qualifiers, unless it's denied each time. If I allow mentions of it, I also get the
   stories that only mention it, and no others. One that also has it or might have it stays hidden,
   even if it's the mention that might mean it.
2. My story is never given a tag that my tags don't imply, even one that they might mean, and I can
   see the chain behind each one. A guess adds only possible tags.
3. Nobody guesses who I meant. An ambiguous name is resolved only when my other tags leave one
   meaning.
4. My wording is never changed.
5. The order of my tags never matters.
6. Adding a tag that just denies a name never changes what my other tags give, or who they hide my
   story from.
7. My story is never given, as implied, a tag that it only mentions or denies.
8. Allowing mentions never hides a story that my ordinary exclusion would show.
9. If I don't allow mentions, a mention hides a story from me as its name would once the story's
   names are resolved, and how it's filed hides no other story. It holds up no ambiguous name.

## Other rules
- Two wordings are the same name if they differ only in case, spacing, invisible characters, curly
  apostrophes or quotes, the kind of dash, or Unicode form, such as full-width letters. Accents and
  other punctuation count, and a hyphen differs from a space.
- A name is never found inside a sentence or by a near spelling. "tw: death" is unknown until a
  volunteer makes it a synonym, or declares the qualifier "tw:".
- Nothing is found inside parentheses, as in "Angst (MCD)". Two faces can make a pair of them, as in
  "sad :(/MCD/happy :)".
- A world is any standard tag, and counts whether it's typed, implied, or brought in by another name
  that was resolved.
- A pairing's other half is another tag, so "Robin/Nancy Wheeler" tells us which Robin it is.
- A name stays ambiguous if the story is in none of its worlds, even if it has just one meaning.
- A name also stays ambiguous if a rival meaning's world would follow from any meaning that fits the
  story, of this name or another. A name that fits none of the story's worlds holds up no other.
- A story is hidden while a name that's still ambiguous might mean the excluded tag.
- A reader who excludes an ambiguous name excludes all of its meanings.
- A tag that no rule mentions is split at "&" and then at "/", except inside parentheses. Each part
  counts as a tag, even if the others are unknown or blank, as in "MCD/". A parenthesis that's never
  closed hides nothing.
- A known name, such as "Y/N", isn't split, even in a longer tag such as "Steve/Y/N". If two
  overlap, both count, unless one is wholly inside the other. Only a pairing's own name is split in
  a longer tag, so that "A/B/C" is three people.
- A known name doesn't count as its parts, since volunteers can add an implication but can't take
  one away. Nor is it a guess at another known name.
- A typed pairing needs the same members and the same sign as the standard one. "A/B/C" and "A & B"
  don't imply "A/B" unless a volunteer says so.
- Each name in a typed pairing stands for one member, so with an ambiguous name a pairing is only
  possible if some choice of meanings gives all of its members. A name that's typed twice, as in
  "Robin/Robin", can mean two people.
- A tag or part that no rule mentions, with just a known name's parts and sign in another order,
  might mean that name. The parts are compared as wordings, without synonyms.
- A pairing's name that a longer tag cuts up, as in "H/D/Angst" or "H & R/Angst", might mean that
  pairing, unless its parts can mean the pairing's members.
- Where a known name is kept whole in a longer tag or part, that's also tried cut at every such
  sign, and might mean any declared pairing that this gives.
- What a wording might mean is `possible`, with all that it implies, unless it's implied anyway. It
  takes every meaning of an ambiguous name, whatever the story's worlds. It never settles or holds
  up a name, and the `ambiguous` and `unknown` lists take no notice of it.
- A reader excludes what their whole wording might mean too, by another order or by being cut at
  every sign, but not a pairing whose name is only inside it.
- Excluding a pairing doesn't exclude its members.
- Excluding a tag that no rule mentions hides the stories that have that wording, as a tag or a part
  of one. For an undeclared pairing that's in any order and by any synonyms. A known name whose
  parts are standard tags in alphabetical order matches in that way too.
- In an undeclared pairing, each resolved name matches as its meaning and as itself. One that's
  still ambiguous, or that the reader types, matches only the same name.
- Beyond eight resolved names in a pairing, a reader who types both ambiguous and unambiguous names
  hides the story if just the sign and the number of names are the same.
- A couple in an undeclared list matches only by the same names in the same order.
- An unknown or ambiguous name is listed once for each tag that it's in.
- A chain is one of the shortest from the names that were resolved by the time its tag was found.
  Picking a name out of a joined tag, or out of its qualifiers, doesn't count as a step.
- The rules are refused if a name is blank or has two senses, a tag has two spellings, a rule refers
  to something that isn't a standard tag (even a synonym), a pairing has under two members, two
  pairings have the same members and sign, one has two lists of members, or tags imply each other.
  They're also refused if a qualifier is blank, one wording has two kinds on one side, or a pairing
  lists three or more members with any of them repeated.
  A tag may imply itself. A rule with several problems is listed with just the first.
- Limits on a story's tags are left to the site.

## Rules for qualifiers
- A label or a variant leaves its name to count as it would alone.
- A mention puts its name's tags, and all that they imply, in `mentioned`, and hides the story as
  the name would once the story's names are resolved, unless the reader allows mentions. It never
  settles or holds up an ambiguous name, even its own. One that's itself mentioned is resolved or
  listed as usual.
- What a mention only might mean, as in "Comfort/Hurt (mentioned)", is `possible`.
- A denial makes its name give nothing and hide nothing. With any further qualifier except a label,
  the name is only a guess.
- A guessed name takes all of its meanings, and hides the story by its wording too. Neither it nor a
  denied one is listed as ambiguous.
- A standard tag is listed once: as implied, else as possible, else as mentioned.
- A tag or part may have any number of qualifiers. They're compared as wordings are, must leave a
  name, and never meet it or each other between two letters or digits. One with a sign between it
  and the name, as in "No/MCD", is a name itself.
- A known name is never cut. If two overlap, both count, unless one is inside the other. If no known
  name can be left, all the qualifiers that fit are removed, longest first.
- Two known names that overlap in one place of a pairing, as "Young Harry" and "Harry Jr." can, are
  each tried in that place. Beyond eight such readings of a tag, both are members. One that lies
  within the other's qualified wording, as "Dark!Y" does in "Dark!Y/N", counts but takes no place.
- If a known name in a typed pairing is another name with labels or variants, as "Dark!Harry" can
  be, the pairing is also a guess at the one with that name in its place, declared or not. The other
  name is a known one, or what's left without them all. Merely implying it isn't enough.
- That goes for each mix of such names. Beyond 256 mixes, as with nine such names, it goes for the
  declared pairings and the barest mix. It doesn't if all of the pairing's names are denied, or if
  the pairing is denied and only labels come off, or if the two names are synonyms.
- A guess by another order, or at a pairing's short name, survives labels, variants and mentions,
  whatever words the known name has. It tries each qualifier both as one and as words of that name,
  except that a denial that's part of a known name stays on.
- A known name with a qualifier in its middle, as in "Hurt/#Comfort", is only a guess, and its parts
  count as names. That's so whatever other names and qualifiers are declared, unless it's all inside
  one known name. The qualifier has to be beside a sign or another one, as in "Dark!past Harry".
  One between two plain words isn't in the middle, so "Implied Graphic Character Death" is unknown.
- A sign inside a qualifier doesn't split the tag, unless a known name joins the words before the
  qualifier to its first ones, as "B/W" does to "w/" in "B/W/Angst", or the reverse at its end. A
  known name with qualifiers is kept whole wherever it would be without them.
- If such a qualifier takes just some of a known name's words in any other way, that name and its
  pairings count as if the qualifier weren't declared. What the qualifier leaves counts as usual
  too. So "Implied/Referenced Suicide" can both imply Referenced Suicide and mention Suicide.
- An unknown name is listed without its qualifiers, even if it's denied. So is an undeclared
  pairing, so "Harry/Dark!Ron" is listed as "Harry/Ron".
- A chain takes one step from the qualified wording to the bare name, both as typed.
- A mention or a denial covers its own name. At the very start or end of a typed pairing, declared
  or not, it covers that pairing too. If the names can mean a declared one, it covers them all.
- The tag's other names beyond it are only guesses, unless they have a mention or denial of their
  own, or their declared pairing has. Any other pairing with a mentioned, denied or guessed name is
  only a guess.
- A denied pairing is only a guess if one of its names has more than labels and one denial. So
  "No Harry/Dark!Draco" leaves Drarry possible, and "No Harry/No Draco" gives nothing.
- A reader's labels are ignored. With any other qualifier they exclude no standard tag, and their
  wording matches as an unknown one does, labels aside. So excluding "Dark!Harry" shows
  "Dark!Harry (mentioned)".

## Rules for allowing mentions
- A reader chooses for each tag that they exclude. Their wording is read in the same way, and the
  same standard tags are reported.
- A story isn't hidden for a tag that's in its `mentioned` list, nor for the wording of a name or a
  typed pairing that's mentioned, whether or not a rule knows it.
- All else hides it as usual: a tag that's implied or possible, or a wording that's stated or
  guessed. So "Harry/Ron (mentioned)" is shown by excluding that pairing or Ron, but not Harry.
- If the reader's wording has a qualifier other than a label, in any way that it can be read, both
  ways hide the same stories. A known name, such as "No Powers", has no qualifier.
- The site resolves a story once for all readers, and hides it just by the terms that it shares with
  an exclusion.
- In the demo, `--allow-mentions` applies to the next tag alone, and is refused if none follows.
