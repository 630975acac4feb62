# Notes
There are no open questions about the spec. README.md explains the words that are used here.

## Rules that must always hold
1. If I exclude a tag, I never get a story that has it, a synonym of it, or anything that implies
   it, nor one that might mean it by these rules. That includes a story that has it under any
   qualifiers, unless it's denied each time. If I don't allow mentions, one hides a story from me as
   its name would once the story's names are resolved, and how it's filed hides no other story.
2. If I allow mentions of a tag, I also get the stories that only mention it, and no others, and I
   lose none that I'd otherwise get. One that also has it or might have it stays hidden, even if
   it's the mention that might mean it.
3. My story is never given, as implied, a tag that my tags don't imply, even one that they might
   mean, mention or deny. I can see the chain behind each one. A guess adds only possible tags.
4. Nobody guesses who I meant. An ambiguous name is resolved only when my other tags leave one
   meaning. A mention holds up no ambiguous name.
5. My wording is never changed.
6. The order of my tags never matters.
7. Adding a tag that just denies a name never changes what my other tags give, or who they hide my
   story from.

## Other rules
### Names
- Wordings are also the same name if they differ in invisible characters, curly apostrophes or
  quotes, the kind of dash, or Unicode form, such as full-width letters. Accents and other
  punctuation count, a hyphen differs from a space, and a near spelling is another name.
- A tag that no rule mentions is split at "&" and then at "/". Each part counts as a tag, even if
  the others are unknown or blank, as in "MCD/". A parenthesis that's never closed hides nothing.
- A known name is kept whole in a longer tag, as "Y/N" is in "Steve/Y/N", with or without
  qualifiers. Only a pairing's own name is split there, so that "A/B/C" is three people.
- Two known names that overlap both count, unless one is wholly inside the other. As one member of a
  pairing, as "Young Harry" and "Harry Jr." can be, each is tried in turn, and beyond eight such
  readings of a tag both are members. One that lies within the other's qualified wording, as
  "Dark!Y" does in "Dark!Y/N", is no member.
- A typed pairing needs the declared one's members and sign, and each of its names stands for one
  member. With ambiguous names it's only possible if some choice of meanings gives all of the
  members, and a name that's typed twice, as in "Robin/Robin", can mean two people.

### Ambiguous names
- A world is any standard tag that the story implies, even by a pairing's other half, as in
  "Robin/Nancy Wheeler", or by another name that was resolved. A mention or a guess never settles or
  holds up a name, though a mentioned name is itself resolved or listed as usual.
- A name stays ambiguous if the story is in none of its worlds, even if it has just one meaning. It
  also does if a rival's world would follow from any meaning that fits the story, of this name or
  another. A name that fits none of the story's worlds holds up no other.

### Qualifiers
- A label or a variant leaves its name to count as it would alone.
- A tag or part may have any number of qualifiers. They're compared as wordings are, and must leave
  a name. One with a sign between it and the name, as in "No/MCD", is a name itself. If no known
  name can be left, all that fit are removed, longest first.
- A sign inside a qualifier doesn't split the tag, unless a known name joins the words before the
  qualifier to its first ones, as "B/W" does to "w/" in "B/W/Angst", or the reverse at its end. If
  such a qualifier takes just some of a known name's words in any other way, that name and its
  pairings count as if it weren't declared, and what it leaves counts too. So
  "Implied/Referenced Suicide" can both imply Referenced Suicide and mention Suicide.
- A mention or a denial covers its own name. At the very start or end of a typed pairing, declared
  or not, it covers that pairing too, and all of its names if they can mean a declared one.
- The tag's other names beyond it are only guesses, unless they have a mention or a denial of their
  own, or their declared pairing has. So is any other pairing with a mentioned, denied or guessed
  name.
- A denied name with any further qualifier except a label is only a guess, as in
  "No Graphic Violence". So is a denied pairing, if one of its names has more than labels and one
  denial. "No Harry/Dark!Draco" leaves Drarry possible, and "No Harry/No Draco" gives nothing.

### Guesses
- A guess makes all that it can mean in any world possible, with all that this implies. That
  includes what a mention only might mean, as in "Comfort/Hurt (mentioned)". A guessed name hides
  the story by its wording too. What a wording might mean adds nothing to the `ambiguous` and
  `unknown` lists, and removes nothing.
- A tag or part that no rule mentions might mean each of these:
  - A known name that has the same parts and sign in another order.
  - A pairing whose name it cuts up, as in "H/D/Angst" or "H & R/Angst", unless that name's parts
    can mean the members, or it's inside a known name.
  - Any declared pairing that it gives when it's cut at every "/" or at every "&", if a known name
    with that sign was kept whole in it.
  - A known name that has a qualifier in its middle, beside a sign or another qualifier, as in
    "Dark!past Harry". Its parts count as names too. That's so whatever else is declared, unless
    it's all inside one known name.
  - The pairing, declared or not, with another name in place of each known variant, in each mix. The
    other name is a known one that's left without some labels or variants, or what's left without
    them all. A name that's merely implied, or is a synonym, doesn't count. There's no such guess if
    all of the pairing's names are denied, or if the pairing is denied and only labels come off.
- A guess by another order, or at a pairing's name, survives labels, variants and mentions, whatever
  words the known name has. Each qualifier is tried both as one and as words of that name, except
  that a denial that's part of a known name stays on. So "Graphic Non-Con/Rape" might mean
  Rape/Non-Con, though "Non-" is a denial.

### Answers
- A standard tag is listed once: as implied, else as possible, else as mentioned. All that a
  mentioned tag implies is mentioned too.
- An unknown or ambiguous name is listed once for each tag that it's in. An unknown one is listed
  without its qualifiers, even if it's denied. So is an undeclared pairing, so "Harry/Dark!Ron" is
  listed as "Harry/Ron".
- A chain is one of the shortest from the names that were resolved by the time its tag was found. It
  takes one step from a qualified wording to the bare name, both as typed. Neither that nor picking
  a name out of a joined tag counts toward its length.

### Exclusions
- A reader who excludes an ambiguous name excludes all of its meanings, and one who excludes a
  pairing doesn't exclude its members.
- A reader's labels are ignored, and they also exclude what their whole wording might mean by
  another order or by being cut at every sign. A wording that has any other qualifier, in any way
  that it can be read, matches as an unknown one does. A known name has no qualifier.
- A wording that no rule mentions hides the stories that have it as a tag or as a part of one. An
  undeclared pairing matches in any order and by any synonyms, and so does a known name whose parts
  are standard tags in alphabetical order. A story's resolved name matches as its meaning and as
  itself.
- Beyond eight resolved names in a pairing, a reader who types both ambiguous and unambiguous names
  hides the story if just the sign and the number of names are the same.
- With mentions allowed, the wording of a mentioned name or typed pairing hides nothing, whether or
  not a rule knows it. So "Harry/Ron (mentioned)" is shown by excluding that pairing or Ron, but not
  Harry.
- In the demo, `--allow-mentions` is refused if no tag follows it.

### Refusals
- The rules are refused if a name or a qualifier is blank, a name has two senses, a tag has two
  spellings, a qualifier has two kinds on one side, or a rule refers to something that isn't a
  standard tag, even a synonym.
- They're also refused if a pairing has under two members or two lists of them, two pairings have
  the same members and sign, or tags imply each other. A tag may imply itself.
- A rule with several problems is listed with just the first.
