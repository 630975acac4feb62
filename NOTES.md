# Notes

## Open questions about the spec
- **Is a story hidden when a name that's still ambiguous might mean the excluded tag?** We say yes,
  since readers need to avoid things dependably. The answer keeps what's certain apart from what's
  only possible, so the site can choose otherwise.
- **Is the other half of a pairing one of "the story's other tags"?** We say yes: each name in a
  pairing counts as a tag, so "Robin/Nancy Wheeler" tells us which Robin it is.
- **Should a known name with a sign also count as its parts?** We say no, since "Hurt/Comfort" isn't
  a couple. But if volunteers declare "Steve/OC" as a plain tag, it and "Steve/OC/Robin" get past an
  exclusion of Steve until they add a rule, while "OC/Steve" doesn't. A plain tag "A/B" likewise
  isn't the pairing of A and B. The parts could be `possible`, which would hide more stories.
- **Should a known name match its parts in another order?** Today that depends on the alphabet.
  Excluding "Dom/sub" hides "sub/Dom", but excluding its synonym or a broader tag doesn't, and
  excluding "Hurt/Comfort" doesn't hide "Comfort/Hurt". Any order could count, or none.
- **Is a pairing's name found in a longer tag with the same sign?** We say no, since "A/B/C" isn't
  "A/B". But if "H/D" is a synonym of a pairing, and "H" and "D" are unknown, then "H/D/Angst" and
  "H/D/" get past exclusions of the pairing and its members. It could be `possible` there.
- **Should a name that fits none of the story's worlds keep another one open?** We say no. So in
  "Batman", "Robin", "Steve", Robin is Dick Grayson, and excluding Robin Buckley doesn't hide the
  story, though Steve might be from her world. With yes, far fewer names would be resolved.
- **How far should excluding an undeclared pairing reach?** "Dick Grayson/OC" doesn't hide "Robin/OC"
  even in a Batman story, and "A/B & C" doesn't hide "B/A & C". Stories could be filed under those
  forms too.
- **Should more punctuation be ignored?** Curly double quotes, which phones type, differ from
  straight ones. Nothing is found inside parentheses, as in "Angst (MCD)", and two faces can make a
  pair of them, as in "sad :(/MCD/happy :)". Each of these needs a synonym today.
- **Should the library limit a story's tags?** We leave that to the site. README.md has the costs.

## Rules that must always hold
1. If I exclude a tag, I never get a story that has it, a synonym of it, or anything that implies it.
2. My story is never given a tag that my tags don't imply, and I can see the chain behind each one.
3. Nobody guesses who I meant. An ambiguous name is resolved only when my other tags leave one
   meaning.
4. My wording is never changed.
5. The order of my tags never matters.

## Other rules
- Two wordings are the same name if they differ only in case, spacing, invisible characters, curly
  apostrophes or Unicode form, such as full-width letters. Accents and other punctuation count.
- A name is never found inside a sentence or by a near spelling. "tw: death" is unknown until a
  volunteer makes it a synonym.
- A world is any standard tag, and counts whether it's typed, implied, or brought in by another name
  that was resolved.
- A name stays ambiguous if the story is in none of its worlds, even if it has just one meaning.
- A name also stays ambiguous if a rival meaning's world would follow from any meaning that fits the
  story, of this name or another. A name that fits none of the story's worlds holds up no other.
- A reader who excludes an ambiguous name excludes all of its meanings.
- A tag that no rule mentions is split at "&" and then at "/", except inside parentheses. Each part
  counts as a tag, even if the others are unknown or blank, as in "MCD/". A parenthesis that's never
  closed hides nothing.
- A known name, such as "Y/N", isn't split, even in a longer tag such as "Steve/Y/N". If two overlap,
  both count, unless one is wholly inside the other. Only a pairing's own name is split in a longer
  tag, so that "A/B/C" is three people.
- A typed pairing needs the same members and the same sign as the standard one. "A/B/C" and "A & B"
  don't imply "A/B" unless a volunteer says so.
- Each name in a typed pairing stands for one member, so with an ambiguous name a pairing is only
  possible if some choice of meanings gives all of its members. A name that's typed twice, as in
  "Robin/Robin", can mean two people.
- Excluding a pairing doesn't exclude its members.
- Excluding a tag that no rule mentions hides the stories that have that wording, as a tag or a part
  of one. For an undeclared pairing that's in any order and by any synonyms, but an ambiguous member
  only matches the same name, and a couple in a list only the same order. A known name isn't split,
  so it only matches another order of its parts if its own are alphabetical.
- An unknown or ambiguous name is listed once for each tag that it's in.
- A chain is one of the shortest from the names that were resolved by the time its tag was found.
  Picking a name out of a joined tag doesn't count as a step.
- The rules are refused if a name is blank or has two senses, a tag has two spellings, a rule refers
  to something that isn't a standard tag (even a synonym), a pairing has under two members, two
  pairings have the same members and sign, one has two lists of members, or tags imply each other.
  A tag may imply itself. A rule with several problems is listed with just the first.
