# Reviews

## 2027-01-08, of c73d779
I found two bugs. In each, declaring a qualifier shows a reader a story that they had excluded. I
found none in allowing mentions.

### What I tried
All of it went through a Rust caller that isn't committed, or the demo.
- About 150 wordings by hand, including gaps that README.md and NOTES.md name.
- 20,000 stories built from known answers, against both ways of excluding, and again with their tags
  reversed and repeated. All were right.
- Known names with each character of Unicode's first two planes, bar most ideographs and Hangul
  syllables, under a label, under a mention and in joined tags. Each name was found.
- 870,000 jumbled wordings under 14,000 random vocabularies. None panicked, listed an unknown name
  twice, misquoted its author in a chain, or got past an exclusion of its own wording.
- Tags with thousands of qualifiers, signs or parentheses, and the Rust tests with their million
  rules and their threads. No story took over a second.

### Bug 1: a second qualifier loses a guess at a name that has a qualifier's word in it
**Input.** The rules have the tag Rape/Non-Con, and the qualifiers "Non-" (denial, before),
"Graphic" (variant, before), "Implied/Referenced" (mention, before) and "(mentioned)" (mention,
after). A reader excludes "Rape/Non-Con", in either way. Each of these is a story's one tag:
"Graphic Non-Con/Rape", "Implied/Referenced Non-Con/Rape" and "Non-Con/Rape (mentioned)".

**Right answer.** Rape/Non-Con is `possible`, and all three are hidden. The bare "Non-Con/Rape" is,
as another order of that name. By NOTES.md, a variant "leaves its name to count as it would alone",
and rule 1 holds "under any qualifiers". All three are hidden if "Non-" isn't declared.

**What it did.** All three are shown, with nothing implied, possible or mentioned.

These do the same, so it needs no denial, and reaches a pairing's short name too:

| Further rules | Excluding | Hides | Wrongly shows |
|-|-|-|-|
| the tag Hurt/No Comfort, the denial "No" | Hurt/No Comfort | "No Comfort/Hurt" | "No Comfort/Hurt (mentioned)" |
| the tag Past Abuse/Trauma, the variant "past" | Past Abuse/Trauma | "Trauma/Past Abuse" | "Graphic Trauma/Past Abuse" |
| "HP/Dark One" for a pairing, the variants "Dark" and "past" | that pairing | "HP/Dark One/Angst" | "past HP/Dark One/Angst" |

### Bug 2: a qualifier with a sign in it cuts a known name that begins after that sign
**Input.** The rules have the tags Death and Implied Character Death, which implies Death, and the
qualifier "Mentioned/Implied" (mention, before). The story is "Mentioned/Implied Character Death",
and a reader excludes "Death" in the ordinary way.

**Right answer.** It's hidden, as it is if the qualifier isn't declared. NOTES.md says "A known name
is never cut", and "A sign inside a qualifier doesn't split the tag, unless the qualifier would cut
a known name".

**What it did.** It's shown, with nothing implied, possible or mentioned, and "Character Death" is
unknown. Likewise, with the mention "Implied/Referenced" and the tag Referenced Suicide, excluding
that tag shows "Implied/Referenced Suicide".

### For the owner to decide
These keep to the written rules, but could hurt a reader. In the first seven, a story is shown.
1. **README.md's advice to make "Dark!Harry" a tag loses his pairings.** Excluding Drarry hides
   "Dark!Harry/Draco" and "Draco/Dark!Harry". Once Dark!Harry is a tag, even one that implies Harry
   Potter, it shows both. A synonym "Harry/Draco" brings back just the first. Should a pairing be
   possible through a tag that implies its member?
2. **A reader's own word can pass for a qualifier.** Once "Non-" is a denial, excluding
   "Non-Con/Rape" reports no tag, and shows even the story "Rape/Non-Con", which it hid before.
3. **A qualified exclusion is very narrow.** Excluding "Graphic Violence" shows "past Graphic
   Violence", and excluding "past Draco/Harry" shows "past Harry/Draco". Even a space counts:
   excluding "Dark!Harry" shows "Dark! Harry".
4. **A denial reaches through a meaning that the story rules out.** Where Robin Buckley and Nancy
   are a declared pairing, excluding Nancy shows ["Batman", "No Robin/Nancy"], but hides
   ["Batman", "No Dick Grayson/Nancy"].
5. **One more part defeats a pairing or a guess.** Excluding Drarry shows "Harry/Draco/Angst" and
   "D/H/Angst". Excluding Rape/Non-Con shows "Non-Con/Rape/Angst".
6. **An undeclared pairing with an ambiguous name** isn't matched by its meanings. Excluding
   "Steve/Eddie" shows "Steve Harrington/Eddie", and so does the reverse in a story with no world.
7. **Parentheses, commas and spaces hide a name.** Excluding Death shows "Angst (MCD)",
   "sad :(/MCD/happy :)" and "Angst, Suicide". Excluding Suicide shows "tw : suicide".
8. **Allowing mentions still hides some plain mentions,** as the open question in NOTES.md says.
   Excluding Drarry hides "D/H (mentioned)". Excluding "Alcohol" hides
   "Implied/Referenced Drugs/Alcohol", though excluding "Drugs" shows it.

## 2027-01-08, of b3f5cb4
I found three more bugs. Two show a reader a story that they had excluded, and one gives a story a
tag that it doesn't imply. The numbers go on from the review above, whose bugs aren't yet mended.

### What I tried
All of it went through Rust callers that aren't committed, or the demo.
- 330,000 joined tags under 8,800 random vocabularies whose names overlap, each compared with itself
  under labels, variants and mentions. That found bugs 3 and 4.
- About 130 stories by hand, with repeated members, crossovers, and qualifiers such as "tw //".
- 30,000 stories against the library as it was before mentions were allowed (c8cb857). The lists,
  chains and ordinary exclusions were the same, and an old index worked as README.md says.
  Shuffling and repeating the rules changed no answer, nor any of 95 refusals.
- Six threads resolving while the vocabulary was replaced 100 times, and 20,000 short-lived threads.
  No answer changed, and I saw no leak. A call on too small a stack is refused with an error.
- Names in other cases and Unicode forms, in another order or with a label inside. Only Turkish
  (gap 12) failed for a name that's likely to be typed.
- Two characters in 100,000 pairings each, by names with 5,000 meanings. No story took 2 seconds.

### Bug 3: a qualifier in the middle of a known name loses it, if the name has a qualifier's word
**Input.** The rules have the tag Rape/Non-Con, which has the synonym "Noncon" and implies the tag
Sexual Violence. The qualifiers, all before, are "tw:" (label), "Graphic" (variant) and "Non-"
(denial). One story is "Graphic Rape/Graphic Non-Con", and another is "tw: Rape/tw: Non-Con".

**Right answer.** Both tags are `possible`, and excluding either hides both stories, as it does if
"Non-" isn't declared. By README.md, a qualifier in the middle of a known name leaves it `possible`.

**What it did.** Nothing is implied, possible or mentioned. Excluding "Noncon" or "Sexual Violence",
in either way, shows both stories, and excluding "Rape/Non-Con" shows the first.

It needs no denial. With the tag Past Abuse/Trauma and the variants "past" and "Graphic", excluding
that tag shows "Past Abuse/Graphic Trauma". Unlike bug 1, the name is in its own order, and a label
is enough to lose it.

### Bug 4: a qualifier in the middle of a known name loses it, if another known name overlaps it
**Input.** The rules have the tags Rape/Non-Con and Non-Con/Dub-Con, and the qualifier "Graphic"
(variant, before). The story is "Rape/Graphic Non-Con/Dub-Con", and a reader excludes
"Rape/Non-Con", in either way. Here no name has a qualifier's word in it.

**Right answer.** Rape/Non-Con is `possible`, and the story is hidden. NOTES.md says "If two
overlap, both count", and makes a name with a qualifier in its middle a guess. The story is hidden
without "Graphic", and also if Non-Con/Dub-Con isn't a tag.

**What it did.** It's shown. Non-Con/Dub-Con is implied, and nothing is possible. With the label
"tw:", "tw: Rape/tw: Non-Con/Dub-Con" does the same.

### Bug 5: a couple is given a trio's tag, if the trio lists a member twice
**Input.** The rules have the tags Steve, OC, Threesome and Steve/OC/OC. The last is the romantic
pairing of [Steve, OC, OC], which is Steve with two original characters, and it implies Threesome.
The story is "Steve/OC".

**Right answer.** It implies just Steve and OC. By NOTES.md, "Each name in a typed pairing stands
for one member", so two names can't give three, and rule 2 forbids a tag that isn't implied.

**What it did.** The rules compile, and the story implies Steve/OC/OC and Threesome too, so
excluding Threesome hides it. Declaring the couple as well is refused as a clash.

The reverse looks deliberate, as pairings.tests expects it, so the owner should settle both. With
just the couple declared, "Steve/OC/OC" implies it, though "A/B/C" isn't meant to imply "A/B".

### For the owner to decide
These could be read as keeping to the written rules. In the first four, a story is shown.

9. **A mention can lose a pairing in a crossover.** With the demo's rules, the ordinary exclusion of
   Ronance hides ["Batman", "Robin/Nancy"]. It shows ["Batman", "Robin/Nancy (mentioned)"], which
   mentions Dick Grayson instead. That's because a mention holds up no name, but rule 9 says that it
   hides a story "as its name would". Which comes first?
10. **A meaning in one world changes stories in another.** Where "H/C" means Hurt/Comfort in Gen,
    excluding Hurt/Comfort hides ["Gen", "H/C/Angst"]. Once "H/C" also means the pairing Huddy in
    House MD, that story is shown, and Huddy is `possible` in it. README.md names this limit.
11. **Making "Steve Rogers/OC" a plain tag narrows its exclusion.** With "Steve" as a synonym,
    excluding "Steve Rogers/OC" hides "Steve/OC" until that tag is declared, and then shows it.
    "Bucky Barnes/OC" goes on hiding "Bucky/OC", just because its parts are in alphabetical order.
12. **"Case" and "spacing" are narrower than NOTES.md suggests.** Excluding the Turkish "İntihar"
    (suicide) shows "intihar", and "Kayıp" shows "KAYIP". Excluding "Robin (DCU)" shows
    "Robin(DCU)", and "Major Character Death" shows "#MajorCharacterDeath".
13. **The demo's `explain` leaves out the `possible` tags.** It prints nothing for "No Dark!MCD",
    though excluding Death hides that story.
