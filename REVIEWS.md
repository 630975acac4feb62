# Reviews

## 2027-01-08, of c73d779
I found two bugs. In each, declaring a qualifier shows a reader a story that they had excluded. I
found none in allowing mentions.

### What I tried
All of it went through a Rust caller that isn't committed, or the demo.
- About 150 wordings by hand, including gaps that README.md and NOTES.md name.
- 20,000 stories built from known answers, against both ways of excluding, and again with their tags
  reversed and repeated. All were right.
- Known names with each character of Unicode's first two planes, bar most ideographs and Hangul
  syllables, under a label, under a mention and in joined tags. Each name was found.
- 870,000 jumbled wordings under 14,000 random vocabularies. None panicked, listed an unknown name
  twice, misquoted its author in a chain, or got past an exclusion of its own wording.
- Tags with thousands of qualifiers, signs or parentheses, and the Rust tests with their million
  rules and their threads. No story took over a second.

### Bug 1: a second qualifier loses a guess at a name that has a qualifier's word in it
**Input.** The rules have the tag Rape/Non-Con, and the qualifiers "Non-" (denial, before),
"Graphic" (variant, before), "Implied/Referenced" (mention, before) and "(mentioned)" (mention,
after). A reader excludes "Rape/Non-Con", in either way. Each of these is a story's one tag:
"Graphic Non-Con/Rape", "Implied/Referenced Non-Con/Rape" and "Non-Con/Rape (mentioned)".

**Right answer.** Rape/Non-Con is `possible`, and all three are hidden. The bare "Non-Con/Rape" is,
as another order of that name. By NOTES.md, a variant "leaves its name to count as it would alone",
and rule 1 holds "under any qualifiers". All three are hidden if "Non-" isn't declared.

**What it did.** All three are shown, with nothing implied, possible or mentioned.

These do the same, so it needs no denial, and reaches a pairing's short name too:

| Further rules | Excluding | Hides | Wrongly shows |
|-|-|-|-|
| the tag Hurt/No Comfort, the denial "No" | Hurt/No Comfort | "No Comfort/Hurt" | "No Comfort/Hurt (mentioned)" |
| the tag Past Abuse/Trauma, the variant "past" | Past Abuse/Trauma | "Trauma/Past Abuse" | "Graphic Trauma/Past Abuse" |
| "HP/Dark One" for a pairing, the variants "Dark" and "past" | that pairing | "HP/Dark One/Angst" | "past HP/Dark One/Angst" |

### Bug 2: a qualifier with a sign in it cuts a known name that begins after that sign
**Input.** The rules have the tags Death and Implied Character Death, which implies Death, and the
qualifier "Mentioned/Implied" (mention, before). The story is "Mentioned/Implied Character Death",
and a reader excludes "Death" in the ordinary way.

**Right answer.** It's hidden, as it is if the qualifier isn't declared. NOTES.md says "A known name
is never cut", and "A sign inside a qualifier doesn't split the tag, unless the qualifier would cut
a known name".

**What it did.** It's shown, with nothing implied, possible or mentioned, and "Character Death" is
unknown. Likewise, with the mention "Implied/Referenced" and the tag Referenced Suicide, excluding
that tag shows "Implied/Referenced Suicide".

### For the owner to decide
These keep to the written rules, but could hurt a reader. In the first seven, a story is shown.
1. **README.md's advice to make "Dark!Harry" a tag loses his pairings.** Excluding Drarry hides
   "Dark!Harry/Draco" and "Draco/Dark!Harry". Once Dark!Harry is a tag, even one that implies Harry
   Potter, it shows both. A synonym "Harry/Draco" brings back just the first. Should a pairing be
   possible through a tag that implies its member?
2. **A reader's own word can pass for a qualifier.** Once "Non-" is a denial, excluding
   "Non-Con/Rape" reports no tag, and shows even the story "Rape/Non-Con", which it hid before.
3. **A qualified exclusion is very narrow.** Excluding "Graphic Violence" shows "past Graphic
   Violence", and excluding "past Draco/Harry" shows "past Harry/Draco". Even a space counts:
   excluding "Dark!Harry" shows "Dark! Harry".
4. **A denial reaches through a meaning that the story rules out.** Where Robin Buckley and Nancy
   are a declared pairing, excluding Nancy shows ["Batman", "No Robin/Nancy"], but hides
   ["Batman", "No Dick Grayson/Nancy"].
5. **One more part defeats a pairing or a guess.** Excluding Drarry shows "Harry/Draco/Angst" and
   "D/H/Angst". Excluding Rape/Non-Con shows "Non-Con/Rape/Angst".
6. **An undeclared pairing with an ambiguous name** isn't matched by its meanings. Excluding
   "Steve/Eddie" shows "Steve Harrington/Eddie", and so does the reverse in a story with no world.
7. **Parentheses, commas and spaces hide a name.** Excluding Death shows "Angst (MCD)",
   "sad :(/MCD/happy :)" and "Angst, Suicide". Excluding Suicide shows "tw : suicide".
8. **Allowing mentions still hides some plain mentions,** as the open question in NOTES.md says.
   Excluding Drarry hides "D/H (mentioned)". Excluding "Alcohol" hides
   "Implied/Referenced Drugs/Alcohol", though excluding "Drugs" shows it.
