# Notes

## Open questions about the spec
- **Is a story hidden when a name that's still ambiguous might mean the excluded tag?** We say yes,
  since readers need to avoid things dependably. The answer keeps what's certain apart from what's
  only possible, so the site can choose otherwise.
- **Is the other half of a pairing one of "the story's other tags"?** We say yes: each name in a
  pairing counts as a tag, so "Robin/Nancy Wheeler" tells us which Robin it is.

## Rules that must always hold
1. If I exclude a tag, I never get a story that has it, a synonym of it, or anything that implies it.
2. My story is never given a tag that my tags don't imply, and I can see the chain behind each one.
3. Nobody guesses who I meant. An ambiguous name is resolved only when my other tags leave one
   meaning.
4. My wording is never changed.
5. The order of my tags never matters.
