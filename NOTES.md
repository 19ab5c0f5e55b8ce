# Notes

## Open questions
- **Is a left and a right bone one entry or two?** One, since the name is what's being recalled. So
  the skeleton's 206 bones are 120 entries.
- **What if two entries have exactly the same name,** as the phalanges of the hand and the foot do?
  Neither wins, and the quiz asks which is meant.
- **How long is "always"?** The last five rounds on that list, and at least two. Over all rounds, one
  odd round would hide a weak group for good.
- **Do the groups' names count as prompts?** Yes, since "Metacarpals" gives its members away. Only
  the top regions show from the start, and a group inside one shows once it has a member named.

## Rules that must always hold
1. An exact name always wins: if I type a name that only one entry has, I get that entry.
2. A misspelling is accepted only when it's close to exactly one entry.
3. Each entry counts once, however many of its synonyms I type, and I never lose one.
4. Every group's total equals the sum of its parts.
5. A broad answer earns nothing, and a range earns just the numbers that I gave.
6. No entry's name is shown to me before I've recalled it or ended the round.
7. A round that was saved is never lost or overwritten.
