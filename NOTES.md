# Notes

## Rules that must always hold
1. A name that only one entry has always wins, when I type it as the list writes it, in any case.
2. A misspelling is accepted only when it's close to exactly one entry.
3. Each entry counts once, however many of its synonyms I type, and I never lose one.
4. Every group's total equals the sum of its parts.
5. A broad answer or a count earns nothing, and a range earns just the numbers that I gave. That holds
   even if I misspell the broad answer, or type it after another that it doesn't narrow. A misspelling
   that's just as near to an entry as to a broad answer earns the entry only if no such broad answer
   could mean another, named or not and target or not.
6. No entry's name is shown to me before I've recalled it or ended the round.
7. A round that was saved is never lost or overwritten.
8. A drill never makes an answer easier. It earns just the targets that it would earn in a whole round
   with the same question open.
9. A drill never changes which groups always come last, or whether an entry outside it is weak.
10. A hint earns nothing, and never changes how an answer is judged.
11. An entry that I took a hint for is weak once that round or drill is saved.
12. When I give a group's whole name I mean that group, whatever the list is called. But a word of the
    title never gets a right answer refused just because it's part of a group's name that neither I nor
    the title gave in full, even if I give the whole title.
13. The quiz never asks for a group when all that I could mean, named or not and target or not, is in one.

A drill is a round, so these rules hold in it too, though only its targets are earned and counted.

## Other rules

### Names
- If two entries have exactly the same name, as the phalanges of the hand and the foot do, neither
  wins, and the quiz asks which is meant.
- Part of a name is a broad answer, even if only one entry has it, as with "concha".
- An answer may join words from several of an entry's names, as "inferior nasal turbinate" does. It's
  refused if a word from a name that it gives only in part spells another entry too, as in "distal
  middle phalanx 3".
- An answer is refused if it starts a longer name that has the same words, so "phalanx 2 of the middle
  finger" isn't Middle phalanx 2.
- Where names differ only in a final + or -, an answer with neither is broad, unless it's a name too.
  That goes for groups' names as well. The sign can be the reply, and a hyphen, as in "a-type", is no
  sign. A final dash with no such twin may be left out, so "ab" earns Ab-.

### Misspellings
- **Rivals.** A misspelling is refused if it's close to a group's name as well as an entry's, as "tarus"
  is to Tarsus and Talus, unless the group holds just that entry, as Pelvis does Hip bone. An entry is
  still a rival if it's already named, or has the same words and numbers in other places.
- **Ties.** A misspelling of one entry is a broad answer if that takes fewer slips, and no question or
  reply turns it back into the entry. If they're equally near, it earns the entry where rule 5 allows,
  as "frontall" does beside "frontale". Otherwise it's refused as close to more than one name.
- **Words that are never slips.** A word of a group or an entry is never taken for a misspelling of
  another, and nor is "and". Nor is one of the title, unless it's close to one in a group's name that's
  given in full. A number in digits is never corrected, and one that's spelled out gets one slip, as in
  "twelth".
- **Single letters.** A misspelling has to keep any word of the name that's a single letter, so
  "chromosomes" isn't X chromosome. The s after an apostrophe isn't such a word. A name with another
  letter is still a rival, unless that letter starts it. So "vitamn c" is refused on a list that has
  Vitamin D too, while "x chromosme" earns X chromosome beside Y.

### Words that a title or a region shares with a group
A region here is any group that holds other groups. A word that's given up to a group means that group.
One that the title keeps may be added to any answer, and by itself means the whole list.
- **The title** gives up the words of a group's name or synonym if all of that name is in my answer or
  in the title, and not the words of the group's other names. So on "Bones of the skull", "frontal bone"
  earns Frontal though another group is called Facial bones. A synonym of the title counts as the title.
  - A word counts toward the whole name in the singular, in a plural in -s, -es or -ies, or with a slip,
    as the "legs" of "Arms and legs" does for Leg. A number has to be exact.
  - The title keeps the word after all if I give another word that it keeps, as in "deltoid shoulder
    muscles", unless I give the group's whole name too. Even then it keeps it if I give the rest of the
    title, as in "radius and ulna olecranon".
- **A region** gives up a word only if I give the whole of the group's name, so "rib sternum" is
  refused. It keeps the word after all if I give the rest of its own name, as in "rib cage sternum".

### Numbers
- Numbers can be words up to ninety-nine, or Roman numerals up to twenty, but a word by itself, such
  as Xi, is a name. "Twenty-one" is one number and not a range. So groups called just "I" and "II",
  or "First" and "Second", can't tell entries apart.
- In an answer, a lone I, V or X is a letter if the rest is like a name that starts with it, so
  "chromosome x" is X chromosome. Otherwise it's a numeral, as in "v metacarpal". It's also a numeral
  after a word that has it as one in a name, so "factor x" is Factor X even beside X factor.
- Beside a number, a plural isn't a misspelling, so "ribs 3" is Rib 3.
- A number goes with the word before it, or if that has one already, with the word after. So
  "quadrant 1 tooth 2" and "second tooth first quadrant" are the same tooth, and "quadrant 1 tooth" is
  broad. A number may be repeated only with a word each time, so "section 2.2" isn't Section 2. Numbers
  that stand side by side in a name keep their order, so "code 1.3" isn't Code 3.1.
- Where a name joins digits to letters, an answer must have them in the same place among those
  letters, even if it's misspelled. So "ho2" and "h2o2" aren't H2O, and "1 t" isn't T1, while "h 2 o"
  and "t vertebra 1" are. Any space or punctuation in the name, as in Carbon-14, leaves its number free.
- **Ranges.** A range may run backward, and only the last part of a number can vary, as in 1.1-1.4 or
  1.1-4. It's all or nothing, and entries in it that are already named are skipped. What looks like a
  range is taken as one name only if that name, or a group's around it, has those numbers, as "War of
  1914-1918" does.
- **Counts.** An answer is a count if its only number comes first and isn't an ordinal or a Roman
  numeral, a later word ends in "s" or "ae", its other words are a broad answer, and no name starts with
  that number, not even a group's or the title. The number may be misspelled, as in "twelv costae",
  unless it's as near to an ordinal. A question and its reply can make a count too, as "ribs" and then
  "7 true" do. The quiz goes on as if just a count's words had been typed, except that they earn
  nothing. So where they would settle the open question, as those of "5 toes" would after "distal
  phalanx 1", it stays open.

### Questions
- The quiz asks which kind if what I could mean have different names, apart from their numbers.
  Otherwise it asks for a number if that's missing, then for a group if they're in several, and
  failing that, which kind.
- A question stays open until its targets are all named, another subject is typed, or Esc is pressed.
- An answer that stands by itself is never taken as a reply, but a group's name is if it can be. So
  while "ribs" is open, "thoracic" and then "1-12" earn the ribs and not the vertebrae. A reply such as
  "second quadrant" is put before the question's words, and any other after them, so the prompt shows
  "ribs thoracic".
- A broad answer is another subject if it would fit the question only by parting a word from the one
  that it was said of, or by counting a repeated word twice. So after "middle phalanx of the finger",
  "distal" and "middle phalanx" bring their own questions, while "middle" and "middle finger" are replies.

### The chart and hints
- The list's title and its top regions always show, so an entry with the same name is given away. A
  group inside a region shows its title once it has a member named, or in a drill from the start. If
  that title has all the words of an entry's name or synonym, it also waits until I've typed that entry,
  target or not. I've typed it if a whole round would have accepted it, even if I misspelled it or a
  range skipped it.
- A recalled entry is shown in full, even if another's name is in it, as Nasal is in Inferior nasal
  concha.
- Groups that tie for last all come last, unless every group beside them ties too.
- A hint is cut short until it no longer has all the words of a name or synonym of an entry that I
  haven't typed, target or not, and it doesn't grow once it's given. So T10's is "T…", or "T1…" if I'd
  already typed T1, and a name of one letter gets just "…". "A…" doesn't give A- away on a list that has
  A+ too. Its characters are those that I see, so a letter with its accent is one, and so is a space.
- Hints go in the order of the screen, and not of the list's file. So an entry that's written after one of
  its group's subgroups is hinted before theirs.
- A hint leaves the reply to my last answer on the screen. "No more hints." takes that reply's place
  until my next answer or Esc.

### Drills
- A drill on every entry is a whole round, however it was started.
- A right or broad answer with no target "isn't in this drill", and opens no question. Nor does a count
  whose words have none. Such an answer closes the open question only if it's another subject, so in a
  drill of the hand, "phalanges" stays open after the reply "foot", and closes after "vertebra". A range
  skips the entries that aren't targets, and a question counts and marks only targets.
- `--only` takes a group's name or synonym, or else the list's title, in any case but otherwise as
  it's written. Anything else exits with 2, before the history is read.
- With nothing weak or no history yet, `--weak` prints "Nothing to drill." and exits with 0. If the
  history can't be read, it exits with 2. Rounds that were saved before there were drills have no
  bearing on what's weak.

### Saving and exiting
- A round isn't saved if a signal ends it.
- A history belongs to a list's entries and groups, in their order. Changing those starts a new one,
  while changing synonyms or the file's name doesn't.
- If a round can't be saved, the final chart says so, and quitting from there exits with 1. A damaged
  history is left as it is. A list that can't be used exits with 2, and Ctrl-C with 130.
