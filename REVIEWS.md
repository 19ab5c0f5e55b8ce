# Reviews

## 2027-01-07, at 939a602
I played the built program on screens from 3 by 3 to 80 by 24: hints under questions, dialogs and
drills, two drills that end together, a history that's cut short, empty or behind a link, and a list
from a pipe. Through a driver I tried about 10,000 misspelled names, one-slip misspellings of the
skeleton's broad answers, ranges, counts, chains of replies, and 48,000 random runs of odd text on four
lists. Nothing panicked, no saved round was lost, and I found no bug in hints or drills.

### Bugs, worst first
Each was seen in the built program, from a fresh round on the skeleton unless a list is given.

1. **A misspelled broad answer earns an unrelated bone, and gives its name away.**
   - Input: `cuniform`, alone or after `tarsals`.
   - Right: no credit. It's one slip from "cuneiform", which could mean three bones, so the quiz should
     ask which kind, as it does for `cuneiform` and `cuniforms`, or refuse it. SPEC.md has a broad answer
     bring a question, and accepts a misspelling only when it's close to exactly one entry.
   - Did: "✓ Hamate, though you typed “cuniform”", 1/120. That's a wrist bone, with the synonym
     "unciform". With `--only ankle`, the quiz says that it "isn't in this drill".
   - Likewise `cuneiform`, `medial`, `latral` earns Sacrum and closes the question. `fingr distal
     phalanx` earns the ring finger's, and `toe distal phalaux` the big toe's, though both ask for a
     number when they're spelled right.
2. **A phalanx of the middle toe or finger earns one of the second toe or the index finger.**
   - Input: `second phalanx of the middle toe`, or `middle finger phalanges 2`.
   - Right: no credit for Middle phalanx 2, since the middle digit is the third. NOTES.md says so of
     "phalanx 2 of the middle finger", and `middle finger phalanx 2` is refused.
   - Did: "✓ Middle phalanx 2", in Toes for the first and in Fingers for the second.
3. **A wrong answer is accepted once a typo is added to it.**
   - Input: `abductor magnis`, on a list that has just Adductor magnus and Abductor hallucis.
   - Right: refused, as `abductor magnus` is. NOTES.md says that a word that the list itself uses is
     never taken for a misspelling of another.
   - Did: "✓ Adductor magnus, though you typed “abductor magnis”".
4. **A misspelled number beside a plural earns nothing, and opens a question with nothing to choose.**
   - Input: `ribs` and then `twelth`. Also `twelth ribs` and `forth metacarpals`.
   - Right: Rib 12, as for `rib` and then `twelth`, or `ribs` and then `twelfth`. NOTES.md gives a
     spelled-out number one slip, and lets a plural stand beside a number.
   - Did: "Which kind of “ribs twelth”? 1 still to name." The reply `12` then "isn't on the list".
5. **The quiz asks for a group, and then won't take that group's name.**
   - Input: `phalanx 2`, `middle`, and at "in which group?", `fingers`.
   - Right: Middle phalanx 2 of the hand, as the reply `hand` earns, and as `toes` earns the foot's.
     NOTES.md says that a group's name is a reply if it can be. The rule that refuses "phalanx 2 of the
     middle finger" may be meant to win, but here the quiz itself put those words together.
   - Did: dropped the question, and asked "Which kind of “fingers”? 14 still to name." Likewise
     `phalanx`, `middle`, `fingers`, `2-5` gets "There's no “phalanx middle fingers 2”".
6. **The final chart cuts off a long forgotten name.**
   - Input: give up at 80 by 24, on a list called Arteries whose group "Branches of the superior
     mesenteric artery" has "Anterior branch of the inferior pancreaticoduodenal artery".
   - Right: the whole name, since SPEC.md has the final chart show what was forgotten.
   - Did: "✗Anterior branch of the inferior pancreaticod…". It doesn't wrap or scroll sideways.

### For the owner to decide
These follow the written rules, but could hurt a student.
- **Some counts still earn a bone.** `the 12 ribs` earns Rib 12, `the seven cervical vertebrae` C7, and
  `12 thoracic` T12.
- **Two slips reach other bones.** `chestbone` earns Zygomatic, `earbone` Mandible and `ribbone` Hip
  bone. `rib 1o`, with a letter for the zero, earns Rib 1.
- **A hint can be typed back as the answer.** For a name of four letters it's one slip away, so "Uln…"
  and then `uln` earns Ulna. The entry is still weak.
- **A chemical's numbers can be read as a range.** On a list of glycolysis, `2,3-diphosphoglycerate`
  earns both 2-Phosphoglycerate and 3-Phosphoglycerate.
- **Lists that differ only in their title and synonyms share a history.** After forgetting `Cat | gato`
  on a list called Spanish, `--weak` drills `Cat | chat` on one called French.
- **A very large list with shared names is slow to open.** Two groups that each have `Item {0-9999}`
  take 35 s, with nothing on the screen. 3,200 such entries take under a second.
