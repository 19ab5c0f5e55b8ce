# Reviews
Since these were written, the first review's bug 1 and all four of the second's have been fixed, except
that a list with Biceps beside Biceps femoris is still refused, as README.md says. The rest are open.

## 2027-01-07, at 939a602
I played the built program on screens from 3 by 3 to 80 by 24: hints under questions, dialogs and
drills, two drills that end together, a history that's cut short, empty or behind a link, and a list
from a pipe. Through a driver I tried about 10,000 misspelled names, one-slip misspellings of the
skeleton's broad answers, ranges, counts, chains of replies, and 48,000 random runs of odd text on four
lists. Nothing panicked, no saved round was lost, and I found no bug in hints or drills.

### Bugs, worst first
Each was seen in the built program, from a fresh round on the skeleton unless a list is given.

1. **A misspelled broad answer earns an unrelated bone, and gives its name away.**
   - Input: `cuniform`, alone or after `tarsals`.
   - Right: no credit. It's one slip from "cuneiform", which could mean three bones, so the quiz should
     ask which kind, as it does for `cuneiform` and `cuniforms`, or refuse it. SPEC.md has a broad answer
     bring a question, and accepts a misspelling only when it's close to exactly one entry.
   - Did: "✓ Hamate, though you typed “cuniform”", 1/120. That's a wrist bone, with the synonym
     "unciform". With `--only ankle`, the quiz says that it "isn't in this drill".
   - Likewise `cuneiform`, `medial`, `latral` earns Sacrum and closes the question. `fingr distal
     phalanx` earns the ring finger's, and `toe distal phalaux` the big toe's, though both ask for a
     number when they're spelled right.
2. **A phalanx of the middle toe or finger earns one of the second toe or the index finger.**
   - Input: `second phalanx of the middle toe`, or `middle finger phalanges 2`.
   - Right: no credit for Middle phalanx 2, since the middle digit is the third. NOTES.md says so of
     "phalanx 2 of the middle finger", and `middle finger phalanx 2` is refused.
   - Did: "✓ Middle phalanx 2", in Toes for the first and in Fingers for the second.
3. **A wrong answer is accepted once a typo is added to it.**
   - Input: `abductor magnis`, on a list that has just Adductor magnus and Abductor hallucis.
   - Right: refused, as `abductor magnus` is. NOTES.md says that a word that the list itself uses is
     never taken for a misspelling of another.
   - Did: "✓ Adductor magnus, though you typed “abductor magnis”".
4. **A misspelled number beside a plural earns nothing, and opens a question with nothing to choose.**
   - Input: `ribs` and then `twelth`. Also `twelth ribs` and `forth metacarpals`.
   - Right: Rib 12, as for `rib` and then `twelth`, or `ribs` and then `twelfth`. NOTES.md gives a
     spelled-out number one slip, and lets a plural stand beside a number.
   - Did: "Which kind of “ribs twelth”? 1 still to name." The reply `12` then "isn't on the list".
5. **The quiz asks for a group, and then won't take that group's name.**
   - Input: `phalanx 2`, `middle`, and at "in which group?", `fingers`.
   - Right: Middle phalanx 2 of the hand, as the reply `hand` earns, and as `toes` earns the foot's.
     NOTES.md says that a group's name is a reply if it can be. The rule that refuses "phalanx 2 of the
     middle finger" may be meant to win, but here the quiz itself put those words together.
   - Did: dropped the question, and asked "Which kind of “fingers”? 14 still to name." Likewise
     `phalanx`, `middle`, `fingers`, `2-5` gets "There's no “phalanx middle fingers 2”".
6. **The final chart cuts off a long forgotten name.**
   - Input: give up at 80 by 24, on a list called Arteries whose group "Branches of the superior
     mesenteric artery" has "Anterior branch of the inferior pancreaticoduodenal artery".
   - Right: the whole name, since SPEC.md has the final chart show what was forgotten.
   - Did: "✗Anterior branch of the inferior pancreaticod…". It doesn't wrap or scroll sideways.

### For the owner to decide
These follow the written rules, but could hurt a student.
- **Some counts still earn a bone.** `the 12 ribs` earns Rib 12, `the seven cervical vertebrae` C7, and
  `12 thoracic` T12.
- **Two slips reach other bones.** `chestbone` earns Zygomatic, `earbone` Mandible and `ribbone` Hip
  bone. `rib 1o`, with a letter for the zero, earns Rib 1.
- **A hint can be typed back as the answer.** For a name of four letters it's one slip away, so "Uln…"
  and then `uln` earns Ulna. The entry is still weak.
- **A chemical's numbers can be read as a range.** On a list of glycolysis, `2,3-diphosphoglycerate`
  earns both 2-Phosphoglycerate and 3-Phosphoglycerate.
- **Lists that differ only in their title and synonyms share a history.** After forgetting `Cat | gato`
  on a list called Spanish, `--weak` drills `Cat | chat` on one called French.
- **A very large list with shared names is slow to open.** Two groups that each have `Item {0-9999}`
  take 35 s, with nothing on the screen. 3,200 such entries take under a second.

## 2027-01-07, at a2769ff
The code is the same as in the review above, whose bugs are still open and aren't repeated here. I
played the built program where that review didn't: about 80 chains of questions and replies, most with
no misspelling, lists whose titles share words, ions and other scripts, and odd list files and state
folders. I also tried pasting, typing ahead, a list replaced during a round, and 4,000 random keys,
clicks and resizes. Nothing panicked, and no saved round was lost. A list of 7,500 entries opens in 4 s
and then answers at once, and a history of 20,000 rounds still loads and saves.

### Bugs, worst first
Each was seen in the built program, from a fresh round on the skeleton unless a list is given.

1. **Two broad answers in a row earn a bone that neither of them names.**
   - Input: `distal phalanx`, and then `middle phalanx of the finger`.
   - Right: no credit, and a question about the middle phalanges, as when the second is typed alone.
     Neither says which finger, and the second isn't about a distal phalanx. NOTES.md says that a broad
     answer earns nothing, and that another subject closes the question.
   - Did: "✓ Distal phalanx 3", 1/120.
   - Likewise `finger`, `middle phalanx`, `2-5` rightly earns four, but then `distal phalanx` and
     `proximal phalanx` each earn the third finger's. And `middle phalanx` with the reply `middle phalanx
     of the finger` earns Middle phalanx 3.
2. **A good list is refused if its title, or its file's name, mentions its groups.**
   - Input: a list called "Radius and ulna", whose group Radius has Head and Styloid process, and whose
     group Ulna has Head and Olecranon.
   - Right: it plays, as it does when it's called "Forearm". README.md says that two entries may share a
     name if a group tells them apart.
   - Did: exits with 2, saying that "Head" in Radius "can't be told from another entry".
   - With no title line, the same file plays as `forearm.txt` and is refused as `radius-and-ulna.txt`.
     With the synonyms "radial head" and "ulnar head" it opens, but `head` and then `radius` gets "in
     which group?" again.
   - A list is also refused if one group's name is part of another's, as when Biceps and Biceps femoris
     each have a Long head.
3. **Under such a title, an answer that gives the wrong group is accepted.**
   - Input: `olecranon radius`, on a list called "Radius and ulna" whose group Radius has Styloid
     process and whose group Ulna has Olecranon.
   - Right: refused, as it is under the title "Forearm". The list puts the olecranon on the ulna, and
     the quiz confirms the student's mistake.
   - Did: "✓ Olecranon". With `@extra of the`, so does `olecranon of the radius`.
4. **The quiz asks "in which group?" when it has been told, and no group's name will do.**
   - Input: `toes`, `distal`, and at "Give a number or a range", `1-5`.
   - Right: the five distal phalanges of the toes, or a question about what's missing, which is the word
     "phalanx". With `3` for `1-5`, the quiz does ask which kind. SPEC.md has it ask me to narrow a vague
     answer, and all five of these are in the group that I gave.
   - Did: "“toes distal 1-5” in which group? 5 still to name." The replies `toes` and `foot` each bring
     the same question again.

### For the owner to decide
These break no written rule, but could hurt a student.
- **Typing on after the last name throws the final chart away.** Its keys act at once, so after the
  third bone of `--only arm`, the a of `scaphoid` starts a whole round with "phoid" in the input. The
  drill is saved, but its chart can't be brought back.
- **A reply that's already all named closes the question.** After `ribs 1-7`, `ribs` and `true`, five
  ribs are still to name, but `8-12` is no longer taken for them.
- **"Middle phalanx" marks two other bones.** It says that 10 are still to name where there are 8, since
  it counts the middle finger's proximal and distal ones. Tab then gives "Pro…".
- **"&" and "and" aren't the same word.** `head and neck` "isn't on the list" that has Head & neck, and
  `bosnia & herzegovina` doesn't earn Bosnia and Herzegovina.
- **Long titles of groups look alike.** At 80 columns, "Branches of the internal carotid artery" and
  "Branches of the internal iliac artery" are both "Branches of the internal…", on the final chart too.
- **A list that's pasted from notes loads, but its plain names earn nothing.** For `* Femur`, `1. Femur`
  or `Femur # the thigh`, the answer `femur` gets "Which kind of “femur”?", with no warning at the start.
