// Decides whether an answer is a reply to the open question, or is judged alone.
import ./chart { Chart }
import ./judge { Verdict }
import ./letters
import ./narrowing
import ./questions { Question }
import ./ranges
import ./words { Phrase }

// Returns the text that's judged, which has the question's words too if it's a reply, and the
// verdict on it. An answer that stands by itself is never taken as a reply to the question.
pub fn interpret(list: Chart, question: Question?, typed: Str) -> (Text, Verdict) {
  alone = judge.verdict(list, typed)
  open = question else return (typed, alone)
  if alone is :named(_) | :corrected(_) | :range(_) | :unclear | :count(_, _) {
    return (typed, alone)
  }

  phrase = letters.read(list, typed)
  if phrase.key == letters.read(list, open.asked).key { return (typed, alone) }

  reply = if goes_first(phrase) { "{typed} {open.asked}" } else { "{open.asked} {typed}" }
  narrowed = judge.verdict(list, reply)
  is_new_subject = (narrowed is :unknown | :broken_range(_) and not ranges.is_only_numbers(typed))
    or (alone is :too_broad(candidates)
      and not narrowing.narrows(list, open, Question(typed, candidates), narrowed.meant()))
  if is_new_subject { (typed, alone) } else { (reply, narrowed) }
}

// After "tooth", the number of a reply such as "second quadrant" would be taken for the tooth's.
fn goes_first(phrase: Phrase) -> Bool {
  phrase.key.numbers.size == 1 and phrase.words.size > 1 and words.is_number(phrase.words[0])
}
