// What the quiz says to an answer. It only ever names entries that the answer earned.
import extra/tui { Run, Style }
import ./chart { Chart, NodeId }
import ./letters
import ./round { Outcome, Round }

const good = Style { color: :green }
const asking = Style { color: :yellow }
const refused = Style { color: :red }

pub fn on(outcome: Outcome, current: Round) -> Run {
  list = current.list.value
  typed = outcome.understood
  (text, style): (Text, Style) = match outcome.verdict {
    :count(_, _) if outcome.is_outside =>
      ("A count isn't enough, and that isn't in this drill.", Style {})
    _ if outcome.is_outside => ("“{typed}” isn't in this drill.", Style {})
    :named(entry) | :corrected(entry) if outcome.added.is_empty() =>
      ("You already have {list.title(entry)}.", Style {})
    :named(entry) => ("✓ {list.title(entry)}", good)
    :corrected(entry) => ("✓ {list.title(entry)}, though you typed “{typed}”.", good)
    :range(_) if outcome.added.is_empty() => ("You already have all of those.", Style {})
    :range(_) => ("✓ {outcome.added.size} more from “{typed}”.", good)
    :broken_range(member) => ("There's no “{member}”, so none of that range counts.", refused)
    :unclear => ("“{typed}” is close to more than one name. Check the spelling.", asking)
    :too_broad(candidates) => ask_which(typed, candidates, current)
    :count(_, _) => refuse_count(current)
    :unknown if typed.has(',') or typed.contains(" and ") =>
      ("“{typed}” isn't on the list. Try one name at a time.", refused)
    :unknown => ("“{typed}” isn't on the list.", refused)
  }

  Run { text, style }
}

fn ask_which(typed: Str, candidates: [NodeId], current: Round) -> (Text, Style) {
  left = current.unnamed_count(candidates)
  if left == 0 {
    return ("You already have all that “{typed}” could mean.", Style {})
  }

  ("{question(typed, candidates, current.list.value)} {left} still to name.", asking)
}

// This leaves out how many are still to name, so that it fits on one line.
fn refuse_count(current: Round) -> (Text, Style) {
  open = current.question
    else return ("A count isn't enough, but you already have all of those.", Style {})

  ("A count isn't enough. {question(open.asked, open.candidates, current.list.value)}", asking)
}

// Asks for whatever sets the candidates apart.
fn question(typed: Str, candidates: [NodeId], list: Chart) -> Text {
  keys = candidates.map(entry => list.nodes[entry].names[0].key)
  if keys.size == 1 or keys.any(key => key.letters != keys[0].letters) {
    "Which kind of “{typed}”?"
  } else if letters.read(list, typed).key.numbers.size < keys[0].numbers.size {
    "Which “{typed}”? Give a number or a range."
  } else {
    "“{typed}” in which group?"
  }
}
