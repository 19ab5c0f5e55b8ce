// What the quiz says to an answer. It only ever names entries that the answer earned.
import extra/tui { Run, Style }
import ./chart { Chart, NodeId }
import ./judge
import ./letters
import ./ranges
import ./round { Outcome, Round }
import ./words { Key }

const good = Style { color: :green }
const asking = Style { color: :yellow }
const refused = Style { color: :red }

pub fn on(outcome: Outcome, current: Round) -> Run {
  list = current.list.value
  typed = outcome.understood
  (text, style): (Text, Style) = match outcome.verdict {
    :count(_, _) if outcome.is_outside =>
      ("A count isn't enough, and that isn't in this drill.", Style {})
    _ if outcome.is_outside => ("“{typed}” isn't in this drill.", Style {})
    :named(entry) | :corrected(entry) if outcome.added.is_empty() =>
      ("You already have {list.title(entry)}.", Style {})
    :named(entry) => ("✓ {list.title(entry)}", good)
    :corrected(entry) => ("✓ {list.title(entry)}, though you typed “{typed}”.", good)
    :range(_) if outcome.added.is_empty() => ("You already have all of those.", Style {})
    :range(_) => ("✓ {outcome.added.size} more from “{typed}”.", good)
    :broken_range(member) => ("There's no “{member}”, so none of that range counts.", refused)
    :unclear => ("“{typed}” is close to more than one name. Check the spelling.", asking)
    :too_broad(candidates) => ask_which(typed, candidates, current)
    :count(_, _) => refuse_count(current)
    :unknown if typed.has(',') or typed.contains(" and ") =>
      ("“{typed}” isn't on the list. Try one name at a time.", refused)
    :unknown => ("“{typed}” isn't on the list.", refused)
  }

  Run { text, style }
}

fn ask_which(typed: Str, candidates: [NodeId], current: Round) -> (Text, Style) {
  left = current.unnamed_count(candidates)
  if left == 0 {
    return ("You already have all that “{typed}” could mean.", Style {})
  }

  ("{question(typed, candidates, current.list.value)} {left} still to name.", asking)
}

// This leaves out how many are still to name, so that it fits on one line.
fn refuse_count(current: Round) -> (Text, Style) {
  open = current.question
    else return ("A count isn't enough, but you already have all of those.", Style {})

  ("A count isn't enough. {question(open.asked, open.candidates, current.list.value)}", asking)
}

// Asks for whatever sets the candidates apart.
fn question(typed: Str, candidates: [NodeId], list: Chart) -> Text {
  keys = candidates.map(entry => list.nodes[entry].names[0].key)
  is_one_kind = keys.all(key => key.letters == keys[0].letters)
  is_one_group =
    candidates.all(entry => list.nodes[entry].parent == list.nodes[candidates[0]].parent)
  wants_number = if candidates is [only] {
    needs_only_number(list, typed, only)
  } else {
    is_one_kind and lacks_number(list, typed, keys, is_one_group)
  }

  if wants_number {
    "Which “{typed}”? Give a number or a range."
  } else if is_one_kind and not is_one_group {
    "“{typed}” in which group?"
  } else {
    "Which kind of “{typed}”?"
  }
}

// An answer that only one entry fits lacks a number if all of its names have one, and that would
// do.
fn needs_only_number(list: Chart, typed: Str, entry: NodeId) -> Bool {
  names = list.nodes[entry].names
  numbered = ([copy typed] + names[0].key.numbers).join(" ")
  names.all(name => not name.key.numbers.is_empty())
    and judge.verdict(list, numbered).earned() == [entry]
}

// `keys` are those of the titles of several candidates.
fn lacks_number(list: Chart, typed: Str, keys: [Key], is_one_group: Bool) -> Bool {
  answer = letters.read(list, typed)
  if answer.key.numbers.size < keys[0].numbers.size { return true }

  // A number may be the group's, as in "quadrant 1 tooth". So one is still missing if the answer,
  // or a member of its range, fits entries with different numbers.
  given: i128 = if ranges.parse(answer) is some(range) {
    range.spans.sum(span => i128(span.last) - span.first + 1)
  } else {
    1
  }

  is_one_group and Set.of(keys).size > given
}
