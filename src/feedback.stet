// What the quiz says to an answer. It only ever names entries that the answer earned.
import extra/tui { Run, Style }
import ./chart { NodeId }
import ./round { Outcome, Round }

const good = Style { color: :green }
const asking = Style { color: :yellow }
const refused = Style { color: :red }

pub fn on(outcome: Outcome, current: Round) -> Run {
  list = current.list.value
  typed = outcome.understood
  (text, style): (Text, Style) = match outcome.verdict {
    :named(entry) | :corrected(entry) if outcome.added.is_empty() =>
      ("You already have {list.title(entry)}.", Style {})
    :named(entry) => ("✓ {list.title(entry)}", good)
    :corrected(entry) => ("✓ {list.title(entry)}, though you typed “{typed}”.", good)
    :range(_) if outcome.added.is_empty() => ("You already have all of those.", Style {})
    :range(_) => ("✓ {outcome.added.size} more from “{typed}”.", good)
    :broken_range(member) => ("There's no “{member}”, so none of that range counts.", refused)
    :unclear => ("“{typed}” is close to more than one name. Check the spelling.", asking)
    :too_broad(candidates) => ask_which(typed, candidates, current)
    :unknown => ("“{typed}” isn't on the list.", refused)
  }

  Run { text, style }
}

fn ask_which(typed: Str, candidates: [NodeId], current: Round) -> (Text, Style) {
  left = current.unnamed_count(candidates)
  if left == 0 {
    return ("You already have all that “{typed}” could mean.", Style {})
  }

  titles = Set.of(candidates.map(entry => "{current.list.value.title(entry)}"))
  is_one_name = candidates.size > 1 and titles.size == 1
  question = if is_one_name { "“{typed}” in which group?" } else { "Which kind of “{typed}”?" }
  ("{question} {left} still to name.", asking)
}
