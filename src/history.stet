// The rounds that have been played on one list, and what they have in common.
import json { Json }
import ./chart { NodeId }

pub data Played { named: Size, last_groups: List<NodeId> }

// The oldest round is first.
pub data History { rounds: List<Played> }

pub History is Json { is_saved = true }

// Only this many rounds decide what's "always" last, so that one odd round doesn't count forever.
const recent_rounds = 5

pub fn History.recent(self) -> [Played] { @rounds.last_items(recent_rounds) }

// Returns the groups that came last in every recent round. One round isn't a pattern.
pub fn History.always_last(self) -> List<NodeId> {
  recent = @recent()
  if recent.size < 2 { return [] }
  recent[0].last_groups.filter(group => recent.all(played => played.last_groups.has(group)))
}
