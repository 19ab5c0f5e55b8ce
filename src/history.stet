// The rounds and drills that have been played on one list, and what they show.
import json { Json }
import ./chart { NodeId }

pub data Played { named: Size, last_groups: List<NodeId> }

// What a round or a drill forgot. `drilled` has a drill's targets, and is none for a whole round.
pub data Attempt { drilled: Set<NodeId>?, forgotten: Set<NodeId> }

pub fn Attempt.asked_for(self, entry: NodeId) -> Bool {
  if @drilled is some(targets) { targets.has(entry) } else { true }
}

// The oldest is first in each list. `rounds` has no drills, and `attempts` has none of the rounds
// that were saved before there were drills.
pub data History { rounds: List<Played>, attempts: List<Attempt> = [] }

pub History is Json { is_saved = true }

// A drill changes only what's weak.
pub fn History.add(edit self, played: Played, attempt: Attempt) {
  if attempt.drilled is none { @rounds.push(played) }
  @attempts.push(attempt)
}

// Only this many rounds decide what's "always" last, so that one odd round doesn't count forever.
const recent_rounds = 5

pub fn History.recent(self) -> [Played] { @rounds.last_items(recent_rounds) }

// Returns the groups that came last in every recent round. One round isn't a pattern.
pub fn History.always_last(self) -> List<NodeId> {
  recent = @recent()
  if recent.size < 2 { return [] }
  recent[0].last_groups.filter(group => recent.all(played => played.last_groups.has(group)))
}

// An entry is weak if it was forgotten in either of the last two attempts that asked for it.
pub fn History.is_weak(self, entry: NodeId) -> Bool {
  var left = 2
  for attempt in reverse @attempts {
    if not attempt.asked_for(entry) { continue }
    if attempt.forgotten.has(entry) { return true }
    left -= 1
    if left == 0 { break }
  }

  false
}
