// The rounds and drills that have been played on one list, and what they show.
import json { Json }
import ./chart { NodeId }

pub data Played { named: Size, last_groups: List<NodeId> }

// What a round or a drill forgot, which includes what it needed a hint for. `drilled` has a drill's
// targets, and is none for a whole round.
pub data Attempt { drilled: Set<NodeId>?, forgotten: Set<NodeId> }

pub fn Attempt.asked_for(self, entry: NodeId) -> Bool {
  if @drilled is some(targets) { targets.has(entry) } else { true }
}

// The oldest is first in each list. `rounds` has no drills, and `attempts` has none of the rounds
// that were saved before there were drills.
pub data History { rounds: List<Played>, attempts: List<Attempt> = [] }

pub History is Json { is_saved = true }

// A drill changes only what's weak.
pub fn History.add(edit self, played: Played, attempt: Attempt) {
  claim @rounds == if attempt.drilled is none { old @rounds + [played] } else { old @rounds }
  claim @attempts == old @attempts + [attempt]

  // A drill never changes which groups always come last, or whether an entry outside it is weak.
  claim if attempt.drilled is some(targets) {
    @always_last() == (old self).always_last() and every entry: NodeId {
      if not targets.has(entry) { @is_weak(entry) == (old self).is_weak(entry) }
    }
  }

  // What was just forgotten is weak.
  claim every entry in attempt.forgotten {
    if attempt.asked_for(entry) { @is_weak(entry) }
  }

  if attempt.drilled is none { @rounds.push(played) }
  @attempts.push(attempt)
}

// Only this many rounds decide what's "always" last, so that one odd round doesn't count forever.
const recent_rounds = 5

pub fn History.recent(self) -> [Played] { @rounds.last_items(recent_rounds) }

// Returns the groups that came last in every recent round. One round isn't a pattern.
pub fn History.always_last(self) -> List<NodeId> {
  recent = @recent()
  if recent.size < 2 { return [] }
  recent[0].last_groups.filter(group => recent.all(played => played.last_groups.has(group)))
}

// An entry is weak if it was forgotten in either of the last two attempts that asked for it.
pub fn History.is_weak(self, entry: NodeId) -> Bool {
  claim result == was_forgotten(@attempts, entry, 2)

  var left = 2
  for at, attempt in reverse @attempts {
    invariant left > 0
      and was_forgotten(@attempts, entry, 2) == was_forgotten(@attempts[..at], entry, left)

    if not attempt.asked_for(entry) { continue }
    if attempt.forgotten.has(entry) { return true }
    left -= 1
    if left == 0 { break }
  }

  false
}

// Says that an entry was forgotten in one of the last `times` attempts that asked for it.
spec fn was_forgotten(attempts: [Attempt], entry: NodeId, times: Int) -> Bool {
  last = attempts.last() else return false
  earlier = attempts[..attempts.size - 1]
  if times <= 0 { return false }
  if last.drilled is some(targets) and not targets.has(entry) {
    return was_forgotten(earlier, entry, times)
  }

  last.forgotten.has(entry) or was_forgotten(earlier, entry, times - 1)
}
