// One attempt at a list: what has been named or hinted, and the question that's waiting for a
// reply. A drill is a round whose targets are only some of the entries.
part proofs/round

import ./chart { Chart, NodeId }
import ./hints
import ./judge { Verdict }
import ./letters
import ./narrowing
import ./questions { Question }
import ./replies
import ./spoilers
import ./tallies { Tally }
import ./words

pub type Round {
  pub readonly list: Frozen<Chart>,
  pub readonly targets: Set<NodeId>,
  pub readonly is_drill: Bool,
  pub readonly recalled: Set<NodeId> = Set(),  // every entry that has been typed, target or not
  pub readonly named: Set<NodeId> = Set(),  // the targets among those, in the order that they came
  pub readonly question: Question? = none,
  // the start of each hinted target's name, in the order that they came, even once it's named
  pub readonly hinted: Map<NodeId, Text> = Map(),
  given_away: List<List<NodeId>>,  // by each group's title, found once since it's slow
}
  claim spoilers.are_all_found(@list.value, @given_away)

  // A drill on every entry is just a whole round.
  claim @is_drill != every id in 0..@list.nodes.size {
    if @list.value.is_entry(id) { @targets.has(id) }
  }

  // Just the targets that were recalled count, and nothing that's done in a round loses one.
  claim every id in @named { @list.value.is_entry(id) }
  claim every id: NodeId { @named.has(id) == (@targets.has(id) and @recalled.has(id)) }
  claim every method {
    identical(@list, old @list)
      and identical(@targets, old @targets)
      and every id in old @named { @named.has(id) }
  }

  // Only targets are hinted, and a hint lasts as long as the round.
  claim every id, _ in @hinted { @targets.has(id) }
  claim every method {
    every id, start in old @hinted { @hinted.get(id) == start }
  }

  // A hint is the start of its own entry's name, and shows no name that hasn't been recalled.
  claim every id, start in @hinted { @list.value.title(id).starts_with(start) }
  claim every _, start in @hinted {
    every id in 0..@list.nodes.size {
      if @list.value.is_entry(id) and hints.shows_name(@list.value, start, id) { @recalled.has(id) }
    }
  }

// `understood` is the answer with any question that it replied to, and `added` is what it earned
// for the first time. An answer is outside a drill if it's about entries, but about no target.
pub data Outcome { understood: Text, verdict: Verdict, added: List<NodeId>, is_outside: Bool }

// Starts a whole round.
pub fn Round.new(take list: Frozen<Chart>) -> Round {
  targets = Set.of(list.value.entries(chart.root))
  Round.on(list, targets)
}

pub fn Round.on(take list: Frozen<Chart>, take targets: Set<NodeId>) -> Round {
  require not targets.is_empty() and targets.all(id => list.value.is_entry(id))

  given_away = spoilers.of(list.value)
  is_drill = any id in 0..list.nodes.size { list.value.is_entry(id) and not targets.has(id) }
  Round { list, targets, is_drill, given_away }
}

pub fn Round.answer(edit self, typed: Str) -> Outcome {
  spec list = (old @list).value
  spec said = letters.read(list, typed)

  // An exact name always wins, whatever question is open.
  claim every entry in 0..list.nodes.size {
    if judge.is_exact_name(list, entry, typed) {
      result.verdict == :named(entry) and @named.has(entry) == @targets.has(entry)
    }
  }

  // What's judged is what was typed, either alone or with the open question, so all of the claims
  // on `judge.verdict` hold of it.
  claim result.verdict == judge.verdict(list, result.understood)
  claim result.understood == typed
    or (old @question is some(open) and result.understood == together(list, open.asked, typed))

  // The targets have no say in how an answer is judged.
  claim result.verdict == replies.interpret(list, old @question, typed).1

  // A broad answer that doesn't narrow the question is judged alone, and so earns nothing.
  claim if old @question is some(open) and changes_subject(list, open, typed) {
    result.understood == typed and @recalled == old @recalled
  }

  // Any other reply recalls whatever it and the question name together, and so earns its targets.
  claim if old @question is some(open)
      and judge.verdict(list, typed) is :too_broad(_) | :broken_range(_) | :unknown
      and not changes_subject(list, open, typed)
      and said.key != letters.read(list, open.asked).key {
    every entry in judge.verdict(list, together(list, open.asked, typed)).earned() {
      @recalled.has(entry)
    }
  }

  // A question changes nothing about a count or an answer that earns something by itself, and
  // doesn't settle a misspelling that's close to two names.
  claim if judge.verdict(list, typed) is :named(_)
      | :corrected(_)
      | :range(_)
      | :unclear
      | :count(_, _) {
    result.understood == typed
  }

  // A count earns nothing, whatever question is open.
  claim if judge.is_count(list, said) { result.verdict is :count(_, _) and @named == old @named }

  // A question only ever holds the player's own words.
  claim if @question is some(open) {
    @question == old @question
      or open.asked == result.understood
      or (result.verdict is :count(subject, _)
        and (open.asked == subject
          or (old @question is some(earlier)
            and open.asked == together(list, earlier.asked, subject))))
  }

  // An answer adds just the targets that it earned, and nothing is lost.
  claim every id: NodeId {
    @named.has(id)
      == ((old @named).has(id) or (@targets.has(id) and result.verdict.earned().has(id)))
  }

  claim every id: NodeId {
    @recalled.has(id) == ((old @recalled).has(id) or result.verdict.earned().has(id))
  }

  // Each entry counts once.
  claim every entry in result.added { not (old @named).has(entry) }
  claim @named.size == (old @named).size + result.added.size

  // A vague or doubtful answer earns nothing.
  claim if result.verdict is :too_broad(_) | :count(_, _) | :unclear | :broken_range(_) | :unknown {
    @named == old @named
  }

  (understood, verdict) = replies.interpret(@list.value, @question, typed)
  prove if @question is some(open) and changes_subject(list, open, typed) {
    understood == typed and verdict is :too_broad(_)
  }

  added = @credit(verdict.earned())
  is_reply = understood != typed
  var meant = verdict.meant()
  match verdict {
    :too_broad(candidates) => @ask(@question_after(typed, understood, candidates), is_reply)
    :count(subject, candidates) =>
      meant = @go_on_from_count(Question(subject, candidates), is_reply)
    // A question stays open after a reply, so that "lateral" can follow "medial".
    :named(_) | :corrected(_) | :range(_) => if not is_reply { @question = none }
    :broken_range(_) | :unclear | :unknown => {}
  }

  if @question is some(open) and @unnamed_count(open.candidates) == 0 { @question = none }
  Outcome {
    understood,
    verdict,
    added,
    is_outside: not meant.is_empty() and not @has_target(meant),
  }
}

// Returns the targets that hadn't been named before.
fn Round.credit(edit self, entries: [NodeId]) -> List<NodeId> {
  proved require every entry in entries { @list.value.is_entry(entry) }

  claim every id: NodeId {
    @recalled.has(id) == ((old @recalled).has(id) or entries.has(id))
  }

  claim every entry in result { not (old @named).has(entry) }
  claim @named.size == (old @named).size + result.size
  claim if entries.is_empty() { identical(@named, old @named) }

  var added = List<NodeId>()
  for entry in entries {
    @recalled.add(entry)
    if not @targets.has(entry) or @named.has(entry) { continue }
    @named.add(entry)
    added.push(entry)
  }

  added
}

// The quiz goes on as if just a count's words had been typed, except that they earn nothing. So
// where they would settle the open question, it stays open. Returns what the words could mean.
fn Round.go_on_from_count(edit self, fresh: Question, is_reply: Bool) -> List<NodeId> {
  if not is_reply {
    (asked, verdict) = replies.interpret(@list.value, @question, fresh.asked)
    if verdict is :too_broad(candidates) {
      @ask(@question_after(fresh.asked, asked, candidates), is_reply: asked != fresh.asked)
    }

    if verdict is not :count(_, _) { return verdict.meant() }
  }

  @ask(fresh, is_reply)
  fresh.candidates
}

fn Round.question_after(self, typed: Str, asked: Str, take candidates: List<NodeId>) -> Question {
  if asked != typed and @question is some(open) {
    open.after(typed, asked, candidates)
  } else {
    Question(asked, candidates)
  }
}

// A question with no target isn't opened. It's still another subject, unless it came as a reply.
fn Round.ask(edit self, take next: Question, is_reply: Bool) {
  if @has_target(next.candidates) { @question = next } else if not is_reply { @question = none }
}

fn Round.has_target(self, entries: [NodeId]) -> Bool { entries.any(entry => @targets.has(entry)) }

pub fn Round.drop_question(edit self) { @question = none }

// Returns false if there's no target to give a hint for.
pub fn Round.give_hint(edit self) -> Bool {
  // A hint earns nothing, and leaves the question and all that decides which titles show.
  claim identical(self, Round { ..old self, hinted: @hinted })

  // One hint is given whenever there's a target for it, and only to such a target.
  claim result == any id in @targets { (old self).may_hint(id) }
  claim @hinted.size == (old @hinted).size + if result { 1 } else { 0 }
  claim every id, _ in @hinted { (old @hinted).has(id) or (old self).may_hint(id) }

  entry = hints.next_target(self) else return false
  @hinted[entry] = hints.start_of(@list.value, @recalled, entry)
  true
}

pub fn Round.is_still_to_name(self, entry: NodeId) -> Bool {
  @targets.has(entry) and not @named.has(entry)
}

pub fn Round.unnamed(self) -> Set<NodeId> { @targets.difference(@named) }

pub fn Round.unnamed_count(self, entries: [NodeId]) -> Size {
  entries.count(entry => @is_still_to_name(entry))
}

// A group inside a region shows its title once it has a member named, or in a drill from the start,
// unless that would give away an entry that hasn't been recalled.
pub fn Round.shows_title(self, group: NodeId) -> Bool {
  not spoilers.is_inner_group(@list.value, group)
    or ((@is_drill or @tally(group).named > 0)
      and @given_away[group].all(entry => @recalled.has(entry)))
}

pub fn Round.tally(self, id: NodeId) -> Tally { tallies.of(@list.value, @targets, @named, id) }

pub fn Round.score(self) -> Tally { @tally(chart.root) }
