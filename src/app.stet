// The state of the interface, and what the player can do to it.
import unicode
import ./chart { Chart, NodeId }
import ./history { Attempt, History, Played }
import ./judge
import ./round { Outcome, Round }
import ./standing

pub type Phase = playing | giving_up | finished

// `weak` is how many of the whole list's entries are weak.
pub type Record = unsaved | saved(History, weak: Size) | failed(Text)

pub data App {
  current: Round,
  phase: Phase = :playing,
  typed: Text = "",
  answers: List<Text> = [],
  latest: Outcome? = none,
  is_out_of_hints: Bool = false,   // Tab has found no target since the last answer or Esc
  last_groups: List<NodeId> = [],  // empty until a whole round is finished
  record: Record = :unsaved,
}

pub fn App.new(take list: Chart, take targets: Set<NodeId>) -> App {
  App { current: Round.on(Frozen.of(list), targets) }
}

pub fn App.submit(edit self) {
  // Enter credits a target's exact name that's in the input, and loses no entry.
  spec list = (old @current).list.value
  spec input = unicode.trim(old @typed)
  claim every entry in 0..list.nodes.size {
    if not input.is_empty() and judge.is_exact_name(list, entry, input) {
      @current.named.has(entry) == @current.targets.has(entry)
    }
  }

  claim every entry in (old @current).named { @current.named.has(entry) }

  answer: Text = unicode.trim(@typed)
  @typed.clear()
  if answer.is_empty() { return }

  @latest = @current.answer(answer)
  @is_out_of_hints = false
  @answers.push(answer)
  if @current.score().is_complete() { @finish() }
}

pub fn App.take_hint(edit self) {
  // Tab leaves what's being typed, what has been named and the open question.
  claim @typed == old @typed and @phase == old @phase
  claim @current.named == (old @current).named and @current.question == (old @current).question

  @is_out_of_hints = not @current.give_hint()
}

pub fn App.is_mid_answer(self) -> Bool { not @typed.is_empty() or @current.question is not none }

// Esc backs out of what's under way, and only then offers to end the round.
pub fn App.escape(edit self) {
  if not @is_mid_answer() { @phase = :giving_up }
  @typed.clear()
  @current.drop_question()
  @latest = none
  @is_out_of_hints = false
}

pub fn App.finish(edit self) {
  @phase = :finished
  if not @current.is_drill { @last_groups = standing.last_groups(@current) }
  @latest = none
}

// A round in which no target was named was only a look at the answers, and isn't kept.
pub fn App.round_to_save(self) -> (Played, Attempt)? {
  claim (result is not none)
    == (@phase is :finished and @record is :unsaved and not @current.named.is_empty())

  // A drill is saved as a drill, with just its targets, and just those of them that were hinted or
  // weren't named.
  claim if result is some((_, attempt)) {
    (attempt.drilled is not none) == @current.is_drill and every id in 0..@current.list.nodes.size {
      if @current.list.value.is_entry(id) {
        attempt.asked_for(id) == @current.targets.has(id)
          and attempt.forgotten.has(id)
            == (@current.targets.has(id)
              and (@current.hinted.has(id) or not @current.named.has(id)))
      }
    }
  }

  if @phase is not :finished or @record is not :unsaved or @current.named.is_empty() { return none }
  played = Played { named: @current.score().named, last_groups: @last_groups }
  drilled: Set<NodeId>? = if @current.is_drill { @current.targets } else { none }
  forgotten = @current.unnamed().union(Set.of(@current.hinted.keys()))
  (played, Attempt { drilled, forgotten })
}

// An entry that I took a hint for is weak once its round or drill is saved. Only the prover uses
// this, which adds a round to any history.
pub fn is_weak_once_saved(state: App, edit past: History, entry: NodeId) -> Bool {
  proved require state.current.hinted.has(entry)

  claim result

  (played, attempt) = state.round_to_save() else return true
  past.add(played, attempt)
  past.is_weak(entry)
}

pub fn App.always_last(self) -> List<NodeId> {
  if @record is :saved(past, _) and not @current.is_drill { past.always_last() } else { [] }
}

pub fn App.play_again(edit self) {
  self = App { current: Round.on(@current.list, @current.targets) }
}

pub fn App.drill_forgotten(edit self) {
  self = App { current: Round.on(@current.list, @current.unnamed()) }
}

pub fn App.play_whole_round(edit self) { self = App { current: Round(@current.list) } }

// Returns the targets that the last answer named.
pub fn App.lit(self) -> List<NodeId> {
  outcome = @latest else return []
  outcome.verdict.earned().filter(entry => @current.targets.has(entry))
}

// Returns the place on the chart that the last answer was about.
pub fn App.place_to_show(self) -> NodeId? {
  if @lit().first() is some(entry) { return entry }
  open = try @current.question
  open.candidates.first_where(entry => @current.is_still_to_name(entry))
}
