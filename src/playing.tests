// Plays a round for a test. Its answers are written in one text, with a semicolon between each two.
import ./chart { Chart, NodeId }
import ./feedback
import ./outline
import ./round { Round }

pub fn list_of(text: Str) -> Chart {
  outline.parse(text, "List") catch e { panic("the list is invalid: {e}") }
}

// Two numbered groups, with this many numbered entries in each.
pub fn quadrants(first: Int = 8, second: Int = 8) -> Text {
  "Quadrant 1\n  Tooth \{1-{first}}\nQuadrant 2\n  Tooth \{1-{second}}"
}

pub const teeth = outline.parse(quadrants(), "Teeth")

// Returns the entries that have one of these titles, or are in a group that does.
pub fn entries_of(list: Chart, titles: [Str]) -> Set<NodeId> {
  Set.of(list.ids_where(id => titles.has(list.title(id))).flat_map(id => list.entries(id)))
}

pub fn after(list: Chart, answers: Str) -> Round { played(Round(Frozen.of(list)), answers) }

pub fn drilled(list: Chart, titles: [Str], answers: Str) -> Round {
  played(Round.on(Frozen.of(list), entries_of(list, titles)), answers)
}

fn played(take start: Round, answers: Str) -> Round {
  var current = start
  for typed in answers.split(';') { _ = current.answer(typed) }
  current
}

// Returns the titles of the entries that are earned.
pub fn earned(list: Chart, answers: Str) -> List<Text> {
  after(list, answers).named.keys().map(entry => "{list.title(entry)}")
}

// The same, with each entry's group, or with `levels` that many of the groups around it.
pub fn places(list: Chart, answers: Str, levels: Size = 1) -> List<Text> {
  after(list, answers).named.keys().map(entry => {
    path = list.groups_around(entry)[..levels].reversed() + [entry]
    path.map(id => list.title(id)).join(": ")
  })
}

// Returns what the quiz says to the last of the answers.
pub fn last_reply(list: Chart, answers: Str) -> Text {
  var current = Round(Frozen.of(list)), reply = ""
  for typed in answers.split(';') {
    outcome = current.answer(typed)
    reply = feedback.on(outcome, current).text
  }

  reply
}
