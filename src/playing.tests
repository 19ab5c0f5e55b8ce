// Plays a round for a test. Its answers are written in one text, with a semicolon between each two.
import ./chart { Chart }
import ./outline
import ./round { Round }

pub fn list_of(text: Str) -> Chart {
  outline.parse(text, "List") catch e { panic("the list is invalid: {e}") }
}

pub fn after(list: Chart, answers: Str) -> Round {
  var current = Round(Frozen.of(list))
  for typed in answers.split(';') { _ = current.answer(typed) }
  current
}

// Returns the titles of the entries that are earned.
pub fn earned(list: Chart, answers: Str) -> List<Text> {
  after(list, answers).named.keys().map(entry => "{list.title(entry)}")
}

// The same, with each entry's group.
pub fn places(list: Chart, answers: Str) -> List<Text> {
  after(list, answers).named.keys().map(entry => {
    "{list.title(list.groups_around(entry)[0])}: {list.title(entry)}"
  })
}
