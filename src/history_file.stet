// Keeps each list's history in a file of its own, in the player's state folder.
import codec
import io
import json
import settings
import sha256
import ./chart { Chart }
import ./history { Attempt, History, Played }

pub data Damaged { file: Text }

pub Damaged is Shown {
  fn text(self) -> LogLine { "{@file} is damaged, so mend it or remove it" }
}

// Returns the list's history, which is empty until a round or a drill has been saved.
pub fn load(list: Chart) -> History {
  path: Path = "{state_folder()}/{file_name(list)}"
  saved = io.read(path) catch io.Error { reason: :missing, .. } { return History { rounds: [] } }
  json.decode_saved<History>(saved) catch _ { fail Damaged { file: path.display() } }
}

// Adds a round or a drill to the list's history, and returns all of that. A file that can't be
// understood is left as it is.
pub fn add_round(list: Chart, played: Played, attempt: Attempt) -> History {
  claim never uses files except [io.make_private_folders, io.update]

  folder = state_folder()
  io.make_private_folders(folder)

  path: Path = "{folder}/{file_name(list)}"
  var all = History { rounds: [] }
  io.update(path, contents => {
    (longer, text) = with_round(contents, played, attempt) catch _ {
      fail Damaged { file: path.display() }
    }

    all = longer
    text.into_bytes()
  })

  all
}

// Returns what a file's history becomes with one more round, and the text to save in its place.
fn with_round(contents: [u8]?, played: Played, attempt: Attempt) -> (History, Text) {
  spec new_rounds = if attempt.drilled is none { [played] } else { [] }

  // Every round and drill that was saved is kept, in order, and the new text reads back with all of
  // them.
  claim every past: History {
    if contents is some(saved) and json.spells(saved, past) {
      succeeds
        and result.0.rounds == past.rounds + new_rounds
        and result.0.attempts == past.attempts + [attempt]
    }
  }

  claim if contents is none {
    succeeds and result.0.rounds == new_rounds and result.0.attempts == [attempt]
  }

  claim if succeeds { json.spells(result.1, result.0) }

  // A file that can't be read is never taken for an empty one.
  claim if succeeds and contents is some(saved) {
    json.decode_saved<History>(saved).rounds + new_rounds == result.0.rounds
      and json.decode_saved<History>(saved).attempts + [attempt] == result.0.attempts
  }

  var all = if contents is some(saved) {
    json.decode_saved<History>(saved)
  } else {
    History { rounds: [] }
  }

  all.add(played, attempt)
  text = json.encode(all)
  (all, text)
}

fn state_folder() -> Path {
  settings.path("XDG_STATE_HOME/name-every-bone")
    else settings.path("HOME/.local/state/name-every-bone")
    else fail settings.invalid("HOME", "it isn't set")
}

// A history refers to groups by position, so it belongs to a list's exact shape and titles. Editing
// a synonym or moving the file keeps it.
fn file_name(list: Chart) -> Text {
  shape = list.nodes[1..].map(node => "{node.depth} {node.names[0].written}").join("\n")
  "{codec.hex(sha256.sha256(shape)[..8])}.json"
}
