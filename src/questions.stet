// A broad answer, which the quiz asks the player to narrow.
import ./chart { NodeId }

pub type Parts = List<Text> where it.size > 0

pub data Question {
  asked: Text,               // the answers so far, joined as the prompt shows them
  parts: Parts,              // each of those answers, in the order that they came
  candidates: List<NodeId>,  // the entries that it could mean, targets or not
}

pub fn Question.new(asked: Str, take candidates: List<NodeId>) -> Question {
  Question { asked, parts: [asked], candidates }
}

// Returns the question that's left after a reply. `joined` is the two together.
pub fn Question.after(self, reply: Str, joined: Str, take candidates: List<NodeId>) -> Question {
  var parts = copy @parts
  parts.push(reply)
  Question { asked: joined, parts, candidates }
}
