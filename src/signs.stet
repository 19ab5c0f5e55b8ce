// A dash is punctuation, so "ab" is Ab-. But where the list has the same name with a final +, the
// dash is a sign, and an answer that leaves it out could mean either.
import ./chart { Chart, NodeId }
import ./typos
import ./words { Key, Phrase }

// Says that one of a node's names ends in -, and that the list has it with a + there too.
pub spec fn needs_sign(list: Chart, id: NodeId) -> Bool {
  id < list.nodes.size and any name in list.nodes[id].names { has_twin(list, name) }
}

spec fn has_twin(list: Chart, name: Phrase) -> Bool {
  name.ends_in_minus and any node in list.nodes {
    any other in node.names { other.key.letters == name.key.letters + "+" }
  }
}

// Returns the other nodes that an answer could mean as well as these, for want of a minus sign.
// `is_given` says whether the answer gives a name, apart from its sign.
pub fn twins(
  list: Chart,
  answer: Phrase,
  ids: [NodeId],
  is_given: fn(Phrase) -> Bool,
) -> List<NodeId> {
  claim if answer.ends_in_minus or ids.all(id => not needs_sign(list, id)) { result.is_empty() }
  claim if ids is [only]
      and any name in list.nodes[only].names { is_given(name) and not name.ends_in_minus } {
    result.is_empty()
  }

  var found = List<NodeId>()
  for id in ids {
    by_name = list.nodes[id].names
      .filter(name => is_given(name))
      .map(name => twins_of_name(list, answer, name).filter(twin => twin != id))

    // One name that leaves no doubt is enough, as "A negative" is for A-.
    if by_name.all(others => not others.is_empty()) { found += by_name.flat_map(others => others) }
  }

  found
}

// The same for an answer that may give a group too. "Rh sample" could be the Sample of Rh+ or of
// Rh-.
pub fn twins_in_any_group(
  list: Chart,
  answer: Phrase,
  ids: [NodeId],
  is_given: fn(Phrase) -> Bool,
) -> List<NodeId> {
  var found = twins(list, answer, ids, is_given)
  for id in ids {
    given = list.nodes[id].names.filter(name => is_given(name))
    for group in twins(list, answer, list.groups_around(id), is_given) {
      found += list.entries(group).filter(other => {
        other != id and given.any(name => list.has_name_like(other, name))
      })
    }
  }

  found
}

// Returns whether a text lacks the minus sign that tells a name from its twin.
pub fn leaves_out_sign(list: Chart, text: Phrase, name: Phrase) -> Bool {
  claim if result { name.ends_in_minus }

  not twins_of_name(list, text, name).is_empty()
}

fn twins_of_name(list: Chart, answer: Phrase, name: Phrase) -> List<NodeId> {
  claim if not result.is_empty() { has_twin(list, name) and not answer.ends_in_minus }

  if not name.ends_in_minus or gives_minus(answer, name) { return [] }
  plus = Key { letters: name.key.letters + "+", numbers: name.key.numbers }
  list.ids_where(id => list.nodes[id].names.any(other => other.key == plus))
}

// The sign may end the answer, as it does after a reply, or follow the name, as in "a- donor".
fn gives_minus(answer: Phrase, name: Phrase) -> Bool {
  if answer.ends_in_minus { return true }
  last = words.before_minus_signs(name.written).last() else return false
  words.before_minus_signs(answer.written).any(word => typos.is_close(word, last))
}
