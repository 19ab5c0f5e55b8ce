// Which word each number in an answer goes with, so that "quadrant 1 tooth 2" isn't tooth 1 of
// quadrant 2. An answer is given as the words that each of its own may stand for.
import ./chart { Chart, Node, NodeId }
import ./reading { Reading }
import ./shared_words
import ./words { Phrase }

// A number in a name, and the word that it goes with.
data Label { word: Text, number: Text }

// Returns the places in the answer of the numbers that go with the groups around a node. Returns
// none if a number is wrong for its word, or is left over, as the second of "section 2.2" is for
// Section 2.
pub fn taken_by_groups(list: Chart, said: Reading, id: NodeId) -> List<Size>? {
  require id < list.nodes.size

  answer = said.choices
  var taken = List<Size>()
  if not answer.any(choice => stands_for_number(choice)) { return taken }

  groups = list.groups_around(id)
  inside_out = [id] + groups
  if has_spare_number(list, said, inside_out) { return none }

  // Under the title "Quadrant 1 and 2", the numbers are the groups' and not the title's.
  own = labels_of(list.nodes[id])
  around = groups.flat_map(group => {
    labels_of(list.nodes[group])
      .filter(label => shared_words.keeps(list, group, [label.number], said, id))
  })

  // A number goes with the word before it, unless that has one already, as in "first tooth second
  // quadrant", and then with the word after it.
  var numbered = List<Size>()
  for at, number in answer {
    if not stands_for_number(number) { continue }
    for place in beside(answer, at) {
      word = answer[place]
      if numbered.has(place) { continue }
      is_own = own.any(label => label.is_given_by(word, number))
      if is_own or around.any(label => label.is_given_by(word, number)) {
        if not is_own { taken.push(at) }
        numbered.push(place)
        break
      }

      if needs_number(word, list, inside_out) { return none }
    }
  }

  taken
}

// Numbers that stand side by side are parts of one, so "code 1.3" isn't Code 3.1.
pub fn keeps_together(answer: [List<Text>], name: Phrase) -> Bool {
  every at in 1..name.words.size {
    (first, second) = (name.words[at - 1], name.words[at])
    not (words.is_number(first) and words.is_number(second))
      or any place in 1..answer.size { answer[place - 1].has(first) and answer[place].has(second) }
  }
}

// Returns whether all that a word of an answer may stand for is a number.
pub fn stands_for_number(choice: [Text]) -> Bool { choice.all(word => words.is_number(word)) }

fn Label.is_given_by(self, word: [Text], number: [Text]) -> Bool {
  word.has(@word) and number.has(@number)
}

fn labels_of(node: Node) -> List<Label> { node.names.flat_map(name => labels_in(name)) }

// A number goes with the last word before it, or else with the name's first.
fn labels_in(name: Phrase) -> List<Label> {
  var latest = name.words.first_where(word => not words.is_number(word)) else return []
  var labels = List<Label>()
  for word in name.words {
    if words.is_number(word) {
      labels.push(Label { word: latest, number: word })
    } else {
      latest = word
    }
  }

  labels
}

// Returns whether the first of these nodes that uses a word always has a number with it.
fn needs_number(word: [Text], list: Chart, ids: [NodeId]) -> Bool {
  nearest = ids.first_where(id => uses(list.nodes[id], word) > 0) else return false
  list.nodes[nearest].names.all(name => {
    not name.has_any(word) or labels_in(name).any(label => word.has(label.word))
  })
}

// A number may be given more often than the nodes have it only with a word each time, as in "distal
// phalanx 2 second toe".
fn has_spare_number(list: Chart, said: Reading, inside_out: [NodeId]) -> Bool {
  answer = said.choices
  id = inside_out[0]
  any at, choice in answer {
    stands_for_number(choice)
      and beside(answer, at).all(place => stands_for_number(answer[place]))
      and answer.count(other => other == choice)
        > inside_out
          .filter(node => shared_words.keeps(list, node, choice, said, id))
          .sum(node => uses(list.nodes[node], choice))
  }
}

// Returns the most times that one of a node's names has a word.
fn uses(node: Node, choice: [Text]) -> Size {
  node.names.map(name => name.words.count(word => choice.has(word))).max() else 0
}

fn beside(answer: [List<Text>], at: Size) -> List<Size> {
  [at - 1, at + 1].filter_map(place => if 0 <= place < answer.size { place } else { none })
}
