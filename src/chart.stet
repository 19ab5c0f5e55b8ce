// A nested list. Its nodes are stored in reading order, so a group is followed by all that it
// holds.
import ./shared_words { TitleWords }
import ./words { Phrase }

// A position in `Chart.nodes`.
pub type NodeId = Size

pub const root: NodeId = 0

// The first name is the one that's shown, and the rest are its synonyms.
pub type Names = List<Phrase> where it.size > 0

// A node is a group if the next one is deeper, and otherwise an entry.
pub data Node { names: Names, depth: Size, parent: NodeId? }

pub type Chart {
  pub readonly nodes: List<Node>,
  // may be added to any answer, as "left" may in the skeleton
  pub readonly extra_words: List<Text>,
  // every word that the list uses, apart from numbers and the title's misspellings of a group's
  pub readonly vocabulary: Set<Text>,
  // for each node, the groups inside it that have one of its words, or for the title one like it
  pub readonly namesakes: List<List<NodeId>>,
  pub readonly title_words: TitleWords,
}
  claim @namesakes.size == @nodes.size and every outer, groups in @namesakes {
    every inner in groups { is_group_inside(@nodes, inner, outer) }
  }

  claim parents_come_first(@nodes)
  claim every word: Text {
    @vocabulary.has(word)
      == (not words.is_number(word)
        and not @title_words.misspellings.has(word)
        and (@extra_words.has(word) or any node in @nodes { node.uses(word) }))
  }

fn parents_come_first(nodes: [Node]) -> Bool {
  every id, node in nodes {
    if node.parent is some(group) { group < id } else { true }
  }
}

pub spec fn is_group_inside(nodes: [Node], inner: NodeId, outer: NodeId) -> Bool {
  outer < inner < nodes.size - 1
    and nodes[inner + 1].depth > nodes[inner].depth
    and every id in outer + 1..=inner { nodes[id].depth > nodes[outer].depth }
}

pub spec fn Node.uses(self, word: Str) -> Bool {
  any name in @names { name.words.has(word) }
}

// Returns whether any of the node's names has one of these words.
pub fn Node.has_any(self, wanted: [Text]) -> Bool { @names.any(name => name.has_any(wanted)) }

pub fn Chart.new(take nodes: List<Node>, take extra_words: List<Text>) -> Chart {
  require parents_come_first(nodes)

  var vocabulary = Set.of(extra_words)
  for id, node in nodes {
    invariant every word: Text {
      vocabulary.has(word)
        == (extra_words.has(word) or any done in 0..id { nodes[done].uses(word) })
    }

    spec before = vocabulary
    for at, name in node.names {
      invariant every word: Text {
        vocabulary.has(word)
          == (before.has(word) or any done in 0..at { node.names[done].words.has(word) })
      }

      vocabulary.extend(name.words)
    }
  }

  title = TitleWords(nodes, extra_words)
  vocabulary.retain(word => not words.is_number(word) and not title.misspellings.has(word))
  namesakes = List.filled_by(nodes.size, outer => shared_words.namesakes_of(nodes, outer))
  Chart { nodes, extra_words, vocabulary, namesakes, title_words: title }
}

pub fn Chart.title(self, id: NodeId) -> Str { @nodes[id].names[0].written }

pub fn Chart.has_name(self, id: NodeId, text: Str) -> Bool {
  @nodes[id].names.any(name => name.written == text)
}

pub fn Chart.has_name_in_any_case(self, id: NodeId, answer: Phrase) -> Bool {
  @nodes[id].names.any(name => name.caseless == answer.caseless)
}

pub fn Chart.has_name_like(self, id: NodeId, answer: Phrase) -> Bool {
  @nodes[id].names.any(name => answer.is_like(name))
}

// Returns whether one of these words may be added to any answer.
pub fn Chart.is_extra(self, choice: [Text]) -> Bool { @extra_words.any(word => choice.has(word)) }

pub fn Chart.ids_where(self, is_wanted: fn(NodeId) -> Bool) -> List<NodeId> {
  claim every id in result { id < @nodes.size }
  claim every id in 0..@nodes.size { result.has(id) == is_wanted(id) }
  claim every at in 1..result.size { result[at - 1] < result[at] }
  claim if result.size > 1 {
    result[0] != result[1] and is_wanted(result[0]) and is_wanted(result[1])
  }

  var ids = List<NodeId>()
  for id in 0..@nodes.size {
    invariant every earlier in ids { earlier < id }

    if is_wanted(id) { ids.push(id) }
  }

  ids
}

pub fn Chart.is_entry(self, id: NodeId) -> Bool {
  id < @nodes.size and (id + 1 == @nodes.size or @nodes[id + 1].depth <= @nodes[id].depth)
}

// Returns the first node after this one that isn't inside it, or the number of nodes.
pub fn Chart.end_of(self, id: NodeId) -> Size {
  require id < @nodes.size

  claim id < result <= @nodes.size
  claim every inner in id + 1..result { @nodes[inner].depth > @nodes[id].depth }
  claim result == @nodes.size or @nodes[result].depth <= @nodes[id].depth

  for later in id + 1..@nodes.size {
    if @nodes[later].depth <= @nodes[id].depth { return later }
  }

  @nodes.size
}

// Says that the first of these nodes is at `start`, and each ends where the next begins, or at
// `end`.
pub spec fn Chart.are_adjacent(self, ids: [NodeId], start: Int, end: Int) -> Bool {
  (ids.first() else end) == start and every at in 0..ids.size {
    ids[at] < @nodes.size and @end_of(ids[at]) == if at + 1 < ids.size { ids[at + 1] } else { end }
  }
}

// Returns the groups and entries that are directly in a group.
pub fn Chart.parts(self, group: NodeId) -> List<NodeId> {
  require group < @nodes.size

  // The parts fill the group from end to end, with no gap or overlap.
  claim @are_adjacent(result, group + 1, @end_of(group))

  end = @end_of(group)
  var parts = List<NodeId>(), next = group + 1
  while next < end {
    parts.push(next)
    next = @end_of(next)
  }

  parts
}

// Returns the entries in a group, at any depth. An entry holds just itself.
pub fn Chart.entries(self, id: NodeId) -> List<NodeId> {
  require id < @nodes.size

  claim not result.is_empty()
  claim every inner: NodeId {
    result.has(inner) == (id <= inner < @end_of(id) and @is_entry(inner))
  }

  var entries = List<NodeId>()
  for inner in id..@end_of(id) {
    if @is_entry(inner) { entries.push(inner) }
  }

  entries
}

// Returns the groups around a node, from the inside out.
pub fn Chart.groups_around(self, id: NodeId) -> List<NodeId> {
  require id < @nodes.size

  claim never panics
  claim terminates
  claim every group in result { group < id }

  var groups = List<NodeId>(), inner = id
  while @nodes[inner].parent is some(group) {
    decreases inner

    groups.push(group)
    inner = group
  }

  groups
}
