// A nested list. Its nodes are stored in reading order, so a group is followed by all that it
// holds.
import ./words { Phrase }

// A position in `Chart.nodes`.
pub type NodeId = Size

pub const root: NodeId = 0

// The first name is the one that's shown, and the rest are its synonyms.
pub type Names = List<Phrase> where it.size > 0

// A node is a group if the next one is deeper, and otherwise an entry.
pub data Node { names: Names, depth: Size, parent: NodeId? }

pub type Chart {
  pub readonly nodes: List<Node>,
  // may be added to any answer, as "left" may in the skeleton
  pub readonly extra_words: List<Text>,
  pub readonly vocabulary: Set<Text>,  // every word that the list uses, apart from numbers
}

pub fn Chart.new(take nodes: List<Node>, take extra_words: List<Text>) -> Chart {
  var vocabulary = Set.of(extra_words)
  for node in nodes {
    for name in node.names { vocabulary.extend(name.words) }
  }

  vocabulary.retain(word => not words.is_number(word))
  Chart { nodes, extra_words, vocabulary }
}

pub fn Chart.title(self, id: NodeId) -> Str { @nodes[id].names[0].written }

pub fn Chart.has_name(self, id: NodeId, text: Str) -> Bool {
  @nodes[id].names.any(name => name.written == text)
}

pub fn Chart.has_key(self, id: NodeId, key: words.Key) -> Bool {
  @nodes[id].names.any(name => name.key == key)
}

pub fn Chart.ids_where(self, is_wanted: fn(NodeId) -> Bool) -> List<NodeId> {
  var ids = List<NodeId>()
  for id in 0..@nodes.size {
    if is_wanted(id) { ids.push(id) }
  }

  ids
}

pub fn Chart.is_entry(self, id: NodeId) -> Bool {
  id < @nodes.size and (id + 1 == @nodes.size or @nodes[id + 1].depth <= @nodes[id].depth)
}

// Returns the first node after this one that isn't inside it, or the number of nodes.
pub fn Chart.end_of(self, id: NodeId) -> Size {
  require id < @nodes.size

  for later in id + 1..@nodes.size {
    if @nodes[later].depth <= @nodes[id].depth { return later }
  }

  @nodes.size
}

// Returns the groups and entries that are directly in a group.
pub fn Chart.parts(self, group: NodeId) -> List<NodeId> {
  require group < @nodes.size

  end = @end_of(group)
  var parts = List<NodeId>(), next = group + 1
  while next < end {
    parts.push(next)
    next = @end_of(next)
  }

  parts
}

// Returns the entries in a group, at any depth. An entry holds just itself.
pub fn Chart.entries(self, id: NodeId) -> List<NodeId> {
  var entries = List<NodeId>()
  for inner in id..@end_of(id) {
    if @is_entry(inner) { entries.push(inner) }
  }

  entries
}

// Returns the groups around a node, from the inside out.
pub fn Chart.groups_around(self, id: NodeId) -> List<NodeId> {
  var groups = List<NodeId>(), inner = id
  while @nodes[inner].parent is some(group) {
    groups.push(group)
    inner = group
  }

  groups
}
