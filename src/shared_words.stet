// A title or a region may have the same word as a group inside it, as "Radius and ulna" has. This
// decides whether it keeps that word in an answer, or gives it up to the group. The title's rule is
// in titles.stet and a region's in regions.stet, and this file has what they both need.
part titles, regions

import ./chart { Chart, Node, NodeId }
import ./meaning
import ./numbering
import ./reading { Reading }
import ./typos
import ./words { Phrase }

// One word of an answer that's being compared with a node. It's in a name of the title or of a
// region, and a group inside that may take it.
type Contest {
  list: read Chart,
  answer: read Reading,
  id: NodeId,
  choice: [Text],  // what the word may stand for
  outer: NodeId,   // the title or the region
  outer_name: read Phrase,
  group_name: read Phrase,
}

// Returns the groups that may take a word from a node.
pub fn namesakes_of(nodes: [Node], outer: NodeId) -> List<NodeId> {
  require outer < nodes.size

  claim every inner in result { chart.is_group_inside(nodes, inner, outer) }

  if outer == chart.root { namesakes_of_title(nodes) } else { namesakes_of_region(nodes, outer) }
}

fn groups_with_word_of(
  nodes: [Node],
  outer: NodeId,
  matches: fn(Str, Str) -> Bool,
) -> List<NodeId> {
  require outer < nodes.size

  claim every inner in result { chart.is_group_inside(nodes, inner, outer) }

  own = nodes[outer].names.flat_map(name => name.words)
  var found = List<NodeId>()
  for inner in outer + 1..nodes.size - 1 {
    if nodes[inner].depth <= nodes[outer].depth { break }
    if nodes[inner + 1].depth <= nodes[inner].depth { continue }
    if nodes[inner].names.any(
      name => name.words.any(meant => own.any(word => matches(word, meant)))
    ) {
      found.push(inner)
    }
  }

  found
}

// Returns whether a word fits a node only by way of a title or a region that gives it up.
pub fn gives_other_group(list: Chart, answer: Reading, id: NodeId) -> Bool {
  require id < list.nodes.size

  inside_out = [id] + list.groups_around(id)
  answer.choices.any(choice => {
    not list.is_extra(choice)
      and inside_out.any(node => list.nodes[node].has_any(choice))
      and not inside_out.any(node => keeps(list, node, choice, answer, id))
  })
}

// Returns whether `outer` has a word and keeps it, in an answer that's being compared with the node
// `id`. It does if one of its names that has the word gives it up to no group.
pub fn keeps(list: Chart, outer: NodeId, choice: [Text], answer: Reading, id: NodeId) -> Bool {
  claim if list.nodes[outer].has_any(choice) and not result {
    any inner in 0..list.nodes.size {
      chart.is_group_inside(list.nodes, inner, outer)
        and (list.nodes[inner].has_any(choice)
          or (outer == chart.root and any word in choice {
            any name in list.nodes[inner].names { meaning.has_word_like(name, word) }
          }))
    }
  }

  list.nodes[outer].names.any(outer_name => {
    outer_name.has_any(choice) and not any_namesake(list, outer, group_name => {
      contest = Contest { list, answer, id, choice, outer, outer_name, group_name }
      if outer == chart.root { contest.title_gives_up() } else { contest.region_gives_up() }
    })
  })
}

fn any_namesake(list: Chart, outer: NodeId, is_wanted: fn(Phrase) -> Bool) -> Bool {
  list.namesakes[outer].any(group => list.nodes[group].names.any(name => is_wanted(name)))
}

// Returns whether another word of the answer shows that the outer name is meant, as the "cage" of
// "rib cage sternum" does. `can_take` says whether a group's name could have taken that word. Once
// the outer name is whole, only this contest's group counts, and until then any does.
fn Contest.has_more_of_outer_name(self, can_take: fn(Phrase, [Text]) -> Bool) -> Bool {
  is_whole = @answer.covers(@outer_name)
  @answer.choices.any(other => {
    if not @outer_name.has_any(other) or not @is_telling(other) { return false }
    if is_whole { return not can_take(@group_name, other) }
    not any_namesake(@list, @outer, name => can_take(name, other))
  })
}

// An extra word or a number tells nothing, and nor does one that a name of the entry accounts for.
fn Contest.is_telling(self, other: [Text]) -> Bool {
  if @list.is_extra(other) or numbering.stands_for_number(other) { return false }
  not @list.is_entry(@id) or @list.nodes[@id].names.all(name => @has_spare(other, name))
}

// Returns whether the word goes with the rest of the outer name, even if the group's is whole too.
// A number does, and so does "radius" just once in "radius and ulna head radius".
fn Contest.completes_outer_name(self) -> Bool {
  numbering.stands_for_number(@choice)
    or (@answer.covers(@outer_name) and not @has_spare(@choice, @outer_name))
}

// Returns whether the answer has a word more often than a name does.
fn Contest.has_spare(self, choice: [Text], name: Phrase) -> Bool {
  given = @answer.choices.count(other => other.any(word => choice.has(word)))
  given > name.words.count(word => choice.has(word))
}
