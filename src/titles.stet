// A title or a region may have the same word as a group inside it, as "Radius and ulna" has. In an
// answer, that word is the group's if all of the group's name is there too, or is in the title.
part of reading

// Returns whether a word fits a node only by way of a title or a region that yields it to a group.
pub fn Reading.gives_other_group(self, list: Chart, id: NodeId) -> Bool {
  require id < list.nodes.size

  inside_out = [id] + list.groups_around(id)
  @choices.any(choice => {
    not list.is_extra(choice)
      and inside_out.any(node => list.nodes[node].has_any(choice))
      and not inside_out.any(node => @lends(list, node, choice, id))
  })
}

// Returns whether the answer has a word of the title that passes for a group's, without the rest.
pub fn Reading.misspells_group(self, list: Chart) -> Bool {
  not @gives_title(list) and @choices.any(choice => {
    list.nodes[chart.root].has_any(choice)
      and not choice.any(word => words.is_number(word) or list.vocabulary.has(word))
  })
}

fn Reading.gives_title(self, list: Chart) -> Bool {
  list.nodes[chart.root].names.any(name => @covers(name))
}

fn Reading.lends(self, list: Chart, outer: NodeId, choice: [Text], id: NodeId) -> Bool {
  list.nodes[outer].has_any(choice) and not @yields(list, outer, choice, id)
}

// Returns whether a word of `outer`'s is taken for that of a group inside it, in an answer that's
// being compared with the node `id`.
fn Reading.yields(self, list: Chart, outer: NodeId, choice: [Text], id: NodeId) -> Bool {
  claim if result {
    any inner in 0..list.nodes.size {
      chart.is_group_inside(list.nodes, inner, outer)
        and (list.nodes[inner].has_any(choice)
          or (outer == chart.root and any word in choice {
            any name in list.nodes[inner].names { meaning.has_word_like(name, word) }
          }))
    }
  }

  list.nodes[outer].has_any(choice) and list.nodes[outer].names.all(name => {
    not name.has_any(choice) or list.namesakes[outer].any(inner => {
      list.nodes[inner].names.any(rival => {
        @may_take(list, outer, rival, choice)
          and (rival.has_any(choice) or not needs_title_for(list, id, choice))
          and not @prefers(list, outer, name, rival, choice, id)
      })
    })
  })
}

// Returns whether a group's name could take a word from the title or the region around it.
fn Reading.may_take(self, list: Chart, outer: NodeId, rival: Phrase, choice: [Text]) -> Bool {
  claim if result {
    rival.has_any(choice)
      or (outer == chart.root and any word in choice { meaning.has_word_like(rival, word) })
  }

  if outer != chart.root { return rival.has_any(choice) }
  rival.words.any(meant => @counts_for(list, choice, meant))
    and (list.title_words.has_whole(rival) or @has_name_of_group(list, rival))
}

fn Reading.has_name_of_group(self, list: Chart, name: Phrase) -> Bool {
  has_whole_name(@choices, name, (choice, meant) => @counts_for(list, choice, meant))
}

// Where the whole title is given, its words are taken just as they are.
fn Reading.counts_for(self, list: Chart, choice: [Text], meant: Str) -> Bool {
  choice.has(meant) or (list.title_words.has_form_of(choice, meant) and not @gives_title(list))
}

fn has_form_of(list: Chart, name: Phrase, choice: [Text]) -> Bool {
  claim if result {
    any word in choice { meaning.has_word_like(name, word) }
  }

  name.words.any(meant => list.title_words.has_form_of(choice, meant))
}

// The "legs" of a title reaches Leg bone, and what's in that group, only by way of the title. So
// it's kept for those, and for the list as a whole.
fn needs_title_for(list: Chart, id: NodeId, choice: [Text]) -> Bool {
  id == chart.root or ([id] + list.groups_around(id)).any(node => {
    node != chart.root and list.nodes[node].names.any(name => has_form_of(list, name, choice))
  })
}

// Returns whether a word that's in `outer`'s name and in a group's is meant as part of the first.
// The "rib" of "rib cage sternum" is, and so is "radius" just once in "radius and ulna head
// radius".
fn Reading.prefers(
  self,
  list: Chart,
  outer: NodeId,
  name: Phrase,
  rival: Phrase,
  choice: [Text],
  id: NodeId,
) -> Bool {
  // A region yields only if the answer has the whole of the group's name. Even so, the entries that
  // are directly in a region have no other group to be given by.
  is_whole = @covers(name)
  is_direct = list.is_entry(id) and list.nodes[id].parent == outer
  if outer != chart.root and (not @covers(rival) or (is_whole and is_direct)) { return true }

  has_own_word = @choices.any(other => {
    name.has_any(other)
      and not (@may_take(list, outer, rival, other)
        or list.is_extra(other)
        or numbering.is_number(other))
      and (is_whole or not list.namesakes[outer].any(inner => {
        list.nodes[inner].names.any(another => @may_take(list, outer, another, other))
      }))
      and (not list.is_entry(id)
        or list.nodes[id].names.all(own => @has_more_often(other, than: own)))
  })

  has_own_word
    and (not @has_name_of_group(list, rival)
      or numbering.is_number(choice)
      or (is_whole and not @has_more_often(choice, than: name)))
}

fn Reading.has_more_often(self, choice: [Text], than: Phrase) -> Bool {
  given = @choices.count(other => other.any(word => choice.has(word)))
  given > than.words.count(word => choice.has(word))
}
