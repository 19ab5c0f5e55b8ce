// Which words the list's title gives up to a group. A plural or a slip may match here.
part of shared_words

// The title gives up a word of a group's name if all of that name is in the answer or in the title.
// It keeps the word after all if the answer has another that it keeps, as in "deltoid shoulder
// muscles". Where the answer has the group's whole name too, that takes the rest of the title.
fn Contest.title_gives_up(self) -> Bool {
  claim if result {
    any word in @choice { meaning.has_word_like(@group_name, word) }
  }

  if not @can_take_from_title(@group_name, @choice) { return false }
  if not @group_name.has_any(@choice) and @reaches_node_only_by_title() { return false }

  is_kept = @has_more_of_outer_name((name, other) => @can_take_from_title(name, other))
    and (not @is_in_answer(@group_name) or @completes_outer_name())
  not is_kept
}

fn Contest.can_take_from_title(self, group_name: Phrase, choice: [Text]) -> Bool {
  claim if result {
    any word in choice { meaning.has_word_like(group_name, word) }
  }

  group_name.words.any(meant => @counts_for(choice, meant))
    and (@list.title_words.whole_names.has(group_name.words) or @is_in_answer(group_name))
}

fn Contest.is_in_answer(self, group_name: Phrase) -> Bool {
  reading.has_whole_name(@answer.choices, group_name, (choice, meant) => @counts_for(choice, meant))
}

// Where the whole title is given, the answer's words are taken just as they are.
fn Contest.counts_for(self, choice: [Text], meant: Str) -> Bool {
  @list.title_words.has_form_of(choice, meant)
    and (choice.has(meant) or not has_whole_title(@list, @answer))
}

// The "legs" of a title reaches Leg bone, and what's in that group, only by way of the title. So
// it's kept for those, and for the list as a whole.
fn Contest.reaches_node_only_by_title(self) -> Bool {
  @id == chart.root or ([@id] + @list.groups_around(@id)).any(node => {
    node != chart.root and @list.nodes[node].names.any(name => {
      name.words.any(meant => @list.title_words.has_form_of(@choice, meant))
    })
  })
}

// Returns whether the answer has one of the title's misspellings, without the rest of the title.
pub fn misspells_group(list: Chart, answer: Reading) -> Bool {
  not has_whole_title(list, answer) and answer.choices.any(choice => {
    list.nodes[chart.root].has_any(choice)
      and not choice.any(word => words.is_number(word) or list.vocabulary.has(word))
  })
}

fn has_whole_title(list: Chart, answer: Reading) -> Bool {
  list.nodes[chart.root].names.any(name => answer.covers(name))
}

// What a list's title says of its groups' names. It's found once, when the list is read.
pub type TitleWords {
  // the words that only the title has, apart from numbers and "and", which may be slips
  own: List<Text> = [],
  // the words of each group's name or synonym that the title has in full
  whole_names: Set<List<Text>> = Set(),
  // those of its own words that are close to one in such a name, as the "legs" of "Arms and legs"
  // is to Leg. They would be misspellings under another title, so they are here too.
  pub readonly misspellings: Set<Text> = Set(),
}

pub fn TitleWords.new(nodes: [Node], extra_words: [Text]) -> TitleWords {
  [title, ..] = nodes else return TitleWords {}
  own = title.names.flat_map(name => name.words).filter(word => {
    not (words.is_number(word) or word == "and" or extra_words.has(word))
      and not nodes[1..].any(node => node.names.any(name => name.words.has(word)))
  })

  var found = TitleWords { own }
  titles = title.names.map(name => name.words.map(word => List.filled(1, word)))
  for id in 1..nodes.size - 1 {
    if nodes[id + 1].depth <= nodes[id].depth { continue }
    for name in nodes[id].names {
      is_in_title = titles.any(said => {
        reading.has_whole_name(said, name, (choice, meant) => found.has_form_of(choice, meant))
      })

      if is_in_title { found.whole_names.add(name.words) }
    }
  }

  found.misspellings = Set.of(own.filter(word => {
    found.whole_names.any(name => name.any(meant => typos.is_close(word, meant)))
  }))

  found
}

// A word counts toward a group's name in the singular or the plural, or with a slip if only the
// title has it. A number has to be exact.
fn TitleWords.has_form_of(self, choice: [Text], meant: Str) -> Bool {
  if words.is_number(meant) { return choice.has(meant) }
  choice.any(word => is_form_of(word, meant, may_slip: @own.has(word)))
}

// Any slip will do here, since a misspelling in an answer may be close to both words.
fn namesakes_of_title(nodes: [Node]) -> List<NodeId> {
  require chart.root < nodes.size

  groups_with_word_of(nodes, chart.root, (word, meant) => is_form_of(word, meant, may_slip: true))
}

fn is_form_of(word: Str, meant: Str, may_slip: Bool) -> Bool {
  word == meant
    or words.are_singular_and_plural(word, meant)
    or (may_slip and typos.is_close(word, meant))
}
