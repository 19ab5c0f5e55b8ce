// What a list's title says of its groups' names. It's found once, when the list is read.
import ./chart { Node }
import ./reading
import ./typos
import ./words { Phrase }

pub type TitleWords {
  // the words that only the title has, apart from numbers and "and", which may be slips
  own: Set<Text> = Set(),
  // the words of each group's name or synonym that the title has in full
  whole_names: Set<List<Text>> = Set(),
  // those of its own words that are close to one in such a name, as the "legs" of "Arms and legs"
  // is to Leg. They would be misspellings under another title, so they are here too.
  pub readonly misspellings: Set<Text> = Set(),
}

pub fn TitleWords.new(nodes: [Node], extra_words: [Text]) -> TitleWords {
  [title, ..] = nodes else return TitleWords {}
  own = title.names.flat_map(name => name.words).filter(word => {
    not (words.is_number(word) or word == "and" or extra_words.has(word))
      and not nodes[1..].any(node => node.names.any(name => name.words.has(word)))
  })

  var found = TitleWords { own: Set.of(own) }
  titles = title.names.map(name => name.words.map(word => List.filled(1, word)))
  for id in 1..nodes.size - 1 {
    if nodes[id + 1].depth <= nodes[id].depth { continue }
    for name in nodes[id].names {
      is_in_title = titles.any(said => {
        reading.has_whole_name(said, name, (choice, meant) => found.has_form_of(choice, meant))
      })

      if is_in_title { found.whole_names.add(name.words) }
    }
  }

  found.misspellings = Set.of(own.filter(word => {
    found.whole_names.any(name => name.any(meant => typos.is_close(word, meant)))
  }))

  found
}

pub fn TitleWords.has_whole(self, name: Phrase) -> Bool { @whole_names.has(name.words) }

// A word counts toward a group's name in the singular or the plural, or with a slip if only the
// title has it.
pub fn TitleWords.has_form_of(self, choice: [Text], meant: Str) -> Bool {
  choice.any(word => is_form_of(word, meant, may_slip: @own.has(word)))
}

pub fn is_form_of(word: Str, meant: Str, may_slip: Bool) -> Bool {
  word == meant
    or words.are_singular_and_plural(word, meant)
    or (may_slip and typos.is_close(word, meant))
}
