// What a list's title says of its groups' names. It's found once, when the list is read.
import ./chart { Node }
import ./numbering
import ./typos
import ./words { Phrase }

pub type TitleWords {
  // the words that only the title has, apart from numbers and "and", which may be slips
  own: Set<Text> = Set(),
  // the words of each group's name or synonym that the title has in full
  whole_names: Set<List<Text>> = Set(),
}

pub fn TitleWords.new(nodes: [Node], extra_words: [Text]) -> TitleWords {
  [title, ..] = nodes else return TitleWords {}
  own = title.names.flat_map(name => name.words).filter(word => {
    not (words.is_number(word) or word == "and" or extra_words.has(word))
      and not nodes[1..].any(node => node.names.any(name => name.words.has(word)))
  })

  var found = TitleWords { own: Set.of(own) }
  titles = title.names.map(name => name.words.map(word => List.filled(1, word)))
  for id in 1..nodes.size - 1 {
    if nodes[id + 1].depth <= nodes[id].depth { continue }
    for name in nodes[id].names {
      if titles.any(said => found.is_whole_in(said, name)) { found.whole_names.add(name.words) }
    }
  }

  found
}

pub fn TitleWords.has_whole(self, name: Phrase) -> Bool { @whole_names.has(name.words) }

// Returns whether only the title has a word, and it's close to one in a group's name that the title
// has in full, as the "legs" of "Arms and legs" is to Leg. It would be a misspelling under another
// title, so it's one here too.
pub fn TitleWords.passes_for_group(self, word: Str) -> Bool {
  @own.has(word) and @whole_names.any(name => name.any(meant => typos.is_close(word, meant)))
}

// Returns whether all of a group's name is in a title or an answer, which is given as the words
// that each of its own may stand for.
pub fn TitleWords.is_whole_in(self, said: [List<Text>], name: Phrase) -> Bool {
  name.words.size <= said.size
    and name.words.all(meant => {
      said.count(choice => @counts_for(choice, meant)) >= name.words.count(same => same == meant)
    })
    and numbering.keeps_together(said, name)
}

// A word counts toward a group's name in the singular or the plural, or with a slip if only the
// title has it.
pub fn TitleWords.counts_for(self, choice: [Text], meant: Str) -> Bool {
  choice.any(word => {
    word == meant
      or words.are_singular_and_plural(word, meant)
      or (@own.has(word) and typos.is_close(word, meant))
  })
}

pub fn are_alike(word: Str, other: Str) -> Bool {
  words.are_singular_and_plural(word, other) or typos.is_close(word, other)
}
