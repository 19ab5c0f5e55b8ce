// Decides what an answer means. That never depends on what has been named so far.
part proofs/accents

import ./chart { Chart, NodeId }
import ./formulas
import ./letters
import ./meaning
import ./ranges { NumberRange }
import ./reading { Reading }
import ./respelling
import ./shared_words
import ./signs
import ./typos
import ./words { Phrase }

pub type Verdict =
  | named(NodeId)
  | corrected(NodeId)  // a misspelling of just this entry
  | range(List<NodeId>)
  | broken_range(Text)         // its first member that isn't on the list
  | unclear                    // a misspelling that is close to more than one name
  | too_broad(List<NodeId>)    // the entries that it could mean
  | count(Text, List<NodeId>)  // the broad answer after its number, and what that could mean
  | unknown

// Returns the entries that the answer earns.
pub fn Verdict.earned(self) -> List<NodeId> {
  match self {
    :named(entry) | :corrected(entry) => [entry]
    :range(entries) => entries
    :broken_range(_) | :unclear | :too_broad(_) | :count(_, _) | :unknown => []
  }
}

// Returns the entries that the answer earns or could mean.
pub fn Verdict.meant(self) -> List<NodeId> {
  if self is :too_broad(candidates) | :count(_, candidates) { candidates } else { @earned() }
}

spec fn is_entry_called(list: Chart, id: NodeId, typed: Str) -> Bool {
  list.is_entry(id) and list.has_name(id, typed)
}

pub spec fn is_only_entry_called(list: Chart, entry: NodeId, typed: Str) -> Bool {
  every id in 0..list.nodes.size { is_entry_called(list, id, typed) == (id == entry) }
}

spec fn is_entry_in_any_case(list: Chart, id: NodeId, answer: Phrase) -> Bool {
  list.is_entry(id) and any name in list.nodes[id].names { name.caseless == answer.caseless }
}

// Says that just this entry has the name, once case is ignored but nothing else is.
pub spec fn is_only_entry_in_any_case(list: Chart, entry: NodeId, answer: Phrase) -> Bool {
  every id in 0..list.nodes.size { is_entry_in_any_case(list, id, answer) == (id == entry) }
}

spec fn is_no_entry_in_any_case(list: Chart, answer: Phrase) -> Bool {
  every id in 0..list.nodes.size { not is_entry_in_any_case(list, id, answer) }
}

// Says that just this entry has the name, however it's capitalized, spaced or punctuated.
pub spec fn is_only_entry_like(list: Chart, entry: NodeId, answer: Phrase) -> Bool {
  (every id in 0..list.nodes.size {
    (list.is_entry(id) and list.has_name_like(id, answer)) == (id == entry)
  })
    and (is_only_entry_in_any_case(list, entry, answer) or is_no_entry_in_any_case(list, answer))
    and (answer.ends_in_minus
      or not signs.needs_sign(list, entry)
      or any name in list.nodes[entry].names { answer.is_like(name) and not name.ends_in_minus })
}

// Says that an answer is a count, such as "12 ribs". An entry's name would start with its number,
// but a proof can't see that case leaves a first word alone, so the last line rules those out
// again.
pub spec fn is_count(list: Chart, answer: Phrase) -> Bool {
  answer.leading_cardinal() is some(number)
    and (any word in answer.words[1..] { word.ends_with("s") or word.ends_with("ae") })
    and without_number(list, answer) is :too_broad(_)
    and (every node in list.nodes {
      every name in node.names { name.words.first() != number }
    })
    and is_no_entry_in_any_case(list, answer)
}

// Says that what's typed is a name that just this entry has, in one of the ways that always win.
pub spec fn is_exact_name(list: Chart, entry: NodeId, typed: Str) -> Bool {
  answer = letters.read(list, typed)
  is_only_entry_called(list, entry, typed)
    or is_only_entry_in_any_case(list, entry, answer)
    or (is_only_entry_like(list, entry, answer) and not is_count(list, answer))
}

spec fn is_only_group_name(list: Chart, answer: Phrase) -> Bool {
  is_no_entry_in_any_case(list, answer)
    and (any id in 0..list.nodes.size { list.has_name_like(id, answer) })
    and every id in 0..list.nodes.size {
      not (list.is_entry(id) and list.has_name_like(id, answer))
    }
}

// Says that these are just the entries that the range's members earn, and that each earns one.
pub spec fn are_earned_by(list: Chart, range: NumberRange, entries: [NodeId]) -> Bool {
  (every entry in entries { list.is_entry(entry) and is_earned_by(list, range, entry) })
    and every span in range.spans {
      every number in span.first..=span.last { has_member(list, range, number, entries) }
    }
}

spec fn is_earned_by(list: Chart, range: NumberRange, entry: NodeId) -> Bool {
  any span in range.spans {
    any number in span.first..=span.last { member_earns(list, range, number, entry) }
  }
}

spec fn has_member(list: Chart, range: NumberRange, number: Int, entries: [NodeId]) -> Bool {
  any entry in entries { member_earns(list, range, number, entry) }
}

pub spec fn member_earns(list: Chart, range: NumberRange, number: Int, entry: NodeId) -> Bool {
  opaque

  member_of(range, number) is some(member) and meaning.earns(list, member, entry)
}

// To a proof, this is none if memory runs out.
fn member_of(range: NumberRange, number: Int) -> Phrase? { range.member(number) }

// Says that a verdict on one name earns no more than the answer deserves.
pub spec fn is_fair(list: Chart, answer: Phrase, given: Verdict) -> Bool {
  match given {
    :named(entry) => list.is_entry(entry) and meaning.is_name_of(list, answer, entry)
    :corrected(entry) => list.is_entry(entry) and meaning.is_misspelling_of(list, answer, entry)
    :range(_) => false
    :broken_range(_) | :unclear | :too_broad(_) | :count(_, _) | :unknown => true
  }
}

pub fn verdict(list: Chart, typed: Str) -> Verdict {
  spec said = letters.read(list, typed)

  // A name wins in any case and spacing, if no other has its letters and numbers.
  claim every entry in 0..list.nodes.size {
    if is_only_entry_like(list, entry, said) and not is_count(list, said) {
      result == :named(entry)
    }
  }

  // If another does, as Côte has those of Côté, it still wins in any case.
  claim every entry in 0..list.nodes.size {
    if is_only_entry_in_any_case(list, entry, said) { result == :named(entry) }
  }

  // A name that only its case sets apart wins if it's typed just as it's written.
  claim every entry in 0..list.nodes.size {
    if is_only_entry_called(list, entry, typed) { result == :named(entry) }
  }

  // A count is judged to be one, and so earns nothing.
  claim if is_count(list, said) { result is :count(_, _) }

  // A misspelling is accepted only when it's close to exactly one entry.
  claim if result is :corrected(entry) { meaning.is_misspelling_of(list, said, entry) }

  // Neither a misspelling nor part of a name passes for a name.
  claim if result is :named(entry) { meaning.is_name_of(list, said, entry) }

  // A range earns an entry for each of its numbers by those same rules, and nothing else.
  claim if result is :range(entries) {
    ranges.parse(said) is some(range) and are_earned_by(list, range, entries)
  }

  claim every entry in result.earned() { list.is_entry(entry) }

  // A name that only groups have brings a question, unless it's a range too, as "Ribs 1-3" is.
  claim if is_only_group_name(list, said) and ranges.parse(said) is none {
    result is :too_broad(_) | :count(_, _)
  }

  answer = letters.read(list, typed)
  if by_written_name(list, answer) is some(exact) { return exact }
  if answer.leading_cardinal() is some(number) and by_count(list, answer, number) is some(count) {
    return count
  }

  if by_name(list, answer) is some(exact) { return exact }

  whole = by_likeness(list, answer)
  if whole is :corrected(entry) and by_misspelled_count(list, answer, entry) is some(count) {
    return count
  }

  range = ranges.parse(answer) else return whole
  ranged = by_range(list, range)
  if ranged is :range(_) { return ranged }

  // What looks like a range may be part of one name, as in "War of 1914-1918".
  if whole is :named(entry) | :corrected(entry) and is_named_with(list, entry, range) {
    return whole
  }

  ranged
}

// Judges an answer that starts with its only number, which isn't an ordinal.
fn by_count(list: Chart, answer: Phrase, number: Str) -> Verdict? {
  claim result is none | some(:count(_, _))
  claim if answer.leading_cardinal() == number and is_no_entry_in_any_case(list, answer) {
    (result is not none) == is_count(list, answer)
  }

  has_plural = answer.words[1..].any(word => word.ends_with("s") or word.ends_with("ae"))
  if not has_plural { return none }

  starts_name = list.nodes.any(node => node.names.any(name => name.words.first() == number))
  if starts_name { return none }
  :too_broad(candidates) = without_number(list, answer) else return none
  :count(answer.after_first_word(), candidates)
}

// "Twelv costae" is a count too. Many words are a slip from a number, as "light" is from eight, so
// one is taken for a count only where it would earn an entry that has that number.
fn by_misspelled_count(list: Chart, answer: Phrase, entry: NodeId) -> Verdict? {
  claim result is none | some(:count(_, _))

  number = try answer.misspelled_cardinal()
  is_numbered = list.nodes[entry].names.any(name => name.key.numbers.has(number))
  if is_numbered { by_count(list, answer, number) } else { none }
}

fn without_number(list: Chart, answer: Phrase) -> Verdict {
  subject = letters.read(list, answer.after_first_word())
  by_name(list, subject) else by_likeness(list, subject)
}

fn is_named_with(list: Chart, entry: NodeId, range: NumberRange) -> Bool {
  ([entry] + list.groups_around(entry)).any(id => {
    list.nodes[id].names.any(name => range.is_part_of(name))
  })
}

// A range earns all of its members or none. It stops at the first that's missing, so the work is
// limited by the size of the list, however large the numbers are.
fn by_range(list: Chart, range: NumberRange) -> Verdict {
  claim result is not :named(_) | :corrected(_)
  claim if result is :range(entries) { are_earned_by(list, range, entries) }

  var entries = List<NodeId>(), is_broad = false
  for at, span in range.spans {
    invariant if not is_broad {
      every entry in entries { list.is_entry(entry) and is_earned_by(list, range, entry) }
    }

    invariant if not is_broad {
      every done in 0..at {
        every number in range.spans[done].first..=range.spans[done].last {
          has_member(list, range, number, entries)
        }
      }
    }

    for number in span.first..=span.last {
      invariant if not is_broad {
        every entry in entries { list.is_entry(entry) and is_earned_by(list, range, entry) }
      }

      invariant if not is_broad {
        every done in 0..at {
          every earlier in range.spans[done].first..=range.spans[done].last {
            has_member(list, range, earlier, entries)
          }
        }
      }

      invariant if not is_broad {
        every earlier in span.first..number { has_member(list, range, earlier, entries) }
      }

      member = range.member(number)
      match by_name(list, member) else by_likeness(list, member) {
        :named(entry) | :corrected(entry) => {
          prove member_earns(list, range, number, entry)
          entries.push(entry)
        }
        :too_broad(candidates) => {
          entries += candidates
          is_broad = true
        }
        :unclear => return :unclear
        else => return :broken_range(member.written)
      }
    }
  }

  if is_broad { :too_broad(Set.of(entries).keys()) } else { :range(entries) }
}

// Judges an answer that's typed as the list writes a name, in any case.
fn by_written_name(list: Chart, answer: Phrase) -> Verdict? {
  claim if result is some(given) { is_fair(list, answer, given) }
  claim (result is none) == is_no_entry_in_any_case(list, answer)
  claim every entry in 0..list.nodes.size {
    if is_only_entry_called(list, entry, answer.written) { result == some(:named(entry)) }
  }

  claim every entry in 0..list.nodes.size {
    if is_only_entry_in_any_case(list, entry, answer) { result == some(:named(entry)) }
  }

  prove every id in 0..list.nodes.size {
    if is_entry_called(list, id, answer.written) { is_entry_in_any_case(list, id, answer) }
  }

  by_exact_name(list, answer.written) else in_any_case(list, answer)
}

fn by_name(list: Chart, answer: Phrase) -> Verdict? {
  claim if result is some(given) { is_fair(list, answer, given) }
  claim if is_only_group_name(list, answer) { result is none }
  claim every entry in 0..list.nodes.size {
    if is_only_entry_like(list, entry, answer) { result == some(:named(entry)) }
  }

  alike = list.ids_where(id => list.is_entry(id) and list.has_name_like(id, answer))
  twins = signs.twins(list, answer, alike, name => answer.is_like(name))
  if alike.size < 2 and twins.is_empty() { return choose(alike) }

  // Of the names with these letters and numbers, the one that's written most like the answer wins.
  by_written_name(list, answer) else ask_which(list, alike + twins)
}

// This tells apart names such as "Co" and "CO".
fn by_exact_name(list: Chart, typed: Str) -> Verdict? {
  claim result is none | some(:named(_)) | some(:too_broad(_))
  claim if result is some(:named(entry)) { is_entry_called(list, entry, typed) }
  claim if result is some(:too_broad(ids)) {
    ids.size > 1 and ids[0] != ids[1] and every id in ids { is_entry_called(list, id, typed) }
  }

  claim every entry in 0..list.nodes.size {
    if is_only_entry_called(list, entry, typed) { result == some(:named(entry)) }
  }

  claim if result is not none {
    any id in 0..list.nodes.size { is_entry_called(list, id, typed) }
  }

  choose(list.ids_where(id => list.is_entry(id) and list.has_name(id, typed)))
}

// This tells apart names such as "Côte" and "Côté".
fn in_any_case(list: Chart, answer: Phrase) -> Verdict? {
  claim result is none | some(:named(_)) | some(:too_broad(_))
  claim if result is some(:named(entry)) { is_entry_in_any_case(list, entry, answer) }
  claim (result is none) == is_no_entry_in_any_case(list, answer)

  claim every entry in 0..list.nodes.size {
    if is_only_entry_in_any_case(list, entry, answer) { result == some(:named(entry)) }
  }

  choose(list.ids_where(id => list.is_entry(id) and list.has_name_in_any_case(id, answer)))
}

// Judges an answer that isn't the name of an entry.
fn by_likeness(list: Chart, answer: Phrase) -> Verdict {
  claim is_fair(list, answer, result)
  claim if is_only_group_name(list, answer) { result is :too_broad(_) }

  as_spelled(list, answer) else by_spelling(list, answer) else :unknown
}

fn as_spelled(list: Chart, answer: Phrase) -> Verdict? {
  claim if result is some(given) { is_fair(list, answer, given) }
  claim if is_only_group_name(list, answer) { result is some(:too_broad(_)) }

  groups = innermost(list, list.ids_where(id => list.has_name_like(id, answer)))
  ask_which(list, groups + signs.twins(list, answer, groups, name => answer.is_like(name)))
    else by_words(list, answer)
}

// Leaves out a title or a region that has the same name as a group inside it.
fn innermost(list: Chart, groups: [NodeId]) -> List<NodeId> {
  claim result.is_empty() == groups.is_empty()

  var outer = Set<NodeId>()
  for group in groups { outer.extend(list.groups_around(group)) }

  prove if groups.max() is some(last) { not outer.has(last) }
  groups.filter(group => not outer.has(group))
}

fn by_words(list: Chart, answer: Phrase) -> Verdict? {
  claim if result is some(given) { is_fair(list, answer, given) }

  strict = Reading.strict(answer)
  if shared_words.misspells_group(list, strict) { return none }

  prove every id in 0..list.nodes.size {
    if strict.names(list, id) { meaning.reads_as(list, answer, :as_typed, id) }
  } by {
    reading.names_as_specified(strict, list, answer, :as_typed, id)
  }

  named = list.ids_where(id => list.is_entry(id) and strict.means(list, id))
  if named is [only] and strict.contradicts(list, only) { return :unknown }

  meant = if named.is_empty() { list.ids_where(id => strict.could_mean(list, id)) } else { named }
  twins = signs.twins_in_any_group(list, answer, meant, name => strict.covers(name))
  if named is [only] and twins.is_empty() { :named(only) } else { ask_which(list, meant + twins) }
}

// The nearer of two close entries doesn't win, or "fibia" would earn a bone.
fn by_spelling(list: Chart, answer: Phrase) -> Verdict? {
  claim if result is some(given) { is_fair(list, answer, given) }

  forgiving = try Reading.forgiving(answer, list)
  close = close_nodes(list, answer, forgiving)

  // A name whose numbers are out of place isn't what was meant, though it still counts as a rival.
  placed = close.filter(id => places_numbers(list, id, answer, forgiving))

  // Nor is one whose letter is wrong.
  likely = placed.filter(id => keeps_letters(list, id, answer, forgiving))

  // A group that holds just the entry is no rival to it.
  if likely.first_where(id => list.is_entry(id)) is some(only)
      and close.all(id => holds_only(list, id, only)) {
    if by_nearer_broad_answer(list, answer, forgiving, only, close) is some(broad) { return broad }
    if forgiving.contradicts(list, only) { return :unknown }
    twins = signs.twins_in_any_group(list, answer, close, name => {
      forgiving.covers(name) or is_close_as_whole(answer, name)
    })

    return if twins.is_empty() { :corrected(only) } else { ask_which(list, close + twins) }
  }

  if close.size > 1 and placed.any(id => list.is_entry(id)) { return :unclear }
  ask_which(list, likely + list.ids_where(id => forgiving.could_mean(list, id)))
}

fn holds_only(list: Chart, id: NodeId, entry: NodeId) -> Bool {
  require id < list.nodes.size

  claim if result { meaning.holds_only(list, id, entry) }

  list.entries(id) == [entry]
}

// Returns the nodes that an answer is close to, without those that a group in it rules out.
fn close_nodes(list: Chart, answer: Phrase, forgiving: Reading) -> List<NodeId> {
  proved require forgiving.is_of(list, answer, :with_slips)

  claim every id in result {
    id < list.nodes.size and meaning.is_close_to(list, answer, id)
  }

  claim every id in 0..list.nodes.size {
    if meaning.is_close_to(list, answer, id) {
      result.has(id) or meaning.may_give_other_group(list, answer, id)
    }
  }

  prove every id in 0..list.nodes.size {
    if shared_words.gives_other_group(list, forgiving, id) {
      meaning.may_give_other_group(list, answer, id)
    }
  } by {
    reading.other_group_as_specified(forgiving, list, answer, id)
  }

  list.ids_where(
    id => is_close(list, id, answer, forgiving)
      and not shared_words.gives_other_group(list, forgiving, id)
  )
}

// "Cuniform" is two slips from "unciform" and one from "cuneiform", and so is that broad answer.
// Where the two are equally near, it's neither, unless the broad answer could mean only the entry.
fn by_nearer_broad_answer(
  list: Chart,
  answer: Phrase,
  forgiving: Reading,
  entry: NodeId,
  close: [NodeId],
) -> Verdict? {
  claim result is none | some(:too_broad(_)) | some(:unclear)

  var spellings = respelling.word_by_word(list, answer, forgiving, entry)
  for name in close.flat_map(id => list.nodes[id].names) {
    if is_slip_as_whole(answer, name) { spellings.push(respelling.to_whole(answer, name)) }
  }

  // Spaces are ignored only if the entry needs that too, or "vitami c" would be a slip for
  // "vitamin".
  if not forgiving.names(list, entry) {
    spellings += respelling.as_whole(list, answer)
      .filter(run => letters.are_kept(answer, run.answer))
  }

  // There's none if one word has to stand for two of the entry's, and then any other is nearer.
  to_entry = spellings.filter(meant => meant.names(list, entry)).map(meant => meant.slips).min()
  for meant in spellings.sorted_by(spelling => spelling.slips) {
    if to_entry is some(slips) and meant.slips > slips { break }
    if meant.names(list, entry) { continue }
    if (by_name(list, meant.answer) else as_spelled(list, meant.answer)) is some(:too_broad(ids)) {
      if meant.slips != to_entry { return :too_broad(ids) }
      if ids != [entry] { return :unclear }
    }
  }

  none
}

// Returns whether an answer that's close to a node has each number in its place.
fn places_numbers(list: Chart, id: NodeId, answer: Phrase, forgiving: Reading) -> Bool {
  if forgiving.names(list, id) { return forgiving.places_numbers(list, id) }
  list.nodes[id].names.any(name => {
    is_close_as_whole(answer, name) and formulas.keeps_places(answer, name)
  })
}

// Returns whether an answer that's close to a node has each single letter of the name that it
// gives.
fn keeps_letters(list: Chart, id: NodeId, answer: Phrase, forgiving: Reading) -> Bool {
  forgiving.names(list, id) or list.nodes[id].names.any(name => is_slip_as_whole(answer, name))
}

fn is_slip_as_whole(answer: Phrase, name: Phrase) -> Bool {
  is_close_as_whole(answer, name) and letters.are_kept(answer, name)
}

// An answer can be close word by word, or as a whole, which forgives a misplaced space too.
fn is_close(list: Chart, id: NodeId, answer: Phrase, forgiving: Reading) -> Bool {
  require id < list.nodes.size

  claim if forgiving.is_of(list, answer, :with_slips) {
    result == meaning.is_close_to(list, answer, id)
  }

  proof reading.names_as_specified(forgiving, list, answer, :with_slips, id)
  forgiving.names(list, id) or list.nodes[id].names.any(name => is_close_as_whole(answer, name))
}

// An "and" that the name lacks would be a slip for something else, as in "and bonez".
fn is_close_as_whole(answer: Phrase, name: Phrase) -> Bool {
  name.key.numbers == answer.key.numbers
    and typos.is_close(answer.key.letters, name.key.letters)
    and answer.words.count(word => word == "and") <= name.words.count(word => word == "and")
    and not drops_initial(answer, name)
}

// A name's first letter may be all that sets it apart, so "chromosomes" isn't X chromosome.
fn drops_initial(answer: Phrase, name: Phrase) -> Bool {
  first = name.words.first() else return false
  first.char_count() == 1
    and not words.is_number(first)
    and not answer.key.letters.starts_with(first)
}

// Accepts an entry that was named in full, unless others were too.
fn choose(entries: [NodeId]) -> Verdict? {
  match entries {
    [] => none
    [only] => :named(only)
    else => :too_broad(entries)
  }
}

// Asks which of the entries in these nodes is meant.
fn ask_which(list: Chart, nodes: [NodeId]) -> Verdict? {
  claim result is none | some(:too_broad(_))
  claim if not nodes.is_empty() { result is not none }

  var entries = nodes.flat_map(id => list.entries(id)).sorted()
  entries.dedup()
  if entries.is_empty() { none } else { :too_broad(entries) }
}
