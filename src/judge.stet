// Decides what an answer means. That never depends on what has been named so far.
// `verdict` tries each kind of answer in turn, and judge/ has a file for most of them.
part judge/counts, judge/exact_names, judge/misspellings, judge/range_members, judge/terms
part proofs/accents

import ./chart { Chart, NodeId }
import ./formulas
import ./letters
import ./meaning
import ./ranges { NumberRange }
import ./reading { Reading }
import ./respelling { Respelling }
import ./shared_words
import ./signs
import ./single_letters
import ./words { Phrase }

pub type Verdict =
  | named(NodeId)
  | corrected(NodeId)  // a misspelling of just this entry
  | range(List<NodeId>)
  | broken_range(Text)         // its first member that isn't on the list
  | unclear                    // a misspelling that is close to more than one name
  | too_broad(List<NodeId>)    // the entries that it could mean
  | count(Text, List<NodeId>)  // the broad answer after its number, and what that could mean
  | unknown

// Returns the entries that the answer earns.
pub fn Verdict.earned(self) -> List<NodeId> {
  match self {
    :named(entry) | :corrected(entry) => [entry]
    :range(entries) => entries
    :broken_range(_) | :unclear | :too_broad(_) | :count(_, _) | :unknown => []
  }
}

// Returns the entries that the answer earns or could mean.
pub fn Verdict.meant(self) -> List<NodeId> {
  if self is :too_broad(candidates) | :count(_, candidates) { candidates } else { @earned() }
}

pub fn verdict(list: Chart, typed: Str) -> Verdict {
  spec said = letters.read(list, typed)

  // A name wins in any case and spacing, if no other has its letters and numbers.
  claim every entry in 0..list.nodes.size {
    if is_only_entry_like(list, entry, said) and not is_count(list, said) {
      result == :named(entry)
    }
  }

  // If another does, as Côte has those of Côté, it still wins in any case.
  claim every entry in 0..list.nodes.size {
    if is_only_entry_in_any_case(list, entry, said) { result == :named(entry) }
  }

  // A name that only its case sets apart wins if it's typed just as it's written.
  claim every entry in 0..list.nodes.size {
    if is_only_entry_called(list, entry, typed) { result == :named(entry) }
  }

  // A count is judged to be one, and so earns nothing.
  claim if is_count(list, said) { result is :count(_, _) }

  // A misspelling is accepted only when it's close to exactly one entry.
  claim if result is :corrected(entry) { meaning.is_misspelling_of(list, said, entry) }

  // Neither a misspelling nor part of a name passes for a name.
  claim if result is :named(entry) { meaning.is_name_of(list, said, entry) }

  // A range earns an entry for each of its numbers by those same rules, and nothing else.
  claim if result is :range(entries) {
    ranges.parse(said) is some(range) and are_earned_by(list, range, entries)
  }

  claim every entry in result.earned() { list.is_entry(entry) }

  // A name that only groups have brings a question, unless it's a range too, as "Ribs 1-3" is.
  claim if is_only_group_name(list, said) and ranges.parse(said) is none {
    result is :too_broad(_) | :count(_, _)
  }

  answer = letters.read(list, typed)
  if by_written_name(list, answer) is some(exact) { return exact }
  if answer.leading_cardinal() is some(number) and by_count(list, answer, number) is some(count) {
    return count
  }

  if by_name(list, answer) is some(exact) { return exact }

  whole = by_likeness(list, answer)
  if whole is :corrected(entry) and by_misspelled_count(list, answer, entry) is some(count) {
    return count
  }

  range = ranges.parse(answer) else return whole
  ranged = by_range(list, range)
  if ranged is :range(_) { return ranged }

  // What looks like a range may be part of one name, as in "War of 1914-1918".
  if whole is :named(entry) | :corrected(entry) and is_named_with(list, entry, range) {
    return whole
  }

  ranged
}

// Judges an answer that isn't the name of an entry.
fn by_likeness(list: Chart, answer: Phrase) -> Verdict {
  claim is_fair(list, answer, result)
  claim if is_only_group_name(list, answer) { result is :too_broad(_) }

  as_spelled(list, answer) else by_spelling(list, answer) else :unknown
}

fn as_spelled(list: Chart, answer: Phrase) -> Verdict? {
  claim if result is some(given) { is_fair(list, answer, given) }
  claim if is_only_group_name(list, answer) { result is some(:too_broad(_)) }

  groups = innermost(list, list.ids_where(id => list.has_name_like(id, answer)))
  as_broad(list, groups + signs.twins(list, answer, groups, name => answer.is_like(name)))
    else by_words(list, answer)
}

// Leaves out a title or a region that has the same name as a group inside it.
fn innermost(list: Chart, groups: [NodeId]) -> List<NodeId> {
  claim result.is_empty() == groups.is_empty()

  var outer = Set<NodeId>()
  for group in groups { outer.extend(list.groups_around(group)) }

  prove if groups.max() is some(last) { not outer.has(last) }
  groups.filter(group => not outer.has(group))
}

fn by_words(list: Chart, answer: Phrase) -> Verdict? {
  claim if result is some(given) { is_fair(list, answer, given) }

  strict = Reading.strict(answer)
  if shared_words.misspells_group(list, strict) { return none }

  prove every id in 0..list.nodes.size {
    if strict.names(list, id) { meaning.reads_as(list, answer, :as_typed, id) }
  } by {
    reading.names_as_specified(strict, list, answer, :as_typed, id)
  }

  named = list.ids_where(id => list.is_entry(id) and strict.means(list, id))
  if named is [only] and strict.contradicts(list, only) { return :unknown }

  meant = if named.is_empty() { list.ids_where(id => strict.could_mean(list, id)) } else { named }
  twins = signs.twins_in_any_group(list, answer, meant, name => strict.covers(name))
  if named is [only] and twins.is_empty() { :named(only) } else { as_broad(list, meant + twins) }
}

// Judges an answer to be a broad one that could mean any entry in these nodes.
fn as_broad(list: Chart, nodes: [NodeId]) -> Verdict? {
  claim result is none | some(:too_broad(_))
  claim if not nodes.is_empty() { result is not none }

  var entries = nodes.flat_map(id => list.entries(id)).sorted()
  entries.dedup()
  if entries.is_empty() { none } else { :too_broad(entries) }
}
