// Where a name joins digits to letters, their places matter, since N2O isn't NO2. Other numbers may
// move, as that of "3 rib" does.
import unicode
import ./typos
import ./words { Phrase }

// The letters on each side of a number.
data Sides { before: Text, after: Text }

// The word on each side may have two.
const most_slips = 4

// A number is out of place if it takes a slip to mend, beyond those that the letters take.
fn is_in_place(typed: Sides, name: Sides) -> Bool {
  every slips in 0..=most_slips {
    typos.is_within(typed.before + typed.after, name.before + name.after, slips)
      == typos.is_within("{typed.before}0{typed.after}", "{name.before}0{name.after}", slips)
  }
}

// Returns whether an answer has a name's joined numbers in their places. It has to have the same
// numbers as the name, and much the same letters.
pub fn keeps_places(answer: Phrase, name: Phrase) -> Bool {
  name.joints.is_empty() or every nth, at in places_of_numbers(name) {
    not (name.joints.has(at) or name.joints.has(at + 1))
      or is_in_place(sides_of(answer, places_of_numbers(answer)[nth]), sides_of(name, at))
  }
}

fn places_of_numbers(phrase: Phrase) -> List<Int> {
  List.filled_by(phrase.words.size, at => at).filter(at => words.is_number(phrase.words[at]))
}

fn sides_of(phrase: Phrase, at: Int) -> Sides {
  Sides { before: letters_in(phrase.words[..at]), after: letters_in(phrase.words[at + 1..]) }
}

// Symbols are left out, since Ca+2 is a way to write Ca2+.
fn letters_in(parts: [Text]) -> Text {
  var letters = ""
  for char in parts.join("").char_list() {
    if unicode.is_letter(char) { letters.push_char(char) }
  }

  letters
}

// Returns the same for an answer that's read word by word, where `choices` has the words that each
// of its own may stand for. Other words may come between a formula's parts, as in "t vertebra 1".
pub fn keeps_order(typed: [Text], choices: [List<Text>], name: Phrase) -> Bool {
  formulas_in(name).all(parts => {
    given = typed_for(parts, typed, choices) else return false
    not adds_number(choices, parts, name) and every at in 2..parts.size {
      not words.is_number(parts[at - 1])
        or is_in_place(
          Sides { before: given[at - 2], after: given[at] },
          Sides { before: parts[at - 2], after: parts[at] },
        )
    }
  })
}

// Returns each run of a name's words that are joined, such as the h, 2 and o of H2O.
fn formulas_in(name: Phrase) -> List<List<Text>> {
  var formulas = List<List<Text>>()
  for joint in name.joints {
    if not name.joints.has(joint - 1) { formulas.push([name.words[joint - 1]]) }
    formulas[formulas.size - 1].push(name.words[joint])
  }

  formulas
}

// Returns the words that were typed for a formula's parts, or none unless they come in its order.
fn typed_for(parts: [Text], typed: [Text], choices: [List<Text>]) -> List<Text>? {
  var given = List<Text>()
  for at, choice in choices {
    if given.size < parts.size and choice.has(parts[given.size]) { given.push(typed[at]) }
  }

  if given.size == parts.size { given } else { none }
}

// Returns whether a number is beside a formula's letters more often than the name has it, as the 2
// of "h2o2" is for H2O.
fn adds_number(choices: [List<Text>], parts: [Text], name: Phrase) -> Bool {
  letters = parts.filter(part => not words.is_number(part))
  parts.filter(part => words.is_number(part)).any(number => {
    var given = 0
    for at, choice in choices {
      around = choices[max(at - 1, 0)..min(at + 2, choices.size)]
      if choice.has(number) and around.any(near => letters.any(part => near.has(part))) {
        given += 1
      }
    }

    given > name.words.count(word => word == number)
  })
}
