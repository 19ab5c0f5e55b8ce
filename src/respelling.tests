import ./chart { Chart }
import ./drawn_lists { Outline }
import ./judge
import ./playing { after, drilled, earned, last_reply, list_of, places }
import ./skeleton
import ./words

const bones = skeleton.load()

test "a misspelling that's nearer to a broad answer brings that answer's question" {
  expect last_reply(bones, "cuniform") == "Which kind of “cuniform”? 3 still to name."
  expect drilled(bones, ["Tarsals"], "cuniform").question == after(bones, "cuniform").question
  expect last_reply(bones, "latral") == "Which kind of “latral”? 1 still to name."

  typed = each("fingr distal phalanx", "toe distal phalaux")
  expect last_reply(bones, typed) == "Which “{typed}”? Give a number or a range. 5 still to name."
}

test "it's that answer as a question and as a reply too" {
  answers = "cuniform;medial;latral"
  expect earned(bones, answers) == ["Medial cuneiform", "Lateral cuneiform"]
  expect after(bones, answers).question is not none
  expect earned(bones, each("wrist;cuniform", "cuniform;wrist", "spine;latral")) == []

  // Together these are two slips from "middle cuneiform".
  expect earned(bones, "girdle;cunei form") == []
  expect earned(bones, "ribbs;thoracic;1-12").size == 12
}

test "a misspelling is refused if a broad answer that could mean another entry is as near" {
  refusal = "“uneiform” is close to more than one name. Check the spelling."
  expect last_reply(bones, "uneiform") == refusal
  expect last_reply(bones, "cuneiform 1-3;uneiform") == refusal

  var wrist = drilled(bones, ["Carpals"], "")
  expect wrist.answer("uneiform").verdict == :unclear
}

test "it earns the entry if the broad answers that are as near could mean no other" {
  expect places(bones, "frontall;occipitals;nasall;palatinu;thumb distal phalane") == [
    "Cranium: Frontal",
    "Cranium: Occipital",
    "Face: Nasal",
    "Face: Palatine",
    "Fingers: Distal phalanx 1",
  ]
}

test "that broad answer may be the name of a group that holds just the entry" {
  expect earned(bones, each("pelvi", "pelvs")) == ["Hip bone"]
  expect earned(list_of("Thumbs\n  Thumb\nOther"), "thumbz") == ["Thumb"]
  expect judge.verdict(list_of("Thumbs\n  Thumb\n  Nail\nOther"), "thumbz") == :unclear
}

test "one that's nearer brings its question, even if it could mean just that entry" {
  expect last_reply(bones, "temporalle") == "Which kind of “temporalle”? 1 still to name."
  expect judge.verdict(list_of("Knee cap\n  Kneecaps\nOther"), "kneecaq").earned() == []
}

test "a group's name that has an entry's in it earns no more for being misspelled" {
  thumb = list_of("Thumb nail\n  Nail\nOther")
  expect judge.verdict(thumb, "thumb naill") == judge.verdict(thumb, "thumb nail")

  odd = list_of("Talus fibula\n  Fibula | fibula tarsus\n    Fibula\n  Tarsus\n    Tibia\nOther")
  expect earned(odd, "taus fibula") == []
}

test "an answer with many slips is judged without trying every mixture of them" {
  expect earned(bones, "fingr ".repeat(40) + "distal phalanx") == []
  expect earned(bones, "frontall frontala frontalo ".repeat(12)) == ["Frontal"]
}

test "a misspelling with no broad answer as near goes by how many names it's close to" {
  expect earned(bones, "humerous;sacrel;uncifrom") == ["Humerus", "Sacrum", "Hamate"]
  expect judge.verdict(bones, each("fibia", "tarus")) == :unclear
}

// Returns each run of words in a name that's a broad answer, and has no number.
fn broad_answers(list: Chart) -> List<Text> {
  var runs = Set<Text>()
  for name in list.nodes.flat_map(node => node.names) {
    lettered = name.words.filter(word => not words.is_number(word))
    for start in 0..lettered.size {
      for end in start + 1..=lettered.size { runs.add(lettered[start..end].join(" ")) }
    }
  }

  runs.keys().filter(run => judge.verdict(list, run) is :too_broad(_))
}

const vague = broad_answers(bones)

type Slip = dropped | added(Letter) | changed(Letter) | swapped | split
type Letter = a | e | i | l | s | u

// Words of three letters or fewer get no slips, so this leaves them alone.
fn with_slip(text: Str, slip: Slip, at: Size) -> Text? {
  (before, rest) = (text[..at], text[at..])
  word = (before.cut_last(' ').1 else before) + rest.cut(' ').0
  if word.size < 5 or rest.starts_with(" ") { return none }
  match slip {
    :dropped => before + rest[1..]
    :added(letter) => before + letter.name + rest
    :changed(letter) => before + letter.name + rest[1..]
    :swapped if rest.cut(' ').0.size > 1 => before + rest[1..2] + rest[..1] + rest[2..]
    :swapped => none
    :split => before + " " + rest
  }
}

// No entry is nearer than one slip, unless the slip happens to spell its name. So one may be earned
// only on a tie, and if the broad answer could mean no other.
fn check_slips_in(list: Chart, broad: Str, slip: Slip) {
  for at in 0..broad.size {
    typed = with_slip(broad, slip, at) else continue
    given = judge.verdict(list, typed)
    expect given is not :corrected(_) or judge.verdict(list, broad) == :too_broad(given.earned())
  }
}

test "one slip in any of the skeleton's broad answers earns nothing that it leaves in doubt" {
  slip = each(Slip.dropped, :swapped, :split, :added(:s), :changed(:e), :changed(:u))
  for broad in vague { check_slips_in(bones, broad, slip) }
}

test "nor does it on any list" (drawn: Outline, slip: Slip) {
  list = drawn.list()
  for broad in broad_answers(list) { check_slips_in(list, broad, slip) }
}

test "before or after a group's name, a misspelled broad answer still earns nothing" {
  broad = each("cuneiform", "lateral", "medial", "finger distal phalanx", "toe distal phalanx")
  group = each("wrist", "hand", "spine", "ankle", "skeleton")
  for slip in [Slip.dropped, :swapped, :changed(:u)] {
    for at in 0..broad.size {
      typed = with_slip(broad, slip, at) else continue
      expect earned(bones, "{group};{typed}") == [] and earned(bones, "{typed};{group}") == []
    }
  }
}

// A word that's a known number of slips from six of one letter. Three are too many.
data Near { slips: Slips, letter: Stray }
type Slips = Int where 1 <= it <= 3
type Stray = a | b | c

fn Near.to(self, letter: Str) -> Text { @letter.name.repeat(@slips) + letter.repeat(6 - @slips) }

// Two groups, of one entry and of two. Each entry has a name, and a synonym that has it in part.
fn near_list(names: [Text]) -> Chart {
  list_of("""
    {names[0]}
      {names[1]} | os {names[2]}
    {names[3]}
      {names[4]} | os {names[5]}
      {names[6]} | os {names[7]}
    """)
}

test "a misspelling of one entry earns it just if no broad answer is nearer or leaves a doubt" (
  drawn: [Near; 8],
) {
  list = near_list(drawn.map(word => word.to("m")))
  close = drawn.filter(word => word.slips <= 2)
  called = list.ids_where(id => close.any(word => list.has_name(id, word.to("m"))))
  given = judge.verdict(list, "mmmmmm")
  [entry] = Set.of(called.flat_map(id => list.entries(id))).keys() else {
    expect given.earned() == []
    return
  }

  name = close.first_where(word => list.has_name(entry, word.to("m"))) else {
    expect given.earned() == []
    return
  }

  broad = close.filter(word => judge.verdict(list, word.to("m")) is :too_broad(_))
  as_near = broad.filter(word => word.slips == name.slips)
  if broad.any(word => word.slips < name.slips) {
    expect given is :too_broad(_)
  } else if as_near.all(word => judge.verdict(list, word.to("m")) == :too_broad([entry])) {
    expect given == :corrected(entry)
  } else {
    expect given == :unclear
  }
}

test "with two misspelled words, no mixture of what they may mean is broad, as near and in doubt" (
  drawn: [(Near, Near); 8],
) {
  list = near_list(drawn.map(((first, second)) => first.to("m") + " " + second.to("n")))
  :corrected(entry) = judge.verdict(list, "mmmmmm nnnnnn") else return
  mixtures = drawn.flat_map(((first, _)) => drawn.filter_map(((_, second)) => {
    if first.slips > 2 or second.slips > 2 { return none }
    (first.slips + second.slips, judge.verdict(list, first.to("m") + " " + second.to("n")))
  }))

  to_entry = mixtures
      .filter(((_, given)) => given == :named(entry))
      .map(((slips, _)) => slips)
      .min()
    else panic("it earned an entry that no mixture names")
  for (slips, given) in mixtures {
    if given is :too_broad(candidates) {
      expect slips > to_entry or (slips == to_entry and candidates == [entry])
    }
  }
}
