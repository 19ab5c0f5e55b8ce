import ./playing
import ./skeleton

const bones = skeleton.load()

fn start_after(list: Chart, answers: Str, title: Str) -> Text {
  entry = playing.entries_of(list, [title]).keys()[0]
  start_of(list, playing.after(list, answers).recalled, entry)
}

// Returns each entry's hint, with nothing recalled.
fn starts(text: Str) -> List<Text> {
  list = playing.list_of(text)
  list.entries(chart.root).map(entry => start_of(list, Set(), entry))
}

test "a hint has the first three characters that a person sees" {
  expect starts("Scaphoid\nUlna\nRib 1\nOs coxae") == ["Sca", "Uln", "Rib", "Os "]
  expect starts("Étrier\nE\u{301}paule\n上腕骨頭") == ["Étr", "E\u{301}pa", "上腕骨"]
}

test "a hint stops short of its entry's own name or synonym" {
  expect starts("Eye\nC1\nQ\nHip bone | hip\nOx.\nAb-") == ["Ey", "C", "", "Hi", "O", "A"]
  expect starts("Hand\n  Tip\nFoot\n  Tip") == ["Ti", "Ti"]
}

test "a hint stops short of another entry's name, unless that has been recalled" {
  expect starts("Cattle\nCAT\nOx tail\nOx") == ["Ca", "CA", "O", "O"]
  expect start_after(bones, "", "T10") == "T" and start_after(bones, "t1", "T10") == "T1"
}

test "a name that needs its sign isn't given away without it" {
  expect starts("A+\nA-\nAB+\nAB-") == ["A", "A", "AB", "AB"]
}

test "on the skeleton, only the hints of the numbered vertebrae and the hip bone are cut short" {
  short = bones.entries(chart.root).filter(entry => start_of(bones, Set(), entry).size < 3)
  expect Set.of(short) == playing.entries_of(bones, ["Cervical", "Thoracic", "Lumbar", "Hip bone"])
}
