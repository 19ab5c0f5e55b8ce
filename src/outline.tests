// Writes a node as its names and, in brackets, its parts.
fn shape_of(list: Chart, id: NodeId) -> Text {
  names = list.nodes[id].names.map(name => name.written).join("|")
  if list.is_entry(id) { return names }
  parts = list.parts(id).map(inner => shape_of(list, inner)).join(", ")
  "{names}[{parts}]"
}

fn shape(text: Str) -> Text { shape_of(parse(text, "List"), chart.root) }

test "indentation nests, and bars separate synonyms" {
  expect shape("Arm\n  Hand | manus\n    Lunate\n    Hamate\n  Ulna")
    == "Arm[Hand|manus[Lunate, Hamate], Ulna]"
}

test "a list with no one group around it gets one" {
  expect shape("Red\nBlue\n  Navy") == "List[Red, Blue[Navy]]"
  expect shape("Red") == "List[Red]"
}

test "comments, blank lines, tabs, CR LF and a byte-order mark are fine" {
  expect shape("\u{feff}# mine\r\nArm\r\n\r\n\tUlna \r\n  # later\r\n") == "Arm[Ulna]"
}

test "a series stands for an entry for each number" {
  expect shape(`Rib {9-10} | costa {n} | false rib`)
    == "List[Rib 9|costa 9|false rib, Rib 10|costa 10|false rib]"
}

test "extra words are collected" {
  expect parse("@extra Left, right\nUlna", "List").extra_words == ["left", "right"]
}

test "a mistake is reported with its line" {
  expect shape("# nothing\n") fails Invalid { problem: :no_entries, .. }
  expect shape("A\n  B |") fails Invalid { line_number: 2, problem: :blank_name }
  expect shape("A\n    B\n  C") fails Invalid { line_number: 3, problem: :bad_indent }
  expect shape("A\n  B\n\tC") fails Invalid { line_number: 3, problem: :bad_indent }
  expect shape("A \{1-2}\n  B") fails Invalid { line_number: 2, problem: :series_with_parts }
}

test "a malformed series is refused" {
  line = each(`A {2-1}`, `A {1-2`, `A }`, `A {n}`, `A {1-2} {3-4}`, `A | B {1-2}`, `A {1-10000}`)
  expect shape(line) fails Invalid { line_number: 1, problem: :bad_series }
}

test "every node's parent lists it as a part" (indents: List<u8>) {
  var text = "top\n"
  for at, indent in indents { text.add(" ".repeat(indent % 4) + "name {at}\n") }
  list = parse(text, "List") catch Invalid { problem: :bad_indent, .. } { return }
  for id in 1..list.nodes.size {
    expect list.nodes[id].parent is some(parent) and list.parts(parent).has(id)
  }
}

test "no text causes a panic" (text: Text) {
  _ = parse(text, "List") catch _ { return }
}

test "any kind of space indents, and may follow @extra" {
  space = each("\t", "\u{a0}", "\u{3000}")
  text = "@extra{space}left\nArm\n{space}Ulna\n{space}\n{space}# later\n{space}Radius"
  expect shape(text) == "Arm[Ulna, Radius]" and parse(text, "List").extra_words == ["left"]
}
