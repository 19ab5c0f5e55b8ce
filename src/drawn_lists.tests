// Small lists for tests to draw. They use few words, so that names often overlap or are a slip or
// two apart.
import ./chart { Chart, NodeId }
import ./outline

pub table Word | text: Str {
  tibia        | "Tibia"
  fibula       | "Fibula"
  radius       | "Radius"
  upper        | "Upper"
  talus        | "Talus"
  tarsus       | "Tarsus"
  three        | "3"
  four         | "4"
}

// A name of one word or two.
pub data Name { first: Word, second: Word? }

pub fn Name.text(self) -> Text {
  if @second is some(word) { "{@first.text} {word.text}" } else { @first.text }
}

pub type Step = deeper | level | back

pub data Line { step: Step, name: Name, synonym: Name? }

pub data Outline { lines: [Line; 7] }

// "Left" is an extra word.
pub fn Outline.list(self, title: Str = "Quiz") -> Chart {
  var text = "@extra left\n{title}\n", depth = 0
  for line in @lines {
    depth = match line.step {
      :deeper => depth + 1
      :level => max(depth, 1)
      :back => max(depth - 1, 1)
    }

    names = if line.synonym is some(other) {
      "{line.name.text()} | {other.text()}"
    } else {
      line.name.text()
    }

    text.add(" ".repeat(depth) + "{names}\n")
  }

  outline.parse(text, "") catch e { panic("a drawn list is invalid: {e}") }
}

// Returns an entry for each pick, as a drill's targets.
pub fn targets_from(list: Chart, picks: [u8]) -> Set<NodeId> {
  entries = list.entries(chart.root)
  Set.of(picks.map(pick => entries[Int(pick) % entries.size]))
}
