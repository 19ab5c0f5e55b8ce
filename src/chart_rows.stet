// Lays the chart out as rows of styled text. Each group has a row with its name and its total, and
// its own entries follow on the right. A drill has just its targets and the groups around them.
import unicode
import extra/tui { Run, Style }
import ./chart { NodeId }
import ./round { Round }
import ./spoilers
import ./tallies { Tally }
import ./words

pub const muted = Style { dim: true }
pub const recalled = Style { color: :green }
pub const forgotten = Style { color: :red, underline: true }
pub const late = Style { color: :yellow }
pub const always_late = Style { color: :magenta, bold: true }
const just_lit = Style { color: :green, bold: true, reverse: true }
const asked_about = Style { color: :yellow, bold: true }
const hinted = Style { color: :cyan }

// Every hidden name looks the same, so that its length is no hint.
const hidden = "··"

// `lit` has the entries that the last answer meant.
pub data Marks {
  lit: Set<NodeId> = Set(),
  reveals_all: Bool = false,
  came_last: Set<NodeId> = Set(),
  always_last: Set<NodeId> = Set(),
}

pub data Row { runs: List<Run>, entries: List<NodeId> = [] }

pub fn lay_out(current: Round, marks: Marks, columns: Size) -> List<Row> {
  list = current.list.value
  groups = list.ids_where(id => not list.is_entry(id) and needs_row(current, id))

  // Hidden titles are measured too, so that nothing moves when one appears.
  widest = groups.map(id => heading_width(current, id)).max() else 0
  title_width = min(widest, columns / 3)
  tally_width = "{current.score().total}".size * 2 + 1

  var rows = List<Row>()
  for group in groups {
    tally = current.tally(group)
    is_region = list.nodes[group].depth <= 1
    lines = unicode.truncate(branch(current, group), title_width)
    title = title_of(current, marks, group)
    style = Style { ..tally_style(tally), bold: is_region }
    heading: List<Run> = [
      Run { text: lines, style: muted },
      Run { text: unicode.fit(title, title_width - tui.display_width(lines)), style },
      Run { text: "{tally.named}/{tally.total}".pad_start(tally_width + 1), style },
    ]
    rows += with_entries(current, marks, group, heading + [last_mark(marks, group)], columns)
  }

  rows
}

fn heading_width(current: Round, group: NodeId) -> Size {
  tui.display_width(branch(current, group))
    + max(tui.display_width(current.list.value.title(group)), tui.display_width(hidden))
}

fn title_of(current: Round, marks: Marks, group: NodeId) -> Text {
  require group < current.list.value.nodes.size

  // Until the round ends, a title inside a region gives away no entry that hasn't been recalled,
  // target or not.
  spec list = current.list.value
  claim if not marks.reveals_all and spoilers.is_inner_group(list, group) and result != hidden {
    every entry in 0..list.nodes.size {
      if spoilers.gives_away(list, group, entry) { current.recalled.has(entry) }
    }
  }

  is_shown = marks.reveals_all or current.shows_title(group)
  if is_shown { current.list.value.title(group) } else { hidden }
}

// The screen's top line already has the whole list's name and total.
fn needs_row(current: Round, group: NodeId) -> Bool {
  if group == chart.root { return not own_targets(current, group).is_empty() }
  any inner in group..current.list.value.end_of(group) { current.targets.has(inner) }
}

fn own_targets(current: Round, group: NodeId) -> List<NodeId> {
  current.list.value.parts(group).filter(inner => current.targets.has(inner))
}

fn last_mark(marks: Marks, group: NodeId) -> Run {
  if marks.always_last.has(group) { return Run { text: "▼", style: always_late } }
  if marks.came_last.has(group) { Run { text: "▽", style: late } } else { Run { text: " " } }
}

fn tally_style(tally: Tally) -> Style {
  if tally.is_complete() { recalled } else { Style {} }
}

// Returns the lines that join a group to the region that it's in.
fn branch(current: Round, group: NodeId) -> Text {
  list = current.list.value
  if list.nodes[group].depth <= 1 { return "" }

  var lines = ""
  for outer in list.groups_around(group).reversed()[2..] {
    lines.add(if has_row_after(current, outer) { "│ " } else { "  " })
  }

  lines + if has_row_after(current, group) { "├ " } else { "└ " }
}

// Returns the lines that pass the further rows of a group whose entries wrap.
fn lines_below(current: Round, group: NodeId) -> Text {
  branch(current, group).replace("├", "│").replace("└", " ")
}

fn has_row_after(current: Round, group: NodeId) -> Bool {
  list = current.list.value
  for later in list.end_of(group)..list.nodes.size {
    if list.nodes[later].depth < list.nodes[group].depth { return false }
    if not list.is_entry(later) and needs_row(current, later) { return true }
  }

  false
}

// Puts a group's own entries after its heading, on as many rows as they need.
fn with_entries(
  current: Round,
  marks: Marks,
  group: NodeId,
  take heading: List<Run>,
  columns: Size,
) -> List<Row> {
  margin = Run {
    text: unicode.fit(lines_below(current, group), tui.row_width(heading)),
    style: muted,
  }

  var rows = List<Row>(), row = Row { runs: heading }, previous = ""
  for entry in own_targets(current, group) {
    place = place_of(current, marks, entry)
    (gap, label) = if next_in_series(previous, place.text) is some(number) {
      (" ", "{number}")
    } else {
      (if place.text == previous { " " } else { "  " }, place.text)
    }

    text: Text = if marks.reveals_all and not current.named.has(entry) { "✗{label}" } else { label }
    fits = tui.row_width(row.runs) + gap.size + tui.display_width(text) <= columns
    if not fits and not row.entries.is_empty() {
      rows.push(replace(edit row, Row { runs: [margin] }))
    }

    row.runs.push(Run { text: if row.entries.is_empty() { " " } else { gap } })
    row.runs.push(Run { text, style: place.style })
    row.entries.push(entry)
    previous = place.text
  }

  rows + [row]
}

fn place_of(current: Round, marks: Marks, entry: NodeId) -> Run {
  // An entry's place shows its name just when it has been recalled or the round has ended. Until
  // then it shows its hint if it has one, whatever question is open.
  claim if current.named.has(entry) or marks.reveals_all {
    result.text == current.list.value.title(entry)
  } else if current.hinted.get(entry) is some(start) {
    result.text == "{start}…"
  } else {
    result.text == hidden or result.text == "??"
  }

  title = current.list.value.title(entry)
  if current.named.has(entry) {
    Run { text: title, style: if marks.lit.has(entry) { just_lit } else { recalled } }
  } else if marks.reveals_all {
    Run { text: title, style: forgotten }
  } else if current.hinted.get(entry) is some(start) {
    Run { text: "{start}…", style: hinted }
  } else if current.question is some(open) and open.candidates.has(entry) {
    Run { text: "??", style: asked_about }
  } else {
    Run { text: hidden, style: muted }
  }
}

// Returns the number that ends a title, if that's all that sets it apart from the one before, so
// that a row reads "Rib 1 2 3".
fn next_in_series(previous: Str, title: Str) -> Str? {
  (stem, ending) = title.cut_last(' ')
  (previous_stem, previous_ending) = previous.cut_last(' ')
  number = try ending
  is_next =
    stem == previous_stem and words.is_number(number) and words.is_number(try previous_ending)
  if is_next { number } else { none }
}
