// Reads a list from an indented outline. README.md describes the format.
import unicode
import ./chart { Chart, Names, Node, NodeId }
import ./words { Phrase }

pub table Problem   | message: LogLine {
  no_entries        | "the list has no entries"
  blank_name        | "a name has no letters or digits"
  bad_indent        | "the indentation doesn't line up with a line above"
  bad_series        | "a series is written Rib \{1-12} | Costa \{n}, and counts up within 0 to 9999"
  series_with_parts | "nothing can be indented below a series"
}

pub data Invalid { line_number: Int, problem: Problem }

pub Invalid is Shown {
  fn text(self) -> LogLine { "line {@line_number}: {@problem.message}" }
}

// One short line stands for this many entries, so a slip of the finger mustn't ask for billions.
type SeriesNumber = Int where 0 <= it <= 9999

data Line { number: Int, depth: Size, text: Text }

// If no one group holds the whole outline, it's put in a group called `fallback_title`.
pub fn parse(text: Str, fallback_title: Str) -> Chart {
  (lines, extra_words) = read_lines(text)
  if lines.is_empty() { fail Invalid { line_number: 1, problem: :no_entries } }

  var nodes = List<Node>(), open_groups = List<NodeId>()
  if lines.size == 1 or lines.count(line => line.depth == 0) > 1 {
    nodes.push(Node { names: [Phrase(fallback_title)], depth: 0, parent: none })
    open_groups.push(chart.root)
  }

  base_depth = nodes.size
  for at, line in lines {
    depth = base_depth + line.depth
    if at > 0 and line.depth > lines[at - 1].depth and is_series(lines[at - 1].text) {
      fail Invalid { line_number: line.number, problem: :series_with_parts }
    }

    members = read_members(line.text) catch problem {
      fail Invalid { line_number: line.number, problem }
    }

    for names in take members {
      open_groups.truncate(depth)
      nodes.push(Node { names, depth, parent: open_groups.last() })
      open_groups.push(nodes.size - 1)
    }
  }

  Chart(nodes, extra_words)
}

// Returns the lines that name something, and the extra words.
fn read_lines(text: Str) -> (List<Line>, List<Text>) {
  var lines = List<Line>(), extra_words = List<Text>(), indents = List<Text>()
  for index, line in text.trim_prefix("\u{feff}").lines() {
    (indent, content) = unicode.split_prefix_where(line, char => char.is_space())
    if content.is_empty() or content.starts_with("#") { continue }
    (first_word, rest) = unicode.split_prefix_where(content, char => not char.is_space())
    if first_word == "@extra" {
      extra_words += Phrase.with_letters(rest, []).words
      continue
    }

    depth = enter_indent(edit indents, indent)
      else fail Invalid { line_number: index + 1, problem: :bad_indent }
    lines.push(Line { number: index + 1, depth, text: content })
  }

  (lines, extra_words)
}

// `indents` has the indentation of each level that's open. Returns the new line's level, or none if
// it neither matches one of those nor goes deeper than the last.
fn enter_indent(edit indents: List<Text>, indent: Str) -> Size? {
  if indents.find_where(open => open == indent) is some(depth) {
    indents.truncate(depth + 1)
    return depth
  }

  if indents.last() is some(deepest) and not indent.starts_with(deepest) { return none }
  indents.push(indent)
  indents.size - 1
}

fn is_series(line: Str) -> Bool { line.has('{') or line.has('}') }

// Returns the names of each node that a line stands for.
fn read_members(line: Str) -> List<Names> {
  if not is_series(line) { return [read_names(line)] }

  (before, some(rest)) = line.cut('{') else fail Problem.bad_series
  (span, some(after)) = rest.cut('}') else fail Problem.bad_series
  (first, last) = read_span(span) else fail Problem.bad_series
  if before.has('|') { fail Problem.bad_series }

  var members = List<Names>()
  for number in first..=last {
    member = "{before}{number}" + after.replace(`{n}`, "{number}")
    if is_series(member) { fail Problem.bad_series }
    members.push(read_names(member))
  }

  members
}

fn read_span(span: Str) -> (SeriesNumber, SeriesNumber)? {
  (low, high) = span.cut('-')
  first = try SeriesNumber.of(try low.trim().to_int())
  last = try SeriesNumber.of(try (try high).trim().to_int())
  if first <= last { (first, last) } else { none }
}

fn read_names(line: Str) -> Names {
  names = line.split('|').map(name => Phrase(unicode.trim(name)))
  if names.any(name => name.words.is_empty()) { fail Problem.blank_name }
  names
}
