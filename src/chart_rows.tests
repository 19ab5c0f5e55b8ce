import ./chart { Chart }
import ./drawn_lists { Outline }
import ./outline
import ./playing
import ./skeleton

const body = """
  Body
    Chest
      Sternum
      Rib \{1-4}
    Arm
      Hand
        Wrist
          Lunate
      Forearm
        Ulna
  """

fn drawn(list: Chart, answers: [Str], marks: Marks, columns: Size) -> List<Text> {
  var current = Round(Frozen.of(list))
  for typed in answers { _ = current.answer(typed) }
  lines_of(current, marks, columns)
}

fn lines_of(current: Round, marks: Marks, columns: Size) -> List<Text> {
  lay_out(current, marks, columns)
    .map(row => row.runs.map(run => run.text).join("").trim_end() + "")
}

test "a name lights its place and shows its group" {
  expect drawn(outline.parse(body, ""), ["ribs 1, 2, 4", "ulna", "wrist"], Marks {}, 60) == [
    "Chest     3/5  ··  Rib 1 2  ··  Rib 4",
    "Arm       1/2",
    "├ ··      0/1",
    "│ └ ··    0/1  ??",
    "└ Forearm 1/1  Ulna",
  ]
}

test "the final chart shows everything, and long rows wrap" {
  expect drawn(outline.parse(body, ""), [], Marks { reveals_all: true }, 31) == [
    "Chest     0/5  ✗Sternum  ✗Rib 1",
    "               ✗2 ✗3 ✗4",
    "Arm       0/2",
    "├ Hand    0/1",
    "│ └ Wrist 0/1  ✗Lunate",
    "└ Forearm 0/1  ✗Ulna",
  ]
}

test "the empty skeleton has a place for every entry, and gives none away" (columns: u8) {
  bones = skeleton.load()
  rows = lay_out(Round(Frozen.of(bones)), Marks {}, Size(columns))
  expect rows.flat_map(row => row.entries).sorted() == bones.entries(chart.root)

  screen = rows.flat_map(row => row.runs.map(run => run.text)).join("")
  for entry in bones.entries(chart.root) {
    expect not screen.contains(bones.title(entry).cut(' ').0)
  }
}

test "the tree's lines carry on past a row that wraps" {
  rows = drawn(skeleton.load(), [], Marks { reveals_all: true }, 77)
  expect rows[1].starts_with("├ Cranium") and rows[2].starts_with("│  ")
}

fn has_words(title: Str, name: Str) -> Bool { name.words().all(word => title.words().has(word)) }

test "a row shows its true total, and its title just when that gives no name away" (
  outline_drawn: Outline,
  picks: [u8; 4],
  target_picks: [u8; 2],
) {
  list = outline_drawn.list()
  entries = list.entries(chart.root)
  targets = each(Set.of(entries), drawn_lists.targets_from(list, target_picks))
  var current = Round.on(Frozen.of(list), targets), typed = Set<NodeId>()
  for pick in picks {
    names = list.nodes[entries[Int(pick) % entries.size]].names
    typed.extend(current.answer(names[names.size - 1].written).verdict.earned())
  }

  rows = lay_out(current, Marks {}, 500)
  groups = list.ids_where(id => targets.any(entry => {
    if id == chart.root {
      list.nodes[entry].parent == id
    } else {
      list.groups_around(entry).has(id)
    }
  }))

  expect rows.size == groups.size
  expect rows.flat_map(row => row.entries).sorted() == targets.keys().sorted()
  for at, group in groups {
    members = targets.filter(entry => list.groups_around(entry).has(group))
    named = members.count(entry => current.named.has(entry))
    expect rows[at].runs[2].text.trim() == "{named}/{members.size}"

    title = list.title(group)
    is_secret = entries.any(entry => {
      not typed.has(entry) and list.nodes[entry].names.any(name => has_words(title, name.written))
    })

    is_due = named > 0 or targets.size < entries.size
    is_shown = list.nodes[group].depth <= 1 or (is_due and not is_secret)
    expect rows[at].runs[1].text.trim() == if is_shown { title } else { "··" }
  }
}

test "a hidden title of one letter looks like any other" {
  list = outline.parse("Grid\n  A\n    B\n      Cell", "")
  expect drawn(list, [], Marks {}, 60) == ["A    0/1", "└ ·· 0/1  ··"]
}

test "the final chart puts ✗ before just the forgotten names and numbers" {
  rows = drawn(outline.parse(body, ""), ["ribs 2, 4", "ulna"], Marks { reveals_all: true }, 60)
  expect rows[0] == "Chest     2/5  ✗Sternum  ✗Rib 1 2 ✗3 4" and rows[4] == "└ Forearm 1/1  Ulna"
}

test "a drill has just its targets' groups, with their titles and no lines to other groups" {
  expect lines_of(playing.drilled(skeleton.load(), ["Carpals"], "lunate"), Marks {}, 77)
    == ["Upper limb  1/8", "└ Hand      1/8", "  └ Carpals 1/8  ··  Lunate  ·· ·· ·· ·· ·· ··"]
}
