// A Session runs the view with no terminal.
import ./drawn_lists { Name, Outline }
import ./outline
import ./playing
import ./skeleton
import ./terminals { shows }

const bones = skeleton.load()
const escape = "\x1b"
const up = "\x1b[A"

fn render(edit session: ui.Session, edit state: App) -> tui.Frame {
  session.render((edit provider) => with ui.View = edit provider { show(edit state) })
}

fn whole_round(list: chart.Chart) -> App { App { current: Round(Frozen.of(list)) } }

fn frame_after(list: chart.Chart, groups: [Str]) -> tui.Frame { play(whole_round(list), groups) }

fn play(take start: App, groups: [Str]) -> tui.Frame {
  var state = start, session = ui.Session.new((80, 24))
  for keys in groups {
    _ = render(edit session, edit state)
    session.send_keys(keys)
  }

  render(edit session, edit state)
}

fn screen_after(groups: [Str]) -> Text { frame_after(bones, groups).text() }

test "a name lights its place, even one that was out of sight" {
  frame = frame_after(bones, ["heel bone\r"])
  expect ui.highlighted_text(frame).trim() == "Calcaneus" and frame.text().contains("1/120")
}

test "each kind of answer gets its reply" {
  expect screen_after(["kneecap\r", "patella\r"]).contains("You already have Patella.")
  expect screen_after(["femer\r"]).contains("✓ Femur, though you typed “femer”.")
  expect screen_after(["rib 2\r", "ribs 1-7\r"]).contains("✓ 6 more from “ribs 1-7”.")
  expect screen_after(["ribs 1-7\r", "ribs 2-3\r"]).contains("You already have all of those.")
  expect screen_after(["ribs 9-14\r"]).contains("There's no “ribs 13”")
  expect screen_after(["vertebra\r"]).contains("Which kind of “vertebra”? 26 still to name.")
  expect screen_after(["lumbar\r"]).contains("Which “lumbar”? Give a number or a range.")
  expect screen_after(["distal phalanx 2\r"]).contains("in which group? 2 still to name.")
  expect screen_after(["l1-5\r", "lumbar\r"]).contains("You already have all that “lumbar”")
  expect screen_after(["tibia and fibula\r"]).contains("Try one name at a time.")
  expect screen_after(["spleen\r"]).contains("“spleen” isn't on the list.")
}

test "a refusal or a question gives no name away" {
  screen = screen_after([each("fibia\r", "leg\r")]).lower_ascii()
  expect screen.contains("0/120") and not screen.contains("tibia") and not screen.contains("fibula")
}

test "Up brings an answer back to be mended" {
  expect screen_after(["fibia\r", up, "\x7f\x7fula\r"]).contains("✓ Fibula")
}

test "Esc clears a question first, and asks before it gives up" {
  expect not screen_after(["rib\r", escape]).contains("Give up and")
  expect screen_after([escape, "n", "femur\r"]).contains("1/120")

  final = screen_after(["vomer\r", escape, "y"])
  expect final.contains("1 named, 119 forgotten") and final.contains("Sphenoid")
}

test "the last name ends the round, and r starts another" {
  colors = outline.parse("Red\nBlue", "Colors")
  expect frame_after(colors, ["red\r", "blue\r"]).text().contains("You named all 2!")

  again = frame_after(colors, ["red\r", "blue\r", "r", "blue\r"]).text()
  expect again.contains("1/2") and not again.contains("Red")
}

test "a screen of any size can be drawn" (columns: u8, rows: u8) {
  var state = whole_round(bones), session = ui.Session.new((Int(columns), Int(rows)))
  for keys in ["talus\r", escape, "y"] {
    session.send_keys(keys)
    _ = render(edit session, edit state)
  }
}

test "the final chart marks the groups that came last" {
  final = screen_after(["ulna\r", "femur\r", "sacrum\r", "sternum\r", escape, "y"])
  expect final.contains("▽ Came last: Head, Cervical,") and final.contains("0/18▽")
}

test "a group's title stays hidden while it would give an entry away" {
  title = each("Sternum", "Sternums", "Sternum and ribs", "Breast bone")
  list = outline.parse(
    "Chest\n  {title}\n    Sternum | breastbone\n    Manubrium\nHead\n  Vomer",
    "Body",
  )
  expect frame_after(list, ["manubrium\r"]).text().contains("└ ··")
  expect frame_after(list, ["manubrium\r", "sternum\r"]).text().contains("└ {title}")
}

test "a title gives away a name that could be read as a number" {
  list = outline.parse("Greek\n  Xi and Mu\n    Xi\n    Mu\nLatin\n  Q", "Letters")
  expect not frame_after(list, ["mu\r"]).text().contains("Xi")
}

// Returns the words that the player has a right to see: those of their own answers, of the titles
// that always show, and of the entries that they have recalled.
fn words_owed(state: App) -> Text {
  list = state.current.list.value
  owed = list.ids_where(id => {
    is_region = list.nodes[id].depth <= 1 and not list.is_entry(id)
    is_region or state.current.recalled.has(id)
  })

  (owed.map(id => "{list.title(id)}") + state.answers).join(" ")
}

test "no screen shows a one-word name before it's recalled" (
  drawn: Outline,
  picks: [u8; 3],
  answers: [Name; 5],
  takes_hint: [Bool; 5],
) {
  list = drawn.list()
  targets = each(Set.of(list.entries(chart.root)), drawn_lists.targets_from(list, picks))
  var state = App(list, targets), session = ui.Session.new((120, 16))
  _ = render(edit session, edit state)
  for at, answer in answers {
    session.send_keys("{answer.text()}\r")
    if takes_hint[at] { session.send_keys("\t") }
    screen = render(edit session, edit state).text()
    if state.phase is :finished { return }

    for entry in list.entries(chart.root).filter(id => not state.current.recalled.has(id)) {
      for name in list.nodes[entry].names {
        // A number by itself could be part of a tally.
        if name.words.size > 1 or name.key.letters.is_empty() { continue }
        expect words_owed(state).contains(name.written) or not screen.contains(name.written)
      }
    }
  }
}

test "the reply to a count says that it isn't enough, and fits in 80 columns" {
  refusal = "A count isn't enough"
  expect screen_after(["12 ribs\r"]).contains("{refusal}. Which “ribs”? Give a number or a range.")
  expect screen_after(["seven cervical vertebrae\r"])
    .contains("{refusal}. Which “cervical vertebrae”? Give a number or a range.")
  expect screen_after(["8 carpals\r"]).contains("{refusal}. Which kind of “carpals”?")
  expect screen_after(["ribs 1-12\r", "12 ribs\r"]).contains("{refusal}, but you already have all")
}

fn drill_after(title: Str, groups: [Str]) -> Text {
  play(App(bones, playing.entries_of(bones, [title])), groups).text()
}

test "a drill's top line says so, and its scores count only targets" {
  screen = drill_after("Carpals", ["lunate\r"])
  expect screen.lines()[0].contains("drill") and screen.count("1/8") == 4
  expect not screen_after([]).contains("drill")
}

test "an answer with no target is told so in the player's own words, and opens no question" {
  typed = each("femur", "femer", "thighbone", "ribs 1-3", "vertebra")
  screen = drill_after("Carpals", ["{typed}\r"])
  expect screen.contains("“{typed}” isn't in this drill.") and not screen.contains("Femur")
  expect screen.count("0/8") == 4 and screen.contains("Esc give up")
}

test "a count is outside a drill if its words are" {
  refusal = "A count isn't enough, and that isn't in this drill."
  expect drill_after("Hand", ["12 ribs\r"]).contains(refusal)
  expect drill_after("Hand", ["distal phalanx 1\r", "5 toes\r"]).contains(refusal)
  expect drill_after("Hand", ["8 carpals\r"]).contains("Which kind of “carpals”?")
}

test "a drill's question is about the whole list, but counts and marks only targets" {
  screen = drill_after("Hand", ["distal phalanges 1-5\r"])
  expect screen.contains("in which group? 5 still to name.") and screen.count("??") == 5
  expect drill_after("Foot", ["distal phalanx 2\r"]).contains("in which group? 1 still to name.")
}

test "a range in a drill earns its targets, and skips the rest" {
  current = playing.drilled(bones, ["Rib 3", "Rib 5", "Rib 9"], "")
  expect play(App { current }, ["ribs 1-7\r"]).text().contains("✓ 2 more from “ribs 1-7”.")
}

test "a drill's title stays hidden while it would give a target away" {
  expect not drill_after("Pelvis", []).lower_ascii().contains("pelvis")
  expect drill_after("Pelvis", ["ilium\r"]).contains("└ Pelvis")
}

fn hints_on(screen: Str) -> Text {
  screen.lines()[23].trim().trim_prefix("↑ ↓ PgUp PgDn scroll · ")
}

test "a final chart's hints show the keys that apply, within 80 columns" {
  expect hints_on(screen_after([escape, "y"])) == "d drill forgotten · r play again · q quit"
  expect hints_on(frame_after(playing.list_of("Red"), ["red\r"]).text()) == "r play again · q quit"
  expect hints_on(drill_after("Leg", [escape, "y"]))
    == "d drill forgotten · r repeat · a whole round · q quit"
  expect hints_on(drill_after("Femur", ["femur\r"])) == "r repeat · a whole round · q quit"
}

test "a key that doesn't apply does nothing" {
  expect screen_after([escape, "y", "a"]) == screen_after([escape, "y"])
  expect drill_after("Femur", ["femur\r", "d"]) == drill_after("Femur", ["femur\r"])
}

test "after a drill, d takes what was forgotten, r the same targets, and a every entry" {
  expect drill_after("Leg", ["femur\r", escape, "y", "d"]).lines()[0].contains("0/3")
  expect drill_after("Leg", ["femur\r", escape, "y", "r"]) == drill_after("Leg", [])
  expect drill_after("Leg", ["femur\r", escape, "y", "a"]) == screen_after([])
}

test "d starts a whole round if everything was forgotten" {
  expect screen_after([escape, "y", "d"]) == screen_after([])
}

test "no group comes last in a drill" {
  final = drill_after("Hand", ["lunate\r", escape, "y"])
  expect final.contains("1 named, 26 forgotten") and not final.contains("▽")
}

test "a drill's title waits for an entry that it would give away, even one that isn't a target" {
  list = playing.list_of("""
    Bones
      Limb
        Radius and ulna
          Radius
          Ulna
        Shoulder
          Clavicle
          Scapula
    """)
  keys: List<Str> = ["radius\r", "clavicle\r", escape, "y", "d"]
  start = frame_after(list, keys).text()
  expect start.contains("Shoulder")
    and not start.contains("Radius")
    and not start.contains("Clavicle")

  hidden = frame_after(list, keys + ["ulna\r"]).text()
  expect hidden.lines()[0].contains("1/2") and not hidden.contains("Radius")

  shown = frame_after(list, keys + ["ulna\r", "radius\r"]).text()
  expect shown.lines()[0].contains("1/2") and shown.contains("Radius and ulna")
}

test "a long title leaves room for the rest of a drill's top line" {
  list = outline.parse("Red\nBlue", "Colors ".repeat(20))
  top = play(App(list, playing.entries_of(list, ["Red"])), []).text().lines()[0] + ""
  expect top.contains("drill") and top.contains("0/1")
}

test "Tab hints at the first target that's neither named nor hinted, and earns nothing" {
  expect shows(drill_after("Carpals", ["\t"]), "Carpals 0/8 Sca… ·· ··")
  expect shows(drill_after("Carpals", ["\t\t"]), "Carpals 0/8 Sca… Lun… ··")
  expect shows(drill_after("Carpals", ["\t\t", "sca\r"]), "“sca” isn't on the list.")
  expect shows(drill_after("Carpals", ["\t\t", "sca\rlunate\r"]), "1/8 Sca… Lunate ··")
  expect shows(drill_after("Carpals", ["\t\t", "sca\rlunate\r\t"]), "1/8 Sca… Lunate Tri… ··")
}

test "Tab leaves what's being typed, and its cursor" {
  screen = screen_after(["frontal\r", "occ\t"])
  expect shows(screen, "Frontal Par… ··") and shows(screen, "› occ")
  expect shows(screen_after(["fmur", "\x1b[D".repeat(3), "\t", "e"]), "› femur")
}

test "under a question, Tab hints at a target that it marks, and leaves it open" {
  screen = screen_after(["frontal\r", "occ\t", escape, "tarsals\r", "\t"])
  expect shows(screen, "├ ·· 0/7 Tal… ?? ?? ?? ?? ?? ??") and shows(screen, "tarsals ›")
  expect shows(screen_after(["cuneiform\r", "\t", "medial\r"]), "✓ Medial cuneiform")
}

test "a hint stays when a question opens or closes" {
  expect shows(drill_after("Leg", ["\t", "leg\r"]), "Fem… ?? ?? ??")
  expect shows(drill_after("Leg", ["leg\r", "\t", escape]), "Fem… ·· ·· ··")
}

test "the chart scrolls to a hint that's out of view" {
  away: List<Str> = ["tarsals\r", "\x1b[5~\x1b[5~"]
  expect not shows(screen_after(away), "??") and shows(screen_after(away + ["\t"]), "Tal…")
  expect not shows(screen_after(["talus\r"]), "Head")
  expect shows(screen_after(["talus\r", "\t"]), "Fro…")
}

test "a hint is in view even if it starts a new row" {
  var state = whole_round(playing.list_of("Item \{1-40}")), session = ui.Session.new((30, 9))
  _ = render(edit session, edit state)
  for _ in 0..40 {
    session.send_keys("\t")
    screen = render(edit session, edit state).text()
    rows = chart_rows.lay_out(state.current, Marks {}, 27)
    latest = rows.last_where(row => row.entries.any(entry => state.current.hinted.has(entry)))
      else panic("no hint was given")
    expect screen.contains(latest.runs.map(run => run.text).join(""))
  }
}

test "hints follow the chart's order, however the list, the targets or the question have it" {
  list = playing.list_of("Body\n  Chest\n    Ribs\n      Costa\n    Sternum\n  Skin")
  expect shows(frame_after(list, ["\t"]).text(), "Ski…")
  expect shows(frame_after(list, ["\t\t"]).text(), "Ste…")

  targets = playing.entries_of(bones, ["Leg"]).union(playing.entries_of(bones, ["Arm"]))
  expect shows(play(App(bones, targets), ["\t"]).text(), "Hum…")
  expect shows(drill_after("Toes", ["distal phalanges 5-3\r", "\t"]), "·· Dis… ?? ??")
}

test "with no target left, Tab says so until the next answer or Esc" {
  none_left = "No more hints."
  expect not shows(screen_after(["shoulder\r", "\t\t"]), none_left)

  keys: List<Str> = ["shoulder\r", "\t\t\t"]
  screen = screen_after(keys)
  expect shows(screen, none_left) and shows(screen, "shoulder ›") and screen.count("…") == 2
  expect not shows(screen_after(keys + [each("femur\r", escape)]), none_left)
}

test "a hint spells out no short name" {
  expect shows(drill_after("Cervical", ["\t\t"]), "0/7 C… C… ··")
  expect shows(drill_after("T10", ["\t"]), "0/1 T…")
  expect shows(drill_after("T10", ["\t", "t1\r"]), "0/1 T…")
  expect shows(drill_after("T10", ["t1\r", "\t"]), "0/1 T1…")
  expect shows(frame_after(playing.list_of("Q\nZ"), ["\t"]).text(), "0/2 … ··")
}

test "Tab gives no hint on a final chart, or while it's asked whether to give up" {
  expect screen_after([escape, "\t"]) == screen_after([escape])
  expect screen_after([escape, "\t", "n", "ulna\r"]) == screen_after(["ulna\r"])
  expect screen_after([escape, "y", "\t"]) == screen_after([escape, "y"])
}

test "each new round or drill starts with no hints" {
  key = each("d", "r", "a")
  expect drill_after("Arm", ["ulna\r", "\t\t\t", escape, "y", key])
    == drill_after("Arm", ["ulna\r", escape, "y", key])
}

test "a hint keeps a name's accents" {
  list = playing.list_of("Os\n  Tête\n    Étrier\n    Enclume")
  expect shows(frame_after(list, ["\t\t"]).text(), "Tête 0/2 Étr… Enc…")
}

test "the line of keys mentions Tab, within 80 columns" {
  expect hints_on(screen_after([]))
    == "Enter answer · Tab hint · ↑ earlier answer · PgUp PgDn scroll · Esc give up"
}
