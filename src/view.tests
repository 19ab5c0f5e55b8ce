// A Session runs the view with no terminal.
import ./drawn_lists { Name, Outline }
import ./outline
import ./skeleton

const bones = skeleton.load()
const escape = "\x1b"
const up = "\x1b[A"

fn render(edit session: ui.Session, edit state: App) -> tui.Frame {
  session.render((edit provider) => with ui.View = edit provider { show(edit state) })
}

fn frame_after(list: chart.Chart, groups: [Str]) -> tui.Frame {
  var state = App(list), session = ui.Session.new((80, 24))
  for keys in groups {
    _ = render(edit session, edit state)
    session.send_keys(keys)
  }

  render(edit session, edit state)
}

fn screen_after(groups: [Str]) -> Text { frame_after(bones, groups).text() }

test "a name lights its place, even one that was out of sight" {
  frame = frame_after(bones, ["heel bone\r"])
  expect ui.highlighted_text(frame).trim() == "Calcaneus" and frame.text().contains("1/120")
}

test "each kind of answer gets its reply" {
  expect screen_after(["kneecap\r", "patella\r"]).contains("You already have Patella.")
  expect screen_after(["femer\r"]).contains("✓ Femur, though you typed “femer”.")
  expect screen_after(["rib 2\r", "ribs 1-7\r"]).contains("✓ 6 more from “ribs 1-7”.")
  expect screen_after(["ribs 1-7\r", "ribs 2-3\r"]).contains("You already have all of those.")
  expect screen_after(["ribs 9-14\r"]).contains("There's no “ribs 13”")
  expect screen_after(["vertebra\r"]).contains("Which kind of “vertebra”? 26 still to name.")
  expect screen_after(["lumbar\r"]).contains("Which “lumbar”? Give a number or a range.")
  expect screen_after(["distal phalanx 2\r"]).contains("in which group? 2 still to name.")
  expect screen_after(["l1-5\r", "lumbar\r"]).contains("You already have all that “lumbar”")
  expect screen_after(["tibia and fibula\r"]).contains("Try one name at a time.")
  expect screen_after(["spleen\r"]).contains("“spleen” isn't on the list.")
}

test "a refusal or a question gives no name away" {
  screen = screen_after([each("fibia\r", "leg\r")]).lower_ascii()
  expect screen.contains("0/120") and not screen.contains("tibia") and not screen.contains("fibula")
}

test "Up brings an answer back to be mended" {
  expect screen_after(["fibia\r", up, "\x7f\x7fula\r"]).contains("✓ Fibula")
}

test "Esc clears a question first, and asks before it gives up" {
  expect not screen_after(["rib\r", escape]).contains("Give up and")
  expect screen_after([escape, "n", "femur\r"]).contains("1/120")

  final = screen_after(["vomer\r", escape, "y"])
  expect final.contains("1 named, 119 forgotten") and final.contains("Sphenoid")
}

test "the last name ends the round, and r starts another" {
  colors = outline.parse("Red\nBlue", "Colors")
  expect frame_after(colors, ["red\r", "blue\r"]).text().contains("You named all 2!")

  again = frame_after(colors, ["red\r", "blue\r", "r", "blue\r"]).text()
  expect again.contains("1/2") and not again.contains("Red")
}

test "a screen of any size can be drawn" (columns: u8, rows: u8) {
  var state = App(bones), session = ui.Session.new((Int(columns), Int(rows)))
  for keys in ["talus\r", escape, "y"] {
    session.send_keys(keys)
    _ = render(edit session, edit state)
  }
}

test "the final chart marks the groups that came last" {
  final = screen_after(["ulna\r", "femur\r", "sacrum\r", "sternum\r", escape, "y"])
  expect final.contains("▽ Came last: Head, Cervical,") and final.contains("0/18▽")
}

test "a group's title stays hidden while it would give an entry away" {
  title = each("Sternum", "Sternums", "Sternum and ribs", "Breast bone")
  list = outline.parse(
    "Chest\n  {title}\n    Sternum | breastbone\n    Manubrium\nHead\n  Vomer",
    "Body",
  )
  expect frame_after(list, ["manubrium\r"]).text().contains("└ ··")
  expect frame_after(list, ["manubrium\r", "sternum\r"]).text().contains("└ {title}")
}

test "a title gives away a name that could be read as a number" {
  list = outline.parse("Greek\n  Xi and Mu\n    Xi\n    Mu\nLatin\n  Q", "Letters")
  expect not frame_after(list, ["mu\r"]).text().contains("Xi")
}

// Returns the words that the player has a right to see: those of their own answers, of the titles
// that always show, and of the entries that they have named.
fn words_owed(state: App) -> Text {
  list = state.current.list.value
  owed = list.ids_where(id => {
    is_region = list.nodes[id].depth <= 1 and not list.is_entry(id)
    is_region or state.current.named.has(id)
  })

  (owed.map(id => "{list.title(id)}") + state.answers).join(" ")
}

test "no screen shows a one-word name before it's recalled" (drawn: Outline, answers: [Name; 5]) {
  list = drawn.list()
  var state = App(list), session = ui.Session.new((120, 16))
  _ = render(edit session, edit state)
  for answer in answers {
    session.send_keys("{answer.text()}\r")
    screen = render(edit session, edit state).text()
    if state.phase is :finished { return }

    for entry in list.entries(chart.root).filter(id => not state.current.named.has(id)) {
      for name in list.nodes[entry].names {
        // A number by itself could be part of a tally.
        if name.words.size > 1 or name.key.letters.is_empty() { continue }
        expect words_owed(state).contains(name.written) or not screen.contains(name.written)
      }
    }
  }
}

test "the reply to a count says that it isn't enough, and fits in 80 columns" {
  refusal = "A count isn't enough"
  expect screen_after(["12 ribs\r"]).contains("{refusal}. Which “ribs”? Give a number or a range.")
  expect screen_after(["seven cervical vertebrae\r"])
    .contains("{refusal}. Which “cervical vertebrae”? Give a number or a range.")
  expect screen_after(["8 carpals\r"]).contains("{refusal}. Which kind of “carpals”?")
  expect screen_after(["ribs 1-12\r", "12 ribs\r"]).contains("{refusal}, but you already have all")
}
