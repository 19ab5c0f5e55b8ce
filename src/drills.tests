// Drills through the real main, on a simulated machine whose disk lasts from one run to the next.
import json
import server/scenarios { CommandResult, HostProcess, read_file, run_command, start_command }
import ./history { History }
import ./main
import ./terminals { press, screen }

const body = """
  Body
    Arm
      Humerus
      Radius
      Ulna
    Leg
      Femur
      Tibia
      Fibula
    Ribs
      Rib \{1-4}
  """

const skeleton_history = "state/name-every-bone/e2e115f69d55c1e9.json"

fn on_machine(scene: fn()) {
  scenarios.run(
    main.main,
    autostart: false,
    settings: ["XDG_STATE_HOME=state"],
    files: [("body.txt", body)],
    scene,
  )
}

// Starts the program, and waits for the screen to show the score.
fn start(arguments: Str, score: Str) -> HostProcess {
  program = start_command(arguments, has_terminal: true)
  press(program, "", score)
  expect top_line(program).ends_with(" {score}")
  program
}

fn top_line(program: HostProcess) -> Text { screen(program).lines()[0].trim() }

test "--only drills the groups that it names" with scenarios {
  on_machine(() => {
    expect top_line(start("--only WRIST", "0/8")).contains("drill")
    expect top_line(start("--only hand --only carpals", "0/27")).contains("drill")
    expect top_line(start("--only leg body.txt", "0/3")).contains("drill")
    expect not top_line(start("--only skeleton", "0/120")).contains("drill")
  })
}

test "--only reports anything that isn't a group" with scenarios {
  name = each("femur", "carpels")
  on_machine(() => {
    stderr = "name-every-bone: the list has no group called {name}\n"
    expect run_command("--only {name}") == CommandResult { exit_code: 2, stderr }
  })
}

// Types the answers and gives up, and waits for the final chart to show the text.
fn give_up(program: HostProcess, answers: [Str], expected: Str) {
  for answer in answers { program.type_text("{answer}\r") }
  press(program, "\x1b", "Give up and")
  press(program, "y", expected)
}

// Returns whether a line has just this text, apart from its spacing.
fn has_line(program: HostProcess, text: Str) -> Bool {
  screen(program).lines().any(line => line.words().list().join(" ") == text)
}

// The ticket's case 3.
fn forget_three_and_drill_them() {
  program = start("body.txt", "0/10")
  give_up(program, ["humerus", "radius", "ulna", "femur", "fibula", "ribs 1-2"], "3 are weak")
  final = screen(program)
  expect top_line(program).ends_with("7/10") and final.contains("--weak")
  expect final.count("✗") == 3 and final.contains("✗Tibia") and final.contains("Rib 1 2 ✗3 ✗4")

  press(program, "d", "0/3")
  expect has_line(program, "Leg 0/1 ··") and has_line(program, "Ribs 0/2 ·· ··")
  expect not screen(program).contains("Arm")
  press(program, "fibia\r", "is close to more than one name")
  press(program, "fibula\r", "isn't in this drill")
  press(program, "ribs\r", "Which “ribs”? Give a number or a range. 2 still to name.")
  press(program, "1-5\r", "none of that range counts")
  press(program, "1-4\r", "✓ 2 more")
  press(program, "tibia\r", "3 are weak")
  expect top_line(program).ends_with("3/3")
  expect not screen(program).contains("▽") and not screen(program).contains("d drill")
}

test "what a round forgot is still weak after one good drill" with scenarios {
  on_machine(() => forget_three_and_drill_them())
}

test "a drill neither shows nor counts toward the recent rounds" with scenarios {
  on_machine(() => {
    program = start("body.txt", "0/10")
    give_up(program, ["ulna", "femur"], "8 are weak")
    press(program, "r", "0/10")
    give_up(program, ["ulna", "femur"], "▼ Always last (2 rounds): Ribs")
    press(program, "d", "0/8")
    give_up(program, ["ribs 1-4"], "8 are weak")
    expect not ["▽", "▼", "Recent", "Play again"].any(text => screen(program).contains(text))

    press(program, "a", "0/10")
    give_up(program, ["ulna", "femur"], "▼ Always last (3 rounds): Ribs")
    expect has_line(program, "Recent scores: 2 → 2 → 2")
  })
}

test "a final chart mentions weak entries only if there are some" with scenarios {
  on_machine(() => {
    program = start("--only ribs body.txt", "0/4")
    press(program, "ribs 1-4\r", "You named all 4!")
    press(program, "r", "0/4")
    expect not program.terminal_output().contains("weak")
    give_up(program, ["ribs 1-3"], "1 is weak in the whole list. Start with --weak to drill it.")
  })
}

test "drills and a round that end at the same time are all kept" with scenarios {
  on_machine(() => {
    programs = [
      start("", "0/120"),
      start("--only arm", "0/3"),
      start("--only upper\\ limb", "0/32"),
    ]
    for program in programs { press(program, "ulna\r\x1b", "Give up and") }
    for program in programs { program.type_text("yq") }
    for program in programs { expect program.wait_for_exit(1m) == 0 }

    saved = json.decode_saved<History>(read_file(skeleton_history) else "")
    expect saved.rounds.size == 1
    expect saved.attempts.map(attempt => attempt.forgotten.size).sorted() == [2, 31, 119]
  })
}
