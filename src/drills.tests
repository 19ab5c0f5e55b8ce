// Drills through the real main, on a simulated machine whose disk lasts from one run to the next.
import json
import server/scenarios { CommandResult, HostProcess, read_file, run_command, write_file }
import ./history { History }
import ./terminals { on_machine, press, screen, shows, start, top_line }

const body = """
  Body
    Arm
      Humerus
      Radius
      Ulna
    Leg
      Femur
      Tibia
      Fibula
    Ribs
      Rib \{1-4}
  """

const body_history = "state/name-every-bone/ae70bc7adcfb1fc5.json"
const skeleton_history = "state/name-every-bone/e2e115f69d55c1e9.json"

test "--only drills the groups that it names" with scenarios {
  on_machine(body, () => {
    expect top_line(start("--only WRIST", "0/8")).contains("drill")
    expect top_line(start("--only hand --only carpals", "0/27")).contains("drill")
    expect top_line(start("--only leg list.txt", "0/3")).contains("drill")
    expect not top_line(start("--only skeleton", "0/120")).contains("drill")
  })
}

test "--help says that a hint makes a name weak too" with scenarios {
  on_machine(body, () => {
    line = "--weak drill the names forgotten or hinted either of the last two times"
    expect shows(run_command("--help").stdout, line, alone: true)
  })
}

test "--only reports anything that isn't a group" with scenarios {
  name = each("femur", "carpels")
  on_machine(body, () => {
    stderr = "name-every-bone: the list has no group called {name}\n"
    expect run_command("--only {name}") == CommandResult { exit_code: 2, stderr }
  })
}

// Types the answers and gives up, and waits for the final chart to show the text.
fn give_up(program: HostProcess, answers: [Str], expected: Str) {
  for answer in answers { program.type_text("{answer}\r") }
  press(program, "\x1b", "Give up and")
  press(program, "y", expected)
}

fn forget_three_and_drill_them() {
  program = start("list.txt", "0/10")
  give_up(program, ["humerus", "radius", "ulna", "femur", "fibula", "ribs 1-2"], "3 are weak")
  final = screen(program)
  expect top_line(program).ends_with("7/10") and final.contains("--weak")
  expect final.count("✗") == 3 and final.contains("✗Tibia") and final.contains("Rib 1 2 ✗3 ✗4")

  press(program, "d", "0/3")
  expect shows(screen(program), "Leg 0/1 ··", alone: true)
    and shows(screen(program), "Ribs 0/2 ·· ··", alone: true)
  expect not screen(program).contains("Arm")
  press(program, "fibia\r", "is close to more than one name")
  press(program, "fibula\r", "isn't in this drill")
  press(program, "ribs\r", "Which “ribs”? Give a number or a range. 2 still to name.")
  press(program, "1-5\r", "none of that range counts")
  press(program, "1-4\r", "✓ 2 more")
  press(program, "tibia\r", "3 are weak")
  expect top_line(program).ends_with("3/3")
  expect not screen(program).contains("▽") and not screen(program).contains("d drill")
}

const nothing_to_drill = CommandResult { stdout: "Nothing to drill.\n" }

fn drill_the_weak_and_play_a_whole_round() {
  expect run_command("--weak --only arm list.txt") == nothing_to_drill

  before = read_file(body_history) else panic("the first round wasn't saved")
  leg = start("--weak --only leg list.txt", "0/1")
  give_up(leg, ["femur"], "1 forgotten")
  leg.type_text("q")
  expect leg.wait_for_exit(1m) == 0 and read_file(body_history) == before

  program = start("--weak list.txt", "0/3")
  give_up(program, ["tibia"], "2 are weak")
  press(program, "r", "0/3")
  give_up(program, [], "3 forgotten")
  press(program, "a", "0/10")
  give_up(program, ["humerus", "femur"], "8 are weak")
  expect shows(screen(program), "Recent scores: 7 → 2", alone: true)
  expect shows(screen(program), "▼ Always last (2 rounds): Ribs", alone: true)
}

fn drill_the_arm_twice() {
  program = start("--only arm list.txt", "0/3")
  give_up(program, ["radius", "ulna"], "9 are weak")
  press(start("--weak list.txt", "0/9"), "femur\r", "isn't in this drill")

  press(program, "r", "0/3")
  give_up(program, ["radius", "ulna"], "7 are weak")
  press(program, "d", "0/1")
  press(program, "humerus\r", "You named all 1!")
}

test "what's weak follows the rounds and drills from one run to the next" with scenarios {
  on_machine(body, () => {
    expect run_command("--weak list.txt") == nothing_to_drill
    forget_three_and_drill_them()
    drill_the_weak_and_play_a_whole_round()
    drill_the_arm_twice()
  })
}

test "a history from before drills keeps its rounds, and makes nothing weak" with scenarios {
  on_machine(body, () => {
    write_file(skeleton_history, `{"rounds":[{"named":105,"last_groups":[1,24]}]}`)
    expect run_command("--weak") == nothing_to_drill

    program = start("", "0/120")
    give_up(program, ["femur"], "119 are weak")
    expect shows(screen(program), "Recent scores: 105 → 1", alone: true)
  })
}

test "a damaged history stops --weak but not --only, and is left alone" with scenarios {
  on_machine(body, () => {
    write_file(skeleton_history, "oops")
    refused = run_command("--weak")
    expect refused.exit_code == 2 and refused.stderr.contains("is damaged")

    program = start("--only leg", "0/4")
    give_up(program, ["femur"], "wasn't saved")
    expect not screen(program).contains("weak")
    program.type_text("q")
    expect program.wait_for_exit(1m) == 1 and read_file(skeleton_history) == "oops"
  })
}

test "a history that can't be opened isn't taken for an empty one" with scenarios {
  on_machine(body, () => {
    write_file("{skeleton_history}/inside", "")
    refused = run_command("--weak")
    expect refused.exit_code == 2 and refused.stderr.contains("can't read the history")
  })
}

test "--weak starts a whole round if every entry is weak" with scenarios {
  on_machine(body, () => {
    give_up(start("list.txt", "0/10"), ["ulna"], "9 are weak")
    give_up(start("list.txt", "0/10"), ["femur"], "10 are weak")
    expect not top_line(start("--weak list.txt", "0/10")).contains("drill")
  })
}

test "a drill neither shows nor counts toward the recent rounds" with scenarios {
  on_machine(body, () => {
    program = start("list.txt", "0/10")
    give_up(program, ["ulna", "femur"], "8 are weak")
    press(program, "r", "0/10")
    give_up(program, ["ulna", "femur"], "▼ Always last (2 rounds): Ribs")
    press(program, "d", "0/8")
    give_up(program, ["ribs 1-4"], "8 are weak")
    expect not ["▽", "▼", "Recent", "Play again"].any(text => screen(program).contains(text))

    press(program, "a", "0/10")
    give_up(program, ["ulna", "femur"], "▼ Always last (3 rounds): Ribs")
    expect shows(screen(program), "Recent scores: 2 → 2 → 2", alone: true)
  })
}

test "a final chart mentions weak entries only if there are some" with scenarios {
  on_machine(body, () => {
    program = start("--only ribs list.txt", "0/4")
    press(program, "ribs 1-4\r", "You named all 4!")
    press(program, "r", "0/4")
    expect not program.terminal_output().contains("weak")
    give_up(program, ["ribs 1-3"], "1 is weak in the whole list. Start with --weak to drill it.")
  })
}

test "drills and a round that end at the same time are all kept" with scenarios {
  on_machine(body, () => {
    programs = [
      start("", "0/120"),
      start("--only arm", "0/3"),
      start("--only upper\\ limb", "0/32"),
    ]
    for program in programs { press(program, "ulna\r\x1b", "Give up and") }
    for program in programs { program.type_text("yq") }
    for program in programs { expect program.wait_for_exit(1m) == 0 }

    saved = json.decode_saved<History>(read_file(skeleton_history) else "")
    expect saved.rounds.size == 1
    expect saved.attempts.map(attempt => attempt.forgotten.size).sorted() == [2, 31, 119]
  })
}

test "a hinted entry is judged and scored like any other, but it's weak" with scenarios {
  on_machine(body, () => {
    program = start("--only leg", "0/4")
    press(program, "femur\rpatella\r\t\t", "Tib…  Fib…")
    press(program, "\t", "No more hints.")
    press(program, "fibia\r", "is close to more than one name")
    press(program, "shinbone\rfibula\r", "2 are weak")
    expect top_line(program).ends_with("4/4")
    expect not screen(program).contains("✗") and not screen(program).contains("d drill")
  })
}

test "d leaves out a hinted entry that was named, and --weak takes it" with scenarios {
  on_machine(body, () => {
    program = start("--only arm", "0/3")
    press(program, "humerus\r\t", "Rad…")
    give_up(program, ["radius"], "2 are weak")
    expect top_line(program).ends_with("2/3")
    expect shows(screen(program), "└ Arm 2/3 Humerus Radius ✗Ulna", alone: true)

    press(program, "d", "0/1")
    expect shows(screen(program), "└ Arm 0/1 ··", alone: true)
    press(start("--weak", "0/2"), "radius\rulna\r", "You named all 2!")
  })
}

test "a drill with hints but no target named isn't saved" with scenarios {
  on_machine(body, () => {
    program = start("--only arm", "0/3")
    press(program, "\t", "Hum…")
    give_up(program, [], "✗Humerus")
    press(program, "r", "Tab hint")
    expect shows(screen(program), "└ Arm 0/3 ·· ·· ··", alone: true)
    expect read_file(skeleton_history) is none and run_command("--weak") == nothing_to_drill
  })
}

test "hints in a whole round change nothing on its final chart but what's weak" with scenarios {
  (hints, weak) = each(("", "7 are weak"), ("\t\t\t\t", "9 are weak"))
  on_machine(body, () => {
    program = start("list.txt", "0/10")
    give_up(program, ["ulna", "femur", "tibia"], "7 are weak")
    press(program, "r{hints}", "0/10")
    give_up(program, ["ulna", "femur", "tibia"], weak)
    expect screen(program).count("✗") == 7
      and shows(screen(program), "3 named, 7 forgotten", alone: true)
    expect shows(screen(program), "Recent scores: 3 → 3", alone: true)
    expect shows(screen(program), "▼ Always last (2 rounds): Ribs", alone: true)
  })
}

test "a hinted entry stays weak until it's been named twice unaided" with scenarios {
  on_machine(body, () => {
    program = start("--only arm", "0/3")
    press(program, "\t", "Hum…")
    for weak in ["2 are weak", "2 are weak", "1 is weak"] {
      give_up(program, ["humerus", "radius"], weak)
      press(program, "r", "0/3")
    }
  })
}
