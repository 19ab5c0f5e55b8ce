import server/scenarios { HostProcess, read_file, start_command, write_file }
import ./outline
import ./terminals { on_machine, press, screen }

fn name_for(text: Str, title: Str) -> Text { file_name(outline.parse(text, title)) }

test "a history follows a list's entries, and not its synonyms or its file" {
  expect name_for("Red\nBlue", "colors") == name_for("# mine\nRed | crimson\nBlue", "colours")
  expect name_for("Red\nBlue", "colors") != name_for(each("Blue\nRed", "Red\nBlue\nTan"), "colors")
}

const limbs = "Arm\n  Ulna\nLeg\n  Femur"
const limbs_history = "state/name-every-bone/5ae819bc93204036.json"

fn start_limbs() -> HostProcess { start_command("list.txt", has_terminal: true) }

test "a group that comes last in each run is always last, even if a run is killed" with scenarios {
  on_machine(limbs, () => {
    first = start_limbs()
    press(first, "ulna\rfemur\r", "Play again to see")
    first.signal(:kill)

    second = start_limbs()
    press(second, "ulna\r\x1b", "Give up and")
    press(second, "y", "▼ Always last (2 rounds): Leg")
    expect screen(second).contains("0/1▼")

    press(second, "rfemur\rulna\r", "Recent scores: 2 → 1 → 2")
    expect not screen(second).contains("▼")
  })
}

test "rounds that end at the same time are all kept, each once" with scenarios {
  on_machine(limbs, () => {
    programs = [start_limbs(), start_limbs(), start_limbs()]
    for program in programs { program.type_text("ulna\rfemur\rq") }
    for program in programs { expect program.wait_for_exit(1m) == 0 }
    expect read_file(limbs_history)?.count("named") == 3
  })
}

test "a round with nothing named, or that's interrupted, isn't kept" with scenarios {
  on_machine(limbs, () => {
    program = start_limbs()
    press(program, "\x1b", "Give up and")
    press(program, "y", "2 forgotten")
    program.type_text("rulna\r\x03")
    expect program.wait_for_exit(1m) == 130 and read_file(limbs_history) is none
  })
}

test "a damaged history is reported and left alone" with scenarios {
  on_machine(limbs, () => {
    write_file(limbs_history, "oops")
    program = start_limbs()
    press(program, "ulna\rfemur\r", "This round wasn't saved")
    program.type_text("q")
    expect program.wait_for_exit(1m) == 1 and read_file(limbs_history) == "oops"
  })
}

test "a history that's empty, cut short or from a later version is left alone" with scenarios {
  contents = each("", `{"rounds":[{"named":2,"last_gr`, `{"rounds":[],"best":2}`)
  on_machine(limbs, () => {
    write_file(limbs_history, contents)
    program = start_limbs()
    program.type_text("ulna\rfemur\rq")
    expect program.wait_for_exit(1m) == 1 and read_file(limbs_history) == contents
  })
}

test "rounds too old to be shown are still kept" with scenarios {
  on_machine(limbs, () => {
    earlier = History { rounds: List.filled_by(50, named => Played { named, last_groups: [1] }) }
    write_file(limbs_history, json.encode(earlier))
    program = start_limbs()
    program.type_text("ulna\rfemur\rq")
    expect program.wait_for_exit(1m) == 0

    saved = json.decode_saved<History>(read_file(limbs_history) else "")
    expect saved.rounds == earlier.rounds + [Played { named: 2, last_groups: [3] }]
  })
}

// With any argument, this saves a drill.
fn save_a_round() -> u8 {
  played = Played { named: 1, last_groups: [] }
  drilled: Set<Size>? = if Env.args().is_empty() { none } else { Set.of([1, 2]) }
  attempt = Attempt { drilled, forgotten: Set.of([2]) }
  _ = add_round(outline.parse("Red\nBlue\nTan", "colors"), played, attempt) catch _ { return 1 }

  0
}

test "a crash or a failing disk during a save loses no earlier round" with scenarios {
  arguments = each("", "drill")
  scenarios.run(save_a_round, autostart: false, settings: ["XDG_STATE_HOME=state"], () => {
    expect scenarios.run_command("").exit_code == 0
    scenarios.check_all_or_nothing(arguments)
  })
}
