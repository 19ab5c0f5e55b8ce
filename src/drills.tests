// Drills through the real main, on a simulated machine whose disk lasts from one run to the next.
import server/scenarios { CommandResult, HostProcess, run_command, start_command }
import ./main
import ./terminals { press, screen }

const body = """
  Body
    Arm
      Humerus
      Radius
      Ulna
    Leg
      Femur
      Tibia
      Fibula
    Ribs
      Rib \{1-4}
  """

fn on_machine(scene: fn()) {
  scenarios.run(
    main.main,
    autostart: false,
    settings: ["XDG_STATE_HOME=state"],
    files: [("body.txt", body)],
    scene,
  )
}

// Starts the program, and waits for the screen to show the score.
fn start(arguments: Str, score: Str) -> HostProcess {
  program = start_command(arguments, has_terminal: true)
  press(program, "", score)
  expect top_line(program).ends_with(" {score}")
  program
}

fn top_line(program: HostProcess) -> Text { screen(program).lines()[0].trim() }

test "--only drills the groups that it names" with scenarios {
  on_machine(() => {
    expect top_line(start("--only WRIST", "0/8")).contains("drill")
    expect top_line(start("--only hand --only carpals", "0/27")).contains("drill")
    expect top_line(start("--only leg body.txt", "0/3")).contains("drill")
    expect not top_line(start("--only skeleton", "0/120")).contains("drill")
  })
}

test "--only reports anything that isn't a group" with scenarios {
  name = each("femur", "carpels")
  on_machine(() => {
    stderr = "name-every-bone: the list has no group called {name}\n"
    expect run_command("--only {name}") == CommandResult { exit_code: 2, stderr }
  })
}
