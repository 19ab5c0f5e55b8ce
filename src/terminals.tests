// Plays the real program in a scenario test, and reads a screen.
import extra/tui
import server/scenarios { HostProcess, becomes_true, start_command }
import ./main

// Runs a scene on a simulated machine, whose disk lasts from one run of the program to the next.
// `list` is the text of its list.txt.
pub fn on_machine(list: Str, scene: fn()) {
  scenarios.run(
    main.main,
    autostart: false,
    settings: ["XDG_STATE_HOME=state"],
    files: [("list.txt", list)],
    scene,
  )
}

// Starts the program, and waits for the screen to show the score.
pub fn start(arguments: Str, score: Str) -> HostProcess {
  program = start_command(arguments, has_terminal: true)
  press(program, "", score)
  expect top_line(program).ends_with(" {score}")
  program
}

pub fn screen(program: HostProcess) -> Text {
  var pane = tui.Pane.new(80, 24, 0)
  _ = pane.push(program.terminal_output().bytes)
  pane.frame(0).text()
}

pub fn top_line(program: HostProcess) -> Text { screen(program).lines()[0].trim() }

// Types the keys, and waits for the screen to show the text.
pub fn press(program: HostProcess, keys: Str, expected: Str) {
  program.type_text(keys)
  expect becomes_true(5s, () => screen(program).contains(expected))
}

// Returns whether a line has this text apart from its spacing, and with `alone` has nothing else.
pub fn shows(shown: Str, text: Str, alone: Bool = false) -> Bool {
  shown.lines().any(line => {
    squeezed = line.words().list().join(" ")
    if alone { squeezed == text } else { squeezed.contains(text) }
  })
}
