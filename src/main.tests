// These tests run the real main on a fake terminal. Time is simulated, so waiting takes no time.
import sockets { FakeSignals }
import system { FakeDisk, FakeEnv, FakeLog, FakeStdin, FakeStdout }
import unix { FakeTerminal }

with Env = FakeEnv.new(),
  Fs, Disk, FileInfo, FileControl = FakeDisk.new(),
  Log = FakeLog.new(),
  Signals = FakeSignals.new(),
  Stdin = FakeStdin { input: [], stays_open: true },
  Stdout, Console = FakeStdout.new(),
  Terminal = FakeTerminal.new()

test "q quits, and the terminal is put back" {
  // If the q were lost, the program would rightly keep running.
  run_as_written()
  Stdin.after(1s, "\x1b")
  Stdin.after(2s, "yq")
  expect main() == 0 and Terminal.mode is :normal
  expect Stdout.out.contains("Skeleton")
}

test "Ctrl-C isn't a success" {
  run_as_written()
  Stdin.after(1s, "\x03")
  expect main() == 130
}

test "the terminal is put back after SIGTERM" {
  run_as_written()  // If the signal were lost, the program would rightly keep running.
  Signals.after(1s, :term)
  _ = main()
  expect Terminal.mode is :normal and Signals.exit_signal == :term
}

test "it says so if there's no terminal" {
  Terminal.attached = false
  expect main() == 1 and Log.lines.any(line => line.contains("can't use the terminal"))
}

test "a list of the player's own is played under its file's name" {
  run_as_written()
  Env.arguments = ["colors.txt"]
  Env.vars["HOME"] = "home"
  Fs.files["colors.txt"] = copy "Red\nBlue | navy".bytes
  Stdin.after(1s, "navy\rred\r")
  Stdin.after(2s, "q")
  expect main() == 0 and Stdout.out.contains("colors") and Stdout.out.contains("You named all 2!")
}

test "a list that can't be used is reported before the screen opens" {
  run_as_written()
  Env.arguments = ["colors.txt"]
  expect main() == 2 and Log.lines[0].contains("no such file")

  Fs.files["colors.txt"] = copy "Red\nBlue |".bytes
  expect main() == 2 and Stdout.out.is_empty()
  expect Log.lines[1]
    == "name-every-bone: can't use that list: line 2: a name has no letters or digits"
}
