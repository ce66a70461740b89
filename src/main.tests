// These tests run the real main on a fake terminal. Time is simulated, so waiting takes no time.
import sockets { FakeSignals }
import system { FakeDisk, FakeEnv, FakeLog, FakeStdin, FakeStdout }
import unix { FakeTerminal }
import ./testing/lessons { text_with, text_without_limit }

with Env = FakeEnv.new(),
  Fs, Disk = FakeDisk.new(),
  Log = FakeLog.new(),
  Signals = FakeSignals.new(),
  Stdin = FakeStdin { input: [], stays_open: true },
  Stdout, Console = FakeStdout.new(),
  Terminal = FakeTerminal.new()

test "q quits, and the terminal is put back" {
  // If the q were lost, the program would rightly keep running.
  run_as_written()
  Stdin.after(1s, "\r")
  Stdin.after(2s, "qy")
  expect main() == 0 and Terminal.mode is :normal
  expect Stdout.out.contains("STOVE")
}

test "Ctrl-C isn't a success" {
  run_as_written()
  Stdin.after(1s, "\x03")
  expect main() == 130
}

test "the terminal is put back after SIGTERM" {
  run_as_written()  // If the signal were lost, the program would rightly keep running.
  Signals.after(1s, :term)
  _ = main()
  expect Terminal.mode is :normal and Signals.exit_signal == :term
}

test "it says so if there's no terminal" {
  Terminal.attached = false
  expect main() == 1 and Log.lines.any(line => line.contains("can't use the terminal"))
}

test "printed rules can be edited and loaded" {
  run_as_written()
  Env.arguments = ["--print-rules"]
  expect main() == 0
  io.save("mine.rules", Stdout.out.replace("Sesame noodles", "Halva"))

  Env.arguments = ["--rules", "mine.rules"]
  Stdin.after(1s, "\r")
  Stdin.after(2s, "qy")
  expect main() == 0 and Stdout.out.contains("Halva")
}

test "the loaded rules decide where the sesame goes" {
  run_as_written()
  io.save("mine.rules", text_with(["source pan 76543"]))
  Env.arguments = ["--rules", "mine.rules"]
  Stdin.after(1s, "\rfy")
  Stdin.after(2s, "v")
  Stdin.after(3s, "qy")
  expect main() == 0 and Stdout.out.contains("76,543")
}

test "rules that are missing or wrong stop it before it takes the screen" {
  run_as_written()
  Env.arguments = ["--rules", "mine.rules"]
  expect main() == 2 and Log.lines[0].contains("can't read the rules")
  io.save("mine.rules", "\nshift 0 minutes")
  expect main() == 2
    and Log.lines[1] == "hands: line 2 of the rules: a shift lasts from 1 to 480 minutes"
  io.save("mine.rules", "")
  expect main() == 2 and Log.lines[2].contains("incomplete: it needs a line like")
  expect Stdout.out.is_empty()
}

test "rules can't be both loaded and printed" {
  run_as_written()
  Env.arguments = ["--rules", "mine.rules", "--print-rules"]
  expect main() == 2 and Stdout.out.is_empty()
  expect Log.lines.any(line => line.contains("--print-rules can't be used with --rules"))
}

test "the printed rules have a limit of 0, say what it's for, and load unchanged" {
  run_as_written()
  Env.arguments = ["--print-rules"]
  expect main() == 0
  expect Stdout.out.contains("is for teaching, and isn't a safe dose.\nlimit 0 specks\n")
  io.save("mine.rules", Stdout.out)

  Env.arguments = ["--rules", "mine.rules"]
  Stdin.after(1s, "qy")
  expect main() == 0
}

test "a bad or repeated limit is refused, with its line" {
  run_as_written()
  lines = each(
    "\nlimit -1 specks",
    "\nlimit 2.5 specks",
    "\nlimit 1000000001 specks",
    "\nlimit 5%",
    "\nlimit 5",
    "\nlimit",
    "limit 5 specks\nlimit 5 specks",
  )
  io.save("mine.rules", lines + "\n" + text_without_limit())
  Env.arguments = ["--rules", "mine.rules"]
  expect main() == 2 and Log.lines[0].starts_with("hands: line 2 of the rules: ")
}
