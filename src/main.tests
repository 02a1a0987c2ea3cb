// These tests run the real main on a fake terminal. Time is simulated, so waiting takes no time.
import sockets { FakeSignals }
import system { FakeEnv, FakeLog, FakeStdin, FakeStdout }
import unix { FakeTerminal }

with Env = FakeEnv.new(),
  Log = FakeLog.new(),
  Signals = FakeSignals.new(),
  Stdin = FakeStdin { input: [], stays_open: true },
  Stdout, Console = FakeStdout.new(),
  Terminal = FakeTerminal.new()

test "q quits, and the terminal is put back" {
  // If the q were lost, the program would rightly keep running.
  run_as_written()
  Stdin.after(1s, "n")
  Stdin.after(2s, "q")
  expect main() == 0 and Terminal.mode is :normal
  expect Stdout.out.contains("BEETLE CABINET")
}

test "Ctrl-C isn't a success" {
  run_as_written()
  Stdin.after(1s, "\x03")
  expect main() == 130 and not Stdout.out.contains("seed")
}

test "Ctrl-C acts while g is asking, and q doesn't" {
  run_as_written()
  Stdin.after(1s, "g1q\x1a")
  Stdin.after(2s, "\x03")
  expect main() == 130
}

test "a key that comes straight after Esc isn't lost" {
  run_as_written()
  Stdin.after(1s, "g\x1bq")
  Stdin.after(2s, "\x03")
  expect main() == 0
}

test "the terminal is put back after SIGTERM" {
  run_as_written()  // If the signal were lost, the program would rightly keep running.
  Signals.after(1s, :term)
  _ = main()
  expect Terminal.mode is :normal and Signals.exit_signal == :term
}

test "it says so if there's no terminal" {
  Terminal.attached = false
  expect main() == 1 and Log.lines.any(line => line.contains("can't use the terminal"))
}

test "--seed chooses the world" {
  run_as_written()
  Env.arguments = ["--seed", "7"]
  Stdin.after(1s, "q")
  expect main() == 0
  expect App(7).world.population.living.all(species => Stdout.out.contains(species.name))
  expect Stdout.out.ends_with("seed 7\n")
}

test "the seed that's left on the terminal is that of the world that was shown" {
  run_as_written()
  Stdin.after(1s, "q")
  expect main() == 0
  seed = Stdout.out.utf8_lossy().cut_text("seed ").1?.trim().to_int() else panic("it leaves a seed")
  expect App(seed).world.population.living.all(species => Stdout.out.contains(species.name))
}

test "a seed that isn't a number is refused" {
  Env.arguments = ["--seed", "beetle"]
  expect main() == 2
}
