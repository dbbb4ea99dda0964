// These tests run the real main on a fake terminal. Time is simulated, so waiting takes no time.
import sockets { FakeSignals }
import system { FakeDisk, FakeEnv, FakeLog, FakeStdin, FakeStdout }
import unix { FakeTerminal }

with Env = FakeEnv.new(),
  Fs, Disk, FileInfo, FileControl = FakeDisk.new(),
  Log = FakeLog.new(),
  Signals = FakeSignals.new(),
  Stdin = FakeStdin { input: [], stays_open: true },
  Stdout, Console = FakeStdout.new(),
  Terminal = FakeTerminal.new()

test "q quits, and the terminal is put back" {
  // If the q were lost, the program would rightly keep running.
  run_as_written()
  Stdin.after(1s, "\r\x1b[B")
  Stdin.after(2s, "q")
  expect main() == 0 and Terminal.mode is :normal
  expect Stdout.out.contains("SPIN")
}

test "Ctrl-C isn't a success" {
  run_as_written()
  Stdin.after(1s, "\x03")
  expect main() == 130
}

test "the terminal is put back after SIGTERM" {
  run_as_written()  // If the signal were lost, the program would rightly keep running.
  Signals.after(1s, :term)
  _ = main()
  expect Terminal.mode is :normal and Signals.exit_signal == :term
}

test "it says so if there's no terminal" {
  Terminal.attached = false
  expect main() == 1 and Log.lines.any(line => line.contains("can't use the terminal"))
}

test "--sky chooses the sky" {
  run_as_written()
  Env.arguments = ["--sky", "4294967295"]
  Stdin.after(1s, "np")
  Stdin.after(2s, "q")
  expect main() == 0 and Stdout.out.contains("no. 4294967295") and Stdout.out.contains("no. 0")
}

test "--night chooses the night" {
  run_as_written()
  Env.arguments = ["--sky", "3", "--night", "7"]
  Stdin.after(1s, "q")
  expect main() == 0 and Stdout.out.contains("no. 3, night 7")
  expect Stdout.out.contains("BEDTIME 1:15")
}

test "a night that isn't 1 to 7 is refused, as a bad sky is" {
  (option, value) = each(("--night", "0"), ("--night", "8"), ("--night", "x"), ("--sky", "x"))
  Env.arguments = [option, value]
  expect main() == 2 and Stdout.out.is_empty() and Log.lines.any(line => line.contains(option))
}

test "--cloud chooses the cloud, or the nearest firm one above it" {
  run_as_written()
  (chosen, named) = each(("13", 13), ("12", 9), ("15", 15))
  Env.arguments = ["--sky", "6", "--night", "7", "--cloud", chosen]
  Stdin.after(1s, "q")
  expect main() == 0 and Stdout.out.contains("Practice from cloud {named}.")
  expect Stdout.out.contains("no. 6, night 7") and Stdout.out.contains("BEDTIME 1:15")
}

test "a cloud that isn't 1 to 15 is refused, as a bad night is" {
  Env.arguments = ["--cloud", each("0", "16", "x", "-1", "")]
  expect main() == 2 and Stdout.out.is_empty() and Log.lines.any(line => line.contains("--cloud"))
}
