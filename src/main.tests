// These tests run the real main on a fake terminal. Time is simulated, so waiting takes no time.
import sockets { FakeSignals }
import system { FakeEnv, FakeLog, FakeStdin, FakeStdout }
import unix { FakeTerminal }
import ./keyboard { adding }

with Env = FakeEnv.new(),
  Log = FakeLog.new(),
  Signals = FakeSignals.new(),
  Stdin = FakeStdin { input: [], stays_open: true },
  Stdout, Console = FakeStdout.new(),
  Terminal = FakeTerminal.new()

test "q quits, and the terminal is put back" {
  // If the q were lost, the program would rightly keep running.
  run_as_written()
  Stdin.after(1s, "a42\r")
  Stdin.after(2s, "q")
  expect main() == 0 and Terminal.mode is :normal
  expect Stdout.out.contains("+42")
}

test "Ctrl-C isn't a success" {
  run_as_written()
  Stdin.after(1s, "\x03")
  expect main() == 130
}

test "the terminal is put back after SIGTERM" {
  run_as_written()  // If the signal were lost, the program would rightly keep running.
  Signals.after(1s, :term)
  _ = main()
  expect Terminal.mode is :normal and Signals.exit_signal == :term
}

test "it says so if there's no terminal" {
  Terminal.attached = false
  expect main() == 1 and Log.lines.any(line => line.contains("can't use the terminal"))
}

test "a key that comes straight after Esc isn't lost" {
  run_as_written()
  Stdin.after(1s, "a1\x1bq")
  expect main() == 0
}

test "each Enter in a paste without marks is its own change, and q ends one" {
  run_as_written()
  Stdin.after(1s, List.filled_by(300, at => "{at + 1}\r").join(""))
  Stdin.after(2s, "u\x0c")
  Stdin.after(3s, "{"1\r".repeat(20)}q{"1\r".repeat(20)}")
  expect main() == 0 and Stdout.out.contains("operation 299 of 299")
  expect not Stdout.out.contains("of 339")
}

test "shrinking the terminal stops the playing, with no key pressed" {
  run_as_written()
  Stdin.after(1s, "tp")
  for (time, rows) in [(2s, 10), (10s, 24)] {
    Terminal.after(time, 80, rows)
    Signals.after(time, :winch)
  }

  Stdin.after(20s, "q")
  expect main() == 0
  (before, some(after)) = Stdout.out.cut_bytes("needed") else panic("it didn't ask for room")
  expect before.contains("Playing") and not after.contains("Playing")
  expect after.contains("[+90]")
}

test "a capital Q quits on a terminal that's too small" {
  run_as_written()
  (Terminal.columns, Terminal.rows) = (20, 8)
  Stdin.after(1s, "Q")
  Stdin.after(2s, "\x03")
  expect main() == 0
}

test "q and Ctrl-C work on a terminal that's too small from the start" {
  run_as_written()
  (key, code) = each<(Text, u8)>(("q", 0), ("\x03", 130))
  Terminal.columns = 29
  Stdin.after(1s, "a1{key}")
  expect main() == code and Stdout.out.contains("needed")
}

test "q quits on a terminal that's too small, even if it arrives together with a line" {
  run_as_written()
  (Terminal.columns, Terminal.rows) = (20, 8)
  Stdin.after(1s, adding(9) + each("q", "Q"))
  Stdin.after(2s, "\x03")
  expect main() == 0
}
