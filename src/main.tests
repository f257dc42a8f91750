// These tests run the real main on a fake terminal. Time is simulated, so waiting takes no time.
import sockets { FakeSignals }
import system { FakeDisk, FakeEnv, FakeLog, FakeStdin, FakeStdout }
import unix { FakeTerminal }
import ./test_helpers/front { saved_plan_path }

with Env = FakeEnv { vars: Map(), arguments: ["front"] },
  Fs, Disk, FileInfo, FileControl = FakeDisk.new(),
  Log = FakeLog.new(),
  Signals = FakeSignals.new(),
  Stdin = FakeStdin { input: [], stays_open: true },
  Stdout, Console = FakeStdout.new(),
  Terminal = FakeTerminal.new()

fn saved_bag_size() -> Int { folder.load("front").0.grounds.bag_size }

test "q quits, and the terminal is put back" {
  // If the q were lost, the program would rightly keep running.
  run_as_written()
  Stdin.after(1s, "+")
  Stdin.after(2s, "q")
  expect main() == 0 and Terminal.mode is :normal
  expect Stdout.out.contains("One Pass over the Lawn") and saved_bag_size() == 61
}

test "Ctrl-C isn't a success" {
  run_as_written()
  Stdin.after(1s, "+\x03")
  expect main() == 130 and saved_bag_size() == 61
}

test "the terminal is put back after SIGTERM" {
  run_as_written()  // If the signal were lost, the program would rightly keep running.
  Stdin.after(1100ms, "+")
  Signals.after(1200ms, :term)
  _ = main()
  expect Terminal.mode is :normal and Signals.exit_signal == :term and saved_bag_size() == 61
}

test "it says so if there's no terminal" {
  Terminal.attached = false
  expect main() == 1 and Log.lines.any(line => line.contains("can't use the terminal"))
}

test "a damaged lawn is left alone" {
  Fs.files[saved_plan_path] = copy "shopping list".bytes
  Stdin.after(1s, "q")
  expect main() == 1 and Fs.files[saved_plan_path] == "shopping list"
  expect Log.lines.any(line => line.contains("lawn.json is damaged"))
}

test "work that can't be saved is printed at the end" {
  run_as_written()
  Fs.free_bytes = 0
  Stdin.after(1s, "+")
  Stdin.after(3s, "q")
  expect main() == 1
  expect Stdout.out.contains("Not saved") and Stdout.out.contains(`"bag_size": 61`)
}
