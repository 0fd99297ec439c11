// The ways in which the program ends, and what it leaves behind.
import sockets { FakeSignals }
import system { FakeEnv, FakeLog, FakeStdin, FakeStdout }
import tasks
import unix { FakeTerminal }
import ./link { Link, read_for, slow }
import ./main as program
import ./output { leave_screen, redraw_end, redraw_start }

with Env = FakeEnv.new(),
  Link = link.Buffer.new(),
  Log = FakeLog.new(),
  Signals = FakeSignals.new(),
  Stdin = FakeStdin { input: [], stays_open: true },
  Stdout, Console = FakeStdout.new(),
  Terminal = FakeTerminal.new()

test "q quits, and the terminal is put back" {
  // If the q were lost, the program would rightly keep running.
  run_as_written()
  Stdin.after(1s, "w")
  Stdin.after(2s, "q")
  expect program.main() == 0 and Terminal.mode is :normal
  expect Stdout.out.contains("Tilt")
}

test "Ctrl-C isn't a success" {
  run_as_written()
  Stdin.after(1s, "\x03")
  expect program.main() == 130
}

test "the terminal is put back after SIGTERM" {
  run_as_written()  // If the signal were lost, the program would rightly keep running.
  Signals.after(1s, :term)
  _ = program.main()
  expect Terminal.mode is :normal and Signals.exit_signal == :term
}

test "it says so if there's no terminal" {
  Terminal.attached = false
  expect program.main() == 1 and Log.lines.any(line => line.contains("can't use the terminal"))
}

test "a signal partway through a redraw lets it finish, and the terminal is put back" {
  run_as_written()
  Env.vars["TERM"] = "xterm-256color"
  Terminal.columns = 1_000
  Signals.after(100ms, :term)
  with Stdin, Stdout = link.NearEnd {} {
    _ = tasks.all(() => program.main(), () => read_for(4s, slow))
  }

  (redraw, after) = Link.output().cut_text(redraw_end)
  expect redraw.contains("HAND OUT THE WINDOW") and Link.output().count(redraw_start) == 1
  expect after?.ends_with(leave_screen) == true and Signals.exit_signal == :term
}
