// Types into the built program, PROGRAM, on a terminal of its own, and checks what it draws.
//
// Keep this to starting, a key or two, Ctrl-Z and quitting. Test whole screens with a ui.Session.
import exec
import net
import settings
import tasks
import extra/tui

// Plays the program's output on `screen`, which is a terminal emulator, until that shows `text`.
fn wait_for(terminal: net.Conn, edit screen: tui.Pane, text: Str) {
  while not screen.frame(0).text().contains(text) {
    output = tasks.limit_waits(10s, () => terminal.next()) catch _ { none }
    _ = screen.push(output else panic("it didn't show {text}, but {screen.frame(0).text()}"))
  }
}

fn start_on_terminal(command: exec.Command) -> exec.Child {
  options = exec.Start {
    input: :terminal,
    output: :terminal,
    error: :terminal,
    rows: 24,
    columns: 80,
    input_permit: exec.any_input(),
  }

  :started(child) = exec.start(command, options) else panic("it didn't start")
  child
}

fn wait_for_clean_end(child: exec.Child, terminal: net.Conn) {
  // Read to the end, since it can't end while the terminal's buffer is full.
  while tasks.limit_waits(10s, () => terminal.next()) is not none {}
  if not exec.wait_for_end(child) is :exited(0) { panic("it didn't end cleanly") }
}

fn fly_and_quit() {
  child = start_on_terminal(settings.program("PROGRAM") else panic("PROGRAM isn't set"))
  terminal = Exec.stream(child, :input) else panic("it has no terminal")
  var screen = tui.Pane.new(80, 24, 0)
  wait_for(terminal, edit screen, "HAND OUT THE WINDOW")
  terminal.add(" ".bytes)
  terminal.add("w".bytes)
  wait_for(terminal, edit screen, "Tilt 9°")

  // With that much tilt the hand climbs far above the first objects, if the clock is running.
  wait_for(terminal, edit screen, " far ")
  terminal.add("wwwwwww".bytes)
  wait_for(terminal, edit screen, "STALLED")
  terminal.add("q".bytes)
  wait_for_clean_end(child, terminal)
}

// Only a real shell can show that the program was stopped, and that `fg` brings it back.
fn stop_and_come_back() {
  shell = start_on_terminal(exec.any_program("sh", ["-i"]))
  terminal = Exec.stream(shell, :input) else panic("it has no terminal")
  var screen = tui.Pane.new(80, 24, 0)
  terminal.add("PS1=ready$((6 * 7)); \"$PROGRAM\" --seed 1\r".bytes)
  wait_for(terminal, edit screen, "HAND OUT THE WINDOW")
  terminal.add(" ".bytes)
  wait_for(terminal, edit screen, "Last: ")

  terminal.add("\x1a".bytes)
  wait_for(terminal, edit screen, "ready42")
  usual = screen.frame(0).text()
  if usual.contains("Score") or not usual.contains("--seed 1") {
    panic("the shell isn't on its usual screen, but on {usual}")
  }

  terminal.add("fg; exit\r".bytes)
  wait_for(terminal, edit screen, "PAUSED")
  terminal.add("q".bytes)
  wait_for_clean_end(shell, terminal)
}

fn main() {
  fly_and_quit()
  stop_and_come_back()
}
