// A player at the far end of a link, who runs a command on a real terminal and reads its screen.
// The scripts all start the built program, PROGRAM, through this.
import exec
import net
import tasks
import extra/tui

// The link is read every 10 ms, so 640 bytes each time is 64 KB a second.
const read_interval = 10ms
pub const slow = 640
pub const fast = 1_000_000

pub type FarEnd { child: exec.Child, terminal: net.ConnId, screen: tui.Pane }

pub fn FarEnd.new(
  command: exec.Command,
  columns: tui.Dimension = 80,
  rows: tui.Dimension = 24,
) -> FarEnd {
  options = exec.Start {
    input: :terminal,
    output: :terminal,
    error: :terminal,
    rows,
    columns,
    input_permit: exec.any_input(),
  }

  :started(child) = exec.start(command, options) else panic("it didn't start")
  terminal = Exec.stream(child, :input) else panic("it has no terminal")
  FarEnd { child, terminal, screen: tui.Pane.new(columns, rows, 0) }
}

// For a shell. Colors are most of a redraw's bytes.
pub const in_color = "NO_COLOR= TERM=xterm-256color"

pub fn road_5() -> exec.Command {
  exec.any_program("sh", ["-c", "{in_color} exec \"$PROGRAM\" --seed 5"])
}

// Reads the title in full, and presses Space.
pub fn FarEnd.set_off(edit self) {
  @wait_for("HAND OUT THE WINDOW")
  @wait_for("Tilt 6°")
  @read_for(500ms, fast)
  @press(" ")
}

pub fn FarEnd.press(self, keys: Str) { @terminal.add(keys.bytes) }

pub fn FarEnd.shows(self, text: Str) -> Bool { @screen.frame(0).text().contains(text) }

pub fn FarEnd.read_for(edit self, time: Duration, bytes_per_read: Int) {
  start = Clock.monotonic()
  for count in 1..=time.ms() / read_interval.ms() {
    due = start + read_interval * count
    var bytes = List<u8>()
    while bytes.size < bytes_per_read {
      wanted = bytes_per_read - bytes.size
      time_left = max(due - Clock.monotonic(), 1ms)
      if tasks.limit_waits(time_left, () => Net.read(@terminal, edit bytes, wanted)) is not :ok(_) {
        break
      }
    }

    _ = @screen.push(bytes)
    _ = tasks.sleep(due - Clock.monotonic())
  }
}

pub fn FarEnd.wait_for(edit self, text: Str, limit: Duration = 10s, bytes_per_read: Int = fast) {
  start = Clock.monotonic()
  while not @shows(text) {
    if Clock.monotonic() - start > limit {
      panic("it didn't show {text} within {limit}, but {@screen.frame(0).text()}")
    }

    @read_for(200ms, bytes_per_read)
  }
}

// A pause lasts until a key is pressed, so it's enough to look for one at the end.
pub fn FarEnd.drive_for(edit self, time: Duration) {
  @read_for(time, slow)
  if @shows("PAUSED") { panic("the trip was paused") }
}

pub fn FarEnd.quit(edit self) {
  @press("q")
  @wait_for_clean_end()
}

pub fn FarEnd.wait_for_clean_end(edit self) {
  // Read to the end, since it can't end while the terminal's buffer is full.
  while tasks.limit_waits(10s, () => @terminal.next()) is not none {}
  if not exec.wait_for_end(@child) is :exited(0) { panic("it didn't end cleanly") }
}
