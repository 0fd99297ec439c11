// A player at the far end of a link, who runs the built program, PROGRAM, on a real terminal.
import exec
import net
import tasks
import extra/tui

// The link is read every 10 ms, so 640 bytes each time is 64 KB a second.
const read_interval = 10ms
pub const slow = 640
pub const fast = 1_000_000

pub type FarEnd { child: exec.Child, terminal: net.ConnId, screen: tui.Pane }

// Reads road 5's title in full, and presses Space.
pub fn set_off(columns: tui.Dimension, rows: tui.Dimension) -> FarEnd {
  options = exec.Start {
    input: :terminal,
    output: :terminal,
    error: :terminal,
    rows,
    columns,
    input_permit: exec.any_input(),
  }

  // Colors are most of a picture's bytes.
  command =
    exec.any_program("sh", ["-c", "NO_COLOR= TERM=xterm-256color exec \"$PROGRAM\" --seed 5"])
  :started(child) = exec.start(command, options) else panic("it didn't start")
  terminal = Exec.stream(child, :input) else panic("it has no terminal")
  var player = FarEnd { child, terminal, screen: tui.Pane.new(columns, rows, 0) }
  player.wait_for("Tilt 6°", 10s, fast)
  player.read_for(500ms, fast)
  player.press(" ")
  player
}

pub fn FarEnd.press(self, keys: Str) { @terminal.add(keys.bytes) }

pub fn FarEnd.shows(self, text: Str) -> Bool { @screen.frame(0).text().contains(text) }

pub fn FarEnd.read_for(edit self, time: Duration, bytes_per_read: Int) {
  start = Clock.monotonic()
  for count in 1..=time.ms() / read_interval.ms() {
    due = start + read_interval * count
    var bytes = List<u8>()
    while bytes.size < bytes_per_read {
      wanted = bytes_per_read - bytes.size
      time_left = max(due - Clock.monotonic(), 1ms)
      if tasks.limit_waits(time_left, () => Net.read(@terminal, edit bytes, wanted)) is not :ok(_) {
        break
      }
    }

    _ = @screen.push(bytes)
    _ = tasks.sleep(due - Clock.monotonic())
  }
}

pub fn FarEnd.wait_for(edit self, text: Str, limit: Duration, bytes_per_read: Int) {
  start = Clock.monotonic()
  while not @shows(text) {
    if Clock.monotonic() - start > limit { panic("it didn't show {text} within {limit}") }
    @read_for(200ms, bytes_per_read)
  }
}

// A pause lasts until a key is pressed, so it's enough to look for one at the end.
pub fn FarEnd.drive_for(edit self, time: Duration) {
  @read_for(time, slow)
  if @shows("PAUSED") { panic("the trip was paused") }
}

pub fn FarEnd.quit(edit self) {
  @press("q")
  while tasks.limit_waits(10s, () => @terminal.next()) is not none {}
  if not exec.wait_for_end(@child) is :exited(0) { panic("it didn't end cleanly") }
}
