// Reads what the whole program has written to its terminal.
import extra/tui

pub const leave_screen = "\x1b[?1049l"

// Each redraw comes between these.
pub const redraw_start = "\x1b[?2026h"
pub const redraw_end = "\x1b[?2026l"

// Returns what the terminal shows after this output. If the game has ended, that's its last screen.
pub fn screen_from(output: [u8]) -> Text {
  :ok(columns, rows) = Terminal.size(:output) else panic("there's no terminal")
  var pane = tui.Pane.new(columns, rows, 0)
  _ = pane.push(output.strip_suffix(leave_screen) else output)
  pane.frame(0).text()
}
