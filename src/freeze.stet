// Notices when the terminal has stopped taking what's drawn, as it does on a hung connection.
// term_ui goes on running the timers then, and doesn't tell the view.
import colors
import screen_io { ScreenIo }

// term_ui holds its timers for 500 ms while a frame is stuck, so this is up before the next tick.
const patience = 400ms

// Keys that were pressed during a freeze arrive just after it, and so that time is part of it.
// Otherwise a P that was meant to pause the trip would set it going again.
const thaw_time = 300ms

pub type Outbox {
  sent_at: MonotonicTime? = none,  // of the frame that the terminal hasn't yet taken
  thawed_at: MonotonicTime? = none,
}

pub fn Outbox.new() -> Outbox { Outbox {} }

fn Outbox.note_sent(edit self, now: MonotonicTime) { @sent_at = now }

fn Outbox.note_taken(edit self, now: MonotonicTime) {
  if @is_stuck(now) { @thawed_at = now }
  @sent_at = none
}

fn Outbox.is_stuck(self, now: MonotonicTime) -> Bool {
  @sent_at is some(sent_at) and now - sent_at >= patience
}

fn Outbox.is_frozen(self, now: MonotonicTime) -> Bool {
  @is_stuck(now) or (@thawed_at is some(thawed_at) and now - thawed_at < thaw_time)
}

pub shared port Frames = Outbox { note_sent, note_taken, is_frozen }

pub fn is_frozen() -> Bool { Frames.is_frozen(Clock.monotonic()) }

// Passes every call on to the terminal, and times each frame.
pub data Watched {}

pub Watched is ScreenIo {
  fn draw(self, text: Str) -> ScreenIo.draw {
    Frames.note_sent(Clock.monotonic())
    outcome = ScreenIo.draw(text)
    Frames.note_taken(Clock.monotonic())
    outcome
  }

  fn size(self) -> (Int, Int) { ScreenIo.size() }
  fn palette(self) -> colors.ColorSupport { ScreenIo.palette() }
  fn is_full_screen(self) -> Bool { ScreenIo.is_full_screen() }
  fn hold(self) { ScreenIo.hold() }
  fn release(self) { ScreenIo.release() }
  fn write(self, text: Str) { ScreenIo.write(text) }
  fn read(self, max_bytes: Size) -> ScreenIo.read { ScreenIo.read(max_bytes) }
  fn wait_for_resize(self) -> ScreenIo.wait_for_resize { ScreenIo.wait_for_resize() }
  fn suspend(self) -> ScreenIo.suspend { ScreenIo.suspend() }
}
