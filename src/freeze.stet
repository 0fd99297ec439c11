// Notices when the terminal is still taking a picture, and when it has stopped taking output, as it
// does on a hung connection. After 500 ms of either, term_ui goes on running the timers, and
// doesn't tell the view.
import tasks

// How long the terminal may take nothing at all. A whole picture may take any time.
const patience = 400ms

// The system may not wake a waiting write until its whole buffer has drained, which takes a slow
// link most of our patience. Trying again finds room as soon as there is any.
const retry_time = 20ms

// Keys that were pressed during a freeze arrive just after it, and so that time is part of it.
// Otherwise a P that was meant to pause the trip would set it going again.
const thaw_time = 300ms

pub type Flow =
  | caught_up
  | busy  // with a picture
  | frozen

pub type Outbox { sending: Flow = :caught_up, thawed_at: MonotonicTime? = none }

pub fn Outbox.new() -> Outbox { Outbox {} }

// term_ui reads no keys while it sends a picture, so one that begins in a thaw prolongs the freeze.
fn Outbox.note_sent(edit self, now: MonotonicTime) {
  @sending = if @flow(now) is :frozen { :frozen } else { :busy }
}

fn Outbox.note_frozen(edit self) { @sending = :frozen }

fn Outbox.note_taken(edit self, now: MonotonicTime) {
  if @sending is :frozen { @thawed_at = now }
  @sending = :caught_up
}

fn Outbox.flow(self, now: MonotonicTime) -> Flow {
  if @thawed_at is some(thawed_at) and now - thawed_at < thaw_time { :frozen } else { @sending }
}

pub shared port Frames = Outbox { note_sent, note_frozen, note_taken, flow }

pub fn flow() -> Flow { Frames.flow(Clock.monotonic()) }

// Passes all output on to the terminal, and watches each picture go.
pub data Watched { min_columns: Int, min_rows: Int }

pub Watched is Stdout {
  forward write, flush

  // A picture is finished even after a signal, since it can't stop inside an escape sequence.
  fn write_unbuffered(self, picture: [u8], _more_ms: Int) -> Stdout.write_unbuffered {
    Frames.note_sent(Clock.monotonic())
    outcome = tasks.uncanceled(forever, () => @send(picture))
    Frames.note_taken(Clock.monotonic())
    outcome
  }
}

fn Watched.send(self, picture: [u8]) -> Stdout.write_unbuffered {
  var sent = 0, taken_at = Clock.monotonic()
  loop {
    // This is worked out first, so that time for which the program is stopped isn't counted.
    idle_time = Clock.monotonic() + retry_time - taken_at
    match tasks.limit_waits(retry_time, () => Stdout.write_unbuffered(picture[sent..], 0)) {
      :torn(count) => {
        sent += count
        taken_at = Clock.monotonic()
      }
      :timed_out => if idle_time >= patience { Frames.note_frozen() }
      outcome => return outcome
    }

    // The view can't look meanwhile, and so would miss a shrink that's over before the picture is.
    if @is_too_small() { Frames.note_frozen() }
  }
}

fn Watched.is_too_small(self) -> Bool {
  Terminal.size(:output) is :ok(columns, rows) and (columns < @min_columns or rows < @min_rows)
}
