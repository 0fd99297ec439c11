// Watches each redraw on its way to the terminal, and tells the view if the terminal is still busy
// with it, or is frozen. term_ui doesn't, and after 500 ms of either it goes on running the timers.
//
// It also watches the terminal's size during a redraw. The view can't look meanwhile, and so would
// miss a shrink that's over before the redraw is.
import tasks

// How long the terminal may take nothing at all. A whole redraw may take any time.
const patience = 400ms

// Keys that were pressed during a freeze arrive just after it, and so that time is part of it.
// Otherwise a P that was meant to pause the trip would set it going again.
const thaw_time = 300ms

// The system may not wake a waiting write until its whole buffer has drained, which takes a slow
// link most of our patience. Trying again finds room as soon as there is any.
const retry_time = 20ms

pub type Status =
  | caught_up
  | busy    // with a redraw
  | frozen  // so the player may not be seeing the road

type Event = redraw_began | took_nothing_for(Duration) | was_too_small | redraw_ended

pub type Watch { status: Status = :caught_up, thaw_began: MonotonicTime? = none }

pub fn Watch.new() -> Watch { Watch {} }

// A freeze begins during a redraw, if the terminal takes nothing for too long or is too small. Once
// that redraw has gone it thaws, and it ends when `thaw_time` has passed without another.
fn Watch.note(edit self, event: Event, now: MonotonicTime) {
  match event {
    // term_ui reads no keys during a redraw, so one that begins in a thaw prolongs the freeze.
    :redraw_began => @status = if @status_at(now) is :frozen { :frozen } else { :busy }
    :took_nothing_for(time) => if time >= patience { @status = :frozen }
    :was_too_small => @status = :frozen
    :redraw_ended => {
      if @status is :frozen { @thaw_began = now }
      @status = :caught_up
    }
  }
}

fn Watch.status_at(self, now: MonotonicTime) -> Status {
  if @thaw_began is some(began) and now - began < thaw_time { :frozen } else { @status }
}

// The task that sends the redraws shares one Watch with the view.
pub shared port SharedWatch = Watch { note, status_at }

pub fn status() -> Status { SharedWatch.status_at(Clock.monotonic()) }

fn note(event: Event) { SharedWatch.note(event, Clock.monotonic()) }

// Passes all output on to the terminal, and tells the watch how each redraw goes. `has_room` says
// whether the game fits in a terminal of some size.
pub data WatchedStdout { has_room: fn(Int, Int) -> Bool }

pub WatchedStdout is Stdout {
  forward write, flush

  // A redraw is finished even after a signal, since it can't stop inside an escape sequence.
  fn write_unbuffered(self, redraw: [u8], _more_ms: Int) -> Stdout.write_unbuffered {
    note(:redraw_began)
    outcome = tasks.uncanceled(forever, () => @send(redraw))
    note(:redraw_ended)
    outcome
  }
}

fn WatchedStdout.send(self, redraw: [u8]) -> Stdout.write_unbuffered {
  var sent = 0, taken_at = Clock.monotonic()
  loop {
    // This is worked out first, so that time for which the program is stopped isn't counted.
    idle_time = Clock.monotonic() + retry_time - taken_at
    match tasks.limit_waits(retry_time, () => Stdout.write_unbuffered(redraw[sent..], 0)) {
      :torn(count) => {
        sent += count
        taken_at = Clock.monotonic()
      }
      :timed_out => note(:took_nothing_for(idle_time))
      outcome => return outcome
    }

    if Terminal.size(:output) is :ok(columns, rows) and not @has_room(columns, rows) {
      note(:was_too_small)
    }
  }
}
