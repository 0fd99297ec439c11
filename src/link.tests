// A terminal on a link of any speed, for the tests. It has a buffer, as a real one does, and takes
// output from that only while a test is in `read_for`. At any other time it has stopped.
import sim
import system { FakeEnv }
import tasks
import unix { FakeTerminal }
import ./app { App }
import ./main as program

// A file whose tests call `play_on_link` has to provide these too.
with Env = FakeEnv.new(), Link = Buffer.new(), Terminal = FakeTerminal.new()

// The link is read every 10 ms, so 640 bytes each time is 64 KB a second.
const read_interval = 10ms
pub const slow = 640
pub const fast = 1_000_000

// This is about what a pseudo-terminal holds on Linux.
const capacity = 15_360

// How soon a read or a write that's waiting sees that it can go on.
const poll_interval = 5ms

pub type Buffer {
  unread: List<u8> = [],
  delivered: List<u8> = [],
  keys: List<u8> = [],
  is_clogged: Bool = false,
}

pub fn Buffer.new() -> Buffer { Buffer {} }

fn Buffer.add(edit self, data: [u8]) { @unread.extend(data) }

fn Buffer.room(self) -> Size {
  if @is_clogged { 0 } else { max(capacity - @unread.size, 0) }
}

fn Buffer.output(self) -> Text { @delivered.utf8_lossy() }
fn Buffer.written(self) -> Text { concat([@delivered, @unread]).utf8_lossy() }

// Leaves no room in the buffer until it's next read, so that a stop holds up the very next write.
fn Buffer.clog(edit self) { @is_clogged = true }

fn Buffer.deliver(edit self, max_bytes: Size) {
  @is_clogged = false
  count = min(max_bytes, @unread.size)
  @delivered.extend(@unread[..count])
  @unread.remove_range(0, count)
}

fn Buffer.press(edit self, keys: Str) { @keys.extend(keys) }

fn Buffer.take_keys(edit self, max_bytes: Int) -> List<u8> {
  rest = @keys.split_off(min(max_bytes, @keys.size))
  replace(edit @keys, rest)
}

// `output` is all that has reached the player, and `written` has what's in the buffer too.
pub shared port Link = Buffer { add, room, output, written, clog, deliver, press, take_keys }

pub fn read_for(time: Duration, bytes_per_read: Size) {
  start = Clock.monotonic()
  for count in 1..=time.ms() / read_interval.ms() {
    Link.deliver(bytes_per_read)
    _ = tasks.sleep(start + read_interval * count - Clock.monotonic())
  }
}

pub fn stop_for(time: Duration) { _ = tasks.sleep(time) }

// Reads road 5's title in full, sets off, runs `script` at the far end of the link, and quits.
// Unless the link `is_steady`, the simulation may end any wait a little late.
pub fn play_on_link(size: (Int, Int), is_steady: Bool = true, script: concurrent fn()) -> App {
  run_as_written()
  if is_steady { sim.set_max_delay(0ms) }
  (Terminal.columns, Terminal.rows) = size
  Env.vars["TERM"] = "xterm-256color"  // Colors are most of a redraw's bytes.
  var game = App.new(5, :steady)
  with Stdin, Stdout = NearEnd {} {
    ending = tasks.cancel_when(
      () => program.run_on_screen(edit game),
      () => {
        read_for(1s, fast)
        Link.press(" ")
        script()
        Link.press("q")
        read_for(1s, fast)
      },
    )

    expect ending is :quit
  }

  game
}

// Nothing moves in a pause, so its card is sent just once.
pub fn pause_count() -> Int { Link.output().count("PAUSED") }

// A redraw's size goes by the terminal's width. At 64 KB a second, it takes from 0.02 s to a
// second.
pub type Columns = Int where 80 <= it <= 1_000

// Of a second.
pub type Hundredths = Int where 1 <= it <= 150

// The program's end of the link.
pub data NearEnd {}

pub NearEnd is Stdin {
  forward read_into, open_file, stat_file

  fn read(self, max_bytes: Int) -> Stdin.read {
    loop {
      keys = Link.take_keys(max_bytes)
      if not keys.is_empty() { return :ok(keys) }
      match tasks.sleep(poll_interval) {
        :woke => {}
        :timed_out => return :timed_out
        :canceled | :malformed => return :canceled
      }
    }
  }
}

pub NearEnd is Stdout {
  fn write(self, data: [u8]) { Link.add(data) }
  fn flush(self) -> Stdout.flush { :done }

  fn write_unbuffered(self, data: [u8], more_ms: Int) -> Stdout.write_unbuffered {
    var sent = 0
    ended = send(data, edit sent)
    if sent == 0 and ended is :timed_out { return :timed_out }
    if sent == 0 and ended is :canceled { return :canceled }
    if sent < data.size and more_ms > 0 {
      _ = tasks.uncanceled(Duration.from_ms(more_ms), () => send(data, edit sent))
    }

    if sent == data.size { :done } else { :torn(sent) }
  }
}

// As on Linux, a write takes whatever room there is, but one that has to wait isn't woken until the
// buffer is empty.
fn send(data: [u8], edit sent: Int) -> tasks.WaitEnd {
  loop {
    count = min(Link.room(), data.size - sent)
    Link.add(data[sent..sent + count])
    sent += count
    if sent == data.size { return :woke }
    while Link.room() < capacity {
      ended = tasks.sleep(poll_interval)
      if ended is not :woke { return ended }
    }
  }
}
