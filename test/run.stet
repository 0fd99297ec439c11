// Types into the built program, PROGRAM, on a terminal of its own, and checks what it draws.
//
// Keep this to the help, a key or two, Ctrl-Z and quitting. Test whole screens with a ui.Session.
import exec
import settings
import ./far_end { FarEnd }

fn fly_and_quit() {
  var player = FarEnd(settings.program("PROGRAM") else panic("PROGRAM isn't set"))
  player.set_off()
  player.press("w")
  player.wait_for("Tilt 9°")

  // With that much tilt the hand climbs far above the first objects, if the clock is running.
  player.wait_for(" far ", 30s)
  player.press("wwwwwww")
  player.wait_for("STALLED")
  player.quit()
}

// Only a real shell can show that the program was stopped, and that `fg` brings it back.
fn stop_and_come_back() {
  var player = FarEnd(exec.any_program("sh", ["-i"]))
  player.press("PS1=ready$((6 * 7)); \"$PROGRAM\" --seed 1\r")
  player.set_off()
  player.wait_for("Last: ", 30s)

  player.press("\x1a")
  player.wait_for("ready42")
  if player.shows("Score") or not player.shows("--seed 1") {
    panic("the shell isn't on its usual screen")
  }

  player.press("fg; exit\r")
  player.wait_for("PAUSED")
  player.quit()
}

// `--help` ends the process from inside main, which would end a test in src/ too.
fn ask_for_help() {
  var player = FarEnd(exec.any_program("sh", ["-c", "exec \"$PROGRAM\" --help"]))
  for words in ["--seed N", "--driver NAME", "dawdler", "steady", "leadfoot", "relay"] {
    player.wait_for(words)
  }

  player.wait_for_clean_end()
}

fn main() {
  ask_for_help()
  fly_and_quit()
  stop_and_come_back()
}
