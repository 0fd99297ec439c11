// Plays in huge terminals at 64 KB a second, where a redraw takes up to a second to send.
import exec
import tasks
import ./far_end { FarEnd, slow }

fn steer_and_freeze() {
  var player = FarEnd(far_end.road_5(), 1_000, 300)
  player.set_off()
  player.drive_for(3s)
  player.press("w")
  player.wait_for("Tilt 9°", 10s, slow)
  player.drive_for(3s)

  _ = tasks.sleep(2s)
  player.wait_for("PAUSED", 10s, slow)
  player.quit()
}

fn stop_and_come_back() {
  var player = FarEnd(exec.any_program("sh", ["-i"]), 400, 110)
  player.press("PS1=ready$((6 * 7)); {far_end.in_color} \"$PROGRAM\" --seed 5\r")
  player.set_off()
  player.drive_for(3s)

  player.press("\x1a")
  player.wait_for("ready42", 10s, slow)
  if player.shows("Score") { panic("the shell isn't on its usual screen") }

  player.press("fg; exit\r")
  for text in ["PAUSED", "Tilt 6°", "Score 0 "] { player.wait_for(text, 10s, slow) }
  player.quit()
}

fn main() {
  steer_and_freeze()
  stop_and_come_back()
}
