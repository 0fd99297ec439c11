// Plays in a huge terminal at 64 KB a second, where a picture takes a second to send.
import tasks
import ./far_end { FarEnd, slow }

fn main() {
  var player = FarEnd(far_end.road_5(), 1_000, 300)
  player.set_off()
  player.drive_for(3s)
  player.press("w")
  player.wait_for("Tilt 9°", 10s, slow)
  player.drive_for(3s)

  _ = tasks.sleep(2s)
  player.wait_for("PAUSED", 10s, slow)
  player.quit()
}
