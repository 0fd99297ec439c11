// Does as the screen says, in whatever state the game is in, and expects what the screen promised.
import ./app { App, Phase }
import ./player { Player, advice_line }

// Keys that leave the hand level, diving, about to stall, just stalled, fully back, and stalled but
// nearly flat again.
const wrist_keys: List<Text> = [
  "", "sssss", "wwwwwww", "wwwwwwww", "wwwwwwwwww", "wwwwwwwwsssssssss",
]

table bytes_for(word: Str) -> Str? {
  "Space" => " "
  "Enter" => "\r"
  "D"     => "d"
  "P"     => "p"
  "Q"     => "q"
  "R"     => "r"
  "↑/W"   => "w"
  "↓/S"   => "s"
  else    => none
}

// The keys that the text names, in its order.
fn keys_in(text: Str) -> Text {
  text.words().filter_map(word => bytes_for(word.trim_chars(ascii_set(",.")))).join("")
}

test "a stall is announced until home, and pressing the keys that are named ends it" {
  var player = Player(each(Phase.all), keys: each(wrist_keys))
  advice = advice_line(player.screen())
  is_in_trouble = player.game.trip.hand.is_stalled and player.game.phase is not :arrived
  expect advice.contains("STALLED") == is_in_trouble

  after = player.press(keys_in(advice))
  expect if is_in_trouble { after.contains("Tilt 0°") } else { keys_in(advice) == "" }
  expect not after.contains("STALLED")
}

// On the title and in a pause, the bottom line gives the keys for the flight that's to come.
test "while driving and at home, each key on the bottom line does what it says" {
  var start = Player(each(Phase.driving, :arrived), keys: each(wrist_keys))
  before = copy start.game
  for entry in start.screen().lines()[23].trim().split_text("   ") {
    (key, some(promise)) = entry.cut(' ') else panic("{entry} says nothing")
    var player = Player(:title)
    player.game = before
    _ = player.frame()
    _ = player.press(keys_in(key))
    (game, tilt) = (copy player.game, before.trip.hand.tilt)
    expect match promise {
      "tilt up" => game.trip.hand.tilt == min(tilt + 1, 12)
      "tilt down" => game.trip.hand.tilt == max(tilt - 1, -3)
      "flatten" => game.trip.hand.tilt == 0
      "pause" => game.phase is :paused
      "new road" => game.phase is :driving and game.trip == App.new(game.seed, :steady).trip
      "same road" => game.phase is :driving and game.trip == App.new(before.seed, :steady).trip
      "driver" => game.next_choice is :leadfoot and game.trip == before.trip
      "quit" => player.session.has_quit()
      else => false
    }
  }
}
