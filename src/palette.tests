// What can be told apart on a terminal that has only the nearest of 16 colors for each of ours.
import extra/tui { Color, Run, Style }
import ./player { Player }

// Returns the escape sequence that the terminal gets for this color.
fn among_16(color: Color) -> Text {
  tui.format_runs([Run { text: "x", style: Style { color } }], :ansi16)
}

fn stands_out(run: Run) -> Bool { among_16(run.style.color) != among_16(run.style.background) }

test "a wake can be seen against the sky" {
  var player = Player()
  _ = player.press(" ")
  player.drive_until(player.game.trip.road.trucks[0].place - 120)
  marks = player.frame()
    .runs()[1..16]
    .flat_map(runs => runs.filter(run => run.text.contains("≈") or run.text.contains("·")))

  expect marks.size > 20 and marks.all(stands_out)
}
