// What can be told apart on a terminal that has only the nearest of 16 colors for each of ours.
import extra/tui { Color, Frame, Run, Style }
import ./pilot { fly_one_tick }
import ./player { Player }

// Returns the escape sequence that the terminal gets for this color.
fn among_16(color: Color) -> Text {
  tui.format_runs([Run { text: "x", style: Style { color } }], :ansi16)
}

fn stands_out(run: Run) -> Bool { among_16(run.style.color) != among_16(run.style.background) }

test "a wake can be seen against the sky" {
  var player = Player(:driving)
  player.drive_to_place(player.game.trip.road.trucks[0].place - 120)
  marks = player.frame()
    .runs()[1..16]
    .flat_map(runs => runs.filter(run => run.text.contains("≈") or run.text.contains("·")))

  expect marks.size > 20 and marks.all(stands_out)
}

fn is_pixels(char: Char) -> Bool { char is '█' | '▀' | '▄' }

fn expect_all_writing_stands_out(frame: Frame) {
  for runs in frame.runs() {
    for run in runs {
      if run.text.chars.any(char => char != ' ' and not is_pixels(char)) { expect stands_out(run) }
    }
  }
}

// The top of the hand or of an object has to differ from the sky, the hill or the cloud above it.
// Those are blanks with no ink of their own, which a label's aren't.
fn expect_all_outlines_stand_out(frame: Frame) {
  var above = Map<Int, Color>()
  for runs in frame.runs()[1..16] {
    var column = 0
    for run in runs {
      for char in run.text.chars {
        if char == '▄' { expect stands_out(run) }
        if char == ' ' and run.style.color == run.style.background {
          above[column] = run.style.background
        } else if above.swap_remove(column) is some(backdrop) and is_pixels(char) {
          expect among_16(run.style.color) != among_16(backdrop)
        }

        column += 1
      }
    }
  }
}

test "everything that's written or flown over can be seen, from the title to the results" {
  set_time_limit(120s)
  var player = Player(:title, seed: each(1, 2))
  expect_all_writing_stands_out(player.frame())
  _ = player.press(" wwwwwwwwp")
  expect_all_writing_stands_out(player.frame())
  _ = player.press("p ")

  while player.game.phase is :driving {
    if player.game.trip.car.ticks % 15 == 0 {
      frame = player.frame()
      expect_all_writing_stands_out(frame)
      expect_all_outlines_stand_out(frame)
    }

    misjudged_rows = [0, -2, 6][player.game.trip.car.ticks / 300 % 3]
    fly_one_tick(edit player, misjudged_rows)
  }

  expect_all_writing_stands_out(player.frame())
}
