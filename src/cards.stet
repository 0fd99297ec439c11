// Paints the cards that lie over the scene before a trip, in a pause and at home.
import ./app { App }
import ./picture { Color, Picture }
import ./score { Scorecard }

const paper: Color = 230
const ink: Color = 236
const heading: Color = 160
const card_width = 52

pub fn paint(edit scene: Picture, game: App) {
  match game.phase {
    :title => paint_card(edit scene, "HAND OUT THE WINDOW", instructions(game))
    :driving => {}
    :paused => paint_card(edit scene, "PAUSED", ["Press P to drive on."])
    :arrived => paint_card(edit scene, "HOME!  {rank(game.trip.card)}", results(game))
  }
}

fn instructions(game: App) -> List<Text> {
  [
    "It's a long way home, and your hand is a plane.",
    "Tilt it to skim the skyline without touching.",
    "",
    "Rows left clear     0     1     2     3",
    "Points            100    50    25    10",
    "",
    "Slow air needs more tilt, so watch the signs.",
    "Past 27° you stall, until you flatten your hand.",
    "",
    next_driver(game),
    "Press Space to wind the window down.",
  ]
}

fn next_driver(game: App) -> Text { "Next driver: {game.next_choice.title} (D changes it)" }

// With any more lines, the card would cover the sign for home.
fn results(game: App) -> List<Text> {
  card = game.trip.card
  choice = game.trip.car.choice
  scored = "You scored {card.total().with_commas()} of {card.best_possible().with_commas()}"
  road = "on road {game.seed}."

  // --seed takes numbers that are too long to share a line.
  is_one_line = scored.size + 1 + road.size <= card_width - 4
  [
    if is_one_line { "{scored} {road}" } else { scored },
    if is_one_line { "" } else { road },
    tally("Skimmed, with no row clear", card, rows => rows == 0),
    tally("Close, with 1 to 3 rows clear", card, rows => 1 <= rows <= 3),
    tally("Too far above", card, rows => rows > 3),
    tally("Bumped", card, rows => rows < 0),
    "",
    "Your best with {choice.title} is {game.best_score(choice).with_commas()}.",
    next_driver(game),
    "Press Enter for a new road, or R for this one.",
  ]
}

fn tally(title: Str, card: Scorecard, is_counted: fn(Int) -> Bool) -> Text {
  count = card.targets.count(target => target.mark is :scored(rows) and is_counted(rows))
  title.pad_end(32) + "{count}".pad_start(3)
}

fn rank(card: Scorecard) -> Str { rank_for_percent(100 * card.total() / card.best_possible()) }

table rank_for_percent(percent: Int) -> Str {
  0..=19  => "You flew like a wet sock."
  20..=39 => "You flew like a hen."
  40..=59 => "You flew like a paper plane."
  60..=74 => "You flew like a crop duster."
  else    => "You flew like a swallow."
}

// The card sits to the right of the hand.
fn paint_card(edit scene: Picture, title: Str, lines: [Text]) {
  left = max(26, (scene.columns - card_width) / 2)
  for row in 1..lines.size + 5 { scene.fill(left, row, card_width, paper) }
  scene.write(left + 2, 2, title, heading)
  for down, line in lines { scene.write(left + 2, 4 + down, line, ink) }
}
