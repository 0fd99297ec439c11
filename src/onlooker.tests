// Keeps the score of a whole trip from the screen alone, as someone looking over the player's
// shoulder would, and checks the game's own score against that.
import extra/tui { Color, Frame }
import ./driver { Choice }
import ./pilot
import ./player { Player, advice_line, number_after, tally }

// Rows of an 80 by 24 screen. The sky ends at the horizon, and fingers can dip one row below it.
const top_row = 1
const horizon_row = 16

const wrist = 14
const fingertip = 23

// The skyline is learned here, before the hand or a label can hide any of it.
const lookout = 40

const skin = Color.numbered(216)

// The colors of a cell's two pixels, with none where there's only the backdrop or a letter.
data Pixels { top: Color?, bottom: Color? }

// Returns the cells of the sky and the row below it, as far right as the lookout.
fn read_pixels(frame: Frame) -> List<List<Pixels>> {
  frame.runs()[..horizon_row + 1].map(runs => {
    var cells = List<Pixels>()
    for run in runs {
      if cells.size > lookout { break }
      ink = run.style.color
      for char in run.text.chars {
        cells.push(match char {
          '█' => Pixels { top: ink, bottom: ink }
          '▀' => Pixels { top: ink, bottom: none }
          '▄' => Pixels { top: none, bottom: ink }
          else => Pixels { top: none, bottom: none }
        })

        if char == '▀' and run.style.background == skin { cells[cells.size - 1].bottom = skin }
      }
    }

    cells
  })
}

// One column of the skyline: the screen's row for its top, and which object it's part of. `cells`
// is how it looked, from the top of the screen down.
data Slice { row: Int, object: Int, cells: List<Pixels> }

// `skyline` is by the column of the road, and `fewest` by the number of the object.
data Onlooker {
  skyline: Map<Int, Slice> = Map(),
  fewest: Map<Int, Int> = Map(),
  object_count: Int = 0,
}

// An object is a run of columns that have something in them.
fn Onlooker.learn_skyline(edit self, pixels: List<List<Pixels>>, traveled: Int) {
  place = traveled + lookout
  if @skyline.has(place) { return }
  cells = pixels[..horizon_row].map(line => line[lookout])
  row = cells.find_where(cell => cell.top is not none or cell.bottom is not none) else return
  if not @skyline.has(place - 1) { @object_count += 1 }
  @skyline[place] = Slice { row, object: @object_count, cells }
}

// Counts the blank rows between the hand and the skyline in each of the hand's columns.
fn Onlooker.count_rows(edit self, pixels: List<List<Pixels>>, traveled: Int) {
  for column in wrist..=fingertip {
    slice = copy @skyline.get(traveled + column) else continue

    // A cow's nose is the same color as the hand, but it was there before.
    var lowest_seen: Int? = none
    for row in top_row..=horizon_row {
      cell = pixels[row][column]
      if (cell.top == skin or cell.bottom == skin) and slice.cells.get(row) != cell {
        lowest_seen = row
      }
    }

    // The fingers can be behind the top of the window, or behind the label for a bump.
    lowest = lowest_seen else continue
    clear = slice.row - lowest - 1
    @fewest[slice.object] = min(clear, @fewest.get(slice.object) else clear)

    // What's drawn below the hand is still the skyline that was learned.
    if clear > 0 { expect pixels[slice.row][column] == slice.cells[slice.row] }
  }
}

// Returns the fewest rows clear above the object whose last column has just left the wrist.
fn Onlooker.just_passed(self, traveled: Int) -> Int? {
  if @skyline.has(traveled + wrist) { return none }
  last = try @skyline.get(traveled + wrist - 1)
  @fewest.get(last.object) else panic("the hand was never seen over it")
}

table label_for(rows_clear: Int) -> Str {
  0      => " +100! "
  1      => " +50 "
  2      => " +25 "
  3      => " +10 "
  4..=20 => " far "
  else   => " bump "
}

// However long ago the last object was passed, its result can still be read.
fn expect_last_result(screen: Str, passed: [Int]) {
  shown = screen.lines()[0].cut_text(" Last: ").1.map(rest => copy rest.cut(' ').0)
  expect shown == passed.last().map(rows => label_for(rows).trim().replace("!", ""))
}

// A cheer is up for 50 ticks from the third skim of a run on, though a sign's advice may cover it.
fn expect_true_cheer(screen: Str, passed: [Int], ticks_since_last: Int) {
  run = passed.size - 1 - (passed.find_last_where(rows => rows != 0) else -1)
  line = advice_line(screen)
  if run >= 3 and ticks_since_last < 50 {
    expect line == "{run} skims in a row!" or line.contains(" will do ") or line.starts_with("Home")
  } else {
    expect not line.contains("in a row")
  }
}

// Flies a whole trip by the keys and the timer. Returns the fewest rows clear above each object.
fn watch_trip(edit player: Player, misjudged_rows: [Int]) -> List<Int> {
  var onlooker = Onlooker {}, passed = List<Int>(), score = 0, was_traveled = 0
  var ticks_since_last = 0
  while player.game.phase is :driving {
    misjudged = misjudged_rows[player.game.trip.car.ticks / 150 % misjudged_rows.size]
    if pilot.next_move(player.game.trip, misjudged) is some(move) {
      expect_last_result(player.press(if move is :tilt_up { "w" } else { "s" }), passed)
      onlooker.count_rows(read_pixels(player.frame()), was_traveled)
    }

    player.session.advance(40ms)
    frame = player.frame()
    if player.game.phase is :arrived { break }

    // How far the scenery has scrolled is the one thing that's taken from the game.
    traveled = player.game.trip.car.traveled()
    pixels = read_pixels(frame)
    onlooker.learn_skyline(pixels, traveled)
    onlooker.count_rows(pixels, traveled)

    screen = frame.text()
    if traveled > was_traveled and onlooker.just_passed(traveled) is some(rows) {
      passed.push(rows)
      ticks_since_last = 0
      score += [100, 50, 25, 10].get(rows) else 0
      expect screen.lines().any(line => first_columns(line, wrist + 1).contains(label_for(rows)))
    }

    expect number_after(screen, "Score") == score
    expect_last_result(screen, passed)
    expect_true_cheer(screen, passed, ticks_since_last)
    ticks_since_last += 1
    was_traveled = traveled
  }

  expect passed.size == onlooker.object_count
  passed
}

fn first_columns(line: Str, count: Int) -> Text {
  line.pad_end(count).char_list().first_items(count).map(char => "{char}").join("")
}

test "the score and the results are what an onlooker would count, all the way home" {
  set_time_limit(120s)

  // On road 34, the closest pass over one object is on a screen that a key draws.
  (seed, choice) = each((1, Choice.steady), (2, :steady), (3, :steady), (34, :steady), (6, :relay))
  var player = Player(:driving, seed: seed, choice: choice)
  passed = watch_trip(edit player, [0, 1, -2, 3, 0, 6, 2])

  // The pilot's mistakes have to bring about every kind of outcome.
  expect [-1, 0, 1, 2, 3, 4].all(rows => passed.has(rows))
  expect passed.split_where(rows => rows != 0).any(run => run.size >= 3)

  results = player.screen()
  expect_last_result(results, passed)
  score = passed.sum(rows => [100, 50, 25, 10].get(rows) else 0)
  expect results.contains(
    "You scored {score.with_commas()} of {(100 * passed.size).with_commas()} on road {seed}."
  )
  expect results.contains("Your best with {choice.title} is {score.with_commas()}.")
  expect tally(results, "Skimmed, with no row clear") == passed.count(rows => rows == 0)
  expect tally(results, "Close, with 1 to 3 rows clear") == passed.count(rows => 1 <= rows <= 3)
  expect tally(results, "Too far above") == passed.count(rows => rows >= 4)
  expect tally(results, "Bumped") == passed.count(rows => rows < 0)
}
