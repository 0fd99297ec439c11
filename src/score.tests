import ./hand { Tilt }

test points {
  -5 => 0
  -1 => 0
  0  => 100
  1  => 50
  2  => 25
  3  => 10
  4  => 0
}

// A hand that has sunk from row 6 until its wrist is in this row.
fn hand_in_row(row: Int, tilt: Tilt = 0) -> Hand {
  var flier = Hand.new(90)
  while flier.underside(0) > 2 * row { flier = flier.flown(0) }
  flier.set_tilt(tilt)
  flier
}

// The hand is over this barn, which is 4 rows tall, from 17 to 38 columns into the trip.
const barn = Object { place: 40, kind: :barn }

test "the count runs from the outline to the lowest part of the hand that's over it" {
  expect rows_clear(barn, hand_in_row(5), each(16, 39)) is none
  expect rows_clear(barn, hand_in_row(5), each(17, 38)) == 2
  expect rows_clear(barn, hand_in_row(5), 25) == 1
  expect rows_clear(barn, hand_in_row(5, tilt: 9), 17) == 5
  expect rows_clear(barn, hand_in_row(5, tilt: -3), 25) == 0
}

test "one close moment sets the score, which comes only once the object is passed" {
  (closest_row, total) = each((6, 25), (5, 50), (4, 100), (3, 0))
  var card = Scorecard.new([barn])
  for traveled in 0..100 {
    card.observe(hand_in_row(if traveled == 27 { closest_row } else { 6 }), traveled)
    expect card.total() == if traveled < 39 { 0 } else { total }
  }
}

test "a second pass changes nothing" {
  var card = Scorecard.new([barn])
  for row in [5, 4, 0] {
    for traveled in 0..100 { card.observe(hand_in_row(row), traveled) }
    expect card.total() == 50
  }
}

test "two objects that are under the hand together are scored apart" {
  var card = Scorecard.new([barn, Object { place: 55, kind: :fence }])
  for traveled in 0..100 { card.observe(hand_in_row(4), traveled) }
  expect card.targets.map(target => target.mark) == [Mark.scored(0), :scored(3)]
  expect card.total() == 110 and card.best_possible() == 200
}

fn run_of(marks: [Mark]) -> Int {
  Scorecard { targets: marks.map(mark => Target { object: barn, mark }) }.run_length()
}

const skim = Mark.scored(0)

test "a run is the skims since any other result" {
  expect run_of([]) == 0 and run_of([:ahead]) == 0
  expect run_of([skim, skim, skim, :ahead]) == 3

  other = Mark.scored(each(-1, 1, 3, 4))
  expect run_of([skim, skim, other, :ahead]) == 0
  expect run_of([skim, skim, other, skim]) == 1
}

test "an object that's still being passed neither adds to a run nor ends it" {
  expect run_of([skim, skim, :passing(each(-1, 0, 1))]) == 2
}
