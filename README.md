# Hand Out the Window

It's a long way home, and your hand is a plane. Tilt it in the car's slipstream to skim the fences,
barns and trees, while somebody else decides how fast you go. A trip takes two to four minutes.

    stet build
    tmp/main                  # a new road
    tmp/main --seed 5         # road 5, which is the same every time
    tmp/main --driver relay   # or dawdler, steady or leadfoot

It needs a UTF-8 terminal of at least 80 by 24, and looks best with 256 colors.

| Key | What it does |
|-|-|
| ↑ or W, ↓ or S | Tilts the hand by 3° |
| Space | Flattens it, or sets off |
| P | Pauses, or drives on |
| Enter, R | At home, starts a new road, or the same one again |
| D | On the title and at home, changes the next driver |
| Q | Quits |
| Ctrl-Z | Gives you your shell back. After `fg`, a trip waits in a pause |

Steady drives unless you choose someone else. Dawdler is slower, and Leadfoot is faster and changes
speed twice as quickly. In Relay they take turns from the slowest to the fastest, changing after
the first two villages. Each choice has its own best score until you quit. NOTES.md has the speeds.

Lift is tilt times the square of the airspeed, so with Steady 6° holds you level on the open road,
and a village takes 18°. Past 27° the hand stalls, and falls until you flatten it. Read the advice
under each sign, and watch the wake behind each truck: a blast (≈) throws you up, and a lull (·)
drops you.

Each object scores once, when you've passed it, by the fewest rows that you left clear above it:

| Rows clear | 0 | 1 | 2 | 3 | More, or a touch |
|-|-|-|-|-|-|
| Points | 100 | 50 | 25 | 10 | 0 |

The top line keeps the last object's result, such as "Last: +50", "Last: far" or "Last: bump", until
the next is scored. A new trip starts with none.

Skim three objects in a row, with no row clear, and the line under the window cheers for two
seconds: "3 skims in a row!", then 4, and so on until any other result. A run earns no points. A
stall's advice comes before a cheer, and a sign's still gets its second before the speed changes.

A terminal that's too small or frozen pauses the trip. It counts as frozen once it stops taking
output, so the car drives on until the buffers fill. That takes about a second locally, and may take
longer over a network.

A terminal that keeps taking output counts as seen. A detached tmux is such a terminal, also after a
dropped connection, so the car drives on in it. **Press P before you leave.**

At 80 by 24, full speed takes a link of roughly 200 KB a second, and a larger terminal needs more.
A slower link slows the trip without changing its rules: at 80 by 24 and 64 KB a second, road 5
takes about 220 seconds in place of 165. A steady 64 KB a second or more never pauses the trip, in
a terminal of any size. Under 64 KB a second, a link may count as frozen.

## What's proved
The proofs are about the game's state, in calls that don't panic. Nothing is proved of what's
painted, or of which key does what. A tick is one step of the game, and there are 25 in a second.
- **Lift** is tilt times airspeed squared, or nothing in a stall. The airspeed is the car's speed,
  plus the gust at your wrist if that's in a wake.
- **The hand moves** in each tick by an amount that depends only on that lift and on how fast it was
  already rising or falling. More lift never leaves it lower after that tick. Steering only turns
  the wrist.
- **The hand stalls** exactly when it's tilted past 27°, and recovers exactly when it's brought to
  flat or below. Once a stalled hand has stopped rising, it falls until it reaches the horizon.
- **The wrist** stays between the horizon and the top of its range, 12 rows up.
- **The driver** changes speed only while a sign or a truck is within the window's first 80 columns.
  Once a sign is in the first 55, they head for their own speed for it. With no such sign, they slow
  behind a truck, overtake it, and go back to their speed for the last sign.
- **The speeds** are those in NOTES.md, and at a sign Steady's is the limit. Speed changes by 1 km/h
  in every other tick, or in every tick for Leadfoot and at a sign where a driver takes over.
- **The wheel** changes hands only in Relay, and only at a sign. Dawdler obeys the signs up to and
  including the first village's, Steady those up to the second village's, and Leadfoot the rest.
- **A trip starts** at its first driver's speed for the open road, with the tilt, up to 27°, whose
  lift is nearest to 100%.
- **Your choice of driver** changes only on the title and at home, and the next trip uses it. The
  trip behind the title is the one that will start, and one that has set off keeps its choice.
- **The best scores** start at 0. A trip that ends raises the best for its own choice to its score,
  if that's higher, and leaves the other three alone.
- **Each object** goes by the smallest gap that any part of the hand left above it, after any tick
  or key. It's scored exactly when the wrist has passed all of it, and its result never changes.
  That a gap is the rows that you'd count on the screen is only tested.
- **The score** starts at 0, and is the sum of the scored objects' points in the table above. Each
  pays once, the score never falls during a trip, and closer is never worth less, short of a touch.
- **The last result** is the rows left clear above the object that was scored last. It changes only
  in a tick that scores an object, and a new trip has none.
- **A cheer's number** is how many objects in a row were skimmed, up to the one that was scored
  last. A new trip has no run. There's no cheer for a run of fewer than three, and none at home.
- **A cheer lasts** two seconds of driving, though a stall's advice can cover it. Apart from that,
  it gives way only while a sign is in the window. That the two seconds start when the skim is
  scored, and just when a sign's advice takes the cheer's place, are only tested.
- **A running trip** goes on by exactly one tick each time the timer fires. It stands still on the
  title, in a pause and at home. It ends exactly when the car stops, and only then can a best score
  change. It also stands still while the terminal is taking a picture. Noticing that, and that the
  timer fires 25 times a second on a fast link, are only tested.
- **At Ctrl-Z, and while the terminal is frozen or under 80 by 24,** a running trip pauses at once,
  and no key changes the game, though you can still quit. Only these and your own key pause a trip.
  Noticing each of the three is only tested.

## What's checked at run time
- The airspeed is from 0 to 200 km/h, and no number overflows.

## What's only tested
- An onlooker who reads the screen after every tick and key of five whole trips gets the game's
  score, the last result, each cheer's number, the label on each object and the counts in the
  results.
- Signs and trucks are painted where the driver sees them whenever the speed changes, and with
  Steady for a second before. Each sign shows its limit, which is the speed that Steady then does.
- On all 48 layouts of signs and trucks, and with all four choices, each sign's advice is up for a
  second before the speed changes, even through a simple pilot's runs of skims. Its driver, speed
  and lift are on the top line and the gauges before the sign starts to leave the window. Its tilt
  holds you level better than any other.
- On those trips of the pilot's, a cheer gives way to a sign's advice only where that would
  otherwise get no unbroken second. A cheer is green, and a stall's advice comes before it.
- ≈ is over a blast and · over a lull, and the gauges show the air and the lift that the hand gets.
- On every layout, each driver is fast enough in the wakes to keep the airspeed in range, and gets
  home past the last object. That there are no other layouts, and that a road is the same whoever
  drives, are tested on generated seeds.
- Pressing the keys that a stall's advice names ends the stall. While driving and at home, each key
  on the bottom line does what it says.
- With Steady, three trips with fixed keys give the flight and the score that were recorded before
  there were other drivers. A trip with each other choice gives those from before there were cheers.
- With Steady, a simple pilot scores well on generated roads, and holding one tilt doesn't.
- The keys, the order of the choices, the ranks, the cards, `--seed`, `--driver`, 25 ticks a second,
  pausing when the real terminal shrinks or stops taking output, and putting the terminal back.
- At 64 KB a second and up to 1,000 columns, the trip doesn't pause, keys work and each tick gets a
  picture. If that link stops, the trip waits where it was. Road 5 with no keys ends on the same
  score as on a fast link. slow/links.stet, which the gate doesn't run, plays whole trips on real
  terminals.
- Ctrl-Z stops the program and gives a real shell back, and after `fg` the trip is paused.
- With only 16 colors, no writing, wake or outline is the color of what's behind it. How well they
  stand out isn't checked.

## The code
In src/, `hand`, `driver`, `car`, `road`, `score`, `trip` and `app` have the rules, and `route` and
`scenery` make the world. `scene`, `dashboard` and `cards` paint on a `picture`, and `view` has the
keys. `watch` notices a terminal that's still taking a redraw, has stopped taking output, or gets
too small during a redraw. The tests share a `player`, who presses keys and reads the screen, a `pilot`, who flies, `layouts`,
which finds the 48 roads, and `link`, a terminal of any speed.
