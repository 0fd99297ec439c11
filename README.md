# Hand Out the Window

It's a long way home, and your hand is a plane. Tilt it in the car's slipstream to skim the fences,
barns and trees, while somebody else decides how fast you go. A trip takes under three minutes.

    stet build
    tmp/main              # a new road
    tmp/main --seed 5     # road 5, which is the same every time

It needs a UTF-8 terminal of at least 80 by 24, and looks best with 256 colors.

| Key | What it does |
|-|-|
| ↑ or W, ↓ or S | Tilts the hand by 3° |
| Space | Flattens it, or sets off |
| P | Pauses, or drives on |
| Enter, R | At home, starts a new road, or the same one again |
| Q | Quits |

Lift is tilt times the square of the airspeed, so 6° holds you level on the open road, and a village
takes 18°. Past 27° the hand stalls, and falls until you flatten it. Watch the signs, and the wake
behind each truck: a blast (≈) throws you up, and a lull (·) drops you.

Each object scores once, when you've passed it, by the fewest rows that you left clear above it:

| Rows clear | 0 | 1 | 2 | 3 | More, or a touch |
|-|-|-|-|-|-|
| Points | 100 | 50 | 25 | 10 | 0 |

## What's proved
- Lift is tilt times airspeed squared, or nothing in a stall. Each tick flies the hand on the current
  airspeed, two hands with the same motion and lift move alike, and keys don't move the hand up or
  down by themselves.
- The hand stalls exactly when it's tilted past 27°, and recovers exactly when it's brought to flat
  or below. Once a stalled hand has stopped rising, it falls until it reaches the horizon.
- The wrist stays between the horizon and the top of its range, 12 rows up.
- The car's speed changes only while a sign or a truck is placed within the window's first 80
  columns. That they're really painted there, and for a second beforehand, is only tested.
- Each object keeps the smallest gap under any part of the hand while the hand is over it. That's
  fixed when the hand leaves, and never changes again. Closer is never worth less, short of a touch.
- The trip stands still on the title, in a pause, and when it's told that the road isn't visible.

## What's only tested
- The gaps are the rows that you'd count on the screen, and the score is the sum of their points.
- The driver obeys each sign, overtakes each truck and gets home with every object scored.
- The airspeed is the car's speed except in a wake. That it's in range is checked at run time.
- A simple pilot scores well on generated roads, and holding one tilt doesn't.
- The keys, the gauges and cards, pausing in a small terminal, and putting the terminal back.

## The code
In src/, `hand`, `car`, `road`, `score`, `trip` and `app` have the rules, and `route` and `scenery`
make the world. `scene`, `dashboard` and `cards` paint on a `picture`, and `view` has the keys.
