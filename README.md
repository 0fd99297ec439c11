# Hand Out the Window

This is a game for the terminal. You're a bored passenger on a long way home, and your hand is a
plane. You tilt it in the car's slipstream to skim the fences, barns and trees, while somebody else
decides how fast you go. A trip takes two to four minutes.

## Your first trip
You need Stet, and a UTF-8 terminal of at least 80 by 24. The game looks best with 256 colors. Build
it in this folder, and start it on road 1:

    stet build
    tmp/main --seed 1

You see the view from the car's side window, with your arm on the left and a card that gives the
rules. Press Space to set off. The scenery slides past, and the gauges under the window read
"Tilt 6°" and "Lift 108%", which is about enough to hold you level.

If you press nothing more, your hand skims a silo, and five seconds in, the top line reads
"Score 100" and "Last: +100". At 43 seconds a VILLAGE sign is in view, with this advice under it:

    Village: Steady will do 50 km/h, where 18° gives 100% lift. Climb early.

If you ignore it, your hand drags through the houses. After 165 seconds the car stops at home, and a
card says "You scored 885 of 7,500 on road 1." Press R to do better, or Q to quit.

## How to play
| Key | What it does |
|-|-|
| ↑ or W, ↓ or S | Tilts the hand by 3° |
| Space | Flattens it, or sets off |
| P | Pauses, or drives on |
| Enter, R | At home, starts a new road, or the same one again |
| D | On the title and at home, changes the next driver |
| Q | Quits |
| Ctrl-Z | Gives you your shell back. After `fg`, a trip waits in a pause |

Lift is tilt times the square of the airspeed, so slow air needs much more tilt. Past 27° the hand
stalls, and falls until you flatten it. Read the advice that comes with each sign, and watch the
wake behind each truck, where a blast (≈) throws you up and a lull (·) drops you.

Each object scores once, when you've passed it, by the fewest rows that you left clear above it:

| Rows clear | 0 | 1 | 2 | 3 | More, or a touch |
|-|-|-|-|-|-|
| Points | 100 | 50 | 25 | 10 | 0 |

The top line keeps the last object's result, such as "Last: +50", "Last: far" or "Last: bump", until
the next is scored. A new trip starts with none. If you skim three objects in a row, with no row
clear, the advice line cheers for two seconds: "3 skims in a row!" Each further skim brings another
cheer, until any other result ends the run. A run earns no points of its own.

`--seed` picks a road that's the same every time, and without it you get a new one. Steady drives
unless you press D or pass `--driver` with dawdler, leadfoot or relay. Dawdler is slower, and
Leadfoot is faster and changes speed twice as quickly. In Relay the three take turns from the
slowest to the fastest, changing after each of the first two villages. Each choice has its own best
score until you quit. NOTES.md has the speeds, and the finer rules.

## Freezes, slow links and tmux
A terminal that's too small or frozen pauses the trip. It counts as frozen once it stops taking
output, so the car drives on until the buffers fill. That takes about a second locally, and may take
longer over a network.

A terminal that keeps taking output counts as seen. A detached tmux is such a terminal, also after a
dropped connection, so the car drives on in it. **Press P before you leave.**

At 80 by 24, full speed takes a link of roughly 200 KB a second, and a larger terminal needs more.
A slower link slows the trip without changing its rules: at 80 by 24 and 64 KB a second, road 5
takes about 220 seconds in place of 165. A steady 64 KB a second or more never pauses the trip, in
a terminal of any size. Under 64 KB a second, a link may count as frozen.

## What's proved
`stet prove` proves these rules of the game's state, for every call that doesn't panic.
- Your lift is your tilt times the airspeed squared, and nothing else pushes your hand. Your wrist
  stays between the horizon and 12 rows up. You stall exactly when you tilt past 27°, and then have
  no lift until you flatten your hand.
- The driver changes speed only for a sign or a truck that's in the first 80 columns, and heads for
  the speeds in NOTES.md. The wheel changes hands only in Relay, at the signs that NOTES.md gives.
- Each object scores once, by the smallest gap that you left above it and the table above. The last
  result and a cheer's number are true, and a trip counts only toward its own choice's best score.
- A stall's advice comes before a cheer. Apart from that, a cheer gives way only while a sign is in
  the window.
- A trip moves only while it's running, by one step for each beat of the timer. It pauses as soon
  as the game notices Ctrl-Z, or a terminal that's frozen or too small. While that lasts, no key
  changes the game, though you can still quit.

That the airspeed is from 0 to 200 km/h, and that no number overflows, is checked as the game runs.

## What's only tested
`stet test --scripts` checks the rest on chosen and generated cases.
- Nothing is proved of what's painted, or of which key does what. Tests press the keys and read the
  screen, and one keeps the score of five whole trips from the screen alone. So it's only tested
  that a gap is the rows that you'd count, and that a cheer starts as its skim is scored.
- Tests drive all 48 layouts of signs and trucks with every choice of driver. They check that each
  sign's advice gets its second and comes true, and that the car gets home past the last object.
- Tests check that the game notices Ctrl-Z, a shrink or a freeze, that it keeps to 25 steps a second
  on a fast link, and that a slow link doesn't pause it. They also cover the options, the exit codes
  and putting the terminal back.
- Six recorded trips check that the same keys give the same flight and score as ever.

## The code
The program is in src/.
- `hand`, `driver`, `car`, `road`, `score`, `trip` and `app` have the rules. `Trip.message` decides
  what the advice line is about.
- `route` and `scenery` make the world.
- `scene`, `dashboard` and `cards` paint on a `picture`. `view` puts them together and has the keys,
  and `main` reads the options and takes over the terminal.
- `watch` follows each redraw to the terminal, and notices if that's busy, stops taking output or
  gets too small meanwhile. `Watch.note` has how a freeze begins and ends.

A module's tests are beside it. `advice`, `cheer`, `onlooker` and `palette` test the screen as a
whole, and `main`, `ending`, `interruption`, `slow_link` and `stopped_link` run the whole program on
a fake terminal. The tests share five helpers:
- `player` starts a trip, presses keys and reads the screen, and `pilot` flies for the player.
- `layouts` finds a road of each layout.
- `link` is a terminal of any speed, which can also stop, and `output` reads what was sent to one.

The scripts in test/ run the built program on real terminals, through `far_end`. slow/links.stet
plays whole trips in that way. It takes about nine minutes, so it's only run by hand.
