# Notes

## Rules that must always hold
1. My lift comes from my tilt and the airspeed right now, except in a stall, when there's none.
   Nothing else pushes my hand, and a wake only shakes it by changing the airspeed.
2. Too much tilt stalls my hand, and it stays stalled until I flatten it. Flattening always works
   while the trip is running.
3. My hand can't fly out of the top of the window, or fall out of the bottom.
4. The driver never changes speed unless a sign or a truck is on my screen.
5. A sign's advice is true, whoever drives, and the car reaches that speed before the sign is gone.
   The advice is up for an unbroken second before the speed changes, unless I stall. If that second
   is still owed when only a second is left, a cheer gives way until it's paid or the speed changes,
   even if the cheer then starts late or is cut short.
6. Each object scores once, by the fewest rows that I left clear above it, and closer is never
   worth less unless I touch it.
7. The last result on the top line is always what the last scored object really earned, and a
   cheer's number is always the true length of the run that I'm on.
8. A trip counts only toward the best for the choice that it started with.
9. On one road and with one choice of driver, the same keys at the same moments of a trip always
   give the same flight and score, on any link.
10. The car never moves while I can't see the road, except until a freeze can be noticed. After
    Ctrl-Z, or a terminal that's too small or frozen, the trip waits until I drive on.
    - A terminal is frozen once it has taken no output for 0.4 s, even if it was slow before, or
      stops partway through a redraw. So is one that's too small at any time during a redraw.
    - A freeze lasts until 0.3 s after the terminal has taken the redraws that were waiting, the
      pause's included. A terminal that's frozen or too small takes no key but Q.
    - A terminal that keeps taking output counts as seen, whether or not anyone is looking, and
      needn't confirm anything. A steady 64 KB a second never pauses my trip, whatever the size.
      The trip waits for each redraw, so no tick goes unpainted, and a key that I press meanwhile
      works once that redraw has gone.

## The drivers
| km/h | Open road, TRUCKS sign | Village | Bends | Highway | Behind a truck | Overtaking |
|-|-|-|-|-|-|-|
| Dawdler | 70 | 45 | 55 | 85 | 55 | 85 |
| Steady | 90 | 50 | 70 | 110 | 65 | 105 |
| Leadfoot | 120 | 65 | 90 | 140 | 70 | 135 |

- A sign's number is only the limit, which is Steady's speed for it.
- Every road has three villages and three trucks. Its number gives the same scenery, signs and wakes
  whoever drives.
- All react to signs and trucks at the same places, however wide the terminal is, and stop at home,
  past the last object. They slow behind a truck, overtake it whatever the limit, and then go back
  to their own speed for the last sign.
- Speed changes by 1 km/h in every other tick. It changes in every tick for Leadfoot, and at a sign
  where a driver takes over. Leadfoot taking over is no faster than that.
- In Relay, the next driver takes over on reacting to the sign that follows the village. The car
  doesn't stop, and the hand and the score carry on.
- A trip starts at its first driver's open-road speed, with the level tilt for that speed. That's
  the tilt, up to 27°, whose lift is nearest to 100%.

## The hand and the score
- The airspeed is the car's speed, plus the gust at the wrist if that's in a wake.
- The wrist turns from -9° to 36°, and stops 12 rows up. Raised fingers can go behind the top of
  the window.
- A hand with no lift ends up falling 4 rows a second. The top and the bottom of its range stop it
  dead, so it keeps no climb from before.
- Only the hand counts, from wrist to fingertips, and the arm never bumps. The hand is measured in
  each tick, and after each key that turns it.
- Rows clear are counted in each column, from the object's outline as it's drawn.
- The trip goes on after a touch. Clouds, hills, signs and trucks can't be touched, and don't score.
- Nothing on a trip ends a run of skims but another result. A new trip starts with no run.
- The results count each object once: as skimmed (0 rows clear), close (1 to 3), too far or bumped.
- The rank at home goes by the share of the possible points: a wet sock, then a hen from 20%, a
  paper plane from 40%, a crop duster from 60% and a swallow from 75%.
- A best score counts only finished trips. The results give the one for the trip just driven.

## The advice line
- A stall's advice comes first, then a cheer, then a sign's advice, and then a truck's. Rule 5 has
  the one exception. So cheers may cover all of a truck's advice, and all of a sign's if the speed
  won't change for it.
- A stalled hand is told to flatten with Space, and in a pause to drive on with P first. At home it
  gets the same advice as any other hand.
- A cheer is green, and starts as its skim is scored. The next skim replaces it with two seconds of
  its own, and any other result ends it at once. Its time runs on while it's covered, and stands
  still in a pause. There's none at home.
- A sign's advice names the driver who'll obey it, their speed, the level tilt and the lift that the
  gauge will then show. A village's adds "Climb early." Home's has no numbers.

## The screen and the keys
- The top line names whoever is at the wheel. The bottom line lists Enter, R, D and Q at home, and
  the keys for flying everywhere else.
- A wider terminal shows more of the road ahead. There, a truck may pass in front of a sign that's
  still beyond the first 80 columns.
- With only 16 colors, no writing, wake or outline is the color of what's behind it.
- Space, Enter and P all set off from the title, and drive on from a pause. Only P and the causes in
  rule 10 pause a trip.
- D goes from Steady to Leadfoot, Relay, Dawdler and round again, and both cards name the choice. On
  the title, the top line and the gauges show how that trip will start. At home only the card's line
  changes.
- `--driver` refuses any other name like a bad `--seed`, with exit code 2, and names all four.
- Ctrl-Z pauses a running trip even where the program can't be stopped. The title, a pause and the
  results come back as they were. A stop that's sent from outside, as by `kill -STOP`, doesn't
  pause. Keys work as soon as the game is back, even a doubled Enter after `fg`.
