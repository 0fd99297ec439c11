# Notes

## Rules that must always hold
1. My lift comes from my tilt and the airspeed right now. Nothing else pushes my hand, and a wake
   only shakes it by changing the airspeed.
2. Too much tilt stalls my hand, and it stays stalled until I flatten it. Flattening always works
   while the trip is running.
3. The driver never changes speed unless a sign or a truck is on my screen.
4. Each object scores once, by the fewest rows that I left clear above it, and closer is never
   worth less unless I touch it.
5. My hand can't fly out of the top of the window, or fall out of the bottom.
6. The car never moves while I can't see the road, except until a freeze can be noticed. README.md
   gives that limit. A terminal that keeps taking output counts as seen, whether or not anyone is
   looking at it.
7. The last result on the top line is always what the last scored object really earned.
8. After Ctrl-Z, or a small or frozen terminal, a trip waits until I drive on.
9. On one road and with one choice of driver, the same keys at the same moments of a trip always
   give the same flight and score, on any link. They're what they were before there were cheers, and
   with Steady, before there was a choice.
10. A sign's advice is true, whoever drives. It's up for at least a second before the speed changes
    for that sign, and the car reaches that speed before the sign is gone.
11. A trip counts only toward the best for the choice that it started with.
12. A cheer's number is always the true length of the run that I'm on.
13. A terminal that takes a steady 64 KB a second or more never pauses my trip, whatever its size.
14. A terminal that stops taking output pauses my trip, even if it was slow before, or stops partway
    through a picture.

## The drivers
| km/h | Open road, TRUCKS sign | Village | Bends | Highway | Behind a truck | Overtaking |
|-|-|-|-|-|-|-|
| Dawdler | 70 | 45 | 55 | 85 | 55 | 85 |
| Steady | 90 | 50 | 70 | 110 | 65 | 105 |
| Leadfoot | 120 | 65 | 90 | 140 | 70 | 135 |

- All react to signs and trucks at the same places, and stop at home, past the last object. After
  overtaking, they go back to their own speed for the last sign. A sign's number is only the limit.
- Speed changes by 1 km/h in every other tick. It changes in every tick for Leadfoot, and at a sign
  where a driver takes over. Leadfoot taking over is no faster than that.
- In Relay, Dawdler sets off. Steady takes over on reacting to the sign that follows the first
  village, and Leadfoot at the one that follows the second. The car doesn't stop, and the hand and
  the score carry on.
- A trip starts at its first driver's open-road speed, with the level tilt for that speed. That's
  the tilt, up to 27°, whose lift is nearest to 100%.
- A road's number gives the same scenery, signs and wakes whoever drives.
- `--driver` takes dawdler, steady, leadfoot or relay, and refuses anything else like a bad
  `--seed`, naming all four. Without it, Steady drives.
- On the title and at home, D moves the choice on: Steady, Leadfoot, Relay, Dawdler and round again.
  Both cards name it, and the next trip uses it. On the title, the top line and the gauges show how
  that trip will start. At home only the card's line changes. D does nothing anywhere else.
- The top line names whoever is at the wheel.
- A sign's advice names the driver who'll obey it, their speed, the level tilt and the lift that the
  gauge will then show. A village's adds "Climb early." Home's has no numbers, and a stall's advice
  comes before any other.

## Runs and cheers
- A run is objects that are scored one after another, each with no row clear. Any other result ends
  it, and nothing else on a trip does. A new trip starts with no run. A run earns no points.
- From the third skim of a run on, each brings a cheer such as "3 skims in a row!" as it's scored.
  It's in green on the advice line, in place of the advice, for two seconds of driving.
- The next skim replaces it, and gets two seconds of its own. It goes as soon as any other result is
  scored. It stays through a pause, and there's none at home.
- A stall's advice comes before a cheer. So does a sign's, but only in the last second before the
  driver changes speed for it, and only until it has been up for an unbroken second. The cheer's
  time runs on behind either.
- A cheer never costs a sign's warning. Rule 10 holds, even where a cheer then starts late or is cut
  short.
- Cheers may cover all of a truck's advice, and a sign's advice if the speed won't change for that
  sign.

## Other rules
- A stalled hand has no lift at all. That's the one exception to rule 1.
- Only the hand counts, from wrist to fingertips, and the arm never bumps. The hand is measured in
  each tick, and after each key that turns it.
- Rows clear are counted in each column, from the object's outline as it's drawn.
- A touched object scores nothing, and the trip goes on.
- The wrist turns from -9° to 36°, and stops 12 rows up. Raised fingers can go behind the top of
  the window.
- A hand with no lift ends up falling 4 rows a second. The top and the bottom of its range stop it
  dead, so it keeps no climb from before.
- Clouds, hills, signs and trucks can't be touched, and don't score.
- Every road has three villages and three trucks. The driver slows behind a truck, and then
  overtakes it whatever the limit.
- A wider terminal shows more of the road ahead, and the driver behaves the same. One that's too
  small pauses the trip, and takes no key but Q. The player has to resume once it's large enough.
- In a wide terminal, a truck may pass in front of a sign that's still beyond the first 80 columns.
- A terminal counts as frozen once it has taken no output for 0.4 s, as on a hung connection, and
  doesn't have to confirm frames. It's treated like one that's too small, until 0.3 s after it has
  recovered and taken the pictures that were waiting, the pause's included.
- On a slow link the trip waits for each picture to be taken, so no tick goes unpainted. A key
  that's pressed meanwhile works once that picture has gone. A terminal that's too small at any time
  during that wait counts as frozen.
- Ctrl-Z pauses a running trip even where the program can't be stopped. The title, a pause and the
  results come back as they were. A stop that's sent from outside, as by `kill -STOP`, doesn't
  pause. Keys work as soon as the game is back, even a doubled Enter after `fg`.
- Space, Enter and P all set off from the title, and drive on from a pause.
- A stalled hand is told to flatten with Space, and in a pause to drive on with P first. At home it
  gets the same advice as any other hand.
- The bottom line lists Enter, R, D and Q at home, and the keys for flying everywhere else.
- The rank at home goes by the share of the possible points: a wet sock, then a hen from 20%, a
  paper plane from 40%, a crop duster from 60% and a swallow from 75%.
- The results count each object once: as skimmed (0 rows clear), close (1 to 3), too far or bumped.
- Each of the four choices has its own best score, which counts only finished trips and isn't saved.
  The results give the one for the trip just driven.
