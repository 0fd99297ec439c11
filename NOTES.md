# Notes

## Open questions
- Keys work as soon as the game is back from Ctrl-Z. So if the Enter after `fg` is doubled, or held
  until it repeats, it drives on, or at home starts a new road. Should Enter be ignored for a
  moment?

## Rules that must always hold
1. My lift comes from my tilt and the airspeed right now. Nothing else pushes my hand, and a wake
   only shakes it by changing the airspeed.
2. Too much tilt stalls my hand, and it stays stalled until I flatten it. Flattening always works
   while the trip is running.
3. The driver never changes speed unless a sign or a truck is on my screen.
4. Each object scores once, by the fewest rows that I left clear above it, and closer is never
   worth less unless I touch it.
5. My hand can't fly out of the top of the window, or fall out of the bottom.
6. The car never moves while I can't see the road, except until a freeze can be noticed. README.md
   gives that limit.
7. The last result on the top line is always what the last scored object really earned.
8. After Ctrl-Z, or a small or frozen terminal, a trip waits until I drive on.
9. The same keys at the same moments of a trip always give the same flight and score.

## Other rules
- A stalled hand has no lift at all. That's the one exception to rule 1.
- Only the hand counts, from wrist to fingertips, and the arm never bumps. The hand is measured in
  each tick, and after each key that turns it.
- Rows clear are counted in each column, from the object's outline as it's drawn.
- A touched object scores nothing, and the trip goes on.
- The wrist turns from -9° to 36°, and stops 12 rows up. Raised fingers can go behind the top of
  the window.
- A hand with no lift ends up falling 4 rows a second. The top and the bottom of its range stop it
  dead, so it keeps no climb from before.
- Clouds, hills, signs and trucks can't be touched, and don't score.
- Every road has three villages and three trucks. The driver slows to 65 km/h behind a truck, and
  then overtakes it at 105 whatever the limit.
- A wider terminal shows more of the road ahead, and the driver behaves the same. One that's too
  small pauses the trip, and takes no key but Q. The player has to resume once it's large enough.
- A terminal counts as frozen once it has taken no output for 0.4 s, as on a hung connection, and
  doesn't have to confirm frames. It's treated like one that's too small, until 0.3 s after it
  recovers.
- Ctrl-Z pauses a running trip even where the program can't be stopped. The title, a pause and the
  results come back as they were. A stop that's sent from outside, as by `kill -STOP`, doesn't
  pause.
- Space, Enter and P all set off from the title, and drive on from a pause.
- A stalled hand is told to flatten with Space, and in a pause to drive on with P first. At home it
  gets the same advice as any other hand.
- The bottom line lists Enter, R and Q at home, and the keys for flying everywhere else.
- The rank at home goes by the share of the possible points: a wet sock, then a hen from 20%, a
  paper plane from 40%, a crop duster from 60% and a swallow from 75%.
- The results count each object once: as skimmed (0 rows clear), close (1 to 3), too far or bumped.
- The best score counts only finished trips, and isn't saved.
