# Reviews

## 2027-01-09, of 76525ba
**No bug found.**

### What was tried
- Whole trips on 400 roads with each choice of driver, flown by the tests' pilot with and without
  random stalls, against a separate count of the run. No cheer had a wrong number or outlived its
  two seconds, and every object was scored before home. In the cases that were read, a sign's advice
  fell short of its second only behind a stall, or where the speed didn't change for that sign.
- The built program in tmux: road 25 with Leadfoot from the title to home, at 80 by 24 and 400 by
  110 (the same score and time), D and R twice over, shrinking to 1 by 1, and Ctrl-Z followed by
  `bg`, `fg`, a resize or `kill`.
- The built program on a bare terminal: 1,000 by 300, a flood of keys, a paste, junk bytes, three
  ways of sending Ctrl-Z, a hangup, a freeze, and Q during one. Also bad values for `--seed` and
  `--driver`, the lowest seed, and no terminal at all.

### For the owner to decide
None of these breaks a rule as NOTES.md words it.
1. **A cheer can start late, or only blink, at a sign.** This is the open question in NOTES.md. Of
   the pilot's 12,501 cheers with Steady, 503 weren't up when the score rose, where the ticket says
   that they start. None was hidden for more than a second, or altogether. A cheer was on the line
   for two ticks or less 83 times. With no keys, `--seed 25 --driver leadfoot` cheers at 70.84 s,
   and the village's advice cuts that off at 71.88 s.
2. **A long run can hide all the advice about a truck.** The ticket asks for that, and only advice
   for a sign that changes the speed is kept from it. The pilot never saw "Truck!" for 2 of 1,200
   trucks with Steady, or for 5 with Leadfoot. The advice for a TRUCKS sign can be covered too, if
   the car is at that speed already. The sign, the truck and its wake are still painted.
3. **A trip goes on unseen in a detached tmux.** tmux keeps taking the output, so it's never a
   freeze, and the car drove all the way home. A player whose connection drops would lose the trip.
   On a bare terminal that stopped reading, the car went on for half a second to a second, as
   README.md says. After `kill -STOP` and `kill -CONT` it drives on with no pause, as NOTES.md says.

### What's called proved
- That a cheer's two seconds start when an object is *scored* is only tested. With
  `Scorecard.passed_count` changed in a scratch copy to count objects as the hand reaches them, all
  127 claims were still proved, and a test failed.
- README.md said that only a sign holds a cheer back, but on the screen a stall does too.

## 2027-01-09, second review, of 7e801ba
**One bug found.**

### The bug: a slow terminal that never stops taking output pauses the trip
- **Input.** Run `tmp/main --seed 5` on a pseudo-terminal of 200 by 50, and read the title in full.
  Press Space and no other key. From then on, read 640 bytes from the terminal every 10 ms. That's
  a steady link of 64 KB a second, or about 512 kbit/s.
- **The right answer.** The trip doesn't pause. NOTES.md says that a terminal is frozen "once it
  has taken no output for 0.4 s", and README.md says "once it stops taking output". Nothing else
  that pauses a trip has happened.
- **What it did.** It showed PAUSED in 5 of 7 runs, after 4 to 19 s. The other two were stopped at
  25 and 30 s. Three of the five ran under strace. In those, the terminal never went more than
  0.07 s without reading, and the program never more than 0.31 s without a write being accepted.
  Driving on with P each time, one trip paused itself 35 times in eight minutes, and still wasn't
  home. On a fast terminal that trip takes 165 s.

### For the owner to decide
1. **A slower link can't be played on even at 80 by 24.** The game sends about 95 KB a second at
   that size early on road 5, and 230 KB at 200 by 50. At 80 by 24 and a steady 32 KB a second, a
   trip paused itself 244 times in eight minutes. That isn't counted as the bug above, since there
   the system did hold up a write for 0.45 s, though the terminal was reading all the while.
2. **Short of pausing, a slow link slows the game down.** At 80 by 24, the same trip took 175 s at
   125 KB a second, and 223 s at 64 KB, for the same score. README.md names no speed that's needed.
3. **In a wide terminal a truck hides its own TRUCKS sign for a while.** On road 5 at 200 columns,
   none of the sign shows when it's at column 150. It's clear well before the driver reacts.

### What else was tried, with nothing wrong
- The ticket's seven cases in the built program, in real time, with cases 1, 2 and 7 to home.
- Six whole trips of random keys, with stalls, pauses and both ends of the tilt, against the
  onlooker's count of the score. They took in each choice of driver, and the highest seed.
- `NO_COLOR`, `LANG=C`, `TERM` as dumb, vt100, linux or unset, a wrong `COLUMNS`, and sizes of 0 by
  0, 79 by 24, 80 by 23 and 81 by 25.
- Both encodings of the up arrow, an arrow split over 10 ms, kitty's keys with Caps Lock or Num
  Lock, focus reports, function keys, Ctrl-S, Ctrl-D and Ctrl-L.
- SIGINT and SIGQUIT, input or output redirected, standard error closed, and starting with `&`
  followed by `fg`.
