# Reviews

## 2027-01-09, of 76525ba
**No bug found.**

### What was tried
- Whole trips on 400 roads with each choice of driver, flown by the tests' pilot with and without
  random stalls, against a separate count of the run. No cheer had a wrong number or outlived its
  two seconds, and every object was scored before home. In the cases that were read, a sign's advice
  fell short of its second only behind a stall, or where the speed didn't change for that sign.
- The built program in tmux: road 25 with Leadfoot from the title to home, at 80 by 24 and 400 by
  110 (the same score and time), D and R twice over, shrinking to 1 by 1, and Ctrl-Z followed by
  `bg`, `fg`, a resize or `kill`.
- The built program on a bare terminal: 1,000 by 300, a flood of keys, a paste, junk bytes, three
  ways of sending Ctrl-Z, a hangup, a freeze, and Q during one. Also bad values for `--seed` and
  `--driver`, the lowest seed, and no terminal at all.

### For the owner to decide
None of these breaks a rule as NOTES.md words it.
1. **A cheer can start late, or only blink, at a sign.** This is the open question in NOTES.md. Of
   the pilot's 12,501 cheers with Steady, 503 weren't up when the score rose, where the ticket says
   that they start. None was hidden for more than a second, or altogether. A cheer was on the line
   for two ticks or less 83 times. With no keys, `--seed 25 --driver leadfoot` cheers at 70.84 s,
   and the village's advice cuts that off at 71.88 s.
2. **A long run can hide all the advice about a truck.** The ticket asks for that, and only advice
   for a sign that changes the speed is kept from it. The pilot never saw "Truck!" for 2 of 1,200
   trucks with Steady, or for 5 with Leadfoot. The advice for a TRUCKS sign can be covered too, if
   the car is at that speed already. The sign, the truck and its wake are still painted.
3. **A trip goes on unseen in a detached tmux.** tmux keeps taking the output, so it's never a
   freeze, and the car drove all the way home. A player whose connection drops would lose the trip.
   On a bare terminal that stopped reading, the car went on for half a second to a second, as
   README.md says. After `kill -STOP` and `kill -CONT` it drives on with no pause, as NOTES.md says.

### What's called proved
- That a cheer's two seconds start when an object is *scored* is only tested. With
  `Scorecard.passed_count` changed in a scratch copy to count objects as the hand reaches them, all
  127 claims were still proved, and a test failed.
- README.md said that only a sign holds a cheer back, but on the screen a stall does too.
