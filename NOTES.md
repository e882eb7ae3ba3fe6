# Notes

## Rules that must always hold
1. No tooth sinks into the catch by more than the stated tolerance, in the simulation or the picture.
   It holds for the SVG's own numbers, however a browser rounds them.
2. The hand shows exactly how many teeth have been released, at every moment of the picture.
3. Every tooth that skips is in the log, and no tooth that was properly held and let go is.
4. The pendulum never has more energy than its start and the driving force gave it. The tests may allow
   0.1%, since time moves in steps.
5. A clock that stops or skips, or is about to stop, is never said to tick evenly. Nor is one that stops,
   skips or limps while it's watched.
6. A clock whose wheel stands still for good is said to stop, and never leaves the student waiting.
7. A tilt is given only if running the clock again with it gives more even beats. A clock with too few
   beats to compare must really tick evenly with it, and gets the centering tilt if it does so there.
8. The clicks that the student is told to turn, in the direction given, put the catch at the tilt on
   that line.
9. A clock passes its inspection only if it neither stops nor skips, even while it's watched, and every
   inspected landing has at least 0.20° of lock. If each face has a landing, every tooth that lands with
   less is named. A repair is given only if the clock really passes when it's rerun with those options.
10. Apart from their own lines, `--inspect` and `--click` change nothing in the report or the picture.
11. The picture is never saved under a name that ends in `.json`, in any letter case.

## Other rules

### Designs and options
- A design with an unknown field is refused.
- A design is refused if its entry face has so much lift for its width that the flat end would cut
  through the pallet's back. With the default wheel, 10 degrees of lift needs a width of 0.31 mm.
- The pendulum is let go from the right, with tooth 1 resting on the deeper face. If the catch can't fit
  between the teeth there, the wheel is turned back, and if that doesn't help, the design is refused.
- `--deepen` may be any number that leaves both depths from -15 to 15. A refusal names the first face that's
  out of range, and the depth that it would have.
- The SVG ends early if the run does, and a `--from` past the run's end is refused.

### Releases and phases
- The hand counts a release at each face, so a wheel of 30 teeth has a dial of 60 marks.
- A tooth is released when the front of its tip passes the end of a face. It's counted once, and the
  hand doesn't go back when the wheel recoils. The hand moves within a microsecond of the moment
  at which the picture shows the tip passing.
- The count begins with the tooth that starts out on a face. One that passes the other face before it
  is taken to have been released already and pushed back, so it's neither counted nor logged.
- Teeth pass a face in the order in which their tips reach it, so a stump may come after the next tooth.
- A tooth that passes a face after the pendulum has turned around belongs to the swing that lifted that
  face, if that swing released nothing else. So a slow wheel doesn't skip just by being late.
- A tooth is pushing while it presses the catch the way the pendulum is going, on a slope of more than
  about 3 degrees. Any other touch is locked, including recoil. Any moment with no touch is dropping free,
  including the few milliseconds in which the wheel falls from the locking corner onto the slanted end.

### The verdict
- A tick, or a landing, is a face's first touch on the tooth that's next to pass it. A beat is the time
  from one tick to the next. A turn of the wheel is twice as many beats as it has teeth.
- Each limp is rounded up to a hundredth of a percent. The average is of those rounded limps, and is
  rounded up too.
- One skip anywhere in the run makes the verdict "skips", unless the clock also stops. One that does both
  fails its inspection for stopping, and not for skipping too.
- A clock has stopped when, since its last release, the wheel has spent three periods of the pendulum
  getting nowhere. Time doesn't count while it's moving forward on a face or dropping free, unless its
  speed or its drive would take it under 0.0001 mm in three periods. It has also stopped when it has
  spent three periods seeming to move, but sunk into the catch and really making no more headway than that.
- Only the face that last held the wheel is blamed for not letting go, or for resting on a tooth's tip. If
  both were on a tooth, it's the one that was more in the wheel's way. The wheel's rim doesn't count.
- A wheel has run away when every tooth skips for a whole turn.
- A swing has settled when it has under 0.5% left to change. If it hasn't after about 3 Q periods, the
  report says so, and the verdict is for the beats so far.
- An even clock is watched for about 3 Q periods more if a swing 1% smaller might not let a tooth's whole
  tip get past a face, or if either face has under 0.20° of lock or under 0.50° of spare swing, as an
  inspection measures them. So is every rerun. The first of these that's true of the whole watch decides
  the report:
  - It stops or runs away, and the run ends there.
  - A tooth skips, and the run is the whole watch.
  - Two neighboring beats are uneven, counting the last beat before the watch. The run ends with the tick
    that ends the first such pair, and is inspected on the landings up to there. Its swing is that of the
    last whole turn of the wheel.
  - None of those happens, and the watch isn't reported.

### Tilts and clicks
- A tilt is looked for only if the beats are uneven or too few to compare, even in a clock that went on
  to skip or stop. It's given in hundredths of a degree, and replaces the design's tilt.
- The centering tilt is half of the entry face's depth less half of the exit face's, to the nearest
  hundredth of a degree.
- The tilt that's suggested is the first of these that helps, and at which the clock ticks evenly: the best
  that a search from its own beats finds, the centering tilt, and the best that the same search finds from
  there. If none will do, a clock with uneven beats gets the first search's best, at which it may still
  limp. If it won't start at the best tilt, that's part of the turn.
- The line about clicks is there only if a tilt is suggested. It names where they leave the catch, to the
  nearest hundredth, and either if that's halfway between two. The clock is rerun at the tilt that's named.

### Inspections and repairs
- Lock is how far the catch would have to turn to draw the corner where a face's slanted end begins out to
  the circle that the tooth's tip travels. Drop is measured at the wheel's full radius, from the latest
  release at either face, even a skip. Both are read at the end of the step in which the tooth first presses.
- Each measure is rounded down to a hundredth. A clock that stopped or ran away has no spare swing.
- An inspection says "on every tooth" only of all the wheel's teeth. If only some have landed, it lists them.
  If a face has no landings, no tooth is named.
- A clock that fails is tried with `--deepen` 0.0, 0.1, -0.1 and so on to -1.0, and the repair is the first
  that passes. It's tried at the exact tilt that the report suggests, and not where any clicks would leave
  it, or else at the tilt that it ran with.
