# Inside the Ticking Clock

This program lets a clock repair student see an escapement at work. An escapement is the toothed wheel
and the rocking catch that drive a pendulum. You describe a clock, and the program simulates it from
where those parts really touch. It says whether the clock **ticks evenly**, **limps**, **skips** or
**stops**, suggests a cure for a limp, and saves a slow-motion picture.

## Curing a limping clock
Build the program, and run it on a clock whose catch is tilted by 0.6°. The report begins like this:

    $ stet build
    $ tmp/main examples/limping.json
    The clock limps.
    Its swing has settled at 3.14° each way after 240.048 s.

    The last 60 beats
      on the entry face  0.8650 s
      on the exit face   1.1365 s
      limp               13.58% on average, 13.63% at worst (up to 1.00% is even)

    Suggestion: turn the catch 0.60° counterclockwise (--tilt 0.00).
    Run again with that tilt, the limp was 0.06% on average, 0.10% at worst.

The catch's two faces hold the wheel in turn, each for one beat. Here the exit face holds it much longer
than the entry face does. The *limp* is the difference between neighboring beats, as a share of their
sum. The rest of the report counts the teeth released, times each phase and logs any skipped teeth.

Now open clock.svg in a browser. It shows four beats around whatever decided the verdict. It labels each
phase as locked, pushing or dropping free, and has a hand that counts the teeth released.

To cure the limp, run the clock with the suggested tilt:

    $ tmp/main examples/limping.json --tilt 0.00
    The clock ticks evenly.
    Its swing has settled at 3.14° each way after 240.050 s.

    The last 60 beats
      on the entry face  1.0013 s
      on the exit face   1.0002 s
      limp               0.06% on average, 0.10% at worst (up to 1.00% is even)

## More to try
`tmp/main --help` lists every option.

    tmp/main                                       # This is a healthy clock.
    tmp/main --tilt 1.8                            # It's too far out of beat to start.
    tmp/main examples/recoil.json                  # A recoil catch has one face too deep.
    tmp/main examples/worn.json -o worn.svg        # A short tooth makes it skip.
    tmp/main examples/weak.json                    # It stops for lack of drive.
    tmp/main --from 1.6 --length 0.1 --slow 100    # The picture shows a single drop.

The program exits with 0 whatever the verdict. It exits with 2 if the design or an option is refused or
the clock can't be simulated, and with 1 if the output can't be written.

### Turning the catch by clicks
If a clicking screw turns your catch, give the degrees of one click, in whole hundredths from 0.01 to 5.
With `--click 0.25`, the limping clock's suggestion has one more line:

    With clicks of 0.25°, turn it 2 clicks counterclockwise (--tilt 0.10).

### Inspecting and repairing
A clock can tick evenly though its teeth land badly. `--inspect` checks the landings in the wheel's last
turn. Tooth 7 is 0.33 mm short in examples/short.json, so with `--inspect` its report ends like this:

    Inspection of the last 60 landings
      least lock         entry -0.10°, exit -0.16°
      least drop         entry 0.68 mm, exit 0.69 mm
      spare swing        entry 1.81°, exit 1.81°
    It fails.
      The entry face has too little lock on teeth 7, 15.
      The exit face has too little lock on teeth 7, 30.
    Repair: it passes with --deepen 0.2.

- **Lock** is how safely a tooth lands. It's negative if the tooth lands on the face's slanted end.
- **Drop** is how far the wheel turns between a release and a landing.
- **Spare swing** is how much further the catch draws a face out than it takes to let a tooth go.

Teeth 15 and 30 are sound. They land just after the short tooth has left early, before their face has
dipped far enough.

`--deepen` adds to both faces' depths, and may be negative. A repair's options replace the same ones in
your command, so **keep your own `--tilt` if the repair names none.**

## Describing your own clock
A design is a JSON file, and whatever it leaves out has the default below. examples/recoil.json has
nearly every field. The wheel turns clockwise, so the entry face is on the left.

| Field | Default | Range | Meaning |
|-|-|-|-|
| `wheel.teeth` | 30 | 8 to 120 | |
| `wheel.radius_mm` | 20 | 5 to 200 | To the tips of the teeth |
| `wheel.inertia_grams` | 40 | 1 to 100,000 | The wheel and its gears, as a mass at the tips |
| `wheel.worn` | none | | Short teeth, as in `[{"tooth": 7, "shorter_mm": 1}]` |
| `tooth.height_mm` | 3.5 | from 0.05 | At most a third of the wheel's radius and of the catch's arm |
| `tooth.tip_mm`, `root_mm` | 0.15, 1.4 | from 0.05 | Its width at the top and at the bottom |
| `tooth.lean_degrees` | 10 | 0 to 45 | How far its front leans forward |
| `catch.span_teeth` | 7.5 | 2 to a third of the teeth | Teeth from one face to the other |
| `catch.tilt_degrees` | 0 | -15 to 15 | Clockwise, while the pendulum hangs straight |
| `catch.entry`, `catch.exit` | | | The two faces, each with the next four fields |
| `width_mm` | 1.4 | from 0.05 | Less than the distance between teeth |
| `depth_degrees` | 1.3 | -15 to 15 | How far the catch turns from level before this face lets go |
| `lift_degrees` | 2 | 0 to 15 | How much of the swing its slanted end takes. A narrow entry face can't have much |
| `recoil_degrees` | 0 | 0 to 45 | The slope of its locking part. 0 is a deadbeat |
| `pendulum.length_mm` | 994 | 50 to 20,000 | |
| `pendulum.bob_grams` | 300 | 1 to 100,000 | |
| `pendulum.quality` | 200 | 10 to 10,000 | Its Q. The higher, the less it loses to the air |
| `pendulum.start_degrees` | 3 | 0 to 15 | Where it's let go |
| `drive_newtons` | 0.08 | 0 to 10 | The driving force, at the tips of the teeth |
| `friction` | 0.12 | 0 to 1 | Between a tooth and a face |
| `tolerance_mm` | 0.01 | 0.001 to 0.1 | How far a tooth may sink into the catch |

## Limits
**The simulation is simpler than a real clock.**
- The parts are rigid and don't bounce, and the catch is fixed to the pendulum with no play.
- A nearly upright tooth can sink into a face in the simulation, where a real clock would probably go on.
  The clock may then be said to stop, with its wedged wheel labeled as dropping free, or it may get no
  answer. This design gets none, but does get one with a `tolerance_mm` of 0.03:

      {"tooth": {"lean_degrees": 2}, "catch": {"tilt_degrees": 0.5},
       "pendulum": {"start_degrees": 2.2, "quality": 100}, "drive_newtons": 0.25}

**A verdict covers only the time that's judged.** A clock runs until its swing settles, it stops or its
wheel runs away. An even one with little to spare is then *watched* for longer, as NOTES.md describes.
- Beats are judged only in the wheel's last turn and in any watch. A clock that stumbles at other times
  may be said to tick evenly, or to do better with a tilt.
- A clock may still skip or stop after the run that's reported, above all if its swing hasn't settled or
  it has barely enough drive.
- A clock that limps isn't watched, even when it's rerun with a suggested tilt.
- A tooth that starts out behind a face isn't a skip, so a face that never holds anything may have its
  first skip left out of the log.

**The advice can fall short.**
- The search can miss a tilt at which the clock would tick evenly.
- Turns are printed in hundredths, so one from a finer tilt can read 0.00°.
- A clock may still limp after its clicks, as the one above does. Only the nearest number of clicks is
  tried. If that's 0, doesn't help or takes the catch past 15°, no turn is suggested.
- If your own tilt is finer than hundredths, clicks leave the catch up to 0.005° from the tilt that was
  tried. That can be enough to stop a very weak clock.
- A repair is looked for only within 1.0° of depth. A depth at which the clock settles with under 0.10°
  of lock or spare swing is ruled out without being watched.
- A repaired clock may settle sooner, so a late `--from` may have to go.

**Some clocks take a long time,** and nothing is printed until the end.
- A run usually takes under a second, and about half a minute for a tower clock with a Q of 10,000. An
  extreme clock, such as a light pendulum that a strong drive rattles back and forth, can take minutes.
- A watch makes a run or a rerun several times as long.
- Finding a tilt takes up to eleven more runs, and clicks take one more.
- Finding a repair can take as long as 22 more runs, or longer if one is watched or the pendulum rattles.
  For a tower clock that's a few minutes.

**The picture needs some care.**
- A film of many turns of the wheel can take hundreds of megabytes. A browser rounds the angles after many
  turns, so there the tolerance holds only for the SVG's own numbers.
- The SVG replaces any file of its name, except the design. Only the name that you give is checked for
  `.json`, so a link with another name is still followed.

## What is proved and what is only tested
The proofs are about what a run recorded, within the limits above. None shows that the physics is right,
or that a run ends.

### Proved
- A clock that skips or stops is never said to tick evenly. Nor is one with two neighboring beats that
  differ by more than 1% of their sum.
- Among a watch's beats, the uneven pair that's found is the first, and none is found only if there's none.
- At every moment of the picture, the dial has just one reading, which is the number of teeth released by
  then.
- A tooth is marked as a skip if its face never held it, or if its swing had already released one
  properly, and never otherwise. A late tooth belongs to the swing before, as NOTES.md says.
- Rerun with a suggested tilt, a clock neither skips nor stops, and limps less both on average and at
  worst. If it had too few beats to compare, it now ticks evenly. The limps are worked out correctly from
  the ticks. A clock with even beats gets no tilt.
- Suppose that a clock would tick evenly at the centering tilt that NOTES.md defines, and is set elsewhere.
  If it has too few beats, it's given that tilt. If its beats are uneven, and limp more on average than
  they would there, it's given some tilt at which it ticks evenly. Working out the centering tilt, and
  searching for others, are only tested.
- The number of clicks is the nearest to the turn, with a half rounded up, and they go the way of the turn.
  They take the catch from the tilt that it ran with to the tilt on their line. The turn and the starting
  tilt are first rounded to hundredths. That rounding is only tested, as is counting toward the same tilt
  that the report suggests.
- Clicks are given if there's at least one, and the tilt on their line is in range and helps as a
  suggested tilt must. Otherwise they aren't.
- A clock passes its inspection if all of these hold, and fails otherwise, so a limp alone doesn't fail it:
  - It neither stops nor skips.
  - Each face has at least one of the last landings, and every one of those has at least 0.20° of lock.
  - Both faces have at least 0.20° of spare swing.
  - The catch doesn't press on the wheel's rim from the first of those landings on.
- If each face has a landing, every tooth with too little lock is named, and no other. Listing the other
  reasons for failing is only tested.
- Rerun in full with a repair's depth and tilt, a clock passes its inspection. Choosing the tilt is only
  tested, and so is that no earlier depth would have passed.
- If a clock gets an answer both with and without `--inspect` or `--click`, the pictures are the same.
  `--inspect` adds only to the end of the report. Writing the beat report with clicks adds only the words
  about them. That `--click` changes nothing that goes into the report or the inspection is only tested.
- So that a slip can't overwrite a design, nothing is ever saved under a name that ends in `.json`, in any
  letter case.

### Checked as it runs
It's proved that no step or release avoids these checks.
- At the end of every step, no corner that's found inside the other part is deeper than the tolerance,
  and every gap that's found is a number. A step that breaks this is retried, and the program gives no
  answer if it can't be met. Finding those corners is only tested.
- Every pose and corner is a finite number, and releases are recorded in order of time. The program
  crashes if not.

### Only tested
Every proved rule relies on two jobs that are only tested.
- One is observing the clock. That means noticing each tick, hold, release, swing and press on the rim,
  measuring the locks, drops and swing, and judging that the clock has stopped or settled. It includes
  choosing which clocks to watch, and carrying what a watch finds into the run that's reported.
- The other is reading your options, and putting the answers into words and pictures. That includes the
  printed verdict, the face that's blamed for a stop, the way to turn, the log of skips, the needle's
  angle and the SVG's timings.

The tests use designs from the whole of every range, and well-proportioned clocks with 16 to 120 teeth
and a Q of up to 200.
- Sinking is measured separately from the simulation, at a sample of steps and between the frames of
  films. The runs last three periods for the first kind of design, and 150 for the second.
- At every step of those runs, the pendulum and the wheel must have no more energy than the start and the
  drive gave them. Time moves in steps, so **the tests allow 0.1% more,** and a millionth of a microjoule.
  The most that was seen, in up to 30 periods of 16,000 random designs, is 0.06%. Nothing checks this as
  the program runs.
- Releases, skips, ticks, locks, drops and the watch are compared with plain models, over whole runs of
  well-proportioned clocks. Releases are compared with the film too, as is the face that's blamed for a
  stop. Repairs are compared with a search that runs every depth in full.
- Stopping is a forecast. Clocks that stop within ten periods must release nothing in ten more.
  Well-proportioned clocks with upright teeth, and one whose wheel gets wedged, must be said to stop before
  they've gone fifty periods without a release.
- Going on is a forecast too. Sixteen clocks get the least drive with which they don't stop, and those
  that tick evenly must go on for 3 Q periods more.
- The phase labels are tested, and the physics is compared with the textbook pendulum and the drive's work.
- test/pictures.py, which needs python3, reads back the SVGs of twelve designs. It checks sinking, the
  hand, the skips and the direction of the tilt.

`stet prove` checks the proofs, and `stet test --scripts` runs the tests. It leaves out slow/no_repair.sh,
which tries every depth on a tower clock.
