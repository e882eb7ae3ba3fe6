# Inside the Ticking Clock

Simulates a clock's escapement, the toothed wheel and the rocking catch that drive its pendulum, from
where their outlines actually touch. It says whether the clock **ticks evenly**, **limps**, **skips**
or **stops**, prints a beat report, and saves a slow-motion SVG to open in a browser. The SVG labels
each phase as locked, pushing or dropping free, and has a hand that counts the teeth released.

## Running it
Build it with `stet build`, which writes tmp/main.

    tmp/main                                   # a healthy clock, saved as clock.svg
    tmp/main examples/limping.json             # limps, and suggests --tilt 0.00
    tmp/main examples/limping.json --tilt 0.00
    tmp/main examples/limping.json --click 0.25    # also gives the turn in clicks of the beat screw
    tmp/main --tilt 1.8                        # too far out of beat to start, and suggests --tilt 0.00
    tmp/main examples/recoil.json              # a recoil catch with one face too deep
    tmp/main examples/worn.json -o worn.svg    # a short tooth makes it skip
    tmp/main examples/weak.json                # too little drive, so it stops
    tmp/main examples/short.json --inspect     # fails, and is repaired by --deepen 0.2
    tmp/main --from 1.6 --length 0.1 --slow 100    # a single drop

The clock runs until its swing settles, it stops, or the wheel runs away. That usually takes under a
second, and about half a minute for a tower clock with a Q of 10,000. An extreme clock, such as a light
pendulum that a strong drive rattles back and forth, can take minutes, and prints nothing until it ends.

An even clock is then *watched* for about 3 Q periods more if it barely clears a face, or if either face
has under 0.20° of lock or under 0.50° of spare swing, as an inspection measures them. That takes several
times as long, and goes for every rerun too. If it stops or runs away in that time, that's its verdict.
Otherwise it skips if any tooth does, and every skip is logged. Failing that, it limps if two neighboring
beats differ by more than 1% of their sum, and its run ends with the first such pair, as it does with
`--deepen -1.15`. If none of those happens, the watch isn't reported.

**A clock may still stumble, skip or stop outside the time that's judged.** One that limps isn't watched,
even when it's rerun with a suggested tilt.

The SVG shows four beats around whatever decided the verdict, unless `--from` and `--length` say
otherwise. A film of many turns of the wheel can take hundreds of megabytes, and a browser rounds the
angles after many turns, so there the tolerance holds only for the SVG's own numbers. An output name that
ends in `.json`, in any letter case, is refused, so that a slip can't overwrite a design.

A clock whose beats are uneven, or too few to compare, is run again up to eleven times to find a tilt
for its catch, and takes that much longer. One that's tried is the *centering tilt*, which is half of
the entry face's depth less half of the exit face's. The search can still miss an even tilt. Turns are
printed in hundredths, so one from a finer tilt can read 0.00°.

A tooth that starts out behind a face isn't a skip, so a face that never holds anything may have its
first skip left out of the log.

A nearly upright tooth can sink into a face in the simulation, where a real clock would probably go on.
The clock may then be said to stop, with its wedged wheel labeled as dropping free, or it may get no
answer. A wider `tolerance_mm` can bring one. This design gets none as it stands, but does with 0.03:

    {"tooth": {"lean_degrees": 2}, "catch": {"tilt_degrees": 0.5},
     "pendulum": {"start_degrees": 2.2, "quality": 100}, "drive_newtons": 0.25}

It exits with 0 whatever the verdict, with 2 if the design or an option is refused or the clock can't
be simulated, and with 1 if the output can't be written.

## Turning the catch by clicks
If the catch is turned by a screw that clicks, give the angle of one click as `--click DEGREES`. It must
be a whole number of hundredths from 0.01 to 5. A report that suggests a tilt then has one more line:

    $ tmp/main examples/limping.json --click 0.25
    ...
    Suggestion: turn the catch 0.60° counterclockwise (--tilt 0.00).
    Run again with that tilt, the limp was 0.06% on average, 0.10% at worst.
    With clicks of 0.25°, turn it 2 clicks counterclockwise (--tilt 0.10).

That's the whole number of clicks nearest to the printed turn, and a half rounds up. They're counted from
the tilt that the clock ran with, and the line's `--tilt` is where they leave the catch, to the nearest
hundredth. A repair still names the exact tilt.

The clock is run once more at the line's tilt, even if your own is finer than hundredths and the clicks
leave the catch a little way from there. It must keep going with no skips and limp less, though it
may still limp, as this one does. If it had too few beats to compare, it must tick evenly. **If it doesn't,
or the nearest number of clicks is 0, the line says that no turn is suggested.**

## Inspecting and repairing
A clock can tick evenly though its teeth land on the slanted ends. `--inspect` ends the report with a
check of the last landings, twice as many as the wheel has teeth. Here tooth 7 is 0.33 mm short:

    $ tmp/main examples/short.json --inspect
    ...
    Inspection of the last 60 landings
      least lock         entry -0.10°, exit -0.16°
      least drop         entry 0.68 mm, exit 0.69 mm
      spare swing        entry 1.81°, exit 1.81°
    It fails.
      The entry face has too little lock on teeth 7, 15.
      The exit face has too little lock on teeth 7, 30.
    Repair: it passes with --deepen 0.2.

- **Lock** is how safely a tooth lands. It's how far the catch would have to turn to draw the corner
  where the face's slanted end begins out to the circle that this tooth's tip travels. It's negative if
  the corner is outside that circle already, so that the tooth lands on the slanted end.
- **Drop** is how far the wheel turns from the latest release to a landing, at its full radius.
- **Spare swing** is how much further the catch draws a face out than it takes to let a tooth go. A
  clock that stopped or ran away has none.

Each is rounded down to a hundredth. A short tooth also spoils the lock of the next to land: it leaves
its face early, before the other has dipped far enough. That's why teeth 15 and 30 are named, though
they're sound.

A clock fails if it stops or skips, if a lock or a spare swing is under 0.20°, if the catch presses on
the wheel's rim from the first of those landings on, or if a face has none of them. A limp alone doesn't
fail it.

`--deepen DEGREES` adds to both faces' depths, and may be negative. Each must end up from -15 to 15.
A clock that fails is tried with `--deepen` 0.0, 0.1, -0.1 and so on to -1.0, at the tilt that the report
suggests or else the one that it ran with, and the repair is the first that passes. Its options replace
the same ones in your command, so **keep your own `--tilt` if the repair names none.** The repaired
clock may settle sooner, so a late `--from` may have to go. The search can take as long as 22 more runs,
or longer if one is watched or the pendulum rattles. For a tower clock that's a few minutes. A depth at
which the clock settles with under 0.10° of lock or spare swing is ruled out without being watched.

## The design
A design is a JSON file, and whatever it leaves out has the default below. examples/recoil.json has
nearly every field. The wheel turns clockwise, so the entry face is on the left.

| Field | Default | Range | Meaning |
|-|-|-|-|
| `wheel.teeth` | 30 | 8 to 120 | |
| `wheel.radius_mm` | 20 | 5 to 200 | To the tips of the teeth |
| `wheel.inertia_grams` | 40 | 1 to 100,000 | The wheel and its gears, as a mass at the tips |
| `wheel.worn` | none | | Short teeth, as in `[{"tooth": 7, "shorter_mm": 1}]` |
| `tooth.height_mm` | 3.5 | from 0.05 | At most a third of the wheel's radius and of the catch's arm |
| `tooth.tip_mm`, `root_mm` | 0.15, 1.4 | from 0.05 | Its width at the top and at the bottom |
| `tooth.lean_degrees` | 10 | 0 to 45 | How far its front leans forward |
| `catch.span_teeth` | 7.5 | 2 to a third of the teeth | Teeth from one face to the other |
| `catch.tilt_degrees` | 0 | -15 to 15 | Clockwise, while the pendulum hangs straight |
| `catch.entry`, `catch.exit` | | | The two faces, each with the next four fields |
| `width_mm` | 1.4 | from 0.05 | Less than the distance between teeth |
| `depth_degrees` | 1.3 | -15 to 15 | How far the catch turns from level before this face lets go |
| `lift_degrees` | 2 | 0 to 15 | How much of the swing its slanted end takes. A narrow entry face can't have much |
| `recoil_degrees` | 0 | 0 to 45 | The slope of its locking part. 0 is a deadbeat |
| `pendulum.length_mm` | 994 | 50 to 20,000 | |
| `pendulum.bob_grams` | 300 | 1 to 100,000 | |
| `pendulum.quality` | 200 | 10 to 10,000 | Its Q. The higher, the less it loses to the air |
| `pendulum.start_degrees` | 3 | 0 to 15 | Where it's let go |
| `drive_newtons` | 0.08 | 0 to 10 | The driving force, at the tips of the teeth |
| `friction` | 0.12 | 0 to 1 | Between a tooth and a face |
| `tolerance_mm` | 0.01 | 0.001 to 0.1 | How far a tooth may sink into the catch |

The parts are rigid and don't bounce, and the catch is fixed to the pendulum with no play.

## How far to trust it
The proofs are about what a run recorded. None shows that the physics is right, or that a run ends.
All of the proved rules share these gaps:
- **Beats are judged only in the wheel's last turn,** which is twice as many beats as it has teeth, and in
  any watch. A clock that stumbles at other times may be said to tick evenly, or to do better with a tilt.
- **"Skips" and "stops" mean in the run that's reported.** A clock may still do either later, above all if
  its swing hasn't settled.
- **Observing the clock is only tested.** That's noticing each tick, hold, release, swing and press on the
  rim, measuring the locks, drops and swing, and judging that the clock has stopped or settled. So is
  choosing which clocks to watch, and carrying what a watch finds into the run that's reported.
- **So are reading your options, and putting the answers into words and pictures.** That includes the
  printed verdict, the face that's blamed for a stop, the way to turn, the log of skips, the needle's
  angle and the SVG's timings.

**Proved**
- *The verdict.* A clock that skips or stops is never said to tick evenly. Nor is one with two neighboring
  beats that differ by more than 1% of their sum.
- *The first stumble.* Given a watch's beats, the pair that's found is the first to differ by more than 1%
  of their sum, and none is found only if there's no such pair.
- *The hand.* At every moment of the picture, the dial has just one reading, which is the number of teeth
  released by then.
- *Skips.* A tooth is marked as a skip if its face never held it, or if its swing had already released one
  properly, and never otherwise. A late tooth belongs to the swing before, as NOTES.md says.
- *A suggested tilt helps.* Rerun with it, the clock neither skips nor stops, and limps less both on average
  and at worst. If it had too few beats to compare, it now ticks evenly. The limps are worked out correctly
  from the ticks, rounded as NOTES.md says. A clock with even beats gets no tilt.
- *The centering tilt isn't overlooked.* Suppose that a clock would tick evenly there, and is set elsewhere.
  If it has too few beats, it's given that tilt. If its beats are uneven, and limp more on average than
  they would there, it's given some tilt at which it ticks evenly. Working out the centering tilt, and
  searching for others, are only tested.
- *Clicks add up.* Their number is the nearest to the turn, with a half rounded up, and they go the way of
  the turn. That many clicks take the catch from the tilt that it ran with to the tilt on their line. The
  turn and the starting tilt are first rounded to hundredths. That rounding is only tested, as is counting
  toward the same tilt that the report suggests.
- *Clicks help.* They're given if there's at least one, and the tilt on their line is in range and helps as
  a suggested tilt must. Otherwise they aren't. If your own tilt is finer than hundredths, they leave the
  catch up to 0.005° from the tilt that was tried, which can be enough to stop a very weak clock.
- *The inspection.* A clock passes if all of these hold, and fails otherwise:
  - It neither stops nor skips.
  - Each face has at least one of the last landings, and every one of those has at least 0.20° of lock.
  - Both faces have at least 0.20° of spare swing.
  - The catch doesn't press on the rim from the first of those landings on.

  If each face has a landing, every tooth with too little lock is named, and no other. Listing the other
  reasons for failing is only tested.
- *A repair works.* Rerun in full with its depth and tilt, the clock passes its inspection. Choosing the
  tilt is only tested, and so is that no earlier depth would have passed.
- *`--inspect` and `--click` only add to the report.* If a clock gets an answer both with the option and
  without, the pictures are the same. `--inspect` adds only to the end of the report. For `--click`, the
  proof covers just the writing of the beat report, which gains only the words about clicks. That the
  option changes nothing that goes into the report, or into the inspection, is only tested.
- *No `.json` output.* The program never saves under a name that ends in `.json`, in any letter case.
  That's the name that you give, so a link with another name is still followed.

**Checked as it runs.** It's proved that no step or release avoids these checks.
- At the end of every step, no corner that's found inside the other part is deeper than the tolerance,
  and every gap that's found is a number. A step that breaks this is retried, and the program gives no
  answer if it can't be met. Finding those corners is only tested.
- Every pose and corner is a finite number, and releases are recorded in order of time. The program
  crashes if not.

**Only tested**
- *Sinking* is measured separately from the simulation, at a sample of steps: for three periods on
  designs from the whole of every range, and for 150 on well-proportioned clocks of many sizes and
  shapes. It's also measured between the frames of those clocks' default films.
- *The pendulum never has more energy than its start and the drive gave it.* Nothing checks this as the
  program runs. The tests of three and of 150 periods check it at every step, counting the wheel's
  energy too. **They allow 0.1% more than the rule does,** and a millionth of a microjoule, because
  time moves in steps. The most that was seen, in up to 30 periods of 16,000 random designs, is 0.06%.
- *Releases, skips and ticks* are compared with a plain model's, over whole runs of well-proportioned
  clocks. These have 16 to 120 teeth and a Q of up to 200. Each release is also compared with the moment
  at which the film shows it. Where the count begins is tested on designs from the whole of every range.
- *Locks and drops* are compared with the same model's, which measures them from the outlines.
- *Repairs* are compared with a search that runs every depth in full, and ten drawn clocks are rerun with
  whatever repair is printed for them. slow/no_repair.sh, which `stet test` doesn't run, tries every depth
  on a tower clock.
- *Stopping* is a forecast. Clocks that stop within ten periods, from the whole of every range, are run on
  for ten more, and must release nothing. The other way round, well-proportioned clocks with upright
  teeth, and one whose wheel gets wedged, must be said to stop before they've gone fifty periods without a
  release.
- *The watch* is compared with a plain model's, on well-proportioned clocks, and on some with shallow
  faces, no lift or a heavy wheel that stop, skip or limp in it.
- *The face that's blamed for a stop* is compared with the film, on 200 dying clocks with a short tooth.
- *Going on* is a forecast too. A swing that's shrinking toward less than either face needs must not
  count as settled. Sixteen clocks are given the least drive with which they don't stop, and those that
  are said to tick evenly must go on for 3 Q periods more. A clock that's so near the edge may
  still stop later than that.
- *The saved SVG* is read back by test/pictures.py, which needs python3. It checks sinking, the hand,
  the skips and the direction of the tilt, for twelve designs on four wheels, both in the first
  seconds and in the default picture.
- The phase labels, and the physics against the textbook pendulum and the drive's work.
