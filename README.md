# Inside the Ticking Clock

Simulates a clock's escapement, the toothed wheel and the rocking catch that drive its pendulum, from
where their outlines actually touch. It says whether the clock **ticks evenly**, **limps**, **skips**
or **stops**, prints a beat report, and saves a slow-motion SVG to open in a browser. The SVG labels
each phase as locked, pushing or dropping free, and has a hand that counts the teeth released.

## Running it
Build it with `stet build`, which writes tmp/main.

    tmp/main                                   # a healthy clock, saved as clock.svg
    tmp/main examples/limping.json             # limps, and suggests --tilt 0.00
    tmp/main examples/limping.json --tilt 0.00
    tmp/main examples/limping.json --click 0.25    # also gives the turn in clicks of the beat screw
    tmp/main --tilt 1.8                        # too far out of beat to start, and suggests --tilt 0.00
    tmp/main examples/recoil.json              # a recoil catch with one face too deep
    tmp/main examples/worn.json -o worn.svg    # a short tooth makes it skip
    tmp/main examples/weak.json                # too little drive, so it stops
    tmp/main examples/short.json --inspect     # fails, and is repaired by --deepen 0.2
    tmp/main --from 1.6 --length 0.1 --slow 100    # a single drop

The clock runs until its swing settles, it stops, or the wheel runs away. That usually takes under a
second, and about half a minute for a tower clock with a Q of 10,000. A light pendulum that a strong
drive rattles back and forth can take minutes. An even clock that barely clears a face is watched for
3 Q periods more, in case it stops.

The SVG shows four beats around whatever decided the verdict, unless `--from` and `--length` say
otherwise. A film of many turns of the wheel can take hundreds of megabytes, and a browser rounds the
angles after many turns, so there the tolerance holds only for the SVG's own numbers.

A clock whose beats are uneven, or too few to compare, is run again up to eleven times to find a tilt
for its catch, and takes that much longer. One that's tried is the *centering tilt*, which is half of
the entry face's depth less half of the exit face's. The search can still miss an even tilt.

A tooth that starts out behind a face isn't a skip, so a face that never holds anything may have its
first skip left out of the log.

It exits with 0 whatever the verdict, with 2 if the design or an option is refused or the clock can't
be simulated, and with 1 if the output can't be written.

## Turning the catch by clicks
If the catch is turned by a screw that clicks, give the angle of one click as `--click DEGREES`. It must
be a whole number of hundredths from 0.01 to 5. A report that suggests a tilt then has one more line:

    $ tmp/main examples/limping.json --click 0.25
    ...
    Suggestion: turn the catch 0.60° counterclockwise (--tilt 0.00).
    Run again with that tilt, the limp was 0.06% on average, 0.10% at worst.
    With clicks of 0.25°, turn it 2 clicks counterclockwise (--tilt 0.10).

That's the whole number of clicks nearest to the printed turn, and a half rounds up. They're counted from
the tilt that the clock ran with, and the line's `--tilt` is where they leave the catch, to the nearest
hundredth. A repair still names the exact tilt.

The clock is run once more at the line's tilt. It must keep going with no skips and limp less, though it
may still limp, as this one does. If it had too few beats to compare, it must tick evenly. **If it doesn't,
or the nearest number of clicks is 0, the line says that no turn is suggested.**

## Inspecting and repairing
A clock can tick evenly though its teeth land on the slanted ends. `--inspect` ends the report with a
check of the last landings, twice as many as the wheel has teeth. Here tooth 7 is 0.33 mm short:

    $ tmp/main examples/short.json --inspect
    ...
    Inspection of the last 60 landings
      least lock         entry -0.10°, exit -0.16°
      least drop         entry 0.68 mm, exit 0.69 mm
      spare swing        entry 1.81°, exit 1.81°
    It fails.
      The entry face has too little lock on teeth 7, 15.
      The exit face has too little lock on teeth 7, 30.
    Repair: it passes with --deepen 0.2.

- **Lock** is how safely a tooth lands. It's how far the catch would have to turn to draw the corner
  where the face's slanted end begins out to the circle that this tooth's tip travels. It's negative if
  the corner is outside that circle already, so that the tooth lands on the slanted end.
- **Drop** is how far the wheel turns from the latest release to a landing, at its full radius.
- **Spare swing** is how much further the catch draws a face out than it takes to let a tooth go. A
  clock that stopped or ran away has none.

Each is rounded down to a hundredth. A short tooth also spoils the lock of the next to land: it leaves
its face early, before the other has dipped far enough. That's why teeth 15 and 30 are named, though
they're sound.

A clock fails if it stops or skips, if a lock or a spare swing is under 0.20°, if the catch presses on
the wheel's rim from the first of those landings on, or if a face has none of them. A limp alone doesn't
fail it.

`--deepen DEGREES` adds to both faces' depths, and may be negative. Each must end up from -15 to 15.
A clock that fails is tried with `--deepen` 0.0, 0.1, -0.1 and so on to -1.0, at the tilt that the report
suggests or else the one that it ran with, and the repair is the first that passes. Its options replace
the same ones in your command, so **keep your own `--tilt` if the repair names none.** The repaired
clock may settle sooner, so a late `--from` may have to go. The search can take as long as 22 more runs,
or longer if the pendulum rattles at one of the depths. For a tower clock that's a few minutes.

## The design
A design is a JSON file, and whatever it leaves out has the default below. examples/recoil.json has
nearly every field. The wheel turns clockwise, so the entry face is on the left.

| Field | Default | Range | Meaning |
|-|-|-|-|
| `wheel.teeth` | 30 | 8 to 120 | |
| `wheel.radius_mm` | 20 | 5 to 200 | To the tips of the teeth |
| `wheel.inertia_grams` | 40 | 1 to 100,000 | The wheel and its gears, as a mass at the tips |
| `wheel.worn` | none | | Short teeth, as in `[{"tooth": 7, "shorter_mm": 1}]` |
| `tooth.height_mm` | 3.5 | from 0.05 | At most a third of the wheel's radius and of the catch's arm |
| `tooth.tip_mm`, `root_mm` | 0.15, 1.4 | from 0.05 | Its width at the top and at the bottom |
| `tooth.lean_degrees` | 10 | 0 to 45 | How far its front leans forward |
| `catch.span_teeth` | 7.5 | 2 to a third of the teeth | Teeth from one face to the other |
| `catch.tilt_degrees` | 0 | -15 to 15 | Clockwise, while the pendulum hangs straight |
| `catch.entry`, `catch.exit` | | | The two faces, each with the next four fields |
| `width_mm` | 1.4 | from 0.05 | Less than the distance between teeth |
| `depth_degrees` | 1.3 | -15 to 15 | How far the catch turns from level before this face lets go |
| `lift_degrees` | 2 | 0 to 15 | How much of the swing its slanted end takes. A narrow entry face can't have much |
| `recoil_degrees` | 0 | 0 to 45 | The slope of its locking part. 0 is a deadbeat |
| `pendulum.length_mm` | 994 | 50 to 20,000 | |
| `pendulum.bob_grams` | 300 | 1 to 100,000 | |
| `pendulum.quality` | 200 | 10 to 10,000 | Its Q. The higher, the less it loses to the air |
| `pendulum.start_degrees` | 3 | 0 to 15 | Where it's let go |
| `drive_newtons` | 0.08 | 0 to 10 | The driving force, at the tips of the teeth |
| `friction` | 0.12 | 0 to 1 | Between a tooth and a face |
| `tolerance_mm` | 0.01 | 0.001 to 0.1 | How far a tooth may sink into the catch |

The parts are rigid and don't bounce, and the catch is fixed to the pendulum with no play.

## How far to trust it
The proofs are about what a run recorded. None shows that the physics is right, or that a run ends.

**Proved**
- A tilt is suggested only if the same design, rerun with that tilt, neither skips nor stops. If the
  clock had too few beats to compare, the rerun ticks evenly. Otherwise it has a smaller limp both on
  average and at worst. Both numbers are proved from the times of the ticks in the wheel's last turn,
  rounded as NOTES.md says. A clock with even beats gets no tilt.
- If a clock isn't at the centering tilt, and ticks evenly when it's rerun there, it's given that tilt
  if it had too few beats. If its beats were uneven, and limped more on average than that rerun's, it's
  given a tilt at which it ticks evenly. Noticing the ticks, working out the centering tilt, finding any
  other, and printing it with the way to turn are only tested.
- The number of clicks is the nearest to the turn, with a half rounded up, and they go the way of the
  turn. Their tilt is just that many clicks, that way, from the one that the clock ran with. Both the turn
  and that starting tilt are first rounded to hundredths. That rounding, handing over the suggested tilt,
  and printing the line are only tested.
- Those clicks are given just when there's at least one, their tilt is in range, and the clock, rerun with
  it, neither skips nor stops and limps less both on average and at worst. If it had too few beats to
  compare, the rerun must tick evenly.
- If a clock gets an answer both with `--click` and without, the pictures are the same. The report on a
  run differs only by the clicks' words, which follow the suggestion. That the command hands over the same
  run, and leaves the inspection alone, is only tested.
- At every moment of the filmed stretch, the dial has just one reading, and that's the number of
  releases recorded by then. Noticing each release, and turning the readings into the needle's angle
  and the SVG's timings, are only tested.
- A release is marked as a skip just when its face never held the tooth, or its swing had already
  released one properly. A late tooth belongs to the swing before, as NOTES.md says. Noticing the holds,
  the swings and which way a face is going, and printing the log, are only tested.
- A clock that was found to stop or skip is never said to tick evenly, and nor is one with two
  neighboring beats in the wheel's last turn that differ by more than 1% of their sum. Judging that a
  clock has stopped or that its swing has settled is only tested.
- A clock passes its inspection just when it wasn't found to stop or skip, each face has one of the last
  landings, all of those have at least 0.20° of lock, both faces have 0.20° of spare swing, and no press
  on the rim was recorded from the first of them on. If each face has one, the teeth that are named are
  just those that landed with less lock. Measuring the locks, drops and swing, noticing the rim, the other
  reasons for failing, and printing it all are only tested.
- A repair is given only if the clock, rerun in full with that depth and tilt, passes its inspection.
  That no earlier depth would have passed is only tested, as are choosing the tilt and printing the options.
- If a clock gets an answer both with `--inspect` and without, the pictures are the same, and the report
  with it begins with the whole of the other.

**Checked as it runs.** It's proved that no step or release avoids these checks.
- At the end of every step, no corner that's found inside the other part is deeper than the tolerance,
  and every gap that's found is a number. A step that breaks this is retried, and the program gives no
  answer if it can't be met. Finding those corners is only tested.
- Every pose and corner is a finite number, and releases are recorded in order of time. The program
  crashes if not.

**Only tested**
- *Sinking* is measured separately from the simulation, at a sample of steps: for three periods on
  designs from the whole of every range, and for 150 on well-proportioned clocks of many sizes and
  shapes. It's also measured between the frames of those clocks' default films.
- *The pendulum never has more energy than its start and the drive gave it.* Nothing checks this as the
  program runs. The tests of three and of 150 periods check it at every step, counting the wheel's
  energy too. **They allow 0.1% more than the rule does,** and a millionth of a microjoule, because
  time moves in steps. The most that was seen, in up to 30 periods of 16,000 random designs, is 0.06%.
- *Releases, skips and ticks* are compared with a plain model's, over whole runs of well-proportioned
  clocks. These have 16 to 120 teeth and a Q of up to 200. Each release is also compared with the moment
  at which the film shows it. Where the count begins is tested on designs from the whole of every range.
- *Locks and drops* are compared with the same model's, which measures them from the outlines.
- *Repairs* are compared with a search that runs every depth in full, and ten drawn clocks are rerun with
  whatever repair is printed for them. slow/no_repair.sh, which `stet test` doesn't run, tries every depth
  on a tower clock.
- *Stopping* is a forecast. Clocks that stop within ten periods, from the whole of every range, are run on
  for ten more, and must release nothing.
- *Going on* is a forecast too. A swing that's shrinking toward less than either face needs must not
  count as settled. Sixteen clocks are given the least drive with which they don't stop, and those that
  are said to tick evenly must go on for 3 Q periods more. A clock that's so near the edge may
  still stop later than that.
- *The saved SVG* is read back by test/pictures.py, which needs python3. It checks sinking, the hand,
  the skips and the direction of the tilt, for twelve designs on four wheels, both in the first
  seconds and in the default picture.
- The phase labels, and the physics against the textbook pendulum and the drive's work.
