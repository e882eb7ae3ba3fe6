# Reviews

## 2027-01-09, at 3020737

### What was tried
- 1,500 designs near the default, and 4,000 from the whole of the ranges with Q up to 1,000, of which
  two thirds were refused. None crashed, though a few were slow (question 6).
- Several thousand even clocks were run on for 3 Q periods by a separate caller, some of them set at the
  edge of stopping or skipping. None stopped, one skipped (question 1), and dozens limped (bug 1).
- 329 saved pictures were read back. No tooth sank too far. The hand followed the tips, allowing for what
  NOTES.md says of recoil and of a tooth that starts behind a face, except in the very last instant of two
  runaways' films. Two pictures were looked at in a browser.
- 200 runs with `--tilt`, `--deepen`, `--click` and `--inspect` together. All 101 lines of clicks matched
  a separate calculation, all 65 repairs passed when rerun, and `--click` changed nothing else.
- Odd numbers for the options. Designs that are empty, cut short or have a field twice. Saving over the
  design through a link, a hard link and standard input. All were handled properly.

### Bugs, worst first
1. **A clock that keeps stumbling is said to tick evenly.**
   - Input: `tmp/main --deepen -1.15`.
   - Right answer: it limps. After its swing has come down to size, a beat of 0.92 s is followed by one of
     0.67 s at 200, 233, 381, 431, 458, 570 and 629 s. That's a limp of 16% or more, where 1% is even.
     It doesn't wear off: when it's run on, it stumbles again after 1,200 s and after 1,700 s.
   - The program says "The clock ticks evenly", settled after 780 s, with a limp of "0.42% at worst". Its
     only hint is "The wheel halted the pendulum 7 times". Add `--from 627 --length 4`, and the picture
     shows beats of 0.922 s and 0.673 s under the title "The clock ticks evenly".
   - The verdict is luck for these shallow faces. Of `--deepen` -1.01 to -1.22 by hundredths, 13 are even
     and 9 limp, in no order, and the wheel halts the pendulum in all 22. `--deepen -1.1` is even, but
     limps by 15% with `start_degrees` 2.9 in place of 3.
   - Tilts are credited with the same luck. `--deepen -1.11` limps by 15.57% at worst, and is told to turn
     0.01°, for "1.09% at worst". With that tilt it still stumbles by 15%, at 78 s.
2. **The student is told to turn the catch by nothing.** This one is minor.
   - Input: `{"drive_newtons":0.012}` with `--tilt 0.004`.
   - Right answer: a turn that can be made, which here is 0.004° counterclockwise.
   - The program says "Suggestion: turn the catch 0.00° counterclockwise (--tilt 0.00)."

### For the owner to decide
README.md or NOTES.md allows each of these, but they could hurt a student.
1. **Should a clock whose swing hasn't settled be said to tick evenly?** This one is, with the warning
   "hasn't settled", after 540 s. When it's run on, it skips at 574 s and has run away by 590 s, which
   rule 5 is there to prevent. With `start_degrees` 1, the program itself logs a skip at 528 s.

       {"wheel":{"inertia_grams":2300},"drive_newtons":0.027,"pendulum":{"start_degrees":4,"quality":53},
        "catch":{"entry":{"depth_degrees":-0.05,"width_mm":0.6},"exit":{"depth_degrees":-0.05,"width_mm":0.6}}}

2. **Should clicks be withheld from a stopped clock that they'd set going?** `--tilt 1.8 --click 0.25`
   says that no turn is suggested, though seven clicks leave it running with a limp of about 1.1%. The
   ticket has no such exception. This is the open question in NOTES.md.
3. **Should clicks be tried where they really leave the catch?** They're tried at the line's rounded tilt.
   `{"drive_newtons":0.01157}` with `--tilt 0.504 --click 0.25` is told "2 clicks counterclockwise
   (--tilt 0.00)". They leave it at 0.004, where it stops after 457 s. It takes a tilt finer than
   hundredths, and a clock with almost no drive to spare.
4. **Is it all right that the search misses an even tilt close by?** It's rare: a sweep of tilts found one
   for just 1 of 212 clocks that got no suggestion. This one limps by 1.07%, and is even at `--tilt -0.02`.

       {"pendulum":{"length_mm":78,"quality":350},"tooth":{"height_mm":5.2},"catch":{"exit":{"recoil_degrees":17}}}

5. **Should the SVG replace a file that isn't an SVG?** `tmp/main -o mine.json`, a slip for
   `tmp/main mine.json`, overwrites that design without a word.
6. **Is a long, silent wait all right?** The default clock with a Q of 10,000, a bob of 5,000 g and tooth 7
   0.5 mm short took 87 s with `--inspect`, on a busy machine, and printed nothing until the end. Four
   designs with a drive of 0.0000001 N and a very heavy wheel gave no answer in the minute that they had.

## 2027-01-09, a second look, at 7c72472
The code hasn't changed since the review above, so its bugs and questions still stand.

### What was tried
- About 100 designs with one setting changed, most out to the ends of its range. A short tooth in each of
  the 30 places, at six lengths, where the place never changed the verdict. A wheel with every tooth worn.
- Faces with little or no lift, on wheels of 8 to 30 teeth, with the bob weighed to the edge of stopping.
  The even ones were run on in a copy that never takes a swing as settled (bug 1).
- 1,459 drawn clocks, many with a heavy wheel or odd faces. Their phase labels, counts of teeth and reasons
  for stopping were compared with a film of the whole run (bug 2). The labels and counts showed no bug.
- 400 of those were rerun in a copy with steps 8 to 16 times finer. Two went from "limps" to "stops", and
  no even clock changed its verdict. Setting `tolerance_mm` to 0.001 or 0.1 changed no verdict.
- Four clocks with a Q of 10,000, one of them rattling, took at most 37 s and 19 MB.
- A design with a byte order mark, a folder as either file, a full standard output, saving through a link,
  and four runs saving to one file at once. All were handled properly. Pictures of 8 and 120 teeth, a
  runaway and a single skip looked right in a browser.

### Bugs, worst first
1. **A clock that stops is said to tick evenly, and passes its inspection.**
   - Input: this design, with `--inspect --from 207`.

         {"wheel":{"teeth":15},"pendulum":{"bob_grams":392},"catch":{"span_teeth":3.5,
          "entry":{"width_mm":3.3,"lift_degrees":0},"exit":{"width_mm":3.3,"lift_degrees":0}}}

   - Right answer: it stops, and fails, by rules 5 and 8 in NOTES.md. In the program's own picture, the tooth
     that's due at 209.5 s is never released, and the catch stays at -1.516° from 209.6 s to the end.
     Run on, it releases nothing after 208.531 s.
   - The program says "The clock ticks evenly", settled after 210.043 s, and "It passes". With
     `--tilt 0.3 --inspect`, it offers this same clock as the repair: "--deepen 0.0 --tilt 0.00".
   - It isn't just that weight. With 387, 390, 391, 394, 395, 396 or 398 g it's even and passes too. Run on,
     these stop 5 to 850 s after the reported run ends, and all but one within 3 Q periods.
   - Nor is it just that wheel. This one is "even" and settled after 300 s, and stops at 311 s when it's run
     on. With `start_degrees` 3.1 in place of 3, the program itself says that it stops.

         {"pendulum":{"bob_grams":253},"catch":{"entry":{"lift_degrees":0,"depth_degrees":0.6},
          "exit":{"lift_degrees":0,"depth_degrees":0.6}}}

   - Every clock found to stop that soon has a lift of 0.04° or less, and a bob within about 3% of the
     heaviest that's called even.
2. **A stopped clock with a short tooth is told that the wrong face is at fault.**
   - Input: `{"wheel":{"worn":[{"tooth":1,"shorter_mm":0.2}]},"pendulum":{"start_degrees":1}}`.
   - Right answer: the exit face doesn't let go, since the catch draws it out only 1.14° of the 1.30° that
     it needs. The entry face let its tooth go at 0.718 s, and every later touch in the report's own list
     of phases is on the exit face.
   - The program says "No tooth is released after 0.718 s: the entry face lets go at 1.300°, and the catch
     turns only to 1.071°." Setting the entry face's depth to 0.8 releases no more teeth.
   - Of 543 drawn clocks that stopped, 6 blame the entry face and end locked on the exit face. All 6 have a
     short tooth, and they'd run for 14 to 68 s.

### For the owner to decide
1. **Should a swing that has died away be called "wide enough"?** With `lift_degrees` 0 on both faces, the
   default clock's swing falls from 3° to 1.32°, and it stops. The report says "though the swing is wide
   enough. Check the drive, the span and the faces' widths." Those three are the healthy clock's, and it
   still stopped with each of five drives from 0.04 to 3 N. The lift, its only fault, isn't mentioned.
   A lift of 0.1 gets the same advice.
