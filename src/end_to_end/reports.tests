// Whole reports, to the letter.
import server/scenarios { read_file, run_command }
import ./command { with_design }

// The command has to succeed, and save a picture whose title is the report's verdict.
fn report_of(command: Str) -> Text {
  result = run_command(command)
  expect result.exit_code == 0 and result.stderr == ""
  expect read_file("clock.svg")?.contains("<title>{result.stdout.cut('.').0}</title>") == true
  result.stdout
}

test "the report of a healthy clock lists just the phases that were asked for" with scenarios {
  with_design(`{}`, () => {
    expect report_of("--from 1.6 --length 0.1 --slow 100") == """
      The clock ticks evenly.
      Its swing has settled at 3.14° each way after 240.050 s.

      The last 60 beats
        on the entry face  1.0013 s
        on the exit face   1.0002 s
        limp               0.06% on average, 0.10% at worst (up to 1.00% is even)

      The whole run
        teeth released     240, so the hand is at mark 0 of 60
        teeth skipped      0
        deepest sink       0.00009 mm (the tolerance is 0.01 mm)

      Phases in the SVG
        1.600 s               44.6 ms  pushing on the exit face
        1.645 s               22.9 ms  dropping free
        1.668 s               32.4 ms  locked on the entry face

      """
  })
}

test "the report of a clock with a short tooth logs each skip" with scenarios {
  design = `
    {
      "wheel": {"worn": [{"tooth": 7, "shorter_mm": 1}]},
      "pendulum": {"quality": 30},
      "drive_newtons": 0.5
    }
    `
  with_design(design, () => {
    expect report_of("clock.json") == """
      The clock skips.
      Its swing has settled at 3.08° each way after 120.025 s.
      The wheel halted the pendulum 1 time, first at 80.826 s.

      The last 60 beats
        on the entry face  1.0019 s
        on the exit face   0.9936 s
        limp               0.66% on average, 16.83% at worst (up to 1.00% is even)

      No tilt is suggested: none was found that keeps the clock going more evenly, with no skips.

      The whole run
        teeth released     128, so the hand is at mark 8 of 60
        teeth skipped      8
        deepest sink       0.00008 mm (the tolerance is 0.01 mm)

      Phases in the SVG
        9.698 s              764.2 ms  locked on the entry face
        10.462 s               0.9 ms  dropping free
        10.463 s             213.4 ms  pushing on the entry face
        10.677 s              10.0 ms  dropping free
        10.686 s             780.1 ms  locked on the exit face
        11.467 s               1.5 ms  dropping free
        11.468 s             211.5 ms  pushing on the exit face
        11.679 s              27.3 ms  dropping free
        11.707 s             761.7 ms  locked on the entry face
        12.469 s               1.2 ms  dropping free
        12.470 s             212.2 ms  pushing on the entry face
        12.682 s              10.0 ms  dropping free
        12.692 s             780.2 ms  locked on the exit face
        13.472 s               1.4 ms  dropping free
        13.473 s             211.3 ms  pushing on the exit face
        13.685 s               9.9 ms  dropping free
        13.695 s               4.1 ms  locked on the entry face

      Skipped teeth
        11.698 s           tooth 7 passed the entry face untouched, after tooth 29 left the exit face
        11.705 s           tooth 30 passed the exit face untouched, after tooth 7 left the entry face
        25.358 s           tooth 15 passed the entry face untouched, after tooth 7 left the exit face
        25.652 s           tooth 8 passed the exit face within the same swing, after tooth 15 left the entry face
        67.789 s           tooth 7 passed the entry face untouched, after tooth 29 left the exit face
        67.795 s           tooth 30 passed the exit face untouched, after tooth 7 left the entry face
        80.825 s           tooth 7 passed the exit face untouched, after tooth 14 left the entry face
        80.857 s           tooth 15 passed the entry face untouched, after tooth 7 left the exit face

      """
  })
}

test "the report of a clock that limps in its watch ends at the first stumble" with scenarios {
  set_time_limit(120s)
  with_design(`{}`, () => {
    expect report_of("--deepen -1.15") == """
      The clock limps.
      Its swing is 0.49° each way after 1201.527 s, and hasn't settled.
      The wheel halted the pendulum 8 times, first at 200.048 s.

      The last 60 beats
        on the entry face  0.9163 s
        on the exit face   0.9198 s
        limp               0.53% on average, 15.45% at worst (up to 1.00% is even)

      No tilt is suggested: none was found that keeps the clock going more evenly, with no skips.

      The whole run
        teeth released     1303, so the hand is at mark 43 of 60
        teeth skipped      0
        deepest sink       0.00002 mm (the tolerance is 0.01 mm)

      Phases in the SVG
        1197.526 s           525.6 ms  pushing on the entry face
        1198.052 s            41.8 ms  dropping free
        1198.093 s           314.2 ms  locked on the exit face
        1198.408 s           562.1 ms  pushing on the exit face
        1198.970 s            42.1 ms  dropping free
        1199.012 s           316.2 ms  locked on the entry face
        1199.328 s           566.1 ms  pushing on the entry face
        1199.894 s            41.8 ms  dropping free
        1199.936 s           312.2 ms  locked on the exit face
        1200.248 s           564.1 ms  pushing on the exit face
        1200.812 s            42.1 ms  dropping free
        1200.854 s             0.1 ms  locked on the entry face
        1200.854 s           630.1 ms  pushing on the entry face
        1201.484 s            42.4 ms  dropping free
        1201.527 s             0.1 ms  locked on the exit face

      """
  })
}

test "a clock whose wheel is wedged against a face is said to stop" with scenarios {
  design = `
    {
      "wheel": {
        "teeth": 20, "radius_mm": 20.8, "inertia_grams": 2,
        "worn": [{"tooth": 19, "shorter_mm": 1.242}, {"tooth": 8, "shorter_mm": 0.301}]
      },
      "tooth": {"height_mm": 3.346, "tip_mm": 0.32, "root_mm": 2.339, "lean_degrees": 1.634},
      "catch": {
        "span_teeth": 3.5, "tilt_degrees": 0.18,
        "entry": {"width_mm": 1.346, "depth_degrees": 1.589, "lift_degrees": 3.425},
        "exit": {"width_mm": 2.947, "depth_degrees": 2.015, "lift_degrees": 1.335}
      },
      "pendulum": {"length_mm": 743.419, "bob_grams": 726.816, "quality": 204.833, "start_degrees": 4.3},
      "drive_newtons": 0.097, "friction": 0.133, "tolerance_mm": 0.1
    }
    `
  with_design(design, () => {
    expect report_of("clock.json") == """
      The clock stops.
      No tooth is released after 68.998 s: the entry face lets go at 1.589°, and the catch turns only to -2.015°.

      The last 40 beats
        on the entry face  0.7925 s
        on the exit face   0.9396 s
        limp               8.73% on average, 21.51% at worst (up to 1.00% is even)

      No tilt is suggested: none was found that keeps the clock going more evenly, with no skips.

      The whole run
        teeth released     90, so the hand is at mark 10 of 40
        teeth skipped      10
        deepest sink       0.03880 mm (the tolerance is 0.1 mm)

      Phases in the SVG
        67.268 s               2.7 ms  dropping free
        67.271 s             472.3 ms  locked on the entry face
        67.743 s               0.2 ms  dropping free
        67.743 s             308.5 ms  pushing on the entry face
        68.052 s               6.6 ms  dropping free
        68.058 s             301.0 ms  locked on the exit face
        68.360 s             508.6 ms  pushing on the exit face
        68.868 s               1.0 ms  dropping free
        68.869 s             129.1 ms  pushing on the exit face
        68.998 s               4.8 ms  dropping free
        69.003 s             109.0 ms  locked on the entry face
        69.112 s            1616.2 ms  dropping free

      Skipped teeth
        2.270 s            tooth 19 passed the exit face untouched, after tooth 2 left the entry face
        2.273 s            tooth 3 passed the entry face untouched, after tooth 19 left the exit face
        29.170 s           tooth 19 passed the entry face untouched, after tooth 15 left the exit face
        29.175 s           tooth 16 passed the exit face untouched, after tooth 19 left the entry face
        33.436 s           tooth 19 passed the exit face untouched, after tooth 2 left the entry face
        33.440 s           tooth 3 passed the entry face untouched, after tooth 19 left the exit face
        60.346 s           tooth 19 passed the entry face untouched, after tooth 15 left the exit face
        60.352 s           tooth 16 passed the exit face untouched, after tooth 19 left the entry face
        64.601 s           tooth 19 passed the exit face untouched, after tooth 2 left the entry face
        64.605 s           tooth 3 passed the entry face untouched, after tooth 19 left the exit face

      """
  })
}

test "the report of a clock with a face too wide says that the catch jams" with scenarios {
  with_design(`{"catch": {"exit": {"width_mm": 3}}}`, () => {
    expect report_of("clock.json") == """
      The clock stops.
      No tooth is ever released: the catch jams against the wheel.
      The wheel halted the pendulum 1 time, first at 0.541 s.

      There are too few beats to compare.

      No tilt is suggested: none was found that makes the clock tick evenly.

      The whole run
        teeth released     0, so the hand is at mark 0 of 60
        teeth skipped      0
        deepest sink       0.00000 mm (the tolerance is 0.01 mm)

      Phases in the SVG
        0.000 s              362.9 ms  locked on the entry face
        0.363 s              177.4 ms  locked on the exit face
        0.540 s                2.6 ms  pushing on the entry face
        0.543 s             1010.2 ms  pushing on the exit face
        1.553 s             1098.2 ms  locked on the exit face
        2.651 s             1010.2 ms  pushing on the exit face
        3.661 s              339.3 ms  locked on the exit face

      """
  })
}

test "the report of a clock that won't start gives a tilt, but no clicks that would limp"
    with scenarios {
  with_design(`{}`, () => {
    expect report_of("--tilt 1.8 --click 0.25") == """
      The clock stops.
      No tooth is released after 0.446 s: the exit face lets go at 1.300°, and the catch turns only to 1.204°.

      There are too few beats to compare.

      Suggestion: turn the catch 1.80° counterclockwise (--tilt 0.00).
      Run again with that tilt, the limp was 0.06% on average, 0.10% at worst.
      With clicks of 0.25°, no turn is suggested: the nearest click wasn't found to make the clock tick evenly.

      The whole run
        teeth released     1, so the hand is at mark 1 of 60
        teeth skipped      0
        deepest sink       0.00010 mm (the tolerance is 0.01 mm)

      Phases in the SVG
        0.000 s              188.0 ms  locked on the entry face
        0.188 s                4.1 ms  dropping free
        0.192 s              254.4 ms  pushing on the entry face
        0.447 s               23.1 ms  dropping free
        0.470 s             1150.3 ms  locked on the exit face
        1.620 s                4.8 ms  dropping free
        1.625 s              378.6 ms  pushing on the exit face
        2.003 s              389.3 ms  locked on the exit face
        2.393 s                4.6 ms  dropping free
        2.397 s             1243.4 ms  locked on the exit face
        3.641 s                6.0 ms  dropping free
        3.647 s              354.1 ms  pushing on the exit face

      """
  })
}
