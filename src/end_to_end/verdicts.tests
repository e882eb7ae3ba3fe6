// What the command says of a clock that stops, or has little to spare.
import server/scenarios { read_file, run_command }
import ./command { opening, with_design }

test "a clock that stops is an answer, and not an error" with scenarios {
  with_design(`{"drive_newtons": 0}`, () => {
    result = run_command("clock.json")
    expect result.exit_code == 0 and result.stdout.starts_with("The clock stops.\n")
  })
}

test "a clock that's even until it stops is said to stop, and gets no tilt" with scenarios {
  with_design(`{"drive_newtons": 0.01152}`, () => {
    expect opening("clock.json") == """
      The clock stops.
      No tooth is released after 535.662 s: the swing barely clears the entry face, which comes to rest on the tooth's tip.

      The last 60 beats
        on the entry face  1.0018 s
        on the exit face   1.0020 s
        limp               0.08% on average, 0.26% at worst (up to 1.00% is even)
      """
  })
}

const no_lift = `
  {
    "wheel": {"teeth": 15},
    "pendulum": {"bob_grams": 392},
    "catch": {
      "span_teeth": 3.5,
      "entry": {"width_mm": 3.3, "lift_degrees": 0},
      "exit": {"width_mm": 3.3, "lift_degrees": 0}
    }
  }
  `

test "a clock that stops just as its swing has settled is said to stop, and fails" with scenarios {
  set_time_limit(120s)
  with_design(no_lift, () => {
    said = run_command("clock.json --inspect").stdout
    expect said.cut_text("\n\nThe whole run\n").0 == """
      The clock stops.
      No tooth is released after 208.531 s, though the swing is wide enough. Check the drive, the span, and the faces' widths and lifts.

      The last 30 beats
        on the entry face  1.0099 s
        on the exit face   1.0164 s
        limp               0.33% on average, 0.35% at worst (up to 1.00% is even)
      """
    expect said.ends_with("""
        209.557 s            974.8 ms  locked on the exit face

      Inspection of the last 30 landings
        least lock         entry 2.81°, exit 2.81°
        least drop         entry 0.88 mm, exit 0.88 mm
      It fails.
        The clock stops.
      Repair: it passes with --deepen -0.1.

      """)
  })
}

test "a tilt at which a clock stops while it's watched isn't suggested, or given as its repair"
    with scenarios {
  set_time_limit(120s)
  with_design(no_lift, () => {
    said = run_command("clock.json --tilt 0.3 --inspect").stdout
    expect said.contains("It fails.") and not said.contains("--tilt 0.00")
  })
}

test "a clock that stops soon after its swing has settled is said to stop" with scenarios {
  face = `{"lift_degrees": 0, "depth_degrees": 0.6}`
  faces = "\"catch\": \{\"entry\": {face}, \"exit\": {face}}"
  with_design("\{\"pendulum\": \{\"bob_grams\": 253}, {faces}}", () => {
    expect opening("clock.json") == """
      The clock stops.
      No tooth is released after 311.185 s, though the swing is wide enough. Check the drive, the span, and the faces' widths and lifts.

      The last 60 beats
        on the entry face  1.0520 s
        on the exit face   1.0464 s
        limp               0.28% on average, 0.59% at worst (up to 1.00% is even)
      """
  })
}

test "a clock that's even until its wheel runs away is said to skip" with scenarios {
  set_time_limit(120s)
  design = `
    {
      "wheel": {"inertia_grams": 2300},
      "drive_newtons": 0.027,
      "pendulum": {"start_degrees": 4, "quality": 53},
      "catch": {
        "entry": {"depth_degrees": -0.05, "width_mm": 0.6},
        "exit": {"depth_degrees": -0.05, "width_mm": 0.6}
      }
    }
    `
  with_design(design, () => {
    said = run_command("clock.json").stdout
    expect said.cut_text("\n  deepest sink").0 == """
      The clock skips.
      By 589.840 s, the wheel had spun a whole turn with every tooth skipping.

      The last 60 beats
        on the entry face  1.0166 s
        on the exit face   0.9481 s
        limp               7.86% on average, 55.61% at worst (up to 1.00% is even)

      Suggestion: turn the catch 0.01° counterclockwise (--tilt -0.01).
      Run again with that tilt, the limp was 5.10% on average, 6.19% at worst.

      The whole run
        teeth released     695, so the hand is at mark 35 of 60
        teeth skipped      92
      """
    expect said.count(" passed the ") == 92
    expect said.contains("Skipped teeth\n  573.639 s          tooth 20 passed the exit face")
  })
}

test "a clock that stumbles every few minutes limps, and its picture shows a stumble"
    with scenarios {
  set_time_limit(120s)
  with_design(`{}`, () => {
    said = opening("clock.json --deepen -1.15")
    expect said.starts_with("The clock limps.\nIts swing is 0.49° each way after 1201.527 s,")
    expect said.contains("15.45% at worst")
    svg = read_file("clock.svg") else ""
    expect svg.contains("The clock limps")
      and svg.contains(">0.918 s<")
      and svg.contains(">0.673 s<")
  })
}

test "a clock that comes through its watch is reported as it was when it settled" with scenarios {
  set_time_limit(120s)
  with_design(`{"drive_newtons": 0.016}`, () => {
    said = run_command("clock.json --inspect").stdout
    expect said.starts_with(
      "The clock ticks evenly.\nIts swing has settled at 1.52° each way after 540.113 s.\n"
    )
    expect said.contains("teeth released     539,") and said.contains("SVG\n  488.324 s")
    expect said.ends_with("  spare swing        entry 0.21°, exit 0.21°\nIt passes.\n")
  })
}

test "a clock with a short tooth that stops on the exit face isn't told to reset the entry face"
    with scenarios {
  design =
    `{"wheel": {"worn": [{"tooth": 1, "shorter_mm": 0.2}]}, "pendulum": {"start_degrees": 1}}`
  with_design(design, () => {
    expect opening("clock.json") == """
      The clock stops.
      No tooth is released after 0.718 s: the exit face lets go at 1.300°, and the catch turns only to 1.139°.

      There are too few beats to compare.

      No tilt is suggested: none was found that makes the clock tick evenly.
      """
  })
}
