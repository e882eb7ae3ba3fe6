// These tests run the real main on a simulated machine.
import random
import server/scenarios { CommandResult, read_file, run_command, write_file }

fn with_design(text: Str, scene: fn()) {
  scenarios.run(main, autostart: false, files: [("clock.json", text)], scene)
}

fn refusal(message: Str) -> CommandResult {
  CommandResult { exit_code: 2, stderr: "escapement: {message}\n" }
}

test "a bad design is refused with its reason" with scenarios {
  with_design(`{"tooth": {"tip_mm": 2}}`, () => {
    expect run_command("clock.json") == refusal("a tooth's tip can't be wider than its root")
    expect run_command("lost.json") == refusal(`"lost.json": no such file or folder`)
  })
}

test "a number out of range is refused with its place" with scenarios {
  with_design(`{"pendulum": {"length_mm": 1}}`, () => {
    expect run_command("clock.json") == refusal(`"pendulum.length_mm": must be 50 to 20000`)
  })
}

test "a catch that doesn't fit is refused" with scenarios {
  with_design(`{"pendulum": {"start_degrees": 12}}`, () => {
    expect run_command("clock.json")
      == refusal("at the pendulum's starting swing, the catch doesn't fit between the teeth")
  })
}

test "a clock that stops is an answer, and not an error" with scenarios {
  with_design(`{"drive_newtons": 0}`, () => {
    result = run_command("clock.json")
    expect result.exit_code == 0 and result.stdout.starts_with("The clock stops.\n")
  })
}

fn between(text: Str, before: Str, after: Str) -> Text {
  rest = text.cut_text(before).1 else panic("the report doesn't say {before}")
  rest.cut_text(after).0
}

test "the suggested option gives just the limp that was promised" with scenarios {
  with_design(`{"catch": {"tilt_degrees": 0.25, "exit": {"depth_degrees": 1.7}}}`, () => {
    first = run_command("clock.json").stdout
    expect first.starts_with("The clock limps.") and first.contains("° counterclockwise")
    second = run_command("clock.json --tilt {between(first, "(--tilt ", ")")}").stdout
    expect second.starts_with("The clock ticks evenly.") and not second.contains("Suggestion")
    expect between(second, "  limp  ", " (").trim() == between(first, "the limp was ", ".\n")
  })
}

// The entry face is on the left, so a clockwise turn lifts it. In the last two cases, the way to
// turn isn't the sign of the new tilt.
test "a student who turns the catch as the words say gets an even beat" with scenarios {
  (tilt, entry_depth, exit_depth, advice) = each(
    (0.0, 1.9, 1.3, "0.30° clockwise (--tilt 0.30)"),
    (0.0, 1.3, 1.9, "0.30° counterclockwise (--tilt -0.30)"),
    (0.9, 1.9, 1.3, "0.60° counterclockwise (--tilt 0.30)"),
    (-0.9, 1.3, 1.9, "0.60° clockwise (--tilt -0.30)"),
  )
  faces = """
    "entry": \{"depth_degrees": {entry_depth}}, "exit": \{"depth_degrees": {exit_depth}}
    """
  with_design("\{\"catch\": \{\"tilt_degrees\": {tilt}, {faces}}}", () => {
    said = between(run_command("clock.json").stdout, "Suggestion: turn the catch ", ".\n")
    expect said == advice

    amount = said.cut_text("°").0.to_float() else panic("the turn is a number")
    turned = if said.contains("° clockwise") { tilt + amount } else { tilt - amount }
    expect run_command("clock.json --tilt {turned}").stdout.starts_with("The clock ticks evenly.")
  })
}

// The report as far as the end of its advice.
fn opening(command: Str) -> Text {
  result = run_command(command)
  expect result.exit_code == 0
  result.stdout.cut_text("\n\nThe whole run\n").0
}

test "a clock that's too far out of beat to start is given a tilt" with scenarios {
  with_design(`{}`, () => {
    expect opening("clock.json --tilt 1.8") == """
      The clock stops.
      No tooth is released after 0.446 s: the exit face lets go at 1.300°, and the catch turns only to 1.204°.

      There are too few beats to compare.

      Suggestion: turn the catch 1.80° counterclockwise (--tilt 0.00).
      Run again with that tilt, the limp was 0.06% on average, 0.10% at worst.
      """
  })
}

test "a clock with one face too deep ever to let go is given a tilt" with scenarios {
  with_design(
    `{"catch": {"entry": {"depth_degrees": 3.1}, "exit": {"depth_degrees": 0.1}}}`,
    () => {
      expect opening("clock.json") == """
        The clock stops.
        No tooth is ever released: the entry face lets go at 3.100°, and the catch turns only to 3.001°.

        There are too few beats to compare.

        Suggestion: turn the catch 1.50° clockwise (--tilt 1.50).
        Run again with that tilt, the limp was 0.05% on average, 0.10% at worst.
        """
    },
  )
}

test "a clock that limps at the centering tilt is given the even one nearby" with scenarios {
  with_design(`{"catch": {"span_teeth": 7.4, "tilt_degrees": 2}}`, () => {
    expect opening("clock.json") == """
      The clock stops.
      No tooth is released after 0.424 s: the exit face lets go at 1.300°, and the catch turns only to 1.000°.

      There are too few beats to compare.

      Suggestion: turn the catch 2.07° counterclockwise (--tilt -0.07).
      Run again with that tilt, the limp was 0.05% on average, 0.09% at worst.
      """
  })
}

test "a clock with too few beats is told when no tilt was found" with scenarios {
  with_design(`{"drive_newtons": 0.01, "catch": {"tilt_degrees": 1.8}}`, () => {
    expect opening("clock.json") == """
      The clock stops.
      No tooth is released after 0.447 s: the exit face lets go at 1.300°, and the catch turns only to 1.159°.

      There are too few beats to compare.

      No tilt is suggested: none was found that makes the clock tick evenly.
      """
  })
}

test "a clock that limps for a minute and stops is given the tilt at which it's even"
    with scenarios {
  design =
    `{"drive_newtons": 0.02, "catch": {"tilt_degrees": 0.5}, "pendulum": {"start_degrees": 2}}`
  with_design(design, () => {
    expect opening("clock.json") == """
      The clock stops.
      No tooth is released after 62.049 s: the swing barely clears the exit face, which comes to rest on the tooth's tip.

      The last 60 beats
        on the entry face  0.7248 s
        on the exit face   1.2776 s
        limp               27.58% on average, 33.74% at worst (up to 1.00% is even)

      Suggestion: turn the catch 0.50° counterclockwise (--tilt 0.00).
      Run again with that tilt, the limp was 0.10% on average, 0.16% at worst.
      """
  })
}

test "a weak clock isn't left limping a hundredth of a degree from even" with scenarios {
  with_design(`{"drive_newtons": 0.013, "catch": {"tilt_degrees": 0.5}}`, () => {
    expect opening("clock.json") == """
      The clock stops.
      No tooth is released after 98.700 s: the exit face lets go at 1.300°, and the catch turns only to 1.299°.

      The last 60 beats
        on the entry face  0.7722 s
        on the exit face   1.2304 s
        limp               22.83% on average, 32.70% at worst (up to 1.00% is even)

      Suggestion: turn the catch 0.50° counterclockwise (--tilt 0.00).
      Run again with that tilt, the limp was 0.11% on average, 0.19% at worst.
      """
  })
}

test "a clock that's even until it stops is said to stop, and gets no tilt" with scenarios {
  with_design(`{"drive_newtons": 0.01152}`, () => {
    expect opening("clock.json") == """
      The clock stops.
      No tooth is released after 535.662 s: the swing barely clears the entry face, which comes to rest on the tooth's tip.

      The last 60 beats
        on the entry face  1.0018 s
        on the exit face   1.0020 s
        limp               0.08% on average, 0.26% at worst (up to 1.00% is even)
      """
  })
}

const no_lift = `
  {
    "wheel": {"teeth": 15},
    "pendulum": {"bob_grams": 392},
    "catch": {
      "span_teeth": 3.5,
      "entry": {"width_mm": 3.3, "lift_degrees": 0},
      "exit": {"width_mm": 3.3, "lift_degrees": 0}
    }
  }
  `

test "a clock that stops just as its swing has settled is said to stop, and fails" with scenarios {
  set_time_limit(120s)
  with_design(no_lift, () => {
    said = run_command("clock.json --inspect").stdout
    expect said.cut_text("\n\nThe whole run\n").0 == """
      The clock stops.
      No tooth is released after 208.531 s, though the swing is wide enough. Check the drive, the span, and the faces' widths and lifts.

      The last 30 beats
        on the entry face  1.0099 s
        on the exit face   1.0164 s
        limp               0.33% on average, 0.35% at worst (up to 1.00% is even)
      """
    expect said.ends_with("""
        209.557 s            974.8 ms  locked on the exit face

      Inspection of the last 30 landings
        least lock         entry 2.81°, exit 2.81°
        least drop         entry 0.88 mm, exit 0.88 mm
      It fails.
        The clock stops.
      Repair: it passes with --deepen -0.1.

      """)
  })
}

test "a tilt at which a clock stops while it's watched isn't suggested, or given as its repair"
    with scenarios {
  set_time_limit(120s)
  with_design(no_lift, () => {
    said = run_command("clock.json --tilt 0.3 --inspect").stdout
    expect said.contains("It fails.") and not said.contains("--tilt 0.00")
  })
}

test "a clock that stops soon after its swing has settled is said to stop" with scenarios {
  face = `{"lift_degrees": 0, "depth_degrees": 0.6}`
  faces = "\"catch\": \{\"entry\": {face}, \"exit\": {face}}"
  with_design("\{\"pendulum\": \{\"bob_grams\": 253}, {faces}}", () => {
    expect opening("clock.json") == """
      The clock stops.
      No tooth is released after 311.185 s, though the swing is wide enough. Check the drive, the span, and the faces' widths and lifts.

      The last 60 beats
        on the entry face  1.0520 s
        on the exit face   1.0464 s
        limp               0.28% on average, 0.59% at worst (up to 1.00% is even)
      """
  })
}

test "a clock that's even until its wheel runs away is said to skip" with scenarios {
  set_time_limit(120s)
  design = `
    {
      "wheel": {"inertia_grams": 2300},
      "drive_newtons": 0.027,
      "pendulum": {"start_degrees": 4, "quality": 53},
      "catch": {
        "entry": {"depth_degrees": -0.05, "width_mm": 0.6},
        "exit": {"depth_degrees": -0.05, "width_mm": 0.6}
      }
    }
    `
  with_design(design, () => {
    said = run_command("clock.json").stdout
    expect said.cut_text("\n  deepest sink").0 == """
      The clock skips.
      By 589.840 s, the wheel had spun a whole turn with every tooth skipping.

      The last 60 beats
        on the entry face  1.0166 s
        on the exit face   0.9481 s
        limp               7.86% on average, 55.61% at worst (up to 1.00% is even)

      Suggestion: turn the catch 0.01° counterclockwise (--tilt -0.01).
      Run again with that tilt, the limp was 5.10% on average, 6.19% at worst.

      The whole run
        teeth released     695, so the hand is at mark 35 of 60
        teeth skipped      92
      """
    expect said.count(" passed the ") == 92
    expect said.contains("Skipped teeth\n  573.639 s          tooth 20 passed the exit face")
  })
}

test "a clock that stumbles every few minutes limps, and its picture shows a stumble"
    with scenarios {
  set_time_limit(120s)
  with_design(`{}`, () => {
    said = opening("clock.json --deepen -1.15")
    expect said.starts_with("The clock limps.\nIts swing is 0.49° each way after 1201.527 s,")
    expect said.contains("15.45% at worst")
    svg = read_file("clock.svg") else ""
    expect svg.contains("The clock limps")
      and svg.contains(">0.918 s<")
      and svg.contains(">0.673 s<")
  })
}

test "a clock that comes through its watch is reported as it was when it settled" with scenarios {
  set_time_limit(120s)
  with_design(`{"drive_newtons": 0.016}`, () => {
    said = run_command("clock.json --inspect").stdout
    expect said.starts_with(
      "The clock ticks evenly.\nIts swing has settled at 1.52° each way after 540.113 s.\n"
    )
    expect said.contains("teeth released     539,") and said.contains("SVG\n  488.324 s")
    expect said.ends_with("  spare swing        entry 0.21°, exit 0.21°\nIt passes.\n")
  })
}

test "a clock whose wheel is wedged against a face is said to stop" with scenarios {
  design = `
    {
      "wheel": {
        "teeth": 20, "radius_mm": 20.8, "inertia_grams": 2,
        "worn": [{"tooth": 19, "shorter_mm": 1.242}, {"tooth": 8, "shorter_mm": 0.301}]
      },
      "tooth": {"height_mm": 3.346, "tip_mm": 0.32, "root_mm": 2.339, "lean_degrees": 1.634},
      "catch": {
        "span_teeth": 3.5, "tilt_degrees": 0.18,
        "entry": {"width_mm": 1.346, "depth_degrees": 1.589, "lift_degrees": 3.425},
        "exit": {"width_mm": 2.947, "depth_degrees": 2.015, "lift_degrees": 1.335}
      },
      "pendulum": {"length_mm": 743.419, "bob_grams": 726.816, "quality": 204.833, "start_degrees": 4.3},
      "drive_newtons": 0.097, "friction": 0.133, "tolerance_mm": 0.1
    }
    `
  with_design(design, () => {
    expect opening("clock.json")
      .starts_with("The clock stops.\nNo tooth is released after 68.998 s")
  })
}

test "a clock with a short tooth that stops on the exit face isn't told to reset the entry face"
    with scenarios {
  design =
    `{"wheel": {"worn": [{"tooth": 1, "shorter_mm": 0.2}]}, "pendulum": {"start_degrees": 1}}`
  with_design(design, () => {
    expect opening("clock.json") == """
      The clock stops.
      No tooth is released after 0.718 s: the exit face lets go at 1.300°, and the catch turns only to 1.139°.

      There are too few beats to compare.

      No tilt is suggested: none was found that makes the clock tick evenly.
      """
  })
}

test "the SVG shows the stretch and the speed that were asked for" with scenarios {
  with_design(`{}`, () => {
    expect run_command("").exit_code == 0
    expect read_file("clock.svg")?.contains("5 times slower") == true
    expect run_command("--from 10 --length 0.5 --slow 40 -o tick.svg").exit_code == 0
    svg = read_file("tick.svg") else ""
    expect svg.contains("10.000 s to 10.500 s") and svg.contains(`dur="20s"`)
  })
}

test "a refused command saves nothing, and never replaces the design" with scenarios {
  with_design(`{"drive_newtons": 0}`, () => {
    write_file("clock.txt", `{}`)
    expect run_command("clock.txt -o ./clock.txt")
      == refusal("the SVG would replace the design, so choose another name with --out")
    expect run_command("clock.json -o ./clock.json")
      == refusal(".json is for designs, so choose another name with --out")
    expect read_file("clock.txt") == `{}`
    expect run_command("clock.json --from 7").stderr.contains("past the end of the run, at 6.02")
    expect run_command(each("--length 0", "--slow 0", "--from -1", "--tilt 16")).exit_code == 2
    expect read_file("clock.json") == `{"drive_newtons": 0}` and read_file("clock.svg") is none
  })
}

test "an output name that ends in .json is refused, whether or not the file exists" with scenarios {
  with_design(`{"drive_newtons": 0.1}`, () => {
    result = run_command(
      each("-o clock.json", "clock.json --out New.JSON", "--out=./.jSoN", "lost.json -o clock.json")
    )
    expect result.exit_code == 2 and result.stdout == "" and result.stderr.contains("--out")
    expect ["New.JSON", ".jSoN", "clock.svg"].all(name => read_file(name) is none)
    expect run_command("clock.json").stdout
      .contains("has settled at 3.45° each way after 300.064 s")
  })
}

test "any other output name will do" with scenarios {
  with_design(`{"drive_newtons": 0}`, () => {
    name = each("json", "a.json.svg", "a.jsonl", "a.geojson", "notes.txt")
    expect run_command("clock.json -o {name}").exit_code == 0
    expect read_file(name)?.starts_with("<svg") == true
  })
}

test "an SVG that can't be saved is an error" with scenarios {
  with_design(`{}`, () => {
    result = run_command("-o nowhere/clock.svg")
    expect result.exit_code == 1 and result.stderr.contains("nowhere")
  })
}

// The second design has the depths that the first one ends up with.
test "--deepen changes the report, its reruns and the picture just as deeper faces do"
    with scenarios {
  files: List<(Str, [u8])> = [
    ("clock.json", `{"catch": {"entry": {"depth_degrees": 2}, "exit": {"depth_degrees": 1.5}}}`),
    ("shallow.json", `{"catch": {"entry": {"depth_degrees": 1.5}, "exit": {"depth_degrees": 1}}}`),
  ]

  scenarios.run(main, autostart: false, files: files, () => {
    result = run_command("clock.json --deepen -0.5")
    expect result.stdout.contains("Run again with that tilt")
    expect result == run_command("shallow.json -o shallow.svg")
    expect read_file("clock.svg") == read_file("shallow.svg")
  })
}

test "a depth that ends up out of range is refused" with scenarios {
  with_design(`{}`, () => {
    expect run_command("clock.json --deepen 14")
      == refusal("the entry face's depth would be 15.3, and must be -15 to 15")
    expect read_file("clock.svg") is none
  })
}

// What --inspect adds after a blank line. It has to leave the rest of the report and the picture
// alone.
fn inspected(command: Str) -> Text {
  plain = run_command("{command} -o plain.svg")
  result = run_command("{command} --inspect")
  expect plain.exit_code == 0 and result.exit_code == 0 and result.stderr == ""
  expect read_file("clock.svg") is some(svg) and read_file("plain.svg") == svg
  result.stdout.strip_prefix("{plain.stdout}\n") else panic("inspecting changed the report")
}

test "a healthy clock passes its inspection" with scenarios {
  with_design(`{}`, () => {
    expect inspected("clock.json") == """
      Inspection of the last 60 landings
        least lock         entry 0.80°, exit 0.80°
        least drop         entry 0.69 mm, exit 0.69 mm
        spare swing        entry 1.83°, exit 1.83°
      It passes.

      """
  })
}

test "an even clock whose teeth land on the slanted ends fails" with scenarios {
  with_design(`{}`, () => {
    expect inspected("clock.json --deepen -0.9") == """
      Inspection of the last 60 landings
        least lock         entry -1.08°, exit -1.08°
        least drop         entry 1.44 mm, exit 1.39 mm
        spare swing        entry 0.73°, exit 0.73°
      It fails.
        The entry face has too little lock on every tooth.
        The exit face has too little lock on every tooth.
      Repair: it passes with --deepen 0.0.

      """
  })
}

test "a short tooth spoils its own lock, and that of the next to land" with scenarios {
  with_design(`{"wheel": {"worn": [{"tooth": 7, "shorter_mm": 0.33}]}}`, () => {
    expect inspected("clock.json") == """
      Inspection of the last 60 landings
        least lock         entry -0.10°, exit -0.16°
        least drop         entry 0.68 mm, exit 0.69 mm
        spare swing        entry 1.81°, exit 1.81°
      It fails.
        The entry face has too little lock on teeth 7, 15.
        The exit face has too little lock on teeth 7, 30.
      Repair: it passes with --deepen 0.2.

      """
  })
}

test "a weak clock fails for too little spare swing" with scenarios {
  set_time_limit(120s)
  with_design(`{"drive_newtons": 0.014}`, () => {
    expect inspected("clock.json") == """
      Inspection of the last 60 landings
        least lock         entry 0.68°, exit 0.68°
        least drop         entry 0.69 mm, exit 0.69 mm
        spare swing        entry 0.12°, exit 0.12°
      It fails.
        The entry face has too little spare swing.
        The exit face has too little spare swing.
      Repair: it passes with --deepen -0.1.

      """
  })
}

test "a clock that's too far out of beat to start has too few landings to inspect" with scenarios {
  with_design(`{}`, () => {
    expect inspected("clock.json --tilt 1.8") == """
      There are too few landings to inspect.
      It fails.
        The clock stops.
      Repair: it passes with --deepen 0.0 --tilt 0.00.

      """
  })
}

test "a clock that stops has no spare swing" with scenarios {
  set_time_limit(120s)
  with_design(`{"drive_newtons": 0.0108}`, () => {
    expect inspected("clock.json") == """
      Inspection of the last 60 landings
        least lock         entry 0.58°, exit 0.58°
        least drop         entry 0.69 mm, exit 0.69 mm
      It fails.
        The clock stops.
      No repair was found within 1.0° of depth.

      """
  })
}

test "a catch that touches the rim fails" with scenarios {
  with_design(`{"tooth": {"height_mm": 1.54}}`, () => {
    expect inspected("clock.json") == """
      Inspection of the last 60 landings
        least lock         entry 0.79°, exit 0.79°
        least drop         entry 0.69 mm, exit 0.69 mm
        spare swing        entry 1.66°, exit 1.66°
      It fails.
        The catch touches the wheel's rim.
      Repair: it passes with --deepen -0.3 --tilt 0.05.

      """
  })
}

test "a clock that skips fails, and its inspection comes after the log" with scenarios {
  with_design(`{}`, () => {
    expect inspected("clock.json --deepen -6.3") == """
      There are too few landings to inspect.
      It fails.
        The clock skips.
      Repair: it passes with --deepen 0.0.

      """
  })
}

test "a repair keeps the tilt that the clock ran with, and doesn't name it" with scenarios {
  set_time_limit(120s)
  with_design(
    `{"catch": {"entry": {"depth_degrees": 2.5}, "exit": {"depth_degrees": -1.3}}}`,
    () => {
      expect inspected("clock.json --tilt 1.9").ends_with("Repair: it passes with --deepen 0.4.\n")
      expect inspected("clock.json --tilt 1.9 --deepen 0.3").contains("It fails.")
      expect inspected("clock.json --tilt 1.9 --deepen 0.4").ends_with("It passes.\n")
    },
  )
}

// With a low Q a run is short. These clocks are out of beat, worn, weak, too deep or too shallow.
fn faulty_design(edit rng: random.Rng) -> Text {
  worn = if rng.chance(0.3) {
    "\{\"tooth\": 7, \"shorter_mm\": {0.1 + 0.4 * rng.float()}}"
  } else {
    ""
  }

  """
    \{
      "wheel": \{"worn": [{worn}]},
      "tooth": \{"height_mm": {1.5 + rng.float()}},
      "catch": \{"entry": \{"depth_degrees": {0.4 + rng.float()}}, "exit": \{"depth_degrees": {0.4 + rng.float()}}},
      "pendulum": \{"quality": 20, "start_degrees": 2.5},
      "drive_newtons": {0.1 + 0.7 * rng.float()}
    }
    """
}

test "a student who reruns a clock with its repair sees it pass" with scenarios {
  set_time_limit(120s)
  var rng = random.new(0), repairs = List<Text>()
  with_design(`{}`, () => {
    for _ in 0..10 {
      write_file("clock.json", faulty_design(edit rng))
      (tilt, deepen) = (0.6 * rng.float() - 0.3, 1.5 * rng.float() - 1.2)
      said = inspected("clock.json --tilt {tilt} --deepen {deepen}")
      expect said.contains("It fails.") == (said.contains("Repair: ") or said.contains("No repair"))
      if not said.contains("Repair: ") { continue }

      options = between(said, "Repair: it passes with ", ".\n")
      kept = if options.contains("--tilt") { "" } else { " --tilt {tilt}" }
      expect run_command("clock.json --inspect {options}{kept}").stdout.ends_with("\nIt passes.\n")
      repairs.push(options)
    }
  })

  // Otherwise this could pass with no repairs at all.
  expect 0 < repairs.count(options => options.contains("--tilt")) < repairs.size
}

// The line that --click adds, if any. It has to follow the two that suggest a tilt, and leave the
// rest of the report and the picture alone.
fn click_line(command: Str, click: Str) -> Text? {
  plain = run_command("{command} -o plain.svg")
  result = run_command("{command} --click {click}")
  expect plain.exit_code == 0 and result.exit_code == 0 and result.stderr == ""
  expect read_file("clock.svg") is some(svg) and read_file("plain.svg") == svg
  if not plain.stdout.contains("Suggestion: ") {
    expect result.stdout == plain.stdout
    return none
  }

  line = between(result.stdout, " at worst.\n", "\n")
  expect result.stdout == plain.stdout.replace(" at worst.\n", " at worst.\n{line}\n")
  line
}

test "--click gives a suggested tilt in clicks too" with scenarios {
  recoil = """
    \{
      "tooth": \{"lean_degrees": 28},
      "catch": \{"entry": \{"recoil_degrees": 20}, "exit": \{"depth_degrees": 1.8, "recoil_degrees": 20}},
      "pendulum": \{"length_mm": 248, "bob_grams": 400, "quality": 150, "start_degrees": 3.5},
      "drive_newtons": 0.06
    }
    """
  with_design(`{"catch": {"tilt_degrees": 0.6}}`, () => {
    write_file("recoil.json", recoil)
    (command, click, line) = each(
      ("clock.json", "0.25", "0.25°, turn it 2 clicks counterclockwise (--tilt 0.10)."),
      ("recoil.json", "0.25", "0.25°, turn it 1 click counterclockwise (--tilt -0.25)."),
      ("clock.json --tilt -0.6", "0.4", "0.40°, turn it 2 clicks clockwise (--tilt 0.20)."),
      ("clock.json --tilt 1.8", "0.3", "0.30°, turn it 6 clicks counterclockwise (--tilt 0.00)."),
    )
    expect click_line(command, click) == "With clicks of {line}"
  })
}

test "a report that suggests no tilt says nothing of clicks" with scenarios {
  with_design(each(`{}`, `{"drive_newtons": 0.01, "catch": {"tilt_degrees": 1.8}}`), () => {
    expect click_line("clock.json", "5") is none
  })
}

test "a repair names the exact tilt, and not the one that the clicks give" with scenarios {
  with_design(`{"tooth": {"height_mm": 1.54}}`, () => {
    expect click_line("clock.json --inspect", "0.02")
      == "With clicks of 0.02°, turn it 3 clicks clockwise (--tilt 0.06)."
    expect inspected("clock.json --click 0.02")
      .ends_with("Repair: it passes with --deepen -0.3 --tilt 0.05.\n")
  })
}

test "clicks that wouldn't help aren't given" with scenarios {
  with_design(`{}`, () => {
    (tilt, click, aim) = each(
      ("0.6", "1.20", "keep the clock going more evenly"),
      ("0.6", "5.00", "keep the clock going more evenly"),
      ("1.8", "0.25", "make the clock tick evenly"),
    )
    expect click_line("clock.json --tilt {tilt}", click)
      == "With clicks of {click}°, no turn is suggested: the nearest click wasn't found to {aim}."
  })
}

test "a click must be a whole number of hundredths from 0.01 to 5" with scenarios {
  with_design(`{"drive_newtons": 0}`, () => {
    for click in ["0", "0.125", "0.009", "5.01", "-0.25", "1e99", "NaN", "fine", ""] {
      result = run_command("clock.json --click {click}")
      expect result.exit_code == 2 and result.stdout == "" and result.stderr.contains("--click")
    }

    expect read_file("clock.svg") is none
    for click in ["0.01", "0.07", ".5", "0.250", "5"] {
      expect run_command("clock.json --click {click}").exit_code == 0
    }
  })
}

fn number(text: Str) -> F64 { text.trim().to_float() else panic("{text} is a number") }

fn average_limp(report: Str) -> F64 { number(between(report, "  limp  ", "%")) }

test "a student who turns the clicks gets the tilt on their line, and a more even beat"
    with scenarios {
  set_time_limit(120s)
  var rng = random.new(0), turns = List<F64>()
  with_design(`{"pendulum": {"quality": 30}, "drive_newtons": 0.5}`, () => {
    for _ in 0..12 {
      (tilt, click) = (2.0 * rng.float() - 1.0, F64(rng.between(1, 100)) / 100.0)
      before = run_command("clock.json --deepen 0.1 --tilt {tilt} --click {click}").stdout
      if not before.contains("°, turn it ") { continue }

      said = between(before, "°, turn it ", ".\n")
      angle = number(said.cut(' ').0) * click
      turn = if said.contains(" clockwise") { angle } else { -angle }
      named = between(said, "(--tilt ", ")")
      expect number(named).is_near(tilt + turn, 0.005)
      after = run_command("clock.json --deepen 0.1 --tilt {named}").stdout
      expect average_limp(after) < average_limp(before)
      turns.push(turn)
    }
  })

  // Otherwise this could pass with no clicks at all.
  expect 0 < turns.count(turn => turn > 0.0) < turns.size
}
