// What --inspect adds to the report.
import random
import server/scenarios { run_command, write_file }
import ./command { between, inspected, with_design }

test "a healthy clock passes its inspection" with scenarios {
  with_design(`{}`, () => {
    expect inspected("clock.json") == """
      Inspection of the last 60 landings
        least lock         entry 0.80°, exit 0.80°
        least drop         entry 0.69 mm, exit 0.69 mm
        spare swing        entry 1.83°, exit 1.83°
      It passes.

      """
  })
}

test "an even clock whose teeth land on the slanted ends fails" with scenarios {
  with_design(`{}`, () => {
    expect inspected("clock.json --deepen -0.9") == """
      Inspection of the last 60 landings
        least lock         entry -1.08°, exit -1.08°
        least drop         entry 1.44 mm, exit 1.39 mm
        spare swing        entry 0.73°, exit 0.73°
      It fails.
        The entry face has too little lock on every tooth.
        The exit face has too little lock on every tooth.
      Repair: it passes with --deepen 0.0.

      """
  })
}

test "a short tooth spoils its own lock, and that of the next to land" with scenarios {
  with_design(`{"wheel": {"worn": [{"tooth": 7, "shorter_mm": 0.33}]}}`, () => {
    expect inspected("clock.json") == """
      Inspection of the last 60 landings
        least lock         entry -0.10°, exit -0.16°
        least drop         entry 0.68 mm, exit 0.69 mm
        spare swing        entry 1.81°, exit 1.81°
      It fails.
        The entry face has too little lock on teeth 7, 15.
        The exit face has too little lock on teeth 7, 30.
      Repair: it passes with --deepen 0.2.

      """
  })
}

test "a weak clock fails for too little spare swing" with scenarios {
  set_time_limit(120s)
  with_design(`{"drive_newtons": 0.014}`, () => {
    expect inspected("clock.json") == """
      Inspection of the last 60 landings
        least lock         entry 0.68°, exit 0.68°
        least drop         entry 0.69 mm, exit 0.69 mm
        spare swing        entry 0.12°, exit 0.12°
      It fails.
        The entry face has too little spare swing.
        The exit face has too little spare swing.
      Repair: it passes with --deepen -0.1.

      """
  })
}

test "a clock that's too far out of beat to start has too few landings to inspect" with scenarios {
  with_design(`{}`, () => {
    expect inspected("clock.json --tilt 1.8") == """
      There are too few landings to inspect.
      It fails.
        The clock stops.
      Repair: it passes with --deepen 0.0 --tilt 0.00.

      """
  })
}

test "a clock that stops has no spare swing" with scenarios {
  set_time_limit(120s)
  with_design(`{"drive_newtons": 0.0108}`, () => {
    expect inspected("clock.json") == """
      Inspection of the last 60 landings
        least lock         entry 0.58°, exit 0.58°
        least drop         entry 0.69 mm, exit 0.69 mm
      It fails.
        The clock stops.
      No repair was found within 1.0° of depth.

      """
  })
}

test "a catch that touches the rim fails" with scenarios {
  with_design(`{"tooth": {"height_mm": 1.54}}`, () => {
    expect inspected("clock.json") == """
      Inspection of the last 60 landings
        least lock         entry 0.79°, exit 0.79°
        least drop         entry 0.69 mm, exit 0.69 mm
        spare swing        entry 1.66°, exit 1.66°
      It fails.
        The catch touches the wheel's rim.
      Repair: it passes with --deepen -0.3 --tilt 0.05.

      """
  })
}

test "a clock that skips fails, and its inspection comes after the log" with scenarios {
  with_design(`{}`, () => {
    expect inspected("clock.json --deepen -6.3") == """
      There are too few landings to inspect.
      It fails.
        The clock skips.
      Repair: it passes with --deepen 0.0.

      """
  })
}

test "a repair keeps the tilt that the clock ran with, and doesn't name it" with scenarios {
  set_time_limit(120s)
  with_design(
    `{"catch": {"entry": {"depth_degrees": 2.5}, "exit": {"depth_degrees": -1.3}}}`,
    () => {
      expect inspected("clock.json --tilt 1.9").ends_with("Repair: it passes with --deepen 0.4.\n")
      expect inspected("clock.json --tilt 1.9 --deepen 0.3").contains("It fails.")
      expect inspected("clock.json --tilt 1.9 --deepen 0.4").ends_with("It passes.\n")
    },
  )
}

// With a low Q a run is short. These clocks are out of beat, worn, weak, too deep or too shallow.
fn faulty_design(edit rng: random.Rng) -> Text {
  worn = if rng.chance(0.3) {
    "\{\"tooth\": 7, \"shorter_mm\": {0.1 + 0.4 * rng.float()}}"
  } else {
    ""
  }

  """
    \{
      "wheel": \{"worn": [{worn}]},
      "tooth": \{"height_mm": {1.5 + rng.float()}},
      "catch": \{"entry": \{"depth_degrees": {0.4 + rng.float()}}, "exit": \{"depth_degrees": {0.4 + rng.float()}}},
      "pendulum": \{"quality": 20, "start_degrees": 2.5},
      "drive_newtons": {0.1 + 0.7 * rng.float()}
    }
    """
}

test "a student who reruns a clock with its repair sees it pass" with scenarios {
  set_time_limit(120s)
  var rng = random.new(0), repairs = List<Text>()
  with_design(`{}`, () => {
    for _ in 0..10 {
      write_file("clock.json", faulty_design(edit rng))
      (tilt, deepen) = (0.6 * rng.float() - 0.3, 1.5 * rng.float() - 1.2)
      said = inspected("clock.json --tilt {tilt} --deepen {deepen}")
      expect said.contains("It fails.") == (said.contains("Repair: ") or said.contains("No repair"))
      if not said.contains("Repair: ") { continue }

      options = between(said, "Repair: it passes with ", ".\n")
      kept = if options.contains("--tilt") { "" } else { " --tilt {tilt}" }
      expect run_command("clock.json --inspect {options}{kept}").stdout.ends_with("\nIt passes.\n")
      repairs.push(options)
    }
  })

  // Otherwise this could pass with no repairs at all.
  expect 0 < repairs.count(options => options.contains("--tilt")) < repairs.size
}
