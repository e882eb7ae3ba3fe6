// What the command suggests for a clock that's out of beat.
import server/scenarios { run_command }
import ./command { between, opening, with_design }

test "the suggested option gives just the limp that was promised" with scenarios {
  with_design(`{"catch": {"tilt_degrees": 0.25, "exit": {"depth_degrees": 1.7}}}`, () => {
    first = run_command("clock.json").stdout
    expect first.starts_with("The clock limps.") and first.contains("° counterclockwise")
    second = run_command("clock.json --tilt {between(first, "(--tilt ", ")")}").stdout
    expect second.starts_with("The clock ticks evenly.") and not second.contains("Suggestion")
    expect between(second, "  limp  ", " (").trim() == between(first, "the limp was ", ".\n")
  })
}

// The entry face is on the left, so a clockwise turn lifts it. In the last two cases, the way to
// turn isn't the sign of the new tilt.
test "a student who turns the catch as the words say gets an even beat" with scenarios {
  (tilt, entry_depth, exit_depth, advice) = each(
    (0.0, 1.9, 1.3, "0.30° clockwise (--tilt 0.30)"),
    (0.0, 1.3, 1.9, "0.30° counterclockwise (--tilt -0.30)"),
    (0.9, 1.9, 1.3, "0.60° counterclockwise (--tilt 0.30)"),
    (-0.9, 1.3, 1.9, "0.60° clockwise (--tilt -0.30)"),
  )
  faces = """
    "entry": \{"depth_degrees": {entry_depth}}, "exit": \{"depth_degrees": {exit_depth}}
    """
  with_design("\{\"catch\": \{\"tilt_degrees\": {tilt}, {faces}}}", () => {
    said = between(run_command("clock.json").stdout, "Suggestion: turn the catch ", ".\n")
    expect said == advice

    amount = said.cut_text("°").0.to_float() else panic("the turn is a number")
    turned = if said.contains("° clockwise") { tilt + amount } else { tilt - amount }
    expect run_command("clock.json --tilt {turned}").stdout.starts_with("The clock ticks evenly.")
  })
}

test "a clock that's too far out of beat to start is given a tilt" with scenarios {
  with_design(`{}`, () => {
    expect opening("clock.json --tilt 1.8") == """
      The clock stops.
      No tooth is released after 0.446 s: the exit face lets go at 1.300°, and the catch turns only to 1.204°.

      There are too few beats to compare.

      Suggestion: turn the catch 1.80° counterclockwise (--tilt 0.00).
      Run again with that tilt, the limp was 0.06% on average, 0.10% at worst.
      """
  })
}

test "a clock with one face too deep ever to let go is given a tilt" with scenarios {
  with_design(
    `{"catch": {"entry": {"depth_degrees": 3.1}, "exit": {"depth_degrees": 0.1}}}`,
    () => {
      expect opening("clock.json") == """
        The clock stops.
        No tooth is ever released: the entry face lets go at 3.100°, and the catch turns only to 3.001°.

        There are too few beats to compare.

        Suggestion: turn the catch 1.50° clockwise (--tilt 1.50).
        Run again with that tilt, the limp was 0.05% on average, 0.10% at worst.
        """
    },
  )
}

test "a clock that limps at the centering tilt is given the even one nearby" with scenarios {
  with_design(`{"catch": {"span_teeth": 7.4, "tilt_degrees": 2}}`, () => {
    expect opening("clock.json") == """
      The clock stops.
      No tooth is released after 0.424 s: the exit face lets go at 1.300°, and the catch turns only to 1.000°.

      There are too few beats to compare.

      Suggestion: turn the catch 2.07° counterclockwise (--tilt -0.07).
      Run again with that tilt, the limp was 0.05% on average, 0.09% at worst.
      """
  })
}

test "a clock with too few beats is told when no tilt was found" with scenarios {
  with_design(`{"drive_newtons": 0.01, "catch": {"tilt_degrees": 1.8}}`, () => {
    expect opening("clock.json") == """
      The clock stops.
      No tooth is released after 0.447 s: the exit face lets go at 1.300°, and the catch turns only to 1.159°.

      There are too few beats to compare.

      No tilt is suggested: none was found that makes the clock tick evenly.
      """
  })
}

test "a clock that limps for a minute and stops is given the tilt at which it's even"
    with scenarios {
  design =
    `{"drive_newtons": 0.02, "catch": {"tilt_degrees": 0.5}, "pendulum": {"start_degrees": 2}}`
  with_design(design, () => {
    expect opening("clock.json") == """
      The clock stops.
      No tooth is released after 62.049 s: the swing barely clears the exit face, which comes to rest on the tooth's tip.

      The last 60 beats
        on the entry face  0.7248 s
        on the exit face   1.2776 s
        limp               27.58% on average, 33.74% at worst (up to 1.00% is even)

      Suggestion: turn the catch 0.50° counterclockwise (--tilt 0.00).
      Run again with that tilt, the limp was 0.10% on average, 0.16% at worst.
      """
  })
}

test "a weak clock isn't left limping a hundredth of a degree from even" with scenarios {
  with_design(`{"drive_newtons": 0.013, "catch": {"tilt_degrees": 0.5}}`, () => {
    expect opening("clock.json") == """
      The clock stops.
      No tooth is released after 98.700 s: the exit face lets go at 1.300°, and the catch turns only to 1.299°.

      The last 60 beats
        on the entry face  0.7722 s
        on the exit face   1.2304 s
        limp               22.83% on average, 32.70% at worst (up to 1.00% is even)

      Suggestion: turn the catch 0.50° counterclockwise (--tilt 0.00).
      Run again with that tilt, the limp was 0.11% on average, 0.19% at worst.
      """
  })
}
