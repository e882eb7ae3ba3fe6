// What --click adds to the report.
import random
import server/scenarios { read_file, run_command, write_file }
import ./command { between, inspected, with_design }

// The line that --click adds, if any. It has to follow the two that suggest a tilt, and leave the
// rest of the report and the picture alone.
fn click_line(command: Str, click: Str) -> Text? {
  plain = run_command("{command} -o plain.svg")
  result = run_command("{command} --click {click}")
  expect plain.exit_code == 0 and result.exit_code == 0 and result.stderr == ""
  expect read_file("clock.svg") is some(svg) and read_file("plain.svg") == svg
  if not plain.stdout.contains("Suggestion: ") {
    expect result.stdout == plain.stdout
    return none
  }

  line = between(result.stdout, " at worst.\n", "\n")
  expect result.stdout == plain.stdout.replace(" at worst.\n", " at worst.\n{line}\n")
  line
}

test "--click gives a suggested tilt in clicks too" with scenarios {
  recoil = """
    \{
      "tooth": \{"lean_degrees": 28},
      "catch": \{"entry": \{"recoil_degrees": 20}, "exit": \{"depth_degrees": 1.8, "recoil_degrees": 20}},
      "pendulum": \{"length_mm": 248, "bob_grams": 400, "quality": 150, "start_degrees": 3.5},
      "drive_newtons": 0.06
    }
    """
  with_design(`{"catch": {"tilt_degrees": 0.6}}`, () => {
    write_file("recoil.json", recoil)
    (command, click, line) = each(
      ("clock.json", "0.25", "0.25°, turn it 2 clicks counterclockwise (--tilt 0.10)."),
      ("recoil.json", "0.25", "0.25°, turn it 1 click counterclockwise (--tilt -0.25)."),
      ("clock.json --tilt -0.6", "0.4", "0.40°, turn it 2 clicks clockwise (--tilt 0.20)."),
      ("clock.json --tilt 1.8", "0.3", "0.30°, turn it 6 clicks counterclockwise (--tilt 0.00)."),
    )
    expect click_line(command, click) == "With clicks of {line}"
  })
}

test "a report that suggests no tilt says nothing of clicks" with scenarios {
  with_design(each(`{}`, `{"drive_newtons": 0.01, "catch": {"tilt_degrees": 1.8}}`), () => {
    expect click_line("clock.json", "5") is none
  })
}

test "a repair names the exact tilt, and not the one that the clicks give" with scenarios {
  set_time_limit(120s)
  with_design(`{"tooth": {"height_mm": 1.54}}`, () => {
    expect click_line("clock.json --inspect", "0.02")
      == "With clicks of 0.02°, turn it 3 clicks clockwise (--tilt 0.06)."
    expect inspected("clock.json --click 0.02")
      .ends_with("Repair: it passes with --deepen -0.3 --tilt 0.05.\n")
  })
}

test "clicks that wouldn't help aren't given" with scenarios {
  with_design(`{}`, () => {
    (tilt, click, aim) = each(
      ("0.6", "1.20", "keep the clock going more evenly"),
      ("0.6", "5.00", "keep the clock going more evenly"),
      ("1.8", "0.25", "make the clock tick evenly"),
    )
    expect click_line("clock.json --tilt {tilt}", click)
      == "With clicks of {click}°, no turn is suggested: the nearest click wasn't found to {aim}."
  })
}

test "a click must be a whole number of hundredths from 0.01 to 5" with scenarios {
  with_design(`{"drive_newtons": 0}`, () => {
    for click in ["0", "0.125", "0.009", "5.01", "-0.25", "1e99", "NaN", "fine", ""] {
      result = run_command("clock.json --click {click}")
      expect result.exit_code == 2 and result.stdout == "" and result.stderr.contains("--click")
    }

    expect read_file("clock.svg") is none
    for click in ["0.01", "0.07", ".5", "0.250", "5"] {
      expect run_command("clock.json --click {click}").exit_code == 0
    }
  })
}

fn number(text: Str) -> F64 { text.trim().to_float() else panic("{text} is a number") }

fn average_limp(report: Str) -> F64 { number(between(report, "  limp  ", "%")) }

test "a student who turns the clicks gets the tilt on their line, and a more even beat"
    with scenarios {
  set_time_limit(120s)
  var rng = random.new(0), turns = List<F64>()
  with_design(`{"pendulum": {"quality": 30}, "drive_newtons": 0.5}`, () => {
    for _ in 0..12 {
      (tilt, click) = (2.0 * rng.float() - 1.0, F64(rng.between(1, 100)) / 100.0)
      before = run_command("clock.json --deepen 0.1 --tilt {tilt} --click {click}").stdout
      if not before.contains("°, turn it ") { continue }

      said = between(before, "°, turn it ", ".\n")
      angle = number(said.cut(' ').0) * click
      turn = if said.contains(" clockwise") { angle } else { -angle }
      named = between(said, "(--tilt ", ")")
      expect number(named).is_near(tilt + turn, 0.005)
      after = run_command("clock.json --deepen 0.1 --tilt {named}").stdout
      expect average_limp(after) < average_limp(before)
      turns.push(turn)
    }
  })

  // Otherwise this could pass with no clicks at all.
  expect 0 < turns.count(turn => turn > 0.0) < turns.size
}
