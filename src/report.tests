import random
import ./design { Anchor, Design, Face, Pendulum, Wear, Wheel }
import ./samples { with_faces, worn_clock }

fn report_of(outcome: Run) -> Text {
  write(outcome, none, none, film.shoot(outcome, film.choose_window(outcome, 1_000_000, 1_000_000)))
}

fn report_on(json: Str) -> Text { report_of(run.simulate(design.parse(json))) }

test "a healthy clock's report gives its verdict, its beats, its count and its phases" {
  expect report_on(`{}`) == """
    The clock ticks evenly.
    Its swing has settled at 3.14° each way after 240.050 s.

    The last 60 beats
      on the entry face  1.0013 s
      on the exit face   1.0002 s
      limp               0.06% on average, 0.10% at worst (up to 1.00% is even)

    The whole run
      teeth released     240, so the hand is at mark 0 of 60
      teeth skipped      0
      deepest sink       0.00009 mm (the tolerance is 0.01 mm)

    Phases in the SVG
      1.000 s              427.6 ms  locked on the exit face
      1.428 s                5.5 ms  dropping free
      1.433 s              211.5 ms  pushing on the exit face
      1.645 s               22.9 ms  dropping free
      1.668 s              332.4 ms  locked on the entry face

    """
}

test "a clock that stops is told why" {
  expect report_on(`{"drive_newtons": 0.01}`).contains("the swing barely clears the entry face")
  expect report_on(`{"pendulum": {"start_degrees": 1}}`).contains(
    "No tooth is ever released: the entry face lets go at 1.300°, and the catch turns only to 1.0"
  )
  expect report_on(`{"catch": {"exit": {"width_mm": 3}}}`).contains("the catch jams")
  expect report_on(`{"catch": {"span_teeth": 7}}`).contains("the swing is wide enough")
}

test "a face isn't said to rest on a tooth's tip while the other holds the wheel" {
  json = `
    {
      "wheel": {"worn": [{"tooth": 1, "shorter_mm": 0.2}]},
      "catch": {"entry": {"depth_degrees": 0.5}, "exit": {"depth_degrees": 0}},
      "pendulum": {"start_degrees": 0, "bob_grams": 30000, "quality": 20}
    }
    `
  expect report_on(json).contains("after 0.002 s: the entry face lets go at 0.500°")
}

// It's started so gently, and driven so weakly, that it soon stops on one face or the other.
fn dying_clock(edit rng: random.Rng) -> Design {
  faces = List.filled_by(2, _ => Face { depth_degrees: 0.3 + 1.2 * rng.float() })
  wear = Wear { tooth: rng.between(1, 3), shorter_mm: 0.05 + 0.4 * rng.float() }
  Design {
    wheel: Wheel { worn: [wear] },
    anchor: Anchor { entry: faces[0], exit: faces[1] },
    pendulum: Pendulum { bob_grams: 30_000.0, quality: 20.0, start_degrees: 1.8 * rng.float() },
  }
}

test "a stop is blamed on the face that the film last shows holding the wheel, and on no other" {
  set_time_limit(120s)
  var rng = random.new(0), blamed = List<Side>()
  for _ in 0..200 {
    outcome = run.simulate(dying_clock(edit rng))
    if outcome.verdict() != :stops or not outcome.knocks.is_empty() { continue }

    holder =
      outcome.track.spans.filter_map(span => span.side).last() else panic("it was never held")
    why = why_it_stopped(outcome)
    expect Side.all.all(side => side == holder or not why.contains("the {side} face"))
    if outcome.reach.withdrawal(holder) < outcome.design.face(holder).depth_degrees {
      expect why.contains("the {holder} face")
      blamed.push(holder)
    }
  }

  // Otherwise this could pass with no face ever blamed.
  expect Side.all.all(side => blamed.count(other => other == side) > 40)
}

test "a face that a tooth starts on is holding it, even with no drive" {
  expect report_on(`{"drive_newtons": 0, "pendulum": {"start_degrees": 1}}`)
    .contains("No tooth is ever released: the entry face lets go at 1.300°")
}

test "a clock that stops for lack of lift is told to check its lifts" {
  expect report_on(`{"catch": {"entry": {"lift_degrees": 0}, "exit": {"lift_degrees": 0}}}`)
    .contains("is wide enough. Check the drive, the span, and the faces' widths and lifts.\n")
}

test "the log has a line for every skip" {
  outcome = run.simulate(each(worn_clock, with_faces(Face { depth_degrees: -1.0 })))
  lines = report_of(outcome).lines().filter(line => line.contains(" passed the "))
  expect lines.size == outcome.ledger.skips().size > 0
  for at, skip in outcome.ledger.skips() {
    expect lines[at].starts_with("  {time(skip.time)}")
    expect lines[at].contains("tooth {skip.tooth} passed the {skip.side} face")
  }
}

test "teeth are listed unless the whole wheel has too little lock" {
  outcome = run.simulate(design.parse(`{"drive_newtons": 0}`))
  all = List.filled_by(30, index => index + 1)
  expect fault_words(outcome, :little_lock(:exit, [7]))
    == "The exit face has too little lock on tooth 7."
  expect tooth_list(outcome, [7, 15]) == "teeth 7, 15"
  expect tooth_list(outcome, all[1..]).starts_with("teeth 2, 3, 4, ")
  expect tooth_list(outcome, all) == "every tooth"
}
